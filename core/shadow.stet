// The shadow state: a window for every address, with equal neighbors merged into one range.
//
// The ranges cover all of memory, so each needs only its start. They're kept in order in short
// blocks, so that adding or removing one moves few others.

import ./window { Bound, Epoch, Window, untouched }

// The addresses from `start` up to `end`, which all have one window.
pub data Piece { start: Size, end: Size, window: Window }

data Range { start: Size, window: Window }

// A block is never empty. `start` repeats its first range's, so a search needn't look inside.
data Block {
  start: Size,
  ranges: List<Range>,
  // No window here closes after this. It's worked out when needed, and forgotten after a change.
  closed_by: Bound? = none,
}

data Position { block: Size, index: Size }

type BlockLimit = Size where it >= 4

pub type Shadow {
  pub readonly size: Size,
  // A block splits when it grows past this. Only the last may have under a quarter as many.
  block_limit: BlockLimit,
  blocks: List<Block>,
  // Where the last update was, and so probably the next. It may be out of date.
  recent: Position = Position { block: 0, index: 0 },
}

pub fn Shadow.new(size: Size, block_limit: BlockLimit = 126) -> Shadow {
  whole = Range { start: 0, window: untouched }
  Shadow { size, block_limit, blocks: [Block { start: 0, ranges: [whole] }] }
}

pub fn Shadow.range_count(self) -> Size { @blocks.sum(block => block.ranges.size) }

// Visits the ranges from `start` up to `end` in order, cut to fit.
pub inline fn Shadow.each(self, start: Size, end: Size, visit: fn(Piece)) {
  require start <= end <= @size

  if start == end { return }
  var position = @find(start), at = start
  loop {
    until = min(@end_of(position), end)
    visit(Piece { start: at, end: until, window: @range(position).window })
    if until == end { return }
    position = @after(position) else panic("the ranges cover all of memory")
    at = until
  }
}

// Visits the pieces that weren't durable when epoch `deadline` began. It skips whole blocks that
// have none, so checking a long journal again after each commit doesn't read all of its ranges.
pub inline fn Shadow.each_open(
  edit self,
  start: Size,
  end: Size,
  deadline: Epoch,
  visit: fn(Piece),
) {
  require start <= end <= @size

  var block = @find_block(start), at = start
  while at < end {
    block_end = @blocks.get(block + 1)?.start else @size
    is_whole = at == @blocks[block].start and block_end <= end
    until = min(block_end, end)
    if not is_whole or @blocks[block].latest_close() > deadline {
      @each(at, until, piece => if not piece.window.is_durable(deadline) { visit(piece) })
    }

    block += 1
    at = until
  }
}

fn Block.latest_close(edit self) -> Bound {
  if @closed_by is some(known) { return known }
  var latest: Bound = 0
  for range in @ranges { latest = max(latest, range.window.closes) }
  @closed_by = latest
  latest
}

// Gives each piece from `start` up to `end`, in order, the window that `change` returns for it.
pub inline fn Shadow.update(edit self, start: Size, end: Size, change: fn(Piece) -> Window) {
  require start <= end <= @size

  var at = start
  while at < end {
    position = @find(at)
    @recent = position
    piece = Piece { start: at, end: min(@end_of(position), end), window: @range(position).window }
    window = change(piece)
    if window != piece.window { @overwrite(position, Piece { ..piece, window }) }
    at = piece.end
  }
}

fn Shadow.range(self, position: Position) -> edit Range {
  @blocks[position.block].ranges[position.index]
}

fn Shadow.after(self, position: Position) -> Position? {
  Position { block, index } = position
  if index + 1 < @blocks[block].ranges.size { return Position { block, index: index + 1 } }
  if block + 1 < @blocks.size { Position { block: block + 1, index: 0 } } else { none }
}

fn Shadow.before(self, position: Position) -> Position? {
  Position { block, index } = position
  if index > 0 { return Position { block, index: index - 1 } }
  if block == 0 { return none }
  Position { block: block - 1, index: @blocks[block - 1].ranges.size - 1 }
}

fn Shadow.end_of(self, position: Position) -> Size {
  if @after(position) is some(next) { @range(next).start } else { @size }
}

// Returns the position of the range that holds an address.
fn Shadow.find(self, address: Size) -> Position {
  block = @find_block(address)
  index = find_near(@blocks[block].ranges, @recent.index, address, each => each.start)
  Position { block, index }
}

fn Shadow.find_block(self, address: Size) -> Size {
  find_near(@blocks, @recent.block, address, each => each.start)
}

// Returns the index of the last item that starts at or before the address. It tries `guess` and
// the item after that before it searches.
inline fn find_near<T>(items: [T], guess: Size, address: Size, start_of: fn(T) -> Size) -> Size {
  if guess < items.size and start_of(items[guess]) <= address {
    if guess + 1 == items.size or address < start_of(items[guess + 1]) { return guess }
    if guess + 2 == items.size or address < start_of(items[guess + 2]) { return guess + 1 }
  }

  items.partition_point(item => start_of(item) <= address) - 1
}

// Gives a different window to all or part of the range at a position.
fn Shadow.overwrite(edit self, position: Position, piece: Piece) {
  @blocks[position.block].closed_by = none
  range = @range(position)
  has_head = range.start < piece.start
  has_tail = piece.end < @end_of(position)
  joins_previous =
    not has_head and @before(position) is some(previous) and @range(previous).window == piece.window

  // The end comes first, since a change there leaves `position` where it is.
  if has_tail {
    if joins_previous {
      // This is a run of stores or flushes that's moving up through memory.
      @range(position).start = piece.end
      if position.index == 0 { @blocks[position.block].start = piece.end }
      return
    }

    @insert_after(position, Range { start: piece.end, window: range.window })
  } else if @after(position) is some(next) and @range(next).window == piece.window {
    @remove(next)
    if next.block != position.block { @rebalance(next.block) }
  }

  if has_head {
    @insert_after(position, Range { start: piece.start, window: piece.window })
  } else if joins_previous {
    @remove(position)
  } else {
    @range(position).window = piece.window
  }

  @rebalance(position.block)
}

fn Shadow.insert_after(edit self, position: Position, range: Range) {
  @blocks[position.block].ranges.insert(position.index + 1, range)
}

// The range's addresses pass to the one before it.
fn Shadow.remove(edit self, position: Position) {
  edit block = @blocks[position.block]
  block.ranges.remove(position.index)
  if block.ranges.first() is some(first) { block.start = first.start }
}

// Brings a block back within its limits, and leaves the blocks before it alone.
fn Shadow.rebalance(edit self, block: Size) {
  if @blocks[block].ranges.size < @block_limit / 4 {
    if block + 1 < @blocks.size {
      next = @blocks.remove(block + 1)
      edit joined = @blocks[block]
      joined.ranges.append(next.ranges)
      joined.start = joined.ranges[0].start
      joined.closed_by = none
    } else if @blocks[block].ranges.is_empty() {
      @blocks.remove(block)
      return
    }
  }

  count = @blocks[block].ranges.size
  if count > @block_limit {
    ranges = @blocks[block].ranges.split_off(count / 2)
    @blocks[block].ranges.shrink_to_fit()  // As a journal grows, this half won't be filled again.
    @blocks.insert(block + 1, Block { start: ranges[0].start, ranges })
  }
}
