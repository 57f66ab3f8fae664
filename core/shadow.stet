// The shadow state: a window for every address, with equal neighbors merged into one range.
//
// The ranges cover all of memory, so each needs only its start. They're kept in order in short
// blocks, so that adding or removing one moves few others.
//
// Ranges that differ are often all alike to a call, such as the entries of a journal that were
// never flushed. So a block is summed up by a band of windows, which lets a search pass it unread.
// So is a group of blocks.

part shadow_proofs

import ./finding { Fault, add_fault, are_runs, problem_at }
import ./ranges as flat { Piece, Range, are_merged, end_in, is_part_of, spliced, window_in }
import ./span { Bounds }
import ./window { Band, Epoch, Window, no_window, untouched }

// The band of a block or a group that has changed since it was last summed up. It's wider than any
// windows could make it, so it still holds them all and no real summary equals it. A `none` or a
// Bool would make each block a word longer, and so slower to move.
const stale = Band { earliest: Int.min_value(), latest: Int.max_value() }

// A block is never empty. `start` repeats its first range's, so a search needn't look inside.
data Block {
  start: Size,
  ranges: List<Range>,
  // This holds every window here. A change makes it stale, and it's summed up when that's needed.
  band: Band = stale,
}

data Position { block: Size, index: Size }

type BlockLimit = Int where 4 <= it <= 1024

// How many blocks in a row make a group.
const group_size = 32

pub type Shadow {
  pub readonly size: Size,
  // How many ranges a block may have while the blocks are few. Only the last may have under a
  // quarter as many.
  block_limit: BlockLimit,
  blocks: List<Block>,
  // Each covers the bands of its group's blocks. The later groups may have none yet.
  group_bands: List<Band> = [],
  // Where the last update was, and so probably the next. It may be out of date.
  recent: Position = Position { block: 0, index: 0 },
}

// To the claims, the blocks are just one list of ranges.
spec fn flattened(blocks: [Block]) -> [Range] { blocks.flat_map(block => block.ranges) }

pub spec fn Shadow.ranges(self) -> [Range] { flattened(@blocks) }

pub spec fn Shadow.window_at(self, address: Int) -> Window {
  opaque
  window_in(@ranges(), address)
}

// Whether all of the piece's addresses have its window.
pub spec fn Shadow.has_piece(self, piece: Piece) -> Bool {
  every address in piece.start..piece.end { @window_at(address) == piece.window }
}

// Each public method relies on this, and keeps it true. The private ones break it for a while.
pub spec fn Shadow.is_sound(self) -> Bool {
  are_merged(@ranges(), @size) and are_sound(@blocks) and are_grouped(@blocks, @group_bands)
}

spec fn Block.is_sound(self) -> Bool {
  @ranges.size > 0 and @start == @ranges[0].start and @fits_band()
}

spec fn Block.fits_band(self) -> Bool {
  every range in @ranges { @band.holds(range.window) }
}

pub fn Shadow.new(size: Size, block_limit: BlockLimit = 126) -> Shadow {
  claim result.size == size and result.is_sound()
  claim every address in 0..size { result.window_at(address) == untouched }

  whole = Range { start: 0, window: untouched }
  Shadow { size, block_limit, blocks: [Block { start: 0, ranges: [whole] }] }
}

pub fn Shadow.range_count(self) -> Size {
  proved require @is_sound()
  claim result == @ranges().size
  claim result == 1 + flat.changes_below(@ranges(), @size)

  proof flat.one_range_for_each_change(@ranges(), @size, @ranges().size - 1)
  @blocks.sum(block => block.ranges.size)
}

// Visits the ranges that hold these bytes in order, cut to fit.
pub inline fn Shadow.each(self, bytes: Bounds, visit: fn(Piece)) {
  require bytes.end <= @size
  proved require @is_sound()

  Bounds { start, end } = bytes
  if start == end { return }
  var position = @find(start, near: @recent), at = start
  loop {
    // Each piece starts where the last one ended, inside the range at `position`.
    invariant @holds(position, at) and at < end

    piece = @piece_at(position, at, end)
    visit(piece)
    if piece.end == end { return }
    position = @after(position) else panic("the ranges cover all of memory")
    at = piece.end
  }
}

// Whether the faults name just those of the bytes that weren't durable when epoch `deadline` began,
// each with its problem.
pub spec fn Shadow.has_faults(
  self,
  faults: [Fault],
  bytes: Bounds,
  deadline: Epoch,
  now: Epoch,
) -> Bool {
  are_runs(faults, 0, bytes.end) and every address: Int {
    problem_at(faults, address)
      == if bytes.start <= address < bytes.end {
        @window_at(address).problem(deadline, now)
      } else {
        none
      }
  }
}

// Lists what wasn't durable when epoch `deadline` began. It takes one search for each fault or gap
// between faults, however many ranges that has.
pub fn Shadow.faults(edit self, bytes: Bounds, deadline: Epoch, now: Epoch) -> List<Fault> {
  require bytes.end <= @size
  proved require @is_sound()
  claim @is_sound() and @size == old @size and @ranges() == (old self).ranges()
  claim (old self).has_faults(result, bytes, deadline, now)

  Bounds { start, end } = bytes
  var faults = List<Fault>(), at = start
  if start == end { return faults }
  var position = @find(start, near: @recent)
  @sum_up(position, end)
  prove every address: Int { @window_at(address) == (old self).window_at(address) }
  loop {
    decreases end - at
    invariant @holds(position, at) and start <= at < end
    invariant @has_faults(faults, Bounds { start, end: at }, deadline, now)

    window = @piece_at(position, at, end).window
    until = @run_end(window.alike(deadline, now), position, end)
    if window.problem(deadline, now) is some(problem) { add_fault(edit faults, problem, at, until) }
    if until == end { return faults }
    position = @find(until, near: position)
    at = until
  }
}

// What `are_durable` has to find, said of one byte at a time.
pub spec fn Shadow.are_durable_by_byte(self, bytes: Bounds, now: Epoch) -> Bool {
  every address in bytes.start..bytes.end { @window_at(address).is_durable(now) }
}

pub fn Shadow.are_durable(self, bytes: Bounds, now: Epoch) -> Bool {
  require bytes.end <= @size
  proved require @is_sound()
  claim result == @are_durable_by_byte(bytes, now)

  Bounds { start, end } = bytes
  if start == end { return true }
  position = @find(start, near: @recent)
  @piece_at(position, start, end).window.is_durable(now)
    and @run_end(Band { earliest: 0, latest: now }, position, end) == end
}

// Returns where the windows first leave the band after the range at `from`, or `end` if that's
// sooner.
fn Shadow.run_end(self, band: Band, from: Position, end: Size) -> Size {
  spec index = index_of(@blocks, from)
  proved require @is_sound() and has(@blocks, from) and end <= @size
  proved require 0 <= index < @ranges().size and band.holds(@ranges()[index].window)
  claim min(end_in(@ranges(), @size, index), end) <= result <= end
  claim every address in @ranges()[index].start..result { band.holds(@window_at(address)) }
  claim result == end or not band.holds(@window_at(result))

  var block = from.block, first = from.index + 1
  spec var stop = index + 1
  while block < @blocks.size and @blocks[block].start < end {
    // In the whole list, the run has reached index `stop`.
    invariant stop == index_of(@blocks, Position { block, index: first })
    invariant first == 0 or (block < @blocks.size and first <= @blocks[block].ranges.size)
    invariant flat.is_run(@ranges(), band, index, stop, end)

    proof block_in_list(@blocks, block)
    if @group_bands.get(block / group_size) is some(known) and band.covers(known) {
      next = (block / group_size + 1) * group_size
      proof blocks_are_in_band(@blocks, band, block, min(next, @blocks.size))
      proof blocks_are_in_band(@blocks, band, block + 1, min(next, @blocks.size))
      block = next
    } else if @blocks[block].first_outside(band, first, end) is some(found) {
      spec stop += found - first
      prove @ranges()[stop] == @blocks[block].ranges[found]
      proof flat.run_is_in_band(@ranges(), @size, band, index, stop, end)
      proof flat.range_has_its_window(@ranges(), @size, stop)
      return @blocks[block].ranges[found].start
    } else {
      block += 1
    }

    first = 0
    spec stop = index_of(@blocks, Position { block, index: first })
  }

  proof if block < @blocks.size { block_in_list(@blocks, block) }
  prove end <= end_in(@ranges(), @size, stop - 1)
  proof flat.run_is_in_band(@ranges(), @size, band, index, stop, end)
  end
}

// Returns the index of the first range from `first` on whose window isn't in the band, if it starts
// before `end`.
fn Block.first_outside(self, band: Band, first: Size, end: Size) -> Size? {
  proved require @is_sound()
  claim every i in first..(result else @ranges.size) {
    i < @ranges.size
      and (band.holds(@ranges[i].window) or any j in first..i + 1 { @ranges[j].start >= end })
  }

  claim if result is some(i) {
    first <= i < @ranges.size and @ranges[i].start < end and not band.holds(@ranges[i].window)
  }

  if band.covers(@band) { return none }
  for index in first..@ranges.size {
    range = @ranges[index]
    if range.start >= end { return none }
    if not band.holds(range.window) { return index }
  }

  none
}

// Narrows the bands of the blocks and groups that lie wholly between a position and address `end`.
fn Shadow.sum_up(edit self, from: Position, end: Size) {
  proved require @is_sound() and has(@blocks, from)
  claim @is_sound() and @size == old @size and @ranges() == (old self).ranges()
  claim has(@blocks, from) and index_of(@blocks, from) == index_of(old @blocks, from)

  var block = from.block + 1
  while @starts_by(block + 1, end) {
    decreases @blocks.size - block

    // No range moves, so the caller's position stays good.
    invariant @differs_only_in_bands(old self)

    if block % group_size == 0 and @starts_by(block + group_size, end) {
      @sum_up_group(block / group_size)
      block += group_size
    } else {
      @blocks[block].sum_up()
      block += 1
    }
  }

  proof same_ranges_below(old @blocks, @blocks, from.block)
}

fn Shadow.starts_by(self, block: Size, address: Size) -> Bool {
  block < @blocks.size and @blocks[block].start <= address
}

fn Shadow.sum_up_group(edit self, group: Size) {
  proved require are_sound(@blocks) and are_grouped(@blocks, @group_bands)
  proved require (group + 1) * group_size <= @blocks.size
  claim @differs_only_in_bands(old self)

  @group_bands.grow_to(group + 1, stale)
  if @group_bands[group] != stale { return }
  var band = no_window
  for block in group * group_size..(group + 1) * group_size {
    @blocks[block].sum_up()
    band = band.joined(@blocks[block].band)
  }

  @group_bands[group] = band
}

fn Block.sum_up(edit self) {
  proved require @is_sound()
  claim @is_sound() and @ranges == old @ranges and @start == old @start
  claim (old @band).covers(@band)

  if @band != stale { return }
  var band = no_window
  for range in @ranges {
    band = band.joined(Band { earliest: range.window.closes, latest: range.window.closes })
  }

  @band = band
}

// Gives each of the bytes the window that `change` returns for its old one, unless that's in the
// band `kept`.
pub inline fn Shadow.update(
  edit self,
  bytes: Bounds,
  kept: Band,
  change: pure fn(Window) -> Window,
) {
  require bytes.end <= @size
  proved require @is_sound()
  claim @is_sound() and @size == old @size
  claim every address in 0..@size {
    was = (old self).window_at(address)
    @window_at(address)
      == if bytes.start <= address < bytes.end and not kept.holds(was) { change(was) } else { was }
  }

  var at = bytes.start
  while at < bytes.end { at = @update_next(bytes, at, kept, change).bytes.end }
}

// The bytes that an update deals with at once. They're a run of kept windows, however many ranges
// that has, or else they all had one window that wasn't kept.
pub data Stretch { bytes: Bounds, was_kept: Bool }

// Does the next stretch of an update that has reached address `at`. That costs just one search.
pub inline fn Shadow.update_next(
  edit self,
  bytes: Bounds,
  at: Size,
  kept: Band,
  change: pure fn(Window) -> Window,
) -> Stretch {
  proved require @is_sound() and bytes.start <= at < bytes.end <= @size
  claim @is_sound() and @size == old @size
  claim at == result.bytes.start < result.bytes.end <= bytes.end
  claim every address in at..result.bytes.end {
    kept.holds((old self).window_at(address)) == result.was_kept
  }

  claim every address in 0..@size {
    was = (old self).window_at(address)
    @window_at(address)
      == if at <= address < result.bytes.end and not result.was_kept { change(was) } else { was }
  }

  position = @find(at, near: @recent)
  @recent = position
  piece = @piece_at(position, at, bytes.end)
  has_more = piece.end < bytes.end

  // A search can only pass the blocks that are summed up. The first stretch sees to that for all
  // of the bytes, since doing it for each would take quadratic time. Most updates lie inside one
  // range, and have nothing to search.
  if at == bytes.start and has_more { @sum_up(position, bytes.end) }
  was_kept = kept.holds(piece.window)
  end = if was_kept and has_more { @run_end(kept, position, bytes.end) } else { piece.end }
  if not was_kept {
    @set_piece(position, Piece { ..piece, window: change(piece.window) })
  }

  Stretch { bytes: Bounds { start: at, end }, was_kept }
}

// Returns the rest of the range at a position from address `at` on, cut off at `end`.
fn Shadow.piece_at(self, position: Position, at: Size, end: Size) -> Piece {
  proved require @is_sound() and @holds(position, at) and at < end
  claim result.start == at
    and result.end == min(end_in(@ranges(), @size, index_of(@blocks, position)), end)
  claim result.window == @ranges()[index_of(@blocks, position)].window
  claim at < result.end and @has_piece(result) and @window_at(at) == result.window
  claim result.end == min(end, @size) or @window_at(result.end) != result.window

  spec index = index_of(@blocks, position)
  proof neighbors(@blocks, position)

  // This range's addresses have its window, and the next one's have another.
  proof flat.range_has_its_window(@ranges(), @size, index)
  proof if index + 1 < @ranges().size { flat.range_has_its_window(@ranges(), @size, index + 1) }
  Piece { start: at, end: min(@end_of(position), end), window: @range(position).window }
}

// Gives the piece's window to all or part of the range at a position.
fn Shadow.set_piece(edit self, position: Position, piece: Piece) {
  spec index = index_of(old @blocks, position)
  proved require @is_sound()
    and has(@blocks, position)
    and is_part_of(piece, @ranges(), @size, index)
  claim @is_sound() and @size == old @size
  claim every address in 0..@size {
    @window_at(address)
      == if piece.start <= address < piece.end {
        piece.window
      } else {
        (old self).window_at(address)
      }
  }

  proof neighbors(@blocks, position)
  proof flat.range_has_its_window(@ranges(), @size, index)
  if piece.window == @range(position).window { return }
  proof flat.splicing_keeps_them_merged(@ranges(), @size, index, piece)
  proof flat.splicing_changes_just_the_piece(@ranges(), @size, index, piece)
  @splice(position, piece)
}

fn Shadow.range(self, position: Position) -> edit Range {
  @blocks[position.block].ranges[position.index]
}

fn Shadow.after(self, position: Position) -> Position? {
  proved require has(@blocks, position)

  Position { block, index } = position
  if index + 1 < @blocks[block].ranges.size { return Position { block, index: index + 1 } }
  if block + 1 < @blocks.size { Position { block: block + 1, index: 0 } } else { none }
}

fn Shadow.before(self, position: Position) -> Position? {
  proved require are_sound(@blocks) and has(@blocks, position)

  Position { block, index } = position
  if index > 0 { return Position { block, index: index - 1 } }
  if block == 0 { return none }
  Position { block: block - 1, index: @blocks[block - 1].ranges.size - 1 }
}

fn Shadow.end_of(self, position: Position) -> Size {
  proved require are_sound(@blocks) and has(@blocks, position)
  claim result == end_in(@ranges(), @size, index_of(@blocks, position))

  proof neighbors(@blocks, position)
  if @after(position) is some(next) { @range(next).start } else { @size }
}

// Returns the position of the range that holds an address. It's quickest at `near`, or just after
// it.
fn Shadow.find(self, address: Size, near: Position) -> Position {
  proved require @is_sound() and address < @size
  claim never panics
  claim @holds(result, address)

  block = @find_block(address, near.block)
  index = find_near(@blocks[block].ranges, near.index, address, each => each.start)
  proof neighbors(@blocks, Position { block, index })
  Position { block, index }
}

fn Shadow.find_block(self, address: Size, guess: Size) -> Size {
  proved require @is_sound()
  claim never panics
  claim result < @blocks.size and @blocks[result].start <= address
  claim result + 1 == @blocks.size or address < @blocks[result + 1].start

  find_near(@blocks, guess, address, each => each.start)
}

// Returns the index of the last item that starts at or before the address. It tries `guess` and
// the item after that before it searches.
inline fn find_near<T>(items: [T], guess: Size, address: Size, start_of: fn(T) -> Size) -> Size {
  if guess < items.size and start_of(items[guess]) <= address {
    if guess + 1 == items.size or address < start_of(items[guess + 1]) { return guess }
    if guess + 2 == items.size or address < start_of(items[guess + 2]) { return guess + 1 }
  }

  items.partition_point(item => start_of(item) <= address) - 1
}

// Puts the piece in place of all or part of the range at a position, whose window is different. It
// splits that range and merges with its neighbors as needed.
fn Shadow.splice(edit self, position: Position, piece: Piece) {
  spec index = index_of(old @blocks, position)
  proved require are_sound(@blocks) and has(@blocks, position)
  proved require is_part_of(piece, @ranges(), @size, index)
  proved require are_grouped(@blocks, @group_bands)
  claim are_sound(@blocks) and are_grouped(@blocks, @group_bands) and @size == old @size
  claim @ranges() == spliced((old self).ranges(), @size, index, piece)

  spec before = @blocks
  spec was = @ranges()
  proof neighbors(@blocks, position)
  @make_stale(position.block)
  proof one_block_changed(before, @blocks, position.block)
  prove @ranges() == was and index_of(@blocks, position) == index
  proof neighbors(@blocks, position)
  range = @range(position)
  has_head = range.start < piece.start
  has_tail = piece.end < @end_of(position)
  joins_previous =
    not has_head and @before(position) is some(previous) and @range(previous).window == piece.window
  prove joins_previous == (not has_head and index > 0 and was[index - 1].window == piece.window)

  // The end comes first, since a change there leaves `position` where it is.
  if has_tail {
    if joins_previous {
      // This is a run of stores or flushes that's moving up through memory.
      @range(position).start = piece.end
      if position.index == 0 { @blocks[position.block].start = piece.end }
      proof one_block_changed(before, @blocks, position.block)
      return
    }

    @insert_after(position, Range { start: piece.end, window: range.window })
  } else if @after(position) is some(next) and @range(next).window == piece.window {
    @remove(next)
    if next.block != position.block { @rebalance(next.block) }
  }

  prove index_of(@blocks, position) == index and has(@blocks, position) and are_sound(@blocks)
  prove @blocks[position.block].band == stale
  prove @ranges() == was[..index + 1] + flat.ranges_above(was, @size, index, piece)
  spec halfway = @blocks
  if has_head {
    @insert_after(position, Range { start: piece.start, window: piece.window })
  } else if joins_previous {
    @remove(position)
  } else {
    @range(position).window = piece.window
    proof one_block_changed(halfway, @blocks, position.block)
  }

  prove @ranges() == spliced(was, @size, index, piece)
  @rebalance(position.block)
}

fn Shadow.make_stale(edit self, block: Size) {
  proved require block < @blocks.size

  @blocks[block].band = stale
  if edit @group_bands.get(block / group_size) is some(band) { band = stale }
}

// Adding or removing a block here moves the later ones between groups.
fn Shadow.regroup_from(edit self, block: Size) { @group_bands.truncate(block / group_size) }

fn Shadow.insert_after(edit self, position: Position, range: Range) {
  spec was = flattened(old @blocks)
  spec index = index_of(old @blocks, position)
  proved require has(@blocks, position)
  claim 0 <= index < was.size and @ranges() == was[..index + 1] + [range] + was[index + 1..]

  spec before = @blocks
  @blocks[position.block].ranges.insert(position.index + 1, range)
  proof one_block_changed(before, @blocks, position.block)
}

// The range's addresses pass to the one before it.
fn Shadow.remove(edit self, position: Position) {
  spec was = flattened(old @blocks)
  spec index = index_of(old @blocks, position)
  proved require has(@blocks, position)
  claim 0 <= index < was.size and @ranges() == was[..index] + was[index + 1..]

  spec before = @blocks
  @make_stale(position.block)
  edit block = @blocks[position.block]
  block.ranges.remove(position.index)
  if block.ranges.first() is some(first) { block.start = first.start }
  proof one_block_changed(before, @blocks, position.block)
}

// A block splits when it grows past this. A split or a join moves all the later blocks, so with a
// fixed limit, a long run would take quadratic time. It doubles at 1,024 blocks, and again whenever
// their number quadruples, which keeps that cost in step with that of moving ranges in a block.
fn Shadow.current_limit(self) -> Int { @block_limit << ((@blocks.size / 512).bit_width() / 2) }

// Brings a block back within its limits, and leaves the blocks before it alone.
fn Shadow.rebalance(edit self, block: Size) {
  proved require block < @blocks.size
  proved require every i, each in @blocks {
    each.is_sound() or (i == block and each.ranges.size == 0)
  }

  claim if are_grouped(old @blocks, old @group_bands) { are_grouped(@blocks, @group_bands) }
  claim are_sound(@blocks) and @ranges() == (old self).ranges() and @size == old @size
  claim block <= @blocks.size and @blocks[..block] == (old @blocks)[..block]

  spec given = @blocks
  if @blocks[block].ranges.size < @block_limit / 4 {
    if block + 1 < @blocks.size {
      @regroup_from(block)
      next = @blocks.remove(block + 1)
      edit joined = @blocks[block]
      joined.ranges.append(next.ranges)
      joined.start = joined.ranges[0].start
      joined.band = stale
      proof joining_keeps_the_ranges(given, @blocks, block)
    } else if @blocks[block].ranges.is_empty() {
      @blocks.remove(block)
      return
    }
  }

  count = @blocks[block].ranges.size
  if count > @current_limit() {
    @regroup_from(block)
    spec whole = @blocks
    ranges = @blocks[block].ranges.split_off(count / 2)
    @blocks[block].ranges.shrink_to_fit()  // As a journal grows, this half won't be filled again.
    var upper = Block { start: ranges[0].start, ranges }

    // `are_durable` only reads, so it can't sum up the blocks that a journal leaves behind.
    @blocks[block].sum_up()
    upper.sum_up()
    @blocks.insert(block + 1, upper)
    proof joining_keeps_the_ranges(@blocks, whole, block)
  }
}
