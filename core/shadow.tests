import random
import ./finding { Problem }
import ./window { not_yet }

fn Shadow.set(edit self, start: Size, end: Size, window: Window) {
  @update(Bounds { start, end }, no_window, _ => window)
}

fn Shadow.pieces(self, start: Size, end: Size) -> List<Piece> {
  var pieces = List<Piece>()
  @each(Bounds { start, end }, piece => pieces.push(piece))
  pieces
}

// The longest runs of equal windows, from a plain list with a window for each address.
fn runs(windows: [Window], start: Size, end: Size) -> List<Piece> {
  var pieces = List<Piece>()
  for at in start..end {
    if at > start and windows[at] == windows[at - 1] {
      pieces[pieces.size - 1].end = at + 1
    } else {
      pieces.push(Piece { start: at, end: at + 1, window: windows[at] })
    }
  }

  pieces
}

// An update's stretches: each of those runs, with neighbors that are both kept made one.
fn stretches(windows: [Window], start: Size, end: Size, kept: Band) -> List<Stretch> {
  var expected = List<Stretch>()
  for piece in runs(windows, start, end) {
    was_kept = kept.holds(piece.window)
    if was_kept and edit expected.last() is some(last) and last.was_kept {
      last.bytes.end = piece.end
    } else {
      expected.push(Stretch { bytes: Bounds { start: piece.start, end: piece.end }, was_kept })
    }
  }

  expected
}

fn expect_sound_blocks(shadow: Shadow) {
  for i, block in shadow.blocks {
    expect block.start == block.ranges[0].start and block.ranges.size <= shadow.block_limit
    expect i == shadow.blocks.size - 1 or block.ranges.size >= shadow.block_limit / 4

    // A loose band would give right answers, but its block might be read by every search.
    closes = block.ranges.map(range => range.window.closes)
    expect block.band == stale
      or (closes.min() == block.band.earliest and closes.max() == block.band.latest)
  }
}

fn window(opens: Size) -> Window { Window { opens, closes: opens + 1 } }

test "a range is split by a different window, and merged again by an equal one" {
  var shadow = Shadow.new(100)
  shadow.set(10, 20, window(1))
  expect shadow.pieces(5, 15) == [
    Piece { start: 5, end: 10, window: untouched },
    Piece { start: 10, end: 15, window: window(1) },
  ]

  shadow.set(10, 20, untouched)
  expect shadow.range_count() == 1
}

test "thousands of ranges collapse into one block when they're overwritten" {
  var shadow = Shadow.new(10_000)
  for at in 0..10_000 by 2 { shadow.set(at, at + 1, window(1)) }
  expect shadow.range_count() == 10_000

  shadow.set(0, 10_000, window(2))
  expect shadow.range_count() == 1 and shadow.blocks.size == 1
}

// The proofs would allow a check to read every block, which makes a long journal's checks
// quadratic.
test "a wide check sums up the blocks inside it, and a later one goes by their bands" {
  everything = Bounds { start: 0, end: 1000 }
  var shadow = Shadow.new(1000)
  for at in 0..1000 by 2 { shadow.set(at, at + 1, window(1)) }
  for block in 0..shadow.blocks.size { shadow.make_stale(block) }
  expect shadow.faults(everything, deadline: 2, now: 2).is_empty()
  inner = shadow.blocks[1..shadow.blocks.size - 1]
  expect inner.size > 1 and inner.all(block => block.band == Band { earliest: 0, latest: 2 })

  // This band is true but loose, so reading the ranges again would change it.
  loose = Band { earliest: 0, latest: 9 }
  shadow.blocks[1].band = loose
  expect shadow.faults(everything, deadline: 9, now: 9).is_empty()
  expect shadow.blocks[1].band == loose
}

// The blocks are tiny and the windows few, so ranges often merge across a block's edge.
test "it agrees with a list that has a window for each address" (seed: u32) {
  size = 80
  var rng = random.new(seed)
  var shadow = Shadow.new(size, 4 + rng.below(10)), plain = List.filled(size, untouched)
  for _ in 0..150 {
    start = rng.below(size)
    end = min(start + rng.below(if rng.chance(0.1) { size } else { 4 }), size)

    // The new window depends on the old, which shows up an address that's changed twice.
    step = rng.below(3)
    kept = Band { earliest: rng.below(5), latest: rng.below(4) }
    bytes = Bounds { start, end }
    var by_stretch = copy shadow
    shadow.update(bytes, kept, was => window((was.opens + step) % 3))
    for expected in stretches(plain, start, end, kept) {
      at = expected.bytes.start
      expect by_stretch.update_next(bytes, at, kept, was => window((was.opens + step) % 3))
        == expected
    }

    expect by_stretch == shadow
    for at in start..end {
      if not kept.holds(plain[at]) { plain[at] = window((plain[at].opens + step) % 3) }
    }

    expect shadow.pieces(0, size) == runs(plain, 0, size)
    expect shadow.pieces(start, end) == runs(plain, start, end)
    expect shadow.range_count() == runs(plain, 0, size).size
    expect_sound_blocks(shadow)

    // This also fills in the blocks' summaries, which the next update mustn't leave stale.
    (low, high, deadline) = (rng.below(10), size - rng.below(10), rng.below(4))
    expect_faults(edit shadow, plain, low, high, deadline)
  }
}

fn expect_faults(edit shadow: Shadow, plain: [Window], low: Size, high: Size, deadline: Epoch) {
  var found = List<(Int, Problem)>(), expected = List<(Int, Problem)>()
  for fault in shadow.faults(Bounds { start: low, end: high }, deadline, now: 2) {
    for at in fault.bytes.at..fault.bytes.at + fault.bytes.size { found.push((at, fault.problem)) }
  }

  for at in low..high {
    if plain[at].problem(deadline, now: 2) is some(problem) { expected.push((at, problem)) }
  }

  expect found == expected
}

// Each address starts as a range of its own, and all close together, so whole groups are passed.
test "a search finds a change among thousands of ranges that are alike" (seed: u32) {
  size = 2000
  closings = [1, 2, 3, not_yet]
  var rng = random.new(seed), shadow = Shadow.new(size, 4 + rng.below(10))
  usual = closings[rng.below(4)]
  var plain = List.filled_by(size, at => Window { opens: at, closes: usual })
  for at in 0..size { shadow.set(at, at + 1, plain[at]) }
  expect_faults(edit shadow, plain, 0, size, deadline: 1)
  expect shadow.group_bands.count(band => band == Band { earliest: usual, latest: usual }) > 4

  for _ in 0..20 {
    start = rng.below(size)
    end = min(start + 1 + rng.below(1 << rng.below(6)), size)
    changed = Window { opens: 0, closes: closings[rng.below(4)] }
    shadow.set(start, end, changed)
    for at in start..end { plain[at] = changed }
    expect_faults(edit shadow, plain, rng.below(500), size - rng.below(500), rng.below(3))

    // That may have joined blocks. Undoing it splits them again.
    if rng.chance(0.7) {
      for at in start..end {
        plain[at] = Window { opens: at, closes: usual }
        shadow.set(at, at + 1, plain[at])
      }
    }

    expect_sound_blocks(shadow)
  }
}

fn Shadow.largest_block(self) -> Size {
  @blocks.map(block => block.ranges.size).max() else panic("there's always a block")
}

// A new range moves the rest of its block, and a split moves the later blocks, which a wide check
// also steps through. If either kept pace with the ranges, a run would take quadratic time.
test "the blocks' number and size grow more slowly than the ranges, in any order" (seed: u32) {
  var rng = random.new(seed), shadow = Shadow.new(1 << 56, block_limit: 4)

  // Each journal grows up or down from a place of its own. Thousands of them are just scattered.
  var journals = List<(Int, Int)>()
  for _ in 0..1 << rng.below(15) {
    journals.push(((1 + rng.below(1 << 30)) << 20, if rng.chance(0.5) { 2 } else { -2 }))
  }

  var shapes = List<(Size, Size)>()
  for stores in [2000, 14_000] {
    for _ in 0..stores {
      edit journal = journals[rng.below(journals.size)]
      (at, step) = journal
      shadow.set(at, at + 1, window(1))
      journal.0 += step
    }

    shapes.push((shadow.blocks.size, shadow.largest_block()))
  }

  // With eight times the ranges, there should be about four times the blocks, each twice as large.
  // The largest may also have gone from half full to full.
  expect shapes[1].0 <= 6 * shapes[0].0 and shapes[1].1 <= 6 * shapes[0].1
}
