// What a list of ranges says about each address. core/shadow.stet keeps such a list in blocks, and
// is proved against these definitions.

import ./window { Band, Window, untouched }

// It ends where the next range starts, or else with memory.
pub data Range { start: Size, window: Window }

// The addresses from `start` up to `end`, which all have one window.
pub data Piece { start: Size, end: Size, window: Window }

// The window of the last range that starts at or before the address.
pub spec fn window_in(ranges: [Range], address: Int) -> Window {
  last = ranges.last() else return untouched
  if last.start <= address { last.window } else { window_in(ranges[..ranges.size - 1], address) }
}

pub spec fn end_in(ranges: [Range], size: Int, index: Int) -> Int {
  if 0 <= index + 1 < ranges.size { ranges[index + 1].start } else { size }
}

spec fn are_in_order(ranges: [Range]) -> Bool {
  every j in 0..ranges.size {
    every i in 0..j { ranges[i].start < ranges[j].start }
  }
}

// The ranges cover a memory of this size in order, and no two neighbors have the same window.
pub spec fn are_merged(ranges: [Range], size: Int) -> Bool {
  ranges.size > 0 and ranges[0].start == 0 and are_in_order(ranges) and every i in 1..ranges.size {
    ranges[i].start < size and ranges[i - 1].window != ranges[i].window
  }
}

// How many addresses below `end` have a different window from the one before them.
pub spec fn changes_below(ranges: [Range], end: Int) -> Int {
  claim 0 <= result < max(end, 1)

  if end <= 1 { return 0 }
  is_change = window_in(ranges, end - 2) != window_in(ranges, end - 1)
  changes_below(ranges, end - 1) + if is_change { 1 } else { 0 }
}

// Whether the piece is all or part of the range at this index.
pub spec fn is_part_of(piece: Piece, ranges: [Range], size: Int, index: Int) -> Bool {
  0 <= index < ranges.size
    and ranges[index].start <= piece.start < piece.end <= end_in(ranges, size, index)
}

// The ranges once part of the one at this index has been given the piece's window.
pub spec fn spliced(ranges: [Range], size: Int, index: Int, piece: Piece) -> [Range] {
  require 0 <= index < ranges.size

  ranges_below(ranges, index, piece) + ranges_above(ranges, size, index, piece)
}

// Those of them that start at or before the piece.
spec fn ranges_below(ranges: [Range], index: Int, piece: Piece) -> [Range] {
  require 0 <= index < ranges.size

  own = Range { start: piece.start, window: piece.window }
  if ranges[index].start < piece.start {
    ranges[..index + 1] + [own]
  } else if index > 0 and ranges[index - 1].window == piece.window {
    ranges[..index]
  } else {
    ranges[..index] + [own]
  }
}

// Those that start after it.
pub spec fn ranges_above(ranges: [Range], size: Int, index: Int, piece: Piece) -> [Range] {
  require 0 <= index < ranges.size

  if piece.end < end_in(ranges, size, index) {
    [Range { start: piece.end, window: ranges[index].window }] + ranges[index + 1..]
  } else if index + 1 < ranges.size and ranges[index + 1].window == piece.window {
    ranges[index + 2..]
  } else {
    ranges[index + 1..]
  }
}

// Each address of a range has that range's window.
pub proof fn range_has_its_window(ranges: [Range], size: Int, index: Int) {
  require are_merged(ranges, size), 0 <= index < ranges.size
  claim every address in ranges[index].start..end_in(ranges, size, index) {
    window_in(ranges, address) == ranges[index].window
  }
}

pub proof fn one_range_for_each_change(ranges: [Range], size: Int, index: Int) {
  require are_merged(ranges, size), 0 <= index < ranges.size
  claim changes_below(ranges, end_in(ranges, size, index)) == index

  range_has_its_window(ranges, size, index)
  if index > 0 { one_range_for_each_change(ranges, size, index - 1) }
}

// Whether the band holds each range from index `first` up to `stop` that starts before `end`.
pub spec fn is_run(ranges: [Range], band: Band, first: Int, stop: Int, end: Int) -> Bool {
  0 <= first < stop <= ranges.size
    and every i in first..stop { ranges[i].start >= end or band.holds(ranges[i].window) }
}

// Then it holds all of their addresses before `end`.
pub proof fn run_is_in_band(
  ranges: [Range],
  size: Int,
  band: Band,
  first: Int,
  stop: Int,
  end: Int,
) {
  require are_merged(ranges, size), is_run(ranges, band, first, stop, end)
  claim every address in ranges[first].start..min(end_in(ranges, size, stop - 1), end) {
    band.holds(window_in(ranges, address))
  }

  range_has_its_window(ranges, size, stop - 1)
  if first < stop - 1 { run_is_in_band(ranges, size, band, first, stop - 1, end) }
}

pub proof fn splicing_keeps_them_merged(ranges: [Range], size: Int, index: Int, piece: Piece) {
  require are_merged(ranges, size), is_part_of(piece, ranges, size, index)
  require piece.window != ranges[index].window
  claim are_merged(spliced(ranges, size, index, piece), size)
}

pub proof fn splicing_changes_just_the_piece(ranges: [Range], size: Int, index: Int, piece: Piece) {
  require are_merged(ranges, size), is_part_of(piece, ranges, size, index)
  claim every address in 0..size {
    window_in(spliced(ranges, size, index, piece), address)
      == if piece.start <= address < piece.end { piece.window } else { window_in(ranges, address) }
  }
}
