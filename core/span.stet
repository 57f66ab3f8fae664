// Ranges of addresses, and the lines that hold them.

// The `size` bytes from address `at` on. A checker refuses one that isn't inside its memory.
pub data Span { at: Int, size: Int }

pub fn Span.new(at: Int, size: Int) -> Span { Span { at, size } }

// The bytes from `start` up to `end`, which is left out.
pub fn Span.between(start: Size, end: Size) -> Span { Span { at: start, size: end - start } }

Span is Shown {
  fn text(self) -> Text { "{@size.with_noun("byte", "bytes")} at {@at}" }
}

// A span that's known to be inside memory.
pub data Bounds { start: Size, end: Size } where start <= end

pub fn Bounds.inside(memory_size: Size, bytes: Span) -> Bounds? {
  claim (result is not none) == (0 <= bytes.at <= bytes.at + bytes.size <= memory_size)
  claim if result is some(found) {
    found.start == bytes.at and found.end == bytes.at + bytes.size
  }

  Span { at, size } = bytes
  if at < 0 or size < 0 or size > memory_size - at { return none }
  Bounds { start: at, end: at + size }
}

pub fn Bounds.overlaps(self, other: Bounds) -> Bool {
  max(@start, other.start) < min(@end, other.end)
}

pub type LineSize = Size where it.is_power_of_two()

// Widens to whole lines. The last line is short if memory ends inside it.
pub fn Bounds.whole_lines(self, line_size: LineSize, memory_size: Size) -> Bounds {
  require @end <= memory_size
  claim if @start == @end { result == self }

  // It covers the bytes, ends at the edges of lines, and adds less than a line on each side.
  claim result.start <= @start < result.start + line_size
  claim @end <= result.end < @end + line_size and result.end <= memory_size
  claim if @start < @end {
    result.start % line_size == 0 and (result.end % line_size == 0 or result.end == memory_size)
  }

  if @start == @end { return self }
  mask = ~(line_size - 1)
  Bounds { start: @start & mask, end: min(((@end - 1) & mask) + line_size, memory_size) }
}
