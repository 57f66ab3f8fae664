// Ranges of addresses, and the lines that hold them.

// The `size` bytes from address `at` on. A checker refuses one that isn't inside its memory.
pub data Span { at: Int, size: Int }

pub fn Span.new(at: Int, size: Int) -> Span { Span { at, size } }

// The bytes from `start` up to `end`, which is left out.
pub fn Span.between(start: Size, end: Size) -> Span { Span { at: start, size: end - start } }

pub spec fn Span.end(self) -> Int { @at + @size }

pub spec fn Span.holds(self, address: Int) -> Bool { @at <= address < @end() }

Span is Shown {
  fn text(self) -> Text { "{@size.with_noun("byte", "bytes")} at {@at}" }
}

// A span that's known to be inside memory.
pub data Bounds { start: Size, end: Size } where start <= end

pub fn Bounds.inside(memory_size: Size, bytes: Span) -> Bounds? {
  claim (result is not none) == (0 <= bytes.at <= bytes.at + bytes.size <= memory_size)
  claim if result is some(found) {
    found.start == bytes.at and found.end == bytes.at + bytes.size
  }

  Span { at, size } = bytes
  if at < 0 or size < 0 or size > memory_size - at { return none }
  Bounds { start: at, end: at + size }
}

pub fn Bounds.span(self) -> Span { Span.between(@start, @end) }

pub fn Bounds.overlaps(self, other: Bounds) -> Bool {
  max(@start, other.start) < min(@end, other.end)
}

pub type LineSize = Size where it.is_power_of_two()

pub spec fn line_of(address: Int, line_size: LineSize) -> Int {
  opaque
  address / line_size
}

// Whether any address from `start` up to `end` is in this one's line.
pub spec fn touches_line(start: Int, end: Int, address: Int, line_size: LineSize) -> Bool {
  any other in start..end { line_of(other, line_size) == line_of(address, line_size) }
}

// Whether no line of a memory of this size has addresses on both sides of this one.
pub spec fn is_line_edge(edge: Int, line_size: LineSize, memory_size: Int) -> Bool {
  every below in 0..edge {
    every above in edge..memory_size { line_of(below, line_size) != line_of(above, line_size) }
  }
}

// Widens to whole lines. The last line is short if memory ends inside it.
pub fn Bounds.whole_lines(self, line_size: LineSize, memory_size: Size) -> Bounds {
  require @end <= memory_size
  claim if @start == @end { result == self }

  // It covers the bytes, ends at the edges of lines, and adds less than a line on each side.
  claim result.start <= @start < result.start + line_size
  claim @end <= result.end < @end + line_size and result.end <= memory_size
  claim if @start < @end {
    result.start % line_size == 0 and (result.end % line_size == 0 or result.end == memory_size)
  }

  claim every address in 0..memory_size {
    (result.start <= address < result.end) == touches_line(@start, @end, address, line_size)
  }

  claim if @start < @end {
    is_line_edge(result.start, line_size, memory_size)
      and is_line_edge(result.end, line_size, memory_size)
  }

  if @start == @end { return self }
  mask = ~(line_size - 1)
  (first, last) = (@start & mask, (@end - 1) & mask)
  prove first % line_size == 0 and first <= @start < first + line_size
  prove last % line_size == 0 and last <= @end - 1 < last + line_size
  prove every address in 0..memory_size {
    (first <= address < last + line_size) == touches_line(@start, @end, address, line_size)
  } by {
    touched_lines(self, first, last, address, line_size)
  }

  Bounds { start: first, end: min(last + line_size, memory_size) }
}

// How an address's line compares with the one that starts at `edge`.
proof fn compare_lines(edge: Int, address: Int, line_size: LineSize) {
  require edge >= 0, edge % line_size == 0, address >= 0
  claim (line_of(address, line_size) < line_of(edge, line_size)) == (address < edge)
  claim (line_of(address, line_size) <= line_of(edge, line_size)) == (address < edge + line_size)
}

proof fn touched_lines(bytes: Bounds, first: Int, last: Int, address: Int, line_size: LineSize) {
  require bytes.start < bytes.end, address >= 0
  require first % line_size == 0, 0 <= first <= bytes.start < first + line_size
  require last % line_size == 0, 0 <= last <= bytes.end - 1 < last + line_size
  claim (first <= address < last + line_size)
    == touches_line(bytes.start, bytes.end, address, line_size)

  compare_lines(last, address, line_size)
  compare_lines(first, bytes.start, line_size)
}
