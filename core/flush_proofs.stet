// Why the gaps that `Checker.flush_lines` finds are just the lines that didn't need it.

part of persistorder

// What a flush of these lines knows once it has read up to `done`. The gaps are the redundant lines
// below `gap_start`, and nothing from there on has needed the flush.
spec fn Checker.has_gaps(self, gaps: [Fault], lines: Bounds, gap_start: Int, done: Int) -> Bool {
  lines.start <= gap_start <= lines.end
    and lines.start <= done <= lines.end
    and (lines.start == lines.end or is_line_edge(gap_start, @line_size, @size()))
    and (every address in done..gap_start { touches_line(lines.start, done, address, @line_size) })
    and (every address in gap_start..done { not @window_at(address).needs_flush() })
    and are_runs(gaps, 0, gap_start)
    and (every gap in gaps { gap.problem == :redundant_flush })
    and every address: Int {
      is_redundant = lines.start <= address < gap_start and not @line_needs_flush(address)
      problem_at(gaps, address) == if is_redundant { some(Problem.redundant_flush) } else { none }
    }
}

// The lines between the last piece that needed the flush and this one didn't, and this one's did.
proof fn lines_up_to(
  was: Checker,
  gaps: [Fault],
  lines: Bounds,
  gap_start: Int,
  piece: Bounds,
  needed: Bounds,
) {
  spec line_size = was.line_size

  require was.has_gaps(gaps, lines, gap_start, piece.start),
    piece.start < piece.end <= lines.end <= was.size()
  require every address in piece.start..piece.end { was.window_at(address).needs_flush() }
  require is_line_edge(lines.end, line_size, was.size()),
    is_line_edge(lines.start, line_size, was.size())
  require needed == piece.whole_lines(line_size, was.shadow.size)

  claim lines.start <= needed.start and gap_start <= needed.end <= lines.end
  claim every address in piece.end..needed.end {
    touches_line(lines.start, piece.end, address, line_size)
  }

  claim every address in gap_start..needed.start { not was.line_needs_flush(address) }
  claim every address in needed.start..needed.end { was.line_needs_flush(address) }

  prove touches_line(piece.start, piece.end, needed.start, line_size)
}
