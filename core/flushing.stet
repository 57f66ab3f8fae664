// How a `Checker` records a flush, and finds the lines that didn't need it.

part of persistorder

// Flushes these whole lines, and returns the redundant ones. Those are the gaps between the lines
// that had a store waiting.
inline fn Checker.flush_lines(edit self, lines: Bounds) -> List<Fault> {
  proved require lines.end <= @size()
  proved require lines.start == lines.end
    or (is_line_edge(lines.start, @line_size, @size())
      and is_line_edge(lines.end, @line_size, @size()))

  spec was = self
  now = @now
  var gaps = List<Fault>(), gap_start = lines.start, at = lines.start
  while at < lines.end {
    invariant was.has_gaps(gaps, lines, gap_start, at)
    invariant @shadow.is_sound() and @size() == was.size()
    invariant every address in 0..@size() {
      window = was.window_at(address)
      @window_at(address)
        == if lines.start <= address < at { window.after_flush(now) } else { window }
    }

    stretch = @shadow.update_next(lines, at, needing_no_flush, window => window.after_flush(now))
    prove every address in at..stretch.bytes.end {
      was.window_at(address).needs_flush() != stretch.was_kept
    }

    if not stretch.was_kept {
      needed = stretch.bytes.whole_lines(@line_size, @shadow.size)
      proof lines_up_to(was, gaps, lines, gap_start, stretch.bytes, needed)
      add_gap(edit gaps, gap_start, needed.start)
      gap_start = needed.end
      prove was.has_gaps(gaps, lines, gap_start, stretch.bytes.end)
    } else {
      // A stretch that needs no flush leaves the gaps as they are.
      prove was.has_gaps(gaps, lines, gap_start, stretch.bytes.end)
    }

    at = stretch.bytes.end
  }

  add_gap(edit gaps, gap_start, lines.end)
  gaps
}

// This is inline so that the proof that `flush` never panics can see which gaps it's given.
inline fn add_gap(edit gaps: List<Fault>, start: Size, end: Size) {
  if start < end { add_fault(edit gaps, :redundant_flush, start, end) }
}
