// The terms that a `Checker`'s claims are written in, which are never compiled. proved.stet builds
// on them to say what the calls mean over a whole run.

part of persistorder

internal spec fn Checker.size(self) -> Int { @shadow.size }

internal spec fn Checker.window_at(self, address: Int) -> Window { @shadow.window_at(address) }

internal spec fn Checker.is_scratch(self, address: Int) -> Bool {
  any bytes in @scratch { bytes.start <= address < bytes.end }
}

// The first epoch in which any of these bytes might have become durable, or `not_yet`.
internal spec fn Checker.opening(self, start: Int, end: Int) -> Bound {
  decreases end - start
  claim every address in start..end { result <= @window_at(address).opens }
  claim result == not_yet or any address in start..end { result == @window_at(address).opens }

  if end <= start { not_yet } else { min(@opening(start, end - 1), @window_at(end - 1).opens) }
}

// Whether any byte in this address's line has a store that's waiting for a flush.
internal spec fn Checker.line_needs_flush(self, address: Int) -> Bool {
  any other in 0..@size() {
    line_of(other, @line_size) == line_of(address, @line_size) and @window_at(other).needs_flush()
  }
}

// Whether the intervals cover just the stored bytes from `start` up to `end`, and are right for
// each.
spec fn Checker.has_intervals(self, intervals: [Interval], start: Int, end: Int) -> Bool {
  (every interval in intervals {
    start <= interval.bytes.at < interval.bytes.end() <= end and @has_interval(interval)
  })
    and every address in start..end {
      @window_at(address) == untouched
        or any interval in intervals { interval.bytes.holds(address) }
    }
}

spec fn Checker.has_interval(self, interval: Interval) -> Bool {
  every address in interval.bytes.at..interval.bytes.end() {
    window = @window_at(address)
    window != untouched
      and interval.after_fence == window.opens
      and if window.is_durable(@now) {
        interval.by_fence == window.closes
      } else {
        interval.by_fence is none
      }
  }
}

// Whether the intervals are in order, and touch only where the window changes.
spec fn Checker.are_merged(self, intervals: [Interval]) -> Bool {
  every i in 1..intervals.size {
    (edge, next) = (intervals[i - 1].bytes.end(), intervals[i].bytes.at)
    edge < next or (edge == next and @window_at(edge - 1) != @window_at(edge))
  }
}

// Whether nothing has happened to memory since `before`.
internal spec fn Checker.is_same_run(self, before: Checker) -> Bool {
  @now == before.now
    and @step == before.step
    and @size() == before.size()
    and @line_size == before.line_size
    and every address in 0..@size() { @window_at(address) == before.window_at(address) }
}

internal spec fn Checker.added_since(self, before: Checker) -> [Finding] {
  @findings[min(before.findings.size, @findings.size)..]
}

// The problem that has been reported for an address since `before`, if any.
internal spec fn Checker.reported(self, before: Checker, address: Int) -> Problem? {
  problem_at(faults_of(@added_since(before)), address)
}

// Whether the earlier findings were kept, and the new ones are in order, merged and labeled.
spec fn Checker.adds_findings(self, before: Checker, flag: Span?) -> Bool {
  added = @added_since(before)
  before.findings.is_prefix_of(@findings)
    and are_runs(faults_of(added), 0, @size())
    and @current_mark == before.current_mark
    and every found in added {
      found.flag == flag and found.step == @step and found.mark == @current_mark
    }
}

// What a check does. It passes just if all the bytes were durable when epoch `deadline` began. It
// reports each one that wasn't, and no other, and that makes the run unsafe.
internal spec fn Checker.has_checked(
  self,
  before: Checker,
  bytes: Span,
  deadline: Epoch,
  flag: Span?,
  passed: Bool,
) -> Bool {
  @is_same_run(before)
    and identical(@guards, before.guards)
    and @adds_findings(before, flag)
    and passed
      == (every address in bytes.at..bytes.end() { before.window_at(address).is_durable(deadline) })
    and has_unsafe(@findings) == (has_unsafe(before.findings) or not passed)
    and every address: Int {
      @reported(before, address)
        == if bytes.holds(address) {
          before.window_at(address).problem(deadline, @now)
        } else {
          none
        }
    }
}

internal spec fn Checker.declared(self) -> Int { @guards.declared }

// The guard with this number, or none if it isn't standing.
internal spec fn Checker.snapshot(self, number: Int) -> GuardSnapshot? { @guards.snapshot(number) }

spec fn Checker.is_valid_guard(self, snapshot: GuardSnapshot) -> Bool {
  snapshot.data.end <= @size()
    and snapshot.flag.start < snapshot.flag.end <= @size()
    and not snapshot.data.overlaps(snapshot.flag)
}

internal spec fn Checker.may_be_set(self, snapshot: GuardSnapshot) -> Bool {
  snapshot.state == :set
    or (snapshot.state == :clearing and any address in snapshot.flag.start..snapshot.flag.end {
      not @window_at(address).is_durable(@now)
    })
}

// What a store to the guard's data would be reported as, if anything.
internal spec fn Checker.overwrite_cause(self, snapshot: GuardSnapshot) -> Problem? {
  if not @may_be_set(snapshot) {
    none
  } else if snapshot.state == :set {
    :overwrite_while_set
  } else if (any address in snapshot.flag.start..snapshot.flag.end {
    @window_at(address).needs_flush()
  }) {
    :overwrite_before_flush
  } else {
    :overwrite_before_fence
  }
}

// What a guard has to say of an address, if these bytes are written next.
internal spec fn Checker.verdict(
  self,
  snapshot: GuardSnapshot,
  bytes: Bounds,
  is_clear: Bool,
  address: Int,
) -> Problem? {
  is_written = bytes.start <= address < bytes.end
  if not snapshot.data.start <= address < snapshot.data.end {
    none
  } else if snapshot.is_set_by(bytes, is_clear) {
    if is_written { :missing_flush } else { @window_at(address).problem(@now, @now) }
  } else if is_written {
    @overwrite_cause(snapshot)
  } else {
    none
  }
}

// Whether a guard is as it should be after these bytes were written. One whose flag is safely clear
// may have been settled, even by a store to another guard's data.
internal spec fn Checker.has_updated(
  self,
  before: Checker,
  number: Int,
  bytes: Bounds,
  is_clear: Bool,
) -> Bool {
  was = before.snapshot(number) else return @snapshot(number) is none
  if was.is_set_by(bytes, is_clear) {
    @snapshot(number) == GuardSnapshot { ..was, state: :set }
  } else if was.flag.overlaps(bytes) {
    @snapshot(number)
      == GuardSnapshot { ..was, state: if before.may_be_set(was) { :clearing } else { :clear } }
  } else {
    @snapshot(number) == was
      or (not before.may_be_set(was)
        and @snapshot(number) == GuardSnapshot { ..was, state: :clear })
  }
}

// Whether the findings are all that one guard has to say of the write, in order and merged.
internal spec fn Checker.is_report(
  self,
  findings: [Finding],
  number: Int,
  bytes: Bounds,
  is_clear: Bool,
) -> Bool {
  opaque
  snapshot = @snapshot(number) else return findings.size == 0
  are_runs(faults_of(findings), 0, @size())
    and (every found in findings { found.flag == snapshot.flag.span() })
    and every address: Int {
      problem_at(faults_of(findings), address) == @verdict(snapshot, bytes, is_clear, address)
    }
}

// Whether they're the reports of the first `count` guards, one after another.
internal spec fn Checker.are_reports(
  self,
  findings: [Finding],
  count: Int,
  bytes: Bounds,
  is_clear: Bool,
) -> Bool {
  decreases count

  if count <= 0 { return findings.size == 0 }
  any cut in 0..findings.size + 1 {
    @are_reports(findings[..cut], count - 1, bytes, is_clear)
      and @is_report(findings[cut..], count - 1, bytes, is_clear)
  }
}

// Whether the earlier findings were kept, and the new ones have the call's step and mark.
spec fn Checker.adds_labeled(self, before: Checker) -> Bool {
  before.findings.is_prefix_of(@findings)
    and @current_mark == before.current_mark
    and every found in @added_since(before) { found.step == @step and found.mark == @current_mark }
}

// What a store or a clear does to memory, whatever guards there are.
internal spec fn Checker.has_stored(self, before: Checker, bytes: Bounds) -> Bool {
  @step == before.step + 1
    and @now == before.now
    and @size() == before.size()
    and @line_size == before.line_size
    and every address in 0..@size() {
      was = before.window_at(address)
      @window_at(address)
        == if bytes.start <= address < bytes.end { was.after_store(@now) } else { was }
    }
}

// All that it does. Each guard reports for itself, in order of declaration.
internal spec fn Checker.has_written(self, before: Checker, bytes: Bounds, is_clear: Bool) -> Bool {
  @has_stored(before, bytes)
    and @adds_labeled(before)
    and before.are_reports(@added_since(before), before.declared(), bytes, is_clear)
    and @declared() == before.declared()
    and every number: Int { @has_updated(before, number, bytes, is_clear) }
}

// What a declaration does. If the flag may be set, it reports each byte of data that isn't durable.
internal spec fn Checker.has_declared(self, before: Checker, guard: Guard, is_set: Bool) -> Bool {
  snapshot = @snapshot(guard.number) else return false
  @guards.has(guard)
    and snapshot.state == (if is_set { FlagState.set } else { FlagState.clearing })
    and @declared() == before.declared() + 1
    and (every other: Int {
      other == guard.number or @snapshot(other) == before.snapshot(other)
    })
    and @is_same_run(before)
    and @adds_findings(before, guard.flag)
    and every address: Int {
      @reported(before, address)
        == if guard.data.holds(address) and before.may_be_set(snapshot) {
          before.window_at(address).problem(@now, @now)
        } else {
          none
        }
    }
}

spec fn is_inside(bytes: Span, memory_size: Int) -> Bool {
  0 <= bytes.at <= bytes.at + bytes.size <= memory_size
}
