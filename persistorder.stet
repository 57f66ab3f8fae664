// Watches stores, flushes and fences to simulated persistent memory, and reports data that might
// not be durable when its commit flag is. Declare a guard on each entry and its flag with
// `Checker.guard`, and every store is then judged.
//
// On this machine, a stored byte may be written back at any moment, alone or with others. It's only
// certain to have been once its line has been flushed and a fence has followed.

pub module

part core/checks, core/flushing, core/judging
part core/claim_terms, core/flush_proofs, core/guard_proofs

import sorted
import ./core/finding { Fault, add_fault, are_runs, faults_of, has_unsafe, problem_at }
import ./core/flag_history { FlagState }
import ./core/guards { Guards, GuardSnapshot }
import ./core/ranges { changes_below }
import ./core/shadow { Shadow }
import ./core/span { Bounds, LineSize, is_line_edge, line_of, touches_line }
import ./core/window {
  Bound, Epoch, Window, needing_flush, needing_no_flush, no_window, not_yet, untouched,
}

pub type Span = span.Span
pub type Problem = finding.Problem
pub type Finding = finding.Finding
pub type Report = finding.Report
pub type Guard = guards.Guard

// Why a call was refused. It has changed nothing.
pub type Misuse =
  | bad_memory_size(Int)
  | bad_line_size(Int)
  | outside_memory(Span)
  | flag_never_stored(Span)
  | flag_overlaps_data(Span)
  | empty_flag(Span)
  | guard_not_standing(Guard)

Misuse is Shown {
  fn text(self) -> Text {
    match self {
      :bad_memory_size(size) => "the memory size must be from 0 to 2^56, and not {size}"
      :bad_line_size(size) => "the line size must be a power of two up to 2^56, and not {size}"
      :outside_memory(bytes) => "the span of {bytes} isn't inside memory"
      :flag_never_stored(flag) => "the flag at {flag.at} must be stored before its order is checked"
      :flag_overlaps_data(flag) =>
        "the flag at {flag.at} overlaps the data that must come before it"
      :empty_flag(flag) => "the flag at {flag.at} must have at least one byte"
      :guard_not_standing(guard) =>
        "the guard on {guard.data} with the flag at {guard.flag.at} isn't standing"
    }
  }
}

// When a range might become durable. Fences are numbered from 1, and 0 is the start of the run.
pub data Interval {
  bytes: Span,
  after_fence: Int,
  // This is none until a fence has made the range durable.
  by_fence: Int?,
}

// Follows one run on one memory, which starts with all of its bytes durable.
pub type Checker {
  internal readonly line_size: LineSize,
  shadow: Shadow,
  guards: Guards = Guards(),
  // Only `finish` reads these, so they're kept as they were declared, and may overlap.
  scratch: Set<Bounds> = Set(),
  internal readonly now: Epoch = 0,
  step: Size = 0,
  current_mark: Text = "",
  // What has been found so far.
  pub readonly findings: List<Finding> = [],
}
  // The ranges cover memory in order, and no two neighbors have the same window.
  claim @shadow.is_sound()

  // Each fence is a step, so the count of fences can't overflow first.
  claim @now <= @step

  // No window opens in the future.
  claim every address in 0..@size() {
    @window_at(address).opens <= @now or @window_at(address) == untouched
  }

  // Each guard is inside memory, and has a flag that's apart from its data.
  claim every number: Int {
    if @snapshot(number) is some(snapshot) { @is_valid_guard(snapshot) }
  }

  // A commit can leave out the guards that aren't suspects, since their data is durable.
  claim every number: Int {
    if @snapshot(number) is some(snapshot) {
      @guards.is_suspect(number) or @shadow.are_durable_by_byte(snapshot.data, @now)
    }
  }

  claim every bytes in @scratch { bytes.end <= @size() }

  claim every pub method {
    @size() == (old self).size() and @line_size == old @line_size
  }

pub fn Checker.new(memory_size: Int, line_size: Int = 64) -> Checker fails Misuse {
  claim terminates
  claim never panics
  claim if not (0 <= memory_size <= 1 << 56) {
    fails :bad_memory_size(memory_size)
  } else if not (1 <= line_size <= 1 << 56 and line_size.is_power_of_two()) {
    fails :bad_line_size(line_size)
  } else {
    succeeds
  }

  claim if succeeds {
    result.size() == memory_size
      and result.line_size == line_size
      and result.now == 0
      and result.step == 0
      and result.findings.is_empty()
      and result.declared() == 0
      and result.scratch.is_empty()
      and every address in 0..memory_size { result.window_at(address) == untouched }
  }

  size = Size.of(memory_size) else fail :bad_memory_size(memory_size)
  Checker {
    line_size: LineSize.of(line_size) else fail :bad_line_size(line_size),
    shadow: Shadow.new(size),
  }
}

// Records a write. Its bytes are no longer durable, but the rest of their line is unaffected.
// It sets each guard whose flag it touches.
pub fn Checker.store(edit self, bytes: Span) fails Misuse {
  claim terminates
  claim never panics except [Checker.count_step]
  claim if is_inside(bytes, @size()) { succeeds } else { fails :outside_memory(bytes) }
  claim if fails { identical(self, old self) }
  claim if succeeds {
    @has_written(old self, (old self).bounds(bytes), is_clear: false)
  }

  @write(@bounds(bytes), is_clear: false)
}

// Records a store that writes "not committed". It clears each guard whose whole flag it covers, and
// is like any other store in all else.
pub fn Checker.clear(edit self, bytes: Span) fails Misuse {
  claim terminates
  claim never panics except [Checker.count_step]
  claim if is_inside(bytes, @size()) { succeeds } else { fails :outside_memory(bytes) }
  claim if fails { identical(self, old self) }
  claim if succeeds {
    @has_written(old self, (old self).bounds(bytes), is_clear: true)
  }

  @write(@bounds(bytes), is_clear: true)
}

// Records a flush of every line that the bytes touch, and reports those that didn't need it.
pub fn Checker.flush(edit self, bytes: Span) fails Misuse {
  claim terminates
  claim never panics except [Checker.count_step]
  claim if is_inside(bytes, @size()) { succeeds } else { fails :outside_memory(bytes) }
  claim if fails { identical(self, old self) }
  claim if succeeds { @step == old @step + 1 and @now == old @now }
  claim identical(@guards, old @guards)
  claim if succeeds {
    every address in 0..@size() {
      was = (old self).window_at(address)
      is_flushed = touches_line(bytes.at, bytes.end(), address, @line_size)
      @window_at(address) == if is_flushed { was.after_flush(@now) } else { was }
    }
  }

  // It reports just the lines that had no store waiting, and that leaves the verdict as it was.
  claim if succeeds { @adds_findings(old self, flag: none) }
  claim has_unsafe(@findings) == has_unsafe(old @findings)
  claim if succeeds {
    every address: Int {
      is_redundant = 0 <= address < @size()
        and touches_line(bytes.at, bytes.end(), address, @line_size)
        and not (old self).line_needs_flush(address)
      @reported(old self, address)
        == if is_redundant { some(Problem.redundant_flush) } else { none }
    }
  }

  lines = @bounds(bytes).whole_lines(@line_size, @shadow.size)
  @count_step()
  redundant = @flush_lines(lines)
  @report(redundant)
}

// Records a fence, which completes every flush so far.
pub fn Checker.fence(edit self) {
  claim terminates
  claim never panics except [Checker.count_step]
  claim @step == old @step + 1 and @now == old @now + 1
  claim identical(self, Checker { ..old self, step: @step, now: @now })

  @count_step()
  @now += 1
}

// Names the part of the run that starts here, so that its findings can be traced to your code.
pub fn Checker.mark(edit self, text: Str) {
  claim terminates
  claim never panics
  claim @current_mark == text
    and identical(self, Checker { ..old self, current_mark: @current_mark })

  @current_mark.clear()
  @current_mark.add(text)
}

// Requires `data` to be durable whenever `flag` may be set, from now until the guard is dropped.
// `is_set` says what was last written to the flag. If it may be set, the data is judged at once.
pub fn Checker.guard(edit self, data: Span, flag: Span, is_set: Bool = false) -> ignorable Guard
    fails Misuse {
  claim terminates
  claim never panics except [guards.take_number, sorted.SortedMap.count_one_more]
  claim if not is_inside(data, @size()) {
    fails :outside_memory(data)
  } else if not is_inside(flag, @size()) {
    fails :outside_memory(flag)
  } else if (any address: Int { data.holds(address) and flag.holds(address) }) {
    fails :flag_overlaps_data(flag)
  } else if flag.size == 0 {
    fails :empty_flag(flag)
  } else {
    succeeds
  }

  claim if fails { identical(self, old self) }
  claim if succeeds {
    result == Guard { number: old @guards.declared, data, flag }
      and @has_declared(old self, result, is_set)
  }

  (data_bounds, flag_bounds) = @separate_bounds(data, flag)
  if flag.size == 0 { fail :empty_flag(flag) }
  snapshot = @guards.add(data_bounds, flag_bounds, is_set)
  if @risk(snapshot) is not none { @judge_commit(snapshot) }
  snapshot.handle()
}

// Ends a guard. What it has found still counts.
pub fn Checker.drop_guard(edit self, guard: Guard) fails Misuse {
  claim terminates
  claim never panics
  claim if (old @guards).has(guard) { succeeds } else { fails :guard_not_standing(guard) }
  claim if fails { identical(self, old self) }
  claim identical(self, Checker { ..old self, guards: @guards })
    and @declared() == (old self).declared()
  claim if succeeds {
    every number: Int {
      @snapshot(number) == if number == guard.number { none } else { (old self).snapshot(number) }
    }
  }

  if not @guards.remove(guard) { fail :guard_not_standing(guard) }
}

// Says that these bytes needn't survive a power cut, so that `finish` doesn't require them to be
// durable. A check or a guard that covers them still does.
pub fn Checker.declare_scratch(edit self, bytes: Span) fails Misuse {
  claim terminates
  claim never panics
  claim if is_inside(bytes, @size()) { succeeds } else { fails :outside_memory(bytes) }
  claim if fails or bytes.size == 0 { identical(self, old self) }
  claim identical(self, Checker { ..old self, scratch: @scratch })
  claim if succeeds {
    every address: Int {
      @is_scratch(address) == ((old self).is_scratch(address) or bytes.holds(address))
    }
  }

  bounds = @bounds(bytes)
  if bytes.size > 0 { @scratch.add(bounds) }
}

// Requires the bytes to be durable now. Returns whether they are, and reports those that aren't.
pub fn Checker.check_durable(edit self, bytes: Span) -> ignorable Bool fails Misuse {
  claim terminates
  claim never panics
  claim if is_inside(bytes, @size()) { succeeds } else { fails :outside_memory(bytes) }
  claim if fails { identical(self, old self) }
  claim if succeeds {
    @has_checked(old self, bytes, deadline: @now, flag: none, passed: result)
  }

  @check(@bounds(bytes), deadline: @now)
}

// Requires the latest contents of `data` to have been durable before any byte of `flag` could be.
// Returns whether they were, and reports those that weren't. Call it after each commit, once
// all of its stores are made, and before the data or the flag is written again.
pub fn Checker.check_order(edit self, data: Span, flag: Span) -> ignorable Bool fails Misuse {
  spec opening = (old self).opening(flag.at, flag.end())
  claim terminates
  claim never panics
  claim if not is_inside(data, @size()) {
    fails :outside_memory(data)
  } else if not is_inside(flag, @size()) {
    fails :outside_memory(flag)
  } else if (any address: Int { data.holds(address) and flag.holds(address) }) {
    fails :flag_overlaps_data(flag)
  } else if opening == not_yet {
    fails :flag_never_stored(flag)
  } else {
    succeeds
  }

  claim if fails { identical(self, old self) }
  claim if succeeds {
    @has_checked(old self, data, deadline: Epoch(opening), flag, passed: result)
  }

  (data_bounds, flag_bounds) = @separate_bounds(data, flag)

  // A check that came before its commit would otherwise pass, whatever the program did.
  deadline = @first_opening(flag_bounds) else fail :flag_never_stored(flag)
  @check(data_bounds, deadline, flag)
}

// Ends the run, and requires all that was stored to be durable, unless it's scratch.
pub fn Checker.finish(take self) -> Report {
  claim terminates
  claim never panics
  claim has_unsafe(result.findings)
    == (has_unsafe(@findings) or any address in 0..@size() {
      not @is_scratch(address) and not @window_at(address).is_durable(@now)
    })

  claim @findings.is_prefix_of(result.findings)
  claim every address: Int {
    problem_at(faults_of(result.findings[@findings.size..]), address)
      == if 0 <= address < @size() and not @is_scratch(address) {
        @window_at(address).problem(@now, @now)
      } else {
        none
      }
  }

  claim are_runs(faults_of(result.findings[@findings.size..]), 0, @size())
  claim every found in result.findings[@findings.size..] {
    found.flag is none and found.step == @step and found.mark == "end of run"
  }

  @forget_scratch()
  @mark("end of run")
  _ = @check(Bounds { start: 0, end: @shadow.size }, deadline: @now)
  Report { findings: @findings }
}

// Says whether a power cut now would keep the latest contents of all of these bytes.
pub fn Checker.is_durable(self, bytes: Span) -> Bool fails Misuse {
  claim terminates
  claim never panics
  claim if is_inside(bytes, @size()) { succeeds } else { fails :outside_memory(bytes) }
  claim if succeeds {
    result == every address in bytes.at..bytes.end() { @window_at(address).is_durable(@now) }
  }

  @shadow.are_durable(@bounds(bytes), @now)
}

// Lists the intervals of those bytes that have been stored to, in order of address.
pub fn Checker.intervals(self, bytes: Span) -> List<Interval> fails Misuse {
  claim terminates
  claim never panics
  claim if is_inside(bytes, @size()) { succeeds } else { fails :outside_memory(bytes) }
  claim if succeeds {
    @has_intervals(result, bytes.at, bytes.end()) and @are_merged(result)
  }

  bounds = @bounds(bytes)
  spec start = bounds.start
  var intervals = List<Interval>()
  spec var done = start
  @shadow.each(bounds, piece => {
    invariant start <= done and @has_intervals(intervals, start, done)

    // A piece only ends where the window changes.
    invariant done == start or done == bounds.end or @window_at(done - 1) != @window_at(done)

    prove done == piece.start and @shadow.has_piece(piece)
    spec done = piece.end
    if piece.window == untouched { return }
    intervals.push(Interval {
      bytes: Span.between(piece.start, piece.end),
      after_fence: piece.window.opens,
      by_fence: if piece.window.is_durable(@now) { piece.window.closes } else { none },
    })
  })

  intervals
}

// The size of the shadow state: how many ranges it holds, including those never stored to.
pub fn Checker.range_count(self) -> Size {
  claim terminates
  claim never panics

  // It grows only where one byte's window differs from its neighbor's.
  claim result == 1 + changes_below(@shadow.ranges(), @size())

  @shadow.range_count()
}

// This panics after 2^56 operations, which would take over two years at one each nanosecond.
fn Checker.count_step(edit self) { @step += 1 }

fn Checker.bounds(self, bytes: Span) -> Bounds fails Misuse {
  Bounds.inside(@shadow.size, bytes) else fail :outside_memory(bytes)
}

// Returns the bounds of some data and its flag, which mustn't share a byte.
inline fn Checker.separate_bounds(self, data: Span, flag: Span) -> (Bounds, Bounds) fails Misuse {
  (data_bounds, flag_bounds) = (@bounds(data), @bounds(flag))
  spec later = max(data.at, flag.at)
  prove if data_bounds.overlaps(flag_bounds) { data.holds(later) and flag.holds(later) }
  if data_bounds.overlaps(flag_bounds) { fail :flag_overlaps_data(flag) }
  (data_bounds, flag_bounds)
}

fn Checker.report(edit self, faults: [Fault], flag: Span? = none) {
  claim identical(self, Checker { ..old self, findings: @findings })
  claim (old @findings).is_prefix_of(@findings) and faults_of(@added_since(old self)) == faults
  claim @findings.size == old @findings.size + faults.size
  claim every found in @added_since(old self) {
    found.flag == flag and found.step == @step and found.mark == @current_mark
  }

  for fault in faults {
    @findings.push(Finding {
      problem: fault.problem,
      bytes: fault.bytes,
      flag,
      step: @step,
      mark: @current_mark,
    })
  }
}
