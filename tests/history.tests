// Compares the checker with a plain version, which keeps the whole run and reads it again for each
// question about each byte. It has no windows, epochs or ranges.

import persistorder { Checker, Finding, Guard, Interval, Problem, Span }
import random

type Operation = store(Span) | flush(Span) | fence

data History {
  size: Int,
  line_size: Int,
  operations: List<Operation> = [],
  // The positions of the stores that were clears.
  clears: List<Int> = [],
}

fn addresses(bytes: Span) -> List<Int> { List.filled_by(bytes.size, i => bytes.at + i) }

fn holds(bytes: Span, address: Int) -> Bool { bytes.at <= address < bytes.at + bytes.size }

fn History.touches_line(self, bytes: Span, address: Int) -> Bool {
  last = bytes.at + bytes.size - 1
  bytes.size > 0 and bytes.at / @line_size <= address / @line_size <= last / @line_size
}

// Says what a byte still lacked after the first `steps` operations.
fn History.lack(self, address: Int, steps: Int) -> Problem? {
  past = @operations[..steps]
  stored = try past.find_last_where(step => step is :store(bytes) and holds(bytes, address))
  flushed = past[stored..].find_where(
    step => step is :flush(bytes) and @touches_line(bytes, address)
  ) else return :missing_flush

  if past[stored + flushed..].has(:fence) { none } else { :missing_fence }
}

fn History.lack_now(self, address: Int) -> Problem? { @lack(address, @operations.size) }

// Returns the position of the last store that found the byte durable.
fn History.first_unsettled_store(self, address: Int) -> Int? {
  for at, step in reverse @operations {
    if step is :store(bytes) and holds(bytes, address) and @lack(address, at) is none { return at }
  }

  none
}

// Says why a byte's latest contents weren't durable before the operation at `commit`.
fn History.order_problem(self, address: Int, commit: Int) -> Problem? {
  if @lack_now(address) is some(problem) { return problem }
  is_rewritten = @operations[commit..].any(step => step is :store(bytes) and holds(bytes, address))
  if is_rewritten or @lack(address, commit) is not none { :late_flush } else { none }
}

fn History.is_redundant(self, flushed: Span, address: Int) -> Bool {
  line = Span(address / @line_size * @line_size, @line_size)
  @touches_line(flushed, address)
    and addresses(line).all(other => @lack_now(other) != :missing_flush)
}

fn History.fences(self, steps: Int) -> Int { @operations[..steps].count(step => step is :fence) }

fn History.interval(self, address: Int) -> (Int, Int?)? {
  first = try @first_unsettled_store(address)
  if @lack_now(address) is not none { return (@fences(first), none) }
  for steps in first + 1..=@operations.size {
    if @operations[steps - 1] is :fence and @lack(address, steps) is none {
      return (@fences(first), @fences(steps))
    }
  }

  panic("only a fence makes a byte durable")
}

// A guard that was declared after `since` operations.
data Declaration { guard: Guard, data: Span, flag: Span, is_set: Bool, since: Int }

// Says whether the operation at this position sets the flag or clears it, or none if neither.
fn History.sets(self, at: Int, flag: Span) -> Bool? {
  :store(bytes) = @operations[at] else return none
  covered = addresses(flag).count(address => holds(bytes, address))
  if covered == 0 { none } else { covered < flag.size or not @clears.has(at) }
}

// Whether the flag hadn't been cleared since its last set, after the first `steps` operations.
fn History.is_set(self, declared: Declaration, steps: Int) -> Bool {
  for at in reverse declared.since..steps {
    if @sets(at, declared.flag) is some(sets) { return sets }
  }

  declared.is_set
}

// It may be, unless it has been durable at some moment since its last set was cleared.
fn History.may_be_set(self, declared: Declaration) -> Bool {
  for steps in reverse declared.since..@operations.size + 1 {
    if @is_set(declared, steps) { return true }
    if addresses(declared.flag).all(address => @lack(address, steps) is none) { return false }
  }

  true
}

fn History.overwrite_cause(self, declared: Declaration) -> Problem? {
  if not @may_be_set(declared) { return none }
  if @is_set(declared, @operations.size) { return :overwrite_while_set }
  needs_flush = addresses(declared.flag).any(address => @lack_now(address) == :missing_flush)
  if needs_flush { :overwrite_before_flush } else { :overwrite_before_fence }
}

// Asks about each address, and gathers the longest runs that have the same answer.
fn runs<T: Equal + Copy + Owned>(bytes: Span, answer: fn(Int) -> T?) -> List<(T, Span)> {
  var found = List<(T, Span)>()
  for address in addresses(bytes) {
    value = answer(address) else continue
    if edit found.last() is some(last) and last.0 == value and holds(last.1, address - 1) {
      last.1.size += 1
    } else {
      found.push((value, Span(address, 1)))
    }
  }

  found
}

// A checker and its plain version, which are given the same random calls.
type Trial {
  rng: random.Rng,
  checker: Checker,
  history: History,
  mark: Text = "",
  // What the checker should have found so far.
  expected: List<Finding> = [],
  standing: List<Declaration> = [],
  scratch: List<Span> = [],
}

fn Trial.new(take rng: random.Rng, size: Int, line_size: Int) -> Trial {
  Trial { rng, checker: Checker(size, line_size), history: History { size, line_size } }
}

fn Trial.random_span(edit self, wide_chance: F64) -> Span {
  size = @history.size
  at = @rng.below(size + 1)
  Span(at, min(@rng.below(if @rng.chance(wide_chance) { size + 1 } else { 5 }), size - at))
}

fn Trial.expect_later(edit self, problems: [(Problem, Span)], flag: Span? = none) {
  for (problem, bytes) in problems {
    @expected.push(Finding { problem, bytes, flag, step: @history.operations.size, mark: @mark })
  }
}

fn Trial.store(edit self, bytes: Span, is_clear: Bool = false) {
  causes = @standing.map(declared => @history.overwrite_cause(declared))
  at = @history.operations.size
  if is_clear { @checker.clear(bytes) } else { @checker.store(bytes) }
  if is_clear { @history.clears.push(at) }
  @history.operations.push(:store(bytes))
  for i, declared in copy @standing {
    if @history.sets(at, declared.flag) == true {
      @expect_commit(declared)
    } else {
      written = runs(declared.data, address => if holds(bytes, address) { causes[i] } else { none })
      @expect_later(written, declared.flag)
    }
  }
}

fn Trial.expect_commit(edit self, declared: Declaration) {
  @expect_later(runs(declared.data, address => @history.lack_now(address)), declared.flag)
}

fn Trial.guard(edit self, data: Span, flag: Span, is_set: Bool) {
  if addresses(flag).any(address => holds(data, address)) {
    expect @checker.guard(data, flag, is_set) fails :flag_overlaps_data(_)
  } else if flag.size == 0 {
    expect @checker.guard(data, flag, is_set) fails :empty_flag(_)
  } else {
    guard = @checker.guard(data, flag, is_set)
    declared = Declaration { guard, data, flag, is_set, since: @history.operations.size }
    @standing.push(declared)
    if @history.may_be_set(declared) { @expect_commit(declared) }
  }
}

fn Trial.drop_random_guard(edit self) {
  guard = @standing.remove(@rng.below(@standing.size)).guard
  @checker.drop_guard(guard)
  expect @checker.drop_guard(guard) fails :guard_not_standing(_)
}

fn Trial.declare_scratch(edit self, bytes: Span) {
  ranges = @checker.range_count()
  @checker.declare_scratch(bytes)
  @scratch.push(bytes)
  expect @checker.range_count() == ranges
}

fn Trial.flush(edit self, bytes: Span) {
  redundant = runs(Span(0, @history.size), address => {
    if @history.is_redundant(bytes, address) { some(Problem.redundant_flush) } else { none }
  })

  @checker.flush(bytes)
  @history.operations.push(:flush(bytes))
  @expect_later(redundant)
}

fn Trial.fence(edit self) {
  @checker.fence()
  @history.operations.push(:fence)
}

fn Trial.check_durable(edit self, bytes: Span) {
  problems = runs(bytes, address => @history.lack_now(address))
  expect @checker.is_durable(bytes) == problems.is_empty()
  expect @checker.check_durable(bytes) == problems.is_empty()
  @expect_later(problems)
}

fn Trial.check_order(edit self, data: Span, flag: Span) {
  if addresses(flag).any(address => holds(data, address)) {
    expect @checker.check_order(data, flag) fails :flag_overlaps_data(_)
    return
  }

  commit = addresses(flag)
      .filter_map(address => @history.first_unsettled_store(address))
      .min() else {
    expect @checker.check_order(data, flag) fails :flag_never_stored(_)
    return
  }

  problems = runs(data, address => @history.order_problem(address, commit))
  expect @checker.check_order(data, flag) == problems.is_empty()
  @expect_later(problems, flag)
}

// A span is a few bytes long, or with the given chance, of any length.
fn Trial.random_call(edit self, wide_chance: F64) {
  bytes = @random_span(wide_chance)
  match @rng.below(10) {
    0..=2 => @store(bytes)
    3..=5 => @flush(bytes)
    6 | 7 => @fence()
    8 => @check_durable(bytes)
    else => @check_order(bytes, @random_span(wide_chance))
  }

  expect @checker.findings == @expected
  if @rng.chance(0.1) {
    @mark = "part {@rng.below(100)}"
    @checker.mark(@mark)
  }
}

// Half of the spans are those of standing guards, so that flags are often shared and cleared.
fn Trial.span_near_guards(edit self) -> Span {
  if @standing.is_empty() or @rng.chance(0.5) { return @random_span(wide_chance: 0.3) }
  declared = @standing[@rng.below(@standing.size)]
  if @rng.chance(0.6) { declared.flag } else { declared.data }
}

fn Trial.random_guarded_call(edit self) {
  bytes = @span_near_guards()
  match @rng.below(16) {
    0 | 1 => @guard(bytes, @span_near_guards(), is_set: @rng.chance(0.3))
    2 => if @standing.size > 3 { @drop_random_guard() }
    3 | 4 => @store(bytes)
    5..=7 => @store(bytes, is_clear: true)
    8..=10 => @flush(bytes)
    11 | 12 => @fence()
    else => @random_call(wide_chance: 0.3)
  }

  expect @checker.findings == @expected
}

fn Trial.finish(take self) {
  // Just after a fence, ranges that look the same from outside have to be one range.
  var fenced = copy self
  fenced.fence()
  memory = Span(0, @history.size)
  for bytes in [memory, @random_span(1.0)] {
    intervals = runs(bytes, address => fenced.history.interval(address))
      .map((((after_fence, by_fence), part)) => Interval { bytes: part, after_fence, by_fence })

    expect fenced.checker.intervals(bytes) == intervals
  }

  @expect_report()
  fenced.expect_report()
}

fn Trial.expect_report(take self) {
  @mark = "end of run"
  @expect_later(runs(Span(0, @history.size), address => {
    if @scratch.any(bytes => holds(bytes, address)) { none } else { @history.lack_now(address) }
  }))

  report = @checker.finish()
  expect report.findings == @expected
  expect report.is_safe() == @expected.all(found => found.problem == :redundant_flush)
}

test "the findings and intervals agree with a plain reading of the run" (seed: u32) {
  var rng = random.new(seed)
  (size, line_size) = (1 + rng.below(24), 1 << rng.below(4))
  var trial = Trial(rng, size, line_size)
  for _ in 0..80 { trial.random_call(wide_chance: 0.3) }
  trial.finish()
}

test "they agree as guards come and go, and guards leave the shadow state alone" (seed: u32) {
  var rng = random.new(seed)
  (size, line_size) = (1 + rng.below(24), 1 << rng.below(4))
  var trial = Trial(rng, size, line_size)
  for _ in 0..120 { trial.random_guarded_call() }

  var unguarded = Checker(size, line_size)
  for operation in trial.history.operations {
    match operation {
      :store(bytes) => unguarded.store(bytes)
      :flush(bytes) => unguarded.flush(bytes)
      :fence => unguarded.fence()
    }
  }

  expect trial.checker.range_count() == unguarded.range_count()
  trial.finish()
}

// Guards that join a flag at different times disagree about its state, and its first guard may
// leave.
test "they agree when many guards share two flags" (seed: u32) {
  var trial = Trial(random.new(seed), size: 16, line_size: 2)
  flags = [Span(0, 2), Span(1, 2)]
  for _ in 0..150 {
    flag = flags[if trial.rng.chance(0.8) { 0 } else { 1 }]
    data = Span(3 + trial.rng.below(10), trial.rng.below(4))
    match trial.rng.below(14) {
      0 | 1 => trial.guard(data, flag, is_set: trial.rng.chance(0.5))
      2 => if not trial.standing.is_empty() { trial.drop_random_guard() }
      3 => trial.store(flag)
      4 | 5 => trial.store(flag, is_clear: true)
      6..=8 => trial.store(data)
      9 => trial.flush(flag)
      10 => trial.flush(Span(0, 16))
      11 | 12 => trial.fence()
      else => trial.store(Span(0, trial.rng.below(8)), is_clear: trial.rng.chance(0.5))
    }

    expect trial.checker.findings == trial.expected
  }

  trial.finish()
}

test "they agree when scratch is declared among guards and checks" (seed: u32) {
  var rng = random.new(seed)
  (size, line_size) = (1 + rng.below(48), 1 << rng.below(4))
  var trial = Trial(rng, size, line_size)
  for _ in 0..80 {
    trial.random_guarded_call()
    if trial.rng.chance(0.05) { trial.declare_scratch(trial.span_near_guards()) }
  }

  trial.finish()
}

// A block of the shadow state holds at most 126 ranges, so these runs start with five or more.
test "they still agree when the ranges fill many blocks" (seed: u32) {
  set_time_limit(120s)
  var rng = random.new(seed)
  (size, line_size) = (2500 + rng.below(500), 1 << rng.below(5))
  var trial = Trial(rng, size, line_size)
  while trial.checker.range_count() <= 4 * 126 {
    bytes = trial.random_span(wide_chance: 0.0)
    trial.store(bytes)

    // Most of it is made durable, so that there are whole blocks for a check to skip.
    if trial.rng.chance(0.99) { trial.flush(bytes) }
    if trial.rng.chance(0.3) { trial.fence() }
  }

  // Wide checks come between the changes, to catch a block whose summary has gone stale. The wide
  // stores then merge the ranges again.
  for wide_chance in [0.0, 0.2] {
    for _ in 0..30 {
      trial.random_call(wide_chance)
      split = trial.rng.below(size - 8)
      trial.check_order(Span(0, split), flag: Span(split, 8))
      trial.check_durable(Span(split, size - split))
    }
  }

  trial.finish()
}
