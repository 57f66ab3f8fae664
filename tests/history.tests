// Compares the checker with a plain version, which keeps the whole run and reads it again for each
// question about each byte. It has no windows, epochs or ranges.

import persistorder { Checker, Interval, Problem, Span }
import random

type Operation = store(Span) | flush(Span) | fence

data History { size: Int, line_size: Int, operations: List<Operation> = [] }

fn addresses(bytes: Span) -> List<Int> { List.filled_by(bytes.size, i => bytes.at + i) }

fn holds(bytes: Span, address: Int) -> Bool { bytes.at <= address < bytes.at + bytes.size }

fn History.touches_line(self, bytes: Span, address: Int) -> Bool {
  addresses(bytes).any(other => other / @line_size == address / @line_size)
}

// Says what a byte still lacked after the first `steps` operations.
fn History.lack(self, address: Int, steps: Int) -> Problem? {
  past = @operations[..steps]
  stored = try past.find_last_where(step => step is :store(bytes) and holds(bytes, address))
  flushed = past[stored..].find_where(
    step => step is :flush(bytes) and @touches_line(bytes, address)
  ) else return :missing_flush

  if past[stored + flushed..].has(:fence) { none } else { :missing_fence }
}

fn History.lack_now(self, address: Int) -> Problem? { @lack(address, @operations.size) }

// Returns the position of the last store that found the byte durable.
fn History.first_unsettled_store(self, address: Int) -> Int? {
  for at, step in reverse @operations {
    if step is :store(bytes) and holds(bytes, address) and @lack(address, at) is none { return at }
  }

  none
}

// Says why a byte's latest contents weren't durable before the operation at `commit`.
fn History.order_problem(self, address: Int, commit: Int) -> Problem? {
  if @lack_now(address) is some(problem) { return problem }
  is_rewritten = @operations[commit..].any(step => step is :store(bytes) and holds(bytes, address))
  if is_rewritten or @lack(address, commit) is not none { :late_flush } else { none }
}

fn History.is_redundant(self, flushed: Span, address: Int) -> Bool {
  line = addresses(Span(0, @size)).filter(other => other / @line_size == address / @line_size)
  @touches_line(flushed, address) and line.all(other => @lack_now(other) != :missing_flush)
}

fn History.fences(self, steps: Int) -> Int { @operations[..steps].count(step => step is :fence) }

fn History.interval(self, address: Int) -> (Int, Int?)? {
  first = try @first_unsettled_store(address)
  for steps in first + 1..=@operations.size {
    if @lack(address, steps) is none { return (@fences(first), @fences(steps)) }
  }

  (@fences(first), none)
}

// Asks about each address, and gathers the longest runs that have the same answer.
fn runs<T: Equal + Copy + Owned>(bytes: Span, answer: fn(Int) -> T?) -> List<(T, Span)> {
  var found = List<(T, Span)>()
  for address in addresses(bytes) {
    value = answer(address) else continue
    if edit found.last() is some(last) and last.0 == value and holds(last.1, address - 1) {
      last.1.size += 1
    } else {
      found.push((value, Span(address, 1)))
    }
  }

  found
}

fn random_span(edit rng: random.Rng, size: Int) -> Span {
  at = rng.below(size + 1)
  Span(at, min(rng.below(if rng.chance(0.3) { size + 1 } else { 5 }), size - at))
}

// Makes one random call on both, and returns what the checker should have added to its findings.
fn random_call(
  edit rng: random.Rng,
  edit checker: Checker,
  edit history: History,
) -> List<(Problem, Span)> {
  bytes = random_span(edit rng, history.size)
  match rng.below(10) {
    0..=2 => {
      checker.store(bytes)
      history.operations.push(:store(bytes))
      []
    }
    3..=5 => {
      redundant = runs(Span(0, history.size), address => {
        if history.is_redundant(bytes, address) { some(Problem.redundant_flush) } else { none }
      })

      checker.flush(bytes)
      history.operations.push(:flush(bytes))
      redundant
    }
    6 | 7 => {
      checker.fence()
      history.operations.push(:fence)
      []
    }
    8 => {
      problems = runs(bytes, address => history.lack_now(address))
      expect checker.is_durable(bytes) == problems.is_empty()
      expect checker.check_durable(bytes) == problems.is_empty()
      problems
    }
    else => check_order(edit checker, history, bytes, random_span(edit rng, history.size))
  }
}

fn check_order(
  edit checker: Checker,
  history: History,
  data: Span,
  flag: Span,
) -> List<(Problem, Span)> {
  if addresses(flag).any(address => holds(data, address)) {
    expect checker.check_order(data, flag) fails :flag_overlaps_data(_)
    return []
  }

  commit = addresses(flag)
      .filter_map(address => history.first_unsettled_store(address))
      .min() else {
    expect checker.check_order(data, flag) fails :flag_never_stored(_)
    return []
  }

  problems = runs(data, address => history.order_problem(address, commit))
  expect checker.check_order(data, flag) == problems.is_empty()
  problems
}

test "the findings and intervals agree with a plain reading of the run" (seed: u32) {
  var rng = random.new(seed)
  var history = History { size: 1 + rng.below(24), line_size: 1 << rng.below(4) }
  var checker = Checker(history.size, history.line_size), expected = List<(Problem, Span)>()
  for _ in 0..80 {
    expected.append(random_call(edit rng, edit checker, edit history))
    expect checker.findings.map(found => (found.problem, found.bytes)) == expected
  }

  // Just after a fence, ranges that look the same from outside have to be one range.
  checker.fence()
  history.operations.push(:fence)
  memory = Span(0, history.size)
  intervals = runs(memory, address => history.interval(address))
    .map((((after_fence, by_fence), bytes)) => Interval { bytes, after_fence, by_fence })

  expect checker.intervals(memory) == intervals

  expected.append(runs(memory, address => history.lack_now(address)))
  expect checker.finish().findings.map(found => (found.problem, found.bytes)) == expected
}
