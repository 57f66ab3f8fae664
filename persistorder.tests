import ./tests/helpers { persist }

fn Checker.problems(self) -> List<(Problem, Span)> {
  @findings.map(found => (found.problem, found.bytes))
}

const record = Span(0, 48)
const flag = Span(1024, 8)

test "a store is durable only after a flush and then a fence" {
  var checker = Checker(4096)
  expect checker.is_durable(record)
  checker.flush(record)
  checker.store(record)
  checker.fence()
  expect not checker.is_durable(record)
  checker.flush(record)
  expect not checker.is_durable(record)
  checker.fence()
  expect checker.is_durable(record)
}

test "writing a byte again cancels the guarantee for that byte alone" {
  var checker = Checker(4096)
  checker.store(record)
  checker.flush(record)
  is_fenced = each(true, false)
  if is_fenced { checker.fence() }
  checker.store(Span(47, 1))
  checker.fence()
  expect checker.is_durable(Span(0, 47)) and not checker.is_durable(record)
}

test "a flush covers the whole of each line that it touches, and no other" {
  var checker = Checker(200)
  checker.store(Span(0, 200))
  checker.flush(Span(64, 1))
  checker.flush(Span(199, 1))
  checker.flush(Span(130, 0))
  checker.fence()
  expect checker.intervals(Span(0, 200)) == [
    Interval { bytes: Span(0, 64), after_fence: 0, by_fence: none },
    Interval { bytes: Span(64, 64), after_fence: 0, by_fence: 1 },
    Interval { bytes: Span(128, 64), after_fence: 0, by_fence: none },
    Interval { bytes: Span(192, 8), after_fence: 0, by_fence: 1 },
  ]
}

test "stores and flushes between two fences merge into one range, in any order" {
  var checker = Checker(8192)
  for i in 0..1024 {
    word = Span(i * 389 % 1024 * 8, 8)
    checker.store(word)
    checker.flush(word)
  }

  expect checker.range_count() == 1
}

test "the largest memory can be written whole" {
  everything = Span(0, 1 << 56)
  var checker = Checker(1 << 56, each(1, 64, 1 << 56))
  persist(edit checker, everything)
  expect checker.is_durable(everything) and checker.range_count() == 1
}

test "huge neighbors with the same problem make one finding" {
  half = 1 << 55
  var checker = Checker(2 * half)
  checker.store(Span(0, half))
  checker.fence()
  checker.store(Span(half, half))
  expect not checker.check_durable(Span(0, 2 * half))
  expect checker.problems() == [(:missing_flush, Span(0, 2 * half))]
}

test "a line may be any power of two, and a flush covers just that much" {
  line_size = 1 << each(0..=56)
  var checker = Checker(1 << 56, line_size)
  checker.flush(Span(0, 1))
  expect checker.problems() == [(:redundant_flush, Span(0, line_size))]
}

test "a bad machine is refused" {
  size = each(-1, (1 << 56) + 1)
  expect Checker(size) fails Misuse.bad_memory_size(size)
  line_size = each(0, -64, 48, 1 << 57, Int.min_value())
  expect Checker(4096, line_size) fails Misuse.bad_line_size(line_size)
}

test "a span outside memory is refused, and changes nothing" {
  (least, most) = (Int.min_value(), Int.max_value())
  bytes =
    each(Span(-1, 2), Span(8, -1), Span(90, 11), Span(101, 0), Span(most, most), Span(least, 1))
  var checker = Checker(100)
  checker.store(record)
  before = copy checker
  expect checker.store(bytes) fails :outside_memory(bytes)
  expect checker.clear(bytes) fails :outside_memory(bytes)
  expect checker.flush(bytes) fails :outside_memory(bytes)
  expect checker.declare_scratch(bytes) fails :outside_memory(bytes)
  expect checker.is_durable(bytes) fails :outside_memory(bytes)
  expect checker.intervals(bytes) fails :outside_memory(bytes)
  expect checker.check_durable(bytes) fails :outside_memory(bytes)
  expect checker.check_order(bytes, record) fails :outside_memory(bytes)
  expect checker.check_order(record, bytes) fails :outside_memory(bytes)
  expect checker == before
}

test "a check names just the bytes that aren't durable, and says what each lacks" {
  var checker = Checker(4096)
  persist(edit checker, Span(0, 256))
  checker.store(Span(10, 10))
  checker.fence()
  checker.store(Span(20, 60))
  checker.flush(Span(64, 1))
  expect checker.check_durable(Span(0, 10))
  expect not checker.check_durable(Span(0, 256))
  expect checker.problems() == [(:missing_flush, Span(10, 54)), (:missing_fence, Span(64, 16))]
}

test "the report says where each finding was made, and has what the run left behind" {
  var checker = Checker(4096)
  checker.store(record)
  checker.check_durable(record)
  checker.mark("deposit")
  checker.flush(record)
  checker.check_durable(record)
  checker.fence()
  checker.store(Span(4095, 1))
  report = checker.finish()
  expect not report.is_safe()
  expect "{report}" == """
    step 1: missing flush of 48 bytes at 0
    step 2 (deposit): missing fence of 48 bytes at 0
    step 4 (end of run): missing flush of 1 byte at 4095
    """
}

test "a run that stores nothing is safe, even with no memory" {
  report = Checker(each(0, 4096)).finish()
  expect report.is_safe() and "{report}" == "no findings"
}

// Runs steps in which D and F store the data and the flag, d and f flush them, and | is a fence.
// A ? checks their order.
fn run_steps(steps: Str) -> Checker {
  var checker = Checker(4096)
  for step in steps.bytes {
    match step {
      'D' => checker.store(record)
      'F' => checker.store(flag)
      'd' => checker.flush(record)
      'f' => checker.flush(flag)
      '?' => checker.check_order(data: record, flag: flag)
      else => checker.fence()
    }
  }

  checker
}

// Returns what's wrong with the order once the steps have run.
fn order_problem(steps: Str) -> Problem? {
  var checker = run_steps(steps)
  if checker.check_order(data: record, flag: flag) { return none }
  checker.findings.last()?.problem
}

test order_problem {
  "Dd|Ff|"    => none
  "Dd|F"      => none
  "F"         => none
  "D|Ff|"     => :missing_flush
  "dD|Ff|"    => :missing_flush
  "DdF"       => :missing_fence
  "D|dF"      => :missing_fence
  "DdFf|"     => :late_flush
  "DFdf|"     => :late_flush
  "D|Ff|d|"   => :late_flush

  // The data is written again.
  "DdD|Ff|"   => :missing_flush
  "Dd|Ff|D"   => :missing_flush
  "Dd|Ff|Dd|" => :late_flush

  // The flag is written again. Its first store still counts, unless it had become durable.
  "FDd|Ff|"   => :late_flush
  "Ff|Dd|Ff|" => none
}

fn is_called_safe(steps: Str) -> Bool { run_steps(steps).finish().is_safe() }

// `check_order` judges just one commit, so these verdicts depend on when it's called.
test is_called_safe {
  // A flag that was durable before its data is only judged if it's checked before its next store.
  "DFdf|?Ff|?"     => false
  "DFdf|Ff|?"      => true

  // Data that's stored after its flag is only judged if the check comes later still.
  "Ff|Dd|?"        => false
  "Ff|?Dd|"        => true

  // A slot is reused while its old flag is still durable.
  "Dd|Ff|?Dd|Ff|?" => true

  // A flag commits again before it's durable, so the new data is judged against its first store.
  "Dd|F?Dd|Ff|?"   => false
}

test "an ordering the other way round requires a flag to be cleared before its slot is reused" {
  is_fenced = each(true, false)
  var checker = run_steps(if is_fenced { "Dd|Ff|?Ff|Dd|" } else { "Dd|Ff|?FfDd|" })
  expect checker.check_order(data: flag, flag: record) == is_fenced
}

test "sharing a line doesn't put the data before the flag" {
  var checker = Checker(4096)
  checker.store(record)
  persist(edit checker, Span(48, 1))
  expect not checker.check_order(data: record, flag: Span(48, 1))
  expect "{checker.finish()}"
    == "step 4: late flush of 48 bytes at 0, so the flag at 48 may be durable first"
}

test "the data has to come before every byte of the flag" {
  var checker = Checker(4096)
  checker.store(Span(each(1024, 1031), 1))
  persist(edit checker, record)
  checker.store(Span(1025, 6))
  expect checker.check_order(data: record, flag: Span(1025, 6))
  expect not checker.check_order(data: record, flag: flag)
}

test "an ordering that can't mean anything is refused, and changes nothing" {
  var checker = Checker(4096)
  checker.store(record)
  before = copy checker
  expect checker.check_order(record, flag) fails :flag_never_stored(flag)
  (empty, overlapping) = (Span(8, 0), Span(47, 8))
  expect checker.check_order(record, empty) fails :flag_never_stored(empty)
  expect checker.check_order(record, overlapping) fails :flag_overlaps_data(overlapping)
  expect checker == before
}

test "a flush is redundant if its line is untouched, already flushed or already durable" {
  var checker = Checker(4096)
  checker.flush(record)
  checker.store(record)
  checker.flush(record)
  checker.flush(record)
  checker.fence()
  checker.flush(record)
  expect checker.problems() == List.filled(3, (Problem.redundant_flush, Span(0, 64)))
  expect checker.findings.map(found => found.step) == [1, 4, 6]
  expect checker.finish().is_safe()
}

test "a wide flush is redundant for just the lines that had no store waiting" {
  var checker = Checker(500)
  for at in [70, 127, 300] { checker.store(Span(at, 1)) }
  checker.flush(Span(1, 450))
  expect checker.problems() == [
    (:redundant_flush, Span(0, 64)),
    (:redundant_flush, Span(128, 128)),
    (:redundant_flush, Span(320, 180)),
  ]
}

test "flushing a line again is needed after a store to any byte of it" {
  var checker = Checker(4096)
  persist(edit checker, record)
  checker.store(Span(63, 1))
  checker.flush(record)
  expect checker.findings.is_empty()
}

test "a store of any size covers just its own bytes" {
  for size in 1..=4094 {
    var checker = Checker(4096)
    checker.store(Span(1, size))
    expect checker.intervals(Span(0, 4096))
      == [Interval { bytes: Span(1, size), after_fence: 0, by_fence: none }]
  }
}

test "an empty store or flush counts as a step, and does nothing else" {
  var checker = Checker(4096)
  checker.store(record)
  nothing = Span(each(0, 10, 4096), 0)
  if each(true, false) { checker.store(nothing) } else { checker.flush(nothing) }
  expect "{checker.finish()}" == "step 2 (end of run): missing flush of 48 bytes at 0"
}

test "a run whose only fault is a missing fence isn't safe" {
  var checker = Checker(4096)
  checker.store(record)
  checker.flush(record)
  report = checker.finish()
  expect "{report}" == "step 2 (end of run): missing fence of 48 bytes at 0"
  expect not report.is_safe()
}

test "a run that failed a check isn't safe, even if all is durable in the end" {
  var checker = Checker(4096)
  checker.flush(record)
  checker.store(record)
  if each(true, false) { checker.flush(record) }
  expect not checker.check_durable(record)
  persist(edit checker, record)
  checker.flush(record)
  expect checker.is_durable(Span(0, 4096)) and not checker.finish().is_safe()
}

fn refusal_text(misuse: Misuse) -> Text { "{misuse}" }

test refusal_text {
  :bad_memory_size(-1)         => "the memory size must be from 0 to 2^56, and not -1"
  :bad_line_size(48)           => "the line size must be a power of two up to 2^56, and not 48"
  :outside_memory(Span(8, -2)) => "the span of -2 bytes at 8 isn't inside memory"
  :flag_never_stored(flag)     => "the flag at 1024 must be stored before its order is checked"
  :flag_overlaps_data(flag)    => "the flag at 1024 overlaps the data that must come before it"
  :empty_flag(Span(8, 0))      => "the flag at 8 must have at least one byte"
}

test "bytes that wait for their fence aren't merged with those that wait for a flush" {
  var checker = Checker(128)
  checker.store(Span(0, 128))
  checker.flush(Span(0, 1))
  expect checker.intervals(Span(0, 128)) == [
    Interval { bytes: Span(0, 64), after_fence: 0, by_fence: none },
    Interval { bytes: Span(64, 64), after_fence: 0, by_fence: none },
  ]
}

test "a guard that can't mean anything is refused, and changes nothing" {
  var checker = Checker(4096)
  checker.store(record)
  before = copy checker
  outside = each(Span(4096, 1), Span(-1, 2), Span(4097, 0), Span(8, Int.max_value()))
  expect checker.guard(outside, flag) fails :outside_memory(outside)
  expect checker.guard(record, outside) fails :outside_memory(outside)
  (empty, overlapping) = (Span(each(8, 128, 4096), 0), Span(47, 8))
  expect checker.guard(record, empty, is_set: true) fails :empty_flag(empty)
  expect checker.guard(record, overlapping, is_set: true) fails :flag_overlaps_data(overlapping)
  expect checker == before
}

test "another run's guard isn't taken for this one's, and its refusal changes nothing" {
  var checker = Checker(4096), other = Checker(4096)
  checker.guard(Span(0, 8), flag)
  foreign = other.guard(record, flag)
  before = copy checker
  expect checker.drop_guard(foreign) fails :guard_not_standing(foreign)
  expect checker == before
  expect refusal_text(:guard_not_standing(foreign))
    == "the guard on 48 bytes at 0 with the flag at 1024 isn't standing"
}
