// What declaring scratch does, as a user sees it.

import persistorder { Checker, Span }
import ./helpers { outcome, persist }

const entry = Span(0, 96)
const flag = Span(128, 1)
const word = Span(1024, 8)

test "a good commit is safe beside scratch that lacks a flush or a fence" {
  var checker = Checker(4096)
  checker.declare_scratch(Span(1024, 256))
  checker.guard(entry, flag)
  checker.store(Span(1024, 96))
  for bytes in [entry, flag] { persist(edit checker, bytes) }
  checker.store(Span(1200, 8))
  checker.flush(Span(1200, 8))
  expect outcome(checker) == "safe\nno findings"
}

test "a finding is split around scratch, even inside a line" {
  var checker = Checker(4096)
  checker.declare_scratch(Span(1032, 16))
  checker.store(Span(1024, 32))
  expect outcome(checker) == """
    unsafe
    step 1 (end of run): missing flush of 8 bytes at 1024
    step 1 (end of run): missing flush of 8 bytes at 1048
    """
}

test "scratch spans may touch, overlap or repeat, and cover earlier stores" {
  var checker = Checker(4096)
  checker.store(Span(1024, 64))
  checker.flush(Span(1024, 64))
  for bytes in [Span(1040, 16), Span(1024, 20), Span(1056, 8), Span(1056, 8)] {
    checker.declare_scratch(bytes)
  }

  expect outcome(checker) == "unsafe\nstep 2 (end of run): missing fence of 24 bytes at 1064"
}

test "an earlier finding stays, and scratch is no more durable than it was" {
  var checker = Checker(4096)
  checker.store(word)
  expect not checker.check_durable(word)
  (intervals, ranges) = (checker.intervals(word), checker.range_count())
  checker.declare_scratch(word)
  expect not checker.is_durable(word)
  expect checker.intervals(word) == intervals and checker.range_count() == ranges
  expect outcome(checker) == "unsafe\nstep 1: missing flush of 8 bytes at 1024"
}

test "a flush of scratch is judged like any other" {
  var checker = Checker(4096)
  checker.declare_scratch(Span(1024, 64))
  checker.store(word)
  for _ in 0..2 { checker.flush(word) }
  expect outcome(checker) == "safe\nstep 3: redundant flush of 64 bytes at 1024"
}

test "scratch outside memory is refused, and an empty span does nothing" {
  var checker = Checker(4096)
  expect checker.declare_scratch(Span(4090, 7)) fails :outside_memory(Span(4090, 7))
  checker.declare_scratch(Span(each(4096, 4092), 0))
  expect checker == Checker(4096)
  checker.store(Span(4090, 6))
  expect outcome(checker) == "unsafe\nstep 1 (end of run): missing flush of 6 bytes at 4090"
}

test "scratch may be all of the largest memory but its first byte" {
  size = 1 << 56
  var checker = Checker(size)
  checker.declare_scratch(Span(1, size - 1))
  checker.store(Span(0, size))
  expect outcome(checker) == "unsafe\nstep 1 (end of run): missing flush of 1 byte at 0"
}

// Checks and guards judge scratch like any other bytes, or they could pass a commit that tears.

test "a guard still reports data that's scratch, whichever was declared first" {
  var checker = Checker(4096)
  is_scratch_first = each(true, false)
  if is_scratch_first { checker.declare_scratch(entry) }
  checker.guard(entry, flag)
  if not is_scratch_first { checker.declare_scratch(entry) }
  checker.store(entry)
  persist(edit checker, flag)
  checker.store(Span(0, 8))
  expect outcome(checker) == """
    unsafe
    step 2: missing flush of 96 bytes at 0, so the flag at 128 may be durable first
    step 5: overwrite of 8 bytes at 0, while the flag at 128 is set
    """
}

test "guarded scratch may be left unflushed while its flag is safely clear" {
  var checker = Checker(4096)
  checker.guard(entry, flag)
  checker.declare_scratch(Span(0, 4096))
  checker.store(entry)
  checker.clear(flag)
  expect outcome(checker) == "safe\nno findings"
}

test "both checks still fail on scratch that isn't durable, and report all of it" {
  var checker = Checker(4096)
  checker.declare_scratch(each(entry, Span(32, 8)))
  persist(edit checker, entry)
  checker.store(Span(32, 8))
  persist(edit checker, flag)
  expect not checker.check_order(entry, flag)
  checker.flush(Span(32, 8))
  expect not checker.check_durable(entry)
  expect outcome(checker) == """
    unsafe
    step 7: missing flush of 8 bytes at 32, so the flag at 128 may be durable first
    step 8: missing fence of 8 bytes at 32
    """
}
