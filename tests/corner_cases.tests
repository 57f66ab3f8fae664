// Whole runs whose answers are easy to change by accident. Some are limits that a user has to know.

import persistorder { Checker, Span }
import ./helpers { flush_and_fence, outcome, persist }

const first = Span(0, 8)
const second = Span(64, 8)
const entry = Span(0, 96)
const flag = Span(128, 1)
const wide_flag = Span(128, 8)

test "a flag outlives its first guard, and can be guarded again after its last" {
  var checker = Checker(4096)
  (older, newer) = (checker.guard(first, flag), checker.guard(second, flag))
  checker.drop_guard(older)
  checker.store(first)
  checker.store(second)
  persist(edit checker, flag)
  checker.drop_guard(newer)
  checker.guard(second, flag)
  checker.store(second)
  checker.store(flag)
  expect outcome(checker) == """
    unsafe
    step 3: missing flush of 8 bytes at 64, so the flag at 128 may be durable first
    step 7: missing flush of 8 bytes at 64, so the flag at 128 may be durable first
    step 7 (end of run): missing flush of 8 bytes at 0
    step 7 (end of run): missing flush of 8 bytes at 64
    step 7 (end of run): missing flush of 1 byte at 128
    """
}

test "a guard that's declared set needs a clear of its own, though its flag had an earlier one" {
  both = Span(0, 72)
  var checker = Checker(4096)
  checker.guard(first, flag)
  persist(edit checker, flag)
  checker.clear(flag)
  checker.guard(second, flag, is_set: true)
  flush_and_fence(edit checker, flag)
  persist(edit checker, both)
  checker.clear(flag)
  persist(edit checker, both)
  flush_and_fence(edit checker, flag)
  expect outcome(checker) == """
    unsafe
    step 7: overwrite of 8 bytes at 64, while the flag at 128 is set
    step 11: overwrite of 8 bytes at 64, before the clear of the flag at 128 is flushed
    """
}

test "a flag that's cleared in two halves is still set" {
  var checker = Checker(4096)
  checker.guard(entry, wide_flag)
  for bytes in [entry, wide_flag] { persist(edit checker, bytes) }
  checker.clear(Span(128, 4))
  checker.clear(Span(132, 4))
  flush_and_fence(edit checker, wide_flag)
  persist(edit checker, entry)
  expect outcome(checker)
    == "unsafe\nstep 11: overwrite of 96 bytes at 0, while the flag at 128 is set"
}

test "scratch that covers a guard's flag hides a commit that's never flushed" {
  var checker = Checker(4096)
  checker.guard(entry, flag)
  checker.declare_scratch(Span(96, 64))
  persist(edit checker, entry)
  checker.store(flag)
  expect outcome(checker) == "safe\nno findings"
}

test "a refused check judges nothing, so the run can still be called safe" {
  var checker = Checker(4096)
  checker.store(entry)
  refusal = {
    checker.check_order(entry, flag)
    "not refused"
  } catch misuse {
    "{misuse}"
  }

  expect refusal == "the flag at 128 must be stored before its order is checked"
  checker.store(flag)
  flush_and_fence(edit checker, Span(0, 129))
  expect outcome(checker) == "safe\nno findings"
}

test "an ordering takes an unflushed clear at power-up for the commit" {
  var checker = Checker(4096)
  checker.clear(flag)
  for bytes in [entry, flag] { persist(edit checker, bytes) }
  expect not checker.check_order(entry, flag)
  expect outcome(checker)
    == "unsafe\nstep 7: late flush of 96 bytes at 0, so the flag at 128 may be durable first"
}

test "a matching guard from another run drops this run's guard" {
  var checker = Checker(4096), other = Checker(4096)
  checker.guard(entry, flag)
  checker.drop_guard(other.guard(entry, flag))
  for bytes in [flag, entry, entry] { persist(edit checker, bytes) }
  expect outcome(checker) == "safe\nno findings"
}

test "each check reports a fault again, and an empty mark ends the one before it" {
  var checker = Checker(4096)
  checker.store(entry)
  for mark in ["boot", ""] {
    checker.mark(mark)
    checker.check_durable(entry)
  }

  expect outcome(checker) == """
    unsafe
    step 1 (boot): missing flush of 96 bytes at 0
    step 1: missing flush of 96 bytes at 0
    step 1 (end of run): missing flush of 96 bytes at 0
    """
}
