// What guards report, as a user sees it.

import persistorder { Checker, Problem, Report, Span }
import ./helpers { flush_and_fence, persist }

const entry = Span(0, 96)
const flag = Span(128, 1)

fn guarded() -> Checker {
  var checker = Checker(4096)
  checker.guard(entry, flag)
  checker
}

fn good_commit(edit checker: Checker) {
  for bytes in [entry, flag] { persist(edit checker, bytes) }
}

fn found(checker: Checker) -> Text { checker.findings.map(finding => "{finding}").join("\n") }

test "a bad commit is reported, even if its flag is stored again" {
  var checker = guarded()
  checker.store(entry)
  checker.flush(entry)
  checker.mark("commit")
  for _ in 0..2 { persist(edit checker, flag) }

  expect found(checker)
    == "step 3 (commit): missing fence of 96 bytes at 0, so the flag at 128 may be durable first"
  expect not checker.finish().is_safe()
}

test "a store to both the data and the flag is judged just after it's made" {
  var checker = guarded()
  good_commit(edit checker)
  checker.store(Span(90, 39))
  expect found(checker)
    == "step 7: missing flush of 6 bytes at 90, so the flag at 128 may be durable first"
}

test "guards that share a flag report in order of declaration, each for itself" {
  var checker = Checker(4096)
  spans = [Span(512, 8), entry, entry, Span(96, 4)]
  dropped = checker.guard(Span(1024, 8), flag)
  for data in spans { checker.guard(data, flag) }
  checker.store(Span(0, 100))
  checker.store(Span(512, 1024))
  checker.drop_guard(dropped)
  checker.store(flag)
  expect checker.findings.map(finding => finding.bytes) == spans
}

test "a guard with no data never reports, and an empty store sets no flag" {
  var checker = Checker(4096)
  checker.guard(Span(each(0, 129, 4096), 0), Span(128, 2))
  checker.guard(entry, Span(256, 2))
  checker.store(Span(0, 200))
  checker.store(Span(257, 0))
  expect checker.findings.is_empty()
}

test "a dropped guard judges no more, but what it found still makes the run unsafe" {
  var checker = Checker(4096)
  guard = checker.guard(entry, flag)
  both = Span(0, 129)
  checker.store(both)
  checker.drop_guard(guard)
  persist(edit checker, both)
  report = checker.finish()
  expect report.findings.map(finding => finding.step) == [1] and not report.is_safe()
}

test "a guard can't be dropped twice, even if one like it has been declared since" {
  var checker = Checker(4096)
  guard = checker.guard(entry, flag)
  checker.drop_guard(guard)
  again = checker.guard(entry, flag)
  expect checker.drop_guard(guard) fails :guard_not_standing(guard)
  checker.drop_guard(again)
}

test "a slot may be reused once its clear is durable, even if it's cleared again" {
  var checker = guarded()
  good_commit(edit checker)
  checker.clear(flag)
  flush_and_fence(edit checker, flag)
  checker.clear(flag)
  good_commit(edit checker)
  expect checker.findings.is_empty() and checker.finish().is_safe()
}

test "an overwrite has one of three causes, and each makes the run unsafe" {
  var checker = guarded()
  good_commit(edit checker)
  checker.store(Span(92, 8))
  checker.clear(flag)
  checker.store(Span(0, 8))
  checker.flush(flag)
  checker.store(Span(0, 8))
  checker.fence()
  checker.store(entry)
  expect found(checker) == """
    step 7: overwrite of 4 bytes at 92, while the flag at 128 is set
    step 9: overwrite of 8 bytes at 0, before the clear of the flag at 128 is flushed
    step 11: overwrite of 8 bytes at 0, before the clear of the flag at 128 is fenced
    """

  causes: List<Problem> = [:overwrite_while_set, :overwrite_before_flush, :overwrite_before_fence]
  expect checker.findings.map(finding => finding.problem) == causes
  for finding in checker.findings {
    expect finding.flag == flag and not Report { findings: [finding] }.is_safe()
  }
}

test "a second clear cancels the flush of the first" {
  var checker = guarded()
  good_commit(edit checker)
  checker.clear(flag)
  checker.flush(flag)
  checker.clear(flag)
  checker.fence()
  checker.store(entry)
  expect found(checker)
    == "step 11: overwrite of 96 bytes at 0, before the clear of the flag at 128 is flushed"
}

test "a clear of both the data and the flag goes by the state just before it" {
  both = Span(0, 129)
  var checker = guarded()
  persist(edit checker, both)
  checker.clear(both)
  flush_and_fence(edit checker, both)
  checker.clear(both)
  expect found(checker) == """
    step 1: missing flush of 96 bytes at 0, so the flag at 128 may be durable first
    step 4: overwrite of 96 bytes at 0, while the flag at 128 is set
    """
}

test "a clear of part of a flag sets it, and one guard's flag may be another's data" {
  outer_flag = Span(192, 8)
  var checker = guarded()
  checker.guard(Span(256, 16), outer_flag)
  checker.guard(flag, outer_flag)
  checker.store(Span(256, 16))
  checker.store(flag)
  checker.flush(flag)
  checker.clear(Span(192, 4))
  checker.clear(flag)
  expect found(checker) == """
    step 4: missing flush of 16 bytes at 256, so the flag at 192 may be durable first
    step 4: missing fence of 1 byte at 128, so the flag at 192 may be durable first
    step 5: overwrite of 1 byte at 128, while the flag at 192 is set
    """
}

test "a flag that crosses a line waits for the flush of both" {
  wide = Span(188, 8)
  var checker = Checker(4096)
  checker.guard(entry, wide)
  checker.store(wide)
  checker.clear(wide)
  lines = each([128, 192], [192, 128])
  for line in lines {
    checker.flush(Span(line, 1))
    checker.store(entry)
    checker.fence()
  }

  checker.store(entry)
  expect checker.findings.map(finding => (finding.step, finding.problem))
    == [(4, :overwrite_before_flush), (7, :overwrite_before_fence)]
}

test "a guard starts as it's declared, and refusals take no step" {
  var checker = Checker(4096)
  checker.store(entry)
  guard = checker.guard(entry, flag, is_set: true)
  checker.drop_guard(guard)
  expect checker.drop_guard(guard) fails :guard_not_standing(guard)
  expect checker.guard(entry, Span(95, 1)) fails :flag_overlaps_data(_)
  expect checker.guard(entry, Span(128, 0)) fails :empty_flag(_)
  expect checker.guard(entry, Span(4096, 1)) fails :outside_memory(_)
  persist(edit checker, entry)
  checker.clear(flag)
  checker.flush(flag)
  checker.guard(entry, flag, is_set: false)
  checker.store(entry)
  expect found(checker) == """
    step 1: missing flush of 96 bytes at 0, so the flag at 128 may be durable first
    step 7: overwrite of 96 bytes at 0, before the clear of the flag at 128 is fenced
    """
}

test "a flag that's declared clear has its data judged at once just if the clear isn't durable" {
  is_fenced = each(true, false)
  var checker = Checker(4096)
  checker.clear(flag)
  checker.flush(flag)
  if is_fenced { checker.fence() }
  checker.store(entry)
  checker.mark("boot")
  checker.guard(entry, flag)
  expect found(checker)
    == if is_fenced {
      ""
    } else {
      "step 3 (boot): missing flush of 96 bytes at 0, so the flag at 128 may be durable first"
    }
}

test "each guard believes its own declaration, even of a flag that was never stored to" {
  var checker = guarded()
  checker.guard(Span(0, 8), flag, is_set: true)
  checker.store(entry)
  expect found(checker) == "step 1: overwrite of 8 bytes at 0, while the flag at 128 is set"
}
