// Runs long workloads whose results are known exactly, and prints how long each took. A test that
// compares two times belongs in time_comparisons.stet.

import persistorder { Checker, Misuse, Report, Span }
import random
import /tests/helpers { WrongResult, expect_same, flush_and_fence, persist }

const entry_size = 56
const slot_size = 64
const counter = Span(0, 8)

fn timed(name: Str, run: fn() fails Misuse | WrongResult) {
  start = Clock.monotonic()
  run()
  Console.print("{name}: {(Clock.monotonic() - start).ms()} ms")
}

fn expect_no_findings(take checker: Checker) {
  expect_same("{checker.finish().findings.size}", "0")
}

fn expect_unsafe(report: Report, count: Int, first: [Str], last: [Str]) {
  expect_same("{report.is_safe()}, {report.findings.size}", "false, {count}")
  for i, line in first { expect_same("{report.findings[i]}", line) }
  for i, line in last {
    expect_same("{report.findings[count - last.size + i]}", line)
  }
}

fn commit(edit checker: Checker, entry: Span, flag: Span) {
  checker.store(Span(entry.at, 24))
  checker.store(Span(entry.at + 24, entry.size - 24))
  flush_and_fence(edit checker, entry)
  persist(edit checker, flag)
}

// Each entry has its own flag. The journal starts again when its slots run out.
fn journal(commits: Int, slots: Int) {
  var checker = Checker(slots * slot_size)
  for n in 0..commits {
    entry = Span(n % slots * slot_size, entry_size)
    flag = Span(entry.at + entry_size, slot_size - entry_size)
    commit(edit checker, entry, flag)
    checker.check_order(entry, flag)
  }

  expect_same("{checker.range_count()}", "{2 * slots}")
  expect_no_findings(checker)
}

// One counter commits every entry so far, so each check covers all of them.
fn counted_journal(commits: Int) {
  var checker = Checker((commits + 1) * slot_size)
  for n in 1..=commits {
    commit(edit checker, Span(n * slot_size, slot_size), counter)
    checker.check_order(Span(slot_size, n * slot_size), counter)
  }

  expect_no_findings(checker)
}

// No two stores are close, which is the worst case. One store over them all then merges them.
fn scattered(stores: Int) {
  memory = Span(0, 1 << 56)
  var checker = Checker(memory.size), rng = random.new(1)
  for n in 0..stores {
    // The low half of the address keeps any two words from touching.
    word = Span((rng.below(1 << 28) << 28) + 16 * n + 8, 8)
    persist(edit checker, word)
  }

  expect_same("{checker.range_count()}, {checker.check_durable(memory)}", "{2 * stores + 1}, true")
  checker.store(memory)
  expect_same("{checker.range_count()}", "1")
  expect_same("{checker.finish().findings.size}", "1")
}

// Each slot has a guard, and they're declared in a shuffled order.
fn guarded_ring(slots: Int, laps: Int) {
  var checker = Checker(slots * 192), rng = random.new(1)
  var starts = List.filled_by(slots, slot => slot * 192)
  rng.shuffle(edit starts)
  for at in starts { checker.guard(Span(at, 96), Span(at + 128, 1)) }
  for n in 0..laps * slots {
    at = n % slots * 192
    (entry, flag) = (Span(at, 96), Span(at + 128, 1))
    checker.clear(flag)
    flush_and_fence(edit checker, flag)
    for bytes in [entry, flag] { persist(edit checker, bytes) }
  }

  expect_no_findings(checker)
}

// The first half of each slot is scratch, and they're declared in a shuffled order.
fn scratch_slots(slots: Int) {
  var checker = Checker(slots * slot_size), rng = random.new(1)
  var starts = List.filled_by(slots, slot => slot * slot_size)
  rng.shuffle(edit starts)
  for at in starts { checker.declare_scratch(Span(at, 32)) }
  for slot in 0..slots { checker.store(Span(slot * slot_size, 32)) }
  checker.store(Span(32, 1))
  missed = "step {slots + 1} (end of run): missing flush of 1 byte at 32"
  expect_unsafe(checker.finish(), count: 1, first: [missed], last: [])
}

// Each span covers all those before it, and the stores inside them leave many ranges.
fn nested_scratch(spans: Int) {
  var checker = Checker(spans * slot_size + 1)
  for n in 0..spans {
    checker.declare_scratch(Span(0, (n + 1) * slot_size))
    checker.store(Span(n * slot_size, 32))
  }

  checker.store(Span(spans * slot_size, 1))
  missed = checker.finish().findings.map(found => found.bytes)
  expect_same("{missed}", "{[Span(spans * slot_size, 1)]}")
}

// The rest would take minutes if each commit paid for those before it, so they have a time limit.
// It leaves room for a slow or busy machine.
const time_limit = 15s

fn slot(number: Int) -> Span { Span(slot_size * number, slot_size) }

data TooSlow { run: Text, commits_made: Int }

// Makes the commits on a new checker, and prints their time. They're numbered from 1.
fn commit_in_time(
  name: Str,
  commits: Int,
  make_commit: fn(edit Checker, Int) fails Misuse,
) -> Checker {
  var checker = Checker(1 << 56)
  start = Clock.monotonic()
  for number in 1..=commits {
    make_commit(edit checker, number)
    if number % 1000 == 0 and Clock.monotonic() - start > time_limit {
      fail TooSlow { run: name, commits_made: number }
    }
  }

  Console.print("{name}: {(Clock.monotonic() - start).ms()} ms")
  checker
}

fn unflushed_entries(except: Int?) -> Report {
  commit_in_time("200,000 checks of unflushed entries", 200_000, (edit checker, number) => {
    checker.store(slot(number))
    if except == number { checker.flush(slot(number)) }
    checker.fence()
    persist(edit checker, counter)
    checker.check_order(Span(slot_size, slot_size * number), counter)
  }).finish()
}

fn unflushed_counter() -> Report {
  commit_in_time("200,000 checks of an unflushed counter", 200_000, (edit checker, number) => {
    persist(edit checker, slot(number))
    checker.store(counter)
    checker.fence()
    checker.check_order(Span(slot_size, slot_size * number), counter)
  }).finish()
}

fn expect_forgotten_flushes() {
  expect_unsafe(
    unflushed_entries(except: none),
    count: 200_001,
    first: ["step 5: missing flush of 64 bytes at 64, so the flag at 0 may be durable first"],
    last: [
      "step 1000000: missing flush of 12,800,000 bytes at 64, so the flag at 0 may be durable first",
      "step 1000000 (end of run): missing flush of 12,800,000 bytes at 64",
    ],
  )

  expect_unsafe(unflushed_entries(except: 100_000), count: 300_002, first: [], last: [
    "step 1000001 (end of run): missing flush of 6,399,936 bytes at 64",
    "step 1000001 (end of run): missing flush of 6,400,000 bytes at 6400064",
  ])

  expect_unsafe(
    unflushed_counter(),
    count: 200_000,
    first: ["step 10: late flush of 64 bytes at 128, so the flag at 0 may be durable first"],
    last: [
      "step 1000000: late flush of 12,799,936 bytes at 128, so the flag at 0 may be durable first",
      "step 1000000 (end of run): missing flush of 8 bytes at 0",
    ],
  )
}

fn expect_safe_wipes() {
  buffer = Span(4096, 65_536)
  checker = commit_in_time("2,000,000 commits beside scratch", 2_000_000, (edit memory, number) => {
    if number == 1 { memory.declare_scratch(buffer) }
    memory.store(if number <= 8192 { Span(buffer.at + 8 * (number - 1), 8) } else { buffer })
    persist(edit memory, slot(1))
    persist(edit memory, counter)
    memory.check_order(slot(1), counter)
  })

  expect_same("{checker.range_count()}", "8197")
  expect_same("{checker.finish()}", "no findings")
}

fn expect_shared_counter() {
  var checker = commit_in_time("50,000 guards on one counter", 50_000, (edit memory, number) => {
    persist(edit memory, slot(number))
    memory.guard(slot(number), counter)
    persist(edit memory, counter)
  })

  expect_same("{(copy checker).finish()}", "no findings")

  checker.store(slot(9))
  checker.store(slot(7))
  checker.flush(slot(7))
  for _ in 0..2 { persist(edit checker, counter) }
  expect_unsafe(
    checker.finish(),
    count: 6,
    first: [
      "step 300001: overwrite of 64 bytes at 576, while the flag at 0 is set",
      "step 300002: overwrite of 64 bytes at 448, while the flag at 0 is set",
      "step 300004: missing fence of 64 bytes at 448, so the flag at 0 may be durable first",
      "step 300004: missing flush of 64 bytes at 576, so the flag at 0 may be durable first",
      "step 300007: missing flush of 64 bytes at 576, so the flag at 0 may be durable first",
    ],
    last: ["step 300009 (end of run): missing flush of 64 bytes at 576"],
  )
}

fn main() {
  timed("5,000,000 commits to a ring of 1,024 slots", () => journal(5_000_000, 1024))
  timed("5,000,000 commits to a growing journal", () => journal(5_000_000, 5_000_000))
  timed("100,000 commits, each checked with all before it", () => counted_journal(100_000))
  timed("1,000,000 scattered stores, each flushed and fenced", () => scattered(1_000_000))
  timed("1,000,000 commits to a ring of 100,000 guarded slots", () => guarded_ring(100_000, 10))
  timed("200,000 stores to as many scratch spans", () => scratch_slots(200_000))
  timed("200,000 stores to nested scratch spans", () => nested_scratch(200_000))
  expect_forgotten_flushes()
  expect_safe_wipes()
  expect_shared_counter()
}
