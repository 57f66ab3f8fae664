// Long runs whose findings are known exactly. Each should take under a second.

import persistorder { Checker, Report, Span }
import /tests/helpers { expect_same, persist }

const counter = Span(0, 8)

// This leaves room for a slow or busy machine.
const time_limit = 15s

fn entry(number: Int) -> Span { Span(64 * number, 64) }

data TooSlow { run: Text, commits_made: Int }

// Makes the commits on a new checker. They're numbered from 1.
fn run(
  name: Str,
  commits: Int,
  commit: fn(edit Checker, Int) fails persistorder.Misuse,
) -> Checker {
  var checker = Checker(1 << 56)
  start = Clock.monotonic()
  for number in 1..=commits {
    commit(edit checker, number)
    if number % 1000 == 0 and Clock.monotonic() - start > time_limit {
      fail TooSlow { run: name, commits_made: number }
    }
  }

  Console.print("{name}: {(Clock.monotonic() - start).ms()} ms")
  checker
}

fn expect_unsafe(report: Report, count: Int, first: [Str], last: [Str]) {
  expect_same("{report.is_safe()}, {report.findings.size}", "false, {count}")
  for i, line in first { expect_same("{report.findings[i]}", line) }
  for i, line in last {
    expect_same("{report.findings[count - last.size + i]}", line)
  }
}

fn unflushed_entries(except: Int?) -> Report {
  run("200,000 checks of unflushed entries", 200_000, (edit checker, number) => {
    checker.store(entry(number))
    if except == number { checker.flush(entry(number)) }
    checker.fence()
    persist(edit checker, counter)
    checker.check_order(Span(64, 64 * number), counter)
  }).finish()
}

fn unflushed_counter() -> Report {
  run("200,000 checks of an unflushed counter", 200_000, (edit checker, number) => {
    persist(edit checker, entry(number))
    checker.store(counter)
    checker.fence()
    checker.check_order(Span(64, 64 * number), counter)
  }).finish()
}

fn expect_forgotten_flushes() {
  expect_unsafe(
    unflushed_entries(except: none),
    count: 200_001,
    first: ["step 5: missing flush of 64 bytes at 64, so the flag at 0 may be durable first"],
    last: [
      "step 1000000: missing flush of 12,800,000 bytes at 64, so the flag at 0 may be durable first",
      "step 1000000 (end of run): missing flush of 12,800,000 bytes at 64",
    ],
  )

  expect_unsafe(unflushed_entries(except: 100_000), count: 300_002, first: [], last: [
    "step 1000001 (end of run): missing flush of 6,399,936 bytes at 64",
    "step 1000001 (end of run): missing flush of 6,400,000 bytes at 6400064",
  ])

  expect_unsafe(
    unflushed_counter(),
    count: 200_000,
    first: ["step 10: late flush of 64 bytes at 128, so the flag at 0 may be durable first"],
    last: [
      "step 1000000: late flush of 12,799,936 bytes at 128, so the flag at 0 may be durable first",
      "step 1000000 (end of run): missing flush of 8 bytes at 0",
    ],
  )
}

fn expect_safe_wipes() {
  buffer = Span(4096, 65_536)
  checker = run("2,000,000 commits beside scratch", 2_000_000, (edit memory, number) => {
    if number == 1 { memory.declare_scratch(buffer) }
    memory.store(if number <= 8192 { Span(buffer.at + 8 * (number - 1), 8) } else { buffer })
    persist(edit memory, entry(1))
    persist(edit memory, counter)
    memory.check_order(entry(1), counter)
  })

  expect_same("{checker.range_count()}", "8197")
  expect_same("{checker.finish()}", "no findings")
}

fn expect_shared_counter() {
  var checker = run("50,000 guards on one counter", 50_000, (edit memory, number) => {
    persist(edit memory, entry(number))
    memory.guard(entry(number), counter)
    persist(edit memory, counter)
  })

  expect_same("{(copy checker).finish()}", "no findings")

  checker.store(entry(9))
  checker.store(entry(7))
  checker.flush(entry(7))
  for _ in 0..2 { persist(edit checker, counter) }
  expect_unsafe(
    checker.finish(),
    count: 6,
    first: [
      "step 300001: overwrite of 64 bytes at 576, while the flag at 0 is set",
      "step 300002: overwrite of 64 bytes at 448, while the flag at 0 is set",
      "step 300004: missing fence of 64 bytes at 448, so the flag at 0 may be durable first",
      "step 300004: missing flush of 64 bytes at 576, so the flag at 0 may be durable first",
      "step 300007: missing flush of 64 bytes at 576, so the flag at 0 may be durable first",
    ],
    last: ["step 300009 (end of run): missing flush of 64 bytes at 576"],
  )
}

fn main() {
  expect_forgotten_flushes()
  expect_safe_wipes()
  expect_shared_counter()
}
