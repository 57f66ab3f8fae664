// Runs long workloads on large memories, checks their results, and prints how long each took.

import persistorder { Checker, Span }
import random
import /tests/helpers { flush_and_fence, persist }

const entry_size = 56
const slot_size = 64

fn commit(edit checker: Checker, entry: Span, flag: Span) {
  checker.store(Span(entry.at, 24))
  checker.store(Span(entry.at + 24, entry.size - 24))
  flush_and_fence(edit checker, entry)
  persist(edit checker, flag)
}

// Each entry has its own flag. The journal starts again when its slots run out.
fn journal(commits: Int, slots: Int) -> Bool {
  var checker = Checker(slots * slot_size)
  for n in 0..commits {
    entry = Span(n % slots * slot_size, entry_size)
    flag = Span(entry.at + entry_size, slot_size - entry_size)
    commit(edit checker, entry, flag)
    checker.check_order(entry, flag)
  }

  checker.range_count() == 2 * slots and checker.finish().findings.is_empty()
}

// One counter commits every entry so far, so each check covers all of them.
fn counted_journal(commits: Int) -> Bool {
  var checker = Checker((commits + 1) * slot_size)
  counter = Span(0, 8)
  for n in 1..=commits {
    commit(edit checker, Span(n * slot_size, slot_size), counter)
    checker.check_order(Span(slot_size, n * slot_size), counter)
  }

  checker.finish().findings.is_empty()
}

// No two stores are close, which is the worst case. One store over them all then merges them.
fn scattered(stores: Int) -> Bool {
  memory = Span(0, 1 << 56)
  var checker = Checker(memory.size), rng = random.new(1)
  for n in 0..stores {
    // The low half of the address keeps any two words from touching.
    word = Span((rng.below(1 << 28) << 28) + 16 * n + 8, 8)
    persist(edit checker, word)
  }

  was_split = checker.range_count() == 2 * stores + 1 and checker.check_durable(memory)
  checker.store(memory)
  was_split and checker.range_count() == 1 and checker.finish().findings.size == 1
}

// Each slot has a guard, and they're declared in a shuffled order.
fn guarded_ring(slots: Int, laps: Int) -> Bool {
  var checker = Checker(slots * 192), rng = random.new(1)
  var starts = List.filled_by(slots, slot => slot * 192)
  rng.shuffle(edit starts)
  for at in starts { checker.guard(Span(at, 96), Span(at + 128, 1)) }
  for n in 0..laps * slots {
    at = n % slots * 192
    (entry, flag) = (Span(at, 96), Span(at + 128, 1))
    checker.clear(flag)
    flush_and_fence(edit checker, flag)
    for bytes in [entry, flag] { persist(edit checker, bytes) }
  }

  checker.finish().findings.is_empty()
}

// The first half of each slot is scratch, and they're declared in a shuffled order.
fn scratch_slots(slots: Int) -> Bool {
  var checker = Checker(slots * slot_size), rng = random.new(1)
  var starts = List.filled_by(slots, slot => slot * slot_size)
  rng.shuffle(edit starts)
  for at in starts { checker.declare_scratch(Span(at, 32)) }
  for slot in 0..slots { checker.store(Span(slot * slot_size, 32)) }
  checker.store(Span(32, 1))
  report = checker.finish()
  not report.is_safe()
    and "{report}" == "step {slots + 1} (end of run): missing flush of 1 byte at 32"
}

// Each span covers all those before it, and the stores inside them leave many ranges.
fn nested_scratch(spans: Int) -> Bool {
  var checker = Checker(spans * slot_size + 1)
  for n in 0..spans {
    checker.declare_scratch(Span(0, (n + 1) * slot_size))
    checker.store(Span(n * slot_size, 32))
  }

  checker.store(Span(spans * slot_size, 1))
  checker.finish().findings.map(found => found.bytes) == [Span(spans * slot_size, 1)]
}

// The guards share a flag, their data is nested, and the stores go to the one byte in between. That
// defeats a search that's only roughly right. Then they're dropped, and the stores cover them all.
fn time_beside_guards(count: Int) -> Duration {
  var checker = Checker(1 << 20)
  guards =
    List.filled_by(count, n => checker.guard(Span(101, 100_000 + n), Span(0, 100), is_set: true))
  start = Clock.monotonic()
  for _ in 0..200_000 {
    checker.store(Span(100, 1))
    checker.fence()
  }

  for guard in guards[1..] { checker.drop_guard(guard) }
  for _ in 0..200_000 { checker.store(Span(100_101, 200_000)) }
  if not checker.findings.is_empty() { fail WrongResult { workload: "stores beside guards" } }
  Clock.monotonic() - start
}

data SlowGuards {}

// Visiting the guards would make this 1,000 times as slow. It has three tries, for a busy machine.
fn expect_untouched_guards_are_free() {
  for _ in 0..3 {
    (few, many) = (time_beside_guards(100), time_beside_guards(100_000))
    Console.print("400,000 stores beside 100 guards: {few.ms()} ms, and 100,000: {many.ms()} ms")
    if many <= few * 20 { return }
  }

  fail SlowGuards {}
}

fn time_check(edit checker: Checker, bytes: Span) -> Duration {
  start = Clock.monotonic()
  checker.check_durable(bytes)
  Clock.monotonic() - start
}

data SlowRecheck { first: Duration, again: Duration }

// A first check reads every range, and a second skips the blocks that were all durable. Only the
// time shows that. Each is the best of many tries, so that a busy machine doesn't fail it.
fn expect_quick_recheck() {
  memory = Span(0, 1_000_000)
  var checker = Checker(memory.size)
  for at in 0..memory.size by 2 { checker.store(Span(at, 1)) }
  flush_and_fence(edit checker, memory)

  var first = 1h, again = 1h
  for _ in 0..20 {
    var unchecked = copy checker
    first = min(first, time_check(edit unchecked, memory))
    again = min(again, time_check(edit unchecked, memory))
  }

  Console.print("a check of 1,000,000 ranges: {first.micros()} us, and again: {again.micros()} us")
  if again * 3 > first { fail SlowRecheck { first, again } }
}

// Each entry of this journal goes below all the others, and one store then erases them.
fn time_downward_journal(entries: Int) -> Duration {
  start = Clock.monotonic()
  memory = Span(0, entries * slot_size)
  var checker = Checker(memory.size)
  for n in reverse 0..entries {
    entry = Span(n * slot_size, slot_size)
    persist(edit checker, entry)
  }

  checker.store(memory)
  if checker.range_count() != 1 { fail WrongResult { workload: "a downward journal" } }
  Clock.monotonic() - start
}

data SlowGrowth {}

// If the time grew with the square of a journal's length, one long one would take up to 32 times as
// long as the short ones together. It has three tries, so that a busy machine doesn't fail it.
fn expect_gentle_growth() {
  for _ in 0..3 {
    var short = 0s
    for _ in 0..32 { short += time_downward_journal(200_000) }
    long = time_downward_journal(32 * 200_000)
    Console.print("6,400,000 entries in 32 journals: {short.ms()} ms, and in one: {long.ms()} ms")
    if long <= short * 5 { return }
  }

  fail SlowGrowth {}
}

data WrongResult { workload: Text }

fn timed(workload: Str, run: fn() -> Bool fails persistorder.Misuse) {
  start = Clock.monotonic()
  if not run() { fail WrongResult { workload } }
  Console.print("{workload}: {(Clock.monotonic() - start).ms()} ms")
}

fn main() {
  timed("5,000,000 commits to a ring of 1,024 slots", () => journal(5_000_000, 1024))
  timed("5,000,000 commits to a growing journal", () => journal(5_000_000, 5_000_000))
  timed("100,000 commits, each checked with all before it", () => counted_journal(100_000))
  timed("1,000,000 scattered stores, each flushed and fenced", () => scattered(1_000_000))
  timed("1,000,000 commits to a ring of 100,000 guarded slots", () => guarded_ring(100_000, 10))
  timed("200,000 stores to as many scratch spans", () => scratch_slots(200_000))
  timed("200,000 stores to nested scratch spans", () => nested_scratch(200_000))
  expect_untouched_guards_are_free()
  expect_quick_recheck()
  expect_gentle_growth()
}
