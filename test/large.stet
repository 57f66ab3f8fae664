// Runs long workloads on large memories, checks their results, and prints how long each took.

import persistorder { Checker, Span }
import random
import /tests/helpers { flush_and_fence, persist }

const entry_size = 56
const slot_size = 64

fn commit(edit checker: Checker, entry: Span, flag: Span) {
  checker.store(Span(entry.at, 24))
  checker.store(Span(entry.at + 24, entry.size - 24))
  flush_and_fence(edit checker, entry)
  persist(edit checker, flag)
}

// Each entry has its own flag. The journal starts again when its slots run out.
fn journal(commits: Int, slots: Int) -> Bool {
  var checker = Checker(slots * slot_size)
  for n in 0..commits {
    entry = Span(n % slots * slot_size, entry_size)
    flag = Span(entry.at + entry_size, slot_size - entry_size)
    commit(edit checker, entry, flag)
    checker.check_order(entry, flag)
  }

  checker.range_count() == 2 * slots and checker.finish().findings.is_empty()
}

// One counter commits every entry so far, so each check covers all of them.
fn counted_journal(commits: Int) -> Bool {
  var checker = Checker((commits + 1) * slot_size)
  counter = Span(0, 8)
  for n in 1..=commits {
    commit(edit checker, Span(n * slot_size, slot_size), counter)
    checker.check_order(Span(slot_size, n * slot_size), counter)
  }

  checker.finish().findings.is_empty()
}

// No two stores are close, which is the worst case. One store over them all then merges them.
fn scattered(stores: Int) -> Bool {
  memory = Span(0, 1 << 56)
  var checker = Checker(memory.size), rng = random.new(1)
  for n in 0..stores {
    // The low half of the address keeps any two words from touching.
    word = Span((rng.below(1 << 28) << 28) + 16 * n + 8, 8)
    persist(edit checker, word)
  }

  was_split = checker.range_count() == 2 * stores + 1 and checker.check_durable(memory)
  checker.store(memory)
  was_split and checker.range_count() == 1 and checker.finish().findings.size == 1
}

// Each slot has a guard, and they're declared in a shuffled order.
fn guarded_ring(slots: Int, laps: Int) -> Bool {
  var checker = Checker(slots * 192), rng = random.new(1)
  var starts = List.filled_by(slots, slot => slot * 192)
  rng.shuffle(edit starts)
  for at in starts { checker.guard(Span(at, 96), Span(at + 128, 1)) }
  for n in 0..laps * slots {
    at = n % slots * 192
    (entry, flag) = (Span(at, 96), Span(at + 128, 1))
    checker.clear(flag)
    flush_and_fence(edit checker, flag)
    for bytes in [entry, flag] { persist(edit checker, bytes) }
  }

  checker.finish().findings.is_empty()
}

// The first half of each slot is scratch, and they're declared in a shuffled order.
fn scratch_slots(slots: Int) -> Bool {
  var checker = Checker(slots * slot_size), rng = random.new(1)
  var starts = List.filled_by(slots, slot => slot * slot_size)
  rng.shuffle(edit starts)
  for at in starts { checker.declare_scratch(Span(at, 32)) }
  for slot in 0..slots { checker.store(Span(slot * slot_size, 32)) }
  checker.store(Span(32, 1))
  report = checker.finish()
  not report.is_safe()
    and "{report}" == "step {slots + 1} (end of run): missing flush of 1 byte at 32"
}

// Each span covers all those before it, and the stores inside them leave many ranges.
fn nested_scratch(spans: Int) -> Bool {
  var checker = Checker(spans * slot_size + 1)
  for n in 0..spans {
    checker.declare_scratch(Span(0, (n + 1) * slot_size))
    checker.store(Span(n * slot_size, 32))
  }

  checker.store(Span(spans * slot_size, 1))
  checker.finish().findings.map(found => found.bytes) == [Span(spans * slot_size, 1)]
}

data WrongResult { workload: Text }

fn timed(workload: Str, run: fn() -> Bool fails persistorder.Misuse) {
  start = Clock.monotonic()
  if not run() { fail WrongResult { workload } }
  Console.print("{workload}: {(Clock.monotonic() - start).ms()} ms")
}

fn main() {
  timed("5,000,000 commits to a ring of 1,024 slots", () => journal(5_000_000, 1024))
  timed("5,000,000 commits to a growing journal", () => journal(5_000_000, 5_000_000))
  timed("100,000 commits, each checked with all before it", () => counted_journal(100_000))
  timed("1,000,000 scattered stores, each flushed and fenced", () => scattered(1_000_000))
  timed("1,000,000 commits to a ring of 100,000 guarded slots", () => guarded_ring(100_000, 10))
  timed("200,000 stores to as many scratch spans", () => scratch_slots(200_000))
  timed("200,000 stores to nested scratch spans", () => nested_scratch(200_000))
}
