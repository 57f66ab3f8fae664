// Compares the times of two runs, to show that a call's cost doesn't grow where it shouldn't. A run
// that's timed on its own belongs in timed_workloads.stet.

import persistorder { Checker, Misuse, Span }
import /tests/helpers { WrongResult, expect_same, flush_and_fence, persist }

const counter = Span(0, 8)

data Times { baseline: Duration, compared: Duration }
data TooCostly { comparison: Text, times: Times }

// Requires one time to be at most `factor` times another. It may have several tries, so that a busy
// machine doesn't fail it, and returns the times that passed.
fn expect_within(
  comparison: Str,
  factor: Int,
  tries: Int,
  measure: fn() -> Times fails Misuse | WrongResult,
) -> ignorable Times {
  var tries_left = tries
  loop {
    times = measure()
    if times.compared <= times.baseline * factor { return times }
    tries_left -= 1

    // No run should take more than a few seconds, so a minute is no accident.
    if tries_left == 0 or times.compared > 1m { fail TooCostly { comparison, times } }
  }
}

fn time(run: fn() fails Misuse | WrongResult) -> Duration {
  start = Clock.monotonic()
  run()
  Clock.monotonic() - start
}

// Times `count` short runs together, and one that's as long as all of them. If the time grew with
// the square of a run's length, the long one would take up to `count` times as long.
fn time_short_and_long(count: Int, length: Int, run: fn(Int) fails Misuse | WrongResult) -> Times {
  Times {
    baseline: time(() => {
      for _ in 0..count { run(length) }
    }),
    compared: time(() => run(count * length)),
  }
}

// Whole families of firmware follow, right and wrong, whose commits each change and report little.
// A commit should then cost about as much in a long run as in a short one.

// What the firmware does after a store.
type Habit = persists | forgets_flush | forgets_fence | flushes_late

fn Habit.follow(self, edit checker: Checker, bytes: Span) {
  if self == :flushes_late { checker.fence() }
  if self != :forgets_flush { checker.flush(bytes) }
  if self is :persists | :forgets_flush { checker.fence() }
}

fn Habit.write(self, edit checker: Checker, bytes: Span) {
  checker.store(bytes)
  @follow(edit checker, bytes)
}

type Judge = order_check | durability_check | question | wide_guard

// Each commit is judged with all the entries before it. The middle one is always persisted.
fn judged_journal(commits: Int, entries: Habit, counting: Habit, judge: Judge, grows_down: Bool) {
  var checker = Checker(1 << 56)
  if judge == :wide_guard { checker.guard(Span(64, 64 * commits), counter) }
  for count in 1..=commits {
    entry = Span(64 * if grows_down { commits + 1 - count } else { count }, 64)
    habit = if count == commits / 2 { Habit.persists } else { entries }
    habit.write(edit checker, entry)
    counting.write(edit checker, counter)
    so_far = Span(if grows_down { entry.at } else { 64 }, 64 * count)
    match judge {
      :order_check => checker.check_order(so_far, counter)
      :durability_check => checker.check_durable(so_far)
      :question => _ = checker.is_durable(so_far)
      :wide_guard => {}
    }
  }
}

type Sweep = store | clear | flush

// Each commit writes one more word of a buffer, and then sweeps over all the words so far. That
// leaves the older ones as they were: unflushed if it's a store or a clear, and else durable.
fn swept_buffer(commits: Int, sweep: Sweep, grows_down: Bool) {
  var checker = Checker(1 << 56)
  for count in 1..=commits {
    word = Span(4096 + 8 * if grows_down { commits - count } else { count - 1 }, 8)
    Habit.forgets_flush.write(edit checker, word)
    so_far = Span(if grows_down { word.at } else { 4096 }, 8 * count)
    match sweep {
      :store => checker.store(so_far)
      :clear => checker.clear(so_far)
      :flush => checker.flush(so_far)
    }

    Habit.persists.write(edit checker, counter)
  }
}

type Declaring = at_start | before_entry | after_entry

// What the firmware does before it adds an entry. A rewrite is of an earlier entry.
type Preparing = nothing | clears | rewrites | clears_and_rewrites | leaves_scratch | drops_a_guard

// Each entry has a guard, and they all share the counter.
fn guarded_journal(commits: Int, counting: Habit, declaring: Declaring, preparing: Preparing) {
  var checker = Checker(1 << 56)
  if declaring == :at_start {
    for count in 1..=commits { checker.guard(Span(64 * count, 64), counter) }
  }

  for count in 1..=commits {
    entry = Span(64 * count, 64)
    if preparing is :clears | :clears_and_rewrites {
      checker.clear(counter)
      counting.follow(edit checker, counter)
    }

    match preparing {
      :rewrites | :clears_and_rewrites =>
        Habit.persists.write(edit checker, Span(64 + 64 * (count / 2), 64))
      :leaves_scratch => checker.store(Span((1 << 40) + 16 * count, 8))
      :drops_a_guard => checker.drop_guard(checker.guard(entry, counter))
      :nothing | :clears => {}
    }

    if declaring == :before_entry { checker.guard(entry, counter) }
    Habit.persists.write(edit checker, entry)
    if declaring == :after_entry { checker.guard(entry, counter, is_set: count % 2 == 0) }
    counting.write(edit checker, counter)
  }
}

fn expect_steady(firmware: Str, run: fn(Int) fails Misuse) {
  expect_within(
    firmware,
    factor: 5,
    tries: 5,
    () => time_short_and_long(16, 2000, commits => run(commits)),
  )
}

fn expect_steady_checks(entries: Habit, counting: Habit) {
  for judge in Judge.all {
    for grows_down in [false, true] {
      expect_steady(
        "entries: {entries}, counter: {counting}, {judge}, grows down: {grows_down}",
        commits => judged_journal(commits, entries, counting, judge, grows_down),
      )
    }
  }
}

fn expect_steady_guards(counting: Habit) {
  for declaring in Declaring.all {
    for preparing in Preparing.all {
      expect_steady(
        "counter: {counting}, guards declared {declaring}, before each entry: {preparing}",
        commits => guarded_journal(commits, counting, declaring, preparing),
      )
    }
  }
}

fn expect_steady_firmware() {
  for counting in Habit.all { expect_steady_guards(counting) }

  for entries in Habit.all {
    for counting in Habit.all { expect_steady_checks(entries, counting) }
  }

  for sweep in Sweep.all {
    for grows_down in [false, true] {
      expect_steady(
        "sweep: {sweep}, grows down: {grows_down}",
        commits => swept_buffer(commits, sweep, grows_down),
      )
    }
  }
}

// Each entry of this journal goes below all the others, and one store then erases them.
fn downward_journal(entries: Int) {
  memory = Span(0, 64 * entries)
  var checker = Checker(memory.size)
  for n in reverse 0..entries { persist(edit checker, Span(64 * n, 64)) }
  checker.store(memory)
  expect_same("{checker.range_count()}", "1")
}

// Moving the later blocks only starts to show at millions of ranges.
fn expect_steady_downward_journal() {
  name = "6,400,000 entries in 32 journals"
  times = expect_within(
    name,
    factor: 5,
    tries: 3,
    () => time_short_and_long(32, 200_000, entries => downward_journal(entries)),
  )
  Console.print("{name}: {times.baseline.ms()} ms, and in one: {times.compared.ms()} ms")
}

// The guards share a flag, their data is nested, and the stores go to the one byte in between. That
// defeats a search that's only roughly right. Then they're dropped, and the stores cover them all.
fn time_beside_guards(count: Int) -> Duration {
  var checker = Checker(1 << 20)
  guards =
    List.filled_by(count, n => checker.guard(Span(101, 100_000 + n), Span(0, 100), is_set: true))
  time(() => {
    for _ in 0..200_000 {
      checker.store(Span(100, 1))
      checker.fence()
    }

    for guard in guards[1..] { checker.drop_guard(guard) }
    for _ in 0..200_000 { checker.store(Span(100_101, 200_000)) }
    expect_same("{checker.findings.size}", "0")
  })
}

// Visiting the guards would make this 1,000 times as slow.
fn expect_untouched_guards_are_free() {
  name = "400,000 stores beside 100 guards"
  times = expect_within(name, factor: 20, tries: 3, () => Times {
    baseline: time_beside_guards(100),
    compared: time_beside_guards(100_000),
  })

  Console.print("{name}: {times.baseline.ms()} ms, and 100,000: {times.compared.ms()} ms")
}

// A first check reads every range, and a second skips the blocks that were all durable. Only the
// time shows that. Each is the best of many tries, so that a busy machine doesn't fail it.
fn expect_quick_recheck() {
  memory = Span(0, 1_000_000)
  var checker = Checker(memory.size)
  for at in 0..memory.size by 2 { checker.store(Span(at, 1)) }
  flush_and_fence(edit checker, memory)

  var first = 1h, again = 1h
  for _ in 0..20 {
    var unchecked = copy checker
    first = min(first, time(() => { unchecked.check_durable(memory) }))
    again = min(again, time(() => { unchecked.check_durable(memory) }))
  }

  name = "a check of 1,000,000 ranges"
  Console.print("{name}: {first.micros()} us, and again: {again.micros()} us")
  if again * 3 > first {
    fail TooCostly { comparison: name, times: Times { baseline: first, compared: again } }
  }
}

fn main() {
  expect_steady_firmware()
  expect_steady_downward_journal()
  expect_untouched_guards_are_free()
  expect_quick_recheck()
}
