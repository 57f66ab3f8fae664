// Tries whole families of firmware, right and wrong, whose commits each change and report little.
// A commit should then cost about as much in a long run as in a short one.

import persistorder { Checker, Misuse, Span }

const counter = Span(0, 8)

// What the firmware does after a store.
type Habit = persists | forgets_flush | forgets_fence | flushes_late

fn Habit.follow(self, edit checker: Checker, bytes: Span) {
  if self == :flushes_late { checker.fence() }
  if self != :forgets_flush { checker.flush(bytes) }
  if self is :persists | :forgets_flush { checker.fence() }
}

fn Habit.write(self, edit checker: Checker, bytes: Span) {
  checker.store(bytes)
  @follow(edit checker, bytes)
}

type Judge = order_check | durability_check | question | wide_guard

// Each commit is judged with all the entries before it. The middle one is always persisted.
fn judged_journal(commits: Int, entries: Habit, counting: Habit, judge: Judge, grows_down: Bool) {
  var checker = Checker(1 << 56)
  if judge == :wide_guard { checker.guard(Span(64, 64 * commits), counter) }
  for count in 1..=commits {
    entry = Span(64 * if grows_down { commits + 1 - count } else { count }, 64)
    habit = if count == commits / 2 { Habit.persists } else { entries }
    habit.write(edit checker, entry)
    counting.write(edit checker, counter)
    so_far = Span(if grows_down { entry.at } else { 64 }, 64 * count)
    match judge {
      :order_check => checker.check_order(so_far, counter)
      :durability_check => checker.check_durable(so_far)
      :question => _ = checker.is_durable(so_far)
      :wide_guard => {}
    }
  }
}

type Sweep = store | clear | flush

// Each commit writes one more word of a buffer, and then sweeps over all the words so far. That
// leaves the older ones as they were: unflushed if it's a store or a clear, and else durable.
fn swept_buffer(commits: Int, sweep: Sweep, grows_down: Bool) {
  var checker = Checker(1 << 56)
  for count in 1..=commits {
    word = Span(4096 + 8 * if grows_down { commits - count } else { count - 1 }, 8)
    Habit.forgets_flush.write(edit checker, word)
    so_far = Span(if grows_down { word.at } else { 4096 }, 8 * count)
    match sweep {
      :store => checker.store(so_far)
      :clear => checker.clear(so_far)
      :flush => checker.flush(so_far)
    }

    Habit.persists.write(edit checker, counter)
  }
}

type Declaring = at_start | before_entry | after_entry

// What the firmware does before it adds an entry. A rewrite is of an earlier entry.
type Preparing = nothing | clears | rewrites | clears_and_rewrites | leaves_scratch | drops_a_guard

// Each entry has a guard, and they all share the counter.
fn guarded_journal(commits: Int, counting: Habit, declaring: Declaring, preparing: Preparing) {
  var checker = Checker(1 << 56)
  if declaring == :at_start {
    for count in 1..=commits { checker.guard(Span(64 * count, 64), counter) }
  }

  for count in 1..=commits {
    entry = Span(64 * count, 64)
    if preparing is :clears | :clears_and_rewrites {
      checker.clear(counter)
      counting.follow(edit checker, counter)
    }

    match preparing {
      :rewrites | :clears_and_rewrites =>
        Habit.persists.write(edit checker, Span(64 + 64 * (count / 2), 64))
      :leaves_scratch => checker.store(Span((1 << 40) + 16 * count, 8))
      :drops_a_guard => checker.drop_guard(checker.guard(entry, counter))
      :nothing | :clears => {}
    }

    if declaring == :before_entry { checker.guard(entry, counter) }
    Habit.persists.write(edit checker, entry)
    if declaring == :after_entry { checker.guard(entry, counter, is_set: count % 2 == 0) }
    counting.write(edit checker, counter)
  }
}

data SlowGrowth { firmware: Text, times_as_slow: Int }

// If the time grew with the square of a run's length, one long run would take up to 16 times as
// long as the short ones together. It has five tries, so that a busy machine doesn't fail it.
fn expect_steady(firmware: Str, run: fn(Int) fails Misuse) {
  for tries in 1..=5 {
    start = Clock.monotonic()
    for _ in 0..16 { run(2000) }
    middle = Clock.monotonic()
    run(16 * 2000)
    (short, long) = (middle - start, Clock.monotonic() - middle)
    if long <= short * 5 { return }

    // Each run should take a small fraction of a second, so a minute is no accident.
    if tries == 5 or long > 1m {
      fail SlowGrowth { firmware, times_as_slow: long.micros() / short.micros() }
    }
  }
}

fn expect_steady_checks(entries: Habit, counting: Habit) {
  for judge in Judge.all {
    for grows_down in [false, true] {
      expect_steady(
        "entries: {entries}, counter: {counting}, {judge}, grows down: {grows_down}",
        commits => judged_journal(commits, entries, counting, judge, grows_down),
      )
    }
  }
}

fn expect_steady_guards(counting: Habit) {
  for declaring in Declaring.all {
    for preparing in Preparing.all {
      expect_steady(
        "counter: {counting}, guards declared {declaring}, before each entry: {preparing}",
        commits => guarded_journal(commits, counting, declaring, preparing),
      )
    }
  }
}

fn main() {
  for counting in Habit.all { expect_steady_guards(counting) }

  for entries in Habit.all {
    for counting in Habit.all { expect_steady_checks(entries, counting) }
  }

  for sweep in Sweep.all {
    for grows_down in [false, true] {
      expect_steady(
        "sweep: {sweep}, grows down: {grows_down}",
        commits => swept_buffer(commits, sweep, grows_down),
      )
    }
  }
}
