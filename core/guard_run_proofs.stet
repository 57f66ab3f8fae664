// How the checker's guards are related to those of core/guard_rules.stet, after the first `calls`
// calls of a run.

part of proved

spec fn has_followed_guard(
  checker: Checker,
  machine: Machine,
  run: [Call],
  calls: Int,
  number: Int,
) -> Bool {
  require 0 <= calls <= run.size

  guard = rules.standing(machine, run, calls, number) else return checker.snapshot(number) is none
  checker.snapshot(number) is some(snapshot)
    and snapshot.data.span() == guard.data
    and snapshot.flag.span() == guard.flag
    and (snapshot.state == :set) == guard.is_set
    and checker.may_be_set(snapshot) == guard.may_be_set
}

spec fn has_followed_guards(checker: Checker, machine: Machine, run: [Call], calls: Int) -> Bool {
  has_followed(checker, machine, run, calls)
    and checker.declared() == rules.declared(machine, run, calls)
    and every number: Int { has_followed_guard(checker, machine, run, calls, number) }
}

// Whether the call is a store or a clear of these bytes, which isn't refused.
spec fn is_write(machine: Machine, call: Call, bytes: Bounds, is_clear: Bool) -> Bool {
  bytes.end <= machine.size
    and call == if is_clear { Call.clear(bytes.span()) } else { Call.store(bytes.span()) }
}

proof fn sets_agree(
  machine: Machine,
  call: Call,
  bytes: Bounds,
  is_clear: Bool,
  snapshot: GuardSnapshot,
) {
  require is_write(machine, call, bytes, is_clear), snapshot.flag.start < snapshot.flag.end
  claim rules.sets(machine, call, snapshot.flag.span()) == snapshot.is_set_by(bytes, is_clear)
  claim rules.clears(machine, call, snapshot.flag.span())
    == (snapshot.flag.overlaps(bytes) and not snapshot.is_set_by(bytes, is_clear))

  prove machine.stores(call, max(snapshot.flag.start, bytes.start))
    or not snapshot.flag.overlaps(bytes)
}

proof fn may_be_set_agrees(
  checker: Checker,
  machine: Machine,
  run: [Call],
  calls: Int,
  snapshot: GuardSnapshot,
) {
  require has_followed(checker, machine, run, calls), snapshot.flag.end <= machine.size
  claim checker.may_be_set(snapshot)
    == (snapshot.state == :set
      or (snapshot.state == :clearing
        and not machine.are_durable(run, calls, snapshot.flag.span())))

  windows_say_what_bytes_lack(checker, machine, run, calls)
}

proof fn guard_follows_write(
  before: Checker,
  after: Checker,
  machine: Machine,
  run: [Call],
  at: Int,
  bytes: Bounds,
  is_clear: Bool,
  number: Int,
) {
  require 0 <= at < run.size, is_write(machine, run[at], bytes, is_clear)
  require has_followed(before, machine, run, at), has_followed(after, machine, run, at + 1)
  require has_followed_guard(before, machine, run, at, number)
  require after.has_updated(before, number, bytes, is_clear)
  claim has_followed_guard(after, machine, run, at + 1, number)

  if before.snapshot(number) is some(was) and after.snapshot(number) is some(snapshot) {
    sets_agree(machine, run[at], bytes, is_clear, was)
    may_be_set_agrees(before, machine, run, at, was)
    rules.what_a_call_unsettles(machine, run, at)

    // Only a store to a flag can unsettle it, which is why it's enough to look at it just before
    // one.
    prove machine.are_durable(run, at + 1, was.flag.span())
      == (machine.are_durable(run, at, was.flag.span()) and not was.flag.overlaps(bytes))
  }
}

// A flush or a fence may make a clear durable. The checker leaves the guard as it is, and that
// comes to the same.
proof fn guard_follows_other_call(
  before: Checker,
  after: Checker,
  machine: Machine,
  run: [Call],
  at: Int,
  number: Int,
) {
  require 0 <= at < run.size, every address: Int { not machine.stores(run[at], address) }
  require has_followed(before, machine, run, at), has_followed(after, machine, run, at + 1)
  require has_followed_guard(before, machine, run, at, number)
  require after.snapshot(number) == before.snapshot(number)
  require (rules.standing(machine, run, at + 1, number) is none)
    == (before.snapshot(number) is none)
  claim has_followed_guard(after, machine, run, at + 1, number)

  rules.standing_is_sound(machine, run, at, number)
  if before.snapshot(number) is some(snapshot) {
    may_be_set_agrees(before, machine, run, at, snapshot)
  }
}

proof fn verdicts_agree(
  before: Checker,
  machine: Machine,
  run: [Call],
  at: Int,
  bytes: Bounds,
  is_clear: Bool,
  number: Int,
  snapshot: GuardSnapshot,
) {
  require 0 <= at < run.size, is_write(machine, run[at], bytes, is_clear)
  require has_followed(before, machine, run, at),
    has_followed_guard(before, machine, run, at, number)
  require before.snapshot(number) == snapshot
  claim every address: Int {
    before.verdict(snapshot, bytes, is_clear, address)
      == rules.verdict(machine, run, at, number, address)
  }

  sets_agree(machine, run[at], bytes, is_clear, snapshot)
  windows_say_what_bytes_lack(before, machine, run, at)
  prove rules.needs_flush(machine, run, at, snapshot.flag.span())
    == any address in snapshot.flag.start..snapshot.flag.end {
      before.window_at(address).needs_flush()
    }
}

proof fn reports_agree(
  before: Checker,
  machine: Machine,
  run: [Call],
  at: Int,
  bytes: Bounds,
  is_clear: Bool,
  findings: [Finding],
  count: Int,
) {
  decreases count
  require 0 <= at < run.size, is_write(machine, run[at], bytes, is_clear)
  require has_followed_guards(before, machine, run, at), 0 <= count <= before.declared()
  require before.are_reports(findings, count, bytes, is_clear)
  claim rules.are_reports(machine, run, at, findings, count)

  if count > 0 {
    if before.snapshot(count - 1) is some(snapshot) {
      verdicts_agree(before, machine, run, at, bytes, is_clear, count - 1, snapshot)
    }

    prove every cut in 0..findings.size + 1 {
      if before.are_reports(findings[..cut], count - 1, bytes, is_clear)
          and before.is_report(findings[cut..], count - 1, bytes, is_clear) {
        rules.are_reports(machine, run, at, findings[..cut], count - 1)
          and rules.is_report(machine, run, at, findings[cut..], count - 1)
      }
    } by {
      reports_agree(before, machine, run, at, bytes, is_clear, findings[..cut], count - 1)
    }
  }
}

// Guards that were already standing have nothing to say of a call that stores nothing.
proof fn old_guards_are_silent(machine: Machine, run: [Call], at: Int, count: Int) {
  decreases count
  require 0 <= at < run.size, every address: Int { not machine.stores(run[at], address) }
  require 0 <= count <= rules.declared(machine, run, at)
  claim rules.are_reports(machine, run, at, [], count)

  if count > 0 { old_guards_are_silent(machine, run, at, count - 1) }
}

proof fn follows_write(
  before: Checker,
  after: Checker,
  machine: Machine,
  run: [Call],
  at: Int,
  bytes: Bounds,
  is_clear: Bool,
) {
  require 0 <= at < run.size, is_write(machine, run[at], bytes, is_clear)
  require has_followed_guards(before, machine, run, at), after.has_written(before, bytes, is_clear)
  claim has_followed_guards(after, machine, run, at + 1)
  claim rules.are_reports(machine, run, at, after.added_since(before), after.declared())

  prove every number: Int { has_followed_guard(after, machine, run, at + 1, number) } by {
    guard_follows_write(before, after, machine, run, at, bytes, is_clear, number)
  }

  reports_agree(
    before,
    machine,
    run,
    at,
    bytes,
    is_clear,
    after.added_since(before),
    after.declared(),
  )
}

proof fn follows_declaration(
  before: Checker,
  after: Checker,
  machine: Machine,
  run: [Call],
  at: Int,
  guard: Guard,
  is_set: Bool,
) {
  require 0 <= at < run.size, run[at] == Call.guard(guard.data, guard.flag, is_set)
  require rules.can_guard(machine, guard.data, guard.flag), guard.number == before.declared()
  require has_followed_guards(before, machine, run, at), after.has_declared(before, guard, is_set)
  claim has_followed_guards(after, machine, run, at + 1)
  claim rules.are_reports(machine, run, at, after.added_since(before), after.declared())

  if after.snapshot(guard.number) is some(snapshot) {
    may_be_set_agrees(after, machine, run, at + 1, snapshot)
  }

  prove every number: Int {
    if number != guard.number { has_followed_guard(after, machine, run, at + 1, number) }
  }

  windows_say_what_bytes_lack(before, machine, run, at)

  old_guards_are_silent(machine, run, at, guard.number)
  rules.one_more_report(machine, run, at, [], after.added_since(before), guard.number)
}

// This is for every other call, including those that are refused.
proof fn follows_other_call(
  before: Checker,
  after: Checker,
  machine: Machine,
  run: [Call],
  at: Int,
) {
  require 0 <= at < run.size, every address: Int { not machine.stores(run[at], address) }
  require has_followed_guards(before, machine, run, at), has_followed(after, machine, run, at + 1)
  require after.declared() == before.declared() == rules.declared(machine, run, at + 1)
  require every number: Int {
    is_dropped = run[at] is :drop_guard(guard)
      and guard.number == number
      and before.snapshot(number) is some(snapshot)
      and snapshot.data.span() == guard.data
      and snapshot.flag.span() == guard.flag
    after.snapshot(number) == if is_dropped { none } else { before.snapshot(number) }
  }

  claim has_followed_guards(after, machine, run, at + 1)
  claim rules.are_reports(machine, run, at, [], after.declared())

  prove every number: Int { has_followed_guard(after, machine, run, at + 1, number) } by {
    if after.snapshot(number) == before.snapshot(number) {
      guard_follows_other_call(before, after, machine, run, at, number)
    }
  }

  old_guards_are_silent(machine, run, at, after.declared())
}
