// Guards as README.md describes them, for the laws in proved.stet. This follows one guard through
// every call of a run, and knows nothing of indexes or of flags that are settled late.

import ./finding { Finding, Problem, are_runs, faults_of, has_unsafe, problem_at }
import ./machine as model { Call, Machine }
import ./span { Span }

pub spec data Standing {
  data: Span,
  flag: Span,
  // Whether the flag hasn't been cleared since its last set.
  is_set: Bool,
  may_be_set: Bool,
}

pub spec fn can_guard(machine: Machine, data: Span, flag: Span) -> Bool {
  machine.has(data)
    and machine.has(flag)
    and flag.size > 0
    and every address: Int { not (data.holds(address) and flag.holds(address)) }
}

// How many guards the first `calls` calls declared.
pub spec fn declared(machine: Machine, run: [Call], calls: Int) -> Int {
  require 0 <= calls <= run.size
  claim 0 <= result <= calls

  if calls == 0 { return 0 }
  declares = run[calls - 1] is :guard(data, flag, _) and can_guard(machine, data, flag)
  declared(machine, run, calls - 1) + if declares { 1 } else { 0 }
}

pub spec fn clears(machine: Machine, call: Call, flag: Span) -> Bool {
  call is :clear(_) and every address in flag.at..flag.end() { machine.stores(call, address) }
}

pub spec fn sets(machine: Machine, call: Call, flag: Span) -> Bool {
  not clears(machine, call, flag)
    and any address in flag.at..flag.end() { machine.stores(call, address) }
}

// The guard with this number after the first `calls` calls, or none if it isn't standing.
pub spec fn standing(machine: Machine, run: [Call], calls: Int, number: Int) -> Standing? {
  require 0 <= calls <= run.size

  if calls == 0 { return none }
  call = run[calls - 1]
  if call is :guard(data, flag, is_set)
      and can_guard(machine, data, flag)
      and number == declared(machine, run, calls - 1) {
    may_be_set = is_set or not machine.are_durable(run, calls, flag)
    return Standing { data, flag, is_set, may_be_set }
  }

  was = try standing(machine, run, calls - 1, number)
  if call is :drop_guard(guard)
      and guard.number == number
      and guard.data == was.data
      and guard.flag == was.flag {
    return none
  }

  is_set = sets(machine, call, was.flag) or (was.is_set and not clears(machine, call, was.flag))
  may_be_set = is_set or (was.may_be_set and not machine.are_durable(run, calls, was.flag))
  Standing { ..was, is_set, may_be_set }
}

// What this guard has to say of an address, in the call at this index.
pub spec fn verdict(machine: Machine, run: [Call], at: Int, number: Int, address: Int) -> Problem? {
  require 0 <= at < run.size

  guard = try standing(machine, run, at + 1, number)
  if not guard.data.holds(address) { return none }
  lack = machine.byte(run, at + 1, address).lack()

  // One that wasn't standing before has just been declared.
  was = standing(machine, run, at, number) else return if guard.may_be_set { lack } else { none }
  if sets(machine, run[at], guard.flag) {
    lack
  } else if not machine.stores(run[at], address) or not was.may_be_set {
    none
  } else if was.is_set {
    :overwrite_while_set
  } else if needs_flush(machine, run, at, guard.flag) {
    :overwrite_before_flush
  } else {
    :overwrite_before_fence
  }
}

pub spec fn needs_flush(machine: Machine, run: [Call], calls: Int, bytes: Span) -> Bool {
  require 0 <= calls <= run.size

  any address in bytes.at..bytes.end() {
    machine.byte(run, calls, address).lack() == :missing_flush
  }
}

// Whether the findings are all that one guard has to say in that call, in order and merged.
pub spec fn is_report(
  machine: Machine,
  run: [Call],
  at: Int,
  findings: [Finding],
  number: Int,
) -> Bool {
  opaque

  require 0 <= at < run.size

  guard = standing(machine, run, at + 1, number) else return findings.size == 0
  are_runs(faults_of(findings), 0, machine.size)
    and (every found in findings { found.flag == guard.flag })
    and every address: Int {
      problem_at(faults_of(findings), address) == verdict(machine, run, at, number, address)
    }
}

// Whether they're the reports of the first `count` guards, one after another.
pub spec fn are_reports(
  machine: Machine,
  run: [Call],
  at: Int,
  findings: [Finding],
  count: Int,
) -> Bool {
  decreases count
  require 0 <= at < run.size

  if count <= 0 { return findings.size == 0 }
  any cut in 0..findings.size + 1 {
    are_reports(machine, run, at, findings[..cut], count - 1)
      and is_report(machine, run, at, findings[cut..], count - 1)
  }
}

pub spec fn objects(machine: Machine, run: [Call], at: Int, number: Int) -> Bool {
  require 0 <= at < run.size

  any address in 0..machine.size { verdict(machine, run, at, number, address) is not none }
}

// The harm that a guard is there to find: its flag may be set, and its data isn't durable.
pub spec fn is_exposed(machine: Machine, run: [Call], calls: Int, number: Int) -> Bool {
  require 0 <= calls <= run.size

  standing(machine, run, calls, number) is some(guard)
    and guard.may_be_set
    and not machine.are_durable(run, calls, guard.data)
}

// A guard reports nothing exactly when, all the time it stands, its data is durable whenever its
// flag may be set.
pub proof fn silent_means_never_exposed(machine: Machine, run: [Call], calls: Int, number: Int) {
  require 0 <= calls <= run.size
  claim (any at in 0..calls { objects(machine, run, at, number) })
    == any moment in 0..calls + 1 { is_exposed(machine, run, moment, number) }

  if calls > 0 {
    silent_means_never_exposed(machine, run, calls - 1, number)
    objects_when_exposed(machine, run, calls - 1, number)
  }
}

proof fn objects_when_exposed(machine: Machine, run: [Call], at: Int, number: Int) {
  require 0 <= at < run.size
  claim if objects(machine, run, at, number) { is_exposed(machine, run, at + 1, number) }
  claim if is_exposed(machine, run, at + 1, number) {
    is_exposed(machine, run, at, number) or objects(machine, run, at, number)
  }

  standing_is_sound(machine, run, at, number)
  what_a_call_unsettles(machine, run, at)
}

pub proof fn standing_is_sound(machine: Machine, run: [Call], calls: Int, number: Int) {
  require 0 <= calls <= run.size
  claim if standing(machine, run, calls, number) is some(guard) {
    0 <= number < declared(machine, run, calls)
      and can_guard(machine, guard.data, guard.flag)
      and (guard.may_be_set or not guard.is_set)
      and (guard.is_set or not guard.may_be_set or not machine.are_durable(run, calls, guard.flag))
  }

  if calls > 0 { standing_is_sound(machine, run, calls - 1, number) }
}

// Only a store makes a byte less durable, and only a flush or a fence makes it more so.
pub proof fn what_a_call_unsettles(machine: Machine, run: [Call], at: Int) {
  require 0 <= at < run.size
  claim every address: Int {
    (was, byte) = (machine.byte(run, at, address), machine.byte(run, at + 1, address))
    if machine.stores(run[at], address) {
      byte.lack() == :missing_flush and not byte.is_durable()
    } else if run[at] is :flush(_) | :fence {
      byte.is_durable() or not was.is_durable()
    } else {
      byte == was
    }
  }
}

pub proof fn one_more_report(
  machine: Machine,
  run: [Call],
  at: Int,
  earlier: [Finding],
  own: [Finding],
  number: Int,
) {
  require 0 <= at < run.size, number >= 0
  require are_reports(machine, run, at, earlier, number), is_report(machine, run, at, own, number)
  claim are_reports(machine, run, at, earlier + own, number + 1)

  prove (earlier + own)[..earlier.size] == earlier and (earlier + own)[earlier.size..] == own
}

// A guard's report is empty just if it has no objection, and otherwise makes the run unsafe.
pub proof fn report_is_unsafe(
  machine: Machine,
  run: [Call],
  at: Int,
  findings: [Finding],
  number: Int,
) {
  require 0 <= at < run.size, is_report(machine, run, at, findings, number)
  claim (findings.size > 0) == objects(machine, run, at, number)
  claim (findings.size > 0) == has_unsafe(findings)

  if findings.last() is some(last) {
    prove problem_at(faults_of(findings), last.bytes.at) == last.problem
  }
}

pub proof fn reports_are_unsafe(
  machine: Machine,
  run: [Call],
  at: Int,
  findings: [Finding],
  count: Int,
) {
  decreases count
  require 0 <= at < run.size, count >= 0, are_reports(machine, run, at, findings, count)
  claim has_unsafe(findings) == any number in 0..count { objects(machine, run, at, number) }

  if count > 0 {
    prove every cut in 0..findings.size + 1 {
      if are_reports(machine, run, at, findings[..cut], count - 1)
          and is_report(machine, run, at, findings[cut..], count - 1) {
        has_unsafe(findings) == any number in 0..count { objects(machine, run, at, number) }
      }
    } by {
      reports_are_unsafe(machine, run, at, findings[..cut], count - 1)
      report_is_unsafe(machine, run, at, findings[cut..], count - 1)
    }
  }
}

pub spec fn any_objects(machine: Machine, run: [Call], at: Int) -> Bool {
  require 0 <= at < run.size

  any number in 0..declared(machine, run, at + 1) { objects(machine, run, at, number) }
}

pub spec fn was_ever_exposed(machine: Machine, run: [Call]) -> Bool {
  any number: Int {
    any moment in 0..run.size + 1 { is_exposed(machine, run, moment, number) }
  }
}

pub proof fn some_guard_objects_if_exposed(machine: Machine, run: [Call]) {
  require run.size <= 1 << 56
  claim was_ever_exposed(machine, run) == any at in 0..run.size { any_objects(machine, run, at) }

  prove every number: Int {
    (any at in 0..run.size { objects(machine, run, at, number) })
      == any moment in 0..run.size + 1 { is_exposed(machine, run, moment, number) }
  } by {
    silent_means_never_exposed(machine, run, run.size, number)
  }

  prove every number: Int {
    every at in 0..run.size {
      if objects(machine, run, at, number) { any_objects(machine, run, at) }
    }
  } by {
    standing_is_sound(machine, run, at + 1, number)
  }
}
