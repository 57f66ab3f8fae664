// What declaring scratch leaves alone. The laws in proved.stet say what a checker reports in terms
// of the machine's bytes and the guards' verdicts, so these compare those between two runs.

import ./guard_rules as rules
import ./machine as model { Call, Machine }

// Whether the runs differ at most in which spans they declare as scratch. An empty span stands in
// for a deleted declaration, so that the stores keep their numbers.
pub spec fn differ_only_in_scratch(run: [Call], other: [Call]) -> Bool {
  run.size == other.size and every at in 0..run.size {
    run[at] == other[at] or (run[at] is :declare_scratch(_) and other[at] is :declare_scratch(_))
  }
}

// Each byte is the same at every moment, whether or not it's scratch. That's all that the checks
// and flushes go by, and all that the end of a run does for a byte that isn't scratch.
pub proof fn scratch_changes_no_byte(machine: Machine, run: [Call], other: [Call], calls: Int) {
  require differ_only_in_scratch(run, other), 0 <= calls <= run.size
  claim every address: Int {
    machine.byte(run, calls, address) == machine.byte(other, calls, address)
  }

  if calls > 0 { scratch_changes_no_byte(machine, run, other, calls - 1) }
}

// Each guard says the same of each byte, in every call.
pub proof fn scratch_changes_no_verdict(
  machine: Machine,
  run: [Call],
  other: [Call],
  at: Int,
  number: Int,
  address: Int,
) {
  require differ_only_in_scratch(run, other), 0 <= at < run.size
  claim rules.verdict(machine, run, at, number, address)
    == rules.verdict(machine, other, at, number, address)

  scratch_changes_no_byte(machine, run, other, at)
  scratch_changes_no_byte(machine, run, other, at + 1)
  scratch_changes_no_guard(machine, run, other, at, number)
  scratch_changes_no_guard(machine, run, other, at + 1, number)
}

proof fn scratch_changes_no_guard(
  machine: Machine,
  run: [Call],
  other: [Call],
  calls: Int,
  number: Int,
) {
  require differ_only_in_scratch(run, other), 0 <= calls <= run.size
  claim rules.declared(machine, run, calls) == rules.declared(machine, other, calls)
  claim rules.standing(machine, run, calls, number) == rules.standing(machine, other, calls, number)

  scratch_changes_no_byte(machine, run, other, calls)
  if calls > 0 {
    scratch_changes_no_guard(machine, run, other, calls - 1, number)
  }
}
