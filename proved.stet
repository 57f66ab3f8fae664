// Laws about whole runs of a real checker, in terms of the machine in core/machine.stet and the
// guards in core/guard_rules.stet. A run is any list of calls. Users can't import this file.

part core/run_proofs, core/guard_run_proofs

import ./core/finding { Problem, faults_of, has_unsafe, problem_at }
import ./core/guard_rules as rules
import ./core/guards { Guard, GuardSnapshot }
import ./core/machine as model { Call, Machine }
import ./core/scratch_laws
import ./core/span { Bounds }
import ./core/timing
import ./core/window { Window, not_yet, untouched }
import ./persistorder { Checker, Finding, Misuse, Span }

// Bytes are durable exactly when each one's last store was followed by a flush of its line, and
// that by a fence.
pub fn is_durable_after(machine: Machine, run: [Call], bytes: Span) -> Bool fails Misuse {
  claim succeeds == machine.has(bytes)
  claim if succeeds {
    result
      == every address in bytes.at..bytes.end() { machine.was_flushed_and_fenced(run, address) }
  }

  checker = replay(machine, run, run.size)
  prove every address in 0..machine.size {
    checker.window_at(address).is_durable(checker.now)
      == machine.was_flushed_and_fenced(run, address)
  } by {
    window_closes_when_saved(machine, run, run.size, address)
    model.durable_means_flushed_and_fenced(machine, run, address)
  }

  checker.is_durable(bytes)
}

// An ordering passes exactly when no byte of its flag can reach memory before a byte of its data.
pub fn passes_after(machine: Machine, run: [Call], data: Span, flag: Span) -> Bool fails Misuse {
  claim succeeds == machine.can_order(run, run.size, data, flag)
  claim if succeeds { result == machine.keeps_order(run, run.size, data, flag) }

  var checker = replay(machine, run, run.size)
  proof if machine.has(data) and machine.has(flag) {
    deadline_decides_order(checker, machine, run, run.size, data, flag)
  }

  checker.check_order(data, flag)
}

// A run is safe exactly when each of its checks held, no guard's flag might ever be set while its
// data wasn't durable, and every byte that isn't scratch is durable at its end.
pub fn is_safe_run(machine: Machine, run: [Call]) -> Bool fails Misuse {
  claim succeeds
    and result
      == ((every address in 0..machine.size {
        machine.is_scratch(run, run.size, address)
          or machine.byte(run, run.size, address).is_durable()
      })
        and not rules.was_ever_exposed(machine, run)
        and every at in 0..run.size { not machine.breaks_requirement(run, at) })

  checker = replay(machine, run, run.size)
  proof windows_say_what_bytes_lack(checker, machine, run, run.size)
  proof rules.some_guard_objects_if_exposed(machine, run)
  checker.finish().is_safe()
}

// The end of a run reports each byte that's neither durable nor scratch, with what it lacks, and no
// other. core/scratch_laws.stet shows that declaring scratch changes no other report.
pub fn found_by_finish(machine: Machine, run: [Call]) -> List<Finding> fails Misuse {
  claim succeeds and every address: Int {
    is_required = 0 <= address < machine.size and not machine.is_scratch(run, run.size, address)
    problem_at(faults_of(result), address)
      == if is_required { machine.byte(run, run.size, address).lack() } else { none }
  }

  checker = replay(machine, run, run.size)
  proof windows_say_what_bytes_lack(checker, machine, run, run.size)
  earlier = checker.findings.size
  report = checker.finish()
  copy report.findings[earlier..]
}

// A check reports each of its bytes that isn't durable, with what it lacks, and no other.
pub fn found_by_check_durable(machine: Machine, run: [Call], bytes: Span) -> List<Finding>
    fails Misuse {
  claim succeeds == machine.has(bytes)
  claim if succeeds {
    every address: Int {
      problem_at(faults_of(result), address)
        == if bytes.holds(address) { machine.byte(run, run.size, address).lack() } else { none }
    }
  }

  var checker = replay(machine, run, run.size)
  proof windows_say_what_bytes_lack(checker, machine, run, run.size)
  earlier = checker.findings.size
  checker.check_durable(bytes)
  copy checker.findings[earlier..]
}

// An ordering reports each byte of data that the flag may overtake, and no other. Its flush was
// late if it lacks nothing now.
pub fn found_by_check_order(machine: Machine, run: [Call], data: Span, flag: Span) -> List<Finding>
    fails Misuse {
  claim succeeds == machine.can_order(run, run.size, data, flag)
  claim if succeeds {
    every address: Int {
      is_at_risk = data.holds(address) and any flag_at in flag.at..flag.end() {
        machine.can_reorder(run, run.size, address, flag_at)
      }

      cause = machine.byte(run, run.size, address).lack() else Problem.late_flush
      problem_at(faults_of(result), address) == if is_at_risk { some(cause) } else { none }
    }
  }

  var checker = replay(machine, run, run.size)
  proof windows_say_what_bytes_lack(checker, machine, run, run.size)
  proof if machine.has(data) and machine.has(flag) {
    deadline_decides_order(checker, machine, run, run.size, data, flag)
  }

  earlier = checker.findings.size
  checker.check_order(data, flag)
  copy checker.findings[earlier..]
}

// A flush is called redundant for just those of its lines whose last stores had all been flushed.
// `redundant_flush_can_go` shows that such a flush does nothing for them.
pub fn found_by_flush(machine: Machine, run: [Call], bytes: Span) -> List<Finding> fails Misuse {
  claim succeeds == machine.has(bytes)
  claim if succeeds {
    every address: Int {
      is_redundant = 0 <= address < machine.size
        and machine.flushes(:flush(bytes), address)
        and machine.is_line_flushed(run, address)
      problem_at(faults_of(result), address)
        == if is_redundant { some(Problem.redundant_flush) } else { none }
    }
  }

  var checker = replay(machine, run, run.size)
  proof windows_say_what_bytes_lack(checker, machine, run, run.size)
  earlier = checker.findings.size
  checker.flush(bytes)
  copy checker.findings[earlier..]
}

// A store, a clear or a declaration adds each guard's report, in order of declaration, and nothing
// else. `guard_rules.silent_means_never_exposed` says when a guard has nothing to report.
pub fn found_by_guards(machine: Machine, run: [Call], at: Size) -> List<Finding> fails Misuse {
  require at < run.size
  claim succeeds
    and if run[at] is :store(_) | :clear(_) | :guard(_, _, _) {
      rules.are_reports(machine, run, at, result, rules.declared(machine, run, at + 1))
    }

  var checker = replay(machine, run, at)
  earlier = checker.findings.size
  make_call(edit checker, machine, run, at)
  copy checker.findings[earlier..]
}

// Makes the first `calls` calls on a new checker.
fn replay(machine: Machine, run: [Call], calls: Size) -> Checker fails Misuse {
  proved require calls <= run.size
  claim succeeds and has_followed_guards(result, machine, run, calls)
  claim succeeds and has_followed_scratch(result, machine, run, calls)
  claim succeeds
    and has_unsafe(result.findings) == any at in 0..calls { is_faulted(machine, run, at) }

  var checker = Checker(machine.size, machine.line_size)
  for at in 0..calls {
    // The checker keeps up with the machine.
    invariant has_followed_guards(checker, machine, run, at)

    // It knows just the scratch that has been declared so far.
    invariant has_followed_scratch(checker, machine, run, at)

    // It has an unsafe finding just if a check has failed or a guard has objected.
    invariant has_unsafe(checker.findings) == any i in 0..at { is_faulted(machine, run, i) }

    make_call(edit checker, machine, run, at)
  }

  checker
}

spec fn is_faulted(machine: Machine, run: [Call], at: Int) -> Bool {
  require 0 <= at < run.size

  machine.breaks_requirement(run, at) or rules.any_objects(machine, run, at)
}

// Makes one call, and carries on if it's refused.
fn make_call(edit checker: Checker, _machine: Machine, run: [Call], at: Size) {
  proved require at < run.size and has_followed_guards(checker, _machine, run, at)
  proved require has_followed_scratch(checker, _machine, run, at)
  claim has_followed_guards(checker, _machine, run, at + 1)
  claim has_followed_scratch(checker, _machine, run, at + 1)
  claim has_unsafe(checker.findings)
    == (has_unsafe(old checker.findings) or is_faulted(_machine, run, at))
  claim if run[at] is :store(_) | :clear(_) | :guard(_, _, _) {
    (old checker.findings).is_prefix_of(checker.findings)
      and rules.are_reports(_machine, run, at, checker.added_since(old checker), checker.declared())
  }

  spec before = checker
  proof windows_say_what_bytes_lack(checker, _machine, run, at)
  proof if run[at] is :check_order(data, flag) and _machine.has(data) and _machine.has(flag) {
    deadline_decides_order(checker, _machine, run, at, data, flag)
  }

  {
    match run[at] {
      :store(bytes) => checker.store(bytes)
      :clear(bytes) => checker.clear(bytes)
      :flush(bytes) => checker.flush(bytes)
      :fence => checker.fence()
      :check_durable(bytes) => checker.check_durable(bytes)
      :check_order(data, flag) => checker.check_order(data, flag)
      :guard(data, flag, is_set) => checker.guard(data, flag, is_set)
      :drop_guard(guard) => checker.drop_guard(guard)
      :declare_scratch(bytes) => checker.declare_scratch(bytes)
      :mark(text) => checker.mark(text)
    }
  } catch _ {}

  proof if run[at] is :store(bytes) | :clear(bytes)
      and Bounds.inside(_machine.size, bytes) is some(bounds) {
    follows_write(before, checker, _machine, run, at, bounds, run[at] is :clear(_))
    rules.reports_are_unsafe(_machine, run, at, checker.added_since(before), checker.declared())
  } else if run[at] is :guard(data, flag, is_set) and rules.can_guard(_machine, data, flag) {
    follows_declaration(
      before,
      checker,
      _machine,
      run,
      at,
      Guard { number: before.declared(), data, flag },
      is_set,
    )
  } else {
    follows_other_call(before, checker, _machine, run, at)
    rules.reports_are_unsafe(_machine, run, at, [], checker.declared())
  }
}
