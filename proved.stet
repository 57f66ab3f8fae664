// Laws about whole runs of a real checker, in terms of the machine in core/machine.stet. A run is
// any list of calls. Users can't import this file.

part core/run_proofs

import ./core/finding { Problem, faults_of, has_unsafe, problem_at }
import ./core/machine as model { Call, Machine }
import ./core/timing
import ./core/window { Window, not_yet, untouched }
import ./persistorder { Checker, Finding, Misuse, Span }

// Bytes are durable exactly when each one's last store was followed by a flush of its line, and
// that by a fence.
pub fn is_durable_after(machine: Machine, run: [Call], bytes: Span) -> Bool fails Misuse {
  claim succeeds == machine.has(bytes)
  claim if succeeds {
    result
      == every address in bytes.at..bytes.end() { machine.was_flushed_and_fenced(run, address) }
  }

  checker = replay(machine, run)
  prove every address in 0..machine.size {
    checker.window_at(address).is_durable(checker.now)
      == machine.was_flushed_and_fenced(run, address)
  } by {
    window_closes_when_saved(machine, run, run.size, address)
    model.durable_means_flushed_and_fenced(machine, run, address)
  }

  checker.is_durable(bytes)
}

// An ordering passes exactly when no byte of its flag can reach memory before a byte of its data.
pub fn passes_after(machine: Machine, run: [Call], data: Span, flag: Span) -> Bool fails Misuse {
  claim succeeds == machine.can_order(run, run.size, data, flag)
  claim if succeeds { result == machine.keeps_order(run, run.size, data, flag) }

  var checker = replay(machine, run)
  proof if machine.has(data) and machine.has(flag) {
    deadline_decides_order(checker, machine, run, run.size, data, flag)
  }

  checker.check_order(data, flag)
}

// A run is safe exactly when each of its checks held, and every byte is durable at its end.
pub fn is_safe_run(machine: Machine, run: [Call]) -> Bool fails Misuse {
  claim succeeds
    and result
      == (machine.are_durable(run, run.size, Span(0, machine.size))
        and every at in 0..run.size { not machine.breaks_requirement(run, at) })

  checker = replay(machine, run)
  proof windows_say_what_bytes_lack(checker, machine, run, run.size)
  checker.finish().is_safe()
}

// A check reports each of its bytes that isn't durable, with what it lacks, and no other.
pub fn found_by_check_durable(machine: Machine, run: [Call], bytes: Span) -> List<Finding>
    fails Misuse {
  claim succeeds == machine.has(bytes)
  claim if succeeds {
    every address: Int {
      problem_at(faults_of(result), address)
        == if bytes.holds(address) { machine.byte(run, run.size, address).lack() } else { none }
    }
  }

  var checker = replay(machine, run)
  proof windows_say_what_bytes_lack(checker, machine, run, run.size)
  earlier = checker.findings.size
  checker.check_durable(bytes)
  copy checker.findings[earlier..]
}

// An ordering reports each byte of data that the flag may overtake, and no other. Its flush was
// late if it lacks nothing now.
pub fn found_by_check_order(machine: Machine, run: [Call], data: Span, flag: Span) -> List<Finding>
    fails Misuse {
  claim succeeds == machine.can_order(run, run.size, data, flag)
  claim if succeeds {
    every address: Int {
      is_at_risk = data.holds(address) and any flag_at in flag.at..flag.end() {
        machine.can_reorder(run, run.size, address, flag_at)
      }

      cause = machine.byte(run, run.size, address).lack() else Problem.late_flush
      problem_at(faults_of(result), address) == if is_at_risk { some(cause) } else { none }
    }
  }

  var checker = replay(machine, run)
  proof windows_say_what_bytes_lack(checker, machine, run, run.size)
  proof if machine.has(data) and machine.has(flag) {
    deadline_decides_order(checker, machine, run, run.size, data, flag)
  }

  earlier = checker.findings.size
  checker.check_order(data, flag)
  copy checker.findings[earlier..]
}

// A flush is called redundant for just those of its lines whose last stores had all been flushed.
// `redundant_flush_can_go` shows that such a flush does nothing for them.
pub fn found_by_flush(machine: Machine, run: [Call], bytes: Span) -> List<Finding> fails Misuse {
  claim succeeds == machine.has(bytes)
  claim if succeeds {
    every address: Int {
      is_redundant = 0 <= address < machine.size
        and machine.flushes(:flush(bytes), address)
        and machine.is_line_flushed(run, address)
      problem_at(faults_of(result), address)
        == if is_redundant { some(Problem.redundant_flush) } else { none }
    }
  }

  var checker = replay(machine, run)
  proof windows_say_what_bytes_lack(checker, machine, run, run.size)
  earlier = checker.findings.size
  checker.flush(bytes)
  copy checker.findings[earlier..]
}

// Makes the calls on a new checker, and carries on past those that it refuses.
fn replay(machine: Machine, run: [Call]) -> Checker fails Misuse {
  claim succeeds and has_followed(result, machine, run, run.size)
  claim succeeds
    and has_unsafe(result.findings) == any at in 0..run.size { machine.breaks_requirement(run, at) }

  var checker = Checker(machine.size, machine.line_size)
  for at in 0..run.size {
    // The checker keeps up with the machine.
    invariant has_followed(checker, machine, run, at)

    // It has an unsafe finding just if a check has failed.
    invariant has_unsafe(checker.findings) == any i in 0..at { machine.breaks_requirement(run, i) }

    make_call(edit checker, machine, run, at) catch _ {}
  }

  checker
}

fn make_call(edit checker: Checker, _machine: Machine, run: [Call], at: Size) fails Misuse {
  proved require at < run.size and has_followed(checker, _machine, run, at)
  claim has_followed(checker, _machine, run, at + 1)
  claim has_unsafe(checker.findings)
    == (has_unsafe(old checker.findings) or _machine.breaks_requirement(run, at))

  proof windows_say_what_bytes_lack(checker, _machine, run, at)
  proof if run[at] is :check_order(data, flag) and _machine.has(data) and _machine.has(flag) {
    deadline_decides_order(checker, _machine, run, at, data, flag)
  }

  match run[at] {
    :store(bytes) => checker.store(bytes)
    :flush(bytes) => checker.flush(bytes)
    :fence => checker.fence()
    :check_durable(bytes) => checker.check_durable(bytes)
    :check_order(data, flag) => checker.check_order(data, flag)
    :mark(text) => checker.mark(text)
  }
}
