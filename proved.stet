// Laws about whole runs of a real checker, in terms of the machine in core/machine.stet. A run is
// any list of calls. Users can't import this file.

part core/run_proofs

import ./core/machine as model { Call, Machine }
import ./core/timing
import ./core/window { Window, not_yet, untouched }
import ./persistorder { Checker, Misuse, Span }

// Bytes are durable exactly when each one's last store was followed by a flush of its line, and
// that by a fence.
pub fn is_durable_after(machine: Machine, run: [Call], bytes: Span) -> Bool fails Misuse {
  claim succeeds == machine.has(bytes)
  claim if succeeds {
    result
      == every address in bytes.at..bytes.end() { machine.was_flushed_and_fenced(run, address) }
  }

  checker = replay(machine, run)
  prove every address in 0..machine.size {
    checker.window_at(address).is_durable(checker.now)
      == machine.was_flushed_and_fenced(run, address)
  } by {
    window_closes_when_saved(machine, run, run.size, address)
    model.durable_means_flushed_and_fenced(machine, run, address)
  }

  checker.is_durable(bytes)
}

// An ordering passes exactly when no byte of its flag can reach memory before a byte of its data.
pub fn passes_after(machine: Machine, run: [Call], data: Span, flag: Span) -> Bool fails Misuse {
  claim succeeds == machine.can_order(run, run.size, data, flag)
  claim if succeeds { result == machine.keeps_order(run, run.size, data, flag) }

  var checker = replay(machine, run)
  proof if machine.has(data) and machine.has(flag) {
    deadline_decides_order(checker, machine, run, run.size, data, flag)
  }

  checker.check_order(data, flag)
}

// Makes the calls on a new checker, and carries on past those that it refuses.
fn replay(machine: Machine, run: [Call]) -> Checker fails Misuse {
  claim succeeds and has_followed(result, machine, run, run.size)

  var checker = Checker(machine.size, machine.line_size)
  for at in 0..run.size {
    invariant has_followed(checker, machine, run, at)

    make_call(edit checker, machine, run, at) catch _ {}
  }

  checker
}

fn make_call(edit checker: Checker, _machine: Machine, run: [Call], at: Size) fails Misuse {
  proved require at < run.size and has_followed(checker, _machine, run, at)
  claim has_followed(checker, _machine, run, at + 1)

  match run[at] {
    :store(bytes) => checker.store(bytes)
    :flush(bytes) => checker.flush(bytes)
    :fence => checker.fence()
    :check_durable(bytes) => checker.check_durable(bytes)
    :check_order(data, flag) => checker.check_order(data, flag)
    :mark(text) => checker.mark(text)
  }
}
