// How the checker's windows are related to the machine's bytes, after the first `calls` calls of a
// run.

part of proved

spec fn fences(run: [Call], calls: Int) -> Int {
  require 0 <= calls <= run.size
  claim 0 <= result <= calls

  if calls == 0 {
    0
  } else {
    fences(run, calls - 1) + if run[calls - 1] is :fence { 1 } else { 0 }
  }
}

// The window that a checker should have for an address.
spec fn window_after(machine: Machine, run: [Call], calls: Int, address: Int) -> Window {
  require 0 <= calls <= run.size <= 1 << 56

  if calls == 0 { return untouched }
  (call, was) = (run[calls - 1], window_after(machine, run, calls - 1, address))
  if machine.stores(call, address) {
    was.after_store(fences(run, calls - 1))
  } else if machine.flushes(call, address) {
    was.after_flush(fences(run, calls - 1))
  } else {
    was
  }
}

spec fn has_followed(checker: Checker, machine: Machine, run: [Call], calls: Int) -> Bool {
  0 <= calls <= run.size <= 1 << 56
    and checker.size() == machine.size
    and checker.line_size == machine.line_size
    and checker.now == fences(run, calls)
    and every address in 0..machine.size {
      checker.window_at(address) == window_after(machine, run, calls, address)
    }
}

spec fn has_followed_scratch(checker: Checker, machine: Machine, run: [Call], calls: Int) -> Bool {
  0 <= calls <= run.size and every address: Int {
    checker.is_scratch(address) == machine.is_scratch(run, calls, address)
  }
}

proof fn window_closes_when_saved(machine: Machine, run: [Call], calls: Int, address: Int) {
  require 0 <= calls <= run.size <= 1 << 56

  spec window = window_after(machine, run, calls, address)
  spec byte = machine.byte(run, calls, address)
  claim window.needs_flush() == (byte.flushed != byte.latest)
  claim window.needs_flush() or window.closes <= fences(run, calls) + 1
  claim (window.closes <= fences(run, calls)) == byte.is_durable()

  if calls > 0 { window_closes_when_saved(machine, run, calls - 1, address) }
}

proof fn windows_say_what_bytes_lack(checker: Checker, machine: Machine, run: [Call], calls: Int) {
  require has_followed(checker, machine, run, calls)
  claim every address in 0..machine.size {
    (window, byte) = (checker.window_at(address), machine.byte(run, calls, address))
    window.needs_flush() == (byte.flushed != byte.latest)
      and window.is_durable(checker.now) == byte.is_durable()
  } by {
    window_closes_when_saved(machine, run, calls, address)
  }
}

// A window has closed by an earlier moment's epoch just if the byte's last store was saved by then.
proof fn window_closes_by(machine: Machine, run: [Call], calls: Int, address: Int, moment: Int) {
  require 0 <= moment <= calls <= run.size <= 1 << 56
  claim fences(run, moment) <= fences(run, calls)
  claim (window_after(machine, run, calls, address).closes <= fences(run, moment))
    == (machine.byte(run, moment, address).saved == machine.byte(run, calls, address).latest)
  claim machine.byte(run, moment, address).saved <= machine.byte(run, calls, address).saved

  window_closes_when_saved(machine, run, calls, address)
  if moment < calls { window_closes_by(machine, run, calls - 1, address, moment) }
}

proof fn window_opens_at_commit(machine: Machine, run: [Call], calls: Int, address: Int) {
  require 0 <= calls <= run.size <= 1 << 56

  spec commit = machine.byte(run, calls, address).commit
  claim window_after(machine, run, calls, address).opens
    == if commit == 0 { not_yet } else { fences(run, commit) }

  if calls > 0 {
    window_closes_when_saved(machine, run, calls - 1, address)
    window_opens_at_commit(machine, run, calls - 1, address)
  }
}

proof fn windows_overlap_if_reordered(
  machine: Machine,
  run: [Call],
  calls: Int,
  data: Int,
  flag: Int,
) {
  require 0 <= calls <= run.size <= 1 << 56
  claim machine.can_reorder(run, calls, data, flag)
    == (window_after(machine, run, calls, data).closes
      > window_after(machine, run, calls, flag).opens)

  window_opens_at_commit(machine, run, calls, flag)
  window_closes_by(machine, run, calls, data, machine.byte(run, calls, flag).commit)
}

// The deadline that `check_order` takes from the flag decides just what the machine does.
proof fn deadline_decides_order(
  checker: Checker,
  machine: Machine,
  run: [Call],
  calls: Int,
  data: Span,
  flag: Span,
) {
  require has_followed(checker, machine, run, calls), machine.has(data), machine.has(flag)

  spec deadline = checker.opening(flag.at, flag.end())
  claim (deadline != not_yet)
    == any address in flag.at..flag.end() { machine.byte(run, calls, address).latest > 0 }
  claim deadline == not_yet or deadline <= checker.now
  claim every address in data.at..data.end() {
    (checker.window_at(address).closes > deadline)
      == any flag_at in flag.at..flag.end() { machine.can_reorder(run, calls, address, flag_at) }
  }

  prove every address in flag.at..flag.end() {
    opens = checker.window_at(address).opens
    if machine.byte(run, calls, address).latest > 0 {
      opens <= checker.now
    } else {
      opens == not_yet
    }
  } by {
    window_opens_at_commit(machine, run, calls, address)
  }

  prove every address in data.at..data.end() {
    every flag_at in flag.at..flag.end() {
      machine.can_reorder(run, calls, address, flag_at)
        == (checker.window_at(address).closes > checker.window_at(flag_at).opens)
    }
  } by {
    windows_overlap_if_reordered(machine, run, calls, address, flag_at)
  }
}
