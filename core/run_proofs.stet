// How the checker's windows are related to the machine's bytes, after the first `calls` calls of a
// run.

part of proved

spec fn fences(run: [Call], calls: Int) -> Int {
  require 0 <= calls <= run.size
  claim 0 <= result <= calls

  if calls == 0 {
    0
  } else {
    fences(run, calls - 1) + if run[calls - 1] is :fence { 1 } else { 0 }
  }
}

// The window that a checker should have for an address.
spec fn window_after(machine: Machine, run: [Call], calls: Int, address: Int) -> Window {
  require 0 <= calls <= run.size <= 1 << 56

  if calls == 0 { return untouched }
  (call, was) = (run[calls - 1], window_after(machine, run, calls - 1, address))
  if machine.stores(call, address) {
    was.after_store(fences(run, calls - 1))
  } else if machine.flushes(call, address) {
    was.after_flush(fences(run, calls - 1))
  } else {
    was
  }
}

spec fn has_followed(checker: Checker, machine: Machine, run: [Call], calls: Int) -> Bool {
  0 <= calls <= run.size <= 1 << 56
    and checker.size() == machine.size
    and checker.line_size == machine.line_size
    and checker.now == fences(run, calls)
    and every address in 0..machine.size {
      checker.window_at(address) == window_after(machine, run, calls, address)
    }
}

proof fn window_closes_when_saved(machine: Machine, run: [Call], calls: Int, address: Int) {
  require 0 <= calls <= run.size <= 1 << 56

  spec window = window_after(machine, run, calls, address)
  spec byte = machine.byte(run, calls, address)
  claim window.needs_flush() == (byte.flushed != byte.latest)
  claim window.needs_flush() or window.closes <= fences(run, calls) + 1
  claim (window.closes <= fences(run, calls)) == byte.is_durable()

  if calls > 0 { window_closes_when_saved(machine, run, calls - 1, address) }
}
