// The machine's write-back timings, which a checker isn't told of. These laws say what it means for
// a user when `Machine.can_reorder` is false or true.

import ./machine as model { Call, Machine }

// A timing says which store to a byte is in memory after each number of calls. A write-back of its
// latest store may come after any call, and a fence forces one of what had been flushed.
pub spec fn is_timing(machine: Machine, run: [Call], address: Int, held: [Int]) -> Bool {
  held.size == run.size + 1 and held[0] == 0 and every calls in 1..held.size {
    byte = machine.byte(run, calls, address)
    held[calls] == byte.latest or held[calls] == max(held[calls - 1], byte.saved)
  }
}

// If the bytes can't be reordered, then in every timing, memory has the data's last store at each
// moment when it has the flag's commit or a later store to it. It even had it one call earlier, so
// the order of write-backs inside a fence doesn't matter.
pub proof fn no_timing_loses_the_data(
  machine: Machine,
  run: [Call],
  data: Int,
  flag: Int,
  data_held: [Int],
  flag_held: [Int],
) {
  spec latest = machine.byte(run, run.size, data).latest
  spec commit = machine.byte(run, run.size, flag).commit

  require not machine.can_reorder(run, run.size, data, flag)
  require is_timing(machine, run, data, data_held), is_timing(machine, run, flag, flag_held)

  claim every calls in 1..run.size + 1 {
    if 0 < commit <= flag_held[calls] {
      data_held[calls - 1] == latest and data_held[calls] == latest
    }
  }

  commit_is_a_store(machine, run, run.size, flag)
  prove every calls in 1..run.size + 1 {
    if 0 < commit <= flag_held[calls] {
      data_held[calls - 1] == latest and data_held[calls] == latest
    }
  } by {
    timing_is_bounded(machine, run, flag, flag_held, calls)
    stores_only_advance(machine, run, data, commit - 1, calls - 1)
    stores_only_advance(machine, run, data, calls, run.size)
  }
}

// If they can, there's a timing in which a power cut keeps the commit and not the data's last
// store: the flag is written back at once, and the data only when a fence forces it.
pub proof fn some_timing_loses_the_data(machine: Machine, run: [Call], data: Int, flag: Int) {
  spec commit = machine.byte(run, run.size, flag).commit
  spec data_held = range_list(0, run.size + 1)
    .map(calls => machine.byte(run, calls.clamp(0, run.size), data).saved)
  spec flag_held = range_list(0, run.size + 1)
    .map(calls => machine.byte(run, calls.clamp(0, run.size), flag).latest)

  require machine.can_reorder(run, run.size, data, flag)

  claim is_timing(machine, run, data, data_held) and is_timing(machine, run, flag, flag_held)
  claim flag_held[commit] == commit and data_held[commit] < machine.byte(run, run.size, data).latest

  commit_is_a_store(machine, run, run.size, flag)
}

proof fn commit_is_a_store(machine: Machine, run: [Call], calls: Int, address: Int) {
  require 0 <= calls <= run.size

  spec commit = machine.byte(run, calls, address).commit
  claim commit == 0 or machine.stores(run[commit - 1], address)
}

proof fn stores_only_advance(
  machine: Machine,
  run: [Call],
  address: Int,
  earlier: Int,
  later: Int,
) {
  require 0 <= earlier <= later <= run.size
  claim machine.byte(run, earlier, address).saved <= machine.byte(run, later, address).saved
  claim machine.byte(run, earlier, address).latest <= machine.byte(run, later, address).latest
}

proof fn timing_is_bounded(machine: Machine, run: [Call], address: Int, held: [Int], calls: Int) {
  require is_timing(machine, run, address, held), 0 <= calls <= run.size
  claim machine.byte(run, calls, address).saved
    <= held[calls]
    <= machine.byte(run, calls, address).latest

  if calls > 0 { timing_is_bounded(machine, run, address, held, calls - 1) }
}
