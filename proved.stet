// Laws about whole runs of a real checker, in terms of the machine in core/machine.stet. A run is
// any list of calls. Users can't import this file.

part core/run_proofs

import ./core/machine as model { Call, Machine }
import ./core/window { Epoch, Window, untouched }
import ./persistorder { Checker, Misuse, Span }

// Bytes are durable exactly when each one's last store was followed by a flush of its line, and
// that by a fence.
pub fn is_durable_after(machine: Machine, run: [Call], bytes: Span) -> Bool fails Misuse {
  claim succeeds == machine.has(bytes)
  claim if succeeds {
    result
      == every address in bytes.at..bytes.end() { machine.was_flushed_and_fenced(run, address) }
  }

  checker = replay(machine, run)
  prove every address in 0..machine.size {
    checker.window_at(address).is_durable(checker.now)
      == machine.was_flushed_and_fenced(run, address)
  } by {
    window_closes_when_saved(machine, run, run.size, address)
    model.durable_means_flushed_and_fenced(machine, run, address)
  }

  checker.is_durable(bytes)
}

// Makes the calls on a new checker, and carries on past those that it refuses.
fn replay(machine: Machine, run: [Call]) -> Checker fails Misuse {
  claim succeeds and has_followed(result, machine, run, run.size)

  var checker = Checker(machine.size, machine.line_size)
  for at in 0..run.size {
    invariant has_followed(checker, machine, run, at)

    make_call(edit checker, machine, run, at) catch _ {}
  }

  checker
}

fn make_call(edit checker: Checker, _machine: Machine, run: [Call], at: Size) fails Misuse {
  proved require at < run.size and has_followed(checker, _machine, run, at)
  claim has_followed(checker, _machine, run, at + 1)

  match run[at] {
    :store(bytes) => checker.store(bytes)
    :flush(bytes) => checker.flush(bytes)
    :fence => checker.fence()
    :check_durable(bytes) => checker.check_durable(bytes)
    :check_order(data, flag) => checker.check_order(data, flag)
    :mark(text) => checker.mark(text)
  }
}

// What can happen to a byte of data and a byte of its flag. The machine chooses the write-backs,
// and the checker isn't told of them.
pub type Byte = data | flag
pub type Event = store(Byte) | flush(Byte) | write_back(Byte) | fence

// One byte of the machine. Its stores are numbered from 1, and each field holds such a number.
data Cell { cached: Size = 0, flushed: Size = 0, saved: Size = 0 }

pub data Outcome { passes: Bool, flag_came_first: Bool }

// If an ordering passes, then whenever the write-backs happened, memory had the data's last store
// before it had the flag's.
pub fn outcome_of(run: [Event]) -> Outcome {
  claim not (result.passes and result.flag_came_first)

  var data_window = untouched, flag_window = untouched, now: Epoch = 0
  var data = Cell {}, flag = Cell {}

  // Which of the data's stores memory held when the flag's last store reached it.
  var data_at_commit: Size? = none
  for event in run {
    invariant data.saved <= data.cached and data.flushed <= data.cached
    invariant data_window.needs_flush()
      or (data.flushed == data.cached and data_window.closes <= now + 1)
    invariant if data_window.is_durable(now) { data.saved == data.cached }
    invariant if flag.cached > 0 { flag_window.opens <= now } else { flag_window == untouched }

    // Once the flag is in memory, either the data was there first or the windows overlap for good.
    invariant if data_at_commit is some(held) {
      flag.cached > 0 and (data_window.closes > flag_window.opens or held == data.cached)
    }

    match event {
      :store(:data) => {
        data_window = data_window.after_store(now)
        data.cached += 1
      }
      :store(:flag) => {
        flag_window = flag_window.after_store(now)
        flag.cached += 1
        data_at_commit = none
      }
      :flush(:data) => {
        data_window = data_window.after_flush(now)
        data.flushed = data.cached
      }
      :flush(:flag) => {
        flag_window = flag_window.after_flush(now)
        flag.flushed = flag.cached
      }
      :write_back(:data) => data.saved = data.cached
      :write_back(:flag) => flag.saved = flag.cached
      :fence => {
        now += 1
        flag.saved = max(flag.saved, flag.flushed)
      }
    }

    // A fence may write back the flag before the data, so the data's turn comes after this.
    if data_at_commit is none and 0 < flag.cached == flag.saved { data_at_commit = data.saved }
    if event is :fence { data.saved = max(data.saved, data.flushed) }
  }

  Outcome {
    passes: flag.cached > 0 and data_window.problem(flag_window.opens, now) is none,
    flag_came_first: data_at_commit is some(held) and held != data.cached,
  }
}
