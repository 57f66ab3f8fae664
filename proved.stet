// Laws about whole runs, for the rules in core/window.stet. Users can't import this file.

import ./core/window { Epoch, Window, untouched }

// What can happen to one byte: it's stored to, its line is flushed, or there's a fence.
pub type Operation = store | flush | fence

// A byte is durable exactly when its last store was followed by a flush, and that by a fence.
pub fn is_durable_after(run: [Operation]) -> Bool {
  claim result == every stored in 0..run.size {
    if run[stored] == :store {
      any flushed in stored + 1..run.size {
        run[flushed] == :flush and any fenced in flushed + 1..run.size { run[fenced] == :fence }
      }
    }
  }

  var window = untouched, now: Epoch = 0

  // The positions of the last store, the first flush after it and the first fence after that,
  // or -1.
  spec var last_store = -1
  spec var first_flush = -1
  spec var first_fence = -1
  for at, operation in run {
    invariant every i in last_store + 1..at { run[i] != :store }
    invariant if last_store < 0 { window == untouched } else { run[last_store] == :store }
    invariant if last_store >= 0 and first_flush < 0 {
      window.needs_flush()
        and first_fence < 0
        and every i in last_store + 1..at { run[i] != :flush }
    }

    invariant if first_flush >= 0 {
      0 <= last_store < first_flush
        and run[first_flush] == :flush
        and every i in last_store + 1..first_flush { run[i] != :flush }
    }

    // While a flush waits for its fence, the window is due to close with this epoch.
    invariant if first_flush >= 0 and first_fence < 0 {
      window.closes == now + 1 and every i in first_flush + 1..at { run[i] != :fence }
    }

    invariant if first_fence >= 0 {
      0 <= first_flush < first_fence and run[first_fence] == :fence and window.closes <= now
    }

    match operation {
      :store => {
        window = window.after_store(now)
        spec last_store = at
        spec first_flush = -1
        spec first_fence = -1
      }
      :flush => {
        window = window.after_flush(now)
        spec first_flush = if last_store >= 0 and first_flush < 0 { at } else { first_flush }
      }
      :fence => {
        now += 1
        spec first_fence = if first_flush >= 0 and first_fence < 0 { at } else { first_fence }
      }
    }
  }

  window.is_durable(now)
}

// What can happen to a byte of data and a byte of its flag. The machine chooses the write-backs,
// and the checker isn't told of them.
pub type Byte = data | flag
pub type Event = store(Byte) | flush(Byte) | write_back(Byte) | fence

// One byte of the machine. Its stores are numbered from 1, and each field holds such a number.
data Cell { cached: Size = 0, flushed: Size = 0, saved: Size = 0 }

pub data Outcome { passes: Bool, flag_came_first: Bool }

// If an ordering passes, then whenever the write-backs happened, memory had the data's last store
// before it had the flag's.
pub fn outcome_of(run: [Event]) -> Outcome {
  claim not (result.passes and result.flag_came_first)

  var data_window = untouched, flag_window = untouched, now: Epoch = 0
  var data = Cell {}, flag = Cell {}

  // Which of the data's stores memory held when the flag's last store reached it.
  var data_at_commit: Size? = none
  for event in run {
    invariant data.saved <= data.cached and data.flushed <= data.cached
    invariant data_window.needs_flush()
      or (data.flushed == data.cached and data_window.closes <= now + 1)
    invariant if data_window.is_durable(now) { data.saved == data.cached }
    invariant if flag.cached > 0 { flag_window.opens <= now } else { flag_window == untouched }

    // Once the flag is in memory, either the data was there first or the windows overlap for good.
    invariant if data_at_commit is some(held) {
      flag.cached > 0 and (data_window.closes > flag_window.opens or held == data.cached)
    }

    match event {
      :store(:data) => {
        data_window = data_window.after_store(now)
        data.cached += 1
      }
      :store(:flag) => {
        flag_window = flag_window.after_store(now)
        flag.cached += 1
        data_at_commit = none
      }
      :flush(:data) => {
        data_window = data_window.after_flush(now)
        data.flushed = data.cached
      }
      :flush(:flag) => {
        flag_window = flag_window.after_flush(now)
        flag.flushed = flag.cached
      }
      :write_back(:data) => data.saved = data.cached
      :write_back(:flag) => flag.saved = flag.cached
      :fence => {
        now += 1
        flag.saved = max(flag.saved, flag.flushed)
      }
    }

    // A fence may write back the flag before the data, so the data's turn comes after this.
    if data_at_commit is none and 0 < flag.cached == flag.saved { data_at_commit = data.saved }
    if event is :fence { data.saved = max(data.saved, data.flushed) }
  }

  Outcome {
    passes: flag.cached > 0 and data_window.problem(flag_window.opens, now) is none,
    flag_came_first: data_at_commit is some(held) and held != data.cached,
  }
}
