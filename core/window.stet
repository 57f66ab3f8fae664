// The machine's rules, for one byte.
//
// Time is counted in epochs: the epoch is the number of fences so far. Only a fence orders
// write-backs, so a finer clock would decide nothing more, and would keep ranges from merging.

import ./finding { Problem }

pub type Epoch = Size

// Later than every epoch. It's a number and not a `none` so that a window is two words, and each
// rule is one comparison.
pub const not_yet = 1 << 60

pub type Bound = Int where 0 <= it <= not_yet

// When a byte's new contents might reach persistent memory: no sooner than in epoch `opens`, and
// certainly before epoch `closes` begins.
pub data Window { opens: Bound, closes: Bound }

// A byte that was never stored to has always been durable, and has nothing to write back.
pub const untouched = Window { opens: not_yet, closes: 0 }

pub fn Window.is_durable(self, now: Epoch) -> Bool { @closes <= now }

pub fn Window.needs_flush(self) -> Bool { @closes == not_yet }

// A store cancels any flush. If it overwrites a store that wasn't durable, the window stays open
// from that one, which may have been written back already.
pub fn Window.after_store(self, now: Epoch) -> Window {
  Window { opens: if @is_durable(now) { now } else { @opens }, closes: not_yet }
}

// A flush takes effect at the next fence. Recording that here leaves a fence nothing to do but
// start the next epoch.
pub fn Window.after_flush(self, now: Epoch) -> Window {
  if @needs_flush() { Window { opens: @opens, closes: now + 1 } } else { self }
}

// Says why the byte wasn't certain to be durable when epoch `deadline` began, or returns none if it
// was. A flag that's stored in some epoch may be written back at once, so that's its data's
// deadline.
pub fn Window.problem(self, deadline: Epoch, now: Epoch) -> Problem? {
  if @is_durable(deadline) { return none }
  if @needs_flush() {
    :missing_flush
  } else if @is_durable(now) {
    :late_flush
  } else {
    :missing_fence
  }
}

// All the windows that close from `earliest` to `latest`, with both included.
pub data Band { earliest: Int, latest: Int }

pub const no_window = Band { earliest: not_yet, latest: 0 }
pub const needing_flush = Band { earliest: not_yet, latest: not_yet }

// These have been flushed since their last store, or were never stored to.
pub const needing_no_flush = Band { earliest: 0, latest: not_yet - 1 }

pub fn Band.holds(self, window: Window) -> Bool { @earliest <= window.closes <= @latest }

pub fn Band.covers(self, other: Band) -> Bool {
  @earliest <= other.earliest and other.latest <= @latest
}

pub fn Band.joined(self, other: Band) -> Band {
  Band { earliest: min(@earliest, other.earliest), latest: max(@latest, other.latest) }
}

// The windows that have the same problem as this one, or that have none if it has none.
pub fn Window.alike(self, deadline: Epoch, now: Epoch) -> Band {
  claim every other: Window {
    result.holds(other) == (other.problem(deadline, now) == @problem(deadline, now))
  }

  if @is_durable(deadline) { return Band { earliest: 0, latest: deadline } }
  if @needs_flush() {
    needing_flush
  } else if @is_durable(now) {
    Band { earliest: deadline + 1, latest: now }
  } else {
    Band { earliest: max(deadline, now) + 1, latest: not_yet - 1 }
  }
}
