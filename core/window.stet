// The machine's rules, for one byte.
//
// Time is counted in epochs: the epoch is the number of fences so far. Only a fence orders
// write-backs, so a finer clock would decide nothing more, and would keep ranges from merging.

import ./finding { Problem }

pub type Epoch = Size

// Later than every epoch. It's a number and not a `none` so that a window is two words, and each
// rule is one comparison.
pub const not_yet = 1 << 60

pub type Bound = Int where 0 <= it <= not_yet

// When a byte's new contents might reach persistent memory: no sooner than in epoch `opens`, and
// certainly before epoch `closes` begins.
pub data Window { opens: Bound, closes: Bound }

// A byte that was never stored to has always been durable, and has nothing to write back.
pub const untouched = Window { opens: not_yet, closes: 0 }

pub fn Window.is_durable(self, now: Epoch) -> Bool { @closes <= now }

pub fn Window.needs_flush(self) -> Bool { @closes == not_yet }

// A store cancels any flush. If it overwrites a store that wasn't durable, the window stays open
// from that one, which may have been written back already.
pub fn Window.after_store(self, now: Epoch) -> Window {
  Window { opens: if @is_durable(now) { now } else { @opens }, closes: not_yet }
}

// A flush takes effect at the next fence. Recording that here leaves a fence nothing to do but
// start the next epoch.
pub fn Window.after_flush(self, now: Epoch) -> Window {
  if @needs_flush() { Window { opens: @opens, closes: now + 1 } } else { self }
}

// Says why the byte wasn't certain to be durable when epoch `deadline` began, or returns none if it
// was. A flag that's stored in some epoch may be written back at once, so that's its data's
// deadline.
pub fn Window.problem(self, deadline: Epoch, now: Epoch) -> Problem? {
  if @is_durable(deadline) { return none }
  if @needs_flush() {
    :missing_flush
  } else if @is_durable(now) {
    :late_flush
  } else {
    :missing_fence
  }
}
