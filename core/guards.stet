// The guards that are standing, and how to find those that a store touches.

import ./span { Bounds, Span }
import ./span_index { SpanIndex }

// What's needed to drop a guard. A run's guards are numbered from 0, in order of declaration.
pub data Guard { number: Size, data: Span, flag: Span }

pub type FlagState =
  // It hasn't been cleared since its last set.
  | set
  // It has, and may be set until all of its bytes are durable. A fence can't afford to look for the
  // flags that it settles, so they stay in this state until a store next touches their guard.
  | clearing
  // It has been durable since it was cleared.
  | clear

// What's known of a standing guard.
pub data Watch { data: Bounds, flag: Bounds, state: FlagState }

// A clear of only part of the flag sets it, like any other store.
pub fn Watch.is_set_by(self, bytes: Bounds, is_clear: Bool) -> Bool {
  @flag.overlaps(bytes) and not (is_clear and bytes.start <= @flag.start and @flag.end <= bytes.end)
}

pub type Guards {
  declared: Size = 0,
  standing: Map<Int, Watch> = Map(),
  index: SpanIndex = SpanIndex(),
}

pub fn Guards.new() -> Guards { Guards {} }

pub fn Guards.is_empty(self) -> Bool { @standing.is_empty() }

pub fn Guards.get(self, number: Int) -> Watch {
  @standing.get(number) else panic("only standing guards are indexed")
}

// Lists the numbers of the guards whose data or flag has any of these bytes, in increasing order.
pub fn Guards.touched_by(self, bytes: Bounds) -> List<Int> { @index.owners_touching(bytes) }

pub fn Guards.set_state(edit self, number: Int, state: FlagState) {
  @standing[number] = Watch { ..@get(number), state }
}

pub fn Guards.add(edit self, watch: Watch) -> Guard {
  number = @declared
  @declared += 1
  @standing[number] = watch
  @index.add(watch.data, number)
  @index.add(watch.flag, number)
  watch.guard(number)
}

// Returns false if the guard isn't standing. Its spans are compared too, since one from another run
// may have the number of one that is.
pub fn Guards.remove(edit self, guard: Guard) -> Bool {
  watch = @standing.get(guard.number) else return false
  if watch.guard(guard.number) != guard { return false }
  @index.remove(watch.data, guard.number)
  @index.remove(watch.flag, guard.number)
  @standing.swap_remove(guard.number)
  true
}

fn Watch.guard(self, number: Size) -> Guard {
  Guard { number, data: @data.span(), flag: @flag.span() }
}
