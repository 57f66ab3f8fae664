// The guards that are standing, and how to find those that a store touches.

import ./span { Bounds, Span }
import ./span_index { SpanIndex }

// What's needed to drop a guard. A run's guards are numbered from 0, in order of declaration.
pub data Guard { number: Size, data: Span, flag: Span }

// What's known of a standing guard.
pub data Watch { data: Bounds, flag: Bounds }

pub type Guards {
  declared: Size = 0,
  standing: Map<Int, Watch> = Map(),
  index: SpanIndex = SpanIndex(),
}

pub fn Guards.new() -> Guards { Guards {} }

pub fn Guards.is_empty(self) -> Bool { @standing.is_empty() }

pub fn Guards.get(self, number: Int) -> Watch {
  @standing.get(number) else panic("only standing guards are indexed")
}

// Lists the numbers of the guards whose data or flag has any of these bytes, in increasing order.
pub fn Guards.touched_by(self, bytes: Bounds) -> List<Int> { @index.owners_touching(bytes) }

pub fn Guards.add(edit self, watch: Watch) -> Guard {
  number = @declared
  @declared += 1
  @standing[number] = watch
  @index.add(watch.data, number)
  @index.add(watch.flag, number)
  watch.guard(number)
}

// Returns false if the guard isn't standing. Its spans are compared too, since one from another run
// may have the number of one that is.
pub fn Guards.remove(edit self, guard: Guard) -> Bool {
  watch = @standing.get(guard.number) else return false
  if watch.guard(guard.number) != guard { return false }
  @index.remove(watch.data, guard.number)
  @index.remove(watch.flag, guard.number)
  @standing.swap_remove(guard.number)
  true
}

fn Watch.guard(self, number: Size) -> Guard {
  Guard { number, data: @data.span(), flag: @flag.span() }
}
