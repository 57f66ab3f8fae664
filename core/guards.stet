// The guards that are standing, and how to find those that a store touches.

import ./span { Bounds, Span }
import ./span_index { SpanIndex, Tile, tiles_cover }

// What's needed to drop a guard. A run's guards are numbered from 0, in order of declaration.
pub data Guard { number: Size, data: Span, flag: Span }

pub type FlagState =
  // It hasn't been cleared since its last set.
  | set
  // It has, and may be set until all of its bytes are durable. A fence can't afford to look for the
  // flags that it settles, so they stay in this state until a store next touches their guard.
  | clearing
  // It has been durable since it was cleared.
  | clear

// What's known of a standing guard.
pub data Watch { data: Bounds, flag: Bounds, state: FlagState }

pub spec fn Watch.is_touched_by(self, bytes: Bounds) -> Bool {
  @data.overlaps(bytes) or @flag.overlaps(bytes)
}

// A clear of only part of the flag sets it, like any other store.
pub fn Watch.is_set_by(self, bytes: Bounds, is_clear: Bool) -> Bool {
  @flag.overlaps(bytes) and not (is_clear and bytes.start <= @flag.start and @flag.end <= bytes.end)
}

pub type Guards {
  pub readonly declared: Size = 0,
  standing: Map<Int, Watch> = Map(),
  index: SpanIndex = SpanIndex(),
}
  // No number is used twice.
  claim every number, _ in @standing { 0 <= number < @declared }

  // The index has the spans of the standing guards, and nothing else.
  claim every tile: Tile {
    @index.has(tile)
      == (@standing.get(tile.owner) is some(watch)
        and (tile.is_of(watch.data) or tile.is_of(watch.flag)))
  }

// This is none unless the guard is standing.
pub spec fn Guards.watch(self, number: Int) -> Watch? { @standing.get(number) }

pub spec fn Guards.has(self, guard: Guard) -> Bool {
  @watch(guard.number) is some(watch) and watch.guard(guard.number) == guard
}

pub fn Guards.new() -> Guards {
  claim result.declared == 0 and every number: Int { result.watch(number) is none }

  Guards {}
}

pub fn Guards.is_empty(self) -> Bool { @standing.is_empty() }

pub fn Guards.get(self, number: Int) -> Watch {
  proved require @watch(number) is not none

  @standing.get(number) else panic("only standing guards are indexed")
}

// Lists the numbers of the guards whose data or flag has any of these bytes, in increasing order.
pub fn Guards.touched_by(self, bytes: Bounds) -> List<Int> {
  claim every j in 0..result.size {
    every i in 0..j { result[i] < result[j] }
  }

  claim every number: Int {
    result.has(number) == (@watch(number) is some(watch) and watch.is_touched_by(bytes))
  }

  prove every number: Int {
    @index.is_touched(number, bytes)
      == (@watch(number) is some(watch) and watch.is_touched_by(bytes))
  } by {
    if @watch(number) is some(watch) {
      tiles_cover(watch.data, number, bytes)
      tiles_cover(watch.flag, number, bytes)
    }
  }

  @index.owners_touching(bytes)
}

pub fn Guards.set_state(edit self, number: Int, state: FlagState) {
  proved require @watch(number) is not none
  claim @declared == old @declared
  claim (old self).watch(number) is some(was) and @watch(number) == Watch { ..was, state }
  claim every other: Int { other == number or @watch(other) == (old self).watch(other) }

  @standing[number] = Watch { ..@get(number), state }
}

pub fn Guards.add(edit self, watch: Watch) -> Guard {
  claim result.number == old @declared and @declared == old @declared + 1
  claim @has(result) and @watch(result.number) == watch
  claim every other: Int {
    other == result.number or @watch(other) == (old self).watch(other)
  }

  number = take_number(edit @declared)
  @standing[number] = watch
  @index.add(watch.data, number)
  @index.add(watch.flag, number)
  watch.guard(number)
}

// Returns false if the guard isn't standing. Its spans are compared too, since one from another run
// may have the number of one that is.
pub fn Guards.remove(edit self, guard: Guard) -> Bool {
  claim result == (old self).has(guard) and @declared == old @declared
  claim if result { @watch(guard.number) is none } else { identical(self, old self) }
  claim every other: Int {
    other == guard.number or @watch(other) == (old self).watch(other)
  }

  watch = @standing.get(guard.number) else return false
  if watch.guard(guard.number) != guard { return false }
  @index.remove(watch.data, guard.number)
  @index.remove(watch.flag, guard.number)
  @standing.swap_remove(guard.number)
  true
}

// This panics after 2^56 declarations.
pub fn take_number(edit declared: Size) -> Size {
  declared += 1
  declared - 1
}

fn Watch.guard(self, number: Size) -> Guard {
  Guard { number, data: @data.span(), flag: @flag.span() }
}
