// The guards that are standing, and how to find those that may object to a store.
//
// Any number of guards may share a flag, so a write to it mustn't visit them all. Their states are
// kept as one history of the flag, and a commit is judged only by its *suspects*: the guards whose
// data hasn't been found durable since it was last written.

import ./flag_history { FlagHistory, FlagState }
import ./shadow { Shadow }
import ./span { Bounds, Span }
import ./span_index { SpanIndex, Tile, is_increasing, sort_distinct, tiles_cover }
import ./window { Epoch }

// What's needed to drop a guard. A run's guards are numbered from 0, in order of declaration.
pub data Guard { number: Size, data: Span, flag: Span }

// What's known of a standing guard.
pub data Watch { data: Bounds, flag: Bounds, state: FlagState }

// A clear of only part of the flag sets it, like any other store.
fn sets_flag(flag: Bounds, bytes: Bounds, is_clear: Bool) -> Bool {
  flag.overlaps(bytes) and not (is_clear and bytes.start <= flag.start and flag.end <= bytes.end)
}

pub fn Watch.is_set_by(self, bytes: Bounds, is_clear: Bool) -> Bool {
  sets_flag(@flag, bytes, is_clear)
}

// A guard that has to judge a write, as it was just before that.
pub data Judge { number: Int, watch: Watch }

data Declaration { data: Bounds, flag_id: Size, was_set: Bool }

// What's shared by the standing guards that have just the same flag. Its id is the number of the
// guard that was first declared on it.
data Flag {
  bytes: Bounds,
  guard_count: Size,
  history: FlagHistory = FlagHistory {},
  // The first guard is always a suspect and needn't be here, so an unshared flag's set stays empty.
  suspects: Set<Int> = Set(),
}

pub type Guards {
  pub readonly declared: Size = 0,
  standing: Map<Int, Declaration> = Map(),
  flags: Map<Int, Flag> = Map(),
  flag_ids: Map<Bounds, Size> = Map(),
  data_index: SpanIndex = SpanIndex(),
  flag_index: SpanIndex = SpanIndex(),
}
  // No number is used twice.
  claim every number, guard in @standing { 0 <= number < @declared and @flags.has(guard.flag_id) }
  claim every id, flag in @flags { 0 <= id < @declared and flag.history.is_within(@declared) }
  claim every bytes, id in @flag_ids { @flags.get(id) is some(flag) and flag.bytes == bytes }

  // A flag is kept just as long as it has a guard.
  claim every id, flag in @flags {
    0 < flag.guard_count == @standing.count((_, guard) => guard.flag_id == id)
  }

  claim every id, flag in @flags {
    every number in flag.suspects { @standing.get(number) is some(guard) and guard.flag_id == id }
  }

  // The indexes have the spans of the standing guards, and nothing else.
  claim every tile: Tile {
    @data_index.has(tile) == (@standing.get(tile.owner) is some(guard) and tile.is_of(guard.data))
  }

  claim every tile: Tile {
    @flag_index.has(tile) == (@flags.get(tile.owner) is some(flag) and tile.is_of(flag.bytes))
  }

// This is none unless the guard is standing.
pub spec fn Guards.watch(self, number: Int) -> Watch? {
  Declaration { data, flag_id, was_set } = try @standing.get(number)
  flag = @flags[flag_id]
  Watch { data, flag: flag.bytes, state: flag.history.state(number, was_set) }
}

pub spec fn Guards.is_suspect(self, number: Int) -> Bool {
  @standing.get(number) is some(guard)
    and (guard.flag_id == number or @flags[guard.flag_id].suspects.has(number))
}

pub spec fn Guards.has(self, guard: Guard) -> Bool {
  @watch(guard.number) is some(watch) and watch.guard(guard.number) == guard
}

pub fn Guards.new() -> Guards {
  claim result.declared == 0 and every number: Int { result.watch(number) is none }

  Guards {}
}

pub fn Guards.is_empty(self) -> Bool { @standing.is_empty() }

fn Guards.get(self, number: Int) -> Watch {
  proved require @watch(number) is not none
  claim @watch(number) == result

  Declaration { data, flag_id, was_set } = @standing[number]
  flag = @flags[flag_id]
  Watch { data, flag: flag.bytes, state: flag.history.state(number, was_set) }
}

// Follows a write that's about to be made to this memory. It returns the guards whose data is
// written and the suspects of the flags that are set, in order of declaration.
pub fn Guards.write(
  edit self,
  bytes: Bounds,
  is_clear: Bool,
  memory: Shadow,
  now: Epoch,
) -> List<Judge> {
  var numbers = @write_data(bytes, memory, now)
  ids = @flag_index.owners_touching(bytes)
  @add_suspects(edit numbers, ids, bytes, is_clear)
  sort_distinct(edit numbers)
  judges = numbers.map(number => Judge { number, watch: @get(number) })
  @write_flags(ids, bytes, is_clear, memory, now)
  judges
}

// Makes a suspect of each guard whose data has any of these bytes, and returns their numbers.
fn Guards.write_data(edit self, bytes: Bounds, memory: Shadow, now: Epoch) -> List<Int> {
  numbers = @data_index.owners_touching(bytes)
  for number in numbers {
    guard = @standing[number]
    edit flag = @flags[guard.flag_id]
    if number != guard.flag_id { flag.suspects.add(number) }

    // This saves the next store to the data from reading the flag.
    if flag.history.state(number, guard.was_set) == :clearing
        and memory.are_durable(flag.bytes, now) {
      flag.history.record(:found_durable, @declared)
    }
  }

  numbers
}

// Adds the suspects of each of these flags that the write sets.
fn Guards.add_suspects(self, edit numbers: List<Int>, ids: [Int], bytes: Bounds, is_clear: Bool) {
  for id in ids {
    flag = @flags[id]
    if sets_flag(flag.bytes, bytes, is_clear) {
      if @standing.has(id) { numbers.push(id) }
      for number in flag.suspects { numbers.push(number) }
    }
  }
}

fn Guards.write_flags(
  edit self,
  ids: [Int],
  bytes: Bounds,
  is_clear: Bool,
  memory: Shadow,
  now: Epoch,
) {
  for id in ids {
    edit flag = @flags[id]
    if sets_flag(flag.bytes, bytes, is_clear) {
      flag.history.record(:set, @declared)
    } else {
      if memory.are_durable(flag.bytes, now) { flag.history.record(:found_durable, @declared) }
      flag.history.record(:clear, @declared)
    }
  }
}

// Records that a guard's data has been found durable.
pub fn Guards.acquit(edit self, number: Int) {
  id = @standing[number].flag_id
  if id != number { @flags[id].suspects.swap_remove(number) }
}

// A guard starts out as a suspect.
pub fn Guards.add(edit self, watch: Watch) -> Guard {
  proved require watch.state != :clear
  claim result.number == old @declared and @declared == old @declared + 1
  claim @has(result) and @watch(result.number) == watch
  claim every other: Int {
    other == result.number or @watch(other) == (old self).watch(other)
  }

  number = take_number(edit @declared)
  flag_id = @flag_ids.get_or_insert(watch.flag, number)
  @standing[number] = Declaration { data: watch.data, flag_id, was_set: watch.state == :set }
  @data_index.add(watch.data, number)
  if flag_id == number {
    @flags[flag_id] = Flag { bytes: watch.flag, guard_count: 1 }
    @flag_index.add(watch.flag, flag_id)
  } else {
    edit flag = @flags[flag_id]
    flag.guard_count += 1
    flag.suspects.add(number)
  }

  watch.guard(number)
}

// Returns false if the guard isn't standing. Its spans are compared too, since one from another run
// may have the number of one that is.
pub fn Guards.remove(edit self, guard: Guard) -> Bool {
  claim result == (old self).has(guard) and @declared == old @declared
  claim if result { @watch(guard.number) is none } else { identical(self, old self) }
  claim every other: Int {
    other == guard.number or @watch(other) == (old self).watch(other)
  }

  id = @standing.get(guard.number)?.flag_id else return false
  watch = @get(guard.number)
  if watch.guard(guard.number) != guard { return false }
  @data_index.remove(watch.data, guard.number)
  @standing.swap_remove(guard.number)
  edit flag = @flags[id]
  flag.guard_count -= 1
  flag.suspects.swap_remove(guard.number)
  if flag.guard_count == 0 {
    @flag_index.remove(watch.flag, id)
    @flag_ids.swap_remove(watch.flag)
    @flags.swap_remove(id)
  }

  true
}

// This panics after 2^56 declarations.
pub fn take_number(edit declared: Size) -> Size {
  declared += 1
  declared - 1
}

fn Watch.guard(self, number: Size) -> Guard {
  Guard { number, data: @data.span(), flag: @flag.span() }
}
