// The guards that are standing, and how to find those that may object to a store.
//
// Any number of guards may share a flag, so a write to it mustn't visit them all. Their states are
// kept as one history of the flag, and a commit is judged only by its *suspects*: the guards whose
// data hasn't been found durable since it was last written.

import ./flag_history { FlagHistory, FlagState }
import ./shadow { Shadow }
import ./span { Bounds, Span }
import ./span_index { SpanIndex, Tile, is_increasing, sort_distinct, tiles_cover }
import ./suspects { Suspects }
import ./window { Epoch }

// The handle that a user keeps in order to drop a guard. A run's guards are numbered from 0, in
// order of declaration.
pub data Guard { number: Size, data: Span, flag: Span }

// What's stored for a standing guard, which never changes. The rest is kept once for each flag.
data GuardRecord { data: Bounds, flag_id: Size, was_set: Bool }

// A standing guard at one moment, put together from its record and its flag. It's what a write is
// judged by and what the claims speak of, and it's never stored.
pub data GuardSnapshot { number: Size, data: Bounds, flag: Bounds, state: FlagState }

pub fn GuardSnapshot.handle(self) -> Guard {
  Guard { number: @number, data: @data.span(), flag: @flag.span() }
}

// A clear of only part of the flag sets it, like any other store.
fn sets_flag(flag: Bounds, bytes: Bounds, is_clear: Bool) -> Bool {
  flag.overlaps(bytes) and not (is_clear and bytes.start <= flag.start and flag.end <= bytes.end)
}

pub fn GuardSnapshot.is_set_by(self, bytes: Bounds, is_clear: Bool) -> Bool {
  sets_flag(@flag, bytes, is_clear)
}

// The guard once it has looked at its flag in this memory. That changes nothing that it reports.
pub spec fn GuardSnapshot.settled(self, memory: Shadow, now: Epoch) -> GuardSnapshot {
  if memory.are_durable_by_byte(@flag, now) {
    GuardSnapshot { ..self, state: @state.after(:found_durable) }
  } else {
    self
  }
}

// The guard after a write to this memory.
pub spec fn GuardSnapshot.after(
  self,
  bytes: Bounds,
  is_clear: Bool,
  memory: Shadow,
  now: Epoch,
) -> GuardSnapshot {
  if @is_set_by(bytes, is_clear) {
    GuardSnapshot { ..self, state: :set }
  } else if @flag.overlaps(bytes) {
    GuardSnapshot { ..self, state: @settled(memory, now).state.after(:clear) }
  } else {
    self
  }
}

// What's shared by the standing guards that have just the same flag.
data Flag {
  bytes: Bounds,
  guard_count: Size = 0,
  history: FlagHistory = FlagHistory {},
  suspects: Suspects = Suspects(),
}

// A guard starts out as a suspect.
fn Flag.add_guard(edit self, number: Size) {
  @guard_count += 1
  @suspects.add(number)
}

pub type Guards {
  pub readonly declared: Size = 0,
  standing: Map<Int, GuardRecord> = Map(),
  flags: Map<Int, Flag> = Map(),
  flag_ids: Map<Bounds, Size> = Map(),
  data_index: SpanIndex = SpanIndex(),
  flag_index: SpanIndex = SpanIndex(),
}
  // No number is used twice.
  claim every number, guard in @standing { 0 <= number < @declared and @flags.has(guard.flag_id) }
  claim every id, flag in @flags { 0 <= id < @declared and flag.history.is_within(@declared) }
  claim every bytes, id in @flag_ids { @flags.get(id) is some(flag) and flag.bytes == bytes }

  // A flag is kept just as long as it has a guard.
  claim every id, flag in @flags {
    0 < flag.guard_count == @standing.count((_, guard) => guard.flag_id == id)
  }

  claim every id, flag in @flags {
    every number: Int {
      if flag.suspects.has(number) { @standing.get(number) is some(guard) and guard.flag_id == id }
    }
  }

  // The indexes have the spans of the standing guards, and nothing else.
  claim every tile: Tile {
    @data_index.has(tile) == (@standing.get(tile.owner) is some(guard) and tile.is_of(guard.data))
  }

  claim every tile: Tile {
    @flag_index.has(tile) == (@flags.get(tile.owner) is some(flag) and tile.is_of(flag.bytes))
  }

// This is none unless the guard is standing.
pub spec fn Guards.snapshot(self, number: Int) -> GuardSnapshot? {
  GuardRecord { data, flag_id, was_set } = try @standing.get(number)
  flag = try @flags.get(flag_id)
  GuardSnapshot { number, data, flag: flag.bytes, state: flag.history.state(number, was_set) }
}

pub spec fn Guards.is_suspect(self, number: Int) -> Bool {
  @standing.get(number) is some(guard)
    and @flags.get(guard.flag_id) is some(flag)
    and flag.suspects.has(number)
}

pub spec fn Guards.has(self, guard: Guard) -> Bool {
  @snapshot(guard.number) is some(snapshot) and snapshot.handle() == guard
}

pub spec fn Guards.are_inside(self, memory: Shadow) -> Bool {
  every number: Int {
    if @snapshot(number) is some(snapshot) { snapshot.flag.end <= memory.size }
  }
}

// Whether the guard is standing, and is this one but for being settled.
pub spec fn Guards.is_like(
  self,
  number: Int,
  snapshot: GuardSnapshot,
  memory: Shadow,
  now: Epoch,
) -> Bool {
  @snapshot(number) is some(was) and (snapshot == was or snapshot == was.settled(memory, now))
}

spec fn Guards.is_settled_from(self, before: Guards, memory: Shadow, now: Epoch) -> Bool {
  every number: Int {
    if @snapshot(number) is some(snapshot) {
      before.is_like(number, snapshot, memory, now)
    } else {
      before.snapshot(number) is none
    }
  }
}

pub spec fn Guards.has_data_in(self, number: Int, bytes: Bounds) -> Bool {
  @snapshot(number) is some(snapshot) and snapshot.data.overlaps(bytes)
}

pub spec fn Guards.judges_commit(self, number: Int, bytes: Bounds, is_clear: Bool) -> Bool {
  @is_suspect(number)
    and @snapshot(number) is some(snapshot)
    and snapshot.is_set_by(bytes, is_clear)
}

// Whether these are just the flags that have any of the bytes, each once.
spec fn Guards.are_flags_in(self, ids: [Int], bytes: Bounds) -> Bool {
  is_increasing(ids) and every id: Int {
    ids.has(id) == (@flags.get(id) is some(flag) and flag.bytes.overlaps(bytes))
  }
}

pub fn Guards.new() -> Guards {
  claim result.declared == 0 and every number: Int { result.snapshot(number) is none }

  Guards {}
}

pub fn Guards.is_empty(self) -> Bool { @standing.is_empty() }

fn Guards.get(self, number: Int) -> GuardSnapshot {
  proved require @snapshot(number) is not none
  claim @snapshot(number) == result

  GuardRecord { data, flag_id, was_set } = @standing[number]
  flag = @flags[flag_id]
  GuardSnapshot { number, data, flag: flag.bytes, state: flag.history.state(number, was_set) }
}

// Follows a write that's about to be made to this memory. It returns the write's *judges* as they
// were just before it, in order of declaration. Those are the guards whose data is written, and the
// suspects of the flags that are set.
pub fn Guards.write(
  edit self,
  bytes: Bounds,
  is_clear: Bool,
  memory: Shadow,
  now: Epoch,
) -> List<GuardSnapshot> {
  proved require memory.is_sound() and @are_inside(memory) and bytes.end <= memory.size
  claim @declared == old @declared
  claim every number: Int {
    if (old self).snapshot(number) is some(was) {
      @snapshot(number) == was.after(bytes, is_clear, memory, now)
        or @snapshot(number) == was.settled(memory, now).after(bytes, is_clear, memory, now)
    } else {
      @snapshot(number) is none
    }
  }

  claim every number: Int {
    @is_suspect(number) == ((old self).is_suspect(number) or (old self).has_data_in(number, bytes))
  }

  claim is_increasing(result.map(judge => Int(judge.number)))
  claim every judge in result { (old self).is_like(judge.number, judge, memory, now) }
  claim every number: Int {
    result.map(judge => Int(judge.number)).has(number)
      == ((old self).has_data_in(number, bytes)
        or (old self).judges_commit(number, bytes, is_clear))
  }

  var numbers = @write_data(bytes, memory, now)
  ids = @flags_in(bytes)
  @add_suspects(edit numbers, ids, bytes, is_clear)
  sort_distinct(edit numbers)
  judges = numbers.map(number => @get(number))
  prove judges.map(judge => Int(judge.number)) == numbers
  @write_flags(ids, bytes, is_clear, memory, now)
  judges
}

// Makes a suspect of each guard whose data has any of these bytes, and returns their numbers.
fn Guards.write_data(edit self, bytes: Bounds, memory: Shadow, now: Epoch) -> List<Int> {
  proved require memory.is_sound() and @are_inside(memory)
  claim @declared == old @declared and @is_settled_from(old self, memory, now)
  claim every number: Int { result.has(number) == (old self).has_data_in(number, bytes) }
  claim every number: Int {
    @is_suspect(number) == ((old self).is_suspect(number) or result.has(number))
  }

  prove every number: Int {
    @data_index.is_touched(number, bytes) == @has_data_in(number, bytes)
  } by {
    if @standing.get(number) is some(guard) { tiles_cover(guard.data, number, bytes) }
  }

  numbers = @data_index.owners_touching(bytes)
  for _i, number in numbers {
    invariant @declared == old @declared and @is_settled_from(old self, memory, now)
    invariant every other: Int {
      @is_suspect(other) == ((old self).is_suspect(other) or numbers[.._i].has(other))
    }

    @suspect(number, memory, now)
  }

  numbers
}

fn Guards.suspect(edit self, number: Int, memory: Shadow, now: Epoch) {
  proved require memory.is_sound()
    and @snapshot(number) is some(snapshot)
    and snapshot.flag.end <= memory.size
  claim @declared == old @declared and @is_settled_from(old self, memory, now)
  claim every other: Int {
    @is_suspect(other) == ((old self).is_suspect(other) or other == number)
  }

  guard = @standing[number]
  edit flag = @flags[guard.flag_id]
  flag.suspects.add(number)

  // This saves the next store to the data from reading the flag.
  if flag.history.state(number, guard.was_set) == :clearing
      and memory.are_durable(flag.bytes, now) {
    flag.history.record(:found_durable, @declared)
  }
}

fn Guards.flags_in(self, bytes: Bounds) -> List<Int> {
  claim @are_flags_in(result, bytes)

  prove every id: Int {
    @flag_index.is_touched(id, bytes)
      == (@flags.get(id) is some(flag) and flag.bytes.overlaps(bytes))
  } by {
    if @flags.get(id) is some(flag) { tiles_cover(flag.bytes, id, bytes) }
  }

  @flag_index.owners_touching(bytes)
}

// Adds the suspects of each of these flags that the write sets.
fn Guards.add_suspects(self, edit numbers: List<Int>, ids: [Int], bytes: Bounds, is_clear: Bool) {
  proved require @are_flags_in(ids, bytes)
  claim every number: Int {
    numbers.has(number) == ((old numbers).has(number) or @judges_commit(number, bytes, is_clear))
  }

  for _i, id in ids {
    invariant every number: Int {
      is_done = @standing.get(number) is some(guard) and ids[.._i].has(guard.flag_id)
      numbers.has(number)
        == ((old numbers).has(number) or (is_done and @judges_commit(number, bytes, is_clear)))
    }

    flag = @flags[id]
    if sets_flag(flag.bytes, bytes, is_clear) { flag.suspects.add_to(edit numbers) }
  }
}

fn Guards.write_flags(
  edit self,
  ids: [Int],
  bytes: Bounds,
  is_clear: Bool,
  memory: Shadow,
  now: Epoch,
) {
  proved require memory.is_sound() and bytes.end <= memory.size and @are_flags_in(ids, bytes)
  claim @declared == old @declared
  claim every number: Int { @is_suspect(number) == (old self).is_suspect(number) }
  claim every number: Int {
    @snapshot(number)
      == (old self).snapshot(number).map(was => was.after(bytes, is_clear, memory, now))
  }

  for _i, id in ids {
    invariant every other: Int { @flags.get(other)?.bytes == (old @flags).get(other)?.bytes }
    invariant every number: Int {
      is_done = @standing.get(number) is some(guard) and ids[.._i].has(guard.flag_id)
      @snapshot(number) == (old self).snapshot(number)
        .map(was => if is_done { was.after(bytes, is_clear, memory, now) } else { was })
    }

    prove not ids[.._i].has(id)
    @write_flag(id, bytes, is_clear, memory, now)
  }
}

fn Guards.write_flag(
  edit self,
  id: Int,
  bytes: Bounds,
  is_clear: Bool,
  memory: Shadow,
  now: Epoch,
) {
  proved require memory.is_sound() and bytes.end <= memory.size
  proved require @flags.get(id) is some(written) and written.bytes.overlaps(bytes)
  claim @declared == old @declared and identical(@standing, old @standing)
  claim every other: Int { @flags.get(other)?.bytes == (old @flags).get(other)?.bytes }
  claim every number: Int { @is_suspect(number) == (old self).is_suspect(number) }
  claim every number: Int {
    is_own = @standing.get(number) is some(guard) and guard.flag_id == id
    @snapshot(number) == (old self).snapshot(number)
      .map(was => if is_own { was.after(bytes, is_clear, memory, now) } else { was })
  }

  edit flag = @flags[id]
  if sets_flag(flag.bytes, bytes, is_clear) {
    flag.history.record(:set, @declared)
  } else {
    if memory.are_durable(flag.bytes, now) { flag.history.record(:found_durable, @declared) }
    flag.history.record(:clear, @declared)
  }
}

// Records that a guard's data has been found durable.
pub fn Guards.acquit(edit self, number: Int) {
  proved require @snapshot(number) is not none
  claim @declared == old @declared
  claim not @is_suspect(number)
  claim every other: Int { @snapshot(other) == (old self).snapshot(other) }
  claim every other: Int {
    other == number or @is_suspect(other) == (old self).is_suspect(other)
  }

  @flags[@standing[number].flag_id].suspects.remove(number)
}

// Declares a guard. One that's declared clear has yet to find that its clear is durable.
pub fn Guards.add(edit self, data: Bounds, flag: Bounds, is_set: Bool) -> GuardSnapshot {
  claim result.number == old @declared and @declared == old @declared + 1
  claim result.data == data
    and result.flag == flag
    and result.state == if is_set { FlagState.set } else { FlagState.clearing }
  claim @has(result.handle()) and @snapshot(result.number) == result
  claim every other: Int {
    other == result.number or @snapshot(other) == (old self).snapshot(other)
  }

  claim every other: Int {
    @is_suspect(other) == ((old self).is_suspect(other) or other == result.number)
  }

  number = take_number(edit @declared)

  // A new flag needs an id that no other has, and this number will do.
  flag_id = @flag_ids.get_or_insert(flag, number)
  is_new_flag = flag_id == number
  @standing[number] = GuardRecord { data, flag_id, was_set: is_set }
  @data_index.add(data, number)
  if is_new_flag {
    var added = Flag { bytes: flag }
    added.add_guard(number)
    @flags[flag_id] = added
    @flag_index.add(flag, flag_id)
  } else {
    @flags[flag_id].add_guard(number)
  }

  GuardSnapshot { number, data, flag, state: if is_set { :set } else { :clearing } }
}

// Returns false if the guard isn't standing. Its spans are compared too, since one from another run
// may have the number of one that is.
pub fn Guards.remove(edit self, guard: Guard) -> Bool {
  claim result == (old self).has(guard) and @declared == old @declared
  claim if result { @snapshot(guard.number) is none } else { identical(self, old self) }
  claim every other: Int {
    other == guard.number or @snapshot(other) == (old self).snapshot(other)
  }

  claim every other: Int {
    other == guard.number or @is_suspect(other) == (old self).is_suspect(other)
  }

  id = @standing.get(guard.number)?.flag_id else return false
  snapshot = @get(guard.number)
  if snapshot.handle() != guard { return false }
  @data_index.remove(snapshot.data, guard.number)
  @standing.swap_remove(guard.number)
  edit flag = @flags[id]
  flag.guard_count -= 1
  flag.suspects.remove(guard.number)
  if flag.guard_count == 0 {
    // No standing guard is left without its flag.
    prove @standing.count((_, other) => other.flag_id == id) == 0
    prove every _, other in @standing { other.flag_id != id }

    @flag_index.remove(snapshot.flag, id)
    @flag_ids.swap_remove(snapshot.flag)
    @flags.swap_remove(id)
  }

  true
}

// This panics after 2^56 declarations. It stands alone, and is `pub`, so that `Checker.guard` can
// name just this count as an exception to its claim that it never panics.
pub fn take_number(edit declared: Size) -> Size {
  declared += 1
  declared - 1
}
