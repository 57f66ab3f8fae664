// The machine as SPEC.md describes it, for the laws in proved.stet. It follows the contents of one
// byte through a run, and knows nothing of windows, epochs or ranges.

import ./finding { Problem }
import ./guards { Guard }
import ./span { LineSize, Span, line_of, touches_line }

pub data Machine { size: Size, line_size: LineSize }

// Each call that can change a checker. A span may be any at all, even one that's refused.
pub type Call =
  | store(Span)
  | clear(Span)
  | flush(Span)
  | fence
  | check_durable(Span)
  | check_order(Span, Span)
  | guard(Span, Span, Bool)
  | drop_guard(Guard)
  | declare_scratch(Span)
  | mark(Text)

// A store is known by its place in the run, counting from 1. The first contents are 0.
pub spec data Byte {
  // The last store.
  latest: Int = 0,
  // The last store before the line was last flushed.
  flushed: Int = 0,
  // The last store that's certain to have reached memory. Any later one may have too.
  saved: Int = 0,
  // The first store since the byte was last durable. If the byte is a flag, this is its commit.
  commit: Int = 0,
}

pub spec fn Machine.has(self, bytes: Span) -> Bool { 0 <= bytes.at <= bytes.end() <= @size }

pub spec fn Machine.stores(self, call: Call, address: Int) -> Bool {
  call is :store(bytes) | :clear(bytes) and @has(bytes) and bytes.holds(address)
}

pub spec fn Machine.flushes(self, call: Call, address: Int) -> Bool {
  call is :flush(bytes) and @has(bytes) and touches_line(bytes.at, bytes.end(), address, @line_size)
}

// The byte at an address, after the first `calls` calls of a run.
pub spec fn Machine.byte(self, run: [Call], calls: Int, address: Int) -> Byte {
  require 0 <= calls <= run.size
  claim 0 <= result.saved <= result.flushed <= result.latest <= calls
  claim 0 <= result.commit <= result.latest and (result.commit == 0) == (result.latest == 0)

  if calls == 0 { return Byte {} }
  (call, was) = (run[calls - 1], @byte(run, calls - 1, address))
  if @stores(call, address) {
    Byte { ..was, latest: calls, commit: if was.is_durable() { calls } else { was.commit } }
  } else if @flushes(call, address) {
    Byte { ..was, flushed: was.latest }
  } else if call is :fence {
    Byte { ..was, saved: was.flushed }
  } else {
    was
  }
}

pub spec fn Byte.is_durable(self) -> Bool { @saved == @latest }

// What the byte still needs in order to be durable.
pub spec fn Byte.lack(self) -> Problem? {
  if @flushed != @latest {
    :missing_flush
  } else if @saved != @latest {
    :missing_fence
  } else {
    none
  }
}

// SPEC.md's own words: each store to the byte has a later flush of its line, and then a fence.
pub spec fn Machine.was_flushed_and_fenced(self, run: [Call], address: Int) -> Bool {
  every stored in 0..run.size {
    if @stores(run[stored], address) {
      any flushed in stored + 1..run.size {
        @flushes(run[flushed], address)
          and any fenced in flushed + 1..run.size { run[fenced] is :fence }
      }
    }
  }
}

// Whether the last store to the byte at `data` wasn't yet certain to be in memory when the commit
// at `flag` was stored. core/timing.stet proves that this is just when some timing reorders them.
pub spec fn Machine.can_reorder(self, run: [Call], calls: Int, data: Int, flag: Int) -> Bool {
  require 0 <= calls <= run.size

  (latest, commit) = (@byte(run, calls, data).latest, @byte(run, calls, flag).commit)
  commit > 0 and @byte(run, commit, data).saved < latest
}

pub spec fn Machine.keeps_order(self, run: [Call], calls: Int, data: Span, flag: Span) -> Bool {
  require 0 <= calls <= run.size

  every data_at in data.at..data.end() {
    every flag_at in flag.at..flag.end() { not @can_reorder(run, calls, data_at, flag_at) }
  }
}

// Whether an ordering means anything: its spans are in memory and apart, and its flag was stored.
pub spec fn Machine.can_order(self, run: [Call], calls: Int, data: Span, flag: Span) -> Bool {
  require 0 <= calls <= run.size

  @has(data)
    and @has(flag)
    and (every address: Int { not (data.holds(address) and flag.holds(address)) })
    and any address in flag.at..flag.end() { @byte(run, calls, address).latest > 0 }
}

pub spec fn Machine.are_durable(self, run: [Call], calls: Int, bytes: Span) -> Bool {
  require 0 <= calls <= run.size

  every address in bytes.at..bytes.end() { @byte(run, calls, address).is_durable() }
}

// Whether any of the first `calls` calls declared this byte as scratch.
pub spec fn Machine.is_scratch(self, run: [Call], calls: Int, address: Int) -> Bool {
  require 0 <= calls <= run.size

  any at in 0..calls {
    run[at] is :declare_scratch(bytes) and @has(bytes) and bytes.holds(address)
  }
}

// Whether every byte in this address's line has been flushed since its last store.
pub spec fn Machine.is_line_flushed(self, run: [Call], address: Int) -> Bool {
  every other in 0..@size {
    byte = @byte(run, run.size, other)
    if line_of(other, @line_size) == line_of(address, @line_size) { byte.flushed == byte.latest }
  }
}

// Whether the call at this index is a check of something that doesn't hold.
pub spec fn Machine.breaks_requirement(self, run: [Call], at: Int) -> Bool {
  require 0 <= at < run.size

  match run[at] {
    :check_durable(bytes) => @has(bytes) and not @are_durable(run, at, bytes)
    :check_order(data, flag) =>
      @can_order(run, at, data, flag) and not @keeps_order(run, at, data, flag)
    else => false
  }
}

pub proof fn durable_means_flushed_and_fenced(machine: Machine, run: [Call], address: Int) {
  claim machine.byte(run, run.size, address).is_durable()
    == machine.was_flushed_and_fenced(run, address)

  what_a_byte_remembers(machine, run, run.size, address)
}

// Once a byte's line is flushed, another flush of it makes no difference to the byte, then or at
// any later moment. A mark stands in for the deleted flush, so that the stores keep their numbers.
pub proof fn redundant_flush_can_go(
  machine: Machine,
  run: [Call],
  bytes: Span,
  rest: [Call],
  address: Int,
  calls: Int,
) {
  require 0 <= address < machine.size, machine.is_line_flushed(run, address)
  require 0 <= calls <= run.size + 1 + rest.size
  claim machine.byte(run + [Call.flush(bytes)] + rest, calls, address)
    == machine.byte(run + [Call.mark("")] + rest, calls, address)

  if calls > 0 {
    redundant_flush_can_go(machine, run, bytes, rest, address, calls - 1)
  }
}

proof fn what_a_byte_remembers(machine: Machine, run: [Call], calls: Int, address: Int) {
  require 0 <= calls <= run.size

  spec byte = machine.byte(run, calls, address)
  claim byte.latest == 0 or machine.stores(run[byte.latest - 1], address)
  claim every i in byte.latest..calls { not machine.stores(run[i], address) }
  claim if byte.latest > 0 {
    (byte.flushed == byte.latest)
      == any i in byte.latest..calls { machine.flushes(run[i], address) }
  }

  claim if byte.latest > 0 {
    byte.is_durable() == any i in byte.latest..calls {
      machine.flushes(run[i], address) and any j in i + 1..calls { run[j] is :fence }
    }
  }

  if calls > 0 { what_a_byte_remembers(machine, run, calls - 1, address) }
}
