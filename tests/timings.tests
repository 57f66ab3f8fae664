// Runs every short program on a tiny machine, under every write-back timing, and compares what a
// power cut could leave with the checker's verdict from its single run.
//
// There are two lines of two bytes. The data is bytes 1 and 2 and the flag is byte 3, so the data
// crosses a line and shares one with the flag.

import persistorder { Checker, Span }

const data_bytes = Span(1, 2)
const flag = 3

// Each store writes the next number, so a byte's value says which store it came from.
type Image = [u8; 4]

type Operation = store(Int) | flush(Int) | fence

const operations: List<Operation> = [
  :store(1),
  :store(2),
  :store(flag),
  :flush(0),
  :flush(1),
  :fence,
]

data Machine {
  cache: Image = [0; 4],
  // What each byte held when its line was last flushed.
  flushed: Image = [0; 4],
  // What persistent memory might hold now, and what it might have held at any time.
  possible: List<Image> = [[0; 4]],
  ever: List<Image> = [[0; 4]],
  // The value of the flag's first store since it was last durable, or 0 if it has had none.
  commit: u8 = 0,
}

fn Machine.is_durable(self, address: Int) -> Bool {
  @possible.all(image => image[address] == @cache[address])
}

fn Machine.run(edit self, operation: Operation) {
  match operation {
    :store(address) => {
      if address == flag and @is_durable(flag) { @commit = @cache[flag] + 1 }
      @cache[address] += 1

      // In each timing so far, the byte may or may not be written back.
      for image in copy @possible {
        var written = image
        written[address] = @cache[address]
        @possible.push_unique(written)
        @ever.push_unique(written)
      }
    }
    :flush(line) => for address in 2 * line..2 * line + 2 { @flushed[address] = @cache[address] }
    :fence => {
      flushed = @flushed
      @possible.retain(image => every address in 0..4 { image[address] >= flushed[address] })
    }
  }
}

fn Machine.could_commit_without_data(self) -> Bool {
  @ever.any(image => image[flag] >= @commit and (image[1] != @cache[1] or image[2] != @cache[2]))
}

fn expect_same_verdicts(machine: Machine, take checker: Checker) {
  for address in 0..4 {
    expect checker.is_durable(Span(address, 1)) == machine.is_durable(address)
  }

  if machine.commit > 0 {
    expect checker.check_order(data_bytes, Span(flag, 1)) == not machine.could_commit_without_data()
  }
}

fn explore(machine: Machine, checker: Checker, steps_left: Int) {
  expect_same_verdicts(machine, checker)
  if steps_left == 0 { return }
  for operation in operations {
    var next_machine = copy machine, next_checker = copy checker
    next_machine.run(operation)
    match operation {
      :store(address) => next_checker.store(Span(address, 1))
      :fence => next_checker.fence()
      :flush(line) => {
        next_checker.flush(Span(2 * line, 1))
        is_redundant = next_checker.findings.size > checker.findings.size
        expect is_redundant == (next_machine == machine)
      }
    }

    explore(next_machine, next_checker, steps_left - 1)
  }
}

test "every program of up to seven operations gets the verdicts that all of its timings give" {
  set_time_limit(120s)
  explore(Machine {}, Checker(4, line_size: 2), 7)
}

// The same machine, with a guard on its data.
data Guarded {
  machine: Machine = Machine {},
  // Whether each value of the flag means "committed".
  is_set: List<Bool>,
  may_be_set: Bool,
  // Whether there has been a moment when the flag might be set and the data wasn't durable.
  was_exposed: Bool = false,
}

fn Guarded.run(edit self, operation: Operation, is_clear: Bool) {
  @machine.run(operation)
  if operation == :store(flag) { @is_set.push(not is_clear) }
  @may_be_set = @is_set[@machine.cache[flag]] or (@may_be_set and not @machine.is_durable(flag))
  if @may_be_set and not (@machine.is_durable(1) and @machine.is_durable(2)) { @was_exposed = true }
}

// Whether a power cut now could leave a flag that recovery believes, over data that's out of date.
fn Guarded.could_tear(self) -> Bool {
  cache = @machine.cache
  @machine.possible.any(image => {
    @is_set[image[flag]] and (image[1] != cache[1] or image[2] != cache[2])
  })
}

fn explore_guarded(guarded: Guarded, checker: Checker, steps_left: Int) {
  has_reported = checker.findings.any(finding => finding.flag is not none)
  expect has_reported == guarded.was_exposed
  expect has_reported or not guarded.could_tear()
  if has_reported or steps_left == 0 { return }
  for operation in operations {
    for is_clear in [false, true] {
      if is_clear and operation != :store(flag) { continue }
      var next = copy guarded, next_checker = copy checker
      next.run(operation, is_clear)
      match operation {
        :store(address) => if is_clear {
          next_checker.clear(Span(address, 1))
        } else {
          next_checker.store(Span(address, 1))
        }
        :flush(line) => next_checker.flush(Span(2 * line, 1))
        :fence => next_checker.fence()
      }

      explore_guarded(next, next_checker, steps_left - 1)
    }
  }
}

test "a guard is silent just until its data is exposed, and no power cut before then tears it" {
  set_time_limit(120s)
  is_set = each(true, false)
  var checker = Checker(4, line_size: 2)
  checker.guard(data_bytes, Span(flag, 1), is_set)
  explore_guarded(Guarded { is_set: [is_set], may_be_set: is_set }, checker, 7)
}
