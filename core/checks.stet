// What `check_durable`, `check_order` and `finish` are built on.

part of persistorder

// Reports the bytes that weren't durable when epoch `deadline` began, or else returns true.
fn Checker.check(edit self, bytes: Bounds, deadline: Epoch, flag: Span? = none) -> Bool {
  proved require bytes.end <= @size()
  claim @has_checked(old self, Span.between(bytes.start, bytes.end), deadline, flag, passed: result)

  faults = @shadow.faults(bytes, deadline, @now)
  @report(faults, flag)
  prove if faults.size > 0 {
    problem_at(faults, faults[faults.size - 1].bytes.at) == faults[faults.size - 1].problem
  }

  prove if faults.size > 0 { has_unsafe(@findings) }

  faults.is_empty()
}

// Returns the first epoch in which any of the bytes might have become durable, or none if they've
// never been stored to.
fn Checker.first_opening(self, bytes: Bounds) -> Epoch? {
  proved require bytes.end <= @size()
  spec opening = @opening(bytes.start, bytes.end)
  claim if result is some(epoch) { epoch == opening } else { opening == not_yet }

  var first = not_yet
  spec var done = bytes.start
  @shadow.each(bytes, piece => {
    invariant first == @opening(bytes.start, done)

    prove done == piece.start and bytes.start <= done and @window_at(done) == piece.window
    first = min(first, piece.window.opens)
    spec done = piece.end
  })

  if first == not_yet { none } else { first }
}

// Makes it as if scratch bytes had never been stored to. That would change the answers about them,
// so it has to wait for the end of the run.
fn Checker.forget_scratch(edit self) {
  claim identical(self, Checker { ..old self, shadow: @shadow }) and @size() == (old self).size()
  claim every address in 0..@size() {
    @window_at(address)
      == if @is_scratch(address) { untouched } else { (old self).window_at(address) }
  }

  for bytes in @scratch {
    invariant every address in 0..@size() {
      is_done = any done in @scratch { not _rest.has(done) and done.start <= address < done.end }
      @window_at(address) == if is_done { untouched } else { (old self).window_at(address) }
    }

    @shadow.update(bytes, no_window, _ => untouched)
  }
}
