// How a `Checker` records a store or a clear, and has its guards judge that.

part of persistorder

// This is inline so that a run without guards pays for just one test.
inline fn Checker.write(edit self, bytes: Bounds, is_clear: Bool) {
  proved require bytes.end <= @size()

  proof if @guards.is_empty() {
    other_guards_are_silent(self, [], 0, @declared(), bytes, is_clear)
  }

  if @guards.is_empty() { @record_store(bytes) } else { @write_guarded(bytes, is_clear) }
}

// Records a store, and has each guard that may object judge it.
fn Checker.write_guarded(edit self, bytes: Bounds, is_clear: Bool) {
  proved require bytes.end <= @size()
  claim @has_written(old self, bytes, is_clear)

  spec was = self

  // An overwrite goes by the state just before the store, and a commit by that just after.
  judges = @guards.write(bytes, is_clear, @shadow, @now)
  spec numbers = judges.map(judge => Int(judge.number))
  risks = judges.map(judge => @risk(judge))
  prove every i, judge in judges {
    was.snapshot(judge.number) is some(snapshot) and risks[i] == was.overwrite_cause(snapshot)
  }

  @record_store(bytes)
  spec var done = 0
  for i, judge in judges {
    invariant @has_stored(was, bytes) and @adds_labeled(was) and @declared() == was.declared()
    invariant every number: Int { @has_updated(was, number, bytes, is_clear) }

    // The guards below `done` have judged the store.
    invariant done == if i == 0 { 0 } else { numbers[i - 1] + 1 }
    invariant was.are_reports(@added_since(was), done, bytes, is_clear)

    spec before = self
    spec number = judge.number
    prove numbers.has(number) and done <= number
    prove every other in done..number { not numbers.has(other) }
    proof other_guards_are_silent(was, @added_since(was), done, number, bytes, is_clear)
    @judge_store(judge, bytes, is_clear, risks[i])
    proof is_own_report(was, before, self, number, bytes, is_clear)
    prove @added_since(was) == before.added_since(was) + @added_since(before)
    proof one_more_report(
      was,
      before.added_since(was),
      @added_since(before),
      number,
      bytes,
      is_clear,
    )
    spec done = number + 1
  }

  prove every other in done..was.declared() { not numbers.has(other) }
  proof other_guards_are_silent(was, @added_since(was), done, was.declared(), bytes, is_clear)
}

inline fn Checker.record_store(edit self, bytes: Bounds) {
  proved require bytes.end <= @size()
  proved require every number: Int {
    if @guards.has_data_in(number, bytes) { @guards.is_suspect(number) }
  }

  @count_step()
  now = @now
  @shadow.update(bytes, needing_flush, window => window.after_store(now))
}

// Says what a store to the guard's data would be reported as, or returns none if its flag is safely
// clear.
fn Checker.risk(self, snapshot: GuardSnapshot) -> Problem? {
  proved require snapshot.flag.end <= @size()
  claim result == @overwrite_cause(snapshot)

  match snapshot.state {
    :set => :overwrite_while_set
    :clear => none
    :clearing => {
      var needs_flush = false, is_durable = true
      spec start = snapshot.flag.start
      spec var done = start
      @shadow.each(snapshot.flag, piece => {
        invariant needs_flush == any address in start..done { @window_at(address).needs_flush() }
        invariant is_durable
          == every address in start..done { @window_at(address).is_durable(@now) }

        prove done == piece.start and start <= done < piece.end and @window_at(done) == piece.window
        spec done = piece.end
        if piece.window.needs_flush() { needs_flush = true }
        if not piece.window.is_durable(@now) { is_durable = false }
      })

      if is_durable { return none }
      if needs_flush { :overwrite_before_flush } else { :overwrite_before_fence }
    }
  }
}

// Has one guard judge the store that was just recorded. `risk` is from before that store.
fn Checker.judge_store(
  edit self,
  judge: GuardSnapshot,
  bytes: Bounds,
  is_clear: Bool,
  risk: Problem?,
) {
  proved require @snapshot(judge.number) is some(current)
    and current.data == judge.data
    and current.flag == judge.flag
  claim @has_judged(old self, judge.number, bytes, is_clear, risk)

  if judge.is_set_by(bytes, is_clear) {
    if @judge_commit(judge) { @guards.acquit(judge.number) }
  } else if risk is some(problem) and judge.data.overlaps(bytes) {
    written = Span.between(max(judge.data.start, bytes.start), min(judge.data.end, bytes.end))
    @report([Fault { problem, bytes: written }], judge.flag.span())
  }
}

// Reports the guard's data that isn't durable, or else returns true.
inline fn Checker.judge_commit(edit self, snapshot: GuardSnapshot) -> ignorable Bool {
  @check(snapshot.data, deadline: @now, flag: snapshot.flag.span())
}
