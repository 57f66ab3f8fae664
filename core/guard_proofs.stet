// Why asking just a store's judges gives every guard's report, in order.

part of persistorder

// What `judge_store` does, in terms of the memory just after the store.
spec fn Checker.has_judged(
  self,
  before: Checker,
  number: Int,
  bytes: Bounds,
  is_clear: Bool,
  risk: Problem?,
) -> Bool {
  snapshot = before.snapshot(number) else return false
  is_set = snapshot.is_set_by(bytes, is_clear)
  @is_same_run(before)
    and @adds_findings(before, snapshot.flag.span())
    and @declared() == before.declared()
    and (every other: Int { @snapshot(other) == before.snapshot(other) })
    and every address: Int {
      @reported(before, address)
        == if not snapshot.data.start <= address < snapshot.data.end {
          none
        } else if is_set {
          before.window_at(address).problem(@now, @now)
        } else if bytes.start <= address < bytes.end {
          risk
        } else {
          none
        }
    }
}

proof fn is_own_report(
  was: Checker,
  before: Checker,
  after: Checker,
  number: Int,
  bytes: Bounds,
  is_clear: Bool,
) {
  require before.has_stored(was, bytes), before.has_updated(was, number, bytes, is_clear)
  require was.snapshot(number) is some(snapshot)
    and after.has_judged(before, number, bytes, is_clear, was.overwrite_cause(snapshot))
  claim was.is_report(after.added_since(before), number, bytes, is_clear)
}

proof fn one_more_report(
  was: Checker,
  earlier: [Finding],
  own: [Finding],
  number: Int,
  bytes: Bounds,
  is_clear: Bool,
) {
  require 0 <= number < was.declared(), was.are_reports(earlier, number, bytes, is_clear)
  require was.is_report(own, number, bytes, is_clear)
  claim was.are_reports(earlier + own, number + 1, bytes, is_clear)

  prove (earlier + own)[..earlier.size] == earlier and (earlier + own)[earlier.size..] == own
}

proof fn other_guards_are_silent(
  was: Checker,
  findings: [Finding],
  low: Int,
  high: Int,
  bytes: Bounds,
  is_clear: Bool,
) {
  decreases high - low
  require 0 <= low <= high, was.are_reports(findings, low, bytes, is_clear)
  require every number in low..high {
    not was.guards.has_data_in(number, bytes)
      and not was.guards.judges_commit(number, bytes, is_clear)
  }

  claim was.are_reports(findings, high, bytes, is_clear)

  if low < high {
    other_guards_are_silent(was, findings, low, high - 1, bytes, is_clear)
  }
}
