// What a checker reports.

import ./span { Span }

pub table Problem | description: Str {
  // The bytes' line hasn't been flushed since they were last stored.
  missing_flush   | "missing flush"
  // It has been flushed, but no fence has followed.
  missing_fence   | "missing fence"

  // The bytes are durable now, but no fence came between their flush and the store to their flag.
  late_flush      | "late flush"

  // These whole lines had no store that was waiting for a flush. That only wastes time.
  redundant_flush | "redundant flush"
}

pub data Finding {
  problem: Problem,
  bytes: Span,
  // The flag that the bytes had to come before, if an ordering was being checked.
  flag: Span? = none,
  // How many stores, flushes and fences had been recorded.
  step: Size,
  // The text that was last passed to `mark`.
  mark: Text = "",
}

Finding is Shown {
  fn text(self) -> Text {
    mark = if @mark.is_empty() { "" } else { " ({@mark})" }
    harm = if @flag is some(flag) { ", so the flag at {flag.at} may be durable first" } else { "" }
    "step {@step}{mark}: {@problem.description} of {@bytes}{harm}"
  }
}

// All that was found in a run, in the order of finding.
pub data Report { findings: List<Finding> }

// Says whether every requirement was met. A redundant flush puts nothing at risk.
pub fn Report.is_safe(self) -> Bool {
  @findings.all(finding => finding.problem == :redundant_flush)
}

Report is Shown {
  fn text(self) -> Text {
    if @findings.is_empty() { return "no findings" }
    @findings.map(finding => "{finding}").join("\n")
  }
}

// Bytes that one call has found fault with.
pub data Fault { problem: Problem, start: Size, end: Size }

// Adds a fault that lies above the others, and merges it with a neighbor that has its problem.
pub fn add_fault(edit faults: List<Fault>, fault: Fault) {
  if edit faults.last() is some(last)
      and last.end == fault.start
      and last.problem == fault.problem {
    last.end = fault.end
  } else {
    faults.push(fault)
  }
}
