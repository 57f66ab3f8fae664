// What a checker reports.

import ./span { Span }

pub table Problem        | description: Str {
  // The bytes' line hasn't been flushed since they were last stored.
  missing_flush          | "missing flush"
  // It has been flushed, but no fence has followed.
  missing_fence          | "missing fence"

  // The bytes are durable now, but no fence came between their flush and the store to their flag.
  late_flush             | "late flush"

  // These whole lines had no store that was waiting for a flush. That only wastes time.
  redundant_flush        | "redundant flush"

  // A guard's data was written when its flag hadn't been cleared since its last set.
  overwrite_while_set    | "overwrite"
  // It had been cleared, but some byte of it needed a flush.
  overwrite_before_flush | "overwrite"
  // It had been cleared and flushed, but no fence had followed.
  overwrite_before_fence | "overwrite"
}

fn Problem.harm(self, flag: Span) -> Text {
  match self {
    :missing_flush | :missing_fence | :late_flush | :redundant_flush =>
      "so the flag at {flag.at} may be durable first"
    :overwrite_while_set => "while the flag at {flag.at} is set"
    :overwrite_before_flush => "before the clear of the flag at {flag.at} is flushed"
    :overwrite_before_fence => "before the clear of the flag at {flag.at} is fenced"
  }
}

pub data Finding {
  problem: Problem,
  bytes: Span,
  // The flag of the ordering or the guard that found this, if any.
  flag: Span? = none,
  // How many stores, clears, flushes and fences had been recorded.
  step: Size,
  // The text that was last passed to `mark`.
  mark: Text = "",
}

Finding is Shown {
  fn text(self) -> Text {
    mark = if @mark.is_empty() { "" } else { " ({@mark})" }
    harm = if @flag is some(flag) { ", {@problem.harm(flag)}" } else { "" }
    "step {@step}{mark}: {@problem.description} of {@bytes}{harm}"
  }
}

// All that was found in a run, in the order of finding.
pub data Report { findings: List<Finding> }

// Says whether every requirement was met. A redundant flush puts nothing at risk.
pub fn Report.is_safe(self) -> Bool {
  claim result == not has_unsafe(@findings)

  @findings.all(finding => finding.problem == :redundant_flush)
}

pub spec fn has_unsafe(findings: [Finding]) -> Bool {
  any found in findings {
    found.problem is :missing_flush | :missing_fence | :late_flush
      or found.problem is :overwrite_while_set | :overwrite_before_flush | :overwrite_before_fence
  }
}

Report is Shown {
  fn text(self) -> Text {
    if @findings.is_empty() { return "no findings" }
    @findings.map(finding => "{finding}").join("\n")
  }
}

// Bytes that one call has found fault with.
pub data Fault { problem: Problem, bytes: Span }

pub spec fn faults_of(findings: [Finding]) -> [Fault] {
  findings.map(found => Fault { problem: found.problem, bytes: found.bytes })
}

// What the faults say of one address.
pub spec fn problem_at(faults: [Fault], address: Int) -> Problem? {
  last = try faults.last()
  if last.bytes.holds(address) {
    last.problem
  } else {
    problem_at(faults[..faults.size - 1], address)
  }
}

// The faults are in order between these limits. None is empty, and none could be joined to the
// next.
pub spec fn are_runs(faults: [Fault], start: Int, end: Int) -> Bool {
  (every fault in faults { start <= fault.bytes.at < fault.bytes.end() <= end })
    and every i in 1..faults.size {
      gap = faults[i].bytes.at - faults[i - 1].bytes.end()
      gap > 0 or (gap == 0 and faults[i - 1].problem != faults[i].problem)
    }
}

// Adds a fault that lies above the others, and merges it with a neighbor that has its problem.
pub fn add_fault(edit faults: List<Fault>, problem: Problem, start: Size, end: Size) {
  spec is_above = start < end and are_runs(old faults, 0, start)
  claim if is_above { are_runs(faults, 0, end) }
  claim every fault in faults { fault.problem == problem or (old faults).has(fault) }
  claim if is_above {
    every address: Int {
      problem_at(faults, address)
        == if start <= address < end { some(problem) } else { problem_at(old faults, address) }
    }
  }

  if edit faults.last() is some(last)
      and last.bytes.at + last.bytes.size == start
      and last.problem == problem {
    last.bytes.size += end - start
  } else {
    faults.push(Fault { problem, bytes: Span.between(start, end) })
  }
}
