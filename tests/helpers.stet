// What the tests and the scripts in test/ share.

import persistorder { Checker, Span }

// Makes what has been stored to these bytes durable.
pub fn flush_and_fence(edit checker: Checker, bytes: Span) {
  checker.flush(bytes)
  checker.fence()
}

// Stores the bytes, and makes them durable.
pub fn persist(edit checker: Checker, bytes: Span) {
  checker.store(bytes)
  flush_and_fence(edit checker, bytes)
}

// Finishes the run, and returns its verdict and then each finding.
pub fn outcome(take checker: Checker) -> Text {
  report = checker.finish()
  "{if report.is_safe() { "safe" } else { "unsafe" }}\n{report}"
}

pub data WrongResult { found: Text, expected: Text }

// This is a script's `expect`.
pub fn expect_same(found: Str, expected: Str) {
  if found != expected { fail WrongResult { found, expected } }
}
