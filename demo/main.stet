// A cash machine logs a withdrawal in its journal, with five versions of its firmware. After a
// power cut, it believes any entry whose flag is set, so the entry has to be durable first.
//
// Four more versions then reuse a slot. Its old flag has to be safely clear before its entry is
// rewritten, or a power cut could leave a torn entry that recovery believes.

import persistorder { Checker, Report, Span }

const entry = Span(0, 96)  // The account, the amount and the time, which take two lines.
const committed = Span(128, 1)

table Firmware  | summary: Str {
  careful       | "flushes and fences the entry, and then commits"
  short_flush   | "flushes only the entry's first line"
  single_fence  | "saves time with one fence for the entry and its flag"
  late_checksum | "adds a checksum to the entry after flushing it"
  nervous       | "flushes the entry again with the flag"
}

fn log_withdrawal(edit memory: Checker, firmware: Firmware) {
  memory.mark("write entry")
  memory.store(entry)
  memory.flush(if firmware == :short_flush { Span(entry.at, 64) } else { entry })
  if firmware == :late_checksum { memory.store(Span(entry.at + 92, 4)) }
  if firmware != :single_fence { memory.fence() }

  memory.mark("commit")
  memory.store(committed)
  if firmware == :nervous { memory.flush(entry) }
  memory.flush(committed)
  memory.fence()
}

fn try_firmware(firmware: Firmware) -> Report {
  var memory = Checker(4096)
  log_withdrawal(edit memory, firmware)
  memory.check_order(data: entry, flag: committed)
  memory.finish()
}

table Reuse | summary: Str {
  careful   | "clears, flushes and fences the old flag, and then reuses the slot"
  no_clear  | "reuses the slot under its old flag"
  no_flush  | "clears the old flag, but doesn't flush it"
  no_fence  | "clears and flushes the old flag, but doesn't fence it"
}

fn try_reuse(reuse: Reuse) -> Report {
  var memory = Checker(4096)
  memory.guard(data: entry, flag: committed)
  log_withdrawal(edit memory, :careful)

  memory.mark("free slot")
  if reuse != :no_clear { memory.clear(committed) }
  if reuse is :careful | :no_fence { memory.flush(committed) }
  if reuse != :no_fence { memory.fence() }

  log_withdrawal(edit memory, :careful)
  memory.finish()
}

fn print_verdict(summary: Str, report: Report) {
  Console.print("{if report.is_safe() { "safe" } else { "UNSAFE" }}: it {summary}")
  for finding in report.findings { Console.print("  {finding}") }
}

fn main() {
  for firmware in Firmware.all { print_verdict(firmware.summary, try_firmware(firmware)) }
  for reuse in Reuse.all { print_verdict(reuse.summary, try_reuse(reuse)) }
}
