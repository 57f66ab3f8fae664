// A cash machine logs a withdrawal in its journal, with five versions of its firmware. After a
// power cut, it believes any entry whose flag is set, so the entry has to be durable first.

import persistorder { Checker, Report, Span }

const entry = Span(0, 96)  // The account, the amount and the time, which take two lines.
const committed = Span(128, 1)

table Firmware  | summary: Str {
  careful       | "flushes and fences the entry, and then commits"
  short_flush   | "flushes only the entry's first line"
  single_fence  | "saves time with one fence for the entry and its flag"
  late_checksum | "adds a checksum to the entry after flushing it"
  nervous       | "flushes the entry again with the flag"
}

fn log_withdrawal(edit memory: Checker, firmware: Firmware) {
  memory.mark("write entry")
  memory.store(entry)
  memory.flush(if firmware == :short_flush { Span(entry.at, 64) } else { entry })
  if firmware == :late_checksum { memory.store(Span(entry.at + 92, 4)) }
  if firmware != :single_fence { memory.fence() }

  memory.mark("commit")
  memory.store(committed)
  if firmware == :nervous { memory.flush(entry) }
  memory.flush(committed)
  memory.fence()
  memory.check_order(data: entry, flag: committed)
}

fn try_firmware(firmware: Firmware) -> Report {
  var memory = Checker(4096)
  log_withdrawal(edit memory, firmware)
  memory.finish()
}

fn main() {
  for firmware in Firmware.all {
    report = try_firmware(firmware)
    Console.print("{if report.is_safe() { "safe" } else { "UNSAFE" }}: it {firmware.summary}")
    for finding in report.findings { Console.print("  {finding}") }
  }
}
