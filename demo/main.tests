import system { FakeLog, FakeStdout }

test "each mistake in the firmware gets its own finding" {
  var stdout = FakeStdout.new()
  code = with Console = edit stdout, Log = FakeLog.new() { main() }
  expect code == 0
  expect stdout.out.utf8_lossy() == """
    safe: it flushes and fences the entry, and then commits
    UNSAFE: it flushes only the entry's first line
      step 6 (commit): missing flush of 32 bytes at 64, so the flag at 128 may be durable first
      step 6 (end of run): missing flush of 32 bytes at 64
    UNSAFE: it saves time with one fence for the entry and its flag
      step 5 (commit): late flush of 96 bytes at 0, so the flag at 128 may be durable first
    UNSAFE: it adds a checksum to the entry after flushing it
      step 7 (commit): missing flush of 4 bytes at 92, so the flag at 128 may be durable first
      step 7 (end of run): missing flush of 4 bytes at 92
    safe: it flushes the entry again with the flag
      step 5 (commit): redundant flush of 128 bytes at 0
    safe: it clears, flushes and fences the old flag, and then reuses the slot
    UNSAFE: it reuses the slot under its old flag
      step 8 (write entry): overwrite of 96 bytes at 0, while the flag at 128 is set
    UNSAFE: it clears the old flag, but doesn't flush it
      step 9 (write entry): overwrite of 96 bytes at 0, before the clear of the flag at 128 is flushed
    UNSAFE: it clears and flushes the old flag, but doesn't fence it
      step 9 (write entry): overwrite of 96 bytes at 0, before the clear of the flag at 128 is fenced

    """
}
