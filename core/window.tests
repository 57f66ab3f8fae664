test "a store is durable after a flush and then a fence" {
  stored = untouched.after_store(3)
  expect stored.needs_flush() and not stored.is_durable(9)

  flushed = stored.after_flush(4)
  expect flushed == Window { opens: 3, closes: 5 }
  expect not flushed.is_durable(4) and flushed.is_durable(5)
}

test "a flush before the store doesn't count" {
  expect not untouched.after_flush(0).after_store(0).is_durable(1)
}

test "a second flush doesn't put off durability" {
  expect untouched.after_store(0).after_flush(0).after_flush(7).closes == 1
}

test "writing again cancels the guarantee, and opens a new window only if the last one closed" {
  flushed = untouched.after_store(0).after_flush(1)
  expect flushed.after_store(1) == Window { opens: 0, closes: not_yet }
  expect flushed.after_store(2) == Window { opens: 2, closes: not_yet }
}
