const counter = Bounds { start: 0, end: 8 }

fn entry(number: Size) -> Bounds { Bounds { start: 64 + 64 * number, end: 128 + 64 * number } }

fn Guards.judges(edit self, bytes: Bounds) -> List<Int> {
  @write(bytes, is_clear: false, Shadow.new(4096), now: 0).map(judge => judge.number)
}

test "a commit is judged by just the guards whose data may not be durable" {
  var guards = Guards()
  for number in 0..4 { _ = guards.add(entry(number), counter, is_set: true) }

  expect guards.judges(counter) == [0, 1, 2, 3]

  for number in 0..4 { guards.acquit(number) }
  expect guards.judges(counter).is_empty()
  expect guards.judges(entry(3)) == [3] and guards.judges(entry(2)) == [2]
  expect guards.judges(counter) == [2, 3]
  expect guards.judges(entry(0)) == [0] and guards.judges(counter) == [0, 2, 3]
}

test "nothing is kept of a flag once its last guard is dropped" {
  var guards = Guards()
  declared = List.filled_by(3, n => guards.add(entry(n), counter, is_set: true).handle())
  expect guards.flags.size == 1

  for guard in declared { expect guards.remove(guard) }
  expect guards.flags.is_empty() and guards.flag_ids.is_empty()
}
