import random

fn between(start: Size, end: Size) -> Bounds { Bounds { start, end } }

test "a span is found by each of its bytes and by no other, whatever its size" {
  for size in 0..=70 {
    var index = SpanIndex()
    index.add(between(5, 5 + size), 7)
    for at in 0..80 {
      expected: List<Int> = if 5 <= at < 5 + size { [7] } else { [] }
      expect index.owners_touching(between(at, at + 1)) == expected
      expect index.owners_touching(between(at, at)).is_empty()
    }
  }
}

test "a span may be all of the largest memory" {
  end = 1 << 56
  var index = SpanIndex()
  index.add(between(0, end), 0)
  index.add(between(1, end), 1)
  expect index.owners_touching(between(0, 1)) == [0]
  expect index.owners_touching(between(end - 1, end)) == [0, 1]
}

fn random_bounds(edit rng: random.Rng) -> Bounds {
  start = rng.below(100)
  between(start, start + rng.below(1 << rng.below(8)))
}

test "it agrees with a search of every span, and keeps nothing of those removed" (seed: u32) {
  var rng = random.new(seed), index = SpanIndex(), plain = List<(Int, Bounds)>()
  for owner in 0..60 {
    added = random_bounds(edit rng)
    index.add(added, owner)
    plain.push((owner, added))
    if rng.chance(0.4) {
      (leaver, removed) = plain.remove(rng.below(plain.size))
      index.remove(removed, leaver)
    }

    bytes = random_bounds(edit rng)
    expect index.owners_touching(bytes)
      == plain.filter(each => each.1.overlaps(bytes)).map(each => each.0)
  }

  for (owner, bytes) in plain { index.remove(bytes, owner) }
  expect index.by_width.is_empty()
}
