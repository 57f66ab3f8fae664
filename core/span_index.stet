// Finds the owners of the spans that touch some bytes, without visiting any other span. Spans may
// overlap and nest in any way.
//
// Each span is kept as two tiles, one at each end, whose width is the largest power of two that
// fits in it. Between them they cover just the span. Among tiles of one width, those that touch any
// given bytes are neighbors in order of start, so a search costs one lookup for each width in use.

import sorted { SortedMap }
import ./span { Bounds }

// The keys are each tile's start and its owner.
type Tiles = SortedMap<(Int, Int), ()>

pub type SpanIndex { by_width: Map<Size, Tiles> = Map() }
  claim every _, tiles in @by_width { tiles.is_valid() }

// To the claims, the index is just a set of these.
pub data Tile { width: Size, start: Int, owner: Int }

pub spec fn SpanIndex.has(self, tile: Tile) -> Bool {
  @by_width.get(tile.width) is some(tiles) and tiles.has((tile.start, tile.owner))
}

pub spec fn Tile.is_of(self, bytes: Bounds) -> Bool {
  bytes.start < bytes.end
    and @width == tile_width(bytes)
    and (@start == bytes.start or @start == bytes.end - @width)
}

pub spec fn Tile.touches(self, bytes: Bounds) -> Bool {
  bytes.start < bytes.end and bytes.start - @width < @start < bytes.end
}

pub spec fn SpanIndex.is_touched(self, owner: Int, bytes: Bounds) -> Bool {
  any tile: Tile { tile.owner == owner and @has(tile) and tile.touches(bytes) }
}

// A span touches some bytes just if one of its tiles does.
pub proof fn tiles_cover(span: Bounds, owner: Size, bytes: Bounds) {
  claim span.overlaps(bytes) == any tile: Tile {
    tile.owner == owner and tile.is_of(span) and tile.touches(bytes)
  }

  if span.overlaps(bytes) {
    width = tile_width(span)
    first = Tile { width, start: span.start, owner }
    last = Tile { width, start: span.end - width, owner }
    prove first.is_of(span) and last.is_of(span) and (first.touches(bytes) or last.touches(bytes))
  }
}

pub fn SpanIndex.new() -> SpanIndex {
  claim every tile: Tile { not result.has(tile) }

  SpanIndex {}
}

fn tile_width(bytes: Bounds) -> Size {
  require bytes.start < bytes.end
  claim result <= bytes.end - bytes.start < 2 * result

  1 << ((bytes.end - bytes.start).bit_width() - 1)
}

// One owner's spans mustn't overlap each other, or removing one could take a tile of another.
pub fn SpanIndex.add(edit self, bytes: Bounds, owner: Size) {
  claim every tile: Tile {
    @has(tile) == ((old self).has(tile) or (tile.owner == owner and tile.is_of(bytes)))
  }

  if bytes.start == bytes.end { return }
  width = tile_width(bytes)
  edit tiles = @by_width.get_or_insert(width, SortedMap.new())
  _ = tiles.put((bytes.start, owner), ())
  _ = tiles.put((bytes.end - width, owner), ())
}

pub fn SpanIndex.remove(edit self, bytes: Bounds, owner: Size) {
  claim every tile: Tile {
    @has(tile) == ((old self).has(tile) and not (tile.owner == owner and tile.is_of(bytes)))
  }

  if bytes.start == bytes.end { return }
  width = tile_width(bytes)
  edit tiles = @by_width.get(width) else return
  _ = tiles.remove((bytes.start, owner))
  _ = tiles.remove((bytes.end - width, owner))
  if tiles.is_empty() { @by_width.swap_remove(width) }
}

// Lists each owner once, in increasing order.
pub fn SpanIndex.owners_touching(self, bytes: Bounds) -> List<Int> {
  claim is_increasing(result)
  claim every owner: Int { result.has(owner) == @is_touched(owner, bytes) }

  var owners = List<Int>()
  if bytes.start == bytes.end { return owners }
  for width, tiles in @by_width {
    invariant every owner in owners { @is_touched(owner, bytes) }
    invariant every tile: Tile {
      if @has(tile) and tile.touches(bytes) and not _rest.has(tile.width) { owners.has(tile.owner) }
    }

    low = bytes.start - width + 1
    prove every key: (Int, Int) {
      if tiles.has(key) and low <= key.0 < bytes.end { @is_touched(key.1, bytes) }
    } by {
      prove @has(Tile { width, start: key.0, owner: key.1 })
    }

    add_owners(edit owners, tiles, low, bytes.end)
  }

  sort_distinct(edit owners)
  owners
}

// Sorts the numbers, and keeps one of each.
pub fn sort_distinct(edit numbers: List<Int>) {
  claim is_increasing(numbers)
  claim every number: Int { numbers.has(number) == (old numbers).has(number) }

  if numbers.size < 2 { return }  // That's the usual case, and a sort isn't free even then.
  numbers.sort()
  numbers.dedup()
}

pub spec fn is_increasing(numbers: [Int]) -> Bool {
  every j in 0..numbers.size {
    every i in 0..j { numbers[i] < numbers[j] }
  }
}

// Adds the owner of each tile that starts from `low` up to `high`.
fn add_owners(edit owners: List<Int>, tiles: Tiles, low: Int, high: Int) {
  proved require tiles.is_valid()
  claim every owner in old owners { owners.has(owner) }
  claim every owner in owners {
    (old owners).has(owner) or any start in low..high { tiles.has((start, owner)) }
  }

  claim every key: (Int, Int) {
    if tiles.has(key) and low <= key.0 < high { owners.has(key.1) }
  }

  least = Int.min_value()
  found = tiles.iter().at_least((low, least)).less_than((high, least))
  spec all = found.entries()
  prove every tile in all { low <= tile.key.0 < high and tiles.has(tile.key) }
  prove every key: (Int, Int) {
    if tiles.has(key) and low <= key.0 < high {
      any tile in all { tile.key == key }
    }
  }

  for tile in found {
    invariant owners + _rest.entries().map(each => each.key.1)
      == old owners + all.map(each => each.key.1)

    owners.push(tile.key.1)
  }
}
