// Finds the owners of the spans that touch some bytes, without visiting any other span. Spans may
// overlap and nest in any way.
//
// Each span is kept as two tiles, one at each end, whose width is the largest power of two that
// fits in it. Between them they cover just the span. Among tiles of one width, those that touch any
// given bytes are neighbors in order of start, so a search costs one lookup for each width in use.

import sorted { SortedMap }
import ./span { Bounds }

// The keys are each tile's start and its owner.
type Tiles = SortedMap<(Int, Int), ()>

pub type SpanIndex { by_width: Map<Size, Tiles> = Map() }

pub fn SpanIndex.new() -> SpanIndex { SpanIndex {} }

fn tile_width(bytes: Bounds) -> Size {
  require bytes.start < bytes.end

  1 << ((bytes.end - bytes.start).bit_width() - 1)
}

// One owner's spans mustn't overlap each other, or removing one could take a tile of another.
pub fn SpanIndex.add(edit self, bytes: Bounds, owner: Size) {
  if bytes.start == bytes.end { return }
  width = tile_width(bytes)
  edit tiles = @by_width.get_or_insert(width, SortedMap.new())
  _ = tiles.put((bytes.start, owner), ())
  _ = tiles.put((bytes.end - width, owner), ())
}

pub fn SpanIndex.remove(edit self, bytes: Bounds, owner: Size) {
  if bytes.start == bytes.end { return }
  width = tile_width(bytes)
  edit tiles = @by_width.get(width) else return
  _ = tiles.remove((bytes.start, owner))
  _ = tiles.remove((bytes.end - width, owner))
  if tiles.is_empty() { @by_width.swap_remove(width) }
}

// Lists each owner once, in increasing order.
pub fn SpanIndex.owners_touching(self, bytes: Bounds) -> List<Int> {
  var owners = List<Int>()
  if bytes.start == bytes.end { return owners }
  for width, tiles in @by_width {
    for tile in tiles.iter().at_least((bytes.start - width + 1, 0)).less_than((bytes.end, 0)) {
      owners.push(tile.key.1)
    }
  }

  owners.sort()
  owners.dedup()
  owners
}
