// How the blocks are related to the one list of ranges that they hold.

part of shadow

spec fn are_sound(blocks: [Block]) -> Bool {
  every block in blocks { block.is_sound() }
}

// Whether each group's band covers those of its blocks.
spec fn are_grouped(blocks: [Block], bands: [Band]) -> Bool {
  every i in 0..min(blocks.size, bands.size * group_size) {
    bands[i / group_size].covers(blocks[i].band)
  }
}

// Whether its blocks and bands are sound, and each block has the ranges that it had before.
spec fn Shadow.differs_only_in_bands(self, before: Shadow) -> Bool {
  are_sound(@blocks)
    and are_grouped(@blocks, @group_bands)
    and @size == before.size
    and have_same_ranges(before.blocks, @blocks)
}

spec fn have_same_ranges(before: [Block], after: [Block]) -> Bool {
  after.size == before.size and every i in 0..after.size { after[i].ranges == before[i].ranges }
}

spec fn has(blocks: [Block], position: Position) -> Bool {
  position.block < blocks.size and position.index < blocks[position.block].ranges.size
}

// Where a position is in the whole list.
spec fn index_of(blocks: [Block], position: Position) -> Int {
  flattened(blocks[..min(position.block, blocks.size)]).size + position.index
}

// Whether the address is in the range at this position.
spec fn Shadow.holds(self, position: Position, address: Int) -> Bool {
  index = index_of(@blocks, position)
  has(@blocks, position)
    and 0 <= index < @ranges().size
    and @ranges()[index].start <= address < end_in(@ranges(), @size, index)
}

proof fn around_block(blocks: [Block], block: Int) {
  require 0 <= block < blocks.size
  claim flattened(blocks[..block + 1]) == flattened(blocks[..block]) + blocks[block].ranges
  claim flattened(blocks)
    == flattened(blocks[..block]) + blocks[block].ranges + flattened(blocks[block + 1..])
}

proof fn one_block_changed(before: [Block], after: [Block], block: Int) {
  require 0 <= block < before.size, after.size == before.size
  require every i in 0..before.size { i == block or after[i] == before[i] }
  claim after[..block] == before[..block]
  claim flattened(before)
    == flattened(before[..block]) + before[block].ranges + flattened(before[block + 1..])
  claim flattened(after)
    == flattened(before[..block]) + after[block].ranges + flattened(before[block + 1..])

  around_block(before, block)
  around_block(after, block)
}

proof fn joining_keeps_the_ranges(apart: [Block], joined: [Block], block: Int) {
  require 0 <= block < joined.size, apart.size == joined.size + 1
  require joined[..block] == apart[..block], joined[block + 1..] == apart[block + 2..]
  require joined[block].ranges == apart[block].ranges + apart[block + 1].ranges
  claim flattened(joined) == flattened(apart)

  around_block(joined, block)
  around_block(apart, block)
}

// What's at a position in the whole list, and on each side of it.
proof fn neighbors(blocks: [Block], position: Position) {
  spec all = flattened(blocks)
  spec at = index_of(blocks, position)
  spec block = position.block
  spec index = position.index

  require are_sound(blocks), has(blocks, position)

  claim 0 <= at < all.size and all[at] == blocks[block].ranges[index]
  claim if index + 1 < blocks[block].ranges.size {
    at + 1 < all.size and all[at + 1] == blocks[block].ranges[index + 1]
  } else if block + 1 < blocks.size {
    at + 1 < all.size
      and all[at + 1] == blocks[block + 1].ranges[0]
      and flattened(blocks[..block + 1]).size == at + 1
  } else {
    at + 1 == all.size
  }

  claim if index > 0 {
    at > 0 and all[at - 1] == blocks[block].ranges[index - 1]
  } else if block > 0 {
    at > 0 and all[at - 1] == blocks[block - 1].ranges[blocks[block - 1].ranges.size - 1]
  } else {
    at == 0
  }
}

proof fn same_ranges_below(before: [Block], after: [Block], block: Int) {
  require have_same_ranges(before, after), 0 <= block <= after.size
  claim flattened(after[..block]) == flattened(before[..block])

  if block > 0 { same_ranges_below(before, after, block - 1) }
}

// Where a block's ranges are in the whole list.
proof fn block_in_list(blocks: [Block], block: Int) {
  require 0 <= block < blocks.size

  spec first = flattened(blocks[..block]).size
  spec stop = flattened(blocks[..block + 1]).size
  claim stop == first + blocks[block].ranges.size and stop <= flattened(blocks).size
  claim every i in first..stop { flattened(blocks)[i] == blocks[block].ranges[i - first] }
}

// A band that covers those of the blocks from `low` up to `high` holds all of their windows.
proof fn blocks_are_in_band(blocks: [Block], band: Band, low: Int, high: Int) {
  require are_sound(blocks), 0 <= low <= high <= blocks.size
  require every i in low..high { band.covers(blocks[i].band) }

  spec first = flattened(blocks[..low]).size
  spec stop = flattened(blocks[..high]).size
  claim first <= stop <= flattened(blocks).size
  claim every i in first..stop { band.holds(flattened(blocks)[i].window) }

  if low < high { blocks_are_in_band(blocks, band, low, high - 1) }
}
