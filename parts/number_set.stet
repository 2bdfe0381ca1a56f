// A set of numbers that never changes. Adding one makes a new set, which shares most of the old.
//
// It's a binary tree of blocks of 64 numbers. The bits of a block's index choose the way down, from
// the lowest, so no search takes more steps than the largest number has bits.

pub type NumberSet = empty | block(Frozen<Block>)

// `index` is what's left of the block's own, without the bits that led here.
pub type Block { index: Size, members: u64, even: NumberSet = :empty, odd: NumberSet = :empty }

pub fn NumberSet.has(self, number: Size) -> Bool {
  claim result == @holds(number)

  (@members_at(number / 64) >> (number % 64)) & 1 == 1
}

pub fn NumberSet.plus(self, number: Size) -> NumberSet {
  claim every other: Size { result.holds(other) == (other == number or @holds(other)) }

  @plus_members(number / 64, u64(1) << (number % 64))
}

pub spec fn NumberSet.holds(self, number: Size) -> Bool {
  (@members_in(number / 64) >> (number % 64)) & 1 == 1
}

spec fn NumberSet.members_in(self, index: Size) -> u64 {
  :block(block) = self else return 0
  if block.index == index { return block.members }
  if index % 2 == 0 { block.even.members_in(index / 2) } else { block.odd.members_in(index / 2) }
}

fn NumberSet.members_at(self, index: Size) -> u64 {
  claim result == @members_in(index)

  :block(block) = self else return 0
  if block.index == index { return block.members }
  if index % 2 == 0 { block.even.members_at(index / 2) } else { block.odd.members_at(index / 2) }
}

fn NumberSet.plus_members(self, index: Size, members: u64) -> NumberSet {
  claim every other: Size {
    result.members_in(other)
      == if other == index { @members_in(other) | members } else { @members_in(other) }
  }

  :block(was) = self else return :block(Frozen.of(Block { index, members }))
  var block = copy was.value
  if block.index == index {
    block.members |= members
  } else if index % 2 == 0 {
    block.even = block.even.plus_members(index / 2, members)
  } else {
    block.odd = block.odd.plus_members(index / 2, members)
  }

  :block(Frozen.of(block))
}
