// Divides the items' positions into blocks of consecutive ones, so that a ticket's holder can be
// found from the blocks' weights and the items of one block.

pub type Blocks { pub readonly size: Size, pub readonly count: Size } where @size > 0

// A request weighs every block once, and each of its draws weighs the items of one block. This size
// balances the two for requests of a few dozen draws.
pub fn Blocks.new(item_count: Size) -> Blocks {
  claim result.cover(item_count)

  size = max(item_count.isqrt() / 2, 1)
  Blocks { size, count: item_count.ceil_div(size) }
}

// The claims are written in these terms.

pub spec fn Blocks.cover(self, item_count: Int) -> Bool { item_count <= @count * @size }

// The weight of the block's positions that are before `end`.
pub spec fn Blocks.weight_before(self, end: Int, block: Int, weights: [Int]) -> Int {
  require 0 <= end <= weights.size

  range_list(0, end).sum(position => if position / @size == block { weights[position] } else { 0 })
}

// The list has each block's weight.
pub spec fn Blocks.are_sums(self, sums: [Int], weights: [Int]) -> Bool {
  sums.size == @count
    and every block, sum in sums { sum == @weight_before(weights.size, block, weights) }
}
