// Divides the items' positions into blocks of consecutive ones, so that a ticket's holder can be
// found from the blocks' weights and the items of one block.

import ./raffle { are_weights, first_ticket }

pub type Blocks { pub readonly size: Size, pub readonly count: Size } where @size > 0

// A request weighs every block once, and each of its draws weighs the items of one block. This size
// balances the two for requests of a few dozen draws.
pub fn Blocks.new(item_count: Size) -> Blocks {
  claim result.cover(item_count)

  size = max(item_count.isqrt() / 2, 1)
  Blocks { size, count: item_count.ceil_div(size) }
}

// The claims are written in these terms.

pub spec fn Blocks.cover(self, item_count: Int) -> Bool { item_count <= @count * @size }

// The weight of the block's positions that are before `end`.
pub spec fn Blocks.weight_before(self, end: Int, block: Int, weights: [Int]) -> Int {
  require 0 <= end <= weights.size

  range_list(0, end).sum(position => if position / @size == block { weights[position] } else { 0 })
}

// The list has each block's weight.
pub spec fn Blocks.are_sums(self, sums: [Int], weights: [Int]) -> Bool {
  @are_sums_before(weights.size, sums, weights)
}

pub spec fn Blocks.are_sums_before(self, end: Int, sums: [Int], weights: [Int]) -> Bool {
  0 <= end <= weights.size
    and sums.size == @count
    and every block, sum in sums { sum == @weight_before(end, block, weights) }
}

// A block holds the tickets from its own first position's up to the next block's.
pub proof fn block_is_range(blocks: Blocks, end: Int, block: Int, weights: [Int]) {
  require 0 <= end <= weights.size, block >= 0
  decreases end
  claim blocks.weight_before(end, block, weights)
    == first_ticket(weights, min((block + 1) * blocks.size, end))
      - first_ticket(weights, min(block * blocks.size, end))

  if end > 0 { block_is_range(blocks, end - 1, block, weights) }
}

// A block's first ticket is that of its first position.
pub proof fn blocks_line_up(blocks: Blocks, sums: [Int], weights: [Int], block: Int) {
  require blocks.are_sums(sums, weights), 0 <= block <= sums.size
  decreases block
  claim first_ticket(sums, block) == first_ticket(weights, min(block * blocks.size, weights.size))

  if block > 0 {
    blocks_line_up(blocks, sums, weights, block - 1)
    block_is_range(blocks, weights.size, block - 1, weights)
  }
}

// A block weighs no more than all the positions do, so its weight fits wherever theirs does.
pub proof fn block_is_part(blocks: Blocks, end: Int, block: Int, weights: [Int]) {
  require are_weights(weights), 0 <= end <= weights.size
  decreases end
  claim 0
    <= blocks.weight_before(end, block, weights)
    <= first_ticket(weights, end)
    <= weights.sum()

  if end > 0 { block_is_part(blocks, end - 1, block, weights) }
}

// If each position's weight is split in two, then so is each block's.
pub proof fn block_adds_up(
  blocks: Blocks,
  end: Int,
  block: Int,
  whole: [Int],
  part: [Int],
  rest: [Int],
) {
  require 0 <= end <= whole.size, part.size == whole.size, rest.size == whole.size
  require every position, weight in whole { weight == part[position] + rest[position] }
  decreases end
  claim blocks.weight_before(end, block, whole)
    == blocks.weight_before(end, block, part) + blocks.weight_before(end, block, rest)

  if end > 0 { block_adds_up(blocks, end - 1, block, whole, part, rest) }
}

// Positions that have no weight needn't be visited.
pub proof fn sums_skip_gap(blocks: Blocks, start: Int, end: Int, sums: [Int], weights: [Int]) {
  require start <= end <= weights.size, blocks.are_sums_before(start, sums, weights)
  require every position in start..end { weights[position] == 0 }
  decreases end
  claim blocks.are_sums_before(end, sums, weights)

  if end > start { sums_skip_gap(blocks, start, end - 1, sums, weights) }
}
