// Holds the blocks' weights that one request has worked out, until the last request in the batch
// that needs them has had its turn. A request's turn is its position in the batch.

pub type Memo<K: Key + Copy + Owned> {
  last_turns: Map<K, Int>,
  pub readonly sums: Map<K, List<Int>>,
}

pub fn Memo.new() -> Memo<K> {
  claim result.sums.is_empty()

  Memo { last_turns: Map(), sums: Map() }
}

// Call this for each request in order, before any has its turn.
pub fn Memo.plan(edit self, key: K, turn: Int) { @last_turns[key] = turn }

// Holds the sums if a later request needs them.
pub fn Memo.offer(edit self, key: K, turn: Int, sums: [Int]) {
  if @last_turns.get(key) is some(last) and turn < last and not @sums.has(key) { @sums[key] = sums }
}

// Drops the sums unless a later request needs them.
pub fn Memo.end_turn(edit self, key: K, turn: Int) {
  if @last_turns.get(key) == turn { @sums.swap_remove(key) }
}
