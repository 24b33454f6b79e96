// The blocks' weights on any day.
//
// The changes are stored in order of day, with a snapshot of the weights after each stretch of as
// many changes as there are blocks. So a day's weights take one snapshot and less than a stretch of
// changes, and the snapshots take one number for each change, however many days there are.

// From this day on, the block is heavier by this weight, which may be negative.
pub data Change { day: Int, block: Size, weight: Int }

pub type Timeline {
  pub readonly changes: List<Change>,
  pub readonly block_count: Size,
  snapshots: List<Snapshot>,
}
  claim are_changes(@changes, @block_count) and @changes.sorted((a, b) => a.day < b.day)
  claim every snapshot in @snapshots {
    is_snapshot(snapshot.sums, snapshot.done, @changes, @block_count)
  }

// The blocks' weights after the first `done` changes.
data Snapshot { done: Size, sums: List<Int> }

// The changes may come in any order.
pub fn Timeline.new(take changes: List<Change>, block_count: Size) -> Timeline {
  proved require are_changes(changes, block_count)
  claim result.block_count == block_count
  claim gain(result.changes) == gain(old changes) and loss(result.changes) == loss(old changes)
  claim every day: Int {
    every block: Int {
      weight_on(day, block, result.changes) == weight_on(day, block, old changes)
    }
  }

  changes.sort_by_int(change => change.day)
  Timeline { snapshots: snapshots_of(changes, block_count), changes, block_count }
}

// Adds each block's weight on this day to its sum.
pub fn Timeline.add_weights(self, day: Int, edit sums: List<Int>) {
  proved require sums.size == @block_count
  proved require every sum in sums { 0 <= sum <= Int.max_value() - gain(@changes) }
  claim sums.size == @block_count
  claim every block, sum in sums { sum == (old sums)[block] + weight_on(day, block, @changes) }

  end = @changes.partition_point(change => change.day <= day)
  passed = @snapshots.partition_point(snapshot => snapshot.done <= end)

  var start: Size = 0
  if passed > 0 {
    snapshot = @snapshots[passed - 1]
    for done, weight in snapshot.sums {
      invariant sums.size == @block_count
      invariant every block, sum in sums {
        sum == (old sums)[block] + if block < done { snapshot.sums[block] } else { 0 }
      }

      proof net_weight_fits(done, @changes, snapshot.done)
      sums[done] += weight
    }

    start = snapshot.done
  }

  for done in start..end {
    invariant sums.size == @block_count
    invariant every block, sum in sums {
      sum == (old sums)[block] + net_weight(block, @changes[..done])
    }

    change = @changes[done]
    proof net_weight_fits(change.block, @changes, done + 1)
    sums[change.block] += change.weight
  }

  prove every block in 0..@block_count {
    weight_on(day, block, @changes) == net_weight(block, @changes[..end])
  } by {
    day_is_prefix(day, block, @changes, end)
  }
}

fn snapshots_of(changes: [Change], block_count: Size) -> List<Snapshot> {
  proved require are_changes(changes, block_count)
  claim every snapshot in result {
    is_snapshot(snapshot.sums, snapshot.done, changes, block_count)
  }

  // Every item may have a type of its own, so a short timeline mustn't take time for each block.
  if changes.size < block_count { return [] }

  var snapshots = List<Snapshot>(), sums = List.filled(block_count, 0)
  for done, change in changes {
    invariant is_snapshot(sums, done, changes, block_count)
    invariant every snapshot in snapshots {
      is_snapshot(snapshot.sums, snapshot.done, changes, block_count)
    }

    proof net_weight_fits(change.block, changes, done + 1)
    sums[change.block] += change.weight
    if (done + 1) % block_count == 0 { snapshots.push(Snapshot { done: done + 1, sums }) }
  }

  snapshots
}

// The claims are written in these terms.

pub spec fn weight_on(day: Int, block: Int, changes: [Change]) -> Int {
  changes.sum(change => if change.day <= day and change.block == block { change.weight } else { 0 })
}

pub spec fn gain(changes: [Change]) -> Int { changes.sum(change => max(change.weight, 0)) }

pub spec fn loss(changes: [Change]) -> Int { changes.sum(change => max(-change.weight, 0)) }

// No sum of these changes overflows, in any order.
pub spec fn are_changes(changes: [Change], block_count: Int) -> Bool {
  loss(changes) <= gain(changes) <= Int.max_value()
    and every change in changes { change.block < block_count }
}

spec fn net_weight(block: Int, changes: [Change]) -> Int {
  changes.sum(change => if change.block == block { change.weight } else { 0 })
}

spec fn is_snapshot(sums: [Int], done: Int, changes: [Change], block_count: Int) -> Bool {
  0 <= done <= changes.size
    and sums.size == block_count
    and every block, sum in sums { sum == net_weight(block, changes[..done]) }
}

proof fn net_weight_fits(block: Int, changes: [Change], done: Int) {
  require 0 <= done <= changes.size
  claim -loss(changes) <= net_weight(block, changes[..done]) <= gain(changes)
}

proof fn day_is_prefix(day: Int, block: Int, changes: [Change], end: Int) {
  require 0 <= end <= changes.size
  require every at, change in changes { (change.day <= day) == (at < end) }
  claim weight_on(day, block, changes) == net_weight(block, changes[..end])
}
