test "a day's weights are the sums of the changes up to it" (drawn: List<(u8, u8, i8)>) {
  changes = drawn.map(((day, block, weight)) => Change { day: day % 8, block: block % 3, weight })
  timeline = Timeline.new(changes, 3)
  for day in -1..=8 {
    var sums = List.filled(3, 1000), expected = List.filled(3, 1000)
    timeline.add_weights(day, edit sums)
    for change in changes {
      if change.day <= day { expected[change.block] += change.weight }
    }

    expect sums == expected
  }
}

test "there's one snapshot for each stretch of as many changes as there are blocks" {
  size = each(0, 9, 10, 35)
  timeline = Timeline.new(List.filled_by(size, day => Change { day, block: 0, weight: 1 }), 10)
  expect timeline.snapshots.map(snapshot => Int(snapshot.done))
    == List.filled_by(size / 10, stretch => 10 * (stretch + 1))
}
