fn Rope.list(self) -> List<Int> { List.filled_by(@size(), index => @at(index)) }

// Measures the tree, since a mistake in its stored heights would make any shape look balanced.
fn Rope.measured_depth(self) -> Int {
  :fork(fork) = self else return 0
  1 + max(fork.left.measured_depth(), fork.right.measured_depth())
}

fn Rope.span_count(self) -> Int {
  :fork(fork) = self else return 1
  fork.left.span_count() + fork.right.span_count()
}

fn Rope.is_balanced(self) -> Bool {
  :fork(fork) = self else return true
  @height() == @measured_depth()
    and (fork.left.height() - fork.right.height()).abs() <= 1
    and fork.left.is_balanced()
    and fork.right.is_balanced()
}

test "a cut closes the gap that it leaves" {
  expect Rope.new(8).without(2, 5).list() == [0, 1, 5, 6, 7]
  expect Rope.new(8).without(2, 5).without(1, 3).list() == [0, 6, 7]
  expect Rope.new(8).without(0, 8).size() == 0
}

test "it behaves like a list, and stays balanced" (cuts: List<(u8, u8)>) {
  var rope = Rope.new(200), model = List.filled_by(200, number => number)
  for (place, length) in cuts {
    start = Int(place) % (model.size + 1)
    end = min(start + Int(length) % 8, model.size)
    rope = rope.without(start, end)
    model.remove_range(start, end)
    expect rope.list() == model and rope.is_balanced()
  }
}

type Order = ascending | descending | inward

test "cuts that come in order don't make it deep" {
  order = each(Order.all)
  var rope = Rope.new(10_000)
  for cut in 0..1000 {
    start = match order {
      :ascending => cut
      :descending => rope.size() - 1 - cut
      :inward => if cut % 2 == 0 { cut } else { rope.size() - 1 - cut }
    }

    rope = rope.without(start, start + 1)
  }

  expect rope.is_balanced() and rope.height() <= 14 and rope.span_count() <= 1001
}
