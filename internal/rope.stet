// The tickets that a request hasn't drawn yet, as a list from which ranges can be cut.
//
// It's an AVL tree whose leaves are spans of consecutive numbers. A cut adds one leaf, so a lookup
// or a cut takes time logarithmic in the number of cuts so far, whatever order they come in.

pub type Rope = span(Span) | fork(Fork)

type Span { first: Int, size: Int }
  claim @first >= 0 and @size >= 0 and @first + @size <= Int.max_value()

type Fork { size: Int, height: Size, left: Rope, right: Rope }
  claim @size == @left.numbers().size + @right.numbers().size
  claim @height == max(@left.depth(), @right.depth()) + 1 and tilt(@left, @right) <= 1

// The list that a rope stands for.
pub spec fn Rope.numbers(self) -> [Int] {
  match self {
    :span(span) => range_list(span.first, span.first + span.size)
    :fork(fork) => fork.left.numbers() + fork.right.numbers()
  }
}

// The most forks that a lookup goes through.
spec fn Rope.depth(self) -> Int {
  claim result >= 0

  match self {
    :span(_) => 0
    :fork(fork) => max(fork.left.depth(), fork.right.depth()) + 1
  }
}

spec fn tilt(left: Rope, right: Rope) -> Int { (left.depth() - right.depth()).abs() }

// Returns the numbers from 0 to size - 1.
pub fn Rope.new(size: Int) -> Rope {
  proved require size >= 0
  claim result.numbers() == range_list(0, size)

  :span(Span { first: 0, size })
}

pub fn Rope.size(self) -> Int {
  claim result == @numbers().size

  match self {
    :span(span) => span.size
    :fork(fork) => fork.size
  }
}

pub fn Rope.at(self, index: Int) -> Int {
  proved require 0 <= index < @numbers().size
  claim result == @numbers()[index]

  match self {
    :span(span) => span.first + index
    :fork(fork) if index < fork.left.size() => fork.left.at(index)
    :fork(fork) => fork.right.at(index - fork.left.size())
  }
}

// Cuts out the numbers at the indexes from start up to but not including end.
pub fn Rope.without(take self, start: Int, end: Int) -> Rope {
  proved require 0 <= start <= end <= @numbers().size
  claim result.numbers() == (old self).numbers()[..start] + (old self).numbers()[end..]
  claim 0 <= result.depth() - (old self).depth() <= 1

  if start == end { return self }

  match take self {
    :span(span) => joined(
      :span(Span { first: span.first, size: start }),
      :span(Span { first: span.first + end, size: span.size - end }),
    )
    :fork(fork) => {
      Fork { left, right, .. } = take fork
      middle = left.size()
      balanced(
        left.without(min(start, middle), min(end, middle)),
        right.without(max(start - middle, 0), max(end - middle, 0)),
      )
    }
  }
}

fn Rope.height(self) -> Size {
  claim result == @depth()

  match self {
    :span(_) => 0
    :fork(fork) => fork.height
  }
}

fn joined(take left: Rope, take right: Rope) -> Rope {
  proved require tilt(left, right) <= 1
  proved require left.numbers().size + right.numbers().size <= Int.max_value()
  claim result.numbers() == (old left).numbers() + (old right).numbers()
  claim result.depth() == max((old left).depth(), (old right).depth()) + 1

  size = left.size() + right.size()
  height = Size.of(max(left.height(), right.height()) + 1) else panic("a rope fits in memory")
  :fork(Fork { size, height, left, right })
}

// Joins two ropes whose heights differ by at most 2, and rotates them to differ by at most 1.
fn balanced(take left: Rope, take right: Rope) -> Rope {
  proved require tilt(left, right) <= 2
  proved require left.numbers().size + right.numbers().size <= Int.max_value()
  claim result.numbers() == (old left).numbers() + (old right).numbers()

  // Joining adds a level, which a rotation may take away again.
  spec growth = result.depth() - max((old left).depth(), (old right).depth())
  claim growth == 1 or (growth == 0 and tilt(old left, old right) == 2)

  if left.height() > right.height() + 1 {
    (outer, inner) = halves(left)
    if outer.height() >= inner.height() { return joined(outer, joined(inner, right)) }
    (inner_left, inner_right) = halves(inner)
    joined(joined(outer, inner_left), joined(inner_right, right))
  } else if right.height() > left.height() + 1 {
    (inner, outer) = halves(right)
    if outer.height() >= inner.height() { return joined(joined(left, inner), outer) }
    (inner_left, inner_right) = halves(inner)
    joined(joined(left, inner_left), joined(inner_right, outer))
  } else {
    joined(left, right)
  }
}

fn halves(take rope: Rope) -> (Rope, Rope) {
  proved require rope is :fork(_)
  claim result.0.numbers() + result.1.numbers() == (old rope).numbers()

  :fork(fork) = take rope else never
  Fork { left, right, .. } = take fork
  (left, right)
}
