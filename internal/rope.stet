// The tickets that a request hasn't drawn yet, as a list from which ranges can be cut.
//
// It's an AVL tree whose leaves are spans of consecutive numbers. A cut adds one leaf, so a lookup
// or a cut takes time logarithmic in the number of cuts so far, whatever order they come in.

pub type Rope = span(Span) | fork(Fork)

type Span { first: Int, size: Int }
  claim @first >= 0 and @size >= 0 and @first + @size <= Int.max_value()

type Fork { size: Int, height: Size, left: Rope, right: Rope }
  claim @size == @left.numbers().size + @right.numbers().size

// The list that a rope stands for.
pub spec fn Rope.numbers(self) -> [Int] {
  match self {
    :span(span) => range_list(span.first, span.first + span.size)
    :fork(fork) => fork.left.numbers() + fork.right.numbers()
  }
}

// Returns the numbers from 0 to size - 1.
pub fn Rope.new(size: Int) -> Rope {
  proved require size >= 0
  claim result.numbers() == range_list(0, size)

  :span(Span { first: 0, size })
}

pub fn Rope.size(self) -> Int {
  claim result == @numbers().size

  match self {
    :span(span) => span.size
    :fork(fork) => fork.size
  }
}

pub fn Rope.at(self, index: Int) -> Int {
  proved require 0 <= index < @numbers().size
  claim result == @numbers()[index]

  match self {
    :span(span) => span.first + index
    :fork(fork) if index < fork.left.size() => fork.left.at(index)
    :fork(fork) => fork.right.at(index - fork.left.size())
  }
}

// Cuts out the numbers at the indexes from start up to but not including end.
pub fn Rope.without(take self, start: Int, end: Int) -> Rope {
  proved require 0 <= start <= end <= @numbers().size
  claim result.numbers() == (old self).numbers()[..start] + (old self).numbers()[end..]

  if start == end { return self }

  match take self {
    :span(span) => joined(
      :span(Span { first: span.first, size: start }),
      :span(Span { first: span.first + end, size: span.size - end }),
    )
    :fork(fork) => {
      Fork { left, right, .. } = take fork
      middle = left.size()
      balanced(
        left.without(min(start, middle), min(end, middle)),
        right.without(max(start - middle, 0), max(end - middle, 0)),
      )
    }
  }
}

fn Rope.height(self) -> Size {
  match self {
    :span(_) => 0
    :fork(fork) => fork.height
  }
}

fn joined(take left: Rope, take right: Rope) -> Rope {
  proved require left.numbers().size + right.numbers().size <= Int.max_value()
  claim result.numbers() == (old left).numbers() + (old right).numbers()

  size = left.size() + right.size()
  height = Size.of(max(left.height(), right.height()) + 1) else panic("a rope fits in memory")
  :fork(Fork { size, height, left, right })
}

// Joins two ropes whose heights differ by at most 2, and rotates them to differ by at most 1.
fn balanced(take left: Rope, take right: Rope) -> Rope {
  proved require left.numbers().size + right.numbers().size <= Int.max_value()
  claim result.numbers() == (old left).numbers() + (old right).numbers()

  if left.height() > right.height() + 1 {
    (outer, inner) = halves(left)
    if outer.height() >= inner.height() { return joined(outer, joined(inner, right)) }
    (inner_left, inner_right) = halves(inner)
    joined(joined(outer, inner_left), joined(inner_right, right))
  } else if right.height() > left.height() + 1 {
    (inner, outer) = halves(right)
    if outer.height() >= inner.height() { return joined(joined(left, inner), outer) }
    (inner_left, inner_right) = halves(inner)
    joined(joined(left, inner_left), joined(inner_right, outer))
  } else {
    joined(left, right)
  }
}

fn halves(take rope: Rope) -> (Rope, Rope) {
  claim result.0.numbers() + result.1.numbers() == (old rope).numbers()

  :fork(fork) = take rope else panic("a rope that's taller than another is a fork")
  Fork { left, right, .. } = take fork
  (left, right)
}
