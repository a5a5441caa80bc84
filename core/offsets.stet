// Combines the keys of a hand's suits into the hand's number, by the sum that census.stet derives.
//
// The tables keep only the part of the census that some hand reaches. They're a graph, with a node
// for a position and the shape that's left there, and a branch for each shape that it can take.
//
// Every count here is doubled. That clears the division out of choose_with_repeats(j, 2), so a
// position's share is a polynomial in its index j, with whole coefficients:
//
//   offset + j * (linear + j * square)
//
// Where three or more suits can have the same shape, which is rare, there are higher terms too.

import ./census { Census, Choice }
import ./counts { Count, too_many }
import ./decks { max_suits }
import ./keys { Index, Keys, Kind, index_of, kind_for, kind_of }
import ./search { last_where }
import ./shapes { Shapes }

type Doubled = Int where 0 <= it <= 2 * too_many

// A node's guide has at least this many entries for each of its branches, unless it has one for
// each number. So a search seldom has to go past the branch that the guide names.
const entries_per_branch = 8

data Node {
  // Where its branch for kind 0 would be. It has a branch for each kind from its first to its last.
  row: i32 = 0,
  // Where its guide starts. Entry e has the kind whose branch holds the doubled number e << shift.
  guide: u32 = 0,
  shift: u8 where it < 64 = 0,
}

// The default is for a kind that no hand has here. It holds no numbers.
data Branch {
  offset: Doubled = 0,
  linear: Doubled = 0,
  square: Doubled = 0,
  // Where the next branch's numbers start.
  end: Doubled = 0,
  holdings: Count = 0,
  // Its row of `higher_ways`, or 0 if it has no higher terms.
  higher: u32 = 0,
  next: Node = Node {},
}

// A choice's ways, and the most suits that can take its shape.
data HigherWays { ways: [Count; max_suits] = [0; max_suits], most_suits: Int = 0 }

pub type Offsets {
  first: Node = Node {},
  branches: List<Branch> = [],
  guides: List<u16> = [],
  higher_ways: List<HigherWays> = [HigherWays {}],
}

// Takes the part of a census that's reached, whose count has to be in range.
pub fn Offsets.new(census: Census, shapes: Shapes) -> Offsets {
  // This works from the last position back, so that a branch's next node has been built.
  var offsets = Offsets {}, next_nodes = Map<Int, Node>()
  for position in reverse census.positions {
    var nodes = Map<Int, Node>()
    for left, choices in position.choices {
      if choices.is_empty() { continue }
      first_kind = kind_for(shapes, position.group, 0)
      nodes[left] =
        offsets.add_node(choices, first_kind, shape => next_nodes.get(left - shape) else Node {})
    }

    next_nodes = nodes
  }

  offsets.first = next_nodes.get(shapes.whole()) else panic("every hand starts here")
  offsets
}

// `first_kind` is the kind of shape 0, and `next_node` gives the node that a shape leads to.
fn Offsets.add_node(
  edit self,
  choices: [Choice],
  first_kind: Kind,
  next_node: fn(Int) -> Node,
) -> Node {
  row = @branches.size - (first_kind + choices[0].shape)
  for choice in choices {
    @branches.grow_to(row + first_kind + choice.shape, Branch {})
    branch = @branch_for(choice, next_node(choice.shape))
    @branches.push(branch)
  }

  last = @branches[@branches.size - 1].end - 1
  shift = if choices.size == 1 {
    last.bit_width()
  } else {
    max(1, last.bit_width() - (choices.size * entries_per_branch).bit_width() - 1)
  }

  guide = @guides.size
  var kind = first_kind + choices[0].shape
  for entry in 0..=last >> shift {
    while @branches[row + kind].end <= entry << shift { kind += 1 }
    @guides.push(u16(kind))
  }

  Node { row: i32(row), guide: u32(guide), shift: u8(shift) }
}

fn Offsets.branch_for(edit self, choice: Choice, next: Node) -> Branch {
  (offset, size) = (2 * choice.offset, 2 * choice.size())
  var branch = Branch { offset, linear: size, end: offset + size, holdings: choice.holdings, next }

  // With one holding, as for a suit with no cards, the index is 0 whatever the polynomial is.
  if choice.holdings == 1 { return branch }
  (branch.linear, branch.square) = (2 * choice.ways[0] + choice.ways[1], choice.ways[1])
  if choice.ways.find_last_where(ways => ways > 0) is some(last) and last >= 2 {
    branch.higher = u32(@higher_ways.size)
    @higher_ways.push(HigherWays { ways: choice.ways, most_suits: last + 1 })
  }

  branch
}

// The next two functions take the number of suits as a constant, so that their loops unroll.

// Takes the keys of a hand that could be dealt, from high to low.
pub inline fn Offsets.number<suit_count>(self, sorted: Keys) -> Size {
  var sum = 0, row = @first.row
  for at in 0..suit_count - 1 {
    branch = @branches[Int(row) + kind_of(sorted[at])]
    index = index_of(sorted[at])
    sum += branch.offset + branch.quadratic(index)
    if at + 2 < suit_count and branch.higher != 0 {
      sum += higher_terms(@higher_ways[branch.higher], index)
    }

    row = branch.next.row
  }

  // The last suit has whatever shape is left, so its share is just its index.
  (sum >> 1) + index_of(sorted[suit_count - 1])
}

// Undoes `number`, and calls `visit` with each position and the kind and index of its key. The
// number has to be below the count.
pub inline fn Offsets.split<suit_count>(self, number: Size, visit: fn(Int, Kind, Index)) {
  var rest: Doubled = 2 * number, node = @first
  for at in 0..suit_count - 1 {
    var kind = Int(@guides[Int(node.guide) + (rest >> node.shift)])
    while @branches[Int(node.row) + kind].end <= rest { kind += 1 }
    branch = @branches[Int(node.row) + kind]
    (index, left) = @divide(branch, rest - branch.offset)
    visit(at, kind, index)
    (rest, node) = (left, branch.next)
  }

  visit(suit_count - 1, @guides[node.guide], rest >> 1)
}

inline fn Branch.quadratic(self, index: Index) -> Int { index * (@linear + index * @square) }

inline fn higher_terms(higher: HigherWays, index: Index) -> Int {
  // This stops at the last term that has any ways, since later groups may be too many to count.
  var sum = 0, groups = 2 * index
  for size in 2..=max_suits {
    if size > higher.most_suits { break }
    groups = groups * (index + size - 1) / size
    if size >= 3 { sum += groups * higher.ways[size - 1] }
  }

  sum
}

// Returns the highest index whose polynomial is at most `rest`, and what that leaves over.
inline fn Offsets.divide(self, branch: Branch, rest: Doubled) -> (Index, Doubled) {
  // Usually no other suit can have the same shape, and the polynomial is a straight line.
  if branch.square | Int(branch.higher) == 0 { return (rest / branch.linear, rest % branch.linear) }

  if branch.higher == 0 {
    // Rounding could put the root on the wrong side of a whole number, so it's only a guess.
    (a, b) = (F64(branch.square), F64(branch.linear))
    root = ((b * b + 4.0 * a * F64(rest + 1)).sqrt() - b) * (0.5 / a)
    if root.to_int(0, branch.holdings - 1) is some(index) {
      left = rest - branch.quadratic(index)
      if 0 <= left < branch.linear + branch.square * (2 * index + 1) { return (index, left) }
    }
  }

  @search(branch, rest)
}

// The same as `divide`, for any polynomial.
fn Offsets.search(self, branch: Branch, rest: Doubled) -> (Index, Doubled) {
  ways = @higher_ways[branch.higher]
  index = last_where(branch.holdings, j => branch.quadratic(j) + higher_terms(ways, j) <= rest)
  (index, rest - branch.quadratic(index) - higher_terms(ways, index))
}
