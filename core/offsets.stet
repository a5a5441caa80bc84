// Combines the keys of a hand's suits into the hand's number, by the sum that census.stet derives.
//
// The tables keep only the part of the census that some hand reaches. They're a graph, with a node
// for a position and the shape that's left there, and a branch for each shape that it can take.
//
// Every count here is doubled. That clears the division out of choose_with_repeats(j, 2), so a
// position's share is a polynomial in its index j, with whole coefficients:
//
//   offset + j * (linear + j * square)
//
// Where three or more suits can have the same shape, which is rare, there are higher terms too.

import ./census { Census, Choice }
import ./counts { Count, too_many }
import ./decks { max_suits }
import ./keys { Index, Keys, Kind, index_of, kind_for, kind_of }
import ./search { last_where }
import ./shapes { Shapes }

type Doubled = Int where 0 <= it <= 2 * too_many

// A node's guide has at least this many entries for each of its branches, unless it has one for
// each number. So a search seldom has to go past the branch that the guide names.
const entries_per_branch = 8

// Entry e of a node's guide is the branch that holds the doubled number e << shift.
data Node { guide: u32 = 0, shift: u8 where it < 64 = 0 }

data Branch {
  offset: Doubled = 0,
  linear: Doubled = 0,
  square: Doubled = 0,
  // Where the next branch's numbers start.
  end: Doubled = 0,
  holdings: Count = 0,
  // Its row of `higher_ways`, or 0 if it has no higher terms.
  higher: u32 = 0,
  kind: u16 = 0,
  next: Node = Node {},
}

// Each node has a row of links, with one for each kind from its first to its last. A row is named
// by where its link for kind 0 would be. With many rounds, nearly all the links are for kinds that
// no hand has there, so they're kept apart from the branches, which are seven times as large.
data Link { branch: u32, next_row: i32 }

// Its branch is out of range, so following it would panic.
const dead_end = Link { branch: u32.max_value(), next_row: 0 }

// Where a node's tables are.
data Entrance { row: i32 = 0, node: Node = Node {} }

// A choice's ways, and the most suits that can take its shape.
data HigherWays { ways: [Count; max_suits] = [0; max_suits], most_suits: Int = 0 }

pub type Offsets {
  first: Entrance = Entrance {},
  links: List<Link> = [],
  branches: List<Branch> = [],
  guides: List<u32> = [],
  higher_ways: List<HigherWays> = [HigherWays {}],
}

// Takes the part of a census that's reached, whose count has to be in range.
pub fn Offsets.new(census: Census, shapes: Shapes) -> Offsets {
  var offsets = Offsets {}, next_nodes = Map<Int, Entrance>()

  // A list that grew by doubling could take three times the room.
  offsets.links.reserve(census.positions.sum(position => position.choices.sum(row_size)))
  offsets.branches.reserve(census.positions.sum(position => position.choices.sum(row => row.size)))

  // This works from the last position back, so that a branch's next node has been built.
  for position in reverse census.positions {
    var nodes = Map<Int, Entrance>()
    for left, choices in position.choices {
      if choices.is_empty() { continue }
      first_kind = kind_for(shapes, position.group, 0)
      nodes[left] = offsets.add_node(
        choices,
        first_kind,
        shape => next_nodes.get(left - shape) else Entrance {},
      )
    }

    next_nodes = nodes
  }

  offsets.first = next_nodes.get(shapes.whole()) else panic("every hand starts here")
  offsets
}

fn row_size(choices: List<Choice>) -> Int {
  if choices.is_empty() { 0 } else { choices[choices.size - 1].shape - choices[0].shape + 1 }
}

// `first_kind` is the kind of shape 0, and `next_node` gives the node that a shape leads to.
fn Offsets.add_node(
  edit self,
  choices: [Choice],
  first_kind: Kind,
  next_node: fn(Int) -> Entrance,
) -> Entrance {
  (row, first_branch) = (@links.size - (first_kind + choices[0].shape), @branches.size)
  for choice in choices {
    (kind, next) = (first_kind + choice.shape, next_node(choice.shape))
    @links.grow_to(row + kind, dead_end)
    @links.push(Link { branch: u32(@branches.size), next_row: next.row })
    branch = @branch_for(choice, kind, next.node)
    @branches.push(branch)
  }

  last = @branches[@branches.size - 1].end - 1
  shift = if choices.size == 1 {
    last.bit_width()
  } else {
    max(1, last.bit_width() - (choices.size * entries_per_branch).bit_width() - 1)
  }

  guide = @guides.size
  var branch = first_branch
  for entry in 0..=last >> shift {
    while @branches[branch].end <= entry << shift { branch += 1 }
    @guides.push(u32(branch))
  }

  Entrance { row: i32(row), node: Node { guide: u32(guide), shift: u8(shift) } }
}

fn Offsets.branch_for(edit self, choice: Choice, kind: Kind, next: Node) -> Branch {
  (offset, size) = (2 * choice.offset, 2 * choice.size())
  var branch = Branch {
    offset,
    linear: size,
    end: offset + size,
    holdings: choice.holdings,
    kind: u16(kind),
    next,
  }

  // With one holding, as for a suit with no cards, the index is 0 whatever the polynomial is.
  if choice.holdings == 1 { return branch }
  (branch.linear, branch.square) = (2 * choice.ways[0] + choice.ways[1], choice.ways[1])
  if choice.ways.find_last_where(ways => ways > 0) is some(last) and last >= 2 {
    branch.higher = u32(@higher_ways.size)
    @higher_ways.push(HigherWays { ways: choice.ways, most_suits: last + 1 })
  }

  branch
}

// The next two functions take the number of suits as a constant, so that their loops unroll.

// Takes the keys of a hand that could be dealt, from high to low.
pub inline fn Offsets.number<suit_count>(self, sorted: Keys) -> Size {
  var sum = 0, row = @first.row
  for at in 0..suit_count - 1 {
    link = @links[Int(row) + kind_of(sorted[at])]
    branch = @branches[link.branch]
    index = index_of(sorted[at])
    sum += branch.offset + branch.quadratic(index)
    if at + 2 < suit_count and branch.higher != 0 {
      sum += higher_terms(@higher_ways[branch.higher], index)
    }

    row = link.next_row
  }

  // The last suit has whatever shape is left, so its share is just its index.
  (sum >> 1) + index_of(sorted[suit_count - 1])
}

// Undoes `number`, and calls `visit` with each position and the kind and index of its key. The
// number has to be below the count.
pub inline fn Offsets.split<suit_count>(self, number: Size, visit: fn(Int, Kind, Index)) {
  var rest: Doubled = 2 * number, node = @first.node
  for at in 0..suit_count - 1 {
    var found = Int(@guides[Int(node.guide) + (rest >> node.shift)])
    while @branches[found].end <= rest { found += 1 }
    branch = @branches[found]
    (index, left) = @divide(branch, rest - branch.offset)
    visit(at, branch.kind, index)
    (rest, node) = (left, branch.next)
  }

  visit(suit_count - 1, @branches[@guides[node.guide]].kind, rest >> 1)
}

inline fn Branch.quadratic(self, index: Index) -> Int { index * (@linear + index * @square) }

inline fn higher_terms(higher: HigherWays, index: Index) -> Int {
  // This stops at the last term that has any ways, since later groups may be too many to count.
  var sum = 0, groups = 2 * index
  for size in 2..=max_suits {
    if size > higher.most_suits { break }
    groups = groups * (index + size - 1) / size
    if size >= 3 { sum += groups * higher.ways[size - 1] }
  }

  sum
}

// Returns the highest index whose polynomial is at most `rest`, and what that leaves over.
inline fn Offsets.divide(self, branch: Branch, rest: Doubled) -> (Index, Doubled) {
  // Usually no other suit can have the same shape, and the polynomial is a straight line.
  if branch.square | Int(branch.higher) == 0 { return (rest / branch.linear, rest % branch.linear) }

  if branch.higher == 0 {
    // Rounding could put the root on the wrong side of a whole number, so it's only a guess.
    (a, b) = (F64(branch.square), F64(branch.linear))
    root = ((b * b + 4.0 * a * F64(rest + 1)).sqrt() - b) * (0.5 / a)
    if root.to_int(0, branch.holdings - 1) is some(index) {
      left = rest - branch.quadratic(index)
      if 0 <= left < branch.linear + branch.square * (2 * index + 1) { return (index, left) }
    }
  }

  @search(branch, rest)
}

// The same as `divide`, for any polynomial.
fn Offsets.search(self, branch: Branch, rest: Doubled) -> (Index, Doubled) {
  ways = @higher_ways[branch.higher]
  index = last_where(branch.holdings, j => branch.quadratic(j) + higher_terms(ways, j) <= rest)
  (index, rest - branch.quadratic(index) - higher_terms(ways, index))
}
