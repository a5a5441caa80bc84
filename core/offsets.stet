// Combines the keys of a hand's suits into the hand's number, by the sum that census.stet derives.
//
// The tables keep only the part of the census that some hand reaches. They're a graph, with a node
// for a position and the shape that's left there, and a branch for each shape that it can take.
//
// Every offset and term is scaled by the factorial of the number of suits. That clears the
// divisions out of choose_with_repeats, so a position's share is a polynomial in its index j, with
// whole coefficients:
//
//   offset + j * (terms[0] + (j + 1) * (terms[1] + (j + 2) * (terms[2] + …)))
//
// A scaled number is at most 8! * 2^48, which fits in a u64.

import ./census { Census, Choice, Position }
import ./counts { Count }
import ./decks { max_suits }
import ./keys { Key, Keys, index_of, key_of, kind_for, kind_of }
import ./search { last_where }
import ./shapes { Shapes }

const factorials: [u64; max_suits + 1] = [1, 1, 2, 6, 24, 120, 720, 5_040, 40_320]

data Branch { kind: u16, next_node: u32, holdings: Count }

// What numbering a hand needs from a node and a kind, so that each position waits for one load.
data Link {
  branch: u32,
  // Where the next node's link for kind 0 would be.
  next_links: i32,
}

// Fills the links that no hand follows. Its branch is out of range, so following one would panic.
const dead_end = Link { branch: u32.max_value(), next_links: 0 }

pub type Offsets {
  // Each node's first branch. Its branches are in order, and end where the next node's start.
  branch_starts: List<u32> = [0],
  branches: List<Branch> = [],
  // Each branch's offset.
  offsets: List<u64> = [],
  // For each branch, a row with as many terms as there are suits.
  terms: List<u64> = [],
  // A row for each node before the last position, with a link for each kind of its group.
  links: List<Link> = [],
  // Where the first node's link for kind 0 would be.
  first_links: Int,
}

// A node that's yet to be built.
data Reached {
  node: Int,
  // The keys are sorted, so a suit's shape is at most the highest that leads here in its group.
  highest_shape: Int,
}

// The census has to have a count that's in range.
pub fn Offsets.new(census: Census, shapes: Shapes) -> Offsets {
  var offsets = Offsets { first_links: links_of(0, census.positions[0], shapes) }

  // A position's nodes, by the shape that's left. They're built in the order they were reached.
  var level = Map.of_pairs([(shapes.whole(), Reached { node: 0, highest_shape: shapes.whole() })])
  var node_count = 1
  for at, position in census.positions {
    next_position = census.positions.get(at + 1)
    var next_level = Map<Int, Reached>()
    for left, reached in level {
      if next_position is not none { offsets.links.grow_by(shapes.count, dead_end) }
      for choice in position.choices[left] {
        if choice.shape > reached.highest_shape { break }
        unreached = Reached { node: node_count + next_level.size, highest_shape: 0 }
        edit next = next_level.get_or_insert(left - choice.shape, unreached)
        bound = if next_position?.group == position.group { choice.shape } else { shapes.whole() }
        next.highest_shape = max(next.highest_shape, bound)

        kind = kind_for(shapes, position.group, choice.shape)
        branch = offsets.add_branch(choice, kind, next.node, census.positions.size)
        if next_position is some(following) {
          link = Link { branch, next_links: links_of(next.node, following, shapes) }
          offsets.links[links_of(reached.node, position, shapes) + kind] = link
        }
      }

      offsets.branch_starts.push(u32(offsets.branches.size))
    }

    node_count += next_level.size
    level = next_level
  }

  offsets
}

// Where a node's link for kind 0 would be, given that its row starts with its group's first kind.
fn links_of(node: Int, position: Position, shapes: Shapes) -> i32 {
  i32(node * shapes.count - kind_for(shapes, position.group, 0))
}

fn Offsets.add_branch(edit self, choice: Choice, kind: Int, next: Int, suit_count: Int) -> u32 {
  scale = factorials[suit_count]
  @branches.push(Branch { kind: u16(kind), next_node: u32(next), holdings: choice.holdings })
  @offsets.push(u64(choice.offset) * scale)
  for at in 0..suit_count {
    @terms.push(u64(choice.ways[at]) * (scale / factorials[at + 1]))
  }

  u32(@branches.size - 1)
}

// The next two functions take the number of suits as a constant. Their loops then unroll, the keys
// stay in registers, and dividing by the scale is a multiplication.

// Takes the keys of a hand that could be dealt, from high to low.
pub inline fn Offsets.number<suit_count>(self, sorted: Keys) -> Size {
  var sum: u64 = 0, links = @first_links
  for at in 0..suit_count - 1 {
    link = @links[links + kind_of(sorted[at])]
    branch = Int(link.branch)
    terms = @terms[branch * suit_count..][..suit_count - at]
    sum += @offsets[branch] + polynomial(terms, index_of(sorted[at]))
    links = link.next_links
  }

  // The last suit has whatever shape is left, so its share is just its index.
  Int(sum / factorials[suit_count]) + index_of(sorted[suit_count - 1])
}

// Undoes `number`. It returns the keys from high to low. The number has to be below the count.
pub inline fn Offsets.sorted_keys<suit_count>(self, number: Size) -> [Key; suit_count] {
  var keys = [u64(0); suit_count], rest = u64(number) * factorials[suit_count], node = 0
  for at in 0..suit_count - 1 {
    first = Int(@branch_starts[node])
    offsets = @offsets[first..@branch_starts[node + 1]]
    branch = first + last_where(offsets.size, choice => offsets[choice] <= rest)
    rest -= @offsets[branch]

    terms = @terms[branch * suit_count..][..suit_count - at]
    index = highest_index(terms, @branches[branch].holdings, rest)
    rest -= polynomial(terms, index)
    keys[at] = key_of(@branches[branch].kind, index)
    node = @branches[branch].next_node
  }

  last_kind = @branches[@branch_starts[node]].kind
  keys[suit_count - 1] = key_of(last_kind, Int(rest / factorials[suit_count]))
  keys
}

inline fn polynomial(terms: [u64], index: Int) -> u64 {
  var value: u64 = 0
  for at, term in reverse terms { value = (value + term) * u64(index + at) }
  value
}

// The highest index whose polynomial is at most `limit`.
inline fn highest_index(terms: [u64], holdings: Count, limit: u64) -> Int {
  // Usually no other suit can have the same shape, and the polynomial is a straight line.
  if terms[1..].all(term => term == 0) { return Int(limit / terms[0]) }
  last_where(holdings, index => polynomial(terms, index) <= limit)
}
