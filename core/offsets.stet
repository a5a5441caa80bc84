// Combines the keys of a hand's suits into the hand's number, by the sum that census.stet derives.
//
// The tables keep only the part of the census that some hand reaches. They're a graph, with a node
// for a position and the shape that's left there, and a branch for each shape that it can take.
//
// Every offset and term is scaled by the factorial of the number of suits. That clears the
// divisions out of choose_with_repeats, so a position's share is a polynomial in its index j, with
// whole coefficients:
//
//   offset + j * (terms[0] + (j + 1) * (terms[1] + (j + 2) * (terms[2] + …)))
//
// A scaled number is at most 8! * 2^48, which fits in a u64.

import ./census { Census, Choice }
import ./counts { Count }
import ./decks { max_suits }
import ./ranking { Keys, index_of, key_of, kind_for, kind_of }
import ./search { last_where }
import ./shapes { Shapes }

const factorials: [u64; max_suits + 1] = [1, 1, 2, 6, 24, 120, 720, 5_040, 40_320]

// Fills the links that no hand follows. It's out of range, so following one would panic.
const no_branch = u32.max_value()

data Branch {
  kind: Int,
  holdings: Count,
  offset: u64,
  // The node for the next position.
  next: Int,
}

pub type Offsets {
  suit_count: Int,
  branches: List<Branch>,
  // A row of `suit_count` terms for each branch.
  terms: List<u64>,
  // For each node, its first branch. A node's branches are in order, and end at the next one's.
  branch_starts: List<Int>,
  // For each node, where its link for kind 0 would be.
  link_starts: List<Int>,
  // For each node, the branch that each kind of its group takes.
  links: List<u32>,
}

// A node that's yet to be built.
data Reached {
  node: Int,
  // The keys are sorted, so a suit's shape is at most the highest that leads here in its group.
  highest_shape: Int,
}

// The census has to have a count that's in range.
pub fn Offsets.new(census: Census, shapes: Shapes) -> Offsets {
  suit_count = census.positions.size
  var offsets = Offsets {
    suit_count,
    branches: [],
    terms: [],
    branch_starts: [0],
    link_starts: [],
    links: [],
  }

  // A position's nodes, by the shape that's left. They're built in the order they were reached.
  var level = Map.of_pairs([(shapes.whole(), Reached { node: 0, highest_shape: shapes.whole() })])
  var node_count = 1
  for at, position in census.positions {
    has_same_group_next = census.positions.get(at + 1)?.group == position.group
    var next_level = Map<Int, Reached>()
    for left, reached in level {
      link_start = offsets.links.size - kind_for(shapes, position.group, 0)
      offsets.link_starts.push(link_start)
      offsets.links.grow_by(shapes.count, no_branch)
      for choice in position.choices[left] {
        if choice.shape > reached.highest_shape { break }
        unreached = Reached { node: node_count + next_level.size, highest_shape: 0 }
        edit next = next_level.get_or_insert(left - choice.shape, unreached)
        bound = if has_same_group_next { choice.shape } else { shapes.whole() }
        next.highest_shape = max(next.highest_shape, bound)

        kind = kind_for(shapes, position.group, choice.shape)
        offsets.links[link_start + kind] = u32(offsets.branches.size)
        offsets.add_branch(choice, kind, next.node)
      }

      offsets.branch_starts.push(offsets.branches.size)
    }

    node_count += next_level.size
    level = next_level
  }

  offsets
}

fn Offsets.add_branch(edit self, choice: Choice, kind: Int, next: Int) {
  scale = factorials[@suit_count]
  @branches.push(Branch {
    kind,
    holdings: choice.holdings,
    offset: u64(choice.offset) * scale,
    next,
  })

  for at in 0..@suit_count {
    @terms.push(u64(choice.ways[at]) * (scale / factorials[at + 1]))
  }
}

// The keys have to be those of a hand that could be dealt.
pub fn Offsets.number(self, take keys: Keys) -> Size {
  sort_from_high(edit keys, @suit_count)

  var sum: u64 = 0, node = 0
  for at in 0..@suit_count {
    branch = @links[@link_starts[node] + kind_of(keys[at])]
    terms = @terms[branch * @suit_count..][..@suit_count - at]
    sum += @branches[branch].offset + polynomial(terms, u64(index_of(keys[at])))
    node = @branches[branch].next
  }

  Int(sum / factorials[@suit_count])
}

// Undoes `number`. It returns the keys from high to low. The number has to be below the count.
pub fn Offsets.sorted_keys(self, number: Size) -> Keys {
  var keys = [0; max_suits], rest = u64(number) * factorials[@suit_count], node = 0
  for at in 0..@suit_count {
    first = @branch_starts[node]
    choices = @branch_starts[node + 1] - first
    branch = first + last_where(choices, choice => @branches[first + choice].offset <= rest)
    rest -= @branches[branch].offset

    terms = @terms[branch * @suit_count..][..@suit_count - at]
    index = if terms[1..].all(term => term == 0) {
      Int(rest / terms[0])
    } else {
      last_where(@branches[branch].holdings, index => polynomial(terms, u64(index)) <= rest)
    }

    rest -= polynomial(terms, u64(index))
    keys[at] = key_of(@branches[branch].kind, index)
    node = @branches[branch].next
  }

  keys
}

fn polynomial(terms: [u64], index: u64) -> u64 {
  var value: u64 = 0
  for at, term in reverse terms { value = (value + term) * (index + u64(at)) }
  value
}

// A sorting network, since the order of a hand's suits is too random for a branch to predict.
fn sort_from_high(edit keys: Keys, count: Int) {
  for end in 1..count {
    for at in reverse 0..end {
      (keys[at], keys[at + 1]) = (max(keys[at], keys[at + 1]), min(keys[at], keys[at + 1]))
    }
  }
}
