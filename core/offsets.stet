// Combines the keys of a hand's suits into the hand's number, by the sum that census.stet derives.
//
// The tables keep only the part of the census that some hand reaches. They're a graph, with a node
// for a position and the shape that's left there, and a branch for each shape that it can take.
//
// Every count here is doubled. That clears the division out of choose_with_repeats(j, 2), so a
// position's share is a polynomial in its index j, with whole coefficients:
//
//   offset + j * (linear + j * square)
//
// Where three or more suits can have the same shape, which is rare, there are higher terms too.

import ./census { Census, ShapeOption, option_for, has_option, has_options, is_in_place, is_rising }
import ./counts { Count, as_count, max_count, multisets, too_many }
import ./decks { max_suits }
import ./keys {
  Index, Key, Keys, Category, are_keys_for, index_of, is_key_for, key_of, category_for, category_of,
}
import ./math/guides { shifted, starts_with, unshifted }
import ./math/numbers { index_for, is_number, category_at, left_for, rest_for, shape_for }
import ./math/paths { Game }
import ./math/polynomials { item, polynomial }
import ./shapes { Shapes, max_shapes }

part proofs/offsets

type Doubled = Int where 0 <= it <= 2 * too_many

// A node's guide has at least this many entries for each of its branches, unless it has one for
// each number. So a search seldom has to go past the branch that the guide names.
const entries_per_branch = 8

// Entry e of a node's guide is the branch that holds the doubled number e << shift.
data Node { guide: u32 = 0, shift: u8 where it < 64 = 0 }

data Branch {
  offset: Doubled = 0,
  linear: Doubled = 0,
  square: Doubled = 0,
  // Where the next branch's numbers start.
  end: Doubled = 0,
  holdings: Count = 0,
  // Its row of `higher_ways`, or 0 if it has no higher terms.
  higher: u32 = 0,
  category: u16 = 0,
  next: Node = Node {},
}

// Each node has a row of links, with one for each category from its first to its last. A row is
// named by where its link for category 0 would be. With many rounds, nearly all the links are for
// categories that no hand has there, so they're kept apart from the branches, which are seven times
// as large.
data Link { branch: u32, next_row: i32 }

// Its branch is out of range, so following it would panic.
const dead_end = Link { branch: u32.max_value(), next_row: 0 }

// Where a node's tables are.
data Entrance { row: i32 = 0, node: Node = Node {} }

// An option's ways, and the most suits that can take its shape.
data HigherWays {
  ways: [Count; max_suits] = [0; max_suits],
  most_suits: Int where 0 <= it <= max_suits = 0,
}

pub type Offsets {
  pub readonly game: ProofOnly<Game>,
  first: Entrance = Entrance {},
  links: List<Link> = [],
  branches: List<Branch> = [],
  guides: List<u32> = [],
  higher_ways: List<HigherWays> = [HigherWays {}],
}

// Takes the part of a census that's reached, whose count has to be in range.
pub fn Offsets.new(census: Census, shapes: Shapes) -> Offsets {
  proved require census.is_right() and shapes == census.game.shapes

  claim result.game == census.game and result.is_right()

  var offsets = Offsets { game: census.game }, nodes = List.filled(shapes.count, Entrance {})

  // A list that grew by doubling could take three times the room.
  offsets.links.reserve(census.positions.sum(position => position.options.sum(row_size)))
  offsets.branches.reserve(census.positions.sum(position => position.options.sum(row => row.size)))

  // This works from the last position back, so that a branch's next node has been built.
  proof nothing_to_lead(offsets, nodes, census.positions.size, shapes.count)
  for at, position in reverse census.positions {
    first_category = category_for(shapes, position.group, 0)
    nodes = offsets.add_nodes(proof_only(at), position.options, first_category, nodes)
  }

  spec before = offsets
  offsets.first = nodes[shapes.whole()]
  proof first_node_leads(before, offsets, nodes)
  offsets
}

// Returns a position's node for each shape that can be left. `first_category` is the category of
// shape 0.
fn Offsets.add_nodes(
  edit self,
  at: ProofOnly<Int>,
  rows: [List<ShapeOption>],
  first_category: Category,
  next_nodes: [Entrance],
) -> List<Entrance> {
  proved require @game.count() <= max_count and 0 <= at < @game.size() and @has_blank_ways()
  proved require has_options(@game, at, rows)
    and first_category == @game.category(@game.deck.group_at(at), 0)
  proved require next_nodes.size == @game.shapes.count
    and @are_nodes(next_nodes, at + 1, next_nodes.size)

  claim @game == old @game and @has_blank_ways()
  claim result.size == next_nodes.size and @are_nodes(result, at, result.size)

  var nodes = List.filled(rows.size, Entrance {})
  for left, options in rows {
    spec before = self
    spec earlier = nodes
    if not options.is_empty() {
      nodes[left] = @add_node(options, first_category, next_nodes[..left + 1])
    }

    proof {
      still_are_nodes(before, self, earlier, at, left)
      adding_node(self, at, rows, left, earlier, nodes, next_nodes)
    }
  }

  nodes
}

fn row_size(options: List<ShapeOption>) -> Int {
  if options.is_empty() { 0 } else { options[options.size - 1].shape - options[0].shape + 1 }
}

// `next` has the next position's nodes, up to the one for the shape that's left here.
fn Offsets.add_node(
  edit self,
  options: [ShapeOption],
  first_category: Category,
  next: [Entrance],
) -> Entrance {
  proved require is_rising(options) and @has_blank_ways()

  claim @extends(old self) and @has_node(result, options, first_category, next)

  (row, first_branch) = (@links.size - (first_category + options[0].shape), @branches.size)
  for at, option in options {
    invariant @extends(old self) and @branches.size == first_branch + at
    invariant @links.size
      == row + first_category + if at == 0 { options[0].shape } else { options[at - 1].shape + 1 }
    invariant every i in 0..at {
      @has_branch(row, first_branch + i, options[i], first_category, next)
    }

    (category, entrance) = (first_category + option.shape, next[next.size - 1 - option.shape])
    @links.grow_to(row + category, dead_end)
    @links.push(Link { branch: u32(@branches.size), next_row: entrance.row })
    branch = branch_for(option, category, entrance.node, edit @higher_ways)
    @branches.push(branch)
  }

  entrance = Entrance { row: i32(row), node: @add_guide(first_branch) }
  entrance
}

// Makes a node of the branches from `first` on.
fn Offsets.add_guide(edit self, first: Size) -> Node {
  claim self == Offsets { ..old self, guides: @guides } and starts_with(@guides, old @guides)
  claim @has_guide(result, first)

  (size, last) = (@branches.size - first, @branches[@branches.size - 1].end - 1)
  shift = if size == 1 {
    last.bit_width()
  } else {
    max(1, last.bit_width() - (size * entries_per_branch).bit_width() - 1)
  }

  node = Node { guide: u32(@guides.size), shift: u8(shift) }
  var branch: Int = first
  for entry in 0..(last >> shift) + 1 {
    invariant starts_with(@guides, old @guides) and @guides.size == node.guide + entry
    invariant every done in 0..entry {
      is_entry(@branches, first, @guides[node.guide + done], unshifted(done, shift))
    }

    invariant first <= branch <= max(first, @branches.size)
    invariant every earlier in Int(first)..branch {
      @branches[earlier].end <= unshifted(entry, shift)
    }

    while @branches[branch].end <= entry << shift {
      invariant every earlier in Int(first)..branch {
        @branches[earlier].end <= unshifted(entry, shift)
      }

      branch += 1
    }

    @guides.push(u32(branch))
  }

  node
}

fn branch_for(
  option: ShapeOption,
  category: Category,
  next: Node,
  edit higher_ways: List<HigherWays>,
) -> Branch {
  proved require higher_ways.size > 0 and higher_ways[0].most_suits == 0

  claim starts_with(higher_ways, old higher_ways) and result.higher < higher_ways.size
  claim result.category == category and result.next == next
  claim is_made_from(result, higher_ways[result.higher], option)

  (offset, size) = (2 * option.offset, 2 * option.size())
  var branch = Branch {
    offset,
    linear: size,
    end: offset + size,
    holdings: option.holdings,
    category: u16(category),
    next,
  }

  // With one holding, as for a suit with no cards, the index is 0 whatever the polynomial is.
  if option.holdings == 1 { return branch }
  (branch.linear, branch.square) = (2 * option.ways[0] + option.ways[1], option.ways[1])
  if option.ways.find_last_where(ways => ways > 0) is some(last) and last >= 2 {
    branch.higher = u32(higher_ways.size)
    higher_ways.push(HigherWays { ways: option.ways, most_suits: last + 1 })
  }

  branch
}

// The next two functions take the number of suits as a constant, so that their loops unroll.

// Takes the keys of a hand that could be dealt, from high to low.
pub inline fn Offsets.number<suit_count>(self, sorted: Keys, number: ProofOnly<Int>) -> Size {
  proved require @is_right() and suit_count == @game.size()
  proved require is_number(@game, number) and are_keys_for(@game, number, sorted)

  claim result == number

  var sum = 0, row = @first.row
  proof numbers.ends_of_number(@game, number)
  proof following_number(self, number, 0)
  for at in 0..suit_count - 1 {
    invariant sum == 2 * (number - rest_for(@game, number, at))
    invariant row == @entrance_for(number, at).row

    proof following_number(self, number, at)
    link = @links[Int(row) + category_of(sorted[at])]
    branch = @branches[link.branch]
    index = index_of(sorted[at])
    proof {
      unfold is_branch_for(@game, number, at, branch, @higher_ways[branch.higher])
      rise_is_small(branch, @higher_ways[branch.higher], index)
    }

    sum += branch.offset + branch.quadratic(index)
    if at + 2 < suit_count and branch.higher != 0 {
      sum += higher_terms(@higher_ways[branch.higher], index)
    }

    row = link.next_row
  }

  // The last suit has whatever shape is left, so its share is just its index.
  (sum >> 1) + index_of(sorted[suit_count - 1])
}

// Undoes `number`, and returns the sorted keys without their tags.
pub inline fn Offsets.split<suit_count>(self, number: Size) -> [Key; suit_count] {
  proved require @is_right() and suit_count == @game.size() and is_number(@game, number)

  claim are_keys_for(@game, number, result)

  var keys = [u64(0); suit_count], rest: Doubled = 2 * number, node = @first.node
  proof numbers.ends_of_number(@game, number)
  proof splitting_number(self, number, 0)
  for at in 0..suit_count - 1 {
    invariant rest == 2 * rest_for(@game, number, at) and node == @entrance_for(number, at).node
    invariant every done in 0..at { is_key_for(@game, number, done, keys[done]) }

    proof splitting_number(self, number, at)
    branch = @find_branch(node, rest, proof_only(@branch_at(number, at)))
    (index, left) = @divide(branch, rest - branch.offset, proof_only(index_for(@game, number, at)))
    keys[at] = key_of(branch.category, index)
    (rest, node) = (left, branch.next)
  }

  proof splitting_number(self, number, suit_count - 1)
  keys[suit_count - 1] = key_of(@branches[@guides[node.guide]].category, rest >> 1)
  keys
}

inline fn Offsets.find_branch(
  self,
  node: Node,
  rest: Doubled,
  wanted: ProofOnly<Int>,
) -> read Branch {
  proved require @guides_past(node, rest, wanted) and rest < @branches[wanted].end

  claim result == @branches[wanted]

  var found = Int(@guides[Int(node.guide) + (rest >> node.shift)])
  while @branches[found].end <= rest {
    decreases @branches.size - found

    found += 1
  }

  @branches[found]
}

inline fn Branch.quadratic(self, index: Index) -> Int { index * (@linear + index * @square) }

inline fn higher_terms(higher: HigherWays, index: Index) -> Int {
  claim result == higher_sum(higher, index, higher.most_suits)

  // This stops at the last term that has any ways, since later groups may be too many to count.
  var sum = 0, groups = 2 * index
  proof polynomials.first_terms([], index)
  for size in 2..=max_suits {
    invariant groups == 2 * multisets(index, size - 1)
      and sum == higher_sum(higher, index, size - 1)
    invariant size - 1 <= max(higher.most_suits, 1)

    if size > higher.most_suits { break }
    proof {
      if higher.has_last_term() { terms_are_small(higher, index, size) }
      counts.next_multisets(index, size - 1)
      division_is_unique(groups * (index + size - 1), size, 2 * multisets(index, size), 0)
    }

    groups = groups * (index + size - 1) / size
    if size >= 3 { sum += groups * higher.ways[size - 1] }
  }

  sum
}

// Returns the highest index whose polynomial is at most `rest`, and what that leaves over.
inline fn Offsets.divide(
  self,
  branch: Branch,
  rest: Doubled,
  wanted: ProofOnly<Int>,
) -> (Index, Doubled) {
  proved require branch.higher < @higher_ways.size
  proved require branch.has_index(@higher_ways[branch.higher], wanted, rest)

  claim result.0 == wanted and result.1 == rest - branch.rise(@higher_ways[branch.higher], wanted)

  // Usually no other suit can have the same shape, and the polynomial is a straight line.
  spec higher = @higher_ways[branch.higher]
  if branch.square | Int(branch.higher) == 0 {
    proof division_is_unique(rest, branch.linear, wanted, rest - wanted * branch.linear)
    return (rest / branch.linear, rest % branch.linear)
  }

  if branch.higher == 0 {
    // Rounding could put the root on the wrong side of a whole number, so it's only a guess.
    (a, b) = (F64(branch.square), F64(branch.linear))
    root = ((b * b + 4.0 * a * F64(rest + 1)).sqrt() - b) * (0.5 / a)
    if root.to_int(0, branch.holdings - 1) is some(index) {
      proof trying_index(branch, higher, wanted, rest, index)
      left = rest - branch.quadratic(index)
      if 0 <= left < branch.linear + branch.square * (2 * index + 1) { return (index, left) }
    }
  }

  @search(branch, rest, wanted)
}

// The same as `divide`, for any polynomial.
fn Offsets.search(self, branch: Branch, rest: Doubled, wanted: ProofOnly<Int>) -> (Index, Doubled) {
  proved require branch.higher < @higher_ways.size
  proved require branch.has_index(@higher_ways[branch.higher], wanted, rest)

  claim result.0 == wanted and result.1 == rest - branch.rise(@higher_ways[branch.higher], wanted)

  // This halves the range as search.stet does, with no branch on the sums.
  ways = @higher_ways[branch.higher]
  var found = 0, left: Int = branch.holdings
  while left > 1 {
    invariant 0 <= found <= wanted < found + left <= branch.holdings

    half = left / 2
    proof trying_index(branch, ways, wanted, rest, found + half)
    rise = branch.quadratic(found + half) + higher_terms(ways, found + half)
    found = if rise <= rest { found + half } else { found }
    left -= half
  }

  proof trying_index(branch, ways, wanted, rest, found)
  (found, rest - branch.quadratic(found) - higher_terms(ways, found))
}
