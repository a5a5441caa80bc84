part of offsets

// The tables are right if each number's path leads through them.

pub spec fn Offsets.is_right(self) -> Bool {
  opaque

  every number in 0..@game.count() { @leads(@first, number, 0) }
}

spec fn Offsets.leads(self, entrance: Entrance, number: Int, at: Int) -> Bool {
  opaque

  decreases max(@game.size() - at, 0)

  if at >= @game.size() { return true }
  link = @links.get(entrance.row + category_at(@game, number, at)) else return false
  branch = @branches.get(link.branch) else return false
  higher = @higher_ways.get(branch.higher) else return false
  is_branch_for(@game, number, at, branch, higher)
    and @guides_to(entrance.node, link.branch, number, at)
    and @leads(Entrance { row: link.next_row, node: branch.next }, number, at + 1)
}

spec fn Offsets.guides_to(self, node: Node, branch: Int, number: Int, at: Int) -> Bool {
  rest = 2 * rest_for(@game, number, at)
  if at == @game.size() - 1 {
    return @guides.get(node.guide) is some(first) and first == branch
  }

  @guides_past(node, rest, branch)
}

// Whether a search from a node's guide comes to this branch, past ones that end too soon.
spec fn Offsets.guides_past(self, node: Node, rest: Int, branch: Int) -> Bool {
  first = @guides.get(node.guide + shifted(rest, node.shift)) else return false
  first <= branch < @branches.size
    and every earlier in Int(first)..branch { @branches[earlier].end <= rest }
}

spec fn is_branch_for(
  game: Game,
  number: Int,
  at: Int,
  branch: Branch,
  higher: HigherWays,
) -> Bool {
  opaque

  (index, rest) = (index_for(game, number, at), 2 * rest_for(game, number, at))
  branch.category == category_at(game, number, at)
    and 0 <= index < branch.holdings
    and rest_for(game, number, at + 1) >= 0
    and rest == branch.offset + branch.rise(higher, index) + 2 * rest_for(game, number, at + 1)
    and rest < branch.offset + branch.rise(higher, index + 1)
    and rest < branch.end
    and branch.is_small(higher)
    and (higher.most_suits == 0 or (branch.higher != 0 and at + 2 < game.size()))
}

// How far past its offset an index's numbers start.
spec fn Branch.rise(self, higher: HigherWays, index: Int) -> Int {
  index * (@linear + index * @square) + higher_sum(higher, index, higher.most_suits)
}

spec fn higher_sum(higher: HigherWays, index: Int, suits: Int) -> Int {
  claim result >= 0

  if suits < 3 or suits > max_suits { return 0 }
  higher_sum(higher, index, suits - 1) + 2 * multisets(index, suits) * higher.ways[suits - 1]
}

proof fn higher_sum_is_rest(higher: HigherWays, index: Int, suits: Int) {
  require 2 <= suits <= max_suits

  claim higher_sum(higher, index, suits)
    == 2 * polynomial(higher.ways, index, suits) - 2 * polynomial(higher.ways, index, 2)

  if suits > 2 { higher_sum_is_rest(higher, index, suits - 1) }
}

proof fn higher_sum_grows(higher: HigherWays, low: Int, high: Int, suits: Int) {
  require low <= high

  decreases max(suits, 0)
  claim higher_sum(higher, low, suits) <= higher_sum(higher, high, suits)

  if 3 <= suits <= max_suits {
    higher_sum_grows(higher, low, high, suits - 1)
    counts.binomial_grows(low + suits - 1, high + suits - 1, suits)
  }
}

proof fn rise_grows(branch: Branch, higher: HigherWays, low: Int, high: Int) {
  require 0 <= low <= high

  claim branch.rise(higher, low) <= branch.rise(higher, high)

  higher_sum_grows(higher, low, high, higher.most_suits)
}

// Whether `rest` falls among this index's numbers.
spec fn Branch.holds(self, higher: HigherWays, index: Int, rest: Int) -> Bool {
  opaque

  index >= 0 and @rise(higher, index) <= rest < @rise(higher, index + 1)
}

proof fn one_index_holds(branch: Branch, higher: HigherWays, index: Int, other: Int, rest: Int) {
  require branch.holds(higher, index, rest), other >= 0

  claim (branch.rise(higher, other) <= rest) == (other <= index)

  if other <= index {
    rise_grows(branch, higher, other, index)
  } else {
    rise_grows(branch, higher, index + 1, other)
  }
}

spec fn HigherWays.has_last_term(self) -> Bool {
  @most_suits == 0 or (@most_suits >= 3 and @ways[@most_suits - 1] > 0)
}

// Whether a branch's sums are small enough to work out, for each of its indexes.
spec fn Branch.is_small(self, higher: HigherWays) -> Bool {
  opaque

  higher.has_last_term()
    and @holdings <= max_count
    and @offset + @rise(higher, @holdings) <= 2 * max_count
}

proof fn rise_is_small(branch: Branch, higher: HigherWays, index: Int) {
  require branch.is_small(higher), 0 <= index <= branch.holdings

  claim higher.has_last_term() and branch.holdings <= max_count
  claim branch.offset + branch.rise(higher, index) <= 2 * max_count
  claim 0 <= index * branch.square <= index * (branch.linear + index * branch.square)

  rise_grows(branch, higher, index, branch.holdings)
}

proof fn terms_are_small(higher: HigherWays, index: Int, size: Int) {
  require higher.has_last_term(), index >= 0, 2 <= size <= higher.most_suits

  decreases higher.most_suits - size

  spec sum = higher_sum(higher, index, higher.most_suits)
  claim 2 * multisets(index, size) <= sum and higher_sum(higher, index, size) <= sum

  if size < higher.most_suits { terms_are_small(higher, index, size + 1) }
}

// Whether a branch has an option's polynomial.
spec fn is_made_from(branch: Branch, higher: HigherWays, option: ShapeOption) -> Bool {
  opaque

  size = as_count(polynomial(option.ways, option.holdings, max_suits))
  branch.offset == 2 * option.offset
    and branch.end == branch.offset + 2 * size
    and branch.holdings == option.holdings
    and if option.holdings == 1 {
      branch.linear == 2 * size and branch.square == 0 and higher.most_suits == 0
    } else {
      branch.linear == 2 * option.ways[0] + option.ways[1]
        and branch.square == option.ways[1]
        and (every t in max(2, higher.most_suits)..max_suits { option.ways[t] == 0 })
        and (higher.most_suits == 0
          or (branch.higher != 0
            and higher.ways == option.ways
            and higher.most_suits >= 3
            and option.ways[higher.most_suits - 1] > 0))
    }
}

proof fn rise_is_polynomial(branch: Branch, higher: HigherWays, option: ShapeOption, index: Int) {
  require is_made_from(branch, higher, option),
    option.end() <= max_count,
    0 <= index <= option.holdings

  claim branch.offset + branch.rise(higher, index) == 2 * option.start(index)

  if option.holdings != 1 {
    polynomials.first_terms(option.ways, index)
    polynomials.zero_terms(option.ways, index, max(2, higher.most_suits), max_suits)
    if higher.most_suits > 0 { higher_sum_is_rest(higher, index, higher.most_suits) }
  }
}

proof fn branch_is_in_place(
  game: Game,
  number: Int,
  at: Int,
  branch: Branch,
  higher: HigherWays,
  option: ShapeOption,
) {
  require is_made_from(branch, higher, option), is_in_place(game, number, at, option)
  require branch.category == game.category(game.deck.group_at(at), option.shape),
    is_number(game, number)
  require 0 <= at < game.size()

  spec (shape, rest) = (shape_for(game, number, at), 2 * rest_for(game, number, at))
  claim rest >= 0 and (branch.end <= rest) == (option.shape < shape)
  claim if option.shape < shape and at == game.size() - 1 { branch.end == 0 }
  claim if option.shape == shape { is_branch_for(game, number, at, branch, higher) }

  unfold is_in_place(game, number, at, option)
  numbers.share_of_number(game, number, at)
  if option.shape == shape {
    rise_is_polynomial(branch, higher, option, index_for(game, number, at))
    rise_is_polynomial(branch, higher, option, index_for(game, number, at) + 1)
    numbers.step_of_number(game, number, at)
  }
}

// Building only adds to the tables.
spec fn Offsets.extends(self, other: Offsets) -> Bool {
  @game == other.game
    and starts_with(@links, other.links)
    and starts_with(@branches, other.branches)
    and starts_with(@guides, other.guides)
    and starts_with(@higher_ways, other.higher_ways)
}

spec fn Offsets.has_blank_ways(self) -> Bool {
  @higher_ways.size > 0 and @higher_ways[0].most_suits == 0
}

proof fn still_leads(before: Offsets, after: Offsets, entrance: Entrance, number: Int, at: Int) {
  require after.extends(before), before.leads(entrance, number, at)

  decreases max(before.game.size() - at, 0)
  claim after.leads(entrance, number, at)

  if at < before.game.size() {
    link = before.links[entrance.row + category_at(before.game, number, at)]
    next = Entrance { row: link.next_row, node: before.branches[link.branch].next }
    still_leads(before, after, next, number, at + 1)
  }
}

// Whether a position's nodes lead each number on, if the shape that it has left is below `end`.
spec fn Offsets.are_nodes(self, nodes: [Entrance], at: Int, end: Int) -> Bool {
  opaque

  nodes.size == @game.shapes.count and every number in 0..@game.count() {
    left = left_for(@game, number, at)
    not (0 <= left < min(end, nodes.size)) or @leads(nodes[left], number, at)
  }
}

proof fn still_are_nodes(before: Offsets, after: Offsets, nodes: [Entrance], at: Int, end: Int) {
  require after.extends(before), before.are_nodes(nodes, at, end)

  claim after.are_nodes(nodes, at, end)

  prove every number in 0..before.game.count() {
    left = left_for(before.game, number, at)
    not (0 <= left < min(end, nodes.size)) or after.leads(nodes[left], number, at)
  } by {
    left = left_for(before.game, number, at)
    if 0 <= left < min(end, nodes.size) { still_leads(before, after, nodes[left], number, at) }
  }
}

proof fn nothing_to_lead(offsets: Offsets, nodes: [Entrance], at: Int, end: Int) {
  require nodes.size == offsets.game.shapes.count, end == 0 or at == offsets.game.size()

  claim offsets.are_nodes(nodes, at, end)
}

// Whether a row links each option to its branch, and on to the node that's next.
spec fn Offsets.has_branches(
  self,
  row: Int,
  first: Int,
  options: [ShapeOption],
  first_category: Int,
  next: [Entrance],
) -> Bool {
  every i, option in options { @has_branch(row, first + i, option, first_category, next) }
}

spec fn Offsets.has_branch(
  self,
  row: Int,
  at: Int,
  option: ShapeOption,
  first_category: Int,
  next: [Entrance],
) -> Bool {
  entrance = next.get(next.size - 1 - option.shape) else return false
  link = @links.get(row + first_category + option.shape) else return false
  branch = @branches.get(at) else return false
  higher = @higher_ways.get(branch.higher) else return false
  link.branch == at
    and link.next_row == entrance.row
    and branch.next == entrance.node
    and branch.category == first_category + option.shape
    and is_made_from(branch, higher, option)
}

// Whether an entry of a guide is the first branch, from `first` on, that ends after this number.
spec fn is_entry(branches: [Branch], first: Int, found: Int, number: Int) -> Bool {
  0 <= first <= found < branches.size
    and number < branches[found].end
    and every earlier in first..found { branches[earlier].end <= number }
}

spec fn Offsets.has_guide(self, node: Node, first: Int) -> Bool {
  last = @branches.last() else return false
  every entry in 0..shifted(last.end - 1, node.shift) + 1 {
    @guides.get(node.guide + entry) is some(found)
      and is_entry(@branches, first, found, unshifted(entry, node.shift))
  }
}

spec fn Offsets.has_node(
  self,
  entrance: Entrance,
  options: [ShapeOption],
  first_category: Int,
  next: [Entrance],
) -> Bool {
  opaque

  first = @branches.size - options.size
  @has_branches(entrance.row, first, options, first_category, next)
    and @has_guide(entrance.node, first)
}

proof fn node_leads(
  offsets: Offsets,
  entrance: Entrance,
  options: [ShapeOption],
  next_nodes: [Entrance],
  number: Int,
  at: Int,
) {
  spec game = offsets.game
  spec (left, first_category) =
    (left_for(game, number, at), game.category(game.deck.group_at(at), 0))

  require is_number(game, number), 0 <= at < game.size(), 0 <= left < next_nodes.size
  require has_option(game, number, at, options), is_rising(options)
  require offsets.has_node(entrance, options, first_category, next_nodes[..left + 1])
  require offsets.are_nodes(next_nodes, at + 1, game.shapes.count)

  claim offsets.leads(entrance, number, at)

  (next, first) = (next_nodes[..left + 1], offsets.branches.size - options.size)
  numbers.step_of_number(game, number, at)
  (own, rest) = (option_for(game, number, at, options), 2 * rest_for(game, number, at))
  prove offsets.has_branch(entrance.row, first + own, options[own], first_category, next)
  prove offsets.has_branch(entrance.row, first, options[0], first_category, next)
  prove every b in first..offsets.branches.size {
    branch = offsets.branches[b]
    rest >= 0
      and (branch.end <= rest) == (b < first + own)
      and (b >= first + own or at < game.size() - 1 or branch.end == 0)
      and (b != first + own
        or is_branch_for(game, number, at, branch, offsets.higher_ways[branch.higher]))
  } by {
    branch = offsets.branches[b]
    branch_is_in_place(
      game,
      number,
      at,
      branch,
      offsets.higher_ways[branch.higher],
      options[b - first],
    )
  }

  prove offsets.guides_to(entrance.node, first + own, number, at) by {
    wanted = if at == game.size() - 1 { 0 } else { rest }
    last = offsets.branches[offsets.branches.size - 1].end - 1
    guides.entry_is_in_range(wanted, last, entrance.node.shift)
    entry = shifted(wanted, entrance.node.shift)
    prove offsets.guides.get(entrance.node.guide + entry) is some(found)
      and is_entry(offsets.branches, first, found, unshifted(entry, entrance.node.shift))
  }

  unfold offsets.are_nodes(next_nodes, at + 1, game.shapes.count)
}

// What the loop over a position's nodes needs, once it has made one or had none to make.
proof fn adding_node(
  offsets: Offsets,
  at: Int,
  rows: [List<ShapeOption>],
  left: Int,
  before: [Entrance],
  after: [Entrance],
  next_nodes: [Entrance],
) {
  spec game = offsets.game
  spec first_category = game.category(game.deck.group_at(at), 0)

  require game.count() <= max_count, 0 <= at < game.size(), has_options(game, at, rows)
  require 0 <= left < rows.size,
    before.size == rows.size,
    after.size == rows.size,
    next_nodes.size == rows.size
  require offsets.are_nodes(before, at, left),
    offsets.are_nodes(next_nodes, at + 1, game.shapes.count)
  require every other in 0..left { after[other] == before[other] }
  require rows[left].is_empty()
    or offsets.has_node(after[left], rows[left], first_category, next_nodes[..left + 1])

  claim offsets.are_nodes(after, at, left + 1)

  prove every number in 0..game.count() {
    left_for(game, number, at) != left or offsets.leads(after[left], number, at)
  } by {
    if left_for(game, number, at) == left {
      node_leads(offsets, after[left], rows[left], next_nodes, number, at)
    }
  }
}

proof fn first_node_leads(before: Offsets, after: Offsets, nodes: [Entrance]) {
  spec game = before.game

  require game.count() <= max_count, before.are_nodes(nodes, 0, game.shapes.count)
  require after.extends(before),
    nodes.size == game.shapes.count,
    after.first == nodes[nodes.size - 1]

  claim after.is_right()

  still_are_nodes(before, after, nodes, 0, game.shapes.count)
}

// The entrance that a number's path comes to at a position.
spec fn Offsets.entrance_for(self, number: Int, at: Int) -> Entrance {
  opaque

  if at <= 0 { return @first }
  row = @entrance_for(number, at - 1).row
  link = @links.get(row + category_at(@game, number, at - 1)) else return @first
  branch = @branches.get(link.branch) else return @first
  Entrance { row: link.next_row, node: branch.next }
}

// All that a loop needs to know about one position.
proof fn following_number(offsets: Offsets, number: Int, at: Int) {
  spec game = offsets.game

  require offsets.is_right(), 0 <= number < game.count(), 0 <= at < game.size()

  spec entrance = offsets.entrance_for(number, at)
  claim offsets.entrance_for(number, 0) == offsets.first
  claim offsets.links.get(entrance.row + category_at(game, number, at)) is some(link)
    and offsets.branches.get(link.branch) is some(branch)
    and offsets.higher_ways.get(branch.higher) is some(higher)
    and is_branch_for(game, number, at, branch, higher)
    and offsets.guides_to(entrance.node, link.branch, number, at)
    and offsets.entrance_for(number, at + 1) == Entrance { row: link.next_row, node: branch.next }
  claim offsets.leads(offsets.entrance_for(number, at + 1), number, at + 1)

  if at == 0 { unfold offsets.is_right() } else { following_number(offsets, number, at - 1) }
  unfold offsets.leads(entrance, number, at)
}

// What `split` needs to find a position's branch and index.
proof fn splitting_number(offsets: Offsets, number: Int, at: Int) {
  spec game = offsets.game

  require offsets.is_right(), is_number(game, number), 0 <= at < game.size()

  spec (node, found) = (offsets.entrance_for(number, at).node, offsets.branch_at(number, at))
  spec (index, rest) = (index_for(game, number, at), 2 * rest_for(game, number, at))
  claim offsets.entrance_for(number, 0) == offsets.first
  claim 0 <= index < max_count and 0 <= category_at(game, number, at) < max_suits * max_shapes
  claim offsets.guides_to(node, found, number, at)
  claim offsets.branches.get(found) is some(branch)
    and offsets.higher_ways.get(branch.higher) is some(higher)
    and branch.category == category_at(game, number, at)
    and branch.offset <= rest < branch.end
    and branch.has_index(higher, index, rest - branch.offset)
    and rest - branch.offset - branch.rise(higher, index) == 2 * rest_for(game, number, at + 1)
    and offsets.entrance_for(number, at + 1).node == branch.next

  following_number(offsets, number, at)
}

spec fn Offsets.branch_at(self, number: Int, at: Int) -> Int {
  link = @links.get(@entrance_for(number, at).row + category_at(@game, number, at)) else return -1
  link.branch
}

spec fn Branch.has_index(self, higher: HigherWays, index: Int, rest: Int) -> Bool {
  0 <= index < @holdings
    and @is_small(higher)
    and @holds(higher, index, rest)
    and (@higher != 0 or higher.most_suits == 0)
}

// What `divide` and `search` need to know of any index that they try.
proof fn trying_index(branch: Branch, higher: HigherWays, index: Int, rest: Int, other: Int) {
  require branch.has_index(higher, index, rest), 0 <= other < branch.holdings

  spec (low, high) = (branch.rise(higher, other), branch.rise(higher, other + 1))
  claim higher.has_last_term() and branch.holdings <= max_count
  claim 0 <= other * branch.square <= low <= high <= 2 * max_count
  claim (low <= rest) == (other <= index) and (high <= rest) == (other < index)
  claim if branch.higher == 0 {
    low == other * (branch.linear + other * branch.square)
      and high == low + branch.linear + branch.square * (2 * other + 1)
  }

  rise_is_small(branch, higher, other + 1)
  rise_grows(branch, higher, other, other + 1)
  one_index_holds(branch, higher, index, other, rest)
}
