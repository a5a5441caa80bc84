part of census

// What a census holds, in terms of the exact counts in math/paths.stet.

// The ways to finish the hand with a lower key here than this holding's.
pub spec fn ShapeOption.start(self, index: Int) -> Int {
  @offset + polynomial(@ways, index, max_suits)
}

pub spec fn ShapeOption.end(self) -> Int { @start(@holdings) }

pub proof fn starts_grow(option: ShapeOption, low: Int, high: Int) {
  require low <= high

  claim option.offset <= option.start(low) <= option.start(high)

  polynomials.grows(option.ways, low, high, max_suits)
}

pub spec fn ShapeOption.is_line(self) -> Bool {
  opaque

  every index in 0..@holdings + 1 { @start(index) == @offset + index * @ways[0] }
}

proof fn option_is_line(option: ShapeOption) {
  require every t in 1..max_suits { option.ways[t] == 0 }

  claim option.is_line()

  prove every index in 0..option.holdings + 1 {
    option.start(index) == option.offset + index * option.ways[0]
  } by {
    polynomials.first_terms(option.ways, index)
  }
}

spec fn exact_ways(game: Game, at: Int, left: Int, shape: Int) -> [Int] {
  game.ways_after(at, left, first_value(game.deck.group_at(at), shape))
}

spec fn is_counted(game: Game, at: Int, left: Int, option: ShapeOption) -> Bool {
  opaque

  0 <= option.shape <= left < game.shapes.count
    and option.holdings == game.holdings(game.deck.group_at(at), option.shape)
    and option.offset == as_count(game.start(at, left, option.shape, 0))
    and every t in 0..max_suits {
      option.ways[t] == as_count(item(exact_ways(game, at, left, option.shape), t))
    }
}

proof fn starts_are_counted(game: Game, at: Int, left: Int, option: ShapeOption, index: Int) {
  require 0 <= at < game.size(), is_counted(game, at, left, option), 0 <= index <= option.holdings

  claim as_count(option.start(index)) == as_count(game.start(at, left, option.shape, index))
  claim option.offset == as_count(game.start(at, left, option.shape, 0))
  claim option.holdings == game.holdings(game.deck.group_at(at), option.shape)
  claim 0 <= option.shape <= left < game.shapes.count

  paths.ways_are_polynomial(game, at, left, game.deck.group_at(at), option.shape, index)
  polynomials.sum_as_count(option.ways, exact_ways(game, at, left, option.shape), index, max_suits)
}

// Whether a node's options are in order, and include each one below `end` that leads anywhere.
spec fn is_row(game: Game, at: Int, left: Int, row: [ShapeOption], end: Int) -> Bool {
  opaque

  is_rising(row)
    and (every option in row { option.shape < end and is_counted(game, at, left, option) })
    and every shape in 0..end {
      not game.is_open(at, left, shape) or any option in row { option.shape == shape }
    }
}

pub spec fn is_rising(row: [ShapeOption]) -> Bool {
  every j in 0..row.size {
    every i in 0..j { row[i].shape < row[j].shape }
  }
}

// A node, as far as the count has got.
spec fn is_node(game: Game, at: Int, left: Int, ways: Int, row: [ShapeOption], end: Int) -> Bool {
  opaque

  ways == as_count(game.start(at, left, end, 0)) and is_row(game, at, left, row, end)
}

proof fn empty_node(game: Game, at: Int, left: Int) {
  require 0 <= at < game.size()

  claim is_node(game, at, left, 0, [], 0)

  paths.ends_of_group(game, at, left, 0)
}

proof fn passing_shape(game: Game, at: Int, left: Int, ways: Int, row: [ShapeOption], shape: Int) {
  require 0 <= at < game.size(), 0 <= shape < game.shapes.count
  require is_node(game, at, left, ways, row, shape), not game.is_open(at, left, shape)

  claim is_node(game, at, left, ways, row, shape + 1)

  paths.end_of_shape(game, at, left, shape)
}

proof fn adding_option(game: Game, at: Int, left: Int, row: [ShapeOption], option: ShapeOption) {
  spec shape = option.shape

  require 0 <= at < game.size(), 0 <= shape <= left < game.shapes.count
  require is_node(game, at, left, option.offset, row, shape)
  require option.holdings == game.holdings(game.deck.group_at(at), shape)
  require every t in 0..max_suits {
    option.ways[t] == as_count(item(exact_ways(game, at, left, shape), t))
  }

  spec size = as_count(polynomial(option.ways, option.holdings, max_suits))
  claim if size == 0 {
    is_node(game, at, left, option.offset, row, shape + 1)
  } else {
    is_node(game, at, left, as_count(option.offset + size), row + [option], shape + 1)
  }

  paths.end_of_shape(game, at, left, shape)
  paths.ways_are_polynomial(game, at, left, game.deck.group_at(at), shape, option.holdings)
  polynomials.sum_as_count(
    option.ways,
    exact_ways(game, at, left, shape),
    option.holdings,
    max_suits,
  )
  if size == 0 {} else {
    unfold is_row(game, at, left, row, shape)
    unfold is_row(game, at, left, row + [option], shape + 1)
  }
}

// The group that's being counted, whose positions stop at `end`.
spec data Group { game: Game, group: Int, end: Int }

// Whether it has at least this many suits.
spec fn Group.has(self, suits: Int) -> Bool {
  0 <= @group < max_suits
    and 0 < suits <= @end <= @game.size()
    and (every at in @end - suits..@end { @game.deck.group_at(at) == @group })
    and (@end == @game.size() or @game.deck.group_at(@end) < @group)
}

// Whether these are the ways to share each shape among the suits from a position on.
spec fn are_totals(game: Game, at: Int, totals: [Count]) -> Bool {
  opaque

  totals.size == game.shapes.count
    and every left, total in totals { total == as_count(game.ways_below(at, left, top_value())) }
}

// Whether a position's nodes have got as far as a shape, or one further for those below `split`.
spec fn are_nodes(
  game: Game,
  at: Int,
  ways: [Count],
  rows: [List<ShapeOption>],
  shape: Int,
  split: Int,
) -> Bool {
  opaque

  ways.size == game.shapes.count and rows.size == ways.size and every left in 0..ways.size {
    is_node(game, at, left, ways[left], rows[left], if left < split { shape + 1 } else { shape })
  }
}

// Whether `ways[n]` counts the ways for the group's last n suits to have lower shapes than this.
spec fn Group.can_add(self, table: Shapes, shape: Int, ways: [List<Count>]) -> Bool {
  @has(ways.size)
    and table == @game.shapes
    and 0 <= shape < table.count
    and @game.holdings(@group, shape) > 0
    and every n, counts in ways {
      are_counts(@game, @end - n, first_value(@group, shape), counts)
    }
}

spec fn are_counts(game: Game, at: Int, bound: Int, counts: [Count]) -> Bool {
  opaque

  counts.size == game.shapes.count
    and every left, count in counts { count == as_count(game.ways_below(at, left, bound)) }
}

proof fn later_groups_are_lower(game: Game, group: Int, end: Int, shape: Int, totals: [Count]) {
  require are_totals(game, end, totals), shape >= 0, 0 <= end <= game.size()
  require end == game.size() or game.deck.group_at(end) < group

  claim are_counts(game, end, first_value(group, shape), totals)

  prove every left in 0..totals.size {
    game.ways_below(end, left, first_value(group, shape)) == game.ways_below(end, left, top_value())
  } by {
    if end == game.size() {} else {
      paths.ends_of_group(game, end, left, first_value(group, shape))
      paths.ends_of_group(game, end, left, top_value())
    }
  }
}

proof fn nodes_have_counts(
  game: Game,
  at: Int,
  ways: [Count],
  rows: [List<ShapeOption>],
  shape: Int,
) {
  require are_nodes(game, at, ways, rows, shape, 0), 0 <= at < game.size()

  claim are_counts(game, at, first_value(game.deck.group_at(at), shape), ways)
  claim if shape == game.shapes.count { are_totals(game, at, ways) and are_rows(game, at, rows) }

  prove every left in 0..ways.size {
    ways[left] == as_count(game.start(at, left, shape, 0))
      and is_row(game, at, left, rows[left], shape)
      and game.ways_below(at, left, top_value()) == game.start(at, left, game.shapes.count, 0)
  } by {
    paths.ends_of_group(game, at, left, top_value())
  }
}

spec fn are_rows(game: Game, at: Int, rows: [List<ShapeOption>]) -> Bool {
  opaque

  rows.size == game.shapes.count
    and every left, row in rows { is_row(game, at, left, row, game.shapes.count) }
}

proof fn no_nodes_yet(game: Game, at: Int, ways: [Count], rows: [List<ShapeOption>]) {
  require 0 <= at < game.size(), ways.size == game.shapes.count, rows.size == ways.size
  require every left in 0..ways.size { ways[left] == 0 and rows[left].size == 0 }

  claim are_nodes(game, at, ways, rows, 0, 0)

  prove every left in 0..ways.size { is_node(game, at, left, ways[left], rows[left], 0) } by {
    empty_node(game, at, left)
  }
}

// A shape is no option where less than it is left, or if no suit can hold it.
proof fn skipping_nodes(
  game: Game,
  at: Int,
  ways: [Count],
  rows: [List<ShapeOption>],
  shape: Int,
  split: Int,
) {
  require are_nodes(game, at, ways, rows, shape, 0), 0 <= at < game.size()
  require 0 <= shape < game.shapes.count
  require split <= shape or game.holdings(game.deck.group_at(at), shape) == 0

  claim are_nodes(game, at, ways, rows, shape, split)

  prove every left in 0..min(split, ways.size) {
    is_node(game, at, left, ways[left], rows[left], shape + 1)
  } by {
    passing_shape(game, at, left, ways[left], rows[left], shape)
  }
}

// Whether every position has got as far as a shape, and all but the last `waiting` are past it.
spec fn Group.has_got_to(
  self,
  ways: [List<Count>],
  options: [List<List<ShapeOption>>],
  shape: Int,
  waiting: Int,
) -> Bool {
  ways.size == options.size + 1 and are_totals(@game, @end, ways[0]) and every n, rows in options {
    are_nodes(
      @game,
      @end - 1 - n,
      ways[n + 1],
      rows,
      if n < waiting { shape } else { shape + 1 },
      0,
    )
  }
}

proof fn Group.starts(self, ways: [List<Count>], options: [List<List<ShapeOption>>]) {
  require @has(options.size), ways.size == options.size + 1, are_totals(@game, @end, ways[0])
  require every n, rows in options {
    ways[n + 1].size == @game.shapes.count
      and rows.size == @game.shapes.count
      and every left in 0..rows.size { ways[n + 1][left] == 0 and rows[left].size == 0 }
  }

  claim every n, rows in options { are_nodes(@game, @end - 1 - n, ways[n + 1], rows, 0, 0) } by {
    no_nodes_yet(@game, @end - 1 - n, ways[n + 1], rows)
  }
}

proof fn Group.skips(self, ways: [List<Count>], options: [List<List<ShapeOption>>], shape: Int) {
  require @has(options.size), @has_got_to(ways, options, shape, options.size)
  require 0 <= shape < @game.shapes.count, @game.holdings(@group, shape) == 0

  claim every n, rows in options {
    are_nodes(@game, @end - 1 - n, ways[n + 1], rows, shape + 1, 0)
  } by {
    skipping_nodes(@game, @end - 1 - n, ways[n + 1], rows, shape, @game.shapes.count)
  }
}

proof fn Group.has_lower_ways(
  self,
  ways: [List<Count>],
  options: [List<List<ShapeOption>>],
  shape: Int,
  waiting: Int,
) {
  require @has(options.size), @has_got_to(ways, options, shape, waiting)
  require shape >= 0, waiting <= options.size

  claim every n in 0..waiting {
    are_counts(@game, @end - n, first_value(@group, shape), ways[n])
  } by {
    if n == 0 { later_groups_are_lower(@game, @group, @end, shape, ways[0]) }
  }
}

proof fn Group.finishes(self, ways: [List<Count>], options: [List<List<ShapeOption>>]) {
  require @has(options.size), @has_got_to(ways, options, @game.shapes.count, options.size)

  claim every n, rows in options {
    are_rows(@game, @end - 1 - n, rows) and are_totals(@game, @end - 1 - n, ways[n + 1])
  } by {
    nodes_have_counts(@game, @end - 1 - n, ways[n + 1], rows, @game.shapes.count)
  }
}

// One more suit of the group takes the shape, if there's one left and it can.
proof fn next_taker(game: Game, group: Int, at: Int, left: Int, shape: Int) {
  require group >= 0, 0 <= shape < game.shapes.count, 0 <= left < game.shapes.count
  require 0 <= at <= game.size(), game.holdings(group, shape) > 0

  spec first = first_value(group, shape)
  spec ways = game.ways_after(at, left, first)
  claim if at < game.size()
      and game.deck.group_at(at) == group
      and game.shapes.contains(left, shape) {
    shape <= left
      and item(ways, 0) == game.ways_below(at + 1, left - shape, first)
      and every t in 0..max_suits {
        item(ways, t + 1) == item(game.ways_after(at + 1, left - shape, first), t)
      }
  } else {
    ways.size == 0
  }

  if game.shapes.contains(left, shape) { shapes.digits_subtract(game.shapes, left, shape) }
}

// The groups' positions, from the end of the list back.
spec fn group_end(game: Game, group: Int) -> Int { game.size() - game.deck.suits_below(group).size }

proof fn positions_of_group(game: Game, group: Int) {
  require 0 <= group < game.deck.group_count()

  spec (first, end) = (group_end(game, group + 1), group_end(game, group))
  spec suits = game.deck.members(group, game.size())
  claim Group { game, group, end }.has(suits.size) and end - first == suits.size
  claim game.deck.group_ranks(group) == game.deck.ranks(suits[0])

  decks.suits_are_grouped(game.deck)
  decks.positions_are_sorted(game.deck)
  decks.suits_below_are_last(game.deck, group + 1, game.deck.group_count())
}

// Whether these are the last positions, from the end back.
spec fn are_last(game: Game, positions: [Position]) -> Bool {
  every n, position in positions {
    position.group == game.deck.group_at(game.size() - 1 - n)
      and are_rows(game, game.size() - 1 - n, position.options)
  }
}

pub spec fn Census.has_groups(self) -> Bool {
  @positions.size == @game.size()
    and every at, position in @positions { position.group == @game.deck.group_at(at) }
}

pub spec fn Census.is_whole(self) -> Bool {
  @count == as_count(@game.count())
    and @has_groups()
    and every at, position in @positions { are_rows(@game, at, position.options) }
}

// What the tables need of a census, which is that it has the right options for each number.

pub spec fn Census.is_right(self) -> Bool {
  @game.count() <= max_count
    and @has_groups()
    and every at, position in @positions { has_options(@game, at, position.options) }
}

pub spec fn has_options(game: Game, at: Int, rows: [List<ShapeOption>]) -> Bool {
  opaque

  rows.size == game.shapes.count
    and (every row in rows { is_rising(row) })
    and every number in 0..game.count() {
      left = left_for(game, number, at)
      0 <= left < rows.size and has_option(game, number, at, rows[left])
    }
}

pub spec fn has_option(game: Game, number: Int, at: Int, row: [ShapeOption]) -> Bool {
  opaque

  (any option in row { option.shape == shape_for(game, number, at) })
    and every option in row { is_in_place(game, number, at, option) }
}

// A number falls within its own option, at its own index, and within no other.
pub spec fn is_in_place(game: Game, number: Int, at: Int, option: ShapeOption) -> Bool {
  opaque

  (shape, index) = (shape_for(game, number, at), index_for(game, number, at))
  (rest, later) = (rest_for(game, number, at), rest_for(game, number, at + 1))
  if option.shape < shape {
    return option.end() <= if at == game.size() - 1 { 0 } else { rest }
  }

  if option.shape > shape { return rest < option.offset }
  option.holdings == game.holdings(game.deck.group_at(at), shape)
    and 0 <= index < option.holdings
    and later >= 0
    and rest == option.start(index) + later
    and rest < option.start(index + 1) <= option.end() <= max_count
    and every t in game.size() - at..max_suits { t < 0 or option.ways[t] == 0 }
}

proof fn option_is_in_place(game: Game, number: Int, at: Int, option: ShapeOption) {
  spec left = left_for(game, number, at)

  require is_number(game, number), 0 <= at < game.size(), is_counted(game, at, left, option)

  claim is_in_place(game, number, at, option)

  (shape, index) = (shape_for(game, number, at), index_for(game, number, at))
  first = first_value(game.deck.group_at(at), shape)
  numbers.step_of_number(game, number, at)
  numbers.share_of_number(game, number, at)
  starts_are_counted(game, at, left, option, option.holdings)
  own = first_value(game.deck.group_at(at), option.shape)
  paths.ways_grow(
    game,
    at,
    left,
    first + index + 1,
    first + game.holdings(game.deck.group_at(at), shape),
  )
  if option.shape < shape {
    paths.ways_grow(game, at, left, own + option.holdings, first + index)
    if at == game.size() - 1 { paths.last_suit(game, left, option.shape, option.holdings) }
  } else if option.shape > shape {
    paths.ways_grow(game, at, left, first + index + 1, own)
  } else {
    starts_are_counted(game, at, left, option, index)
    starts_are_counted(game, at, left, option, index + 1)
    unfold is_counted(game, at, left, option)
  }
}

proof fn rows_have_options(game: Game, at: Int, rows: [List<ShapeOption>]) {
  require game.count() <= max_count, 0 <= at < game.size(), are_rows(game, at, rows)

  claim has_options(game, at, rows)

  prove every number in 0..game.count() {
    left = left_for(game, number, at)
    0 <= left < rows.size and has_option(game, number, at, rows[left])
  } by {
    left = left_for(game, number, at)
    numbers.share_of_number(game, number, at)
    prove every option in rows[left] { is_in_place(game, number, at, option) } by {
      option_is_in_place(game, number, at, option)
    }
  }
}

spec fn are_highest(game: Game, at: Int, highest: [Int]) -> Bool {
  opaque

  at >= game.size() or every number in 0..game.count() {
    shape_for(game, number, at) <= item(highest, left_for(game, number, at))
  }
}

proof fn first_is_reached(game: Game, highest: [Int]) {
  require game.count() <= max_count, item(highest, game.shapes.count - 1) == game.shapes.count - 1

  claim are_highest(game, 0, highest)

  prove every number in 0..game.count() {
    shape_for(game, number, 0) <= item(highest, left_for(game, number, 0))
  } by {
    numbers.step_of_number(game, number, 0)
  }
}

spec fn are_kept(whole: [List<ShapeOption>], kept: [List<ShapeOption>], highest: [Int]) -> Bool {
  kept.size == whole.size and every left, row in kept {
    row == whole[left].filter(option => option.shape <= item(highest, left))
  }
}

proof fn options_are_kept(
  game: Game,
  at: Int,
  whole: [List<ShapeOption>],
  kept: [List<ShapeOption>],
  highest: [Int],
) {
  require at < game.size(), has_options(game, at, whole)
  require are_highest(game, at, highest), are_kept(whole, kept, highest)

  claim has_options(game, at, kept)
}

// Where a number's option is in its row.
pub spec fn option_for(game: Game, number: Int, at: Int, row: [ShapeOption]) -> Int {
  row.find_where(option => option.shape == shape_for(game, number, at)) else -1
}

pub proof fn finding_option(game: Game, number: Int, at: Int, rows: [List<ShapeOption>]) {
  require 0 <= number < game.count(), has_options(game, at, rows)

  spec left = left_for(game, number, at)
  claim 0 <= left < rows.size == game.shapes.count
  claim has_option(game, number, at, rows[left]) and rows[left].size > 0
}

pub proof fn rows_rise(game: Game, at: Int, rows: [List<ShapeOption>]) {
  require has_options(game, at, rows)

  claim rows.size == game.shapes.count and every row in rows { is_rising(row) }
}

spec fn lead_to(row: [ShapeOption], left: Int, ends_group: Bool, highest: [Int]) -> Bool {
  every option in row {
    item(highest, left - option.shape) >= if ends_group { highest.size - 1 } else { option.shape }
  }
}

proof fn next_is_reached(
  game: Game,
  at: Int,
  rows: [List<ShapeOption>],
  ends_group: Bool,
  highest: [Int],
) {
  require game.count() <= max_count, 0 <= at < game.size(), has_options(game, at, rows)
  require ends_group
    or at + 1 == game.size()
    or game.deck.group_at(at + 1) == game.deck.group_at(at)
  require highest.size == rows.size,
    every left, row in rows { lead_to(row, left, ends_group, highest) }

  claim are_highest(game, at + 1, highest)

  if at + 1 < game.size() {
    prove every number in 0..game.count() {
      shape_for(game, number, at + 1) <= item(highest, left_for(game, number, at + 1))
    } by {
      finding_option(game, number, at, rows)
      numbers.step_of_number(game, number, at)
      numbers.step_of_number(game, number, at + 1)
    }
  }
}
