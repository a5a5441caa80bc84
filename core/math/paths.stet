// The dictionary order of sorted keys, which is what the tables are proved to follow.
//
// A value is a key without its tag, as one exact number: a group, a shape and an index. A path has
// a value for each position, from high to low, and their shapes add up to a whole hand's.

import ../counts { as_count, max_count }
import ../decks { Deck, max_suits }
import ../shapes { Shapes, max_shapes }
import ./polynomials { item, later, polynomial }

pub spec data Game { deck: Deck, shapes: Shapes }

// There's room for this many indexes between one shape's values and the next's.
pub const stride = 2 * max_count

pub spec fn first_value(group: Int, shape: Int) -> Int { (group * max_shapes + shape) * stride }
pub spec fn group_in(value: Int) -> Int { value / stride / max_shapes }
pub spec fn shape_in(value: Int) -> Int { value / stride % max_shapes }
pub spec fn index_in(value: Int) -> Int { value % stride }

// It's above every value.
pub spec fn top_value() -> Int { first_value(max_suits, 0) }

pub spec fn Game.size(self) -> Int { @deck.suits.size }

// A key has its group and its shape as one number.
pub spec fn Game.category(self, group: Int, shape: Int) -> Int { group * @shapes.count + shape }
pub spec fn Game.category_count(self) -> Int { @category(@deck.group_count(), 0) }

pub spec fn Game.holdings(self, group: Int, shape: Int) -> Int {
  as_count(@shapes.ways_to_hold(shape, @deck.group_ranks(group)))
}

// Whether the suit at a position can have this shape, when `left` is the shape that's left for it
// and the later suits.
pub spec fn Game.fits(self, at: Int, left: Int, shape: Int) -> Bool {
  0 <= at < @size() and 0 <= shape <= left < @shapes.count and @shapes.contains(left, shape)
}

pub spec fn Game.can_take(self, at: Int, left: Int, value: Int) -> Bool {
  0 <= value < top_value()
    and group_in(value) == @deck.group_at(at)
    and @fits(at, left, shape_in(value))
    and index_in(value) < @holdings(group_in(value), shape_in(value))
}

// The number of ways to finish a path from this position, with values that are all below `bound`.
pub spec fn Game.ways_below(self, at: Int, left: Int, bound: Int) -> Int {
  opaque

  decreases (max(@size() - at, 0), max(bound, 0))
  claim result >= 0

  if at >= @size() { return Int(left == 0) }
  if bound <= 0 { return 0 }
  lower = @ways_below(at, left, bound - 1)
  if not @can_take(at, left, bound - 1) { return lower }
  lower + @ways_below(at + 1, left - shape_in(bound - 1), bound)
}

// The number of paths.
pub spec fn Game.count(self) -> Int { @ways_below(0, @shapes.count - 1, top_value()) }

pub spec fn Game.left_at(self, path: [Int], at: Int) -> Int {
  if at <= 0 { @shapes.count - 1 } else { @left_at(path, at - 1) - shape_in(item(path, at - 1)) }
}

// Whether these are the first values of a path, as far as they go.
pub spec fn Game.is_start(self, path: [Int]) -> Bool {
  every at in 0..path.size {
    @can_take(at, @left_at(path, at), path[at]) and (at == 0 or path[at] <= path[at - 1])
  }
}

pub spec fn Game.is_path(self, path: [Int]) -> Bool {
  opaque

  path.size == @size() and @is_start(path) and @left_at(path, path.size) == 0
}

// How many paths come before this one, by differing at a position below `at`.
pub spec fn Game.paths_before(self, path: [Int], at: Int) -> Int {
  claim result >= 0

  if at <= 0 { return 0 }
  @paths_before(path, at - 1) + @ways_below(at - 1, @left_at(path, at - 1), item(path, at - 1))
}

// A path's place in the dictionary order.
pub spec fn Game.place(self, path: [Int]) -> Int { @paths_before(path, @size()) }

// The ways to finish a path with a lower value here than this shape and index.
pub spec fn Game.start(self, at: Int, left: Int, shape: Int, index: Int) -> Int {
  @ways_below(at, left, first_value(@deck.group_at(at), shape) + index)
}

pub spec fn Game.end(self, at: Int, left: Int, shape: Int) -> Int {
  @start(at, left, shape, @holdings(@deck.group_at(at), shape))
}

// Whether there's any way to finish a path with this shape here.
pub spec fn Game.is_open(self, at: Int, left: Int, shape: Int) -> Bool {
  @fits(at, left, shape) and @start(at, left, shape, 0) < @end(at, left, shape)
}

// The ways to finish with lower values, after one suit takes this value, or two do, and so on.
pub spec fn Game.ways_after(self, at: Int, left: Int, value: Int) -> [Int] {
  decreases max(@size() - at, 0)
  claim result.size <= max(@size() - at, 0) and every count in result { count >= 0 }

  if not @can_take(at, left, value) { return [] }
  rest = left - shape_in(value)
  [@ways_below(at + 1, rest, value)] + @ways_after(at + 1, rest, value)
}

pub proof fn parts_of_value(group: Int, shape: Int, index: Int) {
  require group >= 0, 0 <= shape < max_shapes, 0 <= index < stride

  spec value = first_value(group, shape) + index
  claim group_in(value) == group and shape_in(value) == shape and index_in(value) == index
}

pub proof fn category_is_in_range(game: Game, group: Int, shape: Int) {
  require 0 <= group < game.deck.group_count(), 0 <= shape < game.shapes.count

  claim 0 <= game.category(group, shape) < game.category_count() <= max_suits * max_shapes
}

pub proof fn next_value(game: Game, at: Int, left: Int, value: Int) {
  require at < game.size(), value >= 0

  claim game.ways_below(at, left, value + 1)
    == game.ways_below(at, left, value)
      + if game.can_take(at, left, value) {
        game.ways_below(at + 1, left - shape_in(value), value + 1)
      } else {
        0
      }
}

pub proof fn no_suits_left(game: Game, left: Int, bound: Int) {
  claim game.ways_below(game.size(), left, bound) == Int(left == 0)
}

pub proof fn ways_grow(game: Game, at: Int, left: Int, low: Int, high: Int) {
  require low <= high

  decreases high - low
  claim game.ways_below(at, left, low) <= game.ways_below(at, left, high)

  if low < high { ways_grow(game, at, left, low, high - 1) }
}

pub proof fn none_between(game: Game, at: Int, left: Int, low: Int, high: Int) {
  require 0 <= low <= high, every value in low..high { not game.can_take(at, left, value) }

  decreases high - low
  claim game.ways_below(at, left, low) == game.ways_below(at, left, high)

  if low < high { none_between(game, at, left, low, high - 1) }
}

// A position has only its own group's values, and each shape has only its own indexes.
pub proof fn ends_of_group(game: Game, at: Int, left: Int, bound: Int) {
  require 0 <= at < game.size()

  spec group = game.deck.group_at(at)
  claim 0 <= group < max_suits and game.start(at, left, 0, 0) == 0
  claim if bound >= first_value(group, game.shapes.count) {
    game.ways_below(at, left, bound) == game.start(at, left, game.shapes.count, 0)
  }

  none_between(game, at, left, 0, first_value(group, 0))
}

pub proof fn end_of_shape(game: Game, at: Int, left: Int, shape: Int) {
  require 0 <= at < game.size(), 0 <= shape < game.shapes.count

  claim game.start(at, left, shape + 1, 0) == game.end(at, left, shape)
  claim game.start(at, left, shape, 0) <= game.end(at, left, shape)
  claim game.fits(at, left, shape) or game.start(at, left, shape, 0) == game.end(at, left, shape)

  group = game.deck.group_at(at)
  (first, holdings) = (first_value(group, shape), game.holdings(group, shape))

  none_between(game, at, left, first + holdings, first + stride)
  ways_grow(game, at, left, first, first + holdings)
  if not game.fits(at, left, shape) { none_between(game, at, left, first, first + holdings) }
}

// The sum at the top of census.stet.
pub proof fn ways_are_polynomial(
  game: Game,
  at: Int,
  left: Int,
  group: Int,
  shape: Int,
  index: Int,
) {
  require 0 <= at <= game.size(), group >= 0, 0 <= shape < max_shapes
  require 0 <= index <= game.holdings(group, shape)

  decreases (game.size() - at, index)

  spec first = first_value(group, shape)
  claim game.ways_below(at, left, first + index)
    == game.ways_below(at, left, first)
      + polynomial(game.ways_after(at, left, first), index, max_suits)

  ways = game.ways_after(at, left, first)
  if index == 0 {} else if at == game.size() {
    no_suits_left(game, left, first)
    polynomials.zero_terms(ways, index, 0, max_suits)
  } else {
    prove game.can_take(at, left, first + index - 1) == game.can_take(at, left, first)
    next_value(game, at, left, first + index - 1)
    ways_are_polynomial(game, at, left, group, shape, index - 1)
    polynomials.next_index(ways, index, max_suits)
    if game.can_take(at, left, first) {
      ways_are_polynomial(game, at + 1, left - shape, group, shape, index)
    }
  }
}

// The last suit has to take all that's left.
pub proof fn last_suit(game: Game, left: Int, shape: Int, index: Int) {
  spec at = game.size() - 1

  require 0 <= shape < game.shapes.count, 0 <= index <= game.holdings(game.deck.group_at(at), shape)

  decreases (shape, index)

  claim if shape <= left {
    game.start(at, left, shape, index) == if shape == left { index } else { 0 }
  }

  group = game.deck.group_at(at)
  ends_of_group(game, at, left, 0)
  if index > 0 {
    last_suit(game, left, shape, index - 1)
  } else if shape > 0 {
    end_of_shape(game, at, left, shape - 1)
    last_suit(game, left, shape - 1, game.holdings(group, shape - 1))
  }
}

// What a path has from `at` on is among the ways that have a lower value than any above its own.
pub proof fn rest_is_counted(game: Game, path: [Int], at: Int, bound: Int) {
  require game.is_path(path), 0 <= at <= game.size(), at == game.size() or item(path, at) < bound

  decreases game.size() - at

  spec rest = game.place(path) - game.paths_before(path, at)
  claim 0 <= rest < game.ways_below(at, game.left_at(path, at), bound)

  if at == game.size() {} else {
    rest_is_counted(game, path, at + 1, path[at] + 1)
    ways_grow(game, at, game.left_at(path, at), path[at] + 1, bound)
  }
}

pub proof fn place_is_in_range(game: Game, path: [Int]) {
  require game.is_path(path)

  claim 0 <= game.place(path) < game.count()

  rest_is_counted(game, path, 0, top_value())
}

pub proof fn path_falls(game: Game, path: [Int], low: Int, high: Int) {
  require game.is_path(path), 0 <= low <= high < game.size()

  decreases high
  claim item(path, low) >= item(path, high)

  if low < high { path_falls(game, path, low, high - 1) }
}

// No two paths have the same place.
pub proof fn place_tells_path(game: Game, a: [Int], b: [Int], end: Int) {
  require game.is_path(a), game.is_path(b), game.place(a) == game.place(b), 0 <= end <= game.size()

  claim game.left_at(a, end) == game.left_at(b, end)
  claim game.paths_before(a, end) == game.paths_before(b, end)
  claim every at in 0..end { item(a, at) == item(b, at) }

  if end > 0 {
    place_tells_path(game, a, b, end - 1)
    (mine, yours) = (item(a, end - 1), item(b, end - 1))
    rest_is_counted(game, a, end, item(a, end) + 1)
    rest_is_counted(game, b, end, item(b, end) + 1)
    if mine < yours { rest_is_counted(game, a, end - 1, yours) }
    if yours < mine { rest_is_counted(game, b, end - 1, mine) }
  }
}

// All that a loop over a path's positions needs to know about one of them.
pub proof fn step_of_path(game: Game, path: [Int], at: Int) {
  require game.is_path(path), 0 <= at < game.size()

  spec (value, left) = (item(path, at), game.left_at(path, at))
  spec share = game.start(at, left, shape_in(value), index_in(value))
  claim path.size == game.size() and game.can_take(at, left, value)
  claim value == first_value(game.deck.group_at(at), shape_in(value)) + index_in(value)
  claim game.is_open(at, left, shape_in(value))
  claim game.left_at(path, at + 1) == left - shape_in(value)
  claim game.paths_before(path, at + 1) == game.paths_before(path, at) + share
  claim game.paths_before(path, at + 1) < game.count()
  claim at == 0 or value <= item(path, at - 1)
  claim if at == game.size() - 1 { share == index_in(value) and shape_in(value) == left }

  first = first_value(group_in(value), shape_in(value))
  place_is_in_range(game, path)
  rest_is_counted(game, path, at + 1, value + 1)
  ways_grow(game, at, left, first, value)
  if at == game.size() - 1 { last_suit(game, left, shape_in(value), index_in(value)) }
}

// No suit of a path has more holdings than there are paths, so a count that's in range means that
// each index is.
pub proof fn holdings_are_few(game: Game, path: [Int], at: Int) {
  require game.is_path(path), 0 <= at < game.size()

  spec (shape, left) = (shape_in(item(path, at)), game.left_at(path, at))
  spec holdings = game.holdings(game.deck.group_at(at), shape)
  claim holdings <= game.end(at, left, shape) <= game.count()

  step_of_path(game, path, at)
  each_holding_has_a_way(game, path, at, holdings)
  if at == 0 {
    ways_grow(game, 0, left, first_value(game.deck.group_at(0), shape) + holdings, top_value())
  } else {
    holdings_are_few(game, path, at - 1)
    step_of_path(game, path, at - 1)
    (group, earlier) = (game.deck.group_at(at - 1), shape_in(item(path, at - 1)))
    end = first_value(group, earlier) + game.holdings(group, earlier)
    next_value(game, at - 1, game.left_at(path, at - 1), end - 1)
    ways_grow(game, at, left, first_value(game.deck.group_at(at), shape) + holdings, end)
  }
}

proof fn each_holding_has_a_way(game: Game, path: [Int], at: Int, index: Int) {
  spec (shape, left) = (shape_in(item(path, at)), game.left_at(path, at))

  require game.is_path(path), 0 <= at < game.size()
  require 0 <= index <= game.holdings(game.deck.group_at(at), shape)

  decreases (game.size() - at, index)

  claim game.start(at, left, shape, index) >= index

  if index > 0 {
    first = first_value(game.deck.group_at(at), shape)
    step_of_path(game, path, at)
    each_holding_has_a_way(game, path, at, index - 1)
    if at + 1 == game.size() {} else {
      step_of_path(game, path, at + 1)
      each_holding_has_a_way(game, path, at + 1, 1)
      next = first_value(game.deck.group_at(at + 1), shape_in(item(path, at + 1)))
      ways_grow(game, at + 1, left - shape, next + 1, first + index)
    }
  }
}
