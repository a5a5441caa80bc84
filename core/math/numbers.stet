// Each number below the count is the place of a path, which can be found a position at a time.

import ../counts { max_count }
import ../decks { Cards }
import ./hands { holding, is_hand, number_of, order_of, path_of }
import ./paths { Game, first_value, index_in, shape_in, top_value }
import ./polynomials { item }
import ../decks

// The highest value below `bound` that has at most `rest` ways below it.
spec fn search(game: Game, at: Int, left: Int, rest: Int, bound: Int) -> Int {
  opaque

  if bound <= 0 { return -1 }
  if game.ways_below(at, left, bound - 1) <= rest { return bound - 1 }
  search(game, at, left, rest, bound - 1)
}

proof fn search_finds(game: Game, at: Int, left: Int, rest: Int, bound: Int) {
  require at < game.size(), 0 <= rest < game.ways_below(at, left, bound)

  decreases max(bound, 0)

  spec value = search(game, at, left, rest, bound)
  claim 0 <= value < bound
  claim game.ways_below(at, left, value) <= rest < game.ways_below(at, left, value + 1)

  if game.ways_below(at, left, bound - 1) > rest { search_finds(game, at, left, rest, bound - 1) }
}

// The shape and the part of a number that are left at a position, and what its value is below.
spec data Stage { left: Int, rest: Int, bound: Int }

spec fn stage_for(game: Game, number: Int, at: Int) -> Stage {
  opaque

  if at <= 0 {
    return Stage { left: game.shapes.count - 1, rest: number, bound: top_value() }
  }

  before = stage_for(game, number, at - 1)
  value = search(game, at - 1, before.left, before.rest, before.bound)
  rest = before.rest - game.ways_below(at - 1, before.left, value)
  Stage { left: before.left - shape_in(value), rest, bound: value + 1 }
}

pub spec fn path_for(game: Game, number: Int) -> [Int] {
  opaque

  claim result.size == game.size()

  range_list(0, game.size()).map(at => stage_for(game, number, at + 1).bound - 1)
}

proof fn stages_so_far(game: Game, number: Int, end: Int) {
  require 0 <= number < game.count(), 0 <= end <= game.size()

  spec (stage, path) = (stage_for(game, number, end), path_for(game, number))
  claim stage.left == game.left_at(path, end)
    and stage.rest == number - game.paths_before(path, end)
  claim 0 <= stage.rest < game.ways_below(end, stage.left, stage.bound)
  claim stage.bound == if end == 0 { top_value() } else { path[end - 1] + 1 }
  claim every at in 0..end {
    game.can_take(at, game.left_at(path, at), path[at]) and (at == 0 or path[at] <= path[at - 1])
  }

  if end > 0 {
    before = stage_for(game, number, end - 1)
    stages_so_far(game, number, end - 1)
    search_finds(game, end - 1, before.left, before.rest, before.bound)
  }
}

pub proof fn number_has_path(game: Game, number: Int) {
  require 0 <= number < game.count()

  spec path = path_for(game, number)
  claim game.is_path(path) and game.place(path) == number

  stages_so_far(game, number, game.size())
}

pub proof fn path_has_number(game: Game, path: [Int]) {
  require game.is_path(path)

  claim 0 <= game.place(path) < game.count() and path_for(game, game.place(path)) == path

  found = path_for(game, game.place(path))
  paths.place_is_in_range(game, path)
  number_has_path(game, game.place(path))
  paths.place_tells_path(game, path, found, game.size())
}

// What a number's path has at a position. The tables' proofs use only these.

pub spec fn shape_for(game: Game, number: Int, at: Int) -> Int {
  opaque

  shape_in(item(path_for(game, number), at))
}

pub spec fn index_for(game: Game, number: Int, at: Int) -> Int {
  opaque

  index_in(item(path_for(game, number), at))
}

pub spec fn category_at(game: Game, number: Int, at: Int) -> Int {
  game.category(game.deck.group_at(at), shape_for(game, number, at))
}

pub spec fn left_for(game: Game, number: Int, at: Int) -> Int {
  opaque

  game.left_at(path_for(game, number), at)
}

// The part of the number that this position and the later ones make up.
pub spec fn rest_for(game: Game, number: Int, at: Int) -> Int {
  opaque

  number - game.paths_before(path_for(game, number), at)
}

pub spec fn is_number(game: Game, number: Int) -> Bool { 0 <= number < game.count() <= max_count }

pub proof fn ends_of_number(game: Game, number: Int) {
  require is_number(game, number)

  spec last = game.size() - 1
  claim left_for(game, number, 0) == game.shapes.count - 1 and rest_for(game, number, 0) == number
  claim left_for(game, number, last + 1) == 0 and rest_for(game, number, last + 1) == 0
  claim shape_for(game, number, last) == left_for(game, number, last)
  claim index_for(game, number, last) == rest_for(game, number, last)

  number_has_path(game, number)
  paths.step_of_path(game, path_for(game, number), last)
}

pub proof fn step_of_number(game: Game, number: Int, at: Int) {
  require is_number(game, number), 0 <= at < game.size()

  spec (shape, index) = (shape_for(game, number, at), index_for(game, number, at))
  spec (left, group) = (left_for(game, number, at), game.deck.group_at(at))
  claim 0 <= shape <= left < game.shapes.count and left_for(game, number, at + 1) == left - shape
  claim 0 <= index < game.holdings(group, shape) <= max_count
  claim 0 <= group < game.deck.group_count() <= game.size()
  claim item(path_for(game, number), at) == first_value(group, shape) + index
  claim if at + 1 < game.size() and game.deck.group_at(at + 1) == group {
    shape_for(game, number, at + 1) <= shape
  }

  number_has_path(game, number)
  paths.step_of_path(game, path_for(game, number), at)
  paths.holdings_are_few(game, path_for(game, number), at)
  decks.suits_are_grouped(game.deck)
  if at + 1 < game.size() { paths.step_of_path(game, path_for(game, number), at + 1) }
}

pub proof fn share_of_number(game: Game, number: Int, at: Int) {
  require is_number(game, number), 0 <= at < game.size()

  spec (shape, index) = (shape_for(game, number, at), index_for(game, number, at))
  spec (left, rest) = (left_for(game, number, at), rest_for(game, number, at))
  claim game.is_open(at, left, shape) and game.end(at, left, shape) <= max_count
  claim rest == game.start(at, left, shape, index) + rest_for(game, number, at + 1)
  claim rest_for(game, number, at + 1) >= 0 and rest < game.start(at, left, shape, index + 1)

  path = path_for(game, number)
  number_has_path(game, number)
  paths.step_of_path(game, path, at)
  paths.holdings_are_few(game, path, at)
  paths.rest_is_counted(game, path, at, item(path, at) + 1)
}

// The suit that sorting puts at a position holds what the hand's number has there.
pub proof fn suit_in_order(game: Game, hand: [Cards], at: Int) {
  require is_hand(game, hand), game.count() <= max_count, 0 <= at < game.size()

  spec (number, suit) = (number_of(game, hand), order_of(game, hand)[at])
  spec held = holding(game, hand, suit)
  claim is_number(game, number) and game.deck.group_of(suit) == game.deck.group_at(at)
  claim held.shape() == shape_for(game, number, at) and held.index() == index_for(game, number, at)
  claim held.index() < max_count

  hands.hand_has_path(game, hand)
  hands.values_are_exact(game, hand, suit)
  path_has_number(game, path_of(game, hand))
}
