// Counts the hands of a deal, with swapped suits as one hand, and works out where each shape
// starts.
//
// A hand is its suits' keys, sorted from high to low. That order forgets which suit of a group held
// what, and nothing else. Hands are numbered in the dictionary order of those lists. So a hand's
// number is a sum over its positions, of how many ways there are to finish the list from that
// position with a lower key there.
//
// Say that the key at a position has shape s and index j. The lower ways are those that use only
// lower shapes in the rest of the group, and, for each t from 1, those that give t suits the shape
// s. Those suits are an unordered group of the j lower holdings, with repeats:
//
//   offset + choose_with_repeats(j, 1) * ways[0] + choose_with_repeats(j, 2) * ways[1] + …

import ./counts { Count, as_count, choose_with_repeats, max_count, multisets, plus, times }
import ./decks { Deck, max_suits }
import ./math/numbers { index_for, is_number, left_for, rest_for, shape_for }
import ./math/paths { Game, first_value, top_value }
import ./math/polynomials { difference, item, polynomial }
import ./shapes { Shapes }

part proofs/census

// A shape that the suit at some position can have.
pub data ShapeOption {
  shape: Int,
  holdings: Count,
  // The ways to finish the hand with a lower shape here.
  offset: Count,
  // The ways to finish it with lower shapes, after one suit takes this shape, or two, and so on.
  ways: [Count; max_suits],
}

// A position in the sorted list of keys.
pub data Position {
  group: Int,
  // For each shape that's left for this suit and the later ones, its options, from low to high.
  options: List<List<ShapeOption>>,
}

pub data Census { game: ProofOnly<Game>, count: Count, positions: List<Position> }

pub fn Census.new(deck: Deck, shapes: Shapes) -> Census {
  spec game = Game { deck, shapes }
  claim result.game == game and result.is_whole()

  // For each shape, the ways to share it among the suits counted so far. No suits hold no cards.
  var totals = List<Count>.filled_by(shapes.count, shape => if shape == 0 { 1 } else { 0 })
  var positions = List<Position>()

  // The first group has the lowest keys, so this works from the end of the list.
  for group, suits in deck.groups() {
    invariant positions.size == game.size() - group_end(game, group)
    invariant are_totals(game, group_end(game, group), totals) and are_last(game, positions)

    proof positions_of_group(game, group)
    ranks = deck.suits[suits[0]].ranks()
    spec counted = Group { game, group, end: group_end(game, group) }
    all_options = count_group(proof_only(counted), shapes, suits.size, ranks, edit totals)
    for options in take all_options { positions.push(Position { group, options }) }
  }

  // This is done in place, since at the limits a copy would take tens of megabytes.
  positions.reverse()
  proof decks.positions_are_sorted(deck)
  Census { game: proof_only(game), count: totals[shapes.whole()], positions }
}

// The census without the options that no hand reaches.
pub fn Census.reached(take self, shapes: Shapes) -> Census {
  proved require @is_whole() and shapes == @game.shapes and @count <= max_count

  claim result.game == @game and result.count == @game.count() and result.is_right()

  spec game = @game

  // For each shape that can be left at a position, the highest shape that its suit can take. The
  // keys are sorted, so that's the highest that leads there in its group.
  var census = self, highest = List.filled(shapes.count, -1)
  highest[shapes.whole()] = shapes.whole()
  proof first_is_reached(game, highest)
  for at in 0..census.positions.size {
    // No number's own option is ever dropped.
    invariant are_highest(game, at, highest)

    ends_group = census.positions.get(at + 1)?.group != census.positions[at].group
    proof rows_have_options(game, at, census.positions[at].options)
    spec whole = census.positions[at].options
    keep_reached(edit census.positions[at].options, highest)
    proof options_are_kept(game, at, whole, census.positions[at].options, highest)
    highest = highest_after(census.positions[at].options, ends_group)
    proof next_is_reached(game, at, census.positions[at].options, ends_group, highest)
  }

  census
}

fn keep_reached(edit options: List<List<ShapeOption>>, highest: [Int]) {
  claim are_kept(old options, options, highest)

  for left, edit row in options { row.retain(option => option.shape <= highest[left]) }
}

fn highest_after(options: [List<ShapeOption>], ends_group: Bool) -> List<Int> {
  claim result.size == options.size
  claim every left, row in options { lead_to(row, left, ends_group, result) }

  var highest = List.filled(options.size, -1)
  for left, row in options {
    for option in row {
      edit bound = highest[left - option.shape]
      bound = max(bound, if ends_group { options.size - 1 } else { option.shape })
    }
  }

  highest
}

// Adds a group of suits to the totals. Returns the options at each of its positions, last first.
fn count_group(
  counted: ProofOnly<Group>,
  shapes: Shapes,
  suit_count: Size,
  ranks: Int,
  edit totals: List<Count>,
) -> List<List<List<ShapeOption>>> {
  spec game = counted.game
  spec end = counted.end

  proved require counted.has(suit_count) and shapes == game.shapes
  proved require ranks == game.deck.group_ranks(counted.group) and are_totals(game, end, totals)

  claim are_totals(game, end - suit_count, totals) and result.size == suit_count
  claim every n, rows in result { are_rows(game, end - 1 - n, rows) }

  // ways[n][left] counts the ways to share `left` among n of these suits and the groups after them,
  // where these suits have only the shapes that the loop has passed.
  var ways = [totals] + List.filled(suit_count, List<Count>.filled(shapes.count, 0))
  var options = List.filled(suit_count, List.filled(shapes.count, List<ShapeOption>()))
  proof counted.starts(ways, options)
  for shape in 0..shapes.count {
    invariant options.size == suit_count and counted.has_got_to(ways, options, shape, suit_count)

    holdings = shapes.holdings(shape, ranks)
    if holdings == 0 {
      proof counted.skips(ways, options, shape)
      continue
    }

    // Going down, so that the rows for fewer suits don't have this shape yet.
    for n in reverse 0..suit_count {
      proof counted.has_lower_ways(ways, options, shape, n + 1)
      add_options(counted, shapes, shape, holdings, n + 1, edit ways, edit options[n])
    }
  }

  proof counted.finishes(ways, options)
  totals = copy ways[suit_count]
  options
}

// Gives the option of a shape to the position that has n of its group's suits left.
fn add_options(
  counted: ProofOnly<Group>,
  shapes: Shapes,
  shape: Int,
  holdings: Count,
  n: Size,
  edit ways: List<List<Count>>,
  edit options: List<List<ShapeOption>>,
) {
  spec game = counted.game
  spec at = counted.end - n

  proved require n < ways.size and counted.can_add(shapes, shape, ways[..n])
  proved require holdings == game.holdings(counted.group, shape)
  proved require are_nodes(game, at, ways[n], options, shape, 0)

  claim ways.size == old ways.size and are_nodes(game, at, ways[n], options, shape + 1, 0)
  claim every other in 0..ways.size { other == n or ways[other] == (old ways)[other] }

  proof skipping_nodes(game, at, ways[n], options, shape, shape)
  for left in shape..shapes.count {
    invariant are_nodes(game, at, ways[n], options, shape, left)

    after = ways_after(counted, shapes, shape, left, ways[..n])
    option = ShapeOption { shape, holdings, offset: ways[n][left], ways: after }
    proof { adding_option(game, at, left, options[left], option) }

    if option.size() > 0 {
      ways[n][left] = plus(option.offset, option.size())
      options[left].push(option)
    }
  }
}

// The ways to share out the rest of `left`, after each number of suits has taken `shape` from it.
fn ways_after(
  counted: ProofOnly<Group>,
  shapes: Shapes,
  shape: Int,
  left: Int,
  ways: [List<Count>],
) -> [Count; max_suits] {
  spec game = counted.game
  spec at = counted.end - ways.size
  spec first = first_value(counted.group, shape)
  spec exact = game.ways_after(at, left, first)

  proved require counted.can_add(shapes, shape, ways) and 0 <= left < shapes.count

  claim every t in 0..max_suits { result[t] == as_count(item(exact, t)) }

  var after: [Count; max_suits] = [0; max_suits], rest = left
  for takers in 0..ways.size {
    invariant 0 <= rest < shapes.count and every t in 0..max_suits {
      if t < takers {
        after[t] == as_count(item(exact, t))
      } else {
        after[t] == 0
          and item(exact, t) == item(game.ways_after(at + takers, rest, first), t - takers)
      }
    }

    proof next_taker(game, counted.group, at + takers, rest, shape)
    rest = shapes.without(rest, shape) else return after
    proof {
      unfold are_counts(game, at + takers + 1, first, ways[ways.size - 1 - takers])
    }

    after[takers] = ways[ways.size - 1 - takers][rest]
  }

  after
}

// The ways to finish the hand with this shape here.
pub fn ShapeOption.size(self) -> Count {
  claim result == as_count(polynomial(@ways, @holdings, max_suits))

  var size: Count = 0
  for at, ways in @ways {
    if ways > 0 {
      size = plus(size, times(choose_with_repeats(@holdings, at + 1), ways))
    }
  }

  size
}

// Whether each holding has as many ways as the next, since no later suit can have the same shape.
pub fn ShapeOption.is_straight(self) -> Bool {
  claim if result { @holdings > 1 and @is_line() }

  if @holdings <= 1 or @ways[1..].any(ways => ways != 0) { return false }
  proof option_is_line(self)
  true
}

// Gives the number of ways to finish the hand with a lower key here, for each holding in turn.
pub type Starts {
  pub readonly option: ProofOnly<ShapeOption>,
  pub readonly index: Size,
  start: Count,
  // The first of these becomes the holding's own ways, and the rest are its differences.
  sizes: [Count; max_suits],
}
  claim @start == @option.start(@index)
  claim every t in 0..max_suits { @sizes[t] == difference(@option.ways, t, @index) }

pub fn ShapeOption.starts(self) -> Starts {
  claim result.option == self and result.index == 0

  Starts { option: proof_only(self), index: 0, start: @offset, sizes: @ways }
}

pub inline fn Starts.next(edit self) -> Count {
  claim result == @option.start(old @index)
  claim @option == old @option and @index == old @index + 1

  start = @start
  proof polynomials.next_differences(@option.ways, @index + 1)
  for at in reverse 1..max_suits {
    invariant every t in 0..max_suits {
      @sizes[t] == difference(@option.ways, t, if t >= at - 1 { @index + 1 } else { @index })
    }

    @sizes[at - 1] += @sizes[at]
  }

  @start += @sizes[0]
  @index += 1
  start
}
