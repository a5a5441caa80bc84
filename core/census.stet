// Counts the hands of a deal, with swapped suits as one hand, and works out where each shape
// starts.
//
// A hand is its suits' keys, sorted from high to low. That order forgets which suit of a group held
// what, and nothing else. Hands are numbered in the dictionary order of those lists. So a hand's
// number is a sum over its positions, of how many ways there are to finish the list from that
// position with a lower key there.
//
// Say that the key at a position has shape s and index j. The lower ways are those that use only
// lower shapes in the rest of the group, and, for each t from 1, those that give t suits the shape
// s. Those suits are an unordered group of the j lower holdings, with repeats:
//
//   offset + choose_with_repeats(j, 1) * ways[0] + choose_with_repeats(j, 2) * ways[1] + …

import ./counts { Count, choose_with_repeats, plus, times }
import ./decks { Deck, max_suits }
import ./shapes { Shapes }

// A shape that the suit at some position can have.
pub data Choice {
  shape: Int,
  holdings: Count,
  // The ways to finish the hand with a lower shape here.
  offset: Count,
  // The ways to finish it with lower shapes, after one suit takes this shape, or two, and so on.
  ways: [Count; max_suits],
}

// A position in the sorted list of keys.
pub data Position {
  group: Int,
  // For each shape that's left for this suit and the later ones, its choices, from low to high.
  choices: List<List<Choice>>,
}

pub data Census { count: Count, positions: List<Position> }

pub fn Census.new(deck: Deck, shapes: Shapes) -> Census {
  // For each shape, the ways to share it among the suits counted so far. No suits hold no cards.
  var totals = List<Count>.filled_by(shapes.count, shape => if shape == 0 { 1 } else { 0 })
  var positions = List<Position>()

  // The first group has the lowest keys, so this works from the end of the list.
  for group, suits in deck.groups() {
    ranks = deck.suits[suits[0]].ranks()
    for choices in count_group(shapes, suits.size, ranks, edit totals) {
      positions.push(Position { group, choices })
    }
  }

  // This is done in place, since at the limits a copy would take tens of megabytes.
  positions.reverse()
  Census { count: totals[shapes.whole()], positions }
}

// The census without the choices that no hand reaches.
pub fn Census.reached(take self, shapes: Shapes) -> Census {
  // For each shape that can be left at a position, the highest shape that its suit can take. The
  // keys are sorted, so that's the highest that leads there in its group.
  var census = self, highest = Map.of_pairs([(shapes.whole(), shapes.whole())])
  for at in 0..census.positions.size {
    ends_group = census.positions.get(at + 1)?.group != census.positions[at].group
    var next_highest = Map<Int, Int>()
    for left, edit choices in census.positions[at].choices {
      choices.retain(choice => highest.get(left) is some(shape) and choice.shape <= shape)
      for choice in choices {
        edit bound = next_highest.get_or_insert(left - choice.shape, 0)
        bound = max(bound, if ends_group { shapes.whole() } else { choice.shape })
      }
    }

    highest = next_highest
  }

  census
}

// Adds a group of suits to the totals. Returns the choices at each of its positions, last first.
fn count_group(
  shapes: Shapes,
  suit_count: Size,
  ranks: Int,
  edit totals: List<Count>,
) -> List<List<List<Choice>>> {
  // ways[n][left] counts the ways to share `left` among n of these suits and the groups after them,
  // where these suits have only the shapes that the loop has passed.
  var ways = [totals] + List.filled(suit_count, List<Count>.filled(shapes.count, 0))
  var choices = List.filled(suit_count, List.filled(shapes.count, List<Choice>()))
  for shape in 0..shapes.count {
    holdings = shapes.holdings(shape, ranks)
    if holdings == 0 { continue }

    // Going down, so that the rows for fewer suits don't have this shape yet.
    for n in reverse 1..=suit_count {
      for left in shape..shapes.count {
        choice = Choice {
          shape,
          holdings,
          offset: ways[n][left],
          ways: ways_after(shapes, shape, left, ways[..n]),
        }

        if choice.size() == 0 { continue }
        ways[n][left] = plus(choice.offset, choice.size())
        choices[n - 1][left].push(choice)
      }
    }
  }

  totals = copy ways[suit_count]
  choices
}

// The ways to share out the rest of `left`, after each number of suits has taken `shape` from it.
fn ways_after(shapes: Shapes, shape: Int, left: Int, ways: [List<Count>]) -> [Count; max_suits] {
  var after: [Count; max_suits] = [0; max_suits], rest = left
  for takers in 1..=ways.size {
    rest = shapes.without(rest, shape) else break
    after[takers - 1] = ways[ways.size - takers][rest]
  }

  after
}

// The ways to finish the hand with this shape here.
pub fn Choice.size(self) -> Count {
  var size: Count = 0
  for at, ways in @ways {
    if ways > 0 {
      size = plus(size, times(choose_with_repeats(@holdings, at + 1), ways))
    }
  }

  size
}

// Whether each holding has as many ways as the next, since no later suit can have the same shape.
pub fn Choice.is_straight(self) -> Bool { @holdings > 1 and @ways[1..].all(ways => ways == 0) }

// Visits the number of ways to finish the hand with a lower key here, for each holding in turn.
pub inline fn Choice.each_start(self, visit: fn(Count)) {
  // The first of these becomes the holding's own ways, and the rest are its differences.
  var sizes = copy @ways, start = @offset
  for _ in 0..@holdings {
    visit(start)
    for at in reverse 1..max_suits { sizes[at - 1] += sizes[at] }
    start += sizes[0]
  }
}
