// A shape says how many cards something got in each round of the deal. It's written as one number,
// with a digit for each round and the first round's lowest, so shapes add and subtract as numbers.

import ./counts { Count, choose, times }

// The offset tables grow with the square of the number of shapes. This allows ten rounds of one
// card, which is more than 52 cards can be dealt in before they have too many hands.
pub const max_shapes = 1024

pub data Round {
  size: Size,
  // The shape of one card in this round.
  unit: Int where 1 <= it <= max_shapes,
}

// The shapes of all the parts of a hand. They're the numbers below `count`.
pub type Shapes { pub readonly rounds: List<Round>, pub readonly count: Int }
  where 1 <= count <= max_shapes

// Takes the number of cards in each round. Returns none if there would be too many shapes.
pub fn Shapes.of(sizes: [Size]) -> Shapes? {
  var rounds = List<Round>(), count = 1
  for size in sizes {
    if size >= max_shapes / count { return none }
    rounds.push(Round { size, unit: count })
    count *= size + 1
  }

  Shapes { rounds, count }
}

// The shape of a whole hand.
pub fn Shapes.whole(self) -> Int { @count - 1 }

// How many of a shape's cards are from this round.
pub fn Round.cards_in(self, shape: Int) -> Int { shape / @unit % (@size + 1) }

// The position of the last round in which a shape has a card.
pub fn Shapes.last_round(self, shape: Int) -> Int? {
  @rounds.find_last_where(round => round.cards_in(shape) > 0)
}

// The shape that's left when `part` is taken out, or none if some round hasn't enough cards.
pub fn Shapes.without(self, shape: Int, part: Int) -> Int? {
  if @rounds.any(round => round.cards_in(part) > round.cards_in(shape)) { return none }
  shape - part
}

// The number of ways to deal a shape from one suit.
pub fn Shapes.holdings(self, shape: Int, ranks: Int) -> Count {
  var ways: Count = 1, left = ranks
  for round in @rounds {
    ways = times(ways, choose(left, round.cards_in(shape)))
    left -= round.cards_in(shape)
  }

  ways
}
