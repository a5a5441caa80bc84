// A shape says how many cards something got in each round of the deal. It's written as one number,
// with a digit for each round and the first round's lowest, so shapes add and subtract as numbers.

import ./counts { Count, as_count, binomial, choose, times }

part proofs/shapes

// The offset tables grow with the square of the number of shapes. This allows ten rounds of one
// card, which is more than 52 cards can be dealt in before they have too many hands.
pub const max_shapes = 1024

pub data Round {
  size: Size,
  // The shape of one card in this round.
  unit: Int where 1 <= it <= max_shapes,
}

// The shapes of all the parts of a hand. They're the numbers below `count`.
pub type Shapes { pub readonly rounds: List<Round>, pub readonly count: Int }
  where 1 <= count <= max_shapes
  claim has_units(@rounds, @count)

// Takes the number of cards in each round. Returns none if there would be too many shapes.
pub fn Shapes.of(sizes: [Size]) -> Shapes? {
  claim if result is some(shapes) { shapes.is_for(sizes) }
  claim (result is none) == (shape_count(sizes, sizes.size) > max_shapes)

  var rounds = List<Round>(), count = 1
  for at, size in sizes {
    invariant count == shape_count(sizes, at)

    proof more_rounds_have_more_shapes(sizes, at + 1, sizes.size)
    if size >= max_shapes / count { return none }
    rounds.push(Round { size, unit: count })
    count *= size + 1
  }

  Shapes { rounds, count }
}

// The shape of a whole hand.
pub fn Shapes.whole(self) -> Int { @count - 1 }

// How many of a shape's cards are from this round.
pub fn Round.cards_in(self, shape: Int) -> Int {
  claim result == @digit(shape)

  shape / @unit % (@size + 1)
}

// The position of the last round in which a shape has a card.
pub fn Shapes.last_round(self, shape: Int) -> Int? {
  claim result == @last_digit(shape)

  @rounds.find_last_where(round => round.cards_in(shape) > 0)
}

// The shape that's left when `part` is taken out, or none if some round hasn't enough cards.
pub fn Shapes.without(self, shape: Int, part: Int) -> Int? {
  claim result == if @contains(shape, part) { some(shape - part) } else { none }

  if @rounds.any(round => round.cards_in(part) > round.cards_in(shape)) { return none }
  shape - part
}

// The number of ways to deal a shape from one suit.
pub fn Shapes.holdings(self, shape: Int, ranks: Int) -> Count {
  claim result == as_count(@ways_to_hold(shape, ranks))

  var ways: Count = 1, left = ranks
  for at, round in @rounds {
    invariant left == ranks - @cards_before(shape, at)

    ways = times(ways, choose(left, round.cards_in(shape)))
    left -= round.cards_in(shape)
  }

  ways
}

// The same ideas, in exact numbers, for claims.

// The first few rounds' sizes, each plus one, multiplied together.
pub spec fn shape_count(sizes: [Size], end: Int) -> Int {
  claim result >= 1

  if 0 < end <= sizes.size { shape_count(sizes, end - 1) * (sizes[end - 1] + 1) } else { 1 }
}

spec fn has_units(rounds: [Round], count: Int) -> Bool {
  unit_of(rounds, count, 0) == 1 and every at, round in rounds {
    unit_of(rounds, count, at + 1) == round.unit * (round.size + 1)
  }
}

spec fn unit_of(rounds: [Round], count: Int, at: Int) -> Int {
  if 0 <= at < rounds.size { rounds[at].unit } else { count }
}

// The shapes that have only the cards of earlier rounds are those below this.
pub spec fn Shapes.unit(self, round: Int) -> Int { unit_of(@rounds, @count, round) }

pub spec fn Shapes.is_for(self, sizes: [Size]) -> Bool {
  @rounds.size == sizes.size and every at in 0..sizes.size { @rounds[at].size == sizes[at] }
}

pub spec fn Round.digit(self, shape: Int) -> Int {
  opaque

  shape / @unit % (@size + 1)
}

pub spec fn Shapes.last_digit(self, shape: Int) -> Int? {
  @rounds.find_last_where(round => round.digit(shape) > 0)
}

pub spec fn Shapes.contains(self, shape: Int, part: Int) -> Bool {
  opaque

  every round in @rounds { round.digit(part) <= round.digit(shape) }
}

pub spec fn Shapes.cards_in(self, shape: Int) -> Int { @cards_before(shape, @rounds.size) }

spec fn Shapes.cards_before(self, shape: Int, round: Int) -> Int {
  if round <= 0 or round > @rounds.size { return 0 }
  @cards_before(shape, round - 1) + @rounds[round - 1].digit(shape)
}

pub spec fn Shapes.ways_to_hold(self, shape: Int, ranks: Int) -> Int {
  claim result >= 0

  @ways_before(shape, ranks, @rounds.size)
}

spec fn Shapes.ways_before(self, shape: Int, ranks: Int, round: Int) -> Int {
  claim result >= 0

  if round <= 0 or round > @rounds.size { return 1 }
  left = ranks - @cards_before(shape, round - 1)
  @ways_before(shape, ranks, round - 1) * binomial(left, @rounds[round - 1].digit(shape))
}
