part of shapes

// A later round's unit is a multiple of an earlier one's. This is how many times as large it is.
spec fn Shapes.ratio(self, low: Int, high: Int) -> Int {
  decreases max(high, 0)
  claim result >= 1

  if 0 <= low < high <= @rounds.size {
    @ratio(low, high - 1) * (@rounds[high - 1].size + 1)
  } else {
    1
  }
}

proof fn units_divide(shapes: Shapes, low: Int, high: Int) {
  require 0 <= low <= high <= shapes.rounds.size

  decreases high
  claim shapes.unit(high) == shapes.unit(low) * shapes.ratio(low, high)
  claim shapes.unit(high) >= shapes.unit(low)

  if low < high { units_divide(shapes, low, high - 1) }
}

proof fn digit_is(round: Round, low: Int, digit: Int, high: Int) {
  require 0 <= low < round.unit, 0 <= digit <= round.size, high >= 0

  claim round.digit(low + (digit + high * (round.size + 1)) * round.unit) == digit
}

// A shape's digit is what its remainder gains from one unit to the next.
pub proof fn digit_of_remainder(shapes: Shapes, shape: Int, at: Int) {
  require shape >= 0, 0 <= at < shapes.rounds.size

  spec round = shapes.rounds[at]
  claim 0 <= round.digit(shape) <= round.size
  claim shape % shapes.unit(at + 1) == shape % round.unit + round.digit(shape) * round.unit
}

// What happens when a shape of the earlier rounds gains some cards from this one.
pub proof fn digits_after_adding(shapes: Shapes, low: Int, at: Int, cards: Int) {
  require 0 <= at < shapes.rounds.size, 0 <= low < shapes.unit(at)
  require 0 <= cards <= shapes.rounds[at].size

  spec shape = low + cards * shapes.unit(at)
  claim low <= shape < shapes.unit(at + 1) <= shapes.count and shape % shapes.unit(at) == low
  claim shapes.rounds[at].digit(shape) == cards
  claim every i in 0..at { shapes.rounds[i].digit(shape) == shapes.rounds[i].digit(low) } by {
    multiple_keeps_digit(shapes, low, at, cards, i)
  }

  claim every i in at + 1..shapes.rounds.size { shapes.rounds[i].digit(shape) == 0 } by {
    units_divide(shapes, at + 1, i)
  }
}

proof fn multiple_keeps_digit(shapes: Shapes, low: Int, at: Int, cards: Int, i: Int) {
  require 0 <= i < at < shapes.rounds.size, low >= 0, cards >= 0

  spec round = shapes.rounds[i]
  claim round.digit(low + cards * shapes.unit(at)) == round.digit(low)

  units_divide(shapes, i + 1, at)
  (digit, high) = (low / round.unit % (round.size + 1), low / round.unit / (round.size + 1))
  more = cards * shapes.ratio(i + 1, at)
  digit_is(round, low % round.unit, digit, high + more)
}

pub proof fn ways_after_adding(shapes: Shapes, low: Int, at: Int, cards: Int, ranks: Int) {
  require 0 <= at < shapes.rounds.size, 0 <= low < shapes.unit(at)
  require 0 <= cards <= shapes.rounds[at].size, ranks >= 0

  spec shape = low + cards * shapes.unit(at)
  claim shapes.cards_in(shape) == shapes.cards_in(low) + cards
  claim shapes.ways_to_hold(shape, ranks)
    == shapes.ways_to_hold(low, ranks) * binomial(ranks - shapes.cards_in(low), cards)
  claim if cards > 0 { shapes.last_digit(shape) == at }

  digits_after_adding(shapes, low, at, cards)
  same_digits(shapes, shape, low, ranks, at)
  empty_rounds(shapes, low, ranks, at, shapes.rounds.size)
  empty_rounds(shapes, shape, ranks, at + 1, shapes.rounds.size)
}

pub proof fn no_cards(shapes: Shapes, ranks: Int) {
  require ranks >= 0

  claim shapes.cards_in(0) == 0 and shapes.ways_to_hold(0, ranks) == 1
  claim every round in shapes.rounds { round.digit(0) == 0 }

  empty_rounds(shapes, 0, ranks, 0, shapes.rounds.size)
}

proof fn same_digits(shapes: Shapes, a: Int, b: Int, ranks: Int, end: Int) {
  require 0 <= end <= shapes.rounds.size
  require every i in 0..end { shapes.rounds[i].digit(a) == shapes.rounds[i].digit(b) }

  claim shapes.cards_before(a, end) == shapes.cards_before(b, end)
  claim shapes.ways_before(a, ranks, end) == shapes.ways_before(b, ranks, end)

  if end > 0 { same_digits(shapes, a, b, ranks, end - 1) }
}

proof fn empty_rounds(shapes: Shapes, shape: Int, ranks: Int, from: Int, to: Int) {
  require 0 <= from <= to <= shapes.rounds.size, ranks >= 0
  require every i in from..to { shapes.rounds[i].digit(shape) == 0 }

  decreases to
  claim shapes.cards_before(shape, to) == shapes.cards_before(shape, from)
  claim shapes.ways_before(shape, ranks, to) == shapes.ways_before(shape, ranks, from)

  if from < to { empty_rounds(shapes, shape, ranks, from, to - 1) }
}

// Shapes subtract digit by digit.
pub proof fn digits_subtract(shapes: Shapes, shape: Int, part: Int) {
  require 0 <= shape < shapes.count, 0 <= part < shapes.count, shapes.contains(shape, part)

  claim part <= shape
  claim every round in shapes.rounds {
    round.digit(shape - part) == round.digit(shape) - round.digit(part)
  }

  remainders_subtract(shapes, shape, part, shapes.rounds.size)
}

proof fn remainders_subtract(shapes: Shapes, shape: Int, part: Int, end: Int) {
  require shape >= 0, part >= 0, 0 <= end <= shapes.rounds.size
  require every round in shapes.rounds { round.digit(part) <= round.digit(shape) }

  spec rest = shape % shapes.unit(end) - part % shapes.unit(end)
  claim 0 <= rest < shapes.unit(end)
  claim every i in 0..end {
    shapes.rounds[i].digit(rest) == shapes.rounds[i].digit(shape) - shapes.rounds[i].digit(part)
  }

  if end > 0 {
    round = shapes.rounds[end - 1]
    remainders_subtract(shapes, shape, part, end - 1)
    digit_of_remainder(shapes, shape, end - 1)
    digit_of_remainder(shapes, part, end - 1)
    (low, cards) = (shape % round.unit - part % round.unit, round.digit(shape) - round.digit(part))
    digits_after_adding(shapes, low, end - 1, cards)
  }
}

// Only the empty shape has no cards, and the whole one has all of each round's.
pub proof fn extreme_digits(shapes: Shapes, shape: Int, end: Int) {
  require 0 <= shape, 0 <= end <= shapes.rounds.size

  claim if every i in 0..end { shapes.rounds[i].digit(shape) == 0 } {
    shape % shapes.unit(end) == 0
  }

  claim every i in 0..end {
    shapes.rounds[i].digit(shapes.unit(end) - 1) == shapes.rounds[i].size
  }

  if end > 0 {
    round = shapes.rounds[end - 1]
    extreme_digits(shapes, shape, end - 1)
    digits_after_adding(shapes, round.unit - 1, end - 1, round.size)
  }
}

pub proof fn one_table_of_shapes(a: Shapes, b: Shapes, sizes: [Size]) {
  require a.is_for(sizes), b.is_for(sizes)

  claim a == b

  prove every at in 0..sizes.size + 1 { a.unit(at) == b.unit(at) }
}

proof fn more_rounds_have_more_shapes(sizes: [Size], low: Int, high: Int) {
  require 0 <= low <= high <= sizes.size

  decreases high
  claim shape_count(sizes, low) <= shape_count(sizes, high)

  if low < high { more_rounds_have_more_shapes(sizes, low, high - 1) }
}
