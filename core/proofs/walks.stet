part of segments

// Why walking the segments meets each number's hand in order.

spec fn are_parts(game: Game, number: Int, at: Int, cards: [Cards; 4]) -> Bool {
  every round in 0..4 { cards[round] == part_for(game, number, round, at) }
}

// Whether a number is this far into a node, and has the stem's cards.
spec fn Segments.is_under(self, stem: Stem, node: Node, number: Int, rest: Int) -> Bool {
  opaque

  at = @levels - stem.levels_left
  0 <= number < @game.count()
    and at >= 0
    and @leads(node, number, at)
    and rest_for(@game, number, at) == rest
    and are_parts(@game, number, at, stem.cards)
    and stem.cards_left == cards_in_rounds(@game.shapes, left_for(@game, number, at))
}

spec fn Segments.are_under(self, stem: Stem, node: Node, first: Int, count: Int) -> Bool {
  opaque

  @has_suits()
    and every number in first..first + count { @is_under(stem, node, number, number - first) }
}

proof fn all_are_under_first(tables: Segments, stem: Stem) {
  spec game = tables.game

  require tables.is_right(),
    stem.levels_left == tables.levels,
    every cards in stem.cards { cards == 0 }
  require stem.cards_left == game.shapes.rounds.sum(round => round.size)

  claim tables.are_under(stem, tables.first, 0, game.count())

  unfold tables.is_right()
  shapes.extreme_digits(game.shapes, 0, game.shapes.rounds.size)
  prove stem.cards_left == cards_in_rounds(game.shapes, game.shapes.count - 1) by {
    cases game.shapes.rounds.size
  }

  prove every number in 0..game.count() { tables.is_under(stem, tables.first, number, number) } by {
    numbers.ends_of_number(game, number)
    unfold tables.is_under(stem, tables.first, number, number)
  }

  unfold tables.are_under(stem, tables.first, 0, game.count())
}

// Whether a run's pair completes a number's hand.
spec fn Run.has(self, game: Game, number: Int, early: Pair) -> Bool {
  opaque

  0 <= number < game.count()
    and game.shapes.rounds.size <= 4
    and every round, cards in hand_for(game, number) {
      set = if round == 0 { early.first } else { early.second }
      cards == if round < 2 { @common[round] | shifted_up(set, @first_bit) } else { @common[round] }
    }
}

spec fn Run.is_for(self, game: Game, first: Int) -> Bool {
  every at, early in @earlies { @has(game, first + at, early) }
}

proof fn last_run_has_hands(tables: Segments, stem: Stem, node: Node, first: Int, run: Run) {
  spec game = tables.game

  require tables.are_under(stem, node, first, run.earlies.size), stem.levels_left == 0
  require run.common == stem.cards, run.first_bit == tables.last_first_bit
  require every at, early in run.earlies { tables.pairs.get(node.guide + at) == early }

  claim every at, early in run.earlies { run.has(game, first + at, early) } by {
    unfold tables.is_under(stem, node, first + at, at)
    adding_last_pair(tables, node, first + at)
  }
}

// Whether a walk over a node has come to this segment, having visited `done` numbers.
spec fn Segments.has_walked(self, node: Node, at: Int, done: Int) -> Bool {
  first = @guides.get(node.guide) else return false
  first <= at < @segments.size
    and @segments[at].start == done
    and every earlier in Int(first)..at { @segments[earlier].start <= done }
}

proof fn starting_walk(tables: Segments, stem: Stem, node: Node, first: Int, count: Int) {
  require tables.are_under(stem, node, first, count), stem.levels_left > 0

  claim if count > 0 {
    tables.guides.get(node.guide) is some(at) and tables.has_walked(node, at, 0)
  }

  unfold tables.is_under(stem, node, first, 0)
}

// Whether a number is this far into a segment, and has the stem's cards.
spec fn Segments.is_in(self, stem: Stem, segment: Segment, number: Int, rest: Int) -> Bool {
  opaque

  at = @levels - stem.levels_left
  0 <= number < @game.count()
    and 0 <= at < @levels
    and is_segment_for(@game, number, at, segment, @pairs)
    and @leads(next_of(segment), number, at + 1)
    and rest_for(@game, number, at) == segment.start + rest
    and are_parts(@game, number, at, stem.cards)
    and stem.cards_left == cards_in_rounds(@game.shapes, left_for(@game, number, at))
}

spec fn Segments.are_in(self, stem: Stem, segment: Segment, first: Int, count: Int) -> Bool {
  opaque

  @has_suits()
    and every number in first..first + count { @is_in(stem, segment, number, number - first) }
}

proof fn entering_segment(
  tables: Segments,
  stem: Stem,
  node: Node,
  first: Int,
  count: Int,
  at: Int,
  done: Int,
) {
  require tables.are_under(stem, node, first, count), stem.levels_left > 0
  require tables.has_walked(node, at, done), at + 1 < tables.segments.size

  spec (segment, size) = (tables.segments[at], min(tables.segments[at + 1].start, count) - done)
  claim tables.are_in(stem, segment, first + done, size)

  unfold tables.are_under(stem, node, first, count)
}

spec fn cards_after(stem: Stem, segment: Segment, pairs: [Pair]) -> Int {
  early = pairs.get(segment.early) else return -1
  stem.cards_left - early.size() - segment.late.size()
}

proof fn counting_cards_left(
  tables: Segments,
  stem: Stem,
  segment: Segment,
  number: Int,
  rest: Int,
) {
  spec (game, at) = (tables.game, tables.levels - stem.levels_left)

  require tables.has_suits(), tables.is_in(stem, segment, number, rest)

  claim cards_after(stem, segment, tables.pairs)
    == cards_in_rounds(game.shapes, left_for(game, number, at + 1))

  unfold is_segment_for(game, number, at, segment, tables.pairs)
  numbers.step_of_number(game, number, at)
  shapes.digits_subtract(game.shapes, left_for(game, number, at), shape_for(game, number, at))
}

// Where no cards are left, the later suits add nothing to the hand or to its number.
proof fn nothing_is_left(game: Game, number: Int, at: Int) {
  require is_number(game, number), 0 <= at <= game.size(), left_for(game, number, at) == 0

  decreases game.size() - at
  claim rest_for(game, number, at) == 0
  claim every round in 0..4 {
    part_for(game, number, round, game.size()) == part_for(game, number, round, at)
  }

  if at < game.size() {
    held = held_at(game, number, at)
    numbers.step_of_number(game, number, at)
    nothing_is_left(game, number, at + 1)
    shapes.no_cards(game.shapes, game.deck.group_ranks(game.deck.group_at(at)))
    paths.ends_of_group(game, at, 0, 0)
    undealing.suit_of_number(game, number, at)

    // An empty shape has no cards, so this suit leaves each round's part as it was.
    prove every round in 0..4 {
      part_for(game, number, round, at + 1) == part_for(game, number, round, at)
    } by {
      holdings.empty_round(held, round)
    }
  }
}

proof fn has_no_later_cards(
  tables: Segments,
  stem: Stem,
  segment: Segment,
  number: Int,
  rest: Int,
) {
  spec (game, at) = (tables.game, tables.levels - stem.levels_left)

  require tables.has_suits(),
    tables.is_in(stem, segment, number, rest),
    cards_after(stem, segment, tables.pairs) == 0

  claim 0 <= at < game.size() and is_number(game, number) and left_for(game, number, at + 1) == 0
  claim rest == quotient(rest, segment.reciprocal) * segment.ways

  counting_cards_left(tables, stem, segment, number, rest)
  numbers.step_of_number(game, number, at)
  holdings.no_cards_in_rounds(game.shapes, left_for(game, number, at + 1))
  nothing_is_left(game, number, at + 1)
}

// If a segment's suit has the last of the cards, each of its holdings is one hand.
proof fn short_run_has_hands(tables: Segments, stem: Stem, segment: Segment, first: Int, run: Run) {
  spec (game, level) = (tables.game, tables.levels - stem.levels_left)

  require tables.are_in(stem, segment, first, run.earlies.size)
  require cards_after(stem, segment, tables.pairs) == 0, segment.late.size() == 0
  require run.common == stem.cards, run.first_bit == segment.first_bit
  require every at, early in run.earlies { tables.pairs.get(segment.early + at) == early }

  claim every at, early in run.earlies { run.has(game, first + at, early) } by {
    (number, held) = (first + at, held_at(game, first + at, level))
    has_no_later_cards(tables, stem, segment, number, at)
    unfold tables.is_in(stem, segment, number, at)
    unfold is_segment_for(game, number, level, segment, tables.pairs)
    if at > 0 {
      has_no_later_cards(tables, stem, segment, first + 1, 1)
      prove segment.ways == 1
    }

    prove quotient(at, segment.reciprocal) == at
    nothing_is_left(game, number, level + 1)
    holdings.no_late_places(held, 2)
    holdings.no_late_places(held, 3)
    prove every round, cards in hand_for(game, number) {
      cards == part_for(game, number, round, level + 1)
    } by {
      parts.parts_make_hand(game, number, round)
    }

    unfold run.has(game, number, early)
  }
}

// Whether a stem's cards have been joined by one of a segment's holdings.
spec fn Segments.are_joined(
  self,
  before: [Cards; 4],
  early: Pair,
  segment: Segment,
  after: [Cards; 4],
) -> Bool {
  (deck, taken) = (@game.deck, after[0] | after[1])
  after[0] == before[0] | shifted_up(early.first, segment.first_bit)
    and after[1] == before[1] | shifted_up(early.second, segment.first_bit)
    and (every cards: Cards {
      not is_squeezed(deck, shifted_up(segment.late.first, segment.first_bit), cards, taken, 0)
        or after[2] == before[2] | cards
    })
    and every cards: Cards {
      not is_squeezed(deck, shifted_up(segment.late.second, segment.first_bit), cards, taken, 0)
        or after[3] == before[3] | cards
    }
}

proof fn is_under_next(
  tables: Segments,
  stem: Stem,
  segment: Segment,
  next: Stem,
  number: Int,
  index: Int,
  rest: Int,
) {
  spec (game, at) = (tables.game, tables.levels - stem.levels_left)

  require tables.has_suits(), tables.is_in(stem, segment, number, index * segment.ways + rest)
  require index >= 0, rest >= 0, if segment.ways == 0 { index == 0 } else { rest < segment.ways }
  require tables.pairs.get(segment.early + index) is some(early)
    and tables.are_joined(stem.cards, early, segment, next.cards)
  require next.levels_left == stem.levels_left - 1,
    next.cards_left == cards_after(stem, segment, tables.pairs)

  claim tables.is_under(next, next_of(segment), number, rest)

  whole = index * segment.ways + rest
  counting_cards_left(tables, stem, segment, number, whole)
  unfold tables.is_in(stem, segment, number, whole)
  one_quotient(
    segment.ways,
    index,
    rest,
    quotient(whole, segment.reciprocal),
    rest_for(game, number, at + 1),
  )
  joining_parts(
    tables,
    stem.cards,
    segment,
    tables.pairs[segment.early + index],
    next.cards,
    number,
    at,
  )
}

proof fn one_quotient(ways: Int, index: Int, rest: Int, other: Int, other_rest: Int) {
  require index * ways + rest == other * ways + other_rest,
    index >= 0,
    other >= 0,
    rest >= 0,
    other_rest >= 0
  require if ways == 0 { index == 0 and other == 0 } else { rest < ways and other_rest < ways }

  claim index == other and rest == other_rest
}

proof fn joining_parts(
  tables: Segments,
  before: [Cards; 4],
  segment: Segment,
  early: Pair,
  after: [Cards; 4],
  number: Int,
  at: Int,
) {
  spec (game, held) = (tables.game, held_at(tables.game, number, at))
  spec (deck, suit) = (game.deck, game.deck.suit_at(at))

  require is_number(game, number), 0 <= at < game.size(), are_parts(game, number, at, before)
  require tables.are_joined(before, early, segment, after), segment.first_bit == deck.start(suit)
  require early.first == held.set(0), early.second == held.set(1)
  require is_late(held, 2, u64(segment.late.first)), is_late(held, 3, u64(segment.late.second))

  claim are_parts(game, number, at + 1, after)

  prove after[0] == part_for(game, number, 0, at + 1)
    and after[1] == part_for(game, number, 1, at + 1)
  prove shifted_up(segment.late.first, segment.first_bit)
    == in_suit(deck, suit, u64(segment.late.first))
  prove shifted_up(segment.late.second, segment.first_bit)
    == in_suit(deck, suit, u64(segment.late.second))
  late_places(game, number, 2, at, at + 1, u64(segment.late.first))
  late_places(game, number, 3, at, at + 1, u64(segment.late.second))
}

// The numbers of one of a segment's holdings are under its next node.
proof fn entering_holding(
  tables: Segments,
  stem: Stem,
  segment: Segment,
  first: Int,
  size: Int,
  next: Stem,
  index: Int,
  count: Int,
) {
  spec start = first + index * segment.ways

  require tables.are_in(stem, segment, first, size), index >= 0, start + count <= first + size
  require if segment.ways == 0 { index == 0 } else { count <= segment.ways }
  require tables.pairs.get(segment.early + index) is some(early)
    and tables.are_joined(stem.cards, early, segment, next.cards)
  require next.levels_left == stem.levels_left - 1,
    next.cards_left == cards_after(stem, segment, tables.pairs)

  claim tables.are_under(next, next_of(segment), start, count)

  prove every number in start..start + count {
    tables.is_under(next, next_of(segment), number, number - start)
  } by {
    is_under_next(tables, stem, segment, next, number, index, number - start)
  }
}
