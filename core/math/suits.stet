// What a hand holds in one suit, which is a set of ranks for each round, and its shape and index.

import ../counts { binomial }
import ../shapes { Shapes }
import ./sets { are_apart, count_below, is_within, place_of, set_index }

pub spec data Holding { shapes: Shapes, ranks: Int, sets: List<u64> }

pub spec fn Holding.set(self, round: Int) -> u64 { @sets.get(round) else 0 }

// The ranks that the rounds before this one dealt.
pub spec fn Holding.taken(self, round: Int) -> u64 {
  if round <= 0 { 0 } else { @taken(round - 1) | @set(round - 1) }
}

pub spec fn Holding.is_valid(self) -> Bool {
  opaque

  0 <= @ranks <= 64 and @sets.size == @shapes.rounds.size and every round in 0..@sets.size {
    is_within(@set(round), @ranks)
      and are_apart(@set(round), @taken(round))
      and count_below(@set(round), @ranks) <= @shapes.rounds[round].size
  }
}

pub spec fn Holding.shape(self) -> Int { @shape_before(@sets.size) }
pub spec fn Holding.index(self) -> Int { @index_before(@sets.size) }

pub spec fn Holding.shape_before(self, round: Int) -> Int {
  if round <= 0 { return 0 }
  @shape_before(round - 1) + count_below(@set(round - 1), @ranks) * @shapes.unit(round - 1)
}

// Each round's index is multiplied by the number of holdings that earlier rounds could have given.
pub spec fn Holding.index_before(self, round: Int) -> Int {
  claim result >= 0

  if round <= 0 { return 0 }
  @index_before(round - 1)
    + @ways_before(round - 1) * set_index(@set(round - 1), @taken(round - 1), @ranks)
}

pub spec fn Holding.ways_before(self, round: Int) -> Int {
  claim result >= 0

  @shapes.ways_to_hold(@shape_before(round), @ranks)
}

// The shape and index so far, once a round's ranks below `rank` have been added.
pub spec fn Holding.shape_at(self, round: Int, rank: Int) -> Int {
  opaque

  @shape_before(round) + count_below(@set(round), rank) * @shapes.unit(round)
}

pub spec fn Holding.index_at(self, round: Int, rank: Int) -> Int {
  opaque

  @index_before(round) + @ways_before(round) * set_index(@set(round), @taken(round), rank)
}

// What a card at this place adds to an index, if it's the one that completes the shape.
pub spec fn card_weight(shapes: Shapes, ranks: Int, shape: Int, place: Int) -> Int {
  opaque

  claim result >= 0

  last = shapes.last_digit(shape) else return 0
  round = shapes.rounds[last]
  shapes.ways_to_hold(shape % round.unit, ranks) * binomial(place, round.digit(shape))
}

// The shape of one card from a shape's last round.
pub spec fn last_unit(shapes: Shapes, shape: Int) -> Int {
  opaque

  claim 0 <= result <= 1_024

  last = shapes.last_digit(shape) else return 0
  shapes.rounds[last].unit
}

pub proof fn is_in_range(holding: Holding, round: Int) {
  require holding.is_valid(), 0 <= round <= holding.sets.size

  spec (table, shape) = (holding.shapes, holding.shape_before(round))
  claim 0 <= shape < table.unit(round) and holding.sets.size == table.rounds.size
  claim holding.index_before(round) < holding.ways_before(round)
  claim table.cards_in(shape) == count_below(holding.taken(round), holding.ranks)
  claim every at in 0..round {
    table.rounds[at].digit(shape) == count_below(holding.set(at), holding.ranks)
  }

  if round == 0 {
    shapes.no_cards(table, holding.ranks)
  } else {
    (set, taken, low) =
      (holding.set(round - 1), holding.taken(round - 1), holding.shape_before(round - 1))
    cards = count_below(set, holding.ranks)
    is_in_range(holding, round - 1)
    shapes.digits_after_adding(table, low, round - 1, cards)
    shapes.ways_after_adding(table, low, round - 1, cards, holding.ranks)
    sets.count_of_union(taken, set, holding.ranks)
    sets.index_is_in_range(set, taken, holding.ranks)
    (ways, set_count) =
      (holding.ways_before(round - 1), binomial(place_of(holding.ranks, taken), cards))
    prove holding.ways_before(round) == ways * set_count
  }
}

pub proof fn later_rounds_add(holding: Holding, low: Int, high: Int) {
  require 0 <= low <= high

  decreases high
  claim holding.index_before(low) <= holding.index_before(high)
  claim holding.shape_before(low) <= holding.shape_before(high)

  if low < high { later_rounds_add(holding, low, high - 1) }
}

pub proof fn ends_of_round(holding: Holding, round: Int) {
  require round >= 0

  claim holding.shape_at(round, 0) == holding.shape_before(round)
  claim holding.index_at(round, 0) == holding.index_before(round)
  claim holding.shape_at(round, holding.ranks) == holding.shape_before(round + 1)
  claim holding.index_at(round, holding.ranks) == holding.index_before(round + 1)
}

pub proof fn skipping_ranks(holding: Holding, round: Int, low: Int, high: Int) {
  require 0 <= low <= high, every rank in low..high { not has_bit(holding.set(round), rank) }

  claim holding.shape_at(round, high) == holding.shape_at(round, low)
  claim holding.index_at(round, high) == holding.index_at(round, low)

  sets.nothing_between(holding.set(round), holding.taken(round), low, high)
}

pub proof fn adding_card(holding: Holding, round: Int, rank: Int) {
  require holding.is_valid(), 0 <= round < holding.sets.size
  require 0 <= rank < holding.ranks, has_bit(holding.set(round), rank)

  spec (table, shape) = (holding.shapes, holding.shape_at(round, rank + 1))
  spec weight = card_weight(table, holding.ranks, shape, place_of(rank, holding.taken(round)))
  claim shape == holding.shape_at(round, rank) + table.unit(round)
  claim 0 <= holding.shape_at(round, rank) < shape < table.count
  claim last_unit(table, shape) == table.unit(round)
  claim holding.index_at(round, rank + 1) == holding.index_at(round, rank) + weight
  claim 0 <= holding.index_at(round, rank) and holding.index_at(round, rank + 1) <= holding.index()
  claim holding.index_at(round, rank + 1) < table.ways_to_hold(shape, holding.ranks)

  (set, taken, low) = (holding.set(round), holding.taken(round), holding.shape_before(round))
  (cards, ways) = (count_below(set, rank + 1), holding.ways_before(round))
  is_in_range(holding, round)
  sets.counts_grow(set, taken, rank + 1, holding.ranks)
  shapes.digits_after_adding(table, low, round, cards)
  shapes.ways_after_adding(table, low, round, cards, holding.ranks)
  prove weight == ways * binomial(place_of(rank, taken), cards)

  prove ways * set_index(set, taken, rank + 1) <= ways * set_index(set, taken, holding.ranks)
  later_rounds_add(holding, round + 1, holding.sets.size)

  sets.index_is_in_range(set, taken, rank + 1)
  sets.counts_grow(taken, 0, rank + 1, holding.ranks)
  counts.binomial_grows(place_of(rank + 1, taken), place_of(holding.ranks, taken), cards)
  set_count = binomial(place_of(holding.ranks, taken), cards)
  prove ways * set_index(set, taken, rank + 1) <= ways * (set_count - 1)
}

// The card that was added last outweighs all the others together.
pub proof fn heaviest_card(holding: Holding, round: Int, rank: Int) {
  require holding.is_valid(), 0 <= round < holding.sets.size
  require 0 <= rank < holding.ranks, has_bit(holding.set(round), rank)

  spec (table, shape) = (holding.shapes, holding.shape_at(round, rank + 1))
  spec (index, place) = (holding.index_at(round, rank + 1), place_of(rank, holding.taken(round)))
  spec step = card_weight(table, holding.ranks, shape, 1)
  claim table.last_digit(shape) == round and card_weight(table, holding.ranks, shape, 0) == 0
  claim every other in 0..64 {
    (card_weight(table, holding.ranks, shape, other) <= index) == (other <= place)
  } by {
    (cards, ways) = (count_below(holding.set(round), rank + 1), holding.ways_before(round))
    if other <= place {
      counts.binomial_grows(other, place, cards)
      prove ways * binomial(other, cards) <= ways * binomial(place, cards)
    } else {
      prove ways * binomial(place + 1, cards) <= ways * binomial(other, cards)
    }
  }

  claim if round < table.rounds.size and table.rounds[round].digit(shape) == 1 {
    step * place <= index < step * (place + 1)
      and card_weight(table, holding.ranks, shape, place) == step * place
  }

  unfold holding.is_valid()
  (set, taken, low) = (holding.set(round), holding.taken(round), holding.shape_before(round))
  (size, before) = (count_below(set, rank + 1), holding.ways_before(round))
  is_in_range(holding, round)
  prove shape == low + size * table.unit(round)
  shapes.digits_after_adding(table, low, round, size)
  sets.index_is_in_range(set, taken, rank + 1)
  prove index == holding.index_before(round) + before * set_index(set, taken, rank + 1)
  prove before * binomial(place, size) <= before * set_index(set, taken, rank + 1)
  prove before * binomial(place, size) <= index < before * binomial(place + 1, size)
  counts.next_binomial(place, 0)
}

// No two holdings have the same shape and index.
pub proof fn key_tells_holding(a: Holding, b: Holding) {
  require a.is_valid(), b.is_valid(), a.shapes == b.shapes, a.ranks == b.ranks
  require a.shape() == b.shape(), a.index() == b.index()

  claim a.sets == b.sets

  earlier_rounds_agree(a, b, a.sets.size)
}

proof fn earlier_rounds_agree(a: Holding, b: Holding, end: Int) {
  require a.is_valid(), b.is_valid(), a.shapes == b.shapes, a.ranks == b.ranks
  require 0 <= end <= a.sets.size, a.sets.size == b.sets.size
  require a.shape_before(end) == b.shape_before(end), a.index_before(end) == b.index_before(end)

  claim a.taken(end) == b.taken(end) and every round in 0..end { a.set(round) == b.set(round) }

  if end > 0 {
    unfold a.is_valid()
    unfold b.is_valid()
    last = end - 1
    is_in_range(a, last)
    is_in_range(b, last)
    index_splits(count_below(a.set(last), a.ranks), a.shape_before(last), a.shapes.unit(last))
    index_splits(count_below(b.set(last), b.ranks), b.shape_before(last), b.shapes.unit(last))
    index_splits(
      set_index(a.set(last), a.taken(last), a.ranks),
      a.index_before(last),
      a.ways_before(last),
    )
    index_splits(
      set_index(b.set(last), b.taken(last), b.ranks),
      b.index_before(last),
      b.ways_before(last),
    )
    earlier_rounds_agree(a, b, last)
    sets.index_tells_set(a.set(last), b.set(last), a.taken(last), a.ranks)
    sets.same_set(a.set(last), b.set(last))
  }
}
