part of holdings

// What the lists hold.

// Whether a set has this size, and this index among the sets that miss `taken`.
pub spec fn is_set(set: u64, taken: u64, ranks: Int, size: Int, index: Int) -> Bool {
  opaque

  is_within(set, ranks)
    and are_apart(set, taken)
    and count_below(set, ranks) == size
    and set_index(set, taken, ranks) == index
}

pub proof fn one_set(a: u64, b: u64, taken: u64, ranks: Int, size: Int, index: Int) {
  require is_set(a, taken, ranks, size, index), is_set(b, taken, ranks, size, index), ranks >= 0

  claim a == b

  sets.index_tells_set(a, b, taken, ranks)
}

// A set with a low index has only low ranks.
proof fn low_index_is_within(set: u64, ranks: Int, size: Int, index: Int, end: Int) {
  require 0 <= ranks <= end <= 64, is_set(set, 0, end, size, index), index < binomial(ranks, size)

  decreases end
  claim is_set(set, 0, ranks, size, index)

  if ranks < end {
    sets.nothing_between(0, 0, 0, end - 1)
    counts.binomial_grows(ranks, end - 1, size)
    low_index_is_within(set, ranks, size, index, end - 1)
  }
}

proof fn adding_highest(lower: u64, ranks: Int, size: Int, index: Int, top: Int) {
  require 0 <= top < ranks <= 64, is_set(lower, 0, ranks - 1, size - 1, index)
  require index < binomial(top, size - 1)

  spec set = lower | (u64(1) << top)
  claim is_set(set, 0, ranks, size, binomial(top, size) + index)

  low_index_is_within(lower, top, size - 1, index, ranks - 1)
  sets.same_below(set, lower, 0, top)
  sets.nothing_between(0, 0, 0, top)
  sets.nothing_between(set, 0, top + 1, ranks)
}

proof fn empty_set(taken: u64, ranks: Int) {
  require ranks >= 0

  claim is_set(0, taken, ranks, 0, 0)
}

// Whether a pair has this index among those of its sizes.
pub spec fn is_pair(sizes: PairSizes, index: Int, pair: Pair) -> Bool {
  is_pair_of(sizes.ranks, sizes.first, sizes.second, index, u64(pair.first), u64(pair.second))
}

pub spec fn is_pair_of(
  ranks: Int,
  first_size: Int,
  second_size: Int,
  index: Int,
  first: u64,
  second: u64,
) -> Bool {
  opaque

  firsts = binomial(ranks, first_size)
  firsts > 0
    and is_set(first, 0, ranks, first_size, index % firsts)
    and is_set(second, first, ranks, second_size, index / firsts)
}

pub spec fn PairSizes.exact_count(self) -> Int {
  claim result >= 0

  binomial(@ranks, @first) * binomial(@ranks - @first, @second)
}

pub spec fn is_listed(pairs: [Pair], start: Int, sizes: PairSizes) -> Bool {
  opaque

  0 <= start
    and start + sizes.exact_count() <= pairs.size
    and every at in start..start + sizes.exact_count() { is_pair(sizes, at - start, pairs[at]) }
}

proof fn still_listed(before: [Pair], after: [Pair], start: Int, sizes: PairSizes) {
  require starts_with(after, before), is_listed(before, start, sizes)

  claim is_listed(after, start, sizes)
}

proof fn spread_makes_pair(
  sizes: PairSizes,
  first: u16,
  places: u16,
  second: u16,
  low: Int,
  high: Int,
) {
  require 0 <= sizes.first <= sizes.ranks <= short_ranks,
    0 <= low < binomial(sizes.ranks, sizes.first)
  require is_set(u64(first), 0, sizes.ranks, sizes.first, low), high >= 0
  require is_set(u64(places), 0, sizes.ranks - sizes.first, sizes.second, high)
  require is_spread(u64(second), u64(places), u64(first))

  claim is_pair(sizes, high * binomial(sizes.ranks, sizes.first) + low, Pair { first, second })

  spreading.spreading_keeps_index(u64(second), u64(places), 0, 0, u64(first), sizes.ranks)
  spreading.spread_is_within(u64(second), u64(places), u64(first), sizes.ranks)
}

proof fn opening_lowest(second: u64, places: u64, first: u64, left: u64, from: Int) {
  require is_left(left, first, from), is_spread_to(second, places, first, from)

  spec gap = left.trailing_zeros()
  claim if left == 0 { is_spread(second, places, first) }
  claim if left != 0 {
    is_left(left & (left - 1), first, gap + 1)
      and is_spread_to(second +% (second & ~((left - 1) & ~left)), places, first, gap + 1)
  }

  unfold is_left(left, first, from)
  if left == 0 {
    spreading.passing_ranks(second, places, first, from, 64)
  } else {
    sets.lowest_bit(left)
    spreading.passing_ranks(second, places, first, from, gap)
    gap_at_lowest(second, left)
    spreading.opening_gap(second, second +% (second & ~((left - 1) & ~left)), places, first, gap)
  }
}

proof fn gap_at_lowest(set: u64, left: u64) {
  require left != 0

  claim has_gap(set, set +% (set & ~((left - 1) & ~left)), left.trailing_zeros()) by bits
}

pub spec fn cards_in_round(table: Shapes, shape: Int, round: Int) -> Int {
  if 0 <= round < table.rounds.size { table.rounds[round].digit(shape) } else { 0 }
}

pub spec fn are_pair_sizes(
  sizes: PairSizes,
  table: Shapes,
  ranks: Int,
  shape: Int,
  round: Int,
) -> Bool {
  sizes.ranks == ranks
    and sizes.first == cards_in_round(table, shape, round)
    and sizes.second == cards_in_round(table, shape, round + 1)
}

spec fn are_lists_for(game: Game, category: Int, lists: Lists) -> Bool {
  opaque

  (ranks, shape) =
    (game.deck.group_ranks(category / game.shapes.count), category % game.shapes.count)
  lists.are_for(game.shapes, ranks, shape)
}

pub spec fn Lists.are_for(self, table: Shapes, ranks: Int, shape: Int) -> Bool {
  are_pair_sizes(@early, table, ranks, shape, 0)
    and are_pair_sizes(@late, table, ranks - @early.first - @early.second, shape, 2)
    and @early_count == @early.exact_count()
    and @late_count == @late.exact_count()
}

spec fn Plan.has(self, sizes: PairSizes, start: Int) -> Bool {
  any at in 0..@planned.size { @planned[at] == sizes and @starts[at] == start }
}

spec fn Plan.has_both(self, lists: Lists) -> Bool {
  @has(lists.early, lists.early_start) and @has(lists.late, lists.late_start)
}

spec fn Plan.extends(self, other: Plan) -> Bool {
  starts_with(@planned, other.planned) and starts_with(@starts, other.starts)
}

spec fn Plan.is_for(self, game: Game, all_lists: [Lists]) -> Bool {
  opaque

  every category, lists in all_lists { are_lists_for(game, category, lists) and @has_both(lists) }
}

proof fn adding_lists(
  game: Game,
  before: Plan,
  after: Plan,
  earlier: [Lists],
  lists: Lists,
  group: Int,
  shape: Int,
) {
  require group >= 0, 0 <= shape < game.shapes.count, earlier.size == game.category(group, shape)
  require before.is_for(game, earlier), after.extends(before), after.has_both(lists)
  require lists.are_for(game.shapes, game.deck.group_ranks(group), shape)

  claim after.is_for(game, earlier + [lists])

  unfold before.is_for(game, earlier)
  prove every category in 0..earlier.size { after.has_both(earlier[category]) }
}

pub spec fn Holdings.is_right(self) -> Bool {
  @game.shapes.rounds.size <= max_listed_rounds
    and @pairs.size <= max_entries
    and @lists.size == @game.category_count()
    and (every group in 0..@game.deck.group_count() {
      @game.deck.group_ranks(group) <= short_ranks
    })
    and every category, lists in @lists {
      are_lists_for(@game, category, lists) and lists.are_in(@pairs)
    }
}

pub spec fn Lists.are_in(self, pairs: [Pair]) -> Bool {
  is_listed(pairs, @early_start, @early) and is_listed(pairs, @late_start, @late)
}

// Whether a pair is the holding of an early shape that has this index.
pub spec fn is_early(
  table: Shapes,
  ranks: Int,
  shape: Int,
  index: Int,
  first: u64,
  second: u64,
) -> Bool {
  opaque

  (first_size, second_size) = (cards_in_round(table, shape, 0), cards_in_round(table, shape, 1))
  0 <= shape < table.unit(2)
    and 0 <= index < binomial(ranks, first_size) * binomial(ranks - first_size, second_size)
    and is_pair_of(ranks, first_size, second_size, index, first, second)
}

pub proof fn one_pair(
  ranks: Int,
  first_size: Int,
  second_size: Int,
  index: Int,
  first: u64,
  second: u64,
  pair: Pair,
) {
  require is_pair_of(ranks, first_size, second_size, index, first, second)
  require is_pair_of(ranks, first_size, second_size, index, u64(pair.first), u64(pair.second))

  claim pair.first == first and pair.second == second

  firsts = binomial(ranks, first_size)
  one_set(first, u64(pair.first), 0, ranks, first_size, index % firsts)
  one_set(second, u64(pair.second), first, ranks, second_size, index / firsts)
}

// An early holding's cards tell its shape and its index.
pub proof fn pair_tells_key(
  table: Shapes,
  ranks: Int,
  shape: Int,
  index: Int,
  first: u64,
  second: u64,
) {
  require is_early(table, ranks, shape, index, first, second),
    table.rounds.size >= 2,
    0 <= ranks < 64

  claim first < u64(1) << ranks and first.count_ones() <= table.rounds[0].size
  claim second < u64(1) << ranks and second.count_ones() <= table.rounds[1].size
  claim shape == first.count_ones() + second.count_ones() * table.unit(1)
  claim index
    == set_index(first, 0, ranks)
      + binomial(ranks, first.count_ones()) * set_index(second, first, ranks)

  (first_size, second_size) = (cards_in_round(table, shape, 0), cards_in_round(table, shape, 1))
  firsts = binomial(ranks, first_size)
  unfold is_early(table, ranks, shape, index, first, second)
  unfold is_pair_of(ranks, first_size, second_size, index, first, second)
  unfold is_set(first, 0, ranks, first_size, index % firsts)
  unfold is_set(second, first, ranks, second_size, index / firsts)
  sets.below_power(second, ranks)
  sets.counts_all_ones(first, ranks)
  shapes.digit_of_remainder(table, shape, 0)
  shapes.digit_of_remainder(table, shape, 1)
  prove shape % table.unit(2) == shape and table.unit(0) == 1
}

// Everything about one round of a holding, which may be past the deal's last.
pub proof fn round_of_holding(held: Holding, round: Int, end: Int) {
  require held.is_valid(), 0 <= round < end

  spec (set, taken) = (held.set(round), held.taken(round))
  spec (size, index) = (count_below(set, held.ranks), set_index(set, taken, held.ranks))
  spec set_count = binomial(place_of(held.ranks, taken), size)
  claim cards_in_round(held.shapes, held.shape_before(end), round) == size
  claim is_set(set, taken, held.ranks, size, index) and index < set_count
  claim held.ways_before(round + 1) == held.ways_before(round) * set_count
  claim count_below(held.taken(round + 1), held.ranks) == count_below(taken, held.ranks) + size
  claim held.ways_before(0) == 1 and count_below(0, held.ranks) == 0

  unfold held.is_valid()
  shapes.no_cards(held.shapes, held.ranks)
  sets.count_of_union(taken, set, held.ranks)
  sets.index_is_in_range(set, taken, held.ranks)
  if round < held.sets.size {
    no_more_rounds(held, end)
    suits.is_in_range(held, min(end, held.sets.size))
    suits.is_in_range(held, round)
    shapes.ways_after_adding(held.shapes, held.shape_before(round), round, size, held.ranks)
  }
}

pub proof fn no_more_rounds(held: Holding, end: Int) {
  require held.ranks >= 0

  decreases max(end, 0)
  claim if end >= held.sets.size {
    held.shape_before(end) == held.shape() and held.index_before(end) == held.index()
  }

  if end > held.sets.size {
    no_more_rounds(held, end - 1)
    sets.nothing_between(0, held.taken(end - 1), 0, held.ranks)
  }
}

// A holding's first two rounds are the pair that has its index so far.
pub proof fn early_pair(held: Holding, end: Int) {
  require held.is_valid(), end >= 2

  spec (shape, index) = (held.shape_before(end), held.index_before(2))
  spec first_size = cards_in_round(held.shapes, shape, 0)
  spec second_size = cards_in_round(held.shapes, shape, 1)
  claim is_pair_of(held.ranks, first_size, second_size, index, held.set(0), held.set(1))
  claim index < held.ways_before(2)
  claim held.ways_before(2)
    == binomial(held.ranks, first_size) * binomial(held.ranks - first_size, second_size)
  claim count_below(held.taken(2), held.ranks) == first_size + second_size

  round_of_holding(held, 0, end)
  round_of_holding(held, 1, end)
  (low, high) =
    (set_index(held.set(0), 0, held.ranks), set_index(held.set(1), held.set(0), held.ranks))
  firsts = binomial(held.ranks, first_size)
  prove held.taken(1) == held.set(0)
    and held.ways_before(1) == firsts
    and held.index_before(1) == low
  prove index == high * firsts + low
  index_splits(high, low, firsts)
}

// What a category's lists hold.
pub proof fn finding_lists(holdings: Holdings, group: Int, shape: Int) {
  spec game = holdings.game

  require holdings.is_right(), 0 <= group < game.deck.group_count(), 0 <= shape < game.shapes.count

  spec ranks = game.deck.group_ranks(group)
  claim holdings.lists.get(game.category(group, shape)) is some(lists)
    and lists.are_in(holdings.pairs)
    and lists.are_for(game.shapes, ranks, shape)
}

// Whether these are a late round's places among the ranks that the early rounds left.
pub spec fn is_late(held: Holding, round: Int, places: u64) -> Bool {
  opaque

  is_spread(held.set(round), places, held.taken(2))
    and is_within(places, place_of(held.ranks, held.taken(2)))
}

// A holding's index is made of an early one and a late one.
spec fn late_index(held: Holding) -> Int {
  thirds = binomial(place_of(held.ranks, held.taken(2)), count_below(held.set(2), held.ranks))
  set_index(held.set(3), held.taken(3), held.ranks) * thirds
    + set_index(held.set(2), held.taken(2), held.ranks)
}

proof fn parts_of_index(held: Holding, late: PairSizes) {
  require held.is_valid(), held.sets.size <= max_listed_rounds
  require are_pair_sizes(late, held.shapes, place_of(held.ranks, held.taken(2)), held.shape(), 2)

  claim 0 <= late_index(held) < late.exact_count()
  claim held.index() == late_index(held) * held.ways_before(2) + held.index_before(2)
  claim held.shapes.ways_to_hold(held.shape(), held.ranks)
    == late.exact_count() * held.ways_before(2)

  no_more_rounds(held, 4)
  round_of_holding(held, 2, 4)
  round_of_holding(held, 3, 4)
  (thirds, fourths) =
    (binomial(late.ranks, late.first), binomial(late.ranks - late.first, late.second))
  (low, high) = (
    set_index(held.set(2), held.taken(2), held.ranks),
    set_index(held.set(3), held.taken(3), held.ranks),
  )
  prove held.ways_before(3) == held.ways_before(2) * thirds
  prove held.index_before(3) == held.index_before(2) + held.ways_before(2) * low
  prove late_index(held) == high * thirds + low and high * thirds <= (fourths - 1) * thirds
}

proof fn late_pair(held: Holding, late: PairSizes, pair: Pair) {
  require held.is_valid(), held.sets.size <= max_listed_rounds
  require are_pair_sizes(late, held.shapes, place_of(held.ranks, held.taken(2)), held.shape(), 2)
  require is_pair(late, late_index(held), pair)

  claim is_late(held, 2, u64(pair.first)) and is_late(held, 3, u64(pair.second))

  prove 0 <= held.ranks <= 64

  no_more_rounds(held, 4)
  round_of_holding(held, 2, 4)
  round_of_holding(held, 3, 4)
  (first, second, taken) = (u64(pair.first), u64(pair.second), held.taken(2))
  (low, high) =
    (set_index(held.set(2), taken, held.ranks), set_index(held.set(3), held.taken(3), held.ranks))
  index_splits(high, low, binomial(late.ranks, late.first))
  unfold is_pair_of(late.ranks, late.first, late.second, late_index(held), first, second)
  spreading.nothing_spreads(taken)
  spreads_to(held.set(2), first, 0, 0, taken, held.ranks, late.first, low)
  spreads_to(held.set(3), second, held.set(2), first, taken, held.ranks, late.second, high)
}

// Places that have a set's size and index spread to that set.
proof fn spreads_to(
  set: u64,
  places: u64,
  others: u64,
  other_places: u64,
  taken: u64,
  ranks: Int,
  size: Int,
  index: Int,
) {
  require 0 <= ranks <= 64, is_set(set, taken | others, ranks, size, index)
  require is_set(places, other_places, place_of(ranks, taken), size, index)
  require is_spread(others, other_places, taken)

  claim is_spread(set, places, taken) and is_within(places, place_of(ranks, taken))

  found = spread_below(places, taken, 64)
  unfold is_set(places, other_places, place_of(ranks, taken), size, index)
  spreading.places_spread(places, taken, 64)
  spreading.spreading_keeps_index(found, places, others, other_places, taken, ranks)
  spreading.spread_is_within(found, places, taken, ranks)
  prove are_apart(found, taken | others) by {
    sets.bits_of_pair(taken, others)
    unfold is_spread(others, other_places, taken)
  }

  one_set(set, found, taken | others, ranks, size, index)
}

// Where a number's cards at a position are listed.
pub proof fn lists_of_number(listed: Holdings, number: Int, at: Int) {
  spec game = listed.game

  require listed.is_right(), is_number(game, number), 0 <= at < game.size()

  spec (held, index) = (held_at(game, number, at), index_for(game, number, at))
  spec (group, shape) = (game.deck.group_at(at), shape_for(game, number, at))
  claim listed.lists.get(game.category(group, shape)) is some(lists)
    and 0 < lists.early_count <= max_entries
    and game.holdings(group, shape) == lists.late_count * lists.early_count
    and listed.pairs.get(lists.early_start + index % lists.early_count) is some(early)
    and early.first == held.set(0)
    and early.second == held.set(1)
    and listed.pairs.get(lists.late_start + index / lists.early_count) is some(late)
    and is_late(held, 2, u64(late.first))
    and is_late(held, 3, u64(late.second))

  numbers.step_of_number(game, number, at)
  undealing.suit_of_number(game, number, at)
  finding_lists(listed, group, shape)
  own = listed.lists[game.category(group, shape)]
  no_more_rounds(held, 4)
  early_pair(held, 4)
  parts_of_index(held, own.late)
  prove own.early_count == held.ways_before(2) and held.index_before(2) < own.early_count
  index_splits(late_index(held), held.index_before(2), own.early_count)
  prove index % own.early_count == held.index_before(2)
    and index / own.early_count == late_index(held)
  prove game.holdings(group, shape) == own.late_count * own.early_count
  unfold is_listed(listed.pairs, own.early_start, own.early)
  unfold is_listed(listed.pairs, own.late_start, own.late)
  pair = listed.pairs[own.early_start + held.index_before(2)]
  one_pair(
    held.ranks,
    own.early.first,
    own.early.second,
    held.index_before(2),
    held.set(0),
    held.set(1),
    pair,
  )
  late_pair(held, own.late, listed.pairs[own.late_start + late_index(held)])
}

// If it has no late cards there, its index is an early one.
pub proof fn early_list_of_number(listed: Holdings, number: Int, at: Int) {
  spec (game, shape) = (listed.game, shape_for(listed.game, number, at))

  require listed.is_right(), is_number(game, number), 0 <= at < game.size()
  require not (game.shapes.last_digit(shape) is some(round) and round >= 2)

  spec held = held_at(game, number, at)
  claim held.set(2) == 0 and held.set(3) == 0
  claim listed.lists.get(game.category(game.deck.group_at(at), shape)) is some(lists)
    and listed.pairs.get(lists.early_start + index_for(game, number, at)) is some(early)
    and early.first == held.set(0)
    and early.second == held.set(1)

  numbers.step_of_number(game, number, at)
  undealing.suit_of_number(game, number, at)
  lists_of_number(listed, number, at)
  finding_lists(listed, game.deck.group_at(at), shape)
  prove held.ranks >= 0
  no_more_rounds(held, 4)
  prove every round in 2..4 {
    held.set(round) == 0 and cards_in_round(game.shapes, shape, round) == 0
  } by {
    round_of_holding(held, round, 4)
    empty_set(held.taken(round), held.ranks)
    one_set(held.set(round), 0, held.taken(round), held.ranks, 0, 0)
  }

  own = listed.lists[game.category(game.deck.group_at(at), shape)]
  prove own.late.first == 0 and own.late.second == 0 and own.late_count <= 1
  index_splits(0, index_for(game, number, at), own.early_count)
}

pub proof fn list_of_nothing(listed: Holdings, group: Int) {
  spec game = listed.game

  require listed.is_right(), 0 <= group < game.deck.group_count()

  claim listed.lists.get(game.category(group, 0)) is some(lists)
    and listed.pairs.get(lists.early_start) is some(pair)
    and pair.first == 0
    and pair.second == 0

  finding_lists(listed, group, 0)
  (own, ranks) = (listed.lists[game.category(group, 0)], game.deck.group_ranks(group))
  empty_set(0, ranks)
  one_pair(ranks, 0, 0, 0, 0, 0, listed.pairs[own.early_start])
}

// How many cards a shape has, if it has no more rounds than can be listed.
pub spec fn cards_in_rounds(table: Shapes, shape: Int) -> Int {
  cards_in_round(table, shape, 0)
    + cards_in_round(table, shape, 1)
    + cards_in_round(table, shape, 2)
    + cards_in_round(table, shape, 3)
}

pub proof fn no_cards_in_rounds(table: Shapes, shape: Int) {
  require table.rounds.size <= max_listed_rounds,
    0 <= shape < table.count,
    cards_in_rounds(table, shape) == 0

  claim shape == 0
}

pub proof fn empty_round(held: Holding, round: Int) {
  require held.is_valid(), held.shape() == 0, round >= 0

  claim held.set(round) == 0

  end = max(round + 1, held.sets.size)
  round_of_holding(held, round, end)
  shapes.no_cards(held.shapes, 0)
  one_set(held.set(round), 0, held.taken(round), held.ranks, 0, 0)
}

pub proof fn no_late_places(held: Holding, round: Int) {
  require is_late(held, round, 0)

  claim held.set(round) == 0
}

proof fn size_of_pair(sizes: PairSizes, index: Int, pair: Pair) {
  require is_pair(sizes, index, pair), sizes.ranks <= 64

  claim pair.size() == sizes.first + sizes.second

  (first, second, firsts) = (u64(pair.first), u64(pair.second), binomial(sizes.ranks, sizes.first))
  unfold is_pair_of(sizes.ranks, sizes.first, sizes.second, index, first, second)
  sets.count_of_union(first, second, sizes.ranks)
  sets.counts_all_ones(first | second, sizes.ranks)
}

// All of a category's holdings have as many cards as its shape.
pub proof fn size_of_holding(listed: Holdings, group: Int, shape: Int, index: Int) {
  spec game = listed.game

  require listed.is_right(), 0 <= group < game.deck.group_count(), 0 <= shape < game.shapes.count
  require listed.lists.get(game.category(group, shape)) is some(own)
    and 0 <= index < own.late_count * own.early_count

  claim listed.lists.get(game.category(group, shape)) is some(lists)
    and lists.early_count > 0
    and listed.pairs.get(lists.early_start + index % lists.early_count) is some(early)
    and listed.pairs.get(lists.late_start + index / lists.early_count) is some(late)
    and early.size() + late.size() == cards_in_rounds(game.shapes, shape)

  finding_lists(listed, group, shape)
  kept = listed.lists[game.category(group, shape)]
  prove kept.early_count > 0 and 0 <= index / kept.early_count < kept.late_count
  unfold is_listed(listed.pairs, kept.late_start, kept.late)
  (low, high) = (index % kept.early_count, index / kept.early_count)
  size_of_pair(kept.early, low, listed.pairs[kept.early_start + low])
}
