part of holdings

// What the lists hold.

// Whether a set has this size, and this index among the sets that miss `taken`.
pub spec fn is_set(set: u64, taken: u64, ranks: Int, size: Int, index: Int) -> Bool {
  opaque

  is_within(set, ranks)
    and are_apart(set, taken)
    and count_below(set, ranks) == size
    and set_index(set, taken, ranks) == index
}

pub proof fn one_set(a: u64, b: u64, taken: u64, ranks: Int, size: Int, index: Int) {
  require is_set(a, taken, ranks, size, index), is_set(b, taken, ranks, size, index), ranks >= 0

  claim a == b

  unfold is_set(a, taken, ranks, size, index)
  unfold is_set(b, taken, ranks, size, index)
  sets.index_tells_set(a, b, taken, ranks)
  sets.same_set(a, b)
}

// A set with a low index has only low ranks.
proof fn low_index_is_within(set: u64, ranks: Int, size: Int, index: Int, end: Int) {
  require 0 <= ranks <= end <= 64, is_set(set, 0, end, size, index), index < binomial(ranks, size)

  decreases end
  claim is_set(set, 0, ranks, size, index)

  if ranks < end {
    unfold is_set(set, 0, end, size, index)
    sets.nothing_between(0, 0, 0, end - 1)
    counts.binomial_grows(ranks, end - 1, size)
    prove not has_bit(set, end - 1)
    unfold is_set(set, 0, end - 1, size, index)
    low_index_is_within(set, ranks, size, index, end - 1)
  }
}

proof fn adding_highest(lower: u64, ranks: Int, size: Int, index: Int, top: Int) {
  require 0 <= top < ranks <= 64, is_set(lower, 0, ranks - 1, size - 1, index)
  require index < binomial(top, size - 1)

  spec set = lower | (u64(1) << top)
  claim is_set(set, 0, ranks, size, binomial(top, size) + index)

  low_index_is_within(lower, top, size - 1, index, ranks - 1)
  unfold is_set(lower, 0, top, size - 1, index)
  sets.adding_bit(lower, top)
  sets.same_below(set, lower, 0, top)
  sets.nothing_between(0, 0, 0, top)
  sets.nothing_between(set, 0, top + 1, ranks)
  unfold is_set(set, 0, ranks, size, binomial(top, size) + index)
}

proof fn empty_set(taken: u64, ranks: Int) {
  require ranks >= 0

  claim is_set(0, taken, ranks, 0, 0)

  sets.nothing_between(0, taken, 0, ranks)
  unfold is_set(0, taken, ranks, 0, 0)
}

// Whether a pair has this index among a deal's.
pub spec fn is_pair(deal: Deal, index: Int, pair: Pair) -> Bool {
  opaque

  firsts = binomial(deal.ranks, deal.first)
  firsts > 0
    and is_set(u64(pair.first), 0, deal.ranks, deal.first, index % firsts)
    and is_set(u64(pair.second), u64(pair.first), deal.ranks, deal.second, index / firsts)
}

pub spec fn Deal.exact_count(self) -> Int {
  claim result >= 0

  binomial(@ranks, @first) * binomial(@ranks - @first, @second)
}

pub spec fn is_listed(pairs: [Pair], start: Int, deal: Deal) -> Bool {
  opaque

  0 <= start
    and start + deal.exact_count() <= pairs.size
    and every at in start..start + deal.exact_count() { is_pair(deal, at - start, pairs[at]) }
}

proof fn still_listed(before: [Pair], after: [Pair], start: Int, deal: Deal) {
  require starts_with(after, before), is_listed(before, start, deal)

  claim is_listed(after, start, deal)

  unfold is_listed(before, start, deal)
  unfold is_listed(after, start, deal)
}

proof fn spread_makes_pair(deal: Deal, first: u16, places: u16, second: u16, low: Int, high: Int) {
  require 0 <= deal.first <= deal.ranks <= short_ranks, 0 <= low < binomial(deal.ranks, deal.first)
  require is_set(u64(first), 0, deal.ranks, deal.first, low), high >= 0
  require is_set(u64(places), 0, deal.ranks - deal.first, deal.second, high)
  require is_spread(u64(second), u64(places), u64(first))

  claim is_pair(deal, high * binomial(deal.ranks, deal.first) + low, Pair { first, second })

  unfold is_set(u64(first), 0, deal.ranks, deal.first, low)
  unfold is_set(u64(places), 0, deal.ranks - deal.first, deal.second, high)
  spreading.nothing_spreads(u64(first))
  spreading.spreading_keeps_index(u64(second), u64(places), 0, 0, u64(first), deal.ranks)
  spreading.spread_is_within(u64(second), u64(places), u64(first), deal.ranks)
  unfold is_set(u64(second), u64(first), deal.ranks, deal.second, high)
  index_splits(high, low, binomial(deal.ranks, deal.first))
  unfold is_pair(deal, high * binomial(deal.ranks, deal.first) + low, Pair { first, second })
}

proof fn opening_lowest(second: u64, places: u64, first: u64, left: u64, from: Int) {
  require is_left(left, first, from), is_spread_to(second, places, first, from)

  spec gap = left.trailing_zeros()
  claim if left == 0 { is_spread(second, places, first) }
  claim if left != 0 {
    is_left(left & (left - 1), first, gap + 1)
      and is_spread_to(second +% (second & ~((left - 1) & ~left)), places, first, gap + 1)
  }

  unfold is_left(left, first, from)
  if left == 0 {
    spreading.passing_ranks(second, places, first, from, 64)
  } else {
    sets.lowest_bit(left)
    unfold is_left(left & (left - 1), first, gap + 1)
    spreading.passing_ranks(second, places, first, from, gap)
    gap_at_lowest(second, left)
    spreading.opening_gap(second, second +% (second & ~((left - 1) & ~left)), places, first, gap)
  }
}

proof fn gap_at_lowest(set: u64, left: u64) {
  require left != 0

  claim has_gap(set, set +% (set & ~((left - 1) & ~left)), left.trailing_zeros()) by bits
}

pub spec fn cards_in_round(table: Shapes, shape: Int, round: Int) -> Int {
  if 0 <= round < table.rounds.size { table.rounds[round].digit(shape) } else { 0 }
}

pub spec fn is_deal(deal: Deal, table: Shapes, ranks: Int, shape: Int, round: Int) -> Bool {
  deal.ranks == ranks
    and deal.first == cards_in_round(table, shape, round)
    and deal.second == cards_in_round(table, shape, round + 1)
}

spec fn are_lists_for(game: Game, kind: Int, lists: Lists) -> Bool {
  opaque

  (ranks, shape) = (game.deck.group_ranks(kind / game.shapes.count), kind % game.shapes.count)
  (early, late) = (lists.early, lists.late)
  is_deal(early, game.shapes, ranks, shape, 0)
    and is_deal(late, game.shapes, ranks - early.first - early.second, shape, 2)
    and lists.early_count == early.exact_count()
    and lists.late_count == late.exact_count()
}

spec fn Plan.has(self, deal: Deal, start: Int) -> Bool {
  any at in 0..@deals.size { @deals[at] == deal and @starts[at] == start }
}

spec fn Plan.is_for(self, game: Game, all_lists: [Lists]) -> Bool {
  every kind, lists in all_lists {
    are_lists_for(game, kind, lists)
      and @has(lists.early, lists.early_start)
      and @has(lists.late, lists.late_start)
  }
}

pub spec fn Holdings.is_right(self) -> Bool {
  @game.shapes.rounds.size <= max_listed_rounds
    and @lists.size == @game.kind(@game.deck.group_count(), 0)
    and (every group in 0..@game.deck.group_count() {
      @game.deck.group_ranks(group) <= short_ranks
    })
    and every kind, lists in @lists { are_lists_for(@game, kind, lists) and lists.are_in(@pairs) }
}

spec fn Lists.are_in(self, pairs: [Pair]) -> Bool {
  is_listed(pairs, @early_start, @early) and is_listed(pairs, @late_start, @late)
}
