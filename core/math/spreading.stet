// A set of places stands for a set of ranks, once it's spread over the ranks that aren't taken.

import ../decks { is_span }
import ./sets { are_apart, count_below, is_within, place_of, set_index }

// Whether a set is these places, with a gap opened at each taken rank below `end`.
pub spec fn is_spread_to(set: u64, places: u64, taken: u64, end: Int) -> Bool {
  opaque

  every rank in 0..64 {
    is_gap = rank < end and has_bit(taken, rank)
    has_bit(set, rank)
      == (not is_gap and has_bit(places, rank - count_below(taken, min(rank, end))))
  }
}

pub spec fn is_spread(set: u64, places: u64, taken: u64) -> Bool {
  opaque

  every rank in 0..64 {
    has_bit(set, rank) == (not has_bit(taken, rank) and has_bit(places, place_of(rank, taken)))
  }
}

pub proof fn no_gaps_yet(places: u64, taken: u64) { claim is_spread_to(places, places, taken, 0) }

// Whether the bits from `gap` up have each moved up one.
pub spec fn has_gap(before: u64, after: u64, gap: Int) -> Bool {
  every rank in 0..64 {
    has_bit(after, rank)
      == (rank != gap and has_bit(before, if rank < gap { rank } else { rank - 1 }))
  }
}

pub proof fn passing_ranks(set: u64, places: u64, taken: u64, low: Int, high: Int) {
  require is_spread_to(set, places, taken, low), 0 <= low <= high
  require every rank in low..high { not has_bit(taken, rank) }

  claim is_spread_to(set, places, taken, high)
  claim if high == 64 { is_spread(set, places, taken) }

  prove every rank in 0..64 {
    count_below(taken, min(rank, high)) == count_below(taken, min(rank, low))
  }
}

pub proof fn opening_gap(before: u64, after: u64, places: u64, taken: u64, gap: Int) {
  require is_spread_to(before, places, taken, gap), 0 <= gap < 64
  require has_bit(taken, gap), has_gap(before, after, gap)

  claim is_spread_to(after, places, taken, gap + 1)

  unfold is_spread_to(before, places, taken, gap)
  prove count_below(taken, gap + 1) == count_below(taken, gap) + 1
}

// Adding bits to themselves moves them up one.
pub proof fn adding_higher(set: u64, higher: u64, gap: Int, end: Int) {
  require 0 <= gap < end <= 64, is_span(higher, gap, end), not has_bit(set, end - 1)

  claim set + (set & higher) < 1 << 64
  claim every card in 0..64 {
    from = if gap <= card < end { card - 1 } else { card }
    has_bit(set +% (set & higher), card) == (card != gap and has_bit(set, from))
  }

  moving_up(set, higher)
}

proof fn moving_up(set: u64, part: u64) {
  spec (moved, kept) = ((set & part) <<% 1, set & ~part)
  claim if are_apart(moved, kept) { set +% (set & part) == moved | kept } by bits
  claim if are_apart(moved, kept) and not has_bit(set & part, 63) {
    set +% (set & part) >= set
  } by bits

  claim has_bit(set & part, 63) == (has_bit(set, 63) and has_bit(part, 63)) by bits
  claim every k in 0..64 {
    has_bit(moved, k) == (k > 0 and has_bit(set, k - 1) and has_bit(part, k - 1))
  } by bits

  claim every k in 0..64 {
    has_bit(kept, k) == (has_bit(set, k) and not has_bit(part, k))
  } by bits

  claim every k in 0..64 {
    has_bit(moved | kept, k) == (has_bit(moved, k) or has_bit(kept, k))
  } by bits
}

// Spreading a set and the ranks that it has to miss keeps its size and its index.
pub proof fn spreading_keeps_index(
  set: u64,
  places: u64,
  others: u64,
  other_places: u64,
  taken: u64,
  end: Int,
) {
  require is_spread(set, places, taken), is_spread(others, other_places, taken), 0 <= end <= 64

  spec place = place_of(end, taken)
  claim count_below(set, end) == count_below(places, place)
  claim place_of(end, taken | others) == place_of(place, other_places)
  claim set_index(set, taken | others, end) == set_index(places, other_places, place)

  if end > 0 {
    spreading_keeps_index(set, places, others, other_places, taken, end - 1)
  }
}

pub proof fn spread_is_within(set: u64, places: u64, taken: u64, ranks: Int) {
  require is_spread(set, places, taken), ranks >= 0, is_within(places, place_of(ranks, taken))

  claim is_within(set, ranks) and are_apart(set, taken)

  prove every rank in ranks..64 { place_of(ranks, taken) <= place_of(rank, taken) <= rank }
}

pub proof fn nothing_spreads(taken: u64) { claim is_spread(0, 0, taken) }

pub spec fn spread_below(places: u64, taken: u64, end: Int) -> u64 {
  opaque

  if end <= 0 or end > 64 { return 0 }
  lower = spread_below(places, taken, end - 1)
  is_dealt = not has_bit(taken, end - 1) and has_bit(places, place_of(end - 1, taken))
  if is_dealt { lower | (u64(1) << (end - 1)) } else { lower }
}

pub proof fn places_spread(places: u64, taken: u64, end: Int) {
  require 0 <= end <= 64

  spec set = spread_below(places, taken, end)
  claim every rank in 0..64 {
    has_bit(set, rank)
      == (rank < end and not has_bit(taken, rank) and has_bit(places, place_of(rank, taken)))
  }

  claim if end == 64 { is_spread(set, places, taken) }

  if end > 0 { places_spread(places, taken, end - 1) }
}
