// Lists of every holding that a suit can have, so that a category and an index give the cards by a
// lookup, where ranking.stet has to search for each card.
//
// One list for all of hold 'em's rounds would have millions of entries. So the first two rounds,
// which are the early ones, have one list, and the next two have another. A late card is listed by
// its place among the ranks that the early rounds left, and an index is
//
//   early index + late index * the number of early holdings

import ./counts { as_count, binomial, choose, times }
import ./decks { Deck, short_ranks }
import ./math/dealing { is_left }
import ./math/guides { starts_with }
import ./math/numbers { index_for, is_number, shape_for }
import ./math/paths { Game }
import ./math/sets { are_apart, count_below, is_within, place_of, set_index }
import ./math/spreading { has_gap, is_spread, is_spread_to, spread_below }
import ./math/suits { Holding }
import ./math/undealing { held_at }
import ./shapes { Shapes }

part proofs/holdings

// A deal has no lists if it's beyond either of these, or has a suit that isn't short. So they take
// at most 256 KB, and a position in them fits in 16 bits.
const max_listed_rounds = 4
pub const max_entries = 1 << 16

// What a suit holds in two rounds, with a bit for each rank or place.
pub data Pair { first: u16, second: u16 }

pub inline fn Pair.size(self) -> Int { (@first | @second).count_ones() }

// Where a category's holdings are in `pairs`.
pub data Lists {
  early: PairSizes,
  early_start: Int,
  early_count: Int,
  late: PairSizes,
  late_start: Int,
  late_count: Int,
}

pub data Holdings { game: ProofOnly<Game>, pairs: List<Pair> = [], lists: List<Lists> = [] }

// Stands for every pair that has this many cards from each round, out of this many ranks.
pub data PairSizes { ranks: Int, first: Int, second: Int }

fn PairSizes.count(self) -> Int {
  claim result == as_count(@exact_count())

  times(choose(@ranks, @first), choose(@ranks - @first, @second))
}

// Returns none if the lists would be too large.
pub fn Holdings.of(deck: Deck, shapes: Shapes) -> Holdings? {
  spec game = Game { deck, shapes }
  claim if result is some(holdings) { holdings.game == game and holdings.is_right() }

  group_ranks = deck.ranks_of_groups()
  if shapes.rounds.size > max_listed_rounds or group_ranks.any(ranks => ranks > short_ranks) {
    return none
  }

  // Categories share lists, and nothing is listed until it's known that all of them fit.
  var lists = List<Lists>(), plan = Plan {}
  for group, ranks in group_ranks {
    invariant lists.size == game.category(group, 0) and plan.is_for(game, lists)

    for shape in 0..shapes.count {
      spec before = plan
      own = try plan.lists_for(shapes, ranks, shape)
      proof adding_lists(game, before, plan, lists, own, group, shape)
      lists.push(own)
    }
  }

  Holdings { game: proof_only(game), pairs: plan.list_pairs(), lists }
}

// What a shape has from this round and the next.
fn PairSizes.of(shapes: Shapes, ranks: Int, shape: Int, round: Int) -> PairSizes {
  claim are_pair_sizes(result, shapes, ranks, shape, round)

  first = shapes.rounds.get(round)?.cards_in(shape) else 0
  second = shapes.rounds.get(round + 1)?.cards_in(shape) else 0
  PairSizes { ranks, first, second }
}

// The sizes that need lists, and where each list will start and the last will end.
type Plan { planned: List<PairSizes> = [], starts: List<Int> = [0] }
  claim @starts.size == @planned.size + 1
    and @starts[0] == 0
    and @starts[@planned.size] <= max_entries
  claim every at, sizes in @planned {
    sizes.ranks <= short_ranks
      and sizes.exact_count() <= max_entries
      and @starts[at + 1] == @starts[at] + sizes.exact_count()
  }

// Returns none if there's no room for a category's lists.
fn Plan.lists_for(edit self, shapes: Shapes, ranks: Int, shape: Int) -> Lists? {
  proved require ranks <= short_ranks

  claim @extends(old self)
  claim if result is some(lists) { lists.are_for(shapes, ranks, shape) and @has_both(lists) }

  early = PairSizes.of(shapes, ranks, shape, 0)
  late = PairSizes.of(shapes, ranks - early.first - early.second, shape, 2)
  Lists {
    early,
    early_start: try @start_of(early),
    early_count: early.count(),
    late,
    late_start: try @start_of(late),
    late_count: late.count(),
  }
}

// Returns none if there's no room for the list.
fn Plan.start_of(edit self, sizes: PairSizes) -> Int? {
  proved require sizes.ranks <= short_ranks

  claim @extends(old self)
  claim if result is some(start) { @has(sizes, start) }

  if @planned.find(sizes) is some(at) { return @starts[at] }
  start = @starts[@planned.size]
  if sizes.count() > max_entries - max(start, 0) { return none }
  @planned.push(sizes)
  @starts.push(start + sizes.count())
  start
}

fn Plan.list_pairs(self) -> List<Pair> {
  claim result.size <= max_entries
    and every at, sizes in @planned { is_listed(result, @starts[at], sizes) }

  var pairs = List<Pair>()
  pairs.reserve(@starts[@planned.size])
  for at, sizes in @planned {
    invariant pairs.size == @starts[at]

    spec before = pairs
    add_list(sizes, edit pairs)
    prove every done in 0..at { is_listed(pairs, @starts[done], @planned[done]) } by {
      still_listed(before, pairs, @starts[done], @planned[done])
    }
  }

  pairs
}

fn add_list(sizes: PairSizes, edit pairs: List<Pair>) {
  proved require sizes.ranks <= short_ranks and sizes.exact_count() <= max_entries

  spec start = (old pairs).size
  claim starts_with(pairs, old pairs) and pairs.size == start + sizes.exact_count()
  claim is_listed(pairs, start, sizes)

  if sizes.count() == 0 { return }
  firsts = list_sets(sizes.ranks, sizes.first)
  for high, places in list_sets(sizes.ranks - sizes.first, sizes.second) {
    invariant starts_with(pairs, old pairs) and pairs.size == start + high * firsts.size
    invariant every at in start..pairs.size { is_pair(sizes, at - start, pairs[at]) }

    for low, first in firsts {
      second = u16(spread(u64(places), u64(first)))
      proof spread_makes_pair(sizes, first, places, second, low, high)
      pairs.push(Pair { first, second })
    }
  }
}

// Adding bits to themselves moves them up one, to open a gap at each rank that's taken.
inline fn spread(places: u64, taken: u64) -> u64 {
  claim is_spread(result, places, taken)

  if places == 0 { return 0 }
  var set = places, left = taken
  spec var from = 0
  while left != 0 {
    proof opening_lowest(set, places, taken, left, from)
    spec from = left.trailing_zeros() + 1
    set += set & ~((left - 1) & ~left)
    left &= left - 1
  }

  proof opening_lowest(set, places, taken, left, from)
  set
}

type ShortSize = Int where 0 <= it <= short_ranks

// Lists each set of `size` ranks, in the order of their indexes, which is the order of their bits.
fn list_sets(ranks: Int, size: ShortSize) -> List<u16> {
  proved require size <= ranks <= short_ranks

  decreases size

  claim result.size == binomial(ranks, size)
  claim every index, set in result { is_set(u64(set), 0, ranks, size, index) }

  if size == 0 { return [0] }
  var listed = List<u16>()
  lower_sets = list_sets(ranks - 1, size - 1)
  for top in size - 1..ranks {
    invariant listed.size == binomial(top, size)
    invariant every index, set in listed { is_set(u64(set), 0, ranks, size, index) }

    for at, lower in lower_sets[..choose(top, size - 1)] {
      invariant listed.size == binomial(top, size) + at

      proof adding_highest(u64(lower), ranks, size, at, top)
      listed.push(u16(u64(lower) | (u64(1) << top)))
    }
  }

  listed
}
