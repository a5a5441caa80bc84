// Lists of every holding that a suit can have, so that a kind and an index give the cards by a
// lookup, where ranking.stet has to search for each card.
//
// One list for all of hold 'em's rounds would have millions of entries. So the first two rounds,
// which are the early ones, have one list, and the next two have another. A late card is listed by
// its place among the ranks that the early rounds left, and an index is
//
//   early index + late index * the number of early holdings

import ./counts { choose, times }
import ./decks { Deck, short_ranks }
import ./shapes { Shapes }

// A deal has no lists if it's beyond either of these, or has a suit that isn't short. So they take
// at most 256 KB, and a position in them fits in 16 bits.
const max_listed_rounds = 4
pub const max_entries = 1 << 16

// What a suit holds in two rounds, with a bit for each rank or place.
pub data Pair { first: u16, second: u16 }

pub inline fn Pair.size(self) -> Int { (@first | @second).count_ones() }

// Where a kind's holdings are in `pairs`.
pub data Lists { early_start: Int, early_count: Int, late_start: Int, late_count: Int }

pub data Holdings { pairs: List<Pair> = [], lists: List<Lists> = [] }

// The holdings of a suit with this many ranks, and this many cards from each of two rounds.
data Deal { ranks: Int, first: Int, second: Int }

fn Deal.count(self) -> Int {
  times(choose(@ranks, @first), choose(@ranks - @first, @second))
}

// Returns none if the lists would be too large.
pub fn Holdings.of(deck: Deck, shapes: Shapes) -> Holdings? {
  if shapes.rounds.size > max_listed_rounds { return none }

  // Kinds share lists, and nothing is listed until it's known that all of them fit.
  var holdings = Holdings {}, starts = Map<Deal, Int>(), size = 0
  for suits in deck.groups() {
    ranks = deck.suits[suits[0]].ranks()
    if ranks > short_ranks { return none }
    for shape in 0..shapes.count {
      var cards = [0; max_listed_rounds]
      for at, round in shapes.rounds { cards[at] = round.cards_in(shape) }
      early = Deal { ranks, first: cards[0], second: cards[1] }
      late = Deal { ranks: ranks - cards[0] - cards[1], first: cards[2], second: cards[3] }
      for deal in [early, late] {
        if starts.has(deal) { continue }
        starts[deal] = size
        size += deal.count()
        if size > max_entries { return none }
      }

      holdings.lists.push(Lists {
        early_start: starts.get(early) else panic("it was just added"),
        early_count: early.count(),
        late_start: starts.get(late) else panic("it was just added"),
        late_count: late.count(),
      })
    }
  }

  holdings.pairs.reserve(size)
  for deal, _ in starts { holdings.add_list(deal) }
  holdings
}

fn Holdings.add_list(edit self, deal: Deal) {
  if deal.count() == 0 { return }
  each_set(deal.ranks - deal.first, deal.second, places => {
    each_set(deal.ranks, deal.first, first => {
      // Adding bits to themselves moves them up one, to open a gap at each of the first cards.
      var second = places, left = first
      while left != 0 and second != 0 {
        second += second & ~((left - 1) & ~left)
        left &= left - 1
      }

      @pairs.push(Pair { first: u16(first), second: u16(second) })
    })
  })
}

// Visits each set of `size` ranks, in the order of their indexes, which is the order of their bits.
inline fn each_set(ranks: Int, size: Int, visit: fn(Int)) {
  var set = (1 << size) - 1
  while set < 1 << ranks {
    visit(set)
    if set == 0 { return }
    carried = set + (set & -set)
    set = carried | ((set ^ carried) >> (set.trailing_zeros() + 2))
  }
}
