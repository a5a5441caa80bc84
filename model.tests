// A plain version of the numbering, which works everything out from the census on each call. The
// package's own is tuned for speed, and has to give the same answers.

import ./core/census { Census }
import ./core/counts { choose, choose_with_repeats }
import ./core/decks { Cards, Deck }
import ./core/shapes { Shapes }

pub type Model { deck: Deck, shapes: Shapes, census: Census }

pub fn Model.new(deck: Deck, rounds: [Size]) -> Model {
  shapes = Shapes.of(rounds) else panic("too many shapes")
  Model { deck, shapes, census: Census(deck, shapes) }
}

// What a hand has in one suit.
data Holding { suit: Int, group: Int, shape: Int, index: Int }

fn Model.holding(self, suit: Int, hand: [Cards]) -> Holding {
  var left = List.filled_by(@deck.suits[suit].ranks(), rank => @deck.card(suit, rank))
  var shape = 0, index = 0, earlier_ways = 1
  for at, round in @shapes.rounds {
    var taken = 0
    for place, card in left {
      if hand[at] & card == 0 { continue }
      taken += 1
      index += earlier_ways * choose(place, taken)
    }

    shape += taken * round.unit
    earlier_ways *= choose(left.size, taken)
    left.retain(card => hand[at] & card == 0)
  }

  group = @deck.groups().find_where(suits => suits.has(suit)) else panic("a suit has a group")
  Holding { suit, group, shape, index }
}

// From the highest to the lowest. Suits that hold the same stay in order.
fn Model.sorted_holdings(self, hand: [Cards]) -> List<Holding> {
  holdings = List.filled_by(@deck.suits.size, suit => @holding(suit, hand))
  holdings.sorted_by(holding => (-holding.group, -holding.shape, -holding.index))
}

pub fn Model.number(self, hand: [Cards]) -> Int {
  var number = 0, left = @shapes.whole()
  for at, holding in @sorted_holdings(hand) {
    options = @census.positions[at].options[left]
    option = options.first_where(listed => listed.shape == holding.shape) else panic("no such hand")
    number += option.offset
    for t, ways in option.ways { number += ways * choose_with_repeats(holding.index, t + 1) }
    left -= holding.shape
  }

  number
}

// For each suit of the numbered hand, the player's suit that plays its part.
pub fn Model.swap(self, hand: [Cards]) -> List<Int> {
  numbered_suits = @deck.groups().reversed().flatten()
  var swap = List.filled(@deck.suits.size, 0)
  for at, holding in @sorted_holdings(hand) { swap[numbered_suits[at]] = holding.suit }
  swap
}
