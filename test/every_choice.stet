// Reads every hand from three tables of choices. One is read with each suit as trumps, and one is
// damaged.

import cardhands { Cards, ChoiceKind, ChoiceTable, ChoiceView, DamagedSlot, Deck, Numbering }
import ./helpers { discard_slots_size, each_set, paired_cards }

fn check_video_poker() {
  kind = ChoiceKind(Numbering(Deck.standard(), [5]), [0], 0, 5)
  table = ChoiceTable.filled_by(kind, hand => paired_cards(hand[0]))
  view = ChoiceView.open(kind, table.bytes)
  var hands = 0
  each_set(5, hand => {
    hands += 1
    if view.get([hand]) != paired_cards(hand) { panic("{hand} holds the wrong cards") }
  })

  if hands != 2_598_960 { panic("only {hands} hands were tried") }
}

// The advice is to hold every trump and every ace, and the table is made with diamonds as trumps.
fn check_each_trump_suit() {
  deck = Deck.standard(trump: 1)
  kind = ChoiceKind(Numbering(deck, [5]), [0], 0, 5)
  aces = deck.card(0, 12) | deck.card(1, 12) | deck.card(2, 12) | deck.card(3, 12)
  table = ChoiceTable.filled_by(kind, hand => hand[0] & (deck.cards_of(1) | aces))
  view = ChoiceView.open(kind, table.bytes)
  var reads = 0
  for trumps in 0..4 {
    wanted = deck.cards_of(trumps) | aces
    each_set(5, hand => {
      reads += 1
      if view.get_with_trumps([hand], trumps) != hand & wanted {
        panic("{hand} holds the wrong cards when suit {trumps} is trumps")
      }
    })
  }

  if reads != 4 * 2_598_960 { panic("only {reads} reads were tried") }
}

// Gives all the bytes of the slots each value in turn, and reads every hand of the demo's game.
fn check_damage() {
  deck = Deck([:plain(6), :plain(6), :plain(6), :trump(6)])
  kind = ChoiceKind(Numbering(deck, [5, 1]), [0], 1, 1)
  var hands = List<[Cards; 2]>()
  each_set(5, dealt => each_set(1, drawn => {
    if (dealt | drawn) & ~deck.all_cards() == 0 and dealt & drawn == 0 {
      hands.push([dealt, drawn])
    }
  }))

  if hands.size != 807_576 { panic("only {hands.size} hands were tried") }
  var bytes = copy ChoiceTable(kind).bytes
  for value in 0..256 {
    bytes[..discard_slots_size].fill(u8(value))
    view = ChoiceView.open(kind, bytes)
    for hand in hands {
      card = view.get(hand) catch DamagedSlot(_) { continue }
      if card.count_ones() != 1 or card & ~hand[0] != 0 { panic("{hand} can't throw {card}") }
    }
  }
}

fn main() {
  check_video_poker()
  check_each_trump_suit()
  check_damage()
}
