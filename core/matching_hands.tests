import random
import ../plain
import ./decks { Suit }

// Tries each suit that can be named, on hands that could be dealt and on some that couldn't.
fn expect_matching_hands_located(numbering: Numbering, edit rng: random.Rng) {
  suits = numbering.deck.suits
  for trumps in 0..suits.size {
    renamed = plain.trade_for(suits, trumps) else continue
    trade = Trade(numbering.deck, trumps)
    for _ in 0..20 {
      var hand = plain.deal(suits, numbering.rounds, edit rng)
      matching = numbering.locate(plain.swapped(suits, renamed, hand))
      location = numbering.locate_traded(hand, trade)
      expect location.number == matching.number and location.order == matching.order

      if hand.is_empty() or rng.chance(0.1) {
        hand.push(0)
      } else {
        edit cards = hand[rng.below(hand.size)]
        if cards != 0 and rng.chance(0.8) { cards &= cards - 1 }
        cards |= u64(1) << rng.below(min(64, numbering.deck.size() + 2))
      }

      _ = numbering.locate(hand) catch reason {
        expect numbering.locate_traded(hand, trade) fails BadHand(reason)
        continue
      }
    }
  }
}

test "a trade locates the matching hand, and refuses a bad hand for the same reason" {
  suits: List<Suit> = each(
    [:trump(7)],
    [:plain(32), :trump(32)],
    [:plain(13), :trump(13), :plain(13), :plain(13)],
    [:trump(3), :plain(3), :trump(2), :plain(3)],
    [:plain(6), :plain(6), :plain(6), :trump(6), :trump(2)],
    [:plain(2), :plain(1), :plain(2), :plain(1), :plain(2), :trump(2), :plain(2), :plain(2)],
  )

  rounds: List<Size> = each(
    [],
    [5],
    [3, 2],
    [2, 0, 2],
    [2, 1, 1, 1],
    [2, 1, 1, 1, 1],
    [Size(2)] + List.filled(100, Size(0)) + [Size(3)],
  )

  var rng = random.new(1)
  expect_matching_hands_located(Numbering(Deck(suits), rounds), edit rng)
}
