import ../games { small_game, video_poker }
import ./decks { Deck }

fn whole_suit(ranks: Int) -> Numbering { Numbering(Deck([:plain(ranks)]), [ranks]) }

test "a slot has the fewest bits that tell the choices apart" {
  (kind, count, width) = each(
    (ChoiceKind(video_poker(), [0], 0, 5), 32, 5),
    (ChoiceKind(Numbering(Deck.standard(), [6]), [0], 2, 2), 15, 4),
    (ChoiceKind(small_game(), [0], 1, 1), 5, 3),
    (ChoiceKind(small_game(), [0], 0, 2), 16, 4),
    (ChoiceKind(small_game(), [1, 0], 0, 2), 22, 5),
    (ChoiceKind(small_game(), [1], 1, 1), 1, 1),
    (ChoiceKind(small_game(), [1], 0, 1), 2, 1),
    (ChoiceKind(whole_suit(32), [0], 0, 32), 1 << 32, 32),
    (ChoiceKind(whole_suit(33), [0], 0, 16), 1 << 32, 32),
    (ChoiceKind(whole_suit(33), [0], 1, 1), 33, 6),
    (ChoiceKind(whole_suit(64), [0], 63, 64), 65, 7),
    (ChoiceKind(Numbering(Deck.standard(), [0, 2]), [0], 0, 0), 1, 1),
  )

  expect kind.count == count and kind.width == width
}

test "a kind of choice that makes no sense is refused" {
  game = small_game()
  expect ChoiceKind(game, [], 0, 0) fails :no_rounds
  expect ChoiceKind(game, [2], 1, 1) fails :no_such_round(2)
  expect ChoiceKind(game, [0, -1], 1, 1) fails :no_such_round(-1)
  expect ChoiceKind(game, [0, 0], 1, 1) fails :round_named_twice(0)
  expect ChoiceKind(game, [1, 0, 1], 1, 1) fails :round_named_twice(1)
  expect ChoiceKind(game, [0], -1, 1) fails :least_below_zero
  expect ChoiceKind(game, [0], 2, 1) fails :least_above_most
  expect ChoiceKind(game, [0], 0, Int.min_value()) fails :least_above_most
  expect ChoiceKind(game, [0], 0, 6) fails :most_above_cards
  expect ChoiceKind(game, [0, 1], 0, Int.max_value()) fails :most_above_cards
  expect ChoiceKind(Numbering(Deck.standard(), []), [0], 0, 0) fails :no_such_round(0)
}

test "more than 2^32 choices are refused" {
  expect ChoiceKind(whole_suit(33), [0], 0, 33) fails :too_many_choices
  expect ChoiceKind(whole_suit(33), [0], 0, 17) fails :too_many_choices
  expect ChoiceKind(whole_suit(64), [0], 32, 32) fails :too_many_choices
  expect ChoiceKind(whole_suit(64), [0], 0, 64) fails :too_many_choices
}
