// Every failure that the package's calls can give. Import them from cardhands.stet.
//
// They're declared in a pub module because an importer can only export a failure to another
// language, such as Kotlin or Swift, if it is. An alias for a type in core/ isn't enough.

pub module

import ./core/counts { count_bits }
import ./core/decks { max_cards, max_suits }
import ./core/packing { max_width }
import ./core/shapes { max_shapes }

pub type BadDeck = no_suits | too_many_suits | too_many_cards

BadDeck is Shown {
  fn text(self) -> Text {
    match self {
      :no_suits => "a deck needs at least one suit"
      :too_many_suits => "a deck can have at most {max_suits} suits"
      :too_many_cards => "a deck can have at most {max_cards} cards"
    }
  }
}

pub type BadDeal = not_enough_cards | too_many_rounds | too_many_hands

BadDeal is Shown {
  fn text(self) -> Text {
    match self {
      :not_enough_cards => "the rounds deal more cards than the deck has"
      :too_many_rounds => "the rounds' sizes, each plus one, multiply to more than {max_shapes}"
      :too_many_hands => "there are more than 2^{count_bits} different hands"
    }
  }
}

// A case that holds a number has the position of the round that's wrong.
pub type BadHand = wrong_round_count | wrong_size(Size) | not_in_deck(Size) | dealt_twice(Size)

BadHand is Shown {
  fn text(self) -> Text {
    match self {
      :wrong_round_count => "the hand doesn't have one set of cards for each round"
      :wrong_size(round) => "round {round} has the wrong number of cards"
      :not_in_deck(round) => "round {round} has a card that isn't in the deck"
      :dealt_twice(round) => "round {round} has a card that an earlier round dealt"
    }
  }
}

pub type BadTable = not_a_table | other_numbering | wrong_size

BadTable is Shown {
  fn text(self) -> Text {
    match self {
      :not_a_table => "this isn't an advice table that this version can read"
      :other_numbering => "the advice table is for another deck or pattern of deals"
      :wrong_size => "the advice table doesn't have one slot for each hand"
    }
  }
}

// A case that holds a number has the round that's wrong.
pub type BadChoiceKind =
  | no_rounds
  | no_such_round(Int)
  | round_named_twice(Int)
  | least_below_zero
  | least_above_most
  | most_above_cards
  | too_many_choices

BadChoiceKind is Shown {
  fn text(self) -> Text {
    match self {
      :no_rounds => "a choice needs at least one round to take cards from"
      :no_such_round(round) => "the deal has no round {round}"
      :round_named_twice(round) => "round {round} is named twice"
      :least_below_zero => "the least cards in a choice is below zero"
      :least_above_most => "the least cards in a choice is above the most"
      :most_above_cards => "the most cards in a choice is more than its rounds deal"
      :too_many_choices => "a hand has more than 2^{max_width} permitted choices"
    }
  }
}

pub type BadChoice = not_held | other_round | too_few | too_many

BadChoice is Shown {
  fn text(self) -> Text {
    match self {
      :not_held => "the choice has a card that isn't in the hand"
      :other_round => "the choice has a card from a round that cards may not come from"
      :too_few => "the choice has too few cards"
      :too_many => "the choice has too many cards"
    }
  }
}

pub type BadChoiceTable = not_a_table | other_numbering | other_kind | wrong_size

BadChoiceTable is Shown {
  fn text(self) -> Text {
    match self {
      :not_a_table => "this isn't a table of choices that this version can read"
      :other_numbering => "the table of choices is for another deck or pattern of deals"
      :other_kind => "the table of choices is for other rounds, or another least or most"
      :wrong_size => "the table of choices doesn't have one slot for each hand"
    }
  }
}

pub data DamagedSlot { number: Size }

DamagedSlot is Shown {
  fn text(self) -> Text {
    "the table is damaged, and names no choice for hand {@number}"
  }
}

pub type BadTrumps = no_trump_suit | no_such_suit(Int) | other_size(Int) | ambiguous_trumps

BadTrumps is Shown {
  fn text(self) -> Text {
    match self {
      :no_trump_suit => "no suit can be named as trumps, since the deck has no trump suit"
      :no_such_suit(suit) => "the deck has no suit {suit}"
      :other_size(suit) => "suit {suit} isn't the same size as the deck's first trump suit"
      :ambiguous_trumps =>
        "no suit can be named as trumps, since another trump suit is the same size as the deck's "
          + "first, and either could be the real trumps"
    }
  }
}
