// Numbers card hands densely, and gives one number to hands that differ only by swapped suits.
//
// Each type here comes with its pub methods, and README.md shows how they're used. Some also have
// pub spec methods, such as `Numbering.could_be_dealt`, which never run. Those have to be public so
// that proved.stet, or an importer's own claims, can use the terms that the calls' claims do.
// What's only for core/ is marked `internal`.

pub module

import ./core/advice
import ./core/choice_tables
import ./core/choices
import ./core/decks
import ./core/numberings
import ./core/packing
import ./failures

// Decks, and sets of their cards.
pub type Deck = decks.Deck
pub type Suit = decks.Suit
pub type RankCount = decks.RankCount
pub type Cards = decks.Cards
pub type BadDeck = failures.BadDeck

// From a hand to its number and back.
pub type Numbering = numberings.Numbering
pub type Location = numberings.Location
pub type BadDeal = failures.BadDeal
pub type BadHand = failures.BadHand

// Tables whose advice is a number.
pub type AdviceTable = advice.AdviceTable
pub type AdviceView = advice.AdviceView
pub type Width = packing.Width
pub type BadTable = failures.BadTable

// Tables whose advice is some of the player's cards.
pub type ChoiceKind = choices.ChoiceKind
pub type ChoiceTable = choice_tables.ChoiceTable
pub type ChoiceView = choice_tables.ChoiceView
pub type BadChoiceKind = failures.BadChoiceKind
pub type BadChoice = failures.BadChoice
pub type BadChoiceTable = failures.BadChoiceTable
pub type DamagedSlot = failures.DamagedSlot
pub type BadTrumps = failures.BadTrumps
