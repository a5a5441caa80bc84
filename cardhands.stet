// Numbers card hands densely, and gives one number to hands that differ only by swapped suits.

pub module

import ./core/advice
import ./core/choice_tables
import ./core/choices
import ./core/decks
import ./core/numberings
import ./core/packing
import ./core/math/paths
import ./core/shapes
import ./core/counts
import ./failures

pub type Count = counts.Count

pub type Round = shapes.Round

pub type Shapes = shapes.Shapes

pub type Game = paths.Game

pub type Cards = decks.Cards
pub type RankCount = decks.RankCount
pub type Suit = decks.Suit
pub type Deck = decks.Deck
pub type BadDeck = failures.BadDeck

pub type Numbering = numberings.Numbering
pub type Location = numberings.Location
pub type BadDeal = failures.BadDeal
pub type BadHand = failures.BadHand

pub type Width = packing.Width
pub type AdviceTable = advice.AdviceTable
pub type AdviceView = advice.AdviceView
pub type BadTable = failures.BadTable

pub type ChoiceKind = choices.ChoiceKind
pub type BadChoiceKind = failures.BadChoiceKind
pub type BadChoice = failures.BadChoice
pub type ChoiceTable = choice_tables.ChoiceTable
pub type ChoiceView = choice_tables.ChoiceView
pub type BadChoiceTable = failures.BadChoiceTable
pub type DamagedSlot = failures.DamagedSlot
pub type BadTrumps = failures.BadTrumps
