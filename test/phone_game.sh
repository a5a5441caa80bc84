#!/bin/sh
# A game's library that fails with the package's own failures builds for Android and for iPhone.
set -e
package=$PWD
folder=$(mktemp -d)
trap 'rm -rf "$folder"' EXIT

cd "$folder"
stet new game package empty > /dev/null
cd game
stet add "$package" games/cardhands

cat > game.stet <<'END'
import games/cardhands {
  AdviceView, BadChoice, BadChoiceKind, BadChoiceTable, BadDeal, BadDeck, BadHand, BadTable,
  BadTrumps, Cards, ChoiceKind, ChoiceTable, DamagedSlot, Deck, Numbering, Suit,
}

export fn number(suits: Size, hand: [Cards]) -> Int fails BadDeck | BadDeal | BadHand {
  Numbering(Deck(List.filled(suits, Suit.plain(13))), [2]).number(hand)
}

export fn bid(bytes: [u8], hand: [Cards]) -> u32 fails BadDeal | BadTable | BadHand {
  numbering = Numbering(Deck.standard(), [2])
  AdviceView.open(numbering, bytes).get(numbering.number(hand))
}

fn open_holds(bytes: [u8]) -> ChoiceTable {
  ChoiceTable.open(ChoiceKind(Numbering(Deck.standard(trump: 3), [2]), [0], 0, 2), copy bytes)
}

export fn store(bytes: [u8], hand: [Cards], cards: Cards) -> List<u8>
    fails BadDeal | BadChoiceKind | BadChoiceTable | BadHand | BadChoice {
  var table = open_holds(bytes)
  table.set(hand, cards)
  table.bytes
}

export fn hold(bytes: [u8], hand: [Cards], trumps: Int) -> Cards
    fails BadDeal | BadChoiceKind | BadChoiceTable | BadTrumps | BadHand | DamagedSlot {
  open_holds(bytes).get_with_trumps(hand, trumps)
}

// A table can't be exported, but it can be kept in a handle.
pub type Adviser { table: ChoiceTable }

export fn Adviser.new(bytes: [u8]) -> Adviser fails BadDeal | BadChoiceKind | BadChoiceTable {
  Adviser { table: open_holds(bytes) }
}

export fn Adviser.hold(self, hand: [Cards]) -> Cards fails BadHand | DamagedSlot {
  @table.get(hand)
}
END

stet build game.stet --lib kotlin --target aarch64-linux-android -o "$folder/android"
stet build game.stet --lib swift --target arm64-apple-ios -o "$folder/iphone"

# The same goes for every failure that a public call lists, including any that's added later.
failures=$(cd "$package" && stet doc cardhands.stet --quiet | sed -n 's/^pub fn .* fails //p' |
  grep -oE '\b[A-Z][A-Za-z]+' | sort -u)
echo "$failures" | grep -qx BadHand
{
  echo "import games/cardhands"
  for failure in $failures; do
    echo "export fn with_$(echo "$failure" | tr A-Z a-z)() fails cardhands.$failure {}"
  done
} > every_failure.stet

stet check every_failure.stet --lib kotlin,swift
