#!/bin/sh
# Another project can add the package, run the README's examples, and release a program that uses
# each call. That release proves the package again, with the importer's closures and none of this
# folder's saved proofs, so it can fail where `stet prove` here passes. Run it from the
# package's folder after changing a proof. It takes a minute or two.
set -e
package=$PWD
folder=$(mktemp -d)
trap 'rm -rf "$folder"' EXIT

stet new "$folder/game" tool empty > /dev/null
cd "$folder/game"
stet add "$package" games/cardhands

example() {
  awk -v wanted="$1" '/^```/ { inside = /stet/ && ++seen == wanted; next } inside' \
    "$package/README.md"
}

run_example() {
  example "$1" > src/main.stet
  stet run
}

mkdir tools
example 1 > tools/fill.stet
stet run tools/fill.stet
test "$(run_example 2)" = 1
test "$(run_example 3)" = 3
test "$(run_example 4)" = true
test "$(run_example 5)" = true
rm -r tools

cat > src/main.stet <<'END'
import games/cardhands {
  AdviceTable, AdviceView, Cards, ChoiceKind, ChoiceTable, ChoiceView, Deck, Numbering,
}

fn main() {
  deck = Deck.standard(trump: 3)
  (first, both) = (Numbering(deck, [1]), Numbering(deck, [1, 1]))

  // The advice is to keep the first card, and the second table copies it from the first.
  var keep = AdviceTable(first, 6)
  first.each_hand((number, hand) => keep.set(number, u32(hand[0].trailing_zeros())))
  reopened = AdviceTable.open(first, keep.bytes)
  advice = AdviceTable.filled_by(both, 6, hand => {
    card = u64(1) << reopened.get(first.number(hand[..1]))
    u32(first.as_dealt(card, hand[..1]).trailing_zeros())
  })

  dealt = [deck.card(2, 5), deck.card(3, 0)]
  AdviceView.open(both, advice.bytes).get_each(both, [dealt], (card, location) => {
    var twin: [Cards; 2] = [0, 0]
    both.write_hand(location.number, edit twin)
    Console.print("{both.locate(twin).number == location.number}")
    Console.print("{twin == both.hand(location.number)}")
    Console.print("{location.as_dealt(u64(1) << card) == dealt[0]}")
    Console.print("{location.as_numbered(dealt[0]) == twin[0]}")
    Console.print("{both.as_numbered(dealt[1], dealt) == twin[1]}")
  })

  // The same advice as a choice of cards, and then a change of mind.
  kind = ChoiceKind(both, [1, 0], 1, 1)
  filled = ChoiceTable.filled_by(kind, hand => hand[0])
  Console.print("{ChoiceView.open(kind, filled.bytes).get(dealt) == dealt[0]}")
  var changed = ChoiceTable.open(kind, filled.bytes)
  changed.set(dealt, dealt[1])
  Console.print("{changed.get(dealt) == dealt[1]}")
  Console.print("{ChoiceTable(kind).get(dealt).count_ones() == 1}")

  // With suit 0 as trumps, this hand matches the one that was dealt.
  held = [dealt[0], deck.card(0, 0)]
  Console.print("{changed.get_with_trumps(held, 0) == held[1]}")
  Console.print("{ChoiceView.open(kind, changed.bytes).get_with_trumps(held, 0) == held[1]}")
}
END

stet release
test "$(out/main | tr "\n" " ")" = "true true true true true true true true true true "
