#!/bin/sh
# Another project can add the package, run the README's example, and release a program that uses
# each call. That release proves the package again, with the importer's closures and none of this
# folder's saved proofs, so it can fail where `stet prove` here passes. Run it from the
# package's folder after changing a proof. It takes about a minute.
set -e
package=$PWD
folder=$(mktemp -d)
trap 'rm -rf "$folder"' EXIT

stet new "$folder/game" tool empty > /dev/null
cd "$folder/game"
stet add "$package" games/cardhands

sed -n '/^```stet$/,/^```$/p' "$package/README.md" | grep -v '^```' > src/main.stet
test "$(stet run)" = 1

cat > src/main.stet <<'END'
import games/cardhands { AdviceTable, AdviceView, Cards, Deck, Numbering }

fn main() {
  deck = Deck.standard(trump: 3)
  (first, both) = (Numbering(deck, [1]), Numbering(deck, [1, 1]))

  // The advice is to keep the first card, and the second table copies it from the first.
  var keep = AdviceTable(first, 6)
  first.each_hand((number, hand) => keep.set(number, u32(hand[0].trailing_zeros())))
  reopened = AdviceTable.open(first, keep.bytes)
  advice = AdviceTable.filled_by(both, 6, hand => {
    card = u64(1) << reopened.get(first.number(hand[..1]))
    u32(first.as_dealt(card, hand[..1]).trailing_zeros())
  })

  dealt = [deck.card(2, 5), deck.card(3, 0)]
  AdviceView.open(both, advice.bytes).get_each(both, [dealt], (card, location) => {
    var twin: [Cards; 2] = [0, 0]
    both.write_hand(location.number, edit twin)
    Console.print("{both.locate(twin).number == location.number}")
    Console.print("{twin == both.hand(location.number)}")
    Console.print("{location.as_dealt(u64(1) << card) == dealt[0]}")
  })
}
END

stet release
test "$(out/main | tr "\n" " ")" = "true true true "
