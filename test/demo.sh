#!/bin/sh
# The demo gives the same advice for swapped suits, in the player's own suits.
set -e
folder=$(mktemp -d)
trap 'rm -r "$folder"' EXIT

stet build demo/main.stet -o "$folder/demo"
"$folder/demo" > "$folder/output"
diff - "$folder/output" <<'END'
144,420 hands in 54,190 bytes
Q♣ 9♦ K♦ J♠ A♠ and 10♦ is hand 90951: throw Q♣
9♣ K♣ Q♥ J♠ A♠ and 10♣ is hand 90951: throw Q♥
J♣ A♣ 9♦ K♦ Q♠ and 10♦ is hand 46191: throw J♣
9♦ 10♦ K♦ J♠ A♠ and Q♣ is hand 89596: throw 9♦
END
