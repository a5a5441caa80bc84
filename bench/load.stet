// The load that the package is tuned on. It fills and reads three games' advice tables, and takes
// two more games' hands to their numbers and back. Dealing the hands isn't timed.
//
// With the argument `singly`, it uses only the calls that take one hand at a time.
//
// The answers go to standard output and the times to standard error, so two builds can be compared.

import cardhands { AdviceTable, AdviceView, Cards, Deck, Numbering }
import random
import ./dealing { deal_hands }

const samples = 5_000_000

fn deal<round_count>(numbering: Numbering) -> List<[Cards; round_count]> {
  var rng = random.new(1)
  deal_hands<round_count>(numbering, samples, edit rng)
}

// Logs how long a stage has taken, and returns that.
fn report(stage: Str, start: MonotonicTime, count: Size) -> Duration {
  time = Clock.monotonic() - start
  each_time = (time.float_seconds() * 1e9 / F64(count)).to_fixed(1)
  Log.line("{stage}: {time.ms()} ms, {each_time} ns each")
  time
}

// The advice names the lowest card of the first round.
fn advice_for(hand: [Cards]) -> u32 { u32(hand[0].trailing_zeros()) }

fn fill_singly<round_count>(numbering: Numbering) -> AdviceTable {
  var advice = AdviceTable(numbering, 6), hand = [u64(0); round_count]
  for number in 0..numbering.count {
    numbering.write_hand(number, edit hand)
    advice.set(number, advice_for(hand))
  }

  advice
}

fn fill_and_read<round_count>(
  name: Str,
  deck: Deck,
  rounds: [Size; round_count],
  is_singly: Bool,
) -> Duration {
  fill_start = Clock.monotonic()
  numbering = Numbering(deck, rounds)
  advice = if is_singly {
    fill_singly<round_count>(numbering)
  } else {
    AdviceTable.filled_by(numbering, 6, advice_for)
  }

  fill_time = report("fill {name}", fill_start, numbering.count)

  hands = deal<round_count>(numbering)
  read_start = Clock.monotonic()
  shipped = AdviceView.open(numbering, advice.bytes)
  var hash: u64 = 0
  if is_singly {
    for hand in hands {
      card = numbering.as_dealt(u64(1) << shipped.get(numbering.number(hand)), hand)
      hash = hash *% 1_000_003 +% card
    }
  } else {
    shipped.get_each(numbering, hands, (card, location) => {
      hash = hash *% 1_000_003 +% location.as_dealt(u64(1) << card)
    })
  }

  read_time = report("read {name}", read_start, samples)
  Console.print("{name}: {numbering.count} numbers, {hash}")
  fill_time + read_time
}

fn round_trip<round_count>(name: Str, deck: Deck, rounds: [Size; round_count]) -> Duration {
  hands = deal<round_count>(Numbering(deck, rounds))
  start = Clock.monotonic()
  numbering = Numbering(deck, rounds)
  var twin = [u64(0); round_count], hash: u64 = 0
  for hand in hands {
    number = numbering.number(hand)
    numbering.write_hand(number, edit twin)
    hash = hash *% 1_000_003 +% u64(number)
    for cards in twin { hash = hash.rotate_left(7) ^ cards }
  }

  time = report("round trip {name}", start, samples)
  Console.print("{name}: {numbering.count} numbers, {hash}")
  time
}

fn main() {
  is_singly = Env.args().any(arg => arg == "singly")
  trick_deck = Deck([:plain(8), :plain(8), :plain(8), :trump(8)])
  total = fill_and_read("draw", Deck.standard(), [5], is_singly)
    + fill_and_read("turn", Deck.standard(), [2, 3, 1], is_singly)
    + fill_and_read("tricks", trick_deck, [8, 1], is_singly)
    + round_trip("bridge", Deck.standard(trump: 3), [13])
    + round_trip("river", Deck.standard(), [2, 3, 1, 1])
  Log.line("total: {total.ms()} ms")
}
