import random
import ./decks { Deck }

test "each slot keeps its own advice, at every width" {
  width: Width = each(1..=32)
  numbering = Numbering(Deck.standard(), [2])
  var advice = AdviceTable(numbering, width), model = List.filled(169, u32(0))
  expect advice.count == 169

  // The widest value goes in first, so later ones have bits to clear.
  var rng = random.new(width)
  for step in 0..600 {
    number = if step < 100 { 168 - step } else { rng.below(169) }
    model[number] = u32(if step < 100 { (1 << width) - 1 } else { rng.below(1 << width) })
    advice.set(number, model[number])
    if step % 50 == 49 {
      expect List.filled_by(169, slot => advice.get(slot)) == model
    }
  }
}
