// A visit to each number in turn, with its hand.

import ./decks { Cards }
import ./math/paths { Game }
import ./math/undealing { hand_for }

// Each walk over the hands has to hand them over through one of these. So what they ask of their
// callers is what's proved of `each_hand`.
pub type Tour { pub readonly game: ProofOnly<Game>, pub readonly next: Size = 0 }

pub fn Tour.new(game: ProofOnly<Game>) -> Tour {
  claim result.game == game and result.next == 0

  Tour { game }
}

pub inline fn Tour.visit<E>(edit self, hand: [Cards], visit: fn(Size, [Cards]) fails E) fails E {
  proved require @next < @game.count() and hand == hand_for(@game, @next)

  claim @game == old @game
  claim if succeeds { @next == old @next + 1 }

  visit(@next, hand)
  @next += 1
}

pub inline fn Tour.finish(self) {
  proved require @next == @game.count()
}
