// Numbers a hand in few instructions, for the usual case of a deck with four short suits.
//
// The method is that of ranking.stet and offsets.stet. But a key takes only 32 bits, so all four
// fit in one vector, and most of what those files work out for each hand is looked up.

import ./census { Census, ShapeOption, option_for, has_option, has_options, is_in_place, is_rising }
import ./counts { Count, max_count, too_many }
import ./decks { Cards, Deck, is_span, max_cards, max_suits, short_ranks }
import ./holdings { Holdings, Pair, cards_in_round, is_early, is_listed }
import ./keys { Order, is_order_of, tag_at, tag_for }
import ./math/dealing { index_so_far, is_left, place_in, shape_so_far }
import ./math/guides { starts_with }
import ./math/hands { dealt_before, holding, is_hand, number_of, values_of }
import ./math/numbers { index_for, is_number, category_at, left_for, rest_for }
import ./math/paths { Game }
import ./math/sets { count_below, set_index }
import ./math/sorting { comes_before }
import ./math/suits { card_weight, last_unit }
import ./ranking { ShortSet, short_sets, weight }
import ./shapes { Shapes }

part proofs/four_suits
part proofs/pair_keys
part proofs/shares

// A key has 8 bits for its category, 21 for its index and 3 for its tag.
type Key = u32
type Keys = [Key; 4]
const max_categories = 256
const max_holdings = 1 << 21
type Category = Int where 0 <= it < max_categories

fn key_of(category: Int, index: Int, tag: Int = 0) -> Key {
  claim result == exact_key(category, index, tag)

  u32((category * max_holdings + index) * max_suits + tag)
}

inline fn category_of(key: Key) -> Int {
  claim result == key / max_suits / max_holdings

  Int(key >> 24)
}

inline fn index_of(key: Key) -> Int {
  claim result == key / max_suits % max_holdings

  Int((key >> 3) & (max_holdings - 1))
}

// A deal goes without any table that would have more entries than this.
const max_entries = 1 << 16

const row_size = 16

// The key of each set of cards in the first round.
const first_round = keys_of_sets()

type SetKeys { keys: [Key; 1 << short_ranks] }
  claim every set, key in @keys { key == key_of_set(u64(set)) }

fn keys_of_sets() -> SetKeys {
  var keys = [u32(0); 1 << short_ranks]
  for set, index in short_sets.indexes { keys[set] = key_of(u64(set).count_ones(), index) }

  SetKeys { keys }
}

data SuitFacts { first_bit: Int where 0 <= it < max_cards = 0, ranks: ShortSet = 0 }

data CardFacts {
  suit: u32 = 0,
  empty_category: Category = 0,
  whole_suit: Cards = 0,
  // The cards of the same suit and a lower rank.
  lower: Cards = 0,
}

// A position's share of the number is starts[start + (index & mask)] + index * ways. So a straight
// line has one start and a mask of 0, and any other polynomial has all its values listed.
data Branch { ways: u32 = 0, start: u16 = 0, mask: u16 = 0, next_row: i32 = 0 }

// Each node has a row, with a branch for each category from its first to its last.
type Shares {
  game: ProofOnly<Game>,
  first_row: i32 = 0,
  branches: List<Branch> = [],
  starts: List<Count> = [],
}

// The key of what a suit holds in the first two rounds is at the first set's row plus the second
// set's column.
type PairKeys {
  // Every suit has this many ranks.
  ranks: Int where 1 <= it <= short_ranks,
  suit_0: ShortSet,
  places: Box<Places>,
  keys: List<Key>,
}

data GridPlace { row: u16 = 0, column: u16 = 0 }
type Places = [GridPlace; 1 << short_ranks]

pub type FourSuits {
  pub readonly game: ProofOnly<Game>,
  suits: [SuitFacts; 4] = [SuitFacts {}; 4],
  empty_keys: Keys = [0; 4],
  cards: [CardFacts; max_cards] = [CardFacts {}; max_cards],
  // The shape of one card in each round.
  units: [Category; 4] = [0; 4],
  // For each category, a row of weights, as in ranking.stet.
  weights: List<Key> = [],
  // The keys of two rounds' cards, if they're worth a table.
  pairs: PairKeys? = none,
  shares: Shares,
}

// Takes the part of a census that's reached. Returns none for another sort of deck, or if the keys
// or the tables would be too large.
pub fn FourSuits.of(deck: Deck, shapes: Shapes, census: Census, holdings: Holdings?) -> FourSuits? {
  spec game = Game { deck, shapes }

  proved require census.game == game and census.is_right()
  proved require if holdings is some(listed) { listed.game == game and listed.is_right() }

  claim if result is some(tables) { tables.game == game and tables.is_right() }

  if deck.suits.size != 4 or deck.suits.any(suit => suit.ranks() > short_ranks) { return none }
  if shapes.rounds.size > 4 or deck.groups().size * shapes.count > max_categories { return none }

  var units: [Category; 4] = [0; 4]
  for at, round in shapes.rounds { units[at] = try Category.of(round.unit) }

  var tables = FourSuits {
    game: proof_only(game),
    units,
    weights: try list_weights(deck, shapes),
    pairs: if holdings is some(listed) { PairKeys.of(deck, shapes, listed) } else { none },
    shares: try Shares.of(shapes, census),
  }

  for suit in 0..4 {
    tables.add_suit(deck, suit, deck.group_for(suit) * shapes.count)
  }

  tables
}

fn FourSuits.add_suit(edit self, deck: Deck, suit: Int, empty_category: Int) {
  proved require deck == @game.deck and @has_tables() and 0 <= suit < 4 and @has_suits_below(suit)
  proved require empty_category == @game.category(deck.group_of(suit), 0)

  claim @game == old @game and @has_tables() and @has_suits_below(suit + 1)

  (first_bit, cards) = (deck.first_bit(suit), deck.cards_of(suit))
  @suits[suit] = SuitFacts { first_bit, ranks: cards >> first_bit }
  @empty_keys[suit] = key_of(empty_category, 0, tag_for(suit))
  proof { decks.suits_are_in_order(deck) }

  for card in first_bit..first_bit + deck.suits[suit].ranks() {
    lower = cards & ((u64(1) << card) - 1)
    @cards[card] = CardFacts { suit: u32(suit), empty_category, whole_suit: cards, lower }
  }
}

// Returns none unless every index fits.
fn list_weights(deck: Deck, shapes: Shapes) -> List<Key>? {
  spec game = Game { deck, shapes }
  claim if result is some(weights) { are_weights(game, weights, game.category_count()) }

  var weights = List<Key>()
  for group, ranks in deck.ranks_of_groups() {
    for shape in 0..shapes.count {
      invariant are_weights(game, weights, game.category(group, shape))

      row = try weights_for(shapes, ranks, shape)
      weights.extend(row)
    }
  }

  weights
}

fn weights_for(shapes: Shapes, ranks: Int, shape: Int) -> [Key; row_size]? {
  claim if result is some(row) { is_row(shapes, ranks, shape, row) }

  holdings = shapes.holdings(shape, ranks)
  if holdings > max_holdings { return none }
  unit = if shapes.last_round(shape) is some(round) { shapes.rounds[round].unit } else { 0 }
  var row = [u32(0); row_size]
  for place in 0..min(ranks, row_size) {
    ways = weight(shapes, ranks, shape, place)
    if ways < holdings { row[place] = key_of(unit, ways) }
  }

  row
}

// Returns none if there would be no gain, as one card is as quick to weigh as to look up.
fn PairKeys.of(deck: Deck, shapes: Shapes, holdings: Holdings) -> PairKeys? {
  spec game = Game { deck, shapes }

  proved require holdings.game == game and holdings.is_right()

  claim if result is some(pairs) { pairs.is_for(game) }

  [first, second, ..] = shapes.rounds else return none
  ranks = deck.suits[0].ranks()
  if second.size <= 1 or deck.suits.any(suit => suit.ranks() != ranks) { return none }
  if ranks > short_ranks { return none }

  var places = Box.of([GridPlace {}; 1 << short_ranks])
  size = try lay_out(edit places.value, ranks, first.size, second.size)
  var keys = List.filled(size, u32(0))
  proof no_keys_yet(game, ranks, places.value, keys)
  for shape in 0..second.unit * (second.size + 1) {
    lists = holdings.lists[shape]
    for index, pair in holdings.pairs[lists.early_start..][..lists.early_count] {
      spec before = keys
      at = Int(places.value[pair.first].row) + Int(places.value[pair.second].column)
      keys[at] = key_of(shape, index)
      proof adding_key(holdings, ranks, places.value, before, keys, shape, index)
    }

    proof ending_shape(holdings, ranks, places.value, keys, shape)
  }

  PairKeys { ranks, suit_0: deck.cards_of(0), places, keys }
}

// Gives a row and a column to each set that has few enough cards. Returns the size of the grid, or
// none if it's too large.
fn lay_out(edit places: Places, ranks: Int, first_size: Int, second_size: Int) -> Size? {
  proved require 0 <= ranks <= short_ranks

  claim if result is not none { is_grid(places, 1 << ranks, first_size, second_size) }

  var columns: Size = 0, size: Size = 0
  for set in 0..1 << ranks {
    invariant has_columns(places, set, second_size, columns)

    if set.count_ones() > second_size { continue }
    places[set].column = u16(columns)
    columns += 1
  }

  for set in 0..1 << ranks {
    invariant has_rows(places, set, first_size, columns, size)

    if set.count_ones() > first_size { continue }
    if size + columns > max_entries { return none }
    places[set].row = u16(size)
    size += columns
  }

  size
}

// Returns none if they don't fit.
fn Shares.of(shapes: Shapes, census: Census) -> Shares? {
  proved require census.is_right() and shapes == census.game.shapes and census.game.size() == 4

  claim if result is some(shares) { shares.game == census.game and shares.is_right() }

  // This works from the last row back. The last position has none, as its share is its index.
  var shares = Shares { game: census.game }, rows = List.filled(shapes.count, i32(0))
  for at, position in reverse census.positions[..3] {
    first_category = position.group * shapes.count
    rows = try shares.add_rows(proof_only(at), position.options, first_category, rows)
  }

  spec before = shares
  shares.first_row = rows[shapes.whole()]
  proof first_row_leads(before, shares, rows)
  shares
}

// Returns a position's row for each shape that can be left. `first_category` is the category of
// shape 0.
fn Shares.add_rows(
  edit self,
  at: ProofOnly<Int>,
  all_options: [List<ShapeOption>],
  first_category: Int,
  next_rows: [i32],
) -> List<i32>? {
  proved require @game.count() <= max_count and 0 <= at < 3 and @game.size() == 4
  proved require has_options(@game, at, all_options)
  proved require first_category == @game.category(@game.deck.group_at(at), 0)
  proved require next_rows.size == @game.shapes.count
    and @are_rows(next_rows, at + 1, next_rows.size)

  claim @game == old @game
  claim if result is some(rows) {
    rows.size == next_rows.size and @are_rows(rows, at, rows.size)
  }

  var rows = List.filled(all_options.size, i32(0))
  for left, options in all_options {
    spec before = self
    spec earlier = rows
    if not options.is_empty() {
      rows[left] = try @add_row(options, first_category, next_rows[..left + 1])
    }

    proof {
      still_are_rows(before, self, earlier, at, left)
      adding_node(self, at, all_options, left, earlier, rows, next_rows)
    }
  }

  rows
}

// `next` has the next position's rows, up to the one for the shape that's left here.
fn Shares.add_row(edit self, options: [ShapeOption], first_category: Int, next: [i32]) -> i32? {
  proved require is_rising(options)

  claim @game == old @game
  claim if result is some(row) {
    @extends(old self) and @has_row(row, options, first_category, next)
  }

  shape_0 = @branches.size - options[0].shape
  for at, option in options {
    invariant @branches.size
      == shape_0 + if at == 0 { options[0].shape } else { options[at - 1].shape + 1 }

    branch = try branch_for(option, next[next.size - 1 - option.shape], edit @starts)
    @branches.grow_to(shape_0 + option.shape, Branch {})
    @branches.push(branch)
  }

  i32(shape_0 - first_category)
}

fn branch_for(option: ShapeOption, next_row: i32, edit starts: List<Count>) -> Branch? {
  claim starts_with(starts, old starts)
  claim if result is some(branch) {
    branch.next_row == next_row and is_made_from(branch, starts, option)
  }

  start = try u16.of(starts.size)
  if option.is_straight() {
    starts.push(option.offset)
    branch = Branch { ways: try u32.of(option.ways[0]), start, next_row }
    return branch
  }

  if starts.size + option.holdings > max_entries { return none }
  var each = option.starts()
  for index in 0..option.holdings {
    invariant each.option == option and each.index == index

    starts.push(each.next())
  }

  branch = Branch { start, mask: u16.max_value(), next_row }
  branch
}

// Returns the suits' keys from high to low. The hand has to be one that could be dealt.
pub inline fn FourSuits.sorted_keys(self, hand: [Cards]) -> Keys {
  require 1 <= hand.size <= 4
  proved require @is_right() and is_hand(@game, hand)

  claim are_sorted_keys(@game, hand, result)

  var keys = [u32(0); 4]
  if hand.size >= 2 and @pairs is some(pairs) {
    var first = hand[0], second = hand[1]
    for suit in 0..4 {
      proof looking_up_pair(self, hand, suit, first, second)
      row = pairs.places.value[Int(first & pairs.suit_0)].row
      keys[suit] = pairs.keys[Int(row) + Int(pairs.places.value[Int(second & pairs.suit_0)].column)]
      (first, second) = (first >> pairs.ranks, second >> pairs.ranks)
    }

    keys = @with_suits(keys, hand, proof_only(2))
  } else {
    for suit in 0..4 {
      proof looking_up_set(self, hand, suit)
      keys[suit] = first_round.keys[@set_of(suit, hand[0])]
    }

    keys = @with_suits(keys, hand, proof_only(1))
    if hand.size >= 2 { keys = @with_round<1>(keys, hand, hand[0]) }
  }

  if hand.size >= 3 { keys = @with_round<2>(keys, hand, hand[0] | hand[1]) }
  if hand.size >= 4 {
    keys = @with_round<3>(keys, hand, hand[0] | hand[1] | hand[2])
  }

  sorted = sorted_from_high(keys)
  proof sorted_keys_tell_all(self, hand, keys, sorted)
  sorted
}

// Adds each suit's group and tag to the keys of the first rounds.
inline fn FourSuits.with_suits(self, keys: Keys, hand: [Cards], rounds: ProofOnly<Int>) -> Keys {
  proved require @is_right() and is_hand(@game, hand) and 0 <= rounds <= hand.size
  proved require every suit in 0..4 { keys[suit] == early_key(@game, hand, suit, rounds) }

  claim are_keys_so_far(@game, hand, result, rounds, 0)

  var whole = copy keys
  for suit in 0..4 { whole[suit] = keys[suit] +% @empty_keys[suit] }
  proof adding_suits(self, hand, rounds, whole)
  whole
}

inline fn FourSuits.set_of(self, suit: Int, cards: Cards) -> Int {
  Int((cards >> @suits[suit].first_bit) & @suits[suit].ranks)
}

// Adds the weights of a round's cards. `earlier` has the cards of all the rounds before it.
inline fn FourSuits.with_round<round>(self, keys: Keys, hand: [Cards], earlier: Cards) -> Keys {
  proved require @is_right() and is_hand(@game, hand) and round < hand.size
  proved require earlier == dealt_before(hand, round)
    and are_keys_so_far(@game, hand, keys, round, 0)

  claim are_keys_so_far(@game, hand, result, round + 1, 0)

  // Most games deal their later cards one at a time, and that needs no loop.
  proof dealing.all_are_left(hand[round])
  if hand[round].count_ones() == 1 {
    card = hand[round].trailing_zeros()
    proof only_card(self, hand, round)
    proof coming_to_card(@game, hand, round, hand[round], 0, keys)
    weighed = @with_card<round>(keys, hand, earlier, card, 0)
    proof weighing_next_card(self, hand, round, hand[round], 0, keys, weighed)
    proof ending_round(@game, hand, round, card + 1, weighed)
    return weighed
  }

  var weighed = copy keys, left = hand[round]
  spec var from = 0
  while left != 0 {
    card = left.trailing_zeros()
    spec before = weighed
    proof coming_to_card(@game, hand, round, left, from, weighed)
    weighed = @with_card<round>(weighed, hand, earlier, card, hand[round] & @cards[card].lower)
    proof weighing_next_card(self, hand, round, left, from, before, weighed)
    spec from = card + 1
    left &= left - 1
  }

  weighed
}

// `lower` has the round's lower cards of the same suit. The suit's category is counted from the
// hand, and not taken from its key, so that the weight doesn't have to wait for the key.
inline fn FourSuits.with_card<round>(
  self,
  keys: Keys,
  hand: [Cards],
  earlier: Cards,
  bit: Int,
  lower: Cards,
) -> Keys {
  proved require @is_right() and is_hand(@game, hand) and round < hand.size
  proved require 0 <= bit < max_cards and has_bit(hand[round], bit)
  proved require earlier == dealt_before(hand, round) and lower == hand[round] & @cards[bit].lower
  proved require is_ready_for(@game, hand, round, bit, keys)

  claim is_weighed(@game, hand, round, bit, keys, result)

  card = @cards[bit]
  proof counting_rounds(self, hand, round, bit)
  var category = card.empty_category + (hand[0] & card.whole_suit).count_ones()
  for at in 1..round {
    invariant category == category_before(@game, hand, bit, at)

    category += (hand[at] & card.whole_suit).count_ones() * @units[at]
  }

  category += (lower.count_ones() + 1) * @units[round]
  proof finding_weight(self, hand, round, bit, category)
  added = @weights[category * row_size + (card.lower & ~earlier).count_ones()]
  var weighed = copy keys
  for suit in 0..4 {
    weighed[suit] += if u32(suit) == card.suit { added } else { 0 }
  }

  weighed
}

// A sorting network, in which each key meets the one whose position differs by these bits.
inline fn sorted_from_high(keys: Keys) -> Keys {
  claim has_all(result, keys)
  claim result[0] >= result[1] >= result[2] >= result[3]

  in_order(in_order(in_order(keys, 1), 3), 1)
}

// Puts each key in order with the one whose position differs from its own by these bits.
inline fn in_order(keys: Keys, bits: Int) -> Keys {
  proved require bits == 1 or bits == 3

  claim has_all(result, keys)
  claim is_pair_in_order(keys, result, 0, bits)
    and is_pair_in_order(keys, result, if bits == 1 { 2 } else { 1 }, if bits == 1 { 3 } else { 2 })

  var others = [u32(0); 4], sorted = [u32(0); 4]
  for at in 0..4 { others[at] = keys[at ^ bits] }
  for at in 0..4 {
    sorted[at] = if at < at ^ bits { max(keys[at], others[at]) } else { min(keys[at], others[at]) }
  }

  sorted
}

pub inline fn FourSuits.number(self, sorted: Keys, hand: ProofOnly<[Cards]>) -> Size {
  spec wanted = number_of(@game, hand)

  proved require @is_right() and are_sorted_keys(@game, hand, sorted)

  claim result == wanted

  var categories = [u32(0); 4], indexes = [u32(0); 4]
  for at in 0..4 {
    invariant every done in 0..at {
      categories[done] == category_at(@game, wanted, done)
        and indexes[done] == index_for(@game, wanted, done)
    }

    (categories[at], indexes[at]) = (u32(category_of(sorted[at])), u32(index_of(sorted[at])))
  }

  var number = Int(indexes[3]), row = @shares.first_row
  proof starting_number(self, wanted)
  for at in 0..3 {
    invariant number == indexes[3] + wanted - rest_for(@game, wanted, at)
    invariant @shares.leads(row, wanted, at)

    proof { unfold @shares.leads(row, wanted, at) }
    branch = @shares.branches[Int(row) + Int(categories[at])]
    index = Int(indexes[at])
    number += @shares.starts[Int(branch.start) + (index & Int(branch.mask))]
      + index * Int(branch.ways)
    row = branch.next_row
  }

  number
}

pub inline fn order_of(sorted: Keys) -> Order {
  claim every at in 0..4 { tag_at(result, at) == sorted[at] % max_suits }

  var order: u32 = 0
  for at in 0..4 { order |= (sorted[at] & 7) << (8 * at) }
  u64(order)
}
