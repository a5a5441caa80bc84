// Turns a number into its hand with a few lookups, for deals whose tables are small enough.
//
// This is the graph of offsets.stet, with its branches cut into segments. Within a segment the
// suit's late cards are fixed, and each of its early holdings takes the same number of numbers. So
// the holding is found by one division, which is done by multiplying. Where several suits can have
// the same shape, no two holdings take the same number, and each is a segment by itself.

import ./census { Census, ShapeOption, option_for, has_option, has_options, is_in_place, is_rising }
import ./counts { Count, as_count, max_count }
import ./decks { Cards, Deck, max_cards, max_suits, short_ranks }
import ./holdings { Holdings, Lists, Pair, cards_in_rounds, is_late, max_entries }
import ./keys { category_for }
import ./math/dealing { is_left }
import ./math/guides { shifted, starts_with }
import ./math/numbers { index_for, is_number, left_for, rest_for, shape_for }
import ./math/parts { early_part, in_suit, part_for }
import ./math/paths { Game }
import ./math/polynomials { polynomial }
import ./math/sets { count_below }
import ./math/undealing { hand_for, held_at }
import ./math/writing { is_squeezed, spot }
import ./shapes { Shapes }
import ./tours { Tour }

part proofs/segments
part proofs/descents
part proofs/walks

// A deal that needs more has no segments. These would take 768 KB.
const max_segments = 24_576

// A node's guide has at least this many entries for each of its segments, unless it has one for
// each number. So a search seldom has to go past the segment that the guide names.
const entries_per_segment = 4

// Where a suit starts. It's low enough for any pair's bits to fit above it.
type FirstBit = u8 where it <= 48
type Shift = u8 where it < 64

data Segment {
  // Its first number, counting from its node's first. A node ends with a spare segment.
  start: Count,
  // How many numbers each holding takes, and 2^64 over that. Both are 0 if there's one holding.
  reciprocal: u64 = 0,
  ways: u32 = 0,
  // The next node's `guide` and `shift`.
  guide: u32 = 0,
  shift: Shift = 0,
  first_bit: FirstBit = 0,
  // Where its first holding's early cards are listed.
  early: u16 = 0,
  late: Pair = Pair { first: 0, second: 0 },
}

// Entry e of a node's guide is the segment that holds the number e << shift. After the last level,
// the number that's left is the last suit's index, and `guide` is where its holdings are listed.
data Node { guide: u32 = 0, shift: Shift = 0 }

// For a bit of a set of places, where its suit starts, and where `ranks_by_place` has its rank.
data Place { first_bit: FirstBit = 0, place_shift: Shift = 0 }

pub type Segments {
  pub readonly game: ProofOnly<Game>,
  first: Node = Node {},
  // The number of positions that have nodes. The last suit has none, unless it can have late cards.
  levels: Int where 0 <= it <= max_suits,
  last_first_bit: FirstBit,
  segments: List<Segment> = [],
  guides: List<u16> = [],
  pairs: List<Pair> where it.size <= max_entries,
  cards: [Place; max_cards],
}

// Takes the part of a census that's reached. Returns none if the tables would be too large.
pub fn Segments.of(
  deck: Deck,
  shapes: Shapes,
  census: Census,
  take holdings: Holdings,
) -> Segments? {
  spec game = Game { deck, shapes }

  proved require census.game == game
    and census.is_right()
    and holdings.game == game
    and holdings.is_right()

  claim if result is some(tables) { tables.game == game and tables.is_right() }

  if deck.first_bit(deck.suits.size - 1) > 48 { return none }
  proof decks.positions_are_sorted(deck)
  proof decks.suits_are_grouped(deck)
  first_bits = deck.sorted_suits().map(suit => u8(deck.first_bit(suit)))
  spec listed = holdings
  Holdings { game: _, pairs, lists } = take holdings

  last = census.positions[census.positions.size - 1]
  var tables = Segments {
    game: proof_only(game),
    levels: if has_late_cards(shapes, last.options) {
      first_bits.size
    } else {
      first_bits.size - 1
    },
    last_first_bit: first_bits[first_bits.size - 1],
    pairs,
    cards: list_places(deck),
  }

  // This works from the last level back, so that a segment's next node has been built.
  var nodes = List.filled_by(shapes.count, left => {
    Node { guide: u32(lists[category_for(shapes, last.group, left)].early_start) }
  })

  spec start = tables
  proof last_nodes_lead(tables, listed, last.options, nodes)
  for at, position in reverse census.positions[..tables.levels] {
    invariant tables.keeps(start)
      and nodes.size == shapes.count
      and tables.are_nodes(nodes, at, nodes.size)

    own_lists = lists[category_for(shapes, position.group, 0)..]
    level = Level { listed: proof_only(listed), at, lists: own_lists, first_bit: first_bits[at] }
    nodes = try tables.add_nodes(level, position.options, nodes)
  }

  spec before = tables
  tables.first = nodes[shapes.whole()]
  proof first_node_leads(before, tables, nodes)
  tables
}

fn has_late_cards(shapes: Shapes, rows: [List<ShapeOption>]) -> Bool {
  claim result or has_no_late_cards(shapes, rows)

  rows.any(row => row.any(option => shapes.last_round(option.shape) is some(round) and round >= 2))
}

fn list_places(deck: Deck) -> [Place; max_cards] {
  proved require every suit in 0..deck.suits.size { deck.ranks(suit) <= short_ranks }

  claim are_places(deck, result)

  var cards = [Place {}; max_cards]
  for suit in 0..deck.suits.size {
    invariant every card in 0..deck.start(suit) { is_place(deck, card, cards[card]) }

    first_bit = deck.first_bit(suit)
    for place in 0..deck.suits[suit].ranks() {
      cards[first_bit + place] = Place { first_bit: u8(first_bit), place_shift: u8(4 * place) }
    }
  }

  cards
}

// A position, with its lists by shape and where its suit starts.
data Level { listed: ProofOnly<Holdings>, at: Int, lists: [Lists], first_bit: FirstBit }

// Returns a position's node for each shape that can be left, or none if they don't fit.
fn Segments.add_nodes(
  edit self,
  level: Level,
  rows: [List<ShapeOption>],
  next_nodes: [Node],
) -> List<Node>? {
  proved require @can_add(level, next_nodes) and has_options(@game, level.at, rows)

  claim @keeps(old self)
  claim if result is some(nodes) {
    nodes.size == next_nodes.size and @are_nodes(nodes, level.at, nodes.size)
  }

  var nodes = List.filled(rows.size, Node {})
  for left, options in rows {
    spec before = self
    spec earlier = nodes
    if not options.is_empty() {
      nodes[left] = try @add_node(level, left, options, next_nodes)
    }

    proof {
      still_are_nodes(before, self, earlier, level.at, left)
      adding_node(self, level.at, rows, left, earlier, nodes)
    }
  }

  nodes
}

fn Segments.add_node(
  edit self,
  level: Level,
  left: Int,
  options: [ShapeOption],
  next_nodes: [Node],
) -> Node? {
  spec site = Site { listed: level.listed, at: level.at, left, options, next_nodes }

  proved require @can_add(level, next_nodes) and site.is_sound()

  claim @extends(old self)
  claim if result is some(node) { @is_node(node, level.at, left) }

  first = @segments.size
  proof site.starts(@segments[first..])
  for done, option in options {
    next = next_nodes[left - option.shape]
    blank = Segment { start: 0, guide: next.guide, shift: next.shift, first_bit: level.first_bit }
    spec before = @segments
    cut = try cut_for(option, level.lists[option.shape], blank)
    if @segments.size + option.holdings / cut.step > max_segments { return none }
    add_segments(cut, @pairs, edit @segments)
    proof site.cuts(done, cut, before[first..], @segments[first..])
  }

  last = options[options.size - 1]
  node = @end_node(first, last.offset + last.size())
  proof still_are_nodes(old self, self, next_nodes, level.at + 1, next_nodes.size)
  prove every number in 0..@game.count() {
    left_for(@game, number, level.at) != left or @leads(node, number, level.at)
  } by {
    if left_for(@game, number, level.at) == left { node_leads(self, site, node, first, number) }
  }

  node
}

// How an option is cut into segments. Each has `step` holdings, and starts as a copy of `blank`.
data Cutting { option: ShapeOption, lists: Lists, blank: Segment, step: Int }

// Returns none if a holding has too many numbers to divide by.
fn cut_for(option: ShapeOption, lists: Lists, blank: Segment) -> Cutting? {
  proved require blank.ways == 0 and blank.reciprocal == 0

  claim if result is some(cut) {
    cut.is_even()
      and cut.option == option
      and cut.lists == lists
      and next_of(cut.blank) == next_of(blank)
      and cut.blank.first_bit == blank.first_bit
  }

  if not option.is_straight() { return Cutting { option, lists, blank, step: 1 } }

  // The product is exact as long as the dividend times the divisor is within 2^64.
  (ways, step) = (option.ways[0], lists.early_count)
  if step < 1 or i128(ways * step) * ways > u64.max_value() { return none }
  straight = Segment { ..blank, ways: u32(ways), reciprocal: u64.max_value() / u64(ways) }
  Cutting { option, lists, blank: straight, step }
}

fn add_segments(cut: Cutting, pairs: [Pair], edit segments: List<Segment>) {
  proved require cut.is_even()

  spec from = (old segments).size
  claim starts_with(segments, old segments) and cut.is_done(segments, from, pairs)

  (option, lists) = (cut.option, cut.lists)
  var starts = option.starts()
  for piece in 0..option.holdings / cut.step {
    invariant starts_with(segments, old segments) and segments.size == from + piece
    invariant every at in from..segments.size { cut.gives(at - from, segments[at], pairs) }
    invariant starts.option == option and (cut.blank.ways != 0 or starts.index == piece)

    // This is the index of the segment's first holding.
    index = piece * cut.step
    prove 0 <= index <= option.holdings
    proof { unfold option.is_line() }
    start = if cut.blank.ways == 0 { starts.next() } else { option.offset + index * option.ways[0] }
    early = u16(lists.early_start + index % lists.early_count)
    late = pairs[lists.late_start + index / lists.early_count]
    segments.push(Segment { ..cut.blank, start, early, late })
    proof { unfold cut.gives(piece, segments[from + piece], pairs) }
  }
}

// Makes a node of the segments from `first` on, which hold `count` numbers.
fn Segments.end_node(edit self, first: Size, count: Count) -> Node {
  proved require first <= @segments.size

  claim @extends(old self) and @segments.size == old @segments.size + 1
  claim @segments[@segments.size - 1].start == count
    and @has_guide(result, first, @segments.size - 1)

  size = @segments.size - first
  entry_bits = if size == 1 { 0 } else { (size * entries_per_segment).bit_width() + 1 }
  shift = max(0, (count - 1).bit_width() - entry_bits)
  node = Node { guide: u32(@guides.size), shift: u8(shift) }
  @segments.push(Segment { start: count })
  for at in first..first + size {
    invariant starts_with(@guides, old @guides) and @has_guide(node, first, at)
    invariant every entry in Int(node.guide)..@guides.size { @guides[entry] <= at }

    end = Int(node.guide) + ((@segments[at + 1].start - 1) >> shift) + 1
    @guides.grow_to(end, u16(at))
  }

  node
}

// Part of the way from a number to its hand. The late cards are at their places, and not their
// ranks.
data Descent {
  rest: u64,
  node: Node,
  first: Cards = 0,
  second: Cards = 0,
  third: Cards = 0,
  fourth: Cards = 0,
}

pub inline fn Segments.write_hand(self, number: Size, edit hand: [Cards]) {
  proved require @is_right()
    and number < @game.count()
    and 1 <= hand.size == @game.shapes.rounds.size

  claim hand == hand_for(@game, number)

  var descent = Descent { rest: u64(number), node: @first }
  proof starting_descent(self, number, descent)
  if @levels == 3 {
    // Nearly every deck has four suits, and without a loop there are enough registers.
    @descend(edit descent, proof_only(number), proof_only(0))
    @descend(edit descent, proof_only(number), proof_only(1))
    @descend(edit descent, proof_only(number), proof_only(2))
  } else {
    for at in 0..@levels {
      invariant @has_come_to(descent, number, at)

      @descend(edit descent, proof_only(number), proof_only(at))
    }
  }

  proof { unfold @has_come_to(descent, number, @levels) }
  proof adding_last_pair(self, descent.node, number)
  descent.add_early(@pairs[Int(descent.node.guide) + Int(descent.rest)], @last_first_bit)
  hand[0] = descent.first
  if hand.size > 1 { hand[1] = descent.second }
  taken = descent.first | descent.second
  if hand.size > 2 { hand[2] = @places_to_ranks(descent.third, taken) }
  if hand.size > 3 { hand[3] = @places_to_ranks(descent.fourth, taken) }
}

// Finds the next suit's cards.
inline fn Segments.descend(
  self,
  edit descent: Descent,
  number: ProofOnly<Int>,
  level: ProofOnly<Int>,
) {
  proved require @has_suits() and 0 <= number < @game.count() and 0 <= level < @levels
  proved require @has_come_to(descent, number, level)

  claim @has_come_to(descent, number, level + 1)

  spec before = descent
  spec found = @segment_for(descent.node, descent.rest)
  proof finding_segment(self, descent, number, level)
  var at = Int(@guides[Int(descent.node.guide) + Int(descent.rest >> descent.node.shift)])
  if u64(@segments[at + 1].start) <= descent.rest {
    // The guide is nearly always right, and this `if` keeps the loop's setup off that path.
    at += 1
    while u64(@segments[at + 1].start) <= descent.rest {
      invariant is_found(@segments, at, found, descent.rest)
      decreases @segments.size - at

      at += 1
    }
  }

  segment = @segments[at]
  rest = descent.rest - u64(segment.start)
  index = Int((rest + 1).mul_high(segment.reciprocal))
  descent.add_early(@pairs[Int(segment.early) + index], segment.first_bit)
  descent.third |= u64(segment.late.first) << segment.first_bit
  descent.fourth |= u64(segment.late.second) << segment.first_bit
  descent.rest = rest - u64(index * Int(segment.ways))
  descent.node = Node { guide: segment.guide, shift: segment.shift }
  proof descending(self, before, descent, number, level)
}

inline fn Descent.add_early(edit self, early: Pair, first_bit: FirstBit) {
  @first |= u64(early.first) << first_bit
  @second |= u64(early.second) << first_bit
}

inline fn Segments.places_to_ranks(self, places: Cards, taken: Cards) -> Cards {
  proved require are_places(@game.deck, @cards)

  claim every wanted: Cards {
    not is_squeezed(@game.deck, places, wanted, taken, 0) or result == wanted
  }

  var cards: Cards = 0, left = places
  spec var from = 0
  proof dealing.all_are_left(places)
  while left != 0 {
    invariant is_left(left, places, from) and are_all_ranked(@game.deck, places, taken, cards, from)

    proof ranking_places(self, places, taken, cards, left, from)
    spec from = left.trailing_zeros() + 1
    card = @cards[left.trailing_zeros()]
    left &= left - 1
    ranks = ranks_by_place.lists[Int((~taken >> card.first_bit) & ((1 << short_ranks) - 1))]
    cards |= u64(1) << (Int(card.first_bit) + Int((ranks >> card.place_shift) & 15))
  }

  proof ranking_places(self, places, taken, cards, left, from)
  cards
}

// Visits every hand in order, given how many there are and each round's size.
pub inline fn Segments.each_hand<E>(
  self,
  count: Size,
  rounds: [Size],
  edit tour: Tour,
  visit: fn(Size, [Cards]) fails E,
) fails E {
  proved require @is_right() and count == @game.count() and @game.shapes.is_for(rounds)
  proved require tour.game == @game and tour.next == 0

  claim if succeeds { tour.game == @game and tour.next == count }

  stem = Stem { cards: [0; 4], cards_left: rounds.sum(), levels_left: @levels }
  proof all_are_under_first(self, stem)
  @walk(stem, @first, count, rounds.size, edit tour, visit)
}

// What the suits before a node hold.
data Stem { cards: [Cards; 4], cards_left: Int, levels_left: Int where 0 <= it <= max_suits }

// Visits a node's first `count` hands.
simd fn Segments.walk<E>(
  self,
  stem: Stem,
  node: Node,
  count: Size,
  round_count: Size,
  edit tour: Tour,
  visit: fn(Size, [Cards]) fails E,
) fails E {
  proved require tour.game == @game and round_count == @game.shapes.rounds.size
  proved require @are_under(stem, node, tour.next, count)

  decreases stem.levels_left

  spec first = (old tour).next
  claim if succeeds { tour.game == @game and tour.next == first + count }

  if stem.levels_left == 0 {
    return @visit_last_suit(stem, node, count, round_count, edit tour, visit)
  }

  var at = Int(@guides[node.guide]), done = 0
  proof starting_walk(self, stem, node, first, count)
  while done < count {
    invariant tour.game == @game and tour.next == first + done

    // The segment at `at` starts with the next number.
    invariant done == count or (done < count and @has_walked(node, at, done))

    segment = @segments[at]
    size: Size = min(@segments[at + 1].start, count) - done
    proof entering_segment(self, stem, node, first, count, at, done)
    spec start = first + done
    (at, done) = (at + 1, done + size)
    earlies = @pairs[segment.early..]
    cards_left = stem.cards_left - earlies[0].size() - segment.late.size()
    if cards_left == 0 and segment.late.size() == 0 {
      run = Run { common: stem.cards, earlies: earlies[..size], first_bit: segment.first_bit }
      proof short_run_has_hands(self, stem, segment, start, run)
      run.visit(round_count, edit tour, visit)
      continue
    }

    next = Node { guide: segment.guide, shift: segment.shift }
    ways = if segment.ways == 0 { size } else { Int(segment.ways) }
    var left = size, index: Size = 0
    while left > 0 {
      invariant tour.game == @game and tour.next == start + size - left
      invariant left == 0
        or (size - left == index * segment.ways and (segment.ways > 0 or index == 0))

      cards = @joined(stem.cards, earlies[index], segment)
      longer = Stem { cards, cards_left, levels_left: stem.levels_left - 1 }
      part = min(ways, left)
      proof entering_holding(self, stem, segment, start, size, longer, index, part)
      if stem.levels_left == 1 {
        @visit_last_suit(longer, next, part, round_count, edit tour, visit)
      } else {
        @walk(longer, next, part, round_count, edit tour, visit)
      }

      (left, index) = (left - part, index + 1)
    }
  }
}

inline fn Segments.joined(self, cards: [Cards; 4], early: Pair, segment: Segment) -> [Cards; 4] {
  proved require are_places(@game.deck, @cards)

  claim @are_joined(cards, early, segment, result)

  first = cards[0] | (u64(early.first) << segment.first_bit)
  second = cards[1] | (u64(early.second) << segment.first_bit)
  taken = first | second
  third = cards[2] | @places_to_ranks(u64(segment.late.first) << segment.first_bit, taken)
  fourth = cards[3] | @places_to_ranks(u64(segment.late.second) << segment.first_bit, taken)
  [first, second, third, fourth]
}

inline fn Segments.visit_last_suit<E>(
  self,
  stem: Stem,
  node: Node,
  count: Size,
  round_count: Size,
  edit tour: Tour,
  visit: fn(Size, [Cards]) fails E,
) fails E {
  proved require tour.game == @game and round_count == @game.shapes.rounds.size
  proved require stem.levels_left == 0 and @are_under(stem, node, tour.next, count)

  claim if succeeds { tour.game == @game and tour.next == (old tour).next + count }

  run = Run {
    common: stem.cards,
    earlies: @pairs[node.guide..][..count],
    first_bit: @last_first_bit,
  }

  proof last_run_has_hands(self, stem, node, tour.next, run)
  run.visit(round_count, edit tour, visit)
}

// Hands with consecutive numbers, which differ only in one suit's early cards.
data Run {
  // The cards that they share.
  common: [Cards; 4],
  earlies: [Pair],
  first_bit: FirstBit,
}

inline fn Run.visit<E>(self, round_count: Size, edit tour: Tour, visit: fn(Size, [Cards]) fails E)
    fails E {
  proved require @is_for(tour.game, tour.next) and round_count == tour.game.shapes.rounds.size

  claim if succeeds {
    tour.game == (old tour).game and tour.next == (old tour).next + @earlies.size
  }

  var hand = copy @common
  for early in @earlies {
    invariant hand[2] == @common[2] and hand[3] == @common[3]

    hand[0] = @common[0] | (u64(early.first) << @first_bit)
    hand[1] = @common[1] | (u64(early.second) << @first_bit)
    tour.visit(hand[..round_count], visit)
  }
}

// For each set of ranks, its ranks from the lowest up, in four bits each.
const ranks_by_place = list_ranks()

type RankLists { lists: [u64; 1 << short_ranks] }
  claim every set, list in @lists { is_rank_list(u64(set), list, short_ranks) }

fn list_ranks() -> RankLists {
  var lists = [u64(0); 1 << short_ranks]
  for set in 0..lists.size { lists[set] = list_ranks_of(u64(set)) }

  RankLists { lists }
}

fn list_ranks_of(set: u64) -> u64 {
  claim is_rank_list(set, result, short_ranks)

  var list: u64 = 0, count = 0
  for rank in 0..short_ranks {
    invariant count == count_below(set, rank)
      and is_rank_list(set, list, rank)
      and list >> (4 * count) == 0

    if (set >> rank) & 1 == 0 { continue }
    proof listing_rank(set, list, rank)
    list |= u64(rank) << (4 * count)
    count += 1
  }

  list
}
