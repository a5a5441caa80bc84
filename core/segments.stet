// Turns a number into its hand with a few lookups, for deals whose tables are small enough.
//
// This is the graph of offsets.stet, with its branches cut into segments. Within a segment the
// suit's late cards are fixed, and each of its early holdings takes the same number of numbers. So
// the holding is found by one division, which is done by multiplying. Where several suits can have
// the same shape, no two holdings take the same number, and each is a segment by itself.

import ./census { Census, Choice }
import ./counts { Count }
import ./decks { Cards, Deck, max_cards, max_suits, short_ranks }
import ./holdings { Holdings, Lists, Pair, max_entries }
import ./keys { kind_for }
import ./shapes { Shapes }

// A deal that needs more has no segments. These would take 768 KB.
const max_segments = 24_576

// A node's guide has at least this many entries for each of its segments, unless it has one for
// each number. So a search seldom has to go past the segment that the guide names.
const entries_per_segment = 4

// Where a suit starts. It's low enough for any pair's bits to fit above it.
type FirstBit = u8 where it <= 48
type Shift = u8 where it < 64

data Segment {
  // Its first number, counting from its node's first. A node ends with a spare segment.
  start: Count,
  // How many numbers each holding takes, and 2^64 over that. Both are 0 if there's one holding.
  reciprocal: u64 = 0,
  ways: u32 = 0,
  // The next node's `guide` and `shift`.
  guide: u32 = 0,
  shift: Shift = 0,
  first_bit: FirstBit = 0,
  // Where its first holding's early cards are listed.
  early: u16 = 0,
  late: Pair = Pair { first: 0, second: 0 },
}

// Entry e of a node's guide is the segment that holds the number e << shift. After the last level,
// the number that's left is the last suit's index, and `guide` is where its holdings are listed.
data Node { guide: u32 = 0, shift: Shift = 0 }

// For a bit of a set of places, where its suit starts, and where `ranks_by_place` has its rank.
data Place { first_bit: FirstBit = 0, place_shift: Shift = 0 }

pub type Segments {
  first: Node = Node {},
  // The number of positions that have nodes. The last suit has none, unless it can have late cards.
  levels: Int where 0 <= it <= max_suits,
  last_first_bit: FirstBit,
  segments: List<Segment> = [],
  guides: List<u16> = [],
  pairs: List<Pair> where it.size <= max_entries,
  cards: [Place; max_cards] = [Place {}; max_cards],
}

// Takes the part of a census that's reached. Returns none if the tables would be too large.
pub fn Segments.of(
  deck: Deck,
  shapes: Shapes,
  census: Census,
  take holdings: Holdings,
) -> Segments? {
  if deck.first_bit(deck.suits.size - 1) > 48 { return none }
  first_bits = deck.sorted_suits().map(suit => u8(deck.first_bit(suit)))
  Holdings { game: _, pairs, lists } = take holdings

  last = census.positions[census.positions.size - 1]
  has_late_cards = last.choices.any(choices => choices.any(choice => {
    shapes.last_round(choice.shape) is some(round) and round >= 2
  }))

  var tables = Segments {
    levels: if has_late_cards { first_bits.size } else { first_bits.size - 1 },
    last_first_bit: first_bits[first_bits.size - 1],
    pairs,
  }

  for suit in 0..deck.suits.size {
    first_bit = deck.first_bit(suit)
    for place in 0..deck.suits[suit].ranks() {
      tables.cards[first_bit + place] = Place {
        first_bit: u8(first_bit),
        place_shift: u8(4 * place),
      }
    }
  }

  // This works from the last level back, so that a segment's next node has been built.
  var next_nodes = List.filled_by(shapes.count, left => {
    Node { guide: u32(lists[kind_for(shapes, last.group, left)].early_start) }
  })

  for at, position in reverse census.positions[..tables.levels] {
    var nodes = List.filled(shapes.count, Node {})
    for left, choices in position.choices {
      if choices.is_empty() { continue }
      first_segment = tables.segments.size
      for choice in choices {
        next = next_nodes[left - choice.shape]
        blank = Segment {
          start: 0,
          guide: next.guide,
          shift: next.shift,
          first_bit: first_bits[at],
        }

        kind = kind_for(shapes, position.group, choice.shape)
        if not tables.add_choice(choice, lists[kind], blank) { return none }
      }

      last_choice = choices[choices.size - 1]
      nodes[left] = tables.end_node(first_segment, last_choice.offset + last_choice.size())
    }

    next_nodes = nodes
  }

  tables.first = next_nodes[shapes.whole()]
  tables
}

// Cuts a choice into segments, which start as copies of `blank`. Returns whether they fit.
fn Segments.add_choice(edit self, choice: Choice, lists: Lists, blank: Segment) -> Bool {
  step = if choice.is_straight() { lists.early_count } else { 1 }
  if @segments.size + choice.holdings / step > max_segments { return false }

  var segment = copy blank
  if choice.is_straight() {
    // The product is exact as long as the dividend times the divisor is within 2^64.
    ways = choice.ways[0]
    if i128(ways * step) * ways > u64.max_value() { return false }
    (segment.ways, segment.reciprocal) = (u32(ways), u64.max_value() / u64(ways))
    for late in 0..lists.late_count {
      @add_segment(segment, choice.offset + late * step * ways, lists, late * step)
    }
  } else {
    var starts = choice.starts()
    for index in 0..choice.holdings { @add_segment(segment, starts.next(), lists, index) }
  }

  true
}

// `index` is that of the segment's first holding.
fn Segments.add_segment(edit self, blank: Segment, start: Count, lists: Lists, index: Int) {
  early = u16(lists.early_start + index % lists.early_count)
  late = @pairs[lists.late_start + index / lists.early_count]
  @segments.push(Segment { ..blank, start, early, late })
}

// Makes a node of the segments from `first` on, which hold `count` numbers.
fn Segments.end_node(edit self, first: Int, count: Count) -> Node {
  size = @segments.size - first
  entry_bits = if size == 1 { 0 } else { (size * entries_per_segment).bit_width() + 1 }
  shift = max(0, (count - 1).bit_width() - entry_bits)
  node = Node { guide: u32(@guides.size), shift: u8(shift) }
  @segments.push(Segment { start: count })
  for at in first..first + size {
    end = Int(node.guide) + ((@segments[at + 1].start - 1) >> shift) + 1
    @guides.grow_to(end, u16(at))
  }

  node
}

// Part of the way from a number to its hand. The late cards are at their places, and not their
// ranks.
data Descent {
  rest: u64,
  node: Node,
  first: Cards = 0,
  second: Cards = 0,
  third: Cards = 0,
  fourth: Cards = 0,
}

// The number has to be below the count, and the hand to have an item for each round.
pub inline fn Segments.write_hand(self, number: Size, edit hand: [Cards]) {
  var descent = Descent { rest: u64(number), node: @first }
  if @levels == 3 {
    // Nearly every deck has four suits, and without a loop there are enough registers.
    @descend(edit descent)
    @descend(edit descent)
    @descend(edit descent)
  } else {
    for _ in 0..@levels { @descend(edit descent) }
  }

  descent.add_early(@pairs[Int(descent.node.guide) + Int(descent.rest)], @last_first_bit)
  hand[0] = descent.first
  if hand.size > 1 { hand[1] = descent.second }
  free = ~(descent.first | descent.second)
  if hand.size > 2 { hand[2] = @places_to_ranks(descent.third, free) }
  if hand.size > 3 { hand[3] = @places_to_ranks(descent.fourth, free) }
}

// Finds the next suit's cards.
inline fn Segments.descend(self, edit descent: Descent) {
  var at = Int(@guides[Int(descent.node.guide) + Int(descent.rest >> descent.node.shift)])
  if u64(@segments[at + 1].start) <= descent.rest {
    // The guide is nearly always right, and this `if` keeps the loop's setup off that path.
    at += 1
    while u64(@segments[at + 1].start) <= descent.rest { at += 1 }
  }

  segment = @segments[at]
  rest = descent.rest - u64(segment.start)
  index = Int((rest + 1).mul_high(segment.reciprocal))
  descent.add_early(@pairs[Int(segment.early) + index], segment.first_bit)
  descent.third |= u64(segment.late.first) << segment.first_bit
  descent.fourth |= u64(segment.late.second) << segment.first_bit
  descent.rest = rest - u64(index * Int(segment.ways))
  descent.node = Node { guide: segment.guide, shift: segment.shift }
}

inline fn Descent.add_early(edit self, early: Pair, first_bit: FirstBit) {
  @first |= u64(early.first) << first_bit
  @second |= u64(early.second) << first_bit
}

inline fn Segments.places_to_ranks(self, places: Cards, free: Cards) -> Cards {
  var cards: Cards = 0, left = places
  while left != 0 {
    card = @cards[left.trailing_zeros()]
    left &= left - 1
    ranks = ranks_by_place[Int((free >> card.first_bit) & ((1 << short_ranks) - 1))]
    cards |= u64(1) << (Int(card.first_bit) + Int((ranks >> card.place_shift) & 15))
  }

  cards
}

// Hands with consecutive numbers, which differ only in one suit's early cards.
pub data Run {
  // The cards that they share.
  common: [Cards; 4],
  earlies: [Pair],
  first_bit: FirstBit,
}

// Visits every hand in order, a run at a time, given how many there are and how many cards each
// has.
pub inline fn Segments.each_run<E>(self, count: Size, hand_size: Int, visit: fn(Run) fails E)
    fails E {
  @walk(Stem { cards: [0; 4], cards_left: hand_size, levels_left: @levels }, @first, count, visit)
}

// What the suits before a node hold.
data Stem { cards: [Cards; 4], cards_left: Int, levels_left: Int where 0 <= it <= max_suits }

// Visits a node's first `count` hands.
simd fn Segments.walk<E>(self, stem: Stem, node: Node, count: Size, visit: fn(Run) fails E)
    fails E {
  decreases stem.levels_left

  if stem.levels_left == 0 { return visit(@last_run(stem.cards, node, count)) }

  var at = Int(@guides[node.guide]), done = 0
  while done < count {
    segment = @segments[at]
    at += 1
    size = min(@segments[at].start, count) - done
    done += size
    earlies = @pairs[segment.early..]
    cards_left = stem.cards_left - earlies[0].size() - segment.late.size()
    if cards_left == 0 and segment.late.size() == 0 {
      visit(Run { common: stem.cards, earlies: earlies[..size], first_bit: segment.first_bit })
      continue
    }

    next = Node { guide: segment.guide, shift: segment.shift }
    ways = if segment.ways == 0 { size } else { Int(segment.ways) }
    for early in earlies[..size / ways] {
      cards = @joined(stem.cards, early, segment)
      if stem.levels_left == 1 {
        visit(@last_run(cards, next, ways))
      } else {
        @walk(Stem { cards, cards_left, levels_left: stem.levels_left - 1 }, next, ways, visit)
      }
    }
  }
}

inline fn Segments.joined(self, cards: [Cards; 4], early: Pair, segment: Segment) -> [Cards; 4] {
  first = cards[0] | (u64(early.first) << segment.first_bit)
  second = cards[1] | (u64(early.second) << segment.first_bit)
  free = ~(first | second)
  third = cards[2] | @places_to_ranks(u64(segment.late.first) << segment.first_bit, free)
  fourth = cards[3] | @places_to_ranks(u64(segment.late.second) << segment.first_bit, free)
  [first, second, third, fourth]
}

inline fn Segments.last_run(self, common: [Cards; 4], node: Node, count: Size) -> Run {
  Run { common, earlies: @pairs[node.guide..][..count], first_bit: @last_first_bit }
}

// For each set of ranks, its ranks from the lowest up, in four bits each.
const ranks_by_place = list_ranks()

fn list_ranks() -> [u64; 1 << short_ranks] {
  var lists = [u64(0); 1 << short_ranks]
  for set in 1..lists.size {
    lists[set] = (lists[set & (set - 1)] << 4) | u64(set.trailing_zeros())
  }

  lists
}
