part of segments

// The tables are right if each number's path leads through them, as in proofs/offsets.stet.

pub spec fn Segments.is_right(self) -> Bool {
  opaque

  @has_suits() and every number in 0..@game.count() { @leads(@first, number, 0) }
}

spec fn Segments.has_suits(self) -> Bool {
  deck = @game.deck
  @game.count() <= max_count
    and @game.shapes.rounds.size <= 4
    and @game.size() - 1 <= @levels <= @game.size()
    and @last_first_bit == deck.start(deck.suit_at(@game.size() - 1))
    and are_places(deck, @cards)
}

spec fn is_place(deck: Deck, card: Int, place: Place) -> Bool {
  start = deck.start(deck.suit_of(card))
  place.first_bit == start and place.place_shift == 4 * (card - start)
}

spec fn are_places(deck: Deck, cards: [Place; max_cards]) -> Bool {
  opaque

  (every suit in 0..deck.suits.size { deck.ranks(suit) <= short_ranks })
    and every card in 0..min(deck.start(deck.suits.size), max_cards) {
      is_place(deck, card, cards[card])
    }
}

spec fn Segments.leads(self, node: Node, number: Int, at: Int) -> Bool {
  opaque

  decreases max(@levels - at, 0)

  rest = rest_for(@game, number, at)
  if at >= @levels {
    return is_last_pair(@game, number, at, @pairs, node.guide + rest)
  }

  first = @guides.get(node.guide) else return false
  found = @segment_for(node, rest)
  guess = @guides.get(node.guide + shifted(rest, node.shift)) else return false
  first <= guess <= found
    and is_found(@segments, first, found, rest)
    and is_segment_for(@game, number, at, @segments[found], @pairs)
    and @leads(next_of(@segments[found]), number, at + 1)
}

spec fn next_of(segment: Segment) -> Node { Node { guide: segment.guide, shift: segment.shift } }

// Whether a search from `first` stops at this segment.
spec fn is_found(segments: [Segment], first: Int, found: Int, rest: Int) -> Bool {
  0 <= first <= found < segments.size - 1
    and rest < segments[found + 1].start
    and every at in first..found + 1 { segments[at].start <= rest }
}

spec fn Segments.segment_for(self, node: Node, rest: Int) -> Int {
  opaque

  first = @guides.get(node.guide) else return -1
  search(@segments, first, rest)
}

spec fn search(segments: [Segment], from: Int, rest: Int) -> Int {
  decreases max(segments.size - from, 0)

  next = segments.get(from + 1) else return -1
  if rest < next.start { from } else { search(segments, from + 1, rest) }
}

proof fn search_finds(tables: Segments, node: Node, found: Int, rest: Int) {
  require node.guide < tables.guides.size,
    is_found(tables.segments, tables.guides[node.guide], found, rest)

  claim tables.segment_for(node, rest) == found
}

// After the last level there's a suit with no late cards, or else no suit.
spec fn is_last_pair(game: Game, number: Int, at: Int, pairs: [Pair], found: Int) -> Bool {
  opaque

  pair = pairs.get(found) else return false
  if at >= game.size() { return pair.first == 0 and pair.second == 0 }
  held = held_at(game, number, at)
  pair.first == held.set(0) and pair.second == held.set(1) and held.set(2) == 0 and held.set(3) == 0
}

// What multiplying by a reciprocal gives.
spec fn quotient(rest: Int, reciprocal: u64) -> Int { (rest + 1) * reciprocal / (1 << 64) }

spec fn is_segment_for(game: Game, number: Int, at: Int, segment: Segment, pairs: [Pair]) -> Bool {
  opaque

  (held, later) = (held_at(game, number, at), rest_for(game, number, at + 1))
  rest = rest_for(game, number, at) - segment.start
  index = quotient(rest, segment.reciprocal)
  pair = pairs.get(segment.early + index) else return false
  first = pairs.get(segment.early) else return false
  0 <= index < max_entries
    and first.size() + segment.late.size()
      == cards_in_rounds(game.shapes, shape_for(game, number, at))
    and 0 <= later <= rest <= max_count
    and rest == index * segment.ways + later
    and (if segment.ways == 0 { index == 0 } else { later < segment.ways })
    and segment.first_bit == game.deck.start(game.deck.suit_at(at))
    and pair.first == held.set(0)
    and pair.second == held.set(1)
    and is_late(held, 2, u64(segment.late.first))
    and is_late(held, 3, u64(segment.late.second))
}

proof fn multiplying_divides(ways: Int, reciprocal: u64, index: Int, later: Int, holdings: Int) {
  require 0 <= index < holdings, 0 <= later < ways
  require ways * holdings * ways < 1 << 64, reciprocal == ((1 << 64) - 1) / ways

  claim quotient(index * ways + later, reciprocal) == index

  (whole, product) = (ways * reciprocal, (index * ways + later + 1) * reciprocal)
  prove (1 << 64) - ways <= whole < 1 << 64
  prove index * ways <= reciprocal
}

spec fn Cutting.is_even(self) -> Bool {
  ways = @option.ways[0]
  @step >= 1
    and if @blank.ways == 0 {
      @step == 1 and @blank.reciprocal == 0
    } else {
      @step == @lists.early_count
        and @option.is_line()
        and @blank.ways == ways
        and ways * @step * ways < 1 << 64
        and @blank.reciprocal == ((1 << 64) - 1) / ways
    }
}

spec fn Cutting.gives(self, piece: Int, segment: Segment, pairs: [Pair]) -> Bool {
  opaque

  (index, count) = (piece * @step, @lists.early_count)
  count != 0
    and segment
      == Segment { ..@blank, start: segment.start, early: segment.early, late: segment.late }
    and segment.start == @option.start(index)
    and segment.early == @lists.early_start + index % count
    and pairs.get(@lists.late_start + index / count) == segment.late
}

// Whether the segments from `from` on are an option's.
spec fn Cutting.is_done(self, segments: [Segment], from: Int, pairs: [Pair]) -> Bool {
  @is_even()
    and from >= 0
    and segments.size == from + @option.holdings / @step
    and every at in from..segments.size { @gives(at - from, segments[at], pairs) }
}

// What a number needs of the tables that a node is made from.
spec fn can_cut(listed: Holdings, number: Int, at: Int, cutting: Cutting) -> Bool {
  game = listed.game
  listed.is_right()
    and is_number(game, number)
    and 0 <= at < game.size()
    and is_in_place(game, number, at, cutting.option)
    and cutting.is_even()
    and listed.lists.get(game.category(game.deck.group_at(at), cutting.option.shape))
      == cutting.lists
    and cutting.blank.first_bit == game.deck.start(game.deck.suit_at(at))
}

proof fn piece_is_in_place(
  listed: Holdings,
  number: Int,
  at: Int,
  cutting: Cutting,
  piece: Int,
  segment: Segment,
) {
  spec (game, option) = (listed.game, cutting.option)

  require can_cut(listed, number, at, cutting), 0 <= piece < option.holdings / cutting.step
  require cutting.gives(piece, segment, listed.pairs)

  spec (shape, own) = (shape_for(game, number, at), index_for(game, number, at) / cutting.step)
  claim (segment.start <= rest_for(game, number, at))
    == (option.shape < shape or (option.shape == shape and piece <= own))
  claim next_of(segment) == next_of(cutting.blank)

  (index, first) = (index_for(game, number, at), piece * cutting.step)
  numbers.share_of_number(game, number, at)
  census.starts_grow(option, first, option.holdings)
  if option.shape == shape {
    if first <= index {
      census.starts_grow(option, first, index)
    } else {
      census.starts_grow(option, index + 1, first)
    }
  }
}

proof fn own_piece_is_cut(listed: Holdings, number: Int, at: Int, cutting: Cutting) {
  spec (game, option) = (listed.game, cutting.option)

  require can_cut(listed, number, at, cutting), option.shape == shape_for(game, number, at)

  claim 0 <= index_for(game, number, at) / cutting.step < option.holdings / cutting.step

  holdings.lists_of_number(listed, number, at)
}

proof fn own_piece_has_cards(
  listed: Holdings,
  number: Int,
  at: Int,
  cutting: Cutting,
  segment: Segment,
) {
  spec (game, option) = (listed.game, cutting.option)

  require can_cut(listed, number, at, cutting), option.shape == shape_for(game, number, at)
  require cutting.gives(index_for(game, number, at) / cutting.step, segment, listed.pairs)

  claim is_segment_for(game, number, at, segment, listed.pairs)

  (index, later) = (index_for(game, number, at), rest_for(game, number, at + 1))
  (piece, count) = (index / cutting.step, cutting.lists.early_count)
  holdings.lists_of_number(listed, number, at)
  numbers.step_of_number(game, number, at)
  prove 0 <= piece * cutting.step <= index
  holdings.size_of_holding(listed, game.deck.group_at(at), option.shape, piece * cutting.step)
  if segment.ways == 0 {} else {
    index_splits(piece, 0, count)
    prove index == piece * count + index % count and piece * count >= 0
    prove option.start(index) == option.offset + index * segment.ways
      and option.start(index + 1) == option.offset + (index + 1) * segment.ways
      and segment.start == option.offset + piece * count * segment.ways

    multiplying_divides(segment.ways, segment.reciprocal, index % count, later, count)
  }
}

// Whether a number is past all of a node's segments so far, or else has its own among them.
spec fn is_placed(
  game: Game,
  number: Int,
  at: Int,
  segments: [Segment],
  pairs: [Pair],
  next: Node,
  is_past: Bool,
) -> Bool {
  opaque

  rest = rest_for(game, number, at)
  if is_past {
    return every segment in segments { segment.start <= rest }
  }

  any own in 0..segments.size { is_own(game, number, at, segments, pairs, next, own) }
}

spec fn is_own(
  game: Game,
  number: Int,
  at: Int,
  segments: [Segment],
  pairs: [Pair],
  next: Node,
  own: Int,
) -> Bool {
  0 <= own < segments.size
    and is_segment_for(game, number, at, segments[own], pairs)
    and next_of(segments[own]) == next
    and every i, segment in segments { (segment.start <= rest_for(game, number, at)) == (i <= own) }
}

proof fn placing_number(
  listed: Holdings,
  number: Int,
  at: Int,
  cutting: Cutting,
  before: [Segment],
  after: [Segment],
  next: Node,
) {
  spec (game, pairs) = (listed.game, listed.pairs)
  spec (shape, cut) = (shape_for(game, number, at), cutting.option.shape)

  require can_cut(listed, number, at, cutting), starts_with(after, before)
  require cutting.is_done(after, before.size, pairs), shape != cut or next_of(cutting.blank) == next
  require is_placed(game, number, at, before, pairs, next, shape >= cut)

  claim is_placed(game, number, at, after, pairs, next, shape > cut)

  (rest, own) =
    (rest_for(game, number, at), before.size + index_for(game, number, at) / cutting.step)
  prove every i in before.size..after.size {
    (after[i].start <= rest) == (cut < shape or (cut == shape and i <= own))
      and next_of(after[i]) == next_of(cutting.blank)
  } by {
    piece_is_in_place(listed, number, at, cutting, i - before.size, after[i])
  }

  if shape == cut {
    own_piece_is_cut(listed, number, at, cutting)
    own_piece_has_cards(listed, number, at, cutting, after[own])
  } else if shape < cut {}
}

// The node that's being made.
spec data Site {
  listed: Holdings,
  at: Int,
  left: Int,
  options: List<ShapeOption>,
  next_nodes: List<Node>,
}

spec fn Site.is_sound(self) -> Bool {
  game = @listed.game
  @listed.is_right()
    and game.count() <= max_count
    and 0 <= @at < game.size()
    and 0 <= @left < @next_nodes.size
    and is_rising(@options)
    and every number in 0..game.count() {
      left_for(game, number, @at) != @left or has_option(game, number, @at, @options)
    }
}

spec fn Site.next_for(self, number: Int) -> Node {
  @next_nodes.get(left_for(@listed.game, number, @at + 1)) else Node {}
}

// Whether the segments of this many options have been made.
spec fn Site.has_cut(self, segments: [Segment], done: Int) -> Bool {
  opaque

  game = @listed.game
  every number in 0..game.count() {
    is_past = option_for(game, number, @at, @options) >= done
    left_for(game, number, @at) != @left
      or is_placed(game, number, @at, segments, @listed.pairs, @next_for(number), is_past)
  }
}

proof fn Site.starts(self, segments: [Segment]) {
  require @is_sound(), segments.size == 0

  claim @has_cut(segments, 0)
}

proof fn Site.cuts(self, done: Int, cutting: Cutting, before: [Segment], after: [Segment]) {
  spec (game, shape) = (@listed.game, cutting.option.shape)

  require @is_sound(), @has_cut(before, done), @options.get(done) == cutting.option
  require starts_with(after, before), cutting.is_done(after, before.size, @listed.pairs)
  require @listed.lists.get(game.category(game.deck.group_at(@at), shape)) == cutting.lists
  require cutting.blank.first_bit == game.deck.start(game.deck.suit_at(@at))
  require @next_nodes.get(@left - shape) == next_of(cutting.blank)

  claim @has_cut(after, done + 1)

  prove every number in 0..game.count() {
    is_past = option_for(game, number, @at, @options) >= done + 1
    left_for(game, number, @at) != @left
      or is_placed(game, number, @at, after, @listed.pairs, @next_for(number), is_past)
  } by {
    if left_for(game, number, @at) == @left {
      placing_number(@listed, number, @at, cutting, before, after, @next_for(number))
    }
  }
}

// Building only adds to the tables.
spec fn Segments.extends(self, other: Segments) -> Bool {
  @keeps(other) and starts_with(@segments, other.segments) and starts_with(@guides, other.guides)
}

spec fn Segments.keeps(self, other: Segments) -> Bool {
  @game == other.game
    and @levels == other.levels
    and @last_first_bit == other.last_first_bit
    and @pairs == other.pairs
    and @cards == other.cards
}

// Whether each entry of a guide is at or before any segment that has one of its numbers.
spec fn Segments.has_guide(self, node: Node, first: Int, end: Int) -> Bool {
  0 <= first <= end < @segments.size
    and (every entry in Int(node.guide)..@guides.size {
      first <= @guides[node.guide] <= @guides[entry]
    })
    and every at in first..end {
      last = node.guide + shifted(@segments[at + 1].start - 1, node.shift)
      last < @guides.size and every entry in Int(node.guide)..last + 1 { @guides[entry] <= at }
    }
}

proof fn still_leads(before: Segments, after: Segments, node: Node, number: Int, at: Int) {
  require after.extends(before), before.leads(node, number, at)

  decreases max(before.levels - at, 0)
  claim after.leads(node, number, at)

  if at < before.levels {
    found = before.segment_for(node, rest_for(before.game, number, at))
    search_finds(after, node, found, rest_for(before.game, number, at))
    still_leads(before, after, next_of(before.segments[found]), number, at + 1)
  }
}

// Whether a position's nodes lead each number on, if the shape that it has left is below `end`.
spec fn Segments.are_nodes(self, nodes: [Node], at: Int, end: Int) -> Bool {
  opaque

  every number in 0..@game.count() {
    left = left_for(@game, number, at)
    not (0 <= left < min(end, nodes.size)) or @leads(nodes[left], number, at)
  }
}

proof fn still_are_nodes(before: Segments, after: Segments, nodes: [Node], at: Int, end: Int) {
  require after.extends(before), before.are_nodes(nodes, at, end)

  claim after.are_nodes(nodes, at, end)

  prove every number in 0..before.game.count() {
    left = left_for(before.game, number, at)
    not (0 <= left < min(end, nodes.size)) or after.leads(nodes[left], number, at)
  } by {
    left = left_for(before.game, number, at)
    if 0 <= left < min(end, nodes.size) { still_leads(before, after, nodes[left], number, at) }
  }
}

spec fn Segments.is_node(self, node: Node, at: Int, left: Int) -> Bool {
  every number in 0..@game.count() {
    left_for(@game, number, at) != left or @leads(node, number, at)
  }
}

spec fn Segments.can_add(self, level: Level, next_nodes: [Node]) -> Bool {
  (listed, at) = (level.listed, level.at)
  first_category = @game.category(@game.deck.group_at(at), 0)
  listed.is_right()
    and listed.game == @game
    and listed.pairs == @pairs
    and @game.count() <= max_count
    and 0 <= at < min(@levels, @game.size())
    and 0 <= first_category <= listed.lists.size
    and level.lists == listed.lists[first_category..]
    and level.first_bit == @game.deck.start(@game.deck.suit_at(at))
    and next_nodes.size == @game.shapes.count
    and @are_nodes(next_nodes, at + 1, next_nodes.size)
}

proof fn node_leads(tables: Segments, site: Site, node: Node, first: Int, number: Int) {
  spec (game, at, end) = (tables.game, site.at, tables.segments.size - 1)

  require site.is_sound(),
    site.listed.game == game,
    site.listed.pairs == tables.pairs,
    at < tables.levels
  require tables.has_guide(node, first, end),
    site.has_cut(tables.segments[first..end], site.options.size)
  require site.options.last() is some(last)
    and tables.segments[end].start == last.offset + last_size(last)
  require tables.are_nodes(site.next_nodes, at + 1, site.next_nodes.size)
  require 0 <= number < game.count(), left_for(game, number, at) == site.left

  claim tables.leads(node, number, at)

  (segments, rest, next) =
    (tables.segments[first..end], rest_for(game, number, at), site.next_for(number))
  numbers.step_of_number(game, number, at)
  prove rest < tables.segments[end].start by {
    option = site.options[site.options.size - 1]
    unfold is_in_place(game, number, at, option)
  }

  unfold is_placed(game, number, at, segments, tables.pairs, next, false)
  own = range_list(0, segments.size)
      .find_where(i => is_own(game, number, at, segments, tables.pairs, next, i))
    else -1
  prove is_own(game, number, at, segments, tables.pairs, next, own)
  prove every i in first..end { (tables.segments[i].start <= rest) == (i <= first + own) } by {
    prove tables.segments[i] == segments[i - first]
  }

  guides.entry_is_in_range(rest, tables.segments[first + own + 1].start - 1, node.shift)
  prove node.guide + shifted(rest, node.shift) < tables.guides.size
  search_finds(tables, node, first + own, rest)
  unfold tables.are_nodes(site.next_nodes, at + 1, site.next_nodes.size)
  prove tables.leads(next, number, at + 1)
  unfold tables.leads(node, number, at)
}

spec fn last_size(option: ShapeOption) -> Int {
  as_count(polynomial(option.ways, option.holdings, max_suits))
}

proof fn adding_node(
  tables: Segments,
  at: Int,
  rows: [List<ShapeOption>],
  left: Int,
  before: [Node],
  after: [Node],
) {
  spec game = tables.game

  require has_options(game, at, rows),
    0 <= left < rows.size,
    before.size == rows.size,
    after.size == rows.size
  require tables.are_nodes(before, at, left),
    every other in 0..left { after[other] == before[other] }
  require rows[left].is_empty() or tables.is_node(after[left], at, left)

  claim tables.are_nodes(after, at, left + 1)
}

spec fn has_no_late_cards(table: Shapes, rows: [List<ShapeOption>]) -> Bool {
  every row in rows {
    every option in row {
      not (table.last_digit(option.shape) is some(round) and round >= 2)
    }
  }
}

// The nodes after the last level are where each shape's early holdings are listed.
proof fn last_nodes_lead(
  tables: Segments,
  listed: Holdings,
  rows: [List<ShapeOption>],
  nodes: [Node],
) {
  spec (game, at) = (tables.game, tables.levels)
  spec last = game.size() - 1

  require listed.is_right(),
    listed.game == game,
    listed.pairs == tables.pairs,
    game.count() <= max_count
  require has_options(game, last, rows),
    at == last + 1 or (at == last and has_no_late_cards(game.shapes, rows))
  require every left, node in nodes {
    listed.lists.get(game.category(game.deck.group_at(last), left)) is some(lists)
      and node.guide == lists.early_start
  }

  claim tables.are_nodes(nodes, at, nodes.size)

  prove every number in 0..game.count() {
    left = left_for(game, number, at)
    not (0 <= left < nodes.size) or tables.leads(nodes[left], number, at)
  } by {
    (left, rest) = (left_for(game, number, at), rest_for(game, number, at))
    if 0 <= left < nodes.size {
      numbers.ends_of_number(game, number)
      if at == last {
        census.finding_option(game, number, at, rows)
        holdings.early_list_of_number(listed, number, at)
      } else {
        holdings.list_of_nothing(listed, game.deck.group_at(last))
      }
    }
  }
}

proof fn first_node_leads(before: Segments, after: Segments, nodes: [Node]) {
  spec game = before.game

  require before.has_suits(),
    nodes.size == game.shapes.count,
    before.are_nodes(nodes, 0, nodes.size)
  require after.extends(before), after.first == nodes[nodes.size - 1]

  claim after.is_right()

  still_are_nodes(before, after, nodes, 0, nodes.size)
}
