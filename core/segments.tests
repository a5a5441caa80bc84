// A rounding error would show first on either side of a step from one holding to the next.
test "multiplying divides exactly, all through each of bridge's segments" {
  set_time_limit(120s)
  deck = Deck.standard(trump: 3)
  shapes = try Shapes.of([13])
  census = Census(deck, shapes).reached(shapes)
  segments = (try Segments.of(deck, shapes, census, try Holdings.of(deck, shapes))).segments
  for at, segment in segments {
    if segment.ways == 0 { continue }
    ways = u64(segment.ways)
    for index in 0..(segments[at + 1].start - segment.start) / Int(ways) {
      first = u64(index) * ways
      expect (first + 1).mul_high(segment.reciprocal) == u64(index)
      expect (first + ways).mul_high(segment.reciprocal) == u64(index)
    }
  }
}
