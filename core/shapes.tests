test "a shape has a digit for each round" {
  shapes = try Shapes.of([2, 0, 3, 1])
  expect shapes.count == 24
  expect shapes.rounds.map(round => round.cards_in(shapes.whole())) == [2, 0, 3, 1]

  // One card from the first round, and two from the third.
  shape = 1 + 2 * 3
  expect shapes.rounds.map(round => round.cards_in(shape)) == [1, 0, 2, 0]
  expect shapes.last_round(shape) == 2 and shapes.last_round(0) is none
  expect shapes.holdings(shape, 13) == 13 * 66
  expect shapes.holdings(shape, 2) == 0
}

test "a card from one round can't make up for a card from another" {
  shapes = try Shapes.of([2, 3])
  expect shapes.without(7, 4) == 3
  expect shapes.without(3, 1) is none
}

test "the number of shapes is limited" {
  expect Shapes.of([1; 10])?.count == max_shapes
  expect Shapes.of([1; 11]) is none
  expect Shapes.of([1 << 56, 1 << 56]) is none
  expect Shapes.of([])?.count == 1
}
