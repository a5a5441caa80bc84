test "choose agrees with Pascal's triangle, or says that there are too many" {
  var row: List<Int> = [1]
  for n in 0..=64 {
    for k in 0..=n { expect choose(n, k) == min(row[k], too_many) }
    expect choose(n, n + 1) == 0
    above = row
    row = List.filled_by(n + 2, k => (above.get(k - 1) else 0) + (above.get(k) else 0))
  }
}

test choose_with_repeats {
  13, 2       => 91
  0, 0        => 1
  0, 3        => 0
  1, 8        => 1
  too_many, 1 => too_many
  too_many, 8 => too_many
}

test "too many of something that's impossible is none at all" {
  expect times(too_many, 0) == 0
  expect times(too_many, too_many) == too_many and plus(too_many, 1) == too_many
  expect times(1 << 24, 1 << 24) == max_count
}
