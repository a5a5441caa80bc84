import random
import ../plain

test "the order, worked by hand" {
  pool: Cards = 0b1_0110
  expect List.filled_by(8, index => set_at(pool, 0, index))
    == [0, 0b1_0000, 0b100, 0b10, 0b1_0100, 0b1_0010, 0b110, 0b1_0110]
  expect set_at(pool, 2, 0) == 0b1_0100
}

test "each set of a small pool has its own index, with no gaps" {
  pool: Cards = each(0, 1, 1 << 63, 0b1111_1111, 0x8000_0104_0020_0891)
  pool_size = pool.count_ones()
  for least in 0..=pool_size {
    var indexes = List<Int>()
    for size in least..=pool_size {
      for hand in plain.all_hands(pool, [size]) {
        index = index_of_set(pool, least, hand[0])
        expect set_at(pool, least, index) == hand[0]
        indexes.push(index)
      }

      expect count_sets(pool_size, least, size + 1) == indexes.size
      expect indexes.sorted() == List.filled_by(indexes.size, index => index)
    }
  }
}

test "the sets of large pools go to an index and back" (seed: Int) {
  (pool, least, most): (Cards, Int, Int) = each(
    (0xffff_ffff_0000_0000, 0, 32),
    (u64.max_value(), 0, 7),
    (u64.max_value(), 57, 64),
    (0x7_ffff_ffff, 16, 16),
  )

  count = count_sets(pool.count_ones(), least, most + 1)
  var rng = random.new(seed)
  for index in [0, rng.below(count), count - 1] {
    set = set_at(pool, least, index)
    expect set & ~pool == 0 and least <= set.count_ones() <= most
    expect index_of_set(pool, least, set) == index
  }
}
