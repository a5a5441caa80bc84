// Tables of advice, with a slot for each number of a numbering.

import ./numberings { Numbering }
import ./packing { Width, packed_size }

// A table to fill. Each slot starts as 0.
pub type AdviceTable {
  // The number of slots.
  pub readonly count: Size,
  pub readonly width: Width,
  bytes: List<u8>,
}

// Makes a table with `width` bits of advice for each hand.
pub fn AdviceTable.new(numbering: Numbering, width: Width) -> AdviceTable {
  bytes = List.filled(packed_size(numbering.count, width) + 7, u8(0))
  AdviceTable { count: numbering.count, width, bytes }
}

pub fn AdviceTable.get(self, number: Size) -> u32 {
  require number < @count

  packing.load(@bytes, number, @width)
}

// The advice has to fit in the table's width.
pub fn AdviceTable.set(edit self, number: Size, advice: u32) {
  require number < @count, u64(advice) >> @width == 0

  packing.store(edit @bytes, number, @width, advice)
}
