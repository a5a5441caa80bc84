// Fills a table's slots in order, a block at a time.

import ./packing { Width, holds_values, packed_size }

// This many slots end at the end of a byte, whatever their width.
const block_size = 2_048

pub type Filler {
  pub readonly width: Width,
  pub readonly added: ProofOnly<List<u32>> = proof_only([]),
  bytes: List<u8>,
  // How many values are in `bytes`, and how many more are in `block`.
  packed: Size = 0,
  waiting: Int where 0 <= it < block_size = 0,
  block: [u32; block_size] = [0; block_size],
}
  claim @added.size == @packed + @waiting and @packed % block_size == 0
  claim holds_values(@bytes, @width, @added[..@packed])
  claim @block[..@waiting] == @added[@packed..]

// `size` is the table's number of bytes, including those after its slots.
pub fn Filler.new(size: Size, width: Width) -> Filler {
  claim result.width == width and result.added == []

  Filler { width, bytes: List.filled(size, u8(0)) }
}

pub fn Filler.count(self) -> Size {
  claim result == @added.size

  @packed + @waiting
}

pub inline fn Filler.add(edit self, value: u32) {
  claim @width == old @width and @added == old @added + [value]

  @block[@waiting] = value
  if @waiting == block_size - 1 {
    append(edit @bytes, @width, @packed, proof_only(@added[..@packed]), @block)
    (@packed, @waiting) = (@packed + block_size, 0)
  } else {
    @waiting += 1
  }

  @added = proof_only(@added + [value])
}

// Returns the slots, followed by the label.
pub fn Filler.finish(take self, label: [u8]) -> List<u8> {
  claim holds_values(result, @width, @added)
  claim result.size == (@added.size * @width + 7) / 8 + label.size
  claim result[result.size - label.size..] == label

  (width, count) = (@width, @count())
  spec added = @added
  left = @waiting
  var bytes = take @bytes
  append(edit bytes, width, count - left, proof_only(added[..count - left]), @block[..left])

  bytes[packed_size(count, width)..].copy_from(label)
  bytes
}

// Packs values after `count` earlier ones.
fn append(
  edit bytes: [u8],
  width: Width,
  count: Size,
  earlier: ProofOnly<List<u32>>,
  values: [u32],
) {
  proved require count == earlier.size and count % block_size == 0
  proved require holds_values(bytes, width, earlier)

  claim holds_values(bytes, width, earlier + values)

  start = count / 8 * width
  packing.pack(edit bytes[start..], width, values)
  proof packing.earlier_slots_are_kept(old bytes, bytes, start, width, earlier)
}
