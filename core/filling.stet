// Makes the bytes of either kind of table, which are a slot for each number and then a label.

import ./decks { Cards }
import ./numberings { Numbering }
import ./packing { Width, holds_values, is_slot_value, packed_size }

// Each slot holds 0.
pub fn blank_bytes(count: Size, width: Width, label: [u8]) -> List<u8> {
  claim is_labeled(result, count, width, label)
  claim every number in 0..count { is_slot_value(0, result, number, width) }

  slots_size = packed_size(count, width)
  var bytes = List.filled(slots_size + label.size, u8(0))
  bytes[slots_size..].copy_from(label)
  bytes
}

// Each slot holds the value for its number's hand. They're asked for in order.
pub inline fn filled_bytes<E>(
  numbering: Numbering,
  width: Width,
  label: [u8],
  value_for: fn([Cards]) -> u32 fails E,
) -> List<u8> fails E {
  claim if succeeds { is_labeled(result, numbering.count, width, label) }

  var filler = Filler(packed_size(numbering.count, width) + label.size, width)
  numbering.each_hand((_, hand) => filler.add(value_for(hand)))
  if filler.count() != numbering.count { panic("each number is visited once") }
  filler.finish(label)
}

// Whether these bytes are this many slots, and then the label.
spec fn is_labeled(bytes: [u8], count: Int, width: Width, label: [u8]) -> Bool {
  slots_size = (count * width + 7) / 8
  0 <= slots_size <= bytes.size and bytes[slots_size..] == label
}

// This many slots end at the end of a byte, whatever their width.
const block_size = 2_048

// Fills slots in order, a block at a time.
type Filler {
  width: Width,
  added: ProofOnly<List<u32>> = proof_only([]),
  bytes: List<u8>,
  // How many values are in `bytes`, and how many more are in `block`.
  packed: Size = 0,
  waiting: Int where 0 <= it < block_size = 0,
  block: [u32; block_size] = [0; block_size],
}
  claim @added.size == @packed + @waiting and @packed % block_size == 0
  claim holds_values(@bytes, @width, @added[..@packed])
  claim @block[..@waiting] == @added[@packed..]

// `size` is the table's number of bytes, including those after its slots.
fn Filler.new(size: Size, width: Width) -> Filler {
  claim result.width == width and result.added == []

  Filler { width, bytes: List.filled(size, u8(0)) }
}

fn Filler.count(self) -> Size {
  claim result == @added.size

  @packed + @waiting
}

inline fn Filler.add(edit self, value: u32) {
  claim @width == old @width and @added == old @added + [value]

  @block[@waiting] = value
  if @waiting == block_size - 1 {
    append(edit @bytes, @width, @packed, proof_only(@added[..@packed]), @block)
    (@packed, @waiting) = (@packed + block_size, 0)
  } else {
    @waiting += 1
  }

  @added = proof_only(@added + [value])
}

// Returns the slots, followed by the label.
fn Filler.finish(take self, label: [u8]) -> List<u8> {
  claim holds_values(result, @width, @added)
  claim result.size == (@added.size * @width + 7) / 8 + label.size
  claim result[result.size - label.size..] == label

  (width, count) = (@width, @count())
  spec added = @added
  left = @waiting
  var bytes = take @bytes
  append(edit bytes, width, count - left, proof_only(added[..count - left]), @block[..left])

  bytes[packed_size(count, width)..].copy_from(label)
  bytes
}

// Packs values after `count` earlier ones.
fn append(
  edit bytes: [u8],
  width: Width,
  count: Size,
  earlier: ProofOnly<List<u32>>,
  values: [u32],
) {
  proved require count == earlier.size and count % block_size == 0
  proved require holds_values(bytes, width, earlier)

  claim holds_values(bytes, width, earlier + values)

  start = count / 8 * width
  packing.pack(edit bytes[start..], width, values)
  proof packing.earlier_slots_are_kept(old bytes, bytes, start, width, earlier)
}
