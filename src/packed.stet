// A list of counts that gives each item only as many bytes as the largest one needs. A million
// precinct numbers take one or two megabytes here, where a List<Int> would take eight.

// Each item is read and written as part of one 64-bit word, so the last needs bytes to spare.
const spare_bytes = 8

type Width = Int where 1 <= it <= 8

// `items` is the list that `bytes` stands for. Only proofs have it.
pub type Packed {
  bytes: List<u8>,
  width: Width,
  pub readonly size: Size,
  pub readonly items: ProofOnly<List<Size>>,
}
  claim @bytes.size == @size * @width + spare_bytes
  claim @items.size == @size and stores(@bytes, @width, @items)

spec fn stores(bytes: [u8], width: Width, items: [Size]) -> Bool {
  opaque

  every index in 0..items.size { item_at(bytes, width, index * width) == items[index] }
}

spec fn item_at(bytes: [u8], width: Width, at: Int) -> Int {
  if 0 <= at <= bytes.size - 8 { Int(bytes.load_le64(at) & mask(width)) } else { -1 }
}

// Returns `size` zeros, with room to set each of them to anything up to `largest`.
pub fn Packed.zeros(size: Size, largest: Size) -> Packed {
  claim result.size == size and every item in result.items { item == 0 }

  width = width_needed(largest)
  bytes = List.filled(size * width + spare_bytes, u8(0))
  Packed { bytes, width, size, items: proof_only(range_list(0, size).map(_ => Size(0))) }
}

pub inline fn Packed.get(self, index: Int) -> Size {
  require 0 <= index < @size
  claim result == @items[index]

  Int(@bytes.load_le64(index * @width) & mask(@width))
}

pub inline fn Packed.set(edit self, index: Int, item: Size) {
  require 0 <= index < @size, @has_room_for(item)
  claim @items == (old @items).with_item_at(index, item)

  at = index * @width
  match @width {
    // These skip the load below, which would have to wait for a neighbor's store.
    1 => @bytes[at] = u8(item)
    2 => @bytes.store_le16(at, u16(item))
    4 => @bytes.store_le32(at, u32(item))
    else => @bytes.store_le64(at, (@bytes.load_le64(at) & ~mask(@width)) | u64(item))
  }

  @items = proof_only(@items.with_item_at(index, item))
}

// Adds an item of any size, and widens the others if it has to.
pub fn Packed.push(edit self, item: Size) {
  claim @items == old @items + [item]

  if not @has_room_for(item) {
    var wider = Packed.zeros(@size, item)
    for index in 0..@size {
      invariant wider.size == @size and every done in 0..index { wider.items[done] == @items[done] }

      wider.set(index, @get(index))
    }

    self = wider
  }

  spec (before, at) = (@bytes, @size * @width)

  // The item is written over the spare bytes, and new ones are added.
  @bytes.store_le64(@size * @width, u64(item))
  @bytes.put_le64(0)
  @size += 1
  @bytes.truncate(@size * @width + spare_bytes)
  prove item_at(@bytes, @width, at) == item by { cases @width }
  prove every byte in 0..at { @bytes[byte] == before[byte] }
  prove every index in 0..@items.size {
    item_at(@bytes, @width, index * @width) == @items[index]
  } by {
    prove index * @width + @width <= at
    only_its_bytes_matter(before, @bytes, @width, index * @width)
  }

  @items = proof_only(@items + [item])
}

// Returns the index of the first item above `limit`, or else `end`, among those from `start` up to
// `end`. They have to be in order.
pub fn Packed.find_above(self, limit: Size, start: Size, end: Size) -> Size {
  claim start <= result <= max(start, end)
  claim result == start or (result <= @size and @items[result - 1] <= limit)
  claim result >= end or (result < @size and @items[result] > limit)

  var low = start, high = end
  while low < high {
    middle = (low + high) / 2
    if @get(middle) <= limit { low = middle + 1 } else { high = middle }
  }

  low
}

pub inline fn Packed.has_room_for(self, item: Size) -> Bool { u64(item) <= mask(@width) }

fn width_needed(largest: Size) -> Width { max(largest.bit_width().ceil_div(8), 1) }

inline fn mask(width: Width) -> u64 { u64.max_value() >> (64 - 8 * width) }

proof fn only_its_bytes_matter(bytes: [u8], others: [u8], width: Width, at: Int) {
  require 0 <= at <= min(bytes.size, others.size) - 8
  require every byte in at..at + width { bytes[byte] == others[byte] }
  claim item_at(bytes, width, at) == item_at(others, width, at)
}
