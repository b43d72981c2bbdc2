// Packs up to a few thousand codes into 8, 12 or 16 bits each, in a form that vectors can unpack.
import masks

pub type ShortCode = u16

// A block is unpacked all at once, and should then fit in the fastest cache.
pub const most_codes = 4096

// Only a large list gets huge pages, which are far cheaper to fill and to read. So a list that has
// outgrown a few blocks reserves room for many, which takes no memory until it's used.
const few_bytes = 1 << 17
const many_bytes = 1 << 25

type Bits = eight | twelve | sixteen

// A block starts at `offset` in a list of bytes, with each code's low byte and then the high ones.
// With 12 bits, the two halves of the block share those.
pub type Block { offset: Size, pub readonly size: Size, bits: Bits }

// Says whether the block, as it lies in `bytes`, has just these codes.
pub spec fn Block.holds(self, bytes: [u8], codes: [ShortCode]) -> Bool {
  opaque

  codes.size == @size
    and @end() <= bytes.size
    and every at in 0..@size { @code(bytes, at) == codes[at] }
}

spec fn Block.end(self) -> Int {
  @offset + @size + match @bits {
    :eight => 0
    :twelve => (@size + 1) / 2
    :sixteen => @size
  }
}

spec fn Block.code(self, bytes: [u8], at: Int) -> Int {
  require 0 <= at < @size, @end() <= bytes.size

  (high, half) = (@offset + @size, (@size + 1) / 2)
  Int(bytes[@offset + at])
    + 256 * match @bits {
      :eight => 0
      :twelve => if at < half {
        Int(bytes[high + at]) % 16
      } else {
        Int(bytes[high + at - half]) / 16
      }
      :sixteen => Int(bytes[high + at])
    }
}

// So what's unpacked is what was packed.
pub proof fn holds_one_list(block: Block, bytes: [u8], packed: [ShortCode], unpacked: [ShortCode]) {
  require block.holds(bytes, packed), block.holds(bytes, unpacked)
  claim unpacked == packed
}

// Returns room for any block's codes.
pub fn buffer() -> List<ShortCode> { List.filled(most_codes, 0) }

// Appends the codes to `bytes`.
pub simd fn Block.pack(codes: [ShortCode], edit bytes: List<u8>) -> Block {
  claim result.size == codes.size and result.holds(bytes, codes)
  claim (old bytes).is_prefix_of(bytes)

  var all: ShortCode = 0
  for at, code in codes {
    invariant every done in 0..at { codes[done] <= all }

    all |= code
  }

  bits: Bits = if all < 1 << 8 { :eight } else if all < 1 << 12 { :twelve } else { :sixteen }
  block = Block { offset: bytes.size, size: codes.size, bits }
  if few_bytes <= bytes.size < 2 * few_bytes { bytes.reserve(many_bytes - bytes.size) }

  for code in codes { bytes.push(u8.wrap(code)) }
  spec with_low = bytes
  prove every at in 0..codes.size { bytes[block.offset + at] == codes[at] % 256 }
  match bits {
    :eight => {}
    :twelve => {
      half = codes.size.ceil_div(2)
      (front, back) = (codes[..half], codes[half..])
      for at in 0..back.size {
        invariant bytes.size == with_low.size + at and with_low.is_prefix_of(bytes)
        invariant every done in 0..at {
          bytes[with_low.size + done] == codes[done] / 256 + codes[half + done] / 256 * 16
        }

        bytes.push(u8.wrap((front[at] >> 8) | ((back[at] >> 4) & 0xf0)))
      }

      if back.size < half { bytes.push(u8(front[half - 1] >> 8)) }
    }
    :sixteen => for code in codes { bytes.push(u8(code >> 8)) }
  }

  block
}

// Writes the codes at the start of `buffer`.
pub simd fn Block.unpack(self, bytes: [u8], edit buffer: [ShortCode]) {
  claim @size <= buffer.size and @holds(bytes, buffer[..@size])

  edit codes = buffer[..@size]
  low = bytes[@offset..][..codes.size]
  match @bits {
    :eight => for at in 0..codes.size { codes[at] = low[at] }
    :twelve => {
      half = codes.size.ceil_div(2)
      high = bytes[@offset + @size..][..half]
      for at in 0..half { codes[at] = u16(low[at]) | (u16(high[at] & 15) << 8) }
      for at in half..codes.size { codes[at] = u16(low[at]) | (u16(high[at - half] >> 4) << 8) }
    }
    :sixteen => {
      high = bytes[@offset + @size..][..codes.size]
      for at in 0..codes.size { codes[at] = u16(low[at]) | (u16(high[at]) << 8) }
    }
  }
}

// Starts loading the block into the cache.
pub fn Block.prefetch(self, bytes: [u8]) {
  for at in 0..@size + @size / 2 by 64 { bytes.prefetch(@offset + at) }
}

pub simd fn find_last(codes: [ShortCode], wanted: ShortCode) -> Int? {
  claim result == codes.find_last(wanted)

  var end = codes.size
  while end >= 64 {
    row = codes[end - 64..end]
    found = masks.bitmask_x64(lane => row[lane] == wanted)
    if found != 0 { return end - 1 - found.leading_zeros() }
    end -= 64
  }

  codes[..end].find_last(wanted)
}
