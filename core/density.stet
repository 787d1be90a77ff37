// What a message's entries cost in bits. The next message is usually much the same, so this says
// how many to look for. It only affects the speed, and never what's chosen.

import ./scale { Width }

pub data Density { entries: Size, section_bits: Size, width: Width } where entries > 0

pub const typical = Density { entries: 1, section_bits: 6, width: 3 }

// Returns about how many bits `count` entries would take, with codes of this width.
pub fn Density.bits_for(self, count: Size, width: Width) -> F64 {
  // A gap that's twice as long takes a bit more. This is log2(entries / count) if they're close,
  // and if they aren't, the last message says little.
  longer_gaps = (2.885 * F64(@entries - count) / F64(@entries + count)).clamp(-0.5, 0.5)
  F64(count) * (F64(@section_bits) / F64(@entries) + longer_gaps + F64(width + 1))
}

// Returns how many entries would fit in `limit` bytes if their codes were a bit narrower, as the
// next message's may be. It's at most the dimension.
pub fn Density.count_for(self, limit: Size, dimension: Size) -> Size {
  claim min(dimension, 1) <= result <= dimension
  claim never panics

  bits = i128(@section_bits) + i128(@entries) * max(@width, 1)
  Int(min(8 * i128(limit) * @entries / bits + 16, i128(dimension)))
}
