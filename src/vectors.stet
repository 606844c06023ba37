// Rows of 64 bytes. In a `simd fn`, each is one register with AVX-512, and a few without.

pub const lanes = 64
pub type Vector = [u8; lanes]

pub inline fn load(from: [u8], at: Size) -> Vector {
  require at + lanes <= from.size

  var loaded = [u8(0); lanes]
  for lane in 0..lanes { loaded[lane] = from[at + lane] }
  loaded
}

pub inline fn store(vector: Vector, edit to: [u8], at: Size) {
  require at + lanes <= to.size
  claim every index, byte in to {
    byte == if at <= index < at + lanes { vector[index - at] } else { (old to)[index] }
  }

  for lane in 0..lanes { to[at + lane] = vector[lane] }
}

// Returns the lanes of `vector` that the low six bits of `order` name.
pub inline fn shuffle(vector: Vector, order: Vector) -> Vector {
  var moved = [u8(0); lanes]
  for lane in 0..lanes { moved[lane] = vector[Int(order[lane] & 63)] }
  moved
}

// Returns one base from each of the first 64 codons.
pub inline fn bases_at(codons: [u8], position: Size) -> Vector {
  require codons.size >= 3 * lanes, position < 3

  var bases = [u8(0); lanes]
  for lane in 0..lanes { bases[lane] = codons[3 * lane + position] }
  bases
}

// Returns the sum of the lanes before each lane.
pub inline fn sums_before(vector: Vector) -> Vector {
  var sums = add_earlier(add_earlier(add_earlier(vector, 1), 2), 4)
  sums = add_earlier(add_earlier(add_earlier(sums, 8), 16), 32)
  for lane in 0..lanes { sums[lane] = sums[lane] -% vector[lane] }
  sums
}

inline fn add_earlier(vector: Vector, distance: Size) -> Vector {
  var sums = [u8(0); lanes]
  for lane in 0..lanes {
    sums[lane] = if lane >= distance { vector[lane - distance] } else { 0 }
  }

  add(sums, vector)
}

// The caller sees to it that no sum passes 255.
pub inline fn add(left: Vector, right: Vector) -> Vector {
  var sums = [u8(0); lanes]
  for lane in 0..lanes { sums[lane] = left[lane] +% right[lane] }
  sums
}
