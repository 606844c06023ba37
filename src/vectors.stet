// Rows of 64 bytes. In a `simd fn`, each is one register with AVX-512, and a few without.

pub const lanes = 64
pub type Vector = [u8; lanes]

pub inline fn load(from: [u8], at: Size) -> Vector {
  require at + lanes <= from.size
  claim every lane in 0..lanes { result[lane] == from[at + lane] }

  var loaded = [u8(0); lanes]
  for lane in 0..lanes { loaded[lane] = from[at + lane] }
  loaded
}

pub inline fn store(vector: Vector, edit to: [u8], at: Size) {
  require at + lanes <= to.size
  claim every index, byte in to {
    byte == if at <= index < at + lanes { vector[index - at] } else { (old to)[index] }
  }

  for lane in 0..lanes { to[at + lane] = vector[lane] }
}

// Returns the lanes of `vector` that the low six bits of `order` name.
pub inline fn shuffle(vector: Vector, order: Vector) -> Vector {
  claim every lane in 0..lanes { result[lane] == vector[Int(order[lane]) % lanes] }

  var moved = [u8(0); lanes]
  for lane in 0..lanes { moved[lane] = vector[Int(order[lane] & 63)] }
  moved
}

// Returns one base from each of the first 64 codons.
pub inline fn bases_at(codons: [u8], position: Size) -> Vector {
  require codons.size >= 3 * lanes, position < 3
  claim every lane in 0..lanes { result[lane] == codons[3 * lane + position] }

  var bases = [u8(0); lanes]
  for lane in 0..lanes { bases[lane] = codons[3 * lane + position] }
  bases
}

// Returns the sum of the lanes before each lane.
pub inline fn sums_before(vector: Vector) -> Vector {
  proved require every lane in 0..lanes { vector[lane] <= 1 }
  claim every lane in 0..lanes { result[lane] == sum_before(vector, lane) }

  ones: ProofOnly<Vector> = proof_only(vector)
  var sums = add_earlier(add_earlier(add_earlier(vector, 1, ones), 2, ones), 4, ones)
  sums = add_earlier(add_earlier(add_earlier(sums, 8, ones), 16, ones), 32, ones)
  for lane in 0..lanes { sums[lane] = sums[lane] -% vector[lane] }
  sums
}

pub spec fn sum_before(vector: Vector, lane: Int) -> Int {
  require lane <= lanes
  claim result >= 0
  claim if every each in 0..lanes { vector[each] <= 1 } { result <= max(lane, 0) }

  if lane <= 0 { 0 } else { sum_before(vector, lane - 1) + vector[lane - 1] }
}

// Whether each lane holds the sum of the `count` lanes of `ones` that end with it.
spec fn has_sums(sums: Vector, ones: Vector, count: Int) -> Bool {
  count >= 0 and every lane in 0..lanes {
    ones[lane] <= 1
      and sums[lane] == sum_before(ones, lane + 1) - sum_before(ones, lane + 1 - count)
  }
}

inline fn add_earlier(vector: Vector, distance: Size, ones: ProofOnly<Vector>) -> Vector {
  proved require has_sums(vector, ones, distance)
  claim has_sums(result, ones, 2 * distance)

  var sums = [u8(0); lanes]
  for lane in 0..lanes {
    sums[lane] = if lane >= distance { vector[lane - distance] } else { 0 }
  }

  add(sums, vector)
}

// The caller sees to it that no sum passes 255.
pub inline fn add(left: Vector, right: Vector) -> Vector {
  claim every lane in 0..lanes { result[lane] == left[lane] +% right[lane] }

  var sums = [u8(0); lanes]
  for lane in 0..lanes { sums[lane] = left[lane] +% right[lane] }
  sums
}
