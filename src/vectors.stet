// Rows of 64 bytes. In a `simd fn`, each is one register with AVX-512, and a few without.

pub const lanes = 64
pub type Vector = [u8; lanes]

pub inline fn load(from: [u8], at: Size) -> Vector {
  require at + lanes <= from.size

  var loaded = [u8(0); lanes]
  for lane in 0..lanes { loaded[lane] = from[at + lane] }
  loaded
}

pub inline fn store(vector: Vector, edit to: [u8], at: Size) {
  require at + lanes <= to.size

  for lane in 0..lanes { to[at + lane] = vector[lane] }
}
