// A list of sizes that takes four bytes for each, until one of them needs more.

// `high` is empty while every number fits in `low`.
pub type Numbers { low: List<u32> = [], high: List<u32> = [] }

pub fn Numbers.zeros(count: Size) -> Numbers {
  claim result.count() == count and every index: Int { result.at(index) == 0 }

  Numbers { low: List.filled(count, u32(0)) }
}

// The number at this index, or 0 outside the list.
pub spec fn Numbers.at(self, index: Int) -> Int {
  if 0 <= index < @low.size { Int(@high.get(index) else 0) * (1 << 32) + @low[index] } else { 0 }
}

pub inline fn Numbers.count(self) -> Size { @low.size }

pub inline fn Numbers.get(self, index: Size) -> Size {
  claim index < @count() and result == @at(index)

  if @high.is_empty() { @low[index] } else { (Int(@high[index]) << 32) | Int(@low[index]) }
}

pub inline fn Numbers.set(edit self, index: Size, number: Size) {
  claim @count() == (old self).count() and index < @count()
  claim every other: Int {
    @at(other) == if other == index { number } else { (old self).at(other) }
  }

  @low[index] = u32.wrap(number)
  if number >> 32 != 0 or not @high.is_empty() {
    @high.grow_to(@low.size, 0)
    @high[index] = u32(number >> 32)
  }
}

pub inline fn Numbers.push(edit self, number: Size) {
  @low.push(0)
  @set(@low.size - 1, number)
}

pub fn Numbers.reserve(edit self, more: Size) { @low.reserve_exact(more) }

pub inline fn Numbers.prefetch(self, index: Size) { @low.prefetch(index) }
