// Counts how many proteins have a residue in each column.
import ./columns
import ./sequence { Sequence }
import ./vectors { lanes }

// The latest proteins are counted in bytes, so that one addition does 64 columns. `recent` is added
// to `earlier`, which is empty until then, before any of its bytes could overflow.
pub type Tally {
  pub readonly width: Size,
  recent: List<u8>,
  recent_count: Int where 0 <= it <= 255 = 0,
  earlier: List<Int> = [],
}
  claim @recent.size == @width.round_up(lanes) and @recent.all(count => count <= @recent_count)
  claim @earlier.is_empty() or @earlier.size == @width

pub fn Tally.new(width: Size) -> Tally {
  claim result.width == width and every column in 0..width { result.count_of(column) == 0 }

  Tally { width, recent: List.filled(width.round_up(lanes), u8(0)) }
}

pub simd fn Tally.add(edit self, protein: Sequence) {
  require protein.size == @width
  claim every column, letter in protein.letters() {
    @count_of(column) == (old self).count_of(column) + Int(letter is not '-' | '.')
  }

  if @recent_count == 255 { @carry() }
  @recent_count += 1
  letters = protein.padded()
  edit recent = @recent[..]
  for column in 0..protein.size by lanes {
    ones = columns.ones_for_residues(vectors.load(letters, column))
    vectors.store(vectors.add(vectors.load(recent, column), ones), edit recent, column)
  }
}

pub simd fn Tally.merge(edit self, other: Tally) {
  require other.width == @width
  claim every column in 0..@width {
    @count_of(column) == (old self).count_of(column) + other.count_of(column)
  }

  if @recent_count + other.recent_count > 255 or not other.earlier.is_empty() { @carry() }
  @recent_count += other.recent_count
  for column in 0..@width by lanes {
    sums = vectors.add(vectors.load(@recent, column), vectors.load(other.recent, column))
    vectors.store(sums, edit @recent, column)
  }

  for column, count in other.earlier { @earlier[column] += count }
}

fn Tally.carry(edit self) {
  claim @recent_count == 0 and @earlier.size == @width
  claim every column in 0..@width { @count_of(column) == (old self).count_of(column) }

  // There's room for the caller of `into_counts` to add the stop column.
  @earlier.reserve_exact(@width + 1 - @earlier.size)
  @earlier.grow_to(@width, 0)
  for column, count in @recent[..@width] { @earlier[column] += count }
  @recent.fill(0)
  @recent_count = 0
}

pub fn Tally.into_counts(take self) -> List<Int> {
  claim result.size == @width and every column, count in result { count == @count_of(column) }

  var tally = self
  tally.carry()
  take tally.earlier
}

pub spec fn Tally.count_of(self, column: Int) -> Int {
  (@earlier.get(column) else 0) + (@recent.get(column) else 0)
}
