// Sets of an alignment's columns, as bit masks.
import masks
import ./vectors { Vector, lanes }

// Column c is bit c % 8 of blocks[c / 8]. The bits past the last column are clear.
pub type Mask { pub readonly width: Size = 0, pub readonly blocks: List<u8> = [] }
  where blocks.size == (width + 7) / 8, width % 8 == 0 or blocks[width / 8] >> (width % 8) == 0

pub fn Mask.empty() -> Mask { Mask {} }

pub fn Mask.has(self, column: Size) -> Bool {
  require column < @width

  (@blocks[column / 8] >> (column % 8)) & 1 == 1
}

// Returns how many columns are in the set.
pub simd fn Mask.count(self) -> Size {
  var count: Size = 0
  for block in @blocks { count += block.count_ones() }
  count
}

// Adds a column after the last.
pub fn Mask.push(edit self, is_set: Bool) {
  claim @width == old @width + 1
  claim @has(old @width) == is_set
  claim every column in 0..old @width { @has(column) == (old self).has(column) }

  column = @width
  var blocks = @blocks.take()
  if column % 8 == 0 { blocks.push(0) }
  if is_set { blocks[column / 8] |= u8(1) << (column % 8) }
  self = Mask { width: column + 1, blocks }
}

inline fn is_gap(letter: u8) -> Bool { (letter == '-') | (letter == '.') }

// Returns a bit for each residue among a block of an aligned protein's letters.
pub inline fn filled_in(letters: Vector) -> u64 {
  masks.bitmask_x64(lane => not is_gap(letters[lane]))
}

// Returns 1 in the lane of each residue, and 0 in that of each gap.
pub inline fn ones_for_residues(letters: Vector) -> Vector {
  var ones = [u8(0); lanes]
  for lane in 0..lanes {
    ones[lane] = if is_gap(letters[lane]) { 0 } else { 1 }
  }

  ones
}

// Returns an aligned protein without its gaps.
pub fn residues_of(protein: [u8]) -> List<u8> {
  claim result == protein.filter(letter => not is_gap(letter))

  // Storing every letter avoids a branch that can't be predicted.
  var residues = List.filled(protein.size, u8(0)), count: Size = 0
  for letter in protein {
    residues[count] = letter
    count += Int(not is_gap(letter))
  }

  residues.truncate(count)
  residues
}
