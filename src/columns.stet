// Sets of an alignment's columns, as bit masks.
part proofs/columns

import masks
import ./vectors { Vector, lanes }

// Column c is bit c % 8 of blocks[c / 8]. The bits past the last column are clear.
pub type Mask { pub readonly width: Size = 0, pub readonly blocks: List<u8> = [] }
  where blocks.size == (width + 7) / 8, width % 8 == 0 or blocks[width / 8] >> (width % 8) == 0

pub fn Mask.empty() -> Mask { Mask {} }

pub fn Mask.has(self, column: Size) -> Bool {
  require column < @width

  (@blocks[column / 8] >> (column % 8)) & 1 == 1
}

pub spec fn Mask.includes(self, column: Int) -> Bool {
  opaque
  0 <= column < @width and @has(column)
}

pub spec fn Mask.count_before(self, column: Int) -> Int {
  claim 0 <= result <= max(column, 0)

  if column <= 0 { 0 } else { @count_before(column - 1) + Int(@includes(column - 1)) }
}

// Returns how many columns are in the set.
pub simd fn Mask.count(self) -> Size {
  claim result == @count_before(@width)

  var count: Size = 0
  for index, block in @blocks {
    invariant count == @count_before(8 * index)

    proof block_counts_columns(self, index)
    count += block.count_ones()
  }

  count
}

// Adds a column after the last.
pub fn Mask.push(edit self, is_set: Bool) {
  claim @width == old @width + 1
  claim @has(old @width) == is_set
  claim every column in 0..old @width { @has(column) == (old self).has(column) }

  column = @width
  var blocks = @blocks.take()
  if column % 8 == 0 { blocks.push(0) }
  if is_set { blocks[column / 8] |= u8(1) << (column % 8) }
  self = Mask { width: column + 1, blocks }
}

inline fn is_gap(letter: u8) -> Bool { (letter == '-') | (letter == '.') }

// Whether an aligned protein has a residue in this column. Outside it, there are only gaps.
pub spec fn is_filled(protein: [u8], column: Int) -> Bool {
  0 <= column < protein.size and protein[column] is not '-' | '.'
}

// The number of an aligned protein's residues that come before this column.
pub spec fn residues_before(protein: [u8], column: Int) -> Int {
  claim 0 <= result <= max(column, 0)

  if column <= 0 {
    0
  } else {
    residues_before(protein, column - 1) + Int(is_filled(protein, column - 1))
  }
}

pub spec fn without_gaps(protein: [u8]) -> [u8] {
  protein.filter(letter => letter is not '-' | '.')
}

// Whether these are the protein's letters from column `start`, with gaps after its end.
pub spec fn is_block_of(letters: Vector, protein: [u8], start: Int) -> Bool {
  start >= 0 and every lane in 0..lanes { letters[lane] == (protein.get(start + lane) else '-') }
}

// Returns a bit for each residue among a block of an aligned protein's letters.
pub inline fn filled_in(letters: Vector) -> u64 {
  claim every lane in 0..lanes { has_bit(result, lane) == (letters[lane] is not '-' | '.') }

  masks.bitmask_x64(lane => not is_gap(letters[lane]))
}

// Returns 1 in the lane of each residue, and 0 in that of each gap.
pub inline fn ones_for_residues(letters: Vector) -> Vector {
  claim every lane in 0..lanes { result[lane] == Int(letters[lane] is not '-' | '.') }

  var ones = [u8(0); lanes]
  for lane in 0..lanes {
    ones[lane] = if is_gap(letters[lane]) { 0 } else { 1 }
  }

  ones
}

// Returns how many of a block's residues come before each lane.
pub inline fn ranks_in(letters: Vector) -> Vector {
  claim every lane in 0..lanes { result[lane] == residues_before(letters, lane) }

  ones = ones_for_residues(letters)

  vectors.sums_before(ones)
}

// Returns the same for one lane.
pub inline fn rank_of(letters: Vector, lane: Size) -> Size {
  require lane < lanes
  claim result == residues_before(letters, lane)

  filled = filled_in(letters)
  proof bits_count_residues(letters, filled, lane)
  (filled & ((u64(1) << lane) - 1)).count_ones()
}

pub inline fn residue_count(letters: Vector) -> Size {
  claim result == residues_before(letters, lanes)

  filled = filled_in(letters)
  proof bits_count_residues(letters, filled, 63)
  proof count_of_all_bits(filled)
  filled.count_ones()
}

// Returns an aligned protein without its gaps.
pub fn residues_of(protein: [u8]) -> List<u8> {
  claim result == without_gaps(protein)

  // Storing every letter avoids a branch that can't be predicted.
  var residues = List.filled(protein.size, u8(0)), count: Size = 0
  for letter in protein {
    residues[count] = letter
    count += Int(not is_gap(letter))
  }

  residues.truncate(count)
  residues
}
