// Counting an aligned protein's residues, by columns, by blocks and by bits.
part of columns

spec fn bits_below(mask: u64, lane: Int) -> Int {
  opaque

  require 0 <= lane < lanes

  (mask & ((u64(1) <<% lane) -% 1)).count_ones()
}

proof fn count_of_next_bit(mask: u64, lane: Int) {
  require 0 <= lane < 63
  claim bits_below(mask, lane + 1) == bits_below(mask, lane) + Int(has_bit(mask, lane))
}

proof fn count_of_all_bits(mask: u64) {
  claim mask.count_ones() == bits_below(mask, 63) + Int(has_bit(mask, 63)) by bits
}

proof fn bits_count_residues(letters: Vector, mask: u64, lane: Int) {
  require 0 <= lane < lanes, every k in 0..lanes { has_bit(mask, k) == is_filled(letters, k) }
  claim bits_below(mask, lane) == residues_before(letters, lane)

  if lane > 0 {
    bits_count_residues(letters, mask, lane - 1)
    count_of_next_bit(mask, lane - 1)
  }
}

pub proof fn block_counts_residues(letters: Vector, protein: [u8], start: Int) {
  require is_block_of(letters, protein, start)
  claim every lane in 0..=lanes {
    residues_before(protein, start + lane)
      == residues_before(protein, start) + residues_before(letters, lane)
  }
}

pub proof fn residues_grow(protein: [u8], column: Int, later: Int) {
  require column <= later
  claim residues_before(protein, column) <= residues_before(protein, later)
  claim if column >= protein.size {
    residues_before(protein, column) == residues_before(protein, later)
  }
}

pub proof fn residues_are_counted(protein: [u8], column: Int) {
  require 0 <= column <= protein.size
  claim without_gaps(protein[..column]).size == residues_before(protein, column)
}

// A column's residue is the one that its count leads to.
pub proof fn residue_is_at(protein: [u8], column: Int) {
  require is_filled(protein, column)
  claim without_gaps(protein).get(residues_before(protein, column)) == protein[column]

  residues_are_counted(protein, column)
  prove protein == protein[..column] + [protein[column]] + protein[column + 1..]
}

pub proof fn counts_grow(mask: Mask, column: Int, later: Int) {
  require column <= later
  claim 0 <= mask.count_before(later) - mask.count_before(column) <= later - column
  claim if column >= mask.width { mask.count_before(later) == mask.count_before(column) }
}

proof fn block_counts_columns(mask: Mask, index: Int) {
  require 0 <= index < mask.blocks.size
  claim mask.count_before(8 * index + 8)
    == mask.count_before(8 * index) + mask.blocks[index].count_ones()

  spec block = mask.blocks[index]
  prove every bit in 0..8 { mask.includes(8 * index + bit) == has_bit(block, bit) }
}

pub proof fn residues_stay(protein: [u8]) {
  claim every end: Int {
    if end >= protein.size {
      residues_before(protein, end) == residues_before(protein, protein.size)
    }
  }
}
