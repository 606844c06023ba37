// Ties the check of an aligned protein, a block at a time, to the rule about its residues.
part of encoding

// Whether the residues before this column agree with their codons.
spec fn agrees_before(code: Code, gene: [u8], protein: [u8], end: Int) -> Bool {
  every column in 0..end { column_agrees(code, gene, protein, column) }
}

spec fn column_agrees(code: Code, gene: [u8], protein: [u8], column: Int) -> Bool {
  not columns.is_filled(protein, column)
    or agrees_at(
      code,
      gene,
      columns.without_gaps(protein),
      columns.residues_before(protein, column),
    )
}

spec fn lane_agrees(code: Code, codons: [u8], letters: Vector, is_first: Bool, lane: Int) -> Bool {
  require codons.size == 3 * lanes, 0 <= lane < lanes

  start = 3 * columns.residues_before(letters, lane)
  not columns.is_filled(letters, lane)
    or stands_for(code, codons[start..start + 3], letters[lane], is_first and start == 0)
}

proof fn columns_are_residues(code: Code, gene: [u8], protein: [u8], end: Int) {
  claim agrees_before(code, gene, protein, end)
    == every index in 0..columns.residues_before(protein, end) {
      agrees_at(code, gene, columns.without_gaps(protein), index)
    }

  if end > 0 { columns_are_residues(code, gene, protein, end - 1) }
}

proof fn all_columns_agree(code: Code, gene: [u8], protein: [u8]) {
  spec residues = columns.without_gaps(protein)
  claim agrees_before(code, gene, protein, protein.size)
    == every index in 0..residues.size { agrees_at(code, gene, residues, index) }
  claim every end: Int {
    if end >= protein.size { columns.residues_before(protein, end) == residues.size }
  }

  columns_are_residues(code, gene, protein, protein.size)
}

proof fn lane_is_column(
  code: Code,
  gene: Sequence,
  protein: [u8],
  start: Int,
  letters: Vector,
  lane: Int,
) {
  spec at = 3 * columns.residues_before(protein, start)

  require columns.is_block_of(letters, protein, start), 0 <= lane < lanes, at <= gene.size

  claim lane_agrees(code, gene.padded()[at..at + 3 * lanes], letters, at == 0, lane)
    == column_agrees(code, gene.letters(), protein, start + lane)

  columns.block_counts_residues(letters, protein, start)
  if columns.is_filled(protein, start + lane) { columns.residue_is_at(protein, start + lane) }
}

proof fn block_is_judged(
  code: Code,
  gene: Sequence,
  protein: Sequence,
  start: Int,
  letters: Vector,
) {
  spec aligned = protein.letters()
  spec at = 3 * columns.residues_before(aligned, start)

  require columns.is_block_of(letters, aligned, start), at <= gene.size
  require agrees_before(code, gene.letters(), aligned, start)

  claim columns.residues_before(aligned, start + lanes)
    == columns.residues_before(aligned, start) + columns.residues_before(letters, lanes)
  claim if every lane in 0..lanes {
    lane_agrees(code, gene.padded()[at..at + 3 * lanes], letters, at == 0, lane)
  } {
    agrees_before(code, gene.letters(), aligned, start + lanes)
      and 3 * columns.residues_before(aligned, start + lanes) <= gene.size
  } else {
    not is_encoded(code, gene.letters(), columns.without_gaps(aligned))
  }

  columns.block_counts_residues(letters, aligned, start)
  prove every column in start..start + lanes {
    lane_agrees(code, gene.padded()[at..at + 3 * lanes], letters, at == 0, column - start)
      == column_agrees(code, gene.letters(), aligned, column)
  } by {
    lane_is_column(code, gene, aligned, start, letters, column - start)
  }

  prove every lane in 0..lanes {
    lane_agrees(code, gene.padded()[at..at + 3 * lanes], letters, at == 0, lane)
      == column_agrees(code, gene.letters(), aligned, start + lane)
  }

  columns_are_residues(code, gene.letters(), aligned, start + lanes)
  all_columns_agree(code, gene.letters(), aligned)
  spec count = columns.residues_before(aligned, start + lanes)
  prove if count > 0 and agrees_before(code, gene.letters(), aligned, start + lanes) {
    agrees_at(code, gene.letters(), columns.without_gaps(aligned), count - 1)
  }
}
