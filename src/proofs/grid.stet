// The steps from a gene that encodes its protein to a row that holds it.
part of grid

proof fn gene_has_no_gaps(code: Code, gene: [u8], residues: [u8]) {
  require encoding.is_encoded(code, gene, residues)
  claim every at in 0..gene.size { gene[at] != '-' }
}

proof fn column_has_codon(
  code: Code,
  gene: [u8],
  protein: [u8],
  has_stop_column: Bool,
  column: Int,
) {
  spec codon = cell(:codons, gene, laid_out(protein, has_stop_column), column)
  spec index = columns.residues_before(protein, column)

  require encoding.is_encoded(code, gene, columns.without_gaps(protein)), 0 <= column < protein.size

  claim if columns.is_filled(protein, column) {
    encoding.stands_for(code, codon, protein[column], index == 0) and not codon.has('-')
  } else {
    codon == "---".bytes
  }

  if columns.is_filled(protein, column) { columns.residue_is_at(protein, column) }
}

proof fn coding_has_no_gaps(code: Code, coding: [u8], residues: [u8]) {
  require flanks.is_coding(code, coding, residues)
  claim every at in 0..coding.size { coding[at] != '-' } by {
    prove if at < 3 * residues.size { flanks.agrees_in(code, coding, residues, at / 3) }
  }
}

proof fn column_has_coding(
  code: Code,
  coding: [u8],
  protein: [u8],
  has_stop_column: Bool,
  column: Int,
) {
  spec codon = cell(:codons, coding, laid_out(protein, has_stop_column), column)
  spec residues = columns.without_gaps(protein)

  require flanks.is_coding(code, coding, residues), 0 <= column < protein.size

  claim if columns.is_filled(protein, column) {
    holds_residue(code, codon, protein, column)
  } else {
    codon == "---".bytes
  }

  coding_has_no_gaps(code, coding, residues)
  if columns.is_filled(protein, column) { columns.residue_is_at(protein, column) }
}

// Gaps after a gene's end make no difference to its row.
pub proof fn gaps_change_no_record(
  header: [u8],
  gene: [u8],
  padded: [u8],
  protein: [u8],
  kept: Mask,
) {
  require sequence.is_padded(padded, gene)
  claim every track: Track {
    record(track, header, padded, protein, kept) == record(track, header, gene, protein, kept)
  }

  gaps_change_no_row(gene, padded, protein, kept, kept.width)
}

proof fn gaps_change_no_row(gene: [u8], padded: [u8], protein: [u8], kept: Mask, end: Int) {
  require sequence.is_padded(padded, gene)
  claim every track: Track {
    row(track, padded, protein, kept, end) == row(track, gene, protein, kept, end)
  }

  if end > 0 { gaps_change_no_row(gene, padded, protein, kept, end - 1) }
}

proof fn row_has_bases_so_far(gene: [u8], letters: [u8], all: Mask, end: Int) {
  spec size = min(3 * columns.residues_before(letters, end), gene.size)

  require every column in 0..end { all.includes(column) }
  require every at in 0..gene.size { gene[at] != '-' }

  claim row(:codons, gene, letters, all, end).filter(base => base != '-') == gene[..size]

  if end > 0 {
    row_has_bases_so_far(gene, letters, all, end - 1)
    spec before = min(3 * columns.residues_before(letters, end - 1), gene.size)
    prove cell(:codons, gene, letters, end - 1).filter(base => base != '-') == gene[before..size]
  }
}

pub proof fn row_ends(gene: [u8], protein: [u8], kept: Mask) {
  claim every track: Track {
    every end: Int {
      if end >= kept.width {
        row(track, gene, protein, kept, end) == row(track, gene, protein, kept, kept.width)
      }
    }
  } by {
    row_stays(track, gene, protein, kept, end)
  }
}

proof fn row_stays(track: Track, gene: [u8], protein: [u8], kept: Mask, end: Int) {
  claim if end >= kept.width {
    row(track, gene, protein, kept, end) == row(track, gene, protein, kept, kept.width)
  }

  if end > kept.width { row_stays(track, gene, protein, kept, end - 1) }
}
