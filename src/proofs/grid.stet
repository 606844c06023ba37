// The steps from a gene that encodes its protein to a row that holds it.
part of grid

proof fn gene_has_no_gaps(code: Code, gene: [u8], residues: [u8]) {
  require encoding.is_encoded(code, gene, residues)
  claim every at in 0..gene.size { gene[at] != '-' }
}

proof fn column_has_codon(
  code: Code,
  gene: [u8],
  protein: [u8],
  has_stop_column: Bool,
  column: Int,
) {
  spec codon = cell(:codons, gene, laid_out(protein, has_stop_column), column)
  spec index = columns.residues_before(protein, column)

  require encoding.is_encoded(code, gene, columns.without_gaps(protein)), 0 <= column < protein.size

  claim if columns.is_filled(protein, column) {
    encoding.stands_for(code, codon, protein[column], index == 0) and not codon.has('-')
  } else {
    codon == "---".bytes
  }

  if columns.is_filled(protein, column) { columns.residue_is_at(protein, column) }
}

proof fn row_has_bases_so_far(gene: [u8], letters: [u8], all: Mask, end: Int) {
  spec size = min(3 * columns.residues_before(letters, end), gene.size)

  require every column in 0..end { all.includes(column) }
  require every at in 0..gene.size { gene[at] != '-' }, gene.size % 3 == 0

  claim row(:codons, gene, letters, all, end).filter(base => base != '-') == gene[..size]

  if end > 0 {
    row_has_bases_so_far(gene, letters, all, end - 1)
    spec before = min(3 * columns.residues_before(letters, end - 1), gene.size)
    prove cell(:codons, gene, letters, end - 1).filter(base => base != '-') == gene[before..size]
  }
}

pub proof fn row_ends(gene: [u8], protein: [u8], kept: Mask) {
  claim every track: Track {
    every end: Int {
      if end >= kept.width {
        row(track, gene, protein, kept, end) == row(track, gene, protein, kept, kept.width)
      }
    }
  } by {
    row_stays(track, gene, protein, kept, end)
  }
}

proof fn row_stays(track: Track, gene: [u8], protein: [u8], kept: Mask, end: Int) {
  claim if end >= kept.width {
    row(track, gene, protein, kept, end) == row(track, gene, protein, kept, kept.width)
  }

  if end > kept.width { row_stays(track, gene, protein, kept, end - 1) }
}
