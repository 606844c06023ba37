// What the alignment's files have to hold, a column at a time. It's the model that the vector code
// is proved against, and no code calls its spec functions.
part proofs/grid

import ./columns { Mask }
import ./encoding
import ./flanks { Cut }
import ./genetic_code { Code }
import ./sequence

pub table Track | file_name: Str    | bases_per_column: Size {
  codons        | "codons.fasta"    | 3
  firsts        | "position1.fasta" | 1
  seconds       | "position2.fasta" | 1
  thirds        | "position3.fasta" | 1
}

// A residue that's past the gene's last codon gets a gap, which is how a gene with no final stop
// goes in the stop column. So does each base that a fragment's last codon lacks.
pub spec fn base_at(gene: [u8], protein: [u8], column: Int, position: Int) -> u8 {
  if not columns.is_filled(protein, column) { return '-' }
  gene.get(3 * columns.residues_before(protein, column) + position) else '-'
}

// What one file has for a gene in a column of the untrimmed alignment.
pub spec fn cell(track: Track, gene: [u8], protein: [u8], column: Int) -> [u8] {
  claim result.size == track.bases_per_column

  first = base_at(gene, protein, column, 0)
  second = base_at(gene, protein, column, 1)
  third = base_at(gene, protein, column, 2)
  match track {
    :codons => [first, second, third]
    :firsts => [first]
    :seconds => [second]
    :thirds => [third]
  }
}

// A gene's row in one file, as far as column `end`: the whole cell of each kept column, in order.
pub spec fn row(track: Track, gene: [u8], protein: [u8], kept: Mask, end: Int) -> [u8] {
  claim result.size == track.bases_per_column * kept.count_before(end)

  if end <= 0 { return [] }
  earlier = row(track, gene, protein, kept, end - 1)
  if kept.includes(end - 1) { earlier + cell(track, gene, protein, end - 1) } else { earlier }
}

pub spec fn record(track: Track, header: [u8], gene: [u8], protein: [u8], kept: Mask) -> [u8] {
  ['>'] + header + ['\n'] + row(track, gene, protein, kept, kept.width) + ['\n']
}

// A protein as its row is laid out. If any gene has a final stop that its protein leaves out, every
// protein gets a last column for that.
pub spec fn laid_out(protein: [u8], has_stop_column: Bool) -> [u8] {
  if has_stop_column { protein + ['*'] } else { protein }
}

// Rule 1, for any gene that's accepted.
pub proof fn row_holds_gene(
  code: Code,
  gene: [u8],
  protein: [u8],
  has_stop_column: Bool,
  all: Mask,
) {
  spec residues = columns.without_gaps(protein)
  spec letters = laid_out(protein, has_stop_column)

  require encoding.is_encoded(code, gene, residues),
    has_stop_column or gene.size == 3 * residues.size
  require every column in 0..letters.size { all.includes(column) }

  // Before trimming, removing the gaps restores the gene exactly.
  claim row(:codons, gene, letters, all, letters.size).filter(base => base != '-') == gene

  // Each residue's column has a codon that encodes it, and each gap's has three gaps.
  claim every column in 0..protein.size {
    codon = cell(:codons, gene, letters, column)
    if columns.is_filled(protein, column) {
      encoding.stands_for(
        code,
        codon,
        protein[column],
        columns.residues_before(protein, column) == 0,
      ) and not codon.has('-')
    } else {
      codon == "---".bytes
    }
  } by {
    column_has_codon(code, gene, protein, has_stop_column, column)
  }

  // The stop column has the gene's final stop, or else three gaps.
  claim if has_stop_column {
    codon = cell(:codons, gene, letters, protein.size)
    if gene.size > 3 * residues.size {
      code.surely_encodes(codon, '*') and not codon.has('-')
    } else {
      codon == "---".bytes
    }
  }

  gene_has_no_gaps(code, gene, residues)
  columns.residues_are_counted(protein, protein.size)
  row_has_bases_so_far(gene, letters, all, letters.size)
}

// Rule 1, for any gene that's accepted with --flanks. Its row is made from its coding part.
pub proof fn flanks_and_row_hold_gene(
  code: Code,
  gene: [u8],
  cut: Cut,
  protein: [u8],
  has_stop_column: Bool,
  all: Mask,
) {
  spec residues = columns.without_gaps(protein)
  spec letters = laid_out(protein, has_stop_column)
  spec coding = cut.coding_part(gene)

  require flanks.is_cut(code, gene, residues, cut),
    has_stop_column or coding.size <= 3 * residues.size
  require every column in 0..letters.size { all.includes(column) }

  // Before trimming, the flanks and the row without its gaps join to give the gene exactly.
  claim cut.before + cut.after <= gene.size
    and gene[..cut.before]
        + row(:codons, coding, letters, all, letters.size).filter(base => base != '-')
        + gene[gene.size - cut.after..]
      == gene

  // Each residue's column has a codon that encodes it, with N for any base that's missing, and each
  // gap's has three gaps.
  claim every column in 0..protein.size {
    codon = cell(:codons, coding, letters, column)
    if columns.is_filled(protein, column) {
      holds_residue(code, codon, protein, column)
    } else {
      codon == "---".bytes
    }
  } by {
    column_has_coding(code, coding, protein, has_stop_column, column)
  }

  // The stop column has the coding part's final stop, or else three gaps.
  claim if has_stop_column {
    codon = cell(:codons, coding, letters, protein.size)
    if coding.size > 3 * residues.size {
      code.surely_encodes(codon, '*') and not codon.has('-')
    } else {
      codon == "---".bytes
    }
  }

  flanks.cut_leaves_coding(code, gene, residues, cut)
  coding_has_no_gaps(code, coding, residues)
  columns.residues_are_counted(protein, protein.size)
  row_has_bases_so_far(coding, letters, all, letters.size)
}

// Only the last residue's codon may have gaps, and only at its end.
spec fn holds_residue(code: Code, codon: [u8], protein: [u8], column: Int) -> Bool {
  require codon.size == 3, 0 <= column < protein.size

  index = columns.residues_before(protein, column)
  second = if codon[1] == '-' { 'N' } else { codon[1] }
  third = if codon[2] == '-' { 'N' } else { codon[2] }
  encoding.stands_for(code, [codon[0], second, third], protein[column], index == 0)
    and codon[0] != '-'
    and if codon[2] == '-' {
      index == columns.without_gaps(protein).size - 1
    } else {
      codon[1] != '-'
    }
}
