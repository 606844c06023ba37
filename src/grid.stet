// What the alignment's files have to hold, a column at a time. It's the model that the vector code
// is proved against, and no code calls its spec functions.
import ./columns { Mask }

pub table Track | file_name: Str    | bases_per_column: Size {
  codons        | "codons.fasta"    | 3
  firsts        | "position1.fasta" | 1
  seconds       | "position2.fasta" | 1
  thirds        | "position3.fasta" | 1
}

// A residue that's past the gene's last codon gets a gap, which is how a gene with no final stop
// goes in the stop column.
pub spec fn base_at(gene: [u8], protein: [u8], column: Int, position: Int) -> u8 {
  if not columns.is_filled(protein, column) { return '-' }
  gene.get(3 * columns.residues_before(protein, column) + position) else '-'
}

// What one file has for a gene in a column of the untrimmed alignment.
pub spec fn cell(track: Track, gene: [u8], protein: [u8], column: Int) -> [u8] {
  claim result.size == track.bases_per_column

  first = base_at(gene, protein, column, 0)
  second = base_at(gene, protein, column, 1)
  third = base_at(gene, protein, column, 2)
  match track {
    :codons => [first, second, third]
    :firsts => [first]
    :seconds => [second]
    :thirds => [third]
  }
}

// A gene's row in one file, as far as column `end`: the whole cell of each kept column, in order.
pub spec fn row(track: Track, gene: [u8], protein: [u8], kept: Mask, end: Int) -> [u8] {
  claim result.size == track.bases_per_column * kept.count_before(end)

  if end <= 0 { return [] }
  earlier = row(track, gene, protein, kept, end - 1)
  if kept.includes(end - 1) { earlier + cell(track, gene, protein, end - 1) } else { earlier }
}
