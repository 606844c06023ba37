// Follows each kept column's bases to their places in the outputs, and joins those into rows.
part of shuffle

// Whether `out` starts with one base of each kept column from `start` up to `end`.
spec fn has_bases(
  out: [u8],
  position: Int,
  gene: [u8],
  protein: [u8],
  kept: Mask,
  start: Int,
  end: Int,
) -> Bool {
  every column in start..end {
    place = kept.count_before(column) - kept.count_before(start)
    if kept.includes(column) {
      place < kept.count_before(end) - kept.count_before(start)
        and out.get(place) == grid.base_at(gene, protein, column, position)
    }
  }
}

proof fn block_has_bases(
  out: Vector,
  position: Int,
  gene: Sequence,
  protein: [u8],
  kept: Mask,
  start: Int,
  letters: Vector,
  compaction: Compaction,
  order: Vector,
) {
  spec at = 3 * columns.residues_before(protein, start)

  require 0 <= position < 3, at <= gene.size, columns.is_block_of(letters, protein, start)
  require compacts(compaction, kept, start, lanes)
  require order == vectors.shuffle(expansion_for(letters), compaction.order)
  require out == moved(gene.padded()[at..at + 3 * lanes], position, order)

  claim has_bases(out, position, gene.letters(), protein, kept, start, start + lanes)

  columns.block_counts_residues(letters, protein, start)
}

proof fn bases_make_rows(
  codons: [u8],
  firsts: [u8],
  seconds: [u8],
  thirds: [u8],
  gene: [u8],
  protein: [u8],
  kept: Mask,
  start: Int,
  end: Int,
) {
  require 0 <= start <= end
  require has_bases(firsts, 0, gene, protein, kept, start, end)
  require has_bases(seconds, 1, gene, protein, kept, start, end)
  require has_bases(thirds, 2, gene, protein, kept, start, end)
  require every column in 0..kept.count_before(end) - kept.count_before(start) {
    is_split_at(column, codons, firsts, seconds, thirds)
  }

  claim continues_row(codons, :codons, gene, protein, kept, start, end)
  claim continues_row(firsts, :firsts, gene, protein, kept, start, end)
  claim continues_row(seconds, :seconds, gene, protein, kept, start, end)
  claim continues_row(thirds, :thirds, gene, protein, kept, start, end)

  if start < end {
    prove every column in start..end - 1 {
      kept.count_before(column + 1) <= kept.count_before(end - 1)
    } by {
      columns.counts_grow(kept, column + 1, end - 1)
    }

    bases_make_rows(codons, firsts, seconds, thirds, gene, protein, kept, start, end - 1)
  }
}
