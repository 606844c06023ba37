// Follows each kept column's bases to their places in the outputs, and joins those into rows.
part of shuffle

// Whether `out` starts with one base of each kept column from `start` up to `end`.
spec fn has_bases(
  out: [u8],
  position: Int,
  gene: [u8],
  protein: [u8],
  kept: Mask,
  start: Int,
  end: Int,
) -> Bool {
  every column in start..end {
    place = kept.count_before(column) - kept.count_before(start)
    if kept.includes(column) {
      place < kept.count_before(end) - kept.count_before(start)
        and out.get(place) == grid.base_at(gene, protein, column, position)
    }
  }
}

proof fn bases_make_rows(
  codons: [u8],
  firsts: [u8],
  seconds: [u8],
  thirds: [u8],
  gene: [u8],
  protein: [u8],
  kept: Mask,
  start: Int,
  end: Int,
) {
  require 0 <= start <= end
  require has_bases(firsts, 0, gene, protein, kept, start, end)
  require has_bases(seconds, 1, gene, protein, kept, start, end)
  require has_bases(thirds, 2, gene, protein, kept, start, end)
  require every column in 0..kept.count_before(end) - kept.count_before(start) {
    is_split_at(column, codons, firsts, seconds, thirds)
  }

  claim continues_row(codons, :codons, gene, protein, kept, start, end)
  claim continues_row(firsts, :firsts, gene, protein, kept, start, end)
  claim continues_row(seconds, :seconds, gene, protein, kept, start, end)
  claim continues_row(thirds, :thirds, gene, protein, kept, start, end)

  if start < end {
    prove every column in start..end - 1 {
      kept.count_before(column + 1) <= kept.count_before(end - 1)
    }

    bases_make_rows(codons, firsts, seconds, thirds, gene, protein, kept, start, end - 1)
  }
}
