// What's known of the genes that have been read so far.
part of threading

spec fn are_counted(genes: [Gene], tally: Tally, stop_count: Int) -> Bool {
  stop_count == final_stop_count(genes)
    and (every column in 0..tally.width { tally.count_of(column) == fill_count(genes, column) })
    and every gene in genes {
      if gene.is_threaded() { gene.aligned.size == tally.width }
    }
}

spec fn is_row_of(row: Row, gene: Gene) -> Bool {
  gene.protein == row.protein and gene.start == row.gene_start and gene.cut == row.cut
}

spec data Added { parts: Int }
