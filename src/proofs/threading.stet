// The model that threading's claims are about: every gene that has been read, and what it deserves.
part of threading

// A gene as it was read, and the protein that was found for it. Only proofs keep these.
spec type Gene {
  code: Code,
  allows_flanks: Bool,
  name: List<u8>,
  start: Int,
  bases: List<u8>,
  protein: Int?,
  protein_name: List<u8> = [],
  aligned: List<u8> = [],
  cut: Cut = Cut {},
}
  claim @protein is none or @protein_name == @name
  claim @protein is none or (is_one_sequence(@bases) and is_one_sequence(@aligned))
  claim if @is_threaded() { is_placed(@code, @allows_flanks, @bases, @aligned, @cut) }

// The gene that's just been read, for which no protein was found.
spec fn orphan_of(code: Code, allows_flanks: Bool, gene: Reader, start: Int) -> Gene {
  Gene {
    code,
    allows_flanks,
    name: gene.name(),
    start,
    bases: gene.letters.letters(),
    protein: none,
  }
}

// The gene and the protein that have just been read.
spec fn pair_of(
  code: Code,
  allows_flanks: Bool,
  gene: Reader,
  start: Int,
  protein: Reader,
  number: Int,
  cut: Cut,
) -> Gene {
  spec bases = gene.letters.letters()
  spec aligned = protein.letters.letters()

  require protein.name() == gene.name(), is_one_sequence(bases), is_one_sequence(aligned)
  require if is_accepted(code, allows_flanks, bases, aligned) {
    is_placed(code, allows_flanks, bases, aligned, cut)
  }

  Gene {
    code,
    allows_flanks,
    name: gene.name(),
    start,
    bases: gene.letters.letters(),
    protein: number,
    protein_name: protein.name(),
    aligned: protein.letters.letters(),
    cut,
  }
}

spec fn Gene.is_threaded(self) -> Bool {
  opaque
  @protein is not none and is_accepted(@code, @allows_flanks, @bases, @aligned)
}

spec fn is_accepted(code: Code, allows_flanks: Bool, gene: [u8], protein: [u8]) -> Bool {
  residues = columns.without_gaps(protein)
  if allows_flanks { return flanks.fits(code, gene, residues) }
  encoding.is_encoded(code, gene, residues)
}

spec fn is_placed(code: Code, allows_flanks: Bool, gene: [u8], protein: [u8], cut: Cut) -> Bool {
  opaque
  if allows_flanks {
    return flanks.is_cut(code, gene, columns.without_gaps(protein), cut)
  }

  cut.is_empty()
}

spec fn Gene.has_final_stop(self) -> Bool {
  @bases.size - @cut.before - @cut.after > 3 * columns.without_gaps(@aligned).size
}

spec fn threaded_count(genes: [Gene]) -> Int { genes.count(gene => gene.is_threaded()) }

spec fn fill_count(genes: [Gene], column: Int) -> Int {
  genes.count(gene => gene.is_threaded() and columns.is_filled(gene.aligned, column))
}

spec fn final_stop_count(genes: [Gene]) -> Int {
  genes.count(gene => gene.is_threaded() and gene.has_final_stop())
}

spec fn has_orphan(genes: [Gene], name: [u8]) -> Bool {
  genes.any(gene => gene.protein is none and gene.name == name)
}

spec fn has_row(pairings: Numbers, cuts: Cuts, gene: Gene) -> Bool {
  gene.protein is some(number)
    and gene.start >= 0
    and pairings.at(number) == paired + gene.start
    and cuts.at(number) == gene.cut
}

spec fn are_counted(genes: [Gene], tally: Tally, stop_count: Int) -> Bool {
  stop_count == final_stop_count(genes)
    and (every column in 0..tally.width { tally.count_of(column) == fill_count(genes, column) })
    and every gene in genes {
      if gene.is_threaded() { gene.aligned.size == tally.width }
    }
}

spec fn is_row_of(row: Row, gene: Gene) -> Bool {
  gene.protein == row.protein and gene.start == row.gene_start and gene.cut == row.cut
}

spec data Added { parts: Int }

spec fn Threading.rows_among(self, first: Int, end: Int) -> Int {
  decreases max(end - first, 0)

  if end <= first {
    0
  } else {
    @rows_among(first, end - 1) + Int(@pairings.at(end - 1) >= paired)
  }
}

// What a row is made from.
spec fn Threading.threaded_part(self, number: Size, gene: [u8]) -> [u8] {
  if @allows_flanks { @cuts.at(number).coding_part(gene) } else { gene }
}
