// Finds the protein for each gene in one part of their file, and judges the gene by it.
part of threading

type Row { protein: Size, gene_start: Size, cut: Cut, header_size: Size, checksum: u64 }

// What became of the genes in one part of their file.
type Findings {
  tally: Tally,
  stop_count: Size = 0,
  rows: List<Row> = [],
  rejections: List<SetAside> = [],
  orphans: List<List<u8>> = [],  // The names that no protein has.
  genes: ProofOnly<List<Gene>> = proof_only([]),
}
  claim are_counted(@genes, @tally, @stop_count) and @rows.size == threaded_count(@genes)
  claim every gene in @genes {
    if gene.is_threaded() {
      @rows.any(row => is_row_of(row, gene))
    } else {
      @orphans.has(gene.name) or @rejections.any(entry => entry.name == gene.name)
    }
  }
  claim every row in @rows {
    @genes.any(gene => gene.is_threaded() and is_row_of(row, gene))
  }
  claim @rejections.all(entry => entry.protein is not none)
    and every name in @orphans { has_orphan(@genes, name) }

fn check_part(
  code: Code,
  allows_flanks: Bool,
  inputs: Inputs,
  proteins: Catalog,
  part: Part,
  sizes: Sizes,
) -> Findings {
  claim if succeeds { result.genes.size == Reader.read_record.calls.size }
  claim if succeeds {
    every gene in result.genes { gene.allows_flanks == allows_flanks }
  }

  var gene = inputs.gene_reader(proteins.count(), proteins.width, sizes)
  var protein = inputs.protein_reader(proteins.count(), proteins.width, sizes)
  var findings = Findings { tally: Tally.new(proteins.width) }
  var next: Size? = none, is_in_step = false
  gene.seek_part(part)
  while gene.position() < part.end {
    gene_start = gene.position()
    gene.read_record()
    name = gene.name()
    if name.is_empty() { fail BadName {} }

    // The two files are often in the same order.
    number = proteins.find(name, if is_in_step { next } else { none }, edit protein) else {
      findings.orphans.push(name)
      findings.genes =
        proof_only(findings.genes + [orphan_of(code, allows_flanks, gene, gene_start)])
      continue
    }

    is_in_step = next == number
    next = number + 1
    protein.read_letters()
    if protein.letters.size != proteins.width { fail inputs.proteins.failure(:changed) }

    findings.judge(code, allows_flanks, gene, gene_start, protein, number)
  }

  findings
}

// Gives a row to the gene that's just been read, or else sets it aside.
inline fn Findings.judge(
  edit self,
  code: Code,
  allows_flanks: Bool,
  gene: Reader,
  gene_start: Size,
  protein: Reader,
  number: Size,
) {
  proved require protein.name() == gene.name()
  proved require is_one_sequence(gene.letters.letters())
  proved require is_one_sequence(protein.letters.letters())
  claim @genes.size == (old @genes).size + 1
  claim every judged in @genes {
    (old @genes).has(judged) or judged.allows_flanks == allows_flanks
  }

  found = placement_of(code, allows_flanks, gene.letters, protein.letters)
  spec both =
    pair_of(code, allows_flanks, gene, gene_start, protein, number, found?.cut else Cut {})
  prove both.is_threaded() == (found is not none)
  if found is some(placement) {
    prove both.cut == placement.cut and both.has_final_stop() == (placement.fit == :with_final_stop)
    @tally.add(protein.letters)
    @stop_count += Int(placement.fit == :with_final_stop)
    @rows.push(Row {
      protein: number,
      gene_start,
      cut: placement.cut,
      header_size: gene.header().size,
      checksum: checksum_of(number, gene, protein),
    })
  } else {
    reason = complaint(code, allows_flanks, gene.letters.letters(), protein.letters.letters())
    @rejections.push(SetAside { name: gene.name(), protein: number, reason })
  }

  @genes = proof_only(@genes + [both])
}

inline fn placement_of(
  code: Code,
  allows_flanks: Bool,
  gene: Sequence,
  protein: Sequence,
) -> Placement? {
  claim (result is not none) == is_accepted(code, allows_flanks, gene.letters(), protein.letters())
  claim if result is some(found) {
    is_placed(code, allows_flanks, gene.letters(), protein.letters(), found.cut)
      and (found.fit == :with_final_stop)
        == (gene.size - found.cut.before - found.cut.after
          > 3 * columns.without_gaps(protein.letters()).size)
  }

  if allows_flanks { return flanks.find(code, gene, protein) }
  Placement { fit: try encoding.fit_of(code, gene, protein) }
}

fn complaint(code: Code, allows_flanks: Bool, gene: [u8], protein: [u8]) -> Text {
  if allows_flanks { return flanks.complaint(code, gene, protein) }
  encoding.complaint(code, gene, protein)
}
