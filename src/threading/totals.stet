// Adds up the findings of the parts, and lists what's set aside.
part of threading

// The findings of all the parts so far.
type Totals {
  tally: Tally,
  stop_count: Size = 0,
  pairings: Numbers,
  cuts: Cuts,
  batch_bits: Int where 0 <= it < 32,  // A batch has 1 << batch_bits proteins.
  batches: List<Batch>,
  rejections: List<SetAside> = [],
  orphans: Set<List<u8>> = Set(),
  genes: ProofOnly<List<Gene>> = proof_only([]),
  added: ProofOnly<Added> = proof_only(Added { parts: 0 }),
  is_whole: ProofOnly<Bool> = proof_only(true),  // It isn't once `add` has failed partway.
}
  claim if @is_whole {
    are_counted(@genes, @tally, @stop_count)
      and @batches.sum(batch => batch.row_count) == threaded_count(@genes)
  }
  claim if @is_whole {
    every gene in @genes {
      if gene.is_threaded() {
        has_row(@pairings, @cuts, gene)
      } else {
        @orphans.has(gene.name) or @rejections.any(entry => entry.name == gene.name)
      }
    }
  }
  claim if @is_whole {
    every number in 0..@pairings.count() {
      if @pairings.at(number) >= paired {
        @genes.any(gene => gene.is_threaded() and gene.protein == number)
      } else {
        @pairings.at(number) == unpaired or @rejections.any(entry => entry.protein == number)
      }
    }
  }
  claim if @is_whole {
    (every entry in @rejections {
      entry.protein is some(number) and @pairings.at(number) == rejected
    }) and every name in @orphans { has_orphan(@genes, name) }
  }

fn Totals.new(proteins: Catalog, sizes: Sizes) -> Totals {
  count = proteins.count()

  // A row takes three bytes for each column, and some for its header.
  batch_bits = (sizes.batch / (3 * proteins.width + 16) / 2).bit_width()
  batches = List.filled_by(count.ceil_div(1 << batch_bits), number => {
    Batch { first: number << batch_bits, end: min((number + 1) << batch_bits, count) }
  })

  Totals {
    tally: Tally.new(proteins.width),
    pairings: Numbers.zeros(count),
    cuts: Cuts.new(count),
    batch_bits,
    batches,
  }
}

fn Totals.add(edit self, take findings: Findings) {
  claim if succeeds {
    @is_whole == old @is_whole and @genes == old @genes + (old findings).genes
  }

  claim if succeeds { @added.parts == old @added.parts + 1 }
  claim @tally.width == old @tally.width and @pairings.count() == (old @pairings).count()

  spec was_whole = @is_whole
  spec genes = @genes + findings.genes
  @is_whole = proof_only(false)
  @tally.merge(findings.tally)
  @stop_count += findings.stop_count
  add_rows(findings.rows, edit @pairings, edit @cuts, edit @batches, @batch_bits)
  reject(findings.rejections, edit @pairings)
  @rejections.append(take findings.rejections)
  add_orphans(take findings.orphans, edit @orphans)
  @genes = proof_only(genes)
  @added = proof_only(Added { parts: @added.parts + 1 })
  @is_whole = proof_only(was_whole)
}

fn add_rows(
  added: [Row],
  edit pairings: Numbers,
  edit cuts: Cuts,
  edit batches: [Batch],
  batch_bits: Int,
) {
  claim pairings.count() == (old pairings).count()
  claim if succeeds {
    batches.sum(batch => batch.row_count)
      == (old batches).sum(batch => batch.row_count) + added.size
  }

  claim if succeeds {
    every row in added {
      pairings.at(row.protein) == paired + row.gene_start and cuts.at(row.protein) == row.cut
    }
  }

  claim every number: Int {
    if (old pairings).at(number) != unpaired { cuts.at(number) == (old cuts).at(number) }
  }

  claim every number: Int {
    pairings.at(number) == (old pairings).at(number)
      or ((old pairings).at(number) == unpaired
        and pairings.at(number) >= paired
        and added.any(row => row.protein == number))
  }

  for row in added {
    pair(edit pairings, row.protein, paired + row.gene_start)
    cuts.set(row.protein, row.cut)
    edit batch = batches[row.protein >> batch_bits]
    batch.row_count += 1
    batch.header_bytes += row.header_size
    batch.checksum +%= row.checksum
  }
}

fn reject(entries: [SetAside], edit pairings: Numbers) {
  claim pairings.count() == (old pairings).count()
  claim if succeeds {
    every entry in entries {
      if entry.protein is some(number) { pairings.at(number) == rejected }
    }
  }

  claim every number: Int {
    pairings.at(number) == (old pairings).at(number)
      or ((old pairings).at(number) == unpaired
        and pairings.at(number) == rejected
        and entries.any(entry => entry.protein == number))
  }

  for entry in entries {
    if entry.protein is some(number) { pair(edit pairings, number, rejected) }
  }
}

inline fn pair(edit pairings: Numbers, protein: Size, pairing: Size) {
  if pairings.get(protein) != unpaired { fail BadName {} }
  pairings.set(protein, pairing)
}

fn add_orphans(take names: List<List<u8>>, edit orphans: Set<List<u8>>) {
  claim if succeeds {
    every name: List<u8> {
      orphans.has(name) == ((old orphans).has(name) or (old names).has(name))
    }
  }

  for name in take names {
    if not orphans.add(name) { fail BadName {} }
  }
}

// Lists the proteins that have no row, in their order, and then the genes that have no protein.
fn list_set_aside(
  take rejections: List<SetAside>,
  orphans: Set<List<u8>>,
  pairings: Numbers,
  file: Source,
  proteins: Catalog,
  sizes: Sizes,
) -> List<SetAside> {
  claim if succeeds {
    every entry in old rejections { result.has(entry) }
  }

  claim if succeeds {
    every name in orphans { result.any(entry => entry.name == name) }
  }

  claim if succeeds {
    every number in 0..pairings.count() {
      if pairings.at(number) == unpaired { result.any(entry => entry.protein == number) }
    }
  }

  claim if succeeds {
    every entry in result {
      (old rejections).has(entry)
        or if entry.protein is some(number) {
          pairings.at(number) == unpaired
        } else {
          orphans.has(entry.name)
        }
    }
  }

  // No protein is said to have no gene while its gene is said to have no protein.
  claim if succeeds {
    every entry in result {
      (old rejections).has(entry) or entry.protein is none or not orphans.has(entry.name)
    }
  }

  var reader = Reader.new(file, sizes.window, 0), entries = rejections
  for protein in 0..pairings.count() {
    if pairings.get(protein) != unpaired { continue }
    reader.seek(proteins.start_of(protein))
    reader.read_header()

    // The search by name isn't proved to miss nothing, and a name may have changed since.
    if orphans.has(reader.name()) { fail file.failure(:changed) }
    entries.push(SetAside { name: reader.name(), protein, reason: "no gene has this name" })
  }

  entries.sort_by_int(entry => entry.protein else 0)
  entries.reserve_exact(orphans.size)
  for name in orphans {
    entries.push(SetAside { name, protein: none, reason: "no protein has this name" })
  }

  entries
}
