// Reads the threaded genes and their proteins again, a batch at a time, to write them.
part of threading

// Reads a batch's sequences again, and adds their rows to `writer`.
pub fn Threading.write_batch<E>(
  self,
  batch: Batch,
  inputs: Inputs,
  trim: Trim,
  sizes: Sizes,
  edit writer: rows.Writer,
  write: fn(Track, Size, [u8]) fails E,
) {
  // It writes the row of each protein that has one, once and in order.
  claim if succeeds {
    Threading.write_row.calls.size == @rows_among(batch.first, batch.end)
  }

  claim before Threading.write_row(number: number, trim: used) {
    @pairings.at(number) >= paired
      and batch.first <= number < batch.end
      and Threading.write_row.calls.size == @rows_among(batch.first, number)
      and used.kept == trim.kept
  }

  // Each is made from the gene and the protein that were paired.
  claim before Threading.write_row(number: number, gene: gene, protein: protein) {
    gene.header_start == @pairings.at(number) - paired
      and protein.header_start == @protein_starts.at(number)
  }

  var coding = Sequence.new()
  @each_row(batch, inputs, sizes, (number, gene, edit protein) => {
    @write_row(number, inputs, gene, edit protein, edit coding, trim, edit writer, write)
  })
}

// Reads a batch's sequences again, and passes `add` the name, the bases and the cut of each gene.
pub fn Threading.each_gene<E>(
  self,
  batch: Batch,
  inputs: Inputs,
  sizes: Sizes,
  add: fn([u8], [u8], Cut) fails E,
) {
  @each_row(batch, inputs, sizes, (number, gene, edit _protein) => {
    add(gene.name(), gene.letters.letters(), @cuts.get(number))
  })
}

// Passes `visit` the number, the gene and the protein of each of a batch's rows. At the end, it
// fails unless they were the ones that had been judged.
inline fn Threading.each_row<E>(
  self,
  batch: Batch,
  inputs: Inputs,
  sizes: Sizes,
  visit: fn(Size, Reader, edit Reader) fails E,
) {
  count = @pairings.count()
  var gene = inputs.gene_reader(count, @width, sizes)
  var protein = inputs.protein_reader(count, @width, sizes)
  var checksum: u64 = 0
  for number in batch.first..batch.end {
    if @pairings.get(number) < paired { continue }
    checksum +%= @read_row(number, inputs, edit gene, edit protein)
    visit(number, gene, edit protein)
  }

  if checksum != batch.checksum { fail inputs.genes.failure(:changed) }
}

// Reads a row's gene and protein again, and returns their checksum.
inline fn Threading.read_row(
  self,
  number: Size,
  inputs: Inputs,
  edit gene: Reader,
  edit protein: Reader,
) -> u64 {
  claim if succeeds {
    gene.header_start == @pairings.at(number) - paired
      and protein.header_start == @protein_starts.at(number)
  }

  protein.seek(@protein_starts.get(number))
  protein.read_record() catch StrayMarker(_) { fail inputs.proteins.failure(:changed) }
  if protein.letters.size != @width { fail inputs.proteins.failure(:changed) }

  gene.seek(@pairings.get(number) - paired)
  gene.read_record() catch StrayMarker(_) { fail inputs.genes.failure(:changed) }
  cut = @cuts.get(number)
  if cut.before + cut.after > gene.letters.size { fail inputs.genes.failure(:changed) }
  checksum_of(number, gene, protein)
}

// `coding` is room for a gene without its flanks.
inline fn Threading.write_row<E>(
  self,
  number: Size,
  inputs: Inputs,
  gene: Reader,
  edit protein: Reader,
  edit coding: Sequence,
  trim: Trim,
  edit writer: rows.Writer,
  write: fn(Track, Size, [u8]) fails E,
) {
  require protein.letters.size == @width
  claim if succeeds {
    threaded = @threaded_part(number, gene.letters.letters())
    letters =
      grid.laid_out(protein.letters.letters().first_items(@width), final_stop_count(@genes) > 0)
    every track: Track {
      writer.contents(track)
        == (old writer).contents(track)
          + grid.record(track, gene.header(), threaded, letters, trim.kept)
    }
  }

  if @allows_flanks {
    cut = @cuts.get(number)
    coding.set_codons(gene.letters.letters()[cut.before..gene.letters.size - cut.after])
  }

  bases = if @allows_flanks { coding } else { gene.letters }
  spec part = @threaded_part(number, gene.letters.letters())
  has_stop_column = @fill_counts.size > @width
  if has_stop_column { protein.letters.push(genetic_code.stop) }
  needed = writer.add_row(gene.header(), bases, protein.letters, trim, write)
  proof grid.gaps_change_no_record(
    gene.header(),
    part,
    bases.letters(),
    protein.letters.letters(),
    trim.kept,
  )
  if needed != bases.size and not (has_stop_column and needed == bases.size + 3) {
    fail inputs.genes.failure(:changed)
  }
}
