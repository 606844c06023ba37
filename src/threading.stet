// Pairs genes with their aligned proteins, checks them, and counts the genes in each column. It
// keeps only where each sequence is, and the rows are read again when they're written.
part proofs/threading

import cores
import xxh
import ./catalog { Catalog }
import ./columns
import ./cuts { Cuts }
import ./encoding
import ./fasta_reader { Part, Reader, StrayMarker, is_one_sequence }
import ./flanks { Cut, Placement }
import ./genetic_code { Code }
import ./grid { Track }
import ./numbers { Numbers }
import ./rows
import ./sequence { Sequence }
import ./shuffle { Trim }
import ./sizes { Sizes }
import ./source { Source }
import ./tally { Tally }

pub data Inputs { proteins: Source, genes: Source }

// These are for an alignment of `count` proteins by `width` columns.
fn Inputs.protein_reader(self, count: Size, width: Size, sizes: Sizes) -> Reader {
  Reader.new(@proteins, sizes.window, @proteins.size / count).for_many(width + 1)
}

fn Inputs.gene_reader(self, count: Size, width: Size, sizes: Sizes) -> Reader {
  Reader.new(@genes, sizes.window, @genes.size / count).for_many(3 * width + 3)
}

// `protein` is the number of the protein with this name, if there is one.
pub data SetAside { name: List<u8>, protein: Size?, reason: Text }

// A gene as it was read, and the protein that was found for it. Only proofs keep these.
spec type Gene {
  code: Code,
  allows_flanks: Bool,
  name: List<u8>,
  start: Int,
  bases: List<u8>,
  protein: Int?,
  protein_name: List<u8> = [],
  aligned: List<u8> = [],
  cut: Cut = Cut {},
}
  claim @protein is none or @protein_name == @name
  claim @protein is none or (is_one_sequence(@bases) and is_one_sequence(@aligned))
  claim if @is_threaded() { is_placed(@code, @allows_flanks, @bases, @aligned, @cut) }

spec fn Gene.is_threaded(self) -> Bool {
  opaque
  @protein is not none and is_accepted(@code, @allows_flanks, @bases, @aligned)
}

spec fn is_accepted(code: Code, allows_flanks: Bool, gene: [u8], protein: [u8]) -> Bool {
  residues = columns.without_gaps(protein)
  if allows_flanks { return flanks.fits(code, gene, residues) }
  encoding.is_encoded(code, gene, residues)
}

spec fn is_placed(code: Code, allows_flanks: Bool, gene: [u8], protein: [u8], cut: Cut) -> Bool {
  opaque
  if allows_flanks {
    return flanks.is_cut(code, gene, columns.without_gaps(protein), cut)
  }

  cut.is_empty()
}

spec fn Gene.has_final_stop(self) -> Bool {
  @bases.size - @cut.before - @cut.after > 3 * columns.without_gaps(@aligned).size
}

spec fn threaded_count(genes: [Gene]) -> Int { genes.count(gene => gene.is_threaded()) }

spec fn fill_count(genes: [Gene], column: Int) -> Int {
  genes.count(gene => gene.is_threaded() and columns.is_filled(gene.aligned, column))
}

spec fn final_stop_count(genes: [Gene]) -> Int {
  genes.count(gene => gene.is_threaded() and gene.has_final_stop())
}

// The alignment before it's trimmed. Its rows are in the order of the proteins.
pub type Threading {
  pub readonly gene_count: Size,
  pub readonly fill_counts: List<Int>,  // There's one more than `width` if there's a stop column.
  pub readonly set_aside: List<SetAside>,
  pub readonly batches: List<Batch>,
  pub readonly allows_flanks: Bool,
  pub readonly cuts: Cuts,
  width: Size,
  protein_starts: Numbers,
  pairings: Numbers,
  genes: ProofOnly<List<Gene>>,
}
  // Each count is that of the threaded genes that fill its column.
  claim @gene_count == threaded_count(@genes)
  claim @fill_counts.size == @width + Int(final_stop_count(@genes) > 0)
  claim every column, count in @fill_counts {
    count == if column < @width { fill_count(@genes, column) } else { final_stop_count(@genes) }
  }

  // A gene that encodes its protein has a row of the alignment's width, and any other is set aside.
  claim every gene in @genes {
    if gene.is_threaded() {
      gene.aligned.size == @width and has_row(@pairings, @cuts, gene)
    } else {
      @set_aside.any(entry => entry.name == gene.name)
    }
  }

  // A protein either has the row of a gene that encodes it, or is set aside.
  claim every number in 0..@pairings.count() {
    if @pairings.at(number) >= paired {
      @genes.any(gene => gene.is_threaded() and gene.protein == number)
    } else {
      @set_aside.any(entry => entry.protein == number)
    }
  }

  // Nothing else is set aside.
  claim every entry in @set_aside {
    if entry.protein is some(number) {
      @pairings.at(number) < paired
    } else {
      has_orphan(@genes, entry.name)
    }
  }

spec fn has_orphan(genes: [Gene], name: [u8]) -> Bool {
  genes.any(gene => gene.protein is none and gene.name == name)
}

spec fn has_row(pairings: Numbers, cuts: Cuts, gene: Gene) -> Bool {
  gene.protein is some(number)
    and gene.start >= 0
    and pairings.at(number) == paired + gene.start
    and cuts.at(number) == gene.cut
}

// Some consecutive proteins, whose rows are written together.
pub data Batch {
  first: Size,
  end: Size,
  row_count: Size = 0,
  header_bytes: Size = 0,
  checksum: u64 = 0,
}

// A batch's checksum is the sum of its rows'. It shows that the second read gave the letters that
// were checked and counted, since a file can change and keep its size and time.
inline fn checksum_of(number: Size, gene: Reader, protein: Reader) -> u64 {
  sum = xxh.xxh64(gene.header(), u64(number))
  protein.letters.checksum(gene.letters.checksum(sum))
}

// A protein's pairing is one of these, or `paired` plus the position of its gene.
const unpaired = 0
const rejected = 1
const paired = 2

// The ways that a file of proteins can fail to be an alignment.
pub type NotAligned = empty | uneven(name: Text, width: Size, first_width: Size)

pub fn NotAligned.message(self) -> Text {
  match self {
    :empty => "there are no proteins in it"
    :uneven(name, width, first_width) => {
      "the proteins aren't aligned, since {name} has length {width} and the first has {first_width}"
    }
  }
}

// The seed is for hashing names, and doesn't affect the result.
pub fn thread(
  code: Code,
  inputs: Inputs,
  sizes: Sizes,
  seed: u64,
  allows_flanks: Bool = false,
) -> Threading {
  claim if succeeds { result.pairings.count() == result.protein_starts.count() }

  // Every gene is judged, and later written, by the rule that was asked for.
  claim if succeeds {
    result.allows_flanks == allows_flanks
      and every gene in result.genes { gene.allows_flanks == allows_flanks }
  }

  proteins = catalog.build(inputs.proteins, sizes, seed)
  if misalignment_of(proteins) is some(problem) {
    // A mistake in the genes' format is reported first.
    _ = catalog.build(inputs.genes, sizes, seed)
    fail problem
  }

  parts = fasta_reader.parts_of(inputs.genes, fasta_reader.first_record(inputs.genes), sizes.part)
  totals = cores.fold(
    parts,
    :in_order,
    Totals.new(proteins, sizes),
    part => check_part(code, allows_flanks, inputs, proteins, part, sizes),
    (edit totals, take findings) => totals.add(findings),
  ) catch BadName(_) | StrayMarker(_) {
    // This finds the genes' first mistake, unless a file has changed.
    _ = catalog.build(inputs.genes, sizes, seed)
    fail inputs.genes.failure(:changed)
  }

  // No part's genes are left out of the list that the claims are about.
  prove totals.is_whole and totals.added.parts == parts.size
  Totals { tally, stop_count, batches, pairings, cuts, rejections, orphans, genes, .. } =
    take totals
  set_aside = list_set_aside(rejections, orphans, pairings, inputs.proteins, proteins, sizes)
  var fill_counts = tally.into_counts()
  if stop_count > 0 { fill_counts.push(stop_count) }
  Threading {
    gene_count: batches.sum(batch => batch.row_count),
    fill_counts,
    set_aside,
    batches,
    allows_flanks,
    cuts,
    width: proteins.width,
    protein_starts: proteins.into_starts(),
    pairings,
    genes,
  }
}

fn misalignment_of(proteins: Catalog) -> NotAligned? {
  if proteins.uneven is some(odd) { return :uneven(odd.name, odd.width, proteins.width) }
  if proteins.width == 0 { :empty } else { none }
}

// A gene has no name, or one that's been used.
type BadName {}

type Row { protein: Size, gene_start: Size, cut: Cut, header_size: Size, checksum: u64 }

// What became of the genes in one part of their file.
type Findings {
  tally: Tally,
  stop_count: Size = 0,
  rows: List<Row> = [],
  rejections: List<SetAside> = [],
  orphans: List<List<u8>> = [],  // The names that no protein has.
  genes: ProofOnly<List<Gene>> = proof_only([]),
}
  claim are_counted(@genes, @tally, @stop_count) and @rows.size == threaded_count(@genes)
  claim every gene in @genes {
    if gene.is_threaded() {
      @rows.any(row => is_row_of(row, gene))
    } else {
      @orphans.has(gene.name) or @rejections.any(entry => entry.name == gene.name)
    }
  }
  claim every row in @rows {
    @genes.any(gene => gene.is_threaded() and is_row_of(row, gene))
  }
  claim @rejections.all(entry => entry.protein is not none)
    and every name in @orphans { has_orphan(@genes, name) }

fn check_part(
  code: Code,
  allows_flanks: Bool,
  inputs: Inputs,
  proteins: Catalog,
  part: Part,
  sizes: Sizes,
) -> Findings {
  claim if succeeds { result.genes.size == Reader.read_record.calls.size }
  claim if succeeds {
    every gene in result.genes { gene.allows_flanks == allows_flanks }
  }

  var gene = inputs.gene_reader(proteins.count(), proteins.width, sizes)
  var protein = inputs.protein_reader(proteins.count(), proteins.width, sizes)
  var findings = Findings { tally: Tally.new(proteins.width) }
  var next: Size? = none, is_in_step = false
  gene.seek_part(part)
  while gene.position() < part.end {
    gene_start = gene.position()
    gene.read_record()
    name = gene.name()
    if name.is_empty() { fail BadName {} }

    // The two files are often in the same order.
    number = proteins.find(name, if is_in_step { next } else { none }, edit protein) else {
      findings.orphans.push(name)
      findings.genes = proof_only(
        findings.genes + [
          Gene {
            code,
            allows_flanks,
            name,
            start: gene_start,
            bases: gene.letters.letters(),
            protein: none,
          },
        ]
      )
      continue
    }

    is_in_step = next == number
    next = number + 1
    protein.read_letters()
    if protein.letters.size != proteins.width { fail inputs.proteins.failure(:changed) }

    findings.judge(code, allows_flanks, gene, gene_start, protein, number)
  }

  findings
}

// Gives a row to the gene that's just been read, or else sets it aside.
inline fn Findings.judge(
  edit self,
  code: Code,
  allows_flanks: Bool,
  gene: Reader,
  gene_start: Size,
  protein: Reader,
  number: Size,
) {
  proved require protein.name() == gene.name()
  proved require is_one_sequence(gene.letters.letters())
  proved require is_one_sequence(protein.letters.letters())
  claim @genes.size == (old @genes).size + 1
  claim every judged in @genes {
    (old @genes).has(judged) or judged.allows_flanks == allows_flanks
  }

  found = placement_of(code, allows_flanks, gene.letters, protein.letters)
  spec both = Gene {
    code,
    allows_flanks,
    name: gene.name(),
    start: gene_start,
    bases: gene.letters.letters(),
    protein: number,
    protein_name: protein.name(),
    aligned: protein.letters.letters(),
    cut: found?.cut else Cut {},
  }

  prove both.is_threaded() == (found is not none)
  if found is some(placement) {
    prove both.cut == placement.cut and both.has_final_stop() == (placement.fit == :with_final_stop)
    @tally.add(protein.letters)
    @stop_count += Int(placement.fit == :with_final_stop)
    @rows.push(Row {
      protein: number,
      gene_start,
      cut: placement.cut,
      header_size: gene.header().size,
      checksum: checksum_of(number, gene, protein),
    })
  } else {
    reason = complaint(code, allows_flanks, gene.letters.letters(), protein.letters.letters())
    @rejections.push(SetAside { name: gene.name(), protein: number, reason })
  }

  @genes = proof_only(@genes + [both])
}

inline fn placement_of(
  code: Code,
  allows_flanks: Bool,
  gene: Sequence,
  protein: Sequence,
) -> Placement? {
  claim (result is not none) == is_accepted(code, allows_flanks, gene.letters(), protein.letters())
  claim if result is some(found) {
    is_placed(code, allows_flanks, gene.letters(), protein.letters(), found.cut)
      and (found.fit == :with_final_stop)
        == (gene.size - found.cut.before - found.cut.after
          > 3 * columns.without_gaps(protein.letters()).size)
  }

  if allows_flanks { return flanks.find(code, gene, protein) }
  Placement { fit: try encoding.fit_of(code, gene, protein) }
}

fn complaint(code: Code, allows_flanks: Bool, gene: [u8], protein: [u8]) -> Text {
  if allows_flanks { return flanks.complaint(code, gene, protein) }
  encoding.complaint(code, gene, protein)
}

// The findings of all the parts so far.
type Totals {
  tally: Tally,
  stop_count: Size = 0,
  pairings: Numbers,
  cuts: Cuts,
  batch_bits: Int where 0 <= it < 32,  // A batch has 1 << batch_bits proteins.
  batches: List<Batch>,
  rejections: List<SetAside> = [],
  orphans: Set<List<u8>> = Set(),
  genes: ProofOnly<List<Gene>> = proof_only([]),
  added: ProofOnly<Added> = proof_only(Added { parts: 0 }),
  is_whole: ProofOnly<Bool> = proof_only(true),  // It isn't once `add` has failed partway.
}
  claim if @is_whole {
    are_counted(@genes, @tally, @stop_count)
      and @batches.sum(batch => batch.row_count) == threaded_count(@genes)
  }
  claim if @is_whole {
    every gene in @genes {
      if gene.is_threaded() {
        has_row(@pairings, @cuts, gene)
      } else {
        @orphans.has(gene.name) or @rejections.any(entry => entry.name == gene.name)
      }
    }
  }
  claim if @is_whole {
    every number in 0..@pairings.count() {
      if @pairings.at(number) >= paired {
        @genes.any(gene => gene.is_threaded() and gene.protein == number)
      } else {
        @pairings.at(number) == unpaired or @rejections.any(entry => entry.protein == number)
      }
    }
  }
  claim if @is_whole {
    (every entry in @rejections {
      entry.protein is some(number) and @pairings.at(number) == rejected
    }) and every name in @orphans { has_orphan(@genes, name) }
  }

fn Totals.new(proteins: Catalog, sizes: Sizes) -> Totals {
  count = proteins.count()

  // A row takes three bytes for each column, and some for its header.
  batch_bits = (sizes.batch / (3 * proteins.width + 16) / 2).bit_width()
  batches = List.filled_by(count.ceil_div(1 << batch_bits), number => {
    Batch { first: number << batch_bits, end: min((number + 1) << batch_bits, count) }
  })

  Totals {
    tally: Tally.new(proteins.width),
    pairings: Numbers.zeros(count),
    cuts: Cuts.new(count),
    batch_bits,
    batches,
  }
}

fn Totals.add(edit self, take findings: Findings) {
  claim if succeeds {
    @is_whole == old @is_whole and @genes == old @genes + (old findings).genes
  }

  claim if succeeds { @added.parts == old @added.parts + 1 }
  claim @tally.width == old @tally.width and @pairings.count() == (old @pairings).count()

  spec was_whole = @is_whole
  spec genes = @genes + findings.genes
  @is_whole = proof_only(false)
  @tally.merge(findings.tally)
  @stop_count += findings.stop_count
  add_rows(findings.rows, edit @pairings, edit @cuts, edit @batches, @batch_bits)
  reject(findings.rejections, edit @pairings)
  @rejections.append(take findings.rejections)
  add_orphans(take findings.orphans, edit @orphans)
  @genes = proof_only(genes)
  @added = proof_only(Added { parts: @added.parts + 1 })
  @is_whole = proof_only(was_whole)
}

fn add_rows(
  added: [Row],
  edit pairings: Numbers,
  edit cuts: Cuts,
  edit batches: [Batch],
  batch_bits: Int,
) {
  claim pairings.count() == (old pairings).count()
  claim if succeeds {
    batches.sum(batch => batch.row_count)
      == (old batches).sum(batch => batch.row_count) + added.size
  }

  claim if succeeds {
    every row in added {
      pairings.at(row.protein) == paired + row.gene_start and cuts.at(row.protein) == row.cut
    }
  }

  claim every number: Int {
    if (old pairings).at(number) != unpaired { cuts.at(number) == (old cuts).at(number) }
  }

  claim every number: Int {
    pairings.at(number) == (old pairings).at(number)
      or ((old pairings).at(number) == unpaired
        and pairings.at(number) >= paired
        and added.any(row => row.protein == number))
  }

  for row in added {
    pair(edit pairings, row.protein, paired + row.gene_start)
    cuts.set(row.protein, row.cut)
    edit batch = batches[row.protein >> batch_bits]
    batch.row_count += 1
    batch.header_bytes += row.header_size
    batch.checksum +%= row.checksum
  }
}

fn reject(entries: [SetAside], edit pairings: Numbers) {
  claim pairings.count() == (old pairings).count()
  claim if succeeds {
    every entry in entries {
      if entry.protein is some(number) { pairings.at(number) == rejected }
    }
  }

  claim every number: Int {
    pairings.at(number) == (old pairings).at(number)
      or ((old pairings).at(number) == unpaired
        and pairings.at(number) == rejected
        and entries.any(entry => entry.protein == number))
  }

  for entry in entries {
    if entry.protein is some(number) { pair(edit pairings, number, rejected) }
  }
}

inline fn pair(edit pairings: Numbers, protein: Size, pairing: Size) {
  if pairings.get(protein) != unpaired { fail BadName {} }
  pairings.set(protein, pairing)
}

fn add_orphans(take names: List<List<u8>>, edit orphans: Set<List<u8>>) {
  claim if succeeds {
    every name: List<u8> {
      orphans.has(name) == ((old orphans).has(name) or (old names).has(name))
    }
  }

  for name in take names {
    if not orphans.add(name) { fail BadName {} }
  }
}

// Lists the proteins that have no row, in their order, and then the genes that have no protein.
fn list_set_aside(
  take rejections: List<SetAside>,
  orphans: Set<List<u8>>,
  pairings: Numbers,
  file: Source,
  proteins: Catalog,
  sizes: Sizes,
) -> List<SetAside> {
  claim if succeeds {
    every entry in old rejections { result.has(entry) }
  }

  claim if succeeds {
    every name in orphans { result.any(entry => entry.name == name) }
  }

  claim if succeeds {
    every number in 0..pairings.count() {
      if pairings.at(number) == unpaired { result.any(entry => entry.protein == number) }
    }
  }

  claim if succeeds {
    every entry in result {
      (old rejections).has(entry)
        or if entry.protein is some(number) {
          pairings.at(number) == unpaired
        } else {
          orphans.has(entry.name)
        }
    }
  }

  // No protein is said to have no gene while its gene is said to have no protein.
  claim if succeeds {
    every entry in result {
      (old rejections).has(entry) or entry.protein is none or not orphans.has(entry.name)
    }
  }

  var reader = Reader.new(file, sizes.window, 0), entries = rejections
  for protein in 0..pairings.count() {
    if pairings.get(protein) != unpaired { continue }
    reader.seek(proteins.start_of(protein))
    reader.read_header()

    // The search by name isn't proved to miss nothing, and a name may have changed since.
    if orphans.has(reader.name()) { fail file.failure(:changed) }
    entries.push(SetAside { name: reader.name(), protein, reason: "no gene has this name" })
  }

  entries.sort_by_int(entry => entry.protein else 0)
  entries.reserve_exact(orphans.size)
  for name in orphans {
    entries.push(SetAside { name, protein: none, reason: "no protein has this name" })
  }

  entries
}

// Reads a batch's sequences again, and adds their rows to `writer`.
pub fn Threading.write_batch<E>(
  self,
  batch: Batch,
  inputs: Inputs,
  trim: Trim,
  sizes: Sizes,
  edit writer: rows.Writer,
  write: fn(Track, Size, [u8]) fails E,
) {
  // It writes the row of each protein that has one, once and in order.
  claim if succeeds {
    Threading.write_row.calls.size == @rows_among(batch.first, batch.end)
  }

  claim before Threading.write_row(number: number, trim: used) {
    @pairings.at(number) >= paired
      and batch.first <= number < batch.end
      and Threading.write_row.calls.size == @rows_among(batch.first, number)
      and used.kept == trim.kept
  }

  count = @pairings.count()
  var gene = inputs.gene_reader(count, @width, sizes)
  var protein = inputs.protein_reader(count, @width, sizes)
  var coding = Sequence.new(), checksum: u64 = 0
  for number in batch.first..batch.end {
    if @pairings.get(number) < paired { continue }
    checksum +%= @write_row(
      number,
      inputs,
      edit gene,
      edit protein,
      edit coding,
      trim,
      edit writer,
      write,
    )
  }

  if checksum != batch.checksum { fail inputs.genes.failure(:changed) }
}

spec fn Threading.rows_among(self, first: Int, end: Int) -> Int {
  decreases max(end - first, 0)

  if end <= first {
    0
  } else {
    @rows_among(first, end - 1) + Int(@pairings.at(end - 1) >= paired)
  }
}

// What a row is made from.
spec fn Threading.threaded_part(self, number: Size, gene: [u8]) -> [u8] {
  if @allows_flanks { @cuts.at(number).coding_part(gene) } else { gene }
}

// Returns the checksum of what it read. `coding` is room for a gene without its flanks.
inline fn Threading.write_row<E>(
  self,
  number: Size,
  inputs: Inputs,
  edit gene: Reader,
  edit protein: Reader,
  edit coding: Sequence,
  trim: Trim,
  edit writer: rows.Writer,
  write: fn(Track, Size, [u8]) fails E,
) -> u64 {
  claim if succeeds {
    gene.header_start == @pairings.at(number) - paired
      and protein.header_start == @protein_starts.at(number)
  }

  claim if succeeds {
    threaded = @threaded_part(number, gene.letters.letters())
    letters =
      grid.laid_out(protein.letters.letters().first_items(@width), final_stop_count(@genes) > 0)
    every track: Track {
      writer.contents(track)
        == (old writer).contents(track)
          + grid.record(track, gene.header(), threaded, letters, trim.kept)
    }
  }

  checksum = @read_row(number, inputs, edit gene, edit protein)
  if @allows_flanks {
    cut = @cuts.get(number)
    coding.set_codons(gene.letters.letters()[cut.before..gene.letters.size - cut.after])
  }

  bases = if @allows_flanks { coding } else { gene.letters }
  spec part = @threaded_part(number, gene.letters.letters())
  prove sequence.is_padded(bases.letters(), part)
  has_stop_column = @fill_counts.size > @width
  if has_stop_column { protein.letters.push(genetic_code.stop) }
  needed = writer.add_row(gene.header(), bases, protein.letters, trim, write)
  proof grid.gaps_change_no_record(
    gene.header(),
    part,
    bases.letters(),
    protein.letters.letters(),
    trim.kept,
  )
  if needed != bases.size and not (has_stop_column and needed == bases.size + 3) {
    fail inputs.genes.failure(:changed)
  }

  prove protein.letters.letters()
    == grid.laid_out(protein.letters.letters().first_items(@width), final_stop_count(@genes) > 0)
  prove every track: Track {
    writer.contents(track)
      == (old writer).contents(track)
        + grid.record(track, gene.header(), part, protein.letters.letters(), trim.kept)
  }

  checksum
}

// Reads a row's gene and protein again, and returns their checksum.
inline fn Threading.read_row(
  self,
  number: Size,
  inputs: Inputs,
  edit gene: Reader,
  edit protein: Reader,
) -> u64 {
  claim if succeeds {
    gene.header_start == @pairings.at(number) - paired
      and protein.header_start == @protein_starts.at(number)
  }

  protein.seek(@protein_starts.get(number))
  protein.read_record() catch StrayMarker(_) { fail inputs.proteins.failure(:changed) }
  if protein.letters.size != @width { fail inputs.proteins.failure(:changed) }

  gene.seek(@pairings.get(number) - paired)
  gene.read_record() catch StrayMarker(_) { fail inputs.genes.failure(:changed) }
  cut = @cuts.get(number)
  if cut.before + cut.after > gene.letters.size { fail inputs.genes.failure(:changed) }
  checksum_of(number, gene, protein)
}

// Reads a batch's sequences again, and passes `add` the name, the bases and the cut of each gene.
pub fn Threading.each_gene<E>(
  self,
  batch: Batch,
  inputs: Inputs,
  sizes: Sizes,
  add: fn([u8], [u8], Cut) fails E,
) {
  count = @pairings.count()
  var gene = inputs.gene_reader(count, @width, sizes)
  var protein = inputs.protein_reader(count, @width, sizes)
  var checksum: u64 = 0
  for number in batch.first..batch.end {
    if @pairings.get(number) < paired { continue }
    checksum +%= @read_row(number, inputs, edit gene, edit protein)
    add(gene.name(), gene.letters.letters(), @cuts.get(number))
  }

  if checksum != batch.checksum { fail inputs.genes.failure(:changed) }
}
