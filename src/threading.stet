// Pairs genes with their aligned proteins, checks them, and counts the genes in each column. It
// keeps only where each sequence is, and the rows are read again when they're written.
import cores
import xxh
import ./catalog { Catalog }
import ./encoding
import ./fasta_reader { Part, Reader }
import ./genetic_code { Code }
import ./grid { Track }
import ./numbers { Numbers }
import ./rows
import ./shuffle { Trim }
import ./sizes { Sizes }
import ./source { Source }
import ./tally { Tally }

pub data Inputs { proteins: Source, genes: Source }

// These are for an alignment of `count` proteins by `width` columns.
fn Inputs.protein_reader(self, count: Size, width: Size, sizes: Sizes) -> Reader {
  Reader.new(@proteins, sizes.window, @proteins.size / count).for_many(width + 1)
}

fn Inputs.gene_reader(self, count: Size, width: Size, sizes: Sizes) -> Reader {
  Reader.new(@genes, sizes.window, @genes.size / count).for_many(3 * width + 3)
}

pub data SetAside { name: List<u8>, reason: Text }

const no_protein = "no protein has this name"

// The alignment before it's trimmed. Its rows are in the order of the proteins.
pub type Threading {
  pub readonly gene_count: Size,
  pub readonly fill_counts: List<Int>,  // There's one more than `width` if there's a stop column.
  pub readonly set_aside: List<SetAside>,
  pub readonly batches: List<Batch>,
  width: Size,
  protein_starts: Numbers,
  pairings: Numbers,
}

// Some consecutive proteins, whose rows are written together.
pub data Batch {
  first: Size,
  end: Size,
  row_count: Size = 0,
  header_bytes: Size = 0,
  checksum: u64 = 0,
}

// A batch's checksum is the sum of its rows'. It shows that the second read gave the letters that
// were checked and counted, since a file can change and keep its size and time.
inline fn checksum_of(number: Size, gene: Reader, protein: Reader) -> u64 {
  sum = xxh.xxh64(gene.header(), u64(number))
  protein.letters.checksum(gene.letters.checksum(sum))
}

// A protein's pairing is one of these, or `paired` plus the position of its gene.
const unpaired = 0
const rejected = 1
const paired = 2

// The ways that a file of proteins can fail to be an alignment.
pub type NotAligned = empty | uneven(name: Text, width: Size, first_width: Size)

pub fn NotAligned.message(self) -> Text {
  match self {
    :empty => "there are no proteins in it"
    :uneven(name, width, first_width) => {
      "the proteins aren't aligned, since {name} has length {width} and the first has {first_width}"
    }
  }
}

// The seed is for hashing names, and doesn't affect the result.
pub fn thread(code: Code, inputs: Inputs, sizes: Sizes, seed: u64) -> Threading {
  // Each protein either has a row or is set aside.
  tested claim if succeeds {
    result.gene_count + result.set_aside.count(entry => entry.reason != no_protein)
      == result.pairings.count()
  }

  proteins = catalog.build(inputs.proteins, sizes, seed)
  if misalignment_of(proteins) is some(problem) {
    // A mistake in the genes' format is reported first.
    _ = catalog.build(inputs.genes, sizes, seed)
    fail problem
  }

  var totals = cores.fold(
    fasta_reader.parts_of(inputs.genes, fasta_reader.first_record(inputs.genes), sizes.part),
    :in_order,
    Totals.new(proteins, sizes),
    part => check_part(code, inputs, proteins, part, sizes),
    (edit totals, take findings) => totals.add(findings),
  ) catch BadName(_) {
    // This finds which name is the first that's wrong, unless the file has changed.
    _ = catalog.build(inputs.genes, sizes, seed)
    fail inputs.genes.failure(:changed)
  }

  set_aside = totals.take_set_aside(inputs.proteins, proteins, sizes)
  Totals { tally, stop_count, batches, pairings, .. } = take totals
  var fill_counts = tally.into_counts()
  if stop_count > 0 { fill_counts.push(stop_count) }
  Threading {
    gene_count: batches.sum(batch => batch.row_count),
    fill_counts,
    set_aside,
    batches,
    width: proteins.width,
    protein_starts: proteins.into_starts(),
    pairings,
  }
}

fn misalignment_of(proteins: Catalog) -> NotAligned? {
  if proteins.uneven is some(odd) { return :uneven(odd.name, odd.width, proteins.width) }
  if proteins.width == 0 { :empty } else { none }
}

// A gene has no name, or one that's been used.
type BadName {}

type Row { protein: Size, gene_start: Size, header_size: Size, checksum: u64 }
type Rejection { protein: Size, entry: SetAside }

// What became of the genes in one part of their file.
type Findings {
  tally: Tally,
  stop_count: Size = 0,
  rows: List<Row> = [],
  rejections: List<Rejection> = [],
  orphans: List<List<u8>> = [],  // The names that no protein has.
}

fn check_part(code: Code, inputs: Inputs, proteins: Catalog, part: Part, sizes: Sizes) -> Findings {
  var gene = inputs.gene_reader(proteins.count(), proteins.width, sizes)
  var protein = inputs.protein_reader(proteins.count(), proteins.width, sizes)
  var findings = Findings { tally: Tally.new(proteins.width) }
  var next: Size? = none, is_in_step = false
  gene.seek_part(part)
  while gene.position() < part.end {
    gene_start = gene.position()
    gene.read_record()
    name = gene.name()
    if name.is_empty() { fail BadName {} }

    // The two files are often in the same order.
    number = proteins.find(name, if is_in_step { next } else { none }, edit protein) else {
      findings.orphans.push(name)
      continue
    }

    is_in_step = next == number
    next = number + 1
    protein.read_letters()
    if protein.letters.size != proteins.width { fail inputs.proteins.failure(:changed) }

    if encoding.fit_of(code, gene.letters, protein.letters) is some(fit) {
      findings.tally.add(protein.letters)
      findings.stop_count += Int(fit == :with_final_stop)
      findings.rows.push(Row {
        protein: number,
        gene_start,
        header_size: gene.header().size,
        checksum: checksum_of(number, gene, protein),
      })
    } else {
      reason = encoding.complaint(code, gene.letters.letters(), protein.letters.letters())
      findings.rejections.push(Rejection { protein: number, entry: SetAside { name, reason } })
    }
  }

  findings
}

// The findings of all the parts so far.
type Totals {
  tally: Tally,
  stop_count: Size = 0,
  pairings: Numbers,
  batch_bits: Int where 0 <= it < 32,  // A batch has 1 << batch_bits proteins.
  batches: List<Batch>,
  rejections: List<Rejection> = [],
  orphans: Set<List<u8>> = Set(),
}

fn Totals.new(proteins: Catalog, sizes: Sizes) -> Totals {
  count = proteins.count()

  // A row takes three bytes for each column, and some for its header.
  batch_bits = (sizes.batch / (3 * proteins.width + 16) / 2).bit_width()
  batches = List.filled_by(count.ceil_div(1 << batch_bits), number => {
    Batch { first: number << batch_bits, end: min((number + 1) << batch_bits, count) }
  })

  Totals { tally: Tally.new(proteins.width), pairings: Numbers.zeros(count), batch_bits, batches }
}

fn Totals.add(edit self, take findings: Findings) {
  @tally.merge(findings.tally)
  @stop_count += findings.stop_count
  for row in findings.rows {
    @pair(row.protein, paired + row.gene_start)
    edit batch = @batches[row.protein >> @batch_bits]
    batch.row_count += 1
    batch.header_bytes += row.header_size
    batch.checksum +%= row.checksum
  }

  for rejection in take findings.rejections {
    @pair(rejection.protein, rejected)
    @rejections.push(rejection)
  }

  for name in take findings.orphans {
    if not @orphans.add(name) { fail BadName {} }
  }
}

inline fn Totals.pair(edit self, protein: Size, pairing: Size) {
  if @pairings.get(protein) != unpaired { fail BadName {} }
  @pairings.set(protein, pairing)
}

// Lists the proteins that have no row, in their order, and then the genes that have no protein.
fn Totals.take_set_aside(
  edit self,
  file: Source,
  proteins: Catalog,
  sizes: Sizes,
) -> List<SetAside> {
  var reader = Reader.new(file, sizes.window, 0)
  for protein in 0..proteins.count() {
    if @pairings.get(protein) != unpaired { continue }
    reader.seek(proteins.start_of(protein))
    reader.read_header()
    entry = SetAside { name: reader.name(), reason: "no gene has this name" }
    @rejections.push(Rejection { protein, entry })
  }

  @rejections.sort_by_int(rejection => rejection.protein)
  var entries = List<SetAside>()
  entries.reserve_exact(@rejections.size + @orphans.size)
  rejections = @rejections.take()
  for rejection in take rejections { entries.push(rejection.entry) }
  for name in @orphans { entries.push(SetAside { name, reason: no_protein }) }

  entries
}

// Reads a batch's sequences again, and adds their rows to `writer`.
pub fn Threading.write_batch<E>(
  self,
  batch: Batch,
  inputs: Inputs,
  trim: Trim,
  sizes: Sizes,
  edit writer: rows.Writer,
  write: fn(Track, Size, [u8]) fails E,
) {
  count = @pairings.count()
  var gene = inputs.gene_reader(count, @width, sizes)
  var protein = inputs.protein_reader(count, @width, sizes)
  has_stop_column = @fill_counts.size > @width
  var header_bytes = 0, checksum: u64 = 0
  for number in batch.first..batch.end {
    pairing = @pairings.get(number)
    if pairing < paired { continue }

    protein.seek(@protein_starts.get(number))
    protein.read_record()
    if protein.letters.size != @width { fail inputs.proteins.failure(:changed) }

    gene.seek(pairing - paired)
    gene.read_record()
    header = gene.header()
    header_bytes += header.size
    checksum +%= checksum_of(number, gene, protein)

    if has_stop_column { protein.letters.push(genetic_code.stop) }
    needed = writer.add_row(header, gene.letters, protein.letters, trim, write)
    size = gene.letters.size
    if needed != size and not (has_stop_column and needed == size + 3) {
      fail inputs.genes.failure(:changed)
    }
  }

  if header_bytes != batch.header_bytes or checksum != batch.checksum {
    fail inputs.genes.failure(:changed)
  }
}
