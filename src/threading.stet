// Pairs genes with their aligned proteins, checks them, and counts the genes in each column. It
// keeps only where each sequence is, and the rows are read again when they're written.
//
// `thread` has the cores judge the parts of the genes' file (judging), and adds up what they find
// (totals). Its result can then read the rows again (rereading). The claims are about a list of all
// the genes, which only the proofs keep (proofs/threading).
part threading/judging, threading/totals, threading/rereading, proofs/threading

import cores
import xxh
import ./catalog { Catalog }
import ./columns
import ./cuts { Cuts }
import ./encoding
import ./fasta_reader { Part, Reader, StrayMarker, is_one_sequence }
import ./flanks { Cut, Placement }
import ./genetic_code { Code }
import ./grid { Track }
import ./numbers { Numbers }
import ./rows
import ./sequence { Sequence }
import ./shuffle { Trim }
import ./sizes { Sizes }
import ./source { Source }
import ./tally { Tally }

pub data Inputs { proteins: Source, genes: Source }

// These are for an alignment of `count` proteins by `width` columns.
fn Inputs.protein_reader(self, count: Size, width: Size, sizes: Sizes) -> Reader {
  Reader.new(@proteins, sizes.window, @proteins.size / count).for_many(width + 1)
}

fn Inputs.gene_reader(self, count: Size, width: Size, sizes: Sizes) -> Reader {
  Reader.new(@genes, sizes.window, @genes.size / count).for_many(3 * width + 3)
}

// `protein` is the number of the protein with this name, if there is one.
pub data SetAside { name: List<u8>, protein: Size?, reason: Text }

// The alignment before it's trimmed. Its rows are in the order of the proteins.
pub type Threading {
  pub readonly gene_count: Size,
  pub readonly fill_counts: List<Int>,  // There's one more than `width` if there's a stop column.
  pub readonly set_aside: List<SetAside>,
  pub readonly batches: List<Batch>,
  pub readonly allows_flanks: Bool,
  pub readonly cuts: Cuts,
  width: Size,
  protein_starts: Numbers,
  pairings: Numbers,
  genes: ProofOnly<List<Gene>>,
}
  // Each count is that of the threaded genes that fill its column.
  claim @gene_count == threaded_count(@genes)
  claim @fill_counts.size == @width + Int(final_stop_count(@genes) > 0)
  claim every column, count in @fill_counts {
    count == if column < @width { fill_count(@genes, column) } else { final_stop_count(@genes) }
  }

  // A gene that encodes its protein has a row of the alignment's width, and any other is set aside.
  claim every gene in @genes {
    if gene.is_threaded() {
      gene.aligned.size == @width and has_row(@pairings, @cuts, gene)
    } else {
      @set_aside.any(entry => entry.name == gene.name)
    }
  }

  // A protein either has the row of a gene that encodes it, or is set aside.
  claim every number in 0..@pairings.count() {
    if @pairings.at(number) >= paired {
      @genes.any(gene => gene.is_threaded() and gene.protein == number)
    } else {
      @set_aside.any(entry => entry.protein == number)
    }
  }

  // Nothing else is set aside.
  claim every entry in @set_aside {
    if entry.protein is some(number) {
      @pairings.at(number) < paired
    } else {
      has_orphan(@genes, entry.name)
    }
  }

// Some consecutive proteins, whose rows are written together.
pub data Batch {
  first: Size,
  end: Size,
  row_count: Size = 0,
  header_bytes: Size = 0,
  checksum: u64 = 0,
}

// A batch's checksum is the sum of its rows'. It shows that the second read gave the letters that
// were checked and counted, since a file can change and keep its size and time.
inline fn checksum_of(number: Size, gene: Reader, protein: Reader) -> u64 {
  sum = xxh.xxh64(gene.header(), u64(number))
  protein.letters.checksum(gene.letters.checksum(sum))
}

// A protein's pairing is one of these, or `paired` plus the position of its gene.
const unpaired = 0
const rejected = 1
const paired = 2

// The ways that a file of proteins can fail to be an alignment.
pub type NotAligned = empty | uneven(name: Text, width: Size, first_width: Size)

pub fn NotAligned.message(self) -> Text {
  match self {
    :empty => "there are no proteins in it"
    :uneven(name, width, first_width) => {
      "the proteins aren't aligned, since {name} has length {width} and the first has {first_width}"
    }
  }
}

// The seed is for hashing names, and doesn't affect the result.
pub fn thread(
  code: Code,
  inputs: Inputs,
  sizes: Sizes,
  seed: u64,
  allows_flanks: Bool,
) -> Threading {
  claim if succeeds { result.pairings.count() == result.protein_starts.count() }

  // Every gene is judged, and later written, by the rule that was asked for.
  claim if succeeds {
    result.allows_flanks == allows_flanks
      and every gene in result.genes { gene.allows_flanks == allows_flanks }
  }

  proteins = catalog.build(inputs.proteins, sizes, seed)
  if misalignment_of(proteins) is some(problem) {
    // A mistake in the genes' format is reported first.
    _ = catalog.build(inputs.genes, sizes, seed)
    fail problem
  }

  parts = fasta_reader.parts_of(inputs.genes, fasta_reader.first_record(inputs.genes), sizes.part)
  totals = cores.fold(
    parts,
    :in_order,
    Totals.new(proteins, sizes),
    part => check_part(code, allows_flanks, inputs, proteins, part, sizes),
    (edit totals, take findings) => totals.add(findings),
  ) catch BadName(_) | StrayMarker(_) {
    // This finds the genes' first mistake, unless a file has changed.
    _ = catalog.build(inputs.genes, sizes, seed)
    fail inputs.genes.failure(:changed)
  }

  // No part's genes are left out of the list that the claims are about.
  prove totals.is_whole and totals.added.parts == parts.size
  Totals { tally, stop_count, batches, pairings, cuts, rejections, orphans, genes, .. } =
    take totals
  set_aside = list_set_aside(rejections, orphans, pairings, inputs.proteins, proteins, sizes)
  var fill_counts = tally.into_counts()
  if stop_count > 0 { fill_counts.push(stop_count) }
  Threading {
    gene_count: batches.sum(batch => batch.row_count),
    fill_counts,
    set_aside,
    batches,
    allows_flanks,
    cuts,
    width: proteins.width,
    protein_starts: proteins.into_starts(),
    pairings,
    genes,
  }
}

fn misalignment_of(proteins: Catalog) -> NotAligned? {
  if proteins.uneven is some(odd) { return :uneven(odd.name, odd.width, proteins.width) }
  if proteins.width == 0 { :empty } else { none }
}

// A gene has no name, or one that's been used.
type BadName {}
