// Finds the part of a transcript or a fragment that encodes its protein. What comes before and
// after that coding part are the gene's flanks.
part proofs/flanks

import ./columns
import ./encoding { Fit, block_codons }
import ./genetic_code { Code }
import ./sequence { Sequence }

// How many bases each of a gene's flanks has.
pub data Cut { before: Size = 0, after: Size = 0 }

pub inline fn Cut.is_empty(self) -> Bool { @before == 0 and @after == 0 }

// What's left of a gene without its flanks.
pub spec fn Cut.coding_part(self, gene: [u8]) -> [u8] {
  gene.slice(@before, gene.size - @after) else []
}

pub data Placement { cut: Cut = Cut {}, fit: Fit }

// Returns the earliest place where an aligned protein fits in the gene, or none if there isn't one.
pub simd fn find(code: Code, gene: Sequence, protein: Sequence) -> Placement? {
  spec wanted = columns.without_gaps(protein.letters())
  claim (result is not none) == fits(code, gene.letters(), wanted)
  claim if result is some(found) {
    is_cut(code, gene.letters(), wanted, found.cut)
      and (found.fit == :with_final_stop)
        == (gene.size - found.cut.before - found.cut.after > 3 * wanted.size)
  }

  residues = columns.residues_of(protein.letters())
  if residues.is_empty() {
    return Placement { fit: try encoding.fit_of(code, gene, protein) }
  }

  // The last residue needs only one base.
  bases = gene.letters()
  for start in 0..bases.size - 3 * (residues.size - 1) {
    invariant every earlier in 0..start { not fits_at(code, bases, residues, earlier) }

    if run_end(code, bases[start..], residues, 0) < residues.size { continue }

    end = min(start + 3 * residues.size, bases.size)
    if end + 3 <= bases.size and code.translate(bases[end..end + 3]) == genetic_code.stop {
      return Placement {
        cut: Cut { before: start, after: bases.size - end - 3 },
        fit: :with_final_stop,
      }
    }

    return Placement { cut: Cut { before: start, after: bases.size - end }, fit: :exact }
  }

  none
}

// Whether a residue agrees with its codon, in the rest of a gene from some base on. The gene may
// end one or two bases into the last residue's codon, and N then stands for the missing ones.
pub spec fn agrees_in(code: Code, rest: [u8], residues: [u8], index: Int) -> Bool {
  at = 3 * index
  encoding.agrees_at(code, rest, residues, index)
    or (0 <= index == residues.size - 1
      and 1 <= rest.size - at <= 2
      and encoding.stands_for(
        code,
        [rest[at], rest.get(at + 1) else 'N', 'N'],
        residues[index],
        index == 0,
      ))
}

pub spec fn fits_at(code: Code, gene: [u8], residues: [u8], start: Int) -> Bool {
  0 <= start < gene.size
    and every index in 0..residues.size { agrees_in(code, gene[start..], residues, index) }
}

pub spec fn fits(code: Code, gene: [u8], residues: [u8]) -> Bool {
  if residues.is_empty() { return encoding.is_encoded(code, gene, residues) }
  any start in 0..gene.size { fits_at(code, gene, residues, start) }
}

// Whether the cut leaves the earliest place that fits, along with any sure stop that comes next.
pub spec fn is_cut(code: Code, gene: [u8], residues: [u8], cut: Cut) -> Bool {
  if residues.is_empty() {
    return encoding.is_encoded(code, gene, residues) and cut.is_empty()
  }

  end = cut.before + 3 * residues.size
  has_stop = end + 3 <= gene.size and code.surely_encodes(gene[end..end + 3], '*')
  fits_at(code, gene, residues, cut.before)
    and (every earlier in 0..cut.before { not fits_at(code, gene, residues, earlier) })
    and gene.size - cut.after == if has_stop { end + 3 } else { min(end, gene.size) }
}

// Rule 9. A gene that's accepted whole still is, and loses nothing, so its row is the same.
pub proof fn whole_gene_is_kept(code: Code, gene: [u8], residues: [u8], cut: Cut) {
  require encoding.is_encoded(code, gene, residues)
  claim fits(code, gene, residues)
  claim if is_cut(code, gene, residues, cut) { cut.is_empty() and cut.coding_part(gene) == gene }

  prove if not residues.is_empty() { fits_at(code, gene, residues, 0) }
}

// Says where a gene first disagrees with an aligned protein at the likeliest place, for one that
// `find` has refused.
pub fn complaint(code: Code, gene: [u8], protein: [u8]) -> Text {
  claim before encoding.describe(_, described, residues, index, start) {
    described == gene
      and residues == columns.without_gaps(protein)
      and if not residues.is_empty() {
        is_likeliest(code, gene, residues, start)
          and index == first_wrong(code, gene[start..], residues, 0)
      }
  }

  residues = columns.residues_of(protein)
  if residues.is_empty() { return encoding.complaint(code, gene, protein) }

  start = likeliest_start(code, gene, residues)
  index = run_end(code, gene[start..], residues, 0)
  if index == residues.size { panic("the protein fits in the gene") }
  encoding.describe(code, gene, residues, index, start)
}

// The first residue from `index` on that disagrees, or `residues.size` if none does.
spec fn first_wrong(code: Code, rest: [u8], residues: [u8], index: Int) -> Int {
  decreases max(residues.size - index, 0)
  claim index <= result <= max(index, residues.size) and not agrees_in(code, rest, residues, result)
  claim every earlier in index..result { agrees_in(code, rest, residues, earlier) }

  if not agrees_in(code, rest, residues, index) { return index }
  first_wrong(code, rest, residues, index + 1)
}

// Whether no start has a longer run from the second residue on, and no earlier one has as long a
// run.
spec fn is_likeliest(code: Code, gene: [u8], residues: [u8], start: Int) -> Bool {
  0 <= start < max(gene.size, 1) and every other in 0..gene.size {
    first_wrong(code, gene[other..], residues, 1) + Int(other < start)
      <= first_wrong(code, gene[start..], residues, 1)
  }
}

// The first residue is left out of each run, so that an odd start codon can't hide the right place.
simd fn likeliest_start(code: Code, gene: [u8], residues: [u8]) -> Size {
  require not residues.is_empty()
  claim is_likeliest(code, gene, residues, result)

  var best: Size = 0, best_end: Size = 1
  for start in 0..gene.size {
    invariant best < max(start, 1) and 1 <= best_end <= residues.size
    invariant best_end == if start == 0 { 1 } else { first_wrong(code, gene[best..], residues, 1) }
    invariant every other in 0..start {
      first_wrong(code, gene[other..], residues, 1) + Int(other < best) <= best_end
    }

    // A run can only be longer if it passes the residue where the best one ended.
    if best_end == residues.size { break }
    if not residue_agrees(code, gene[start..], residues, best_end) { continue }

    end = run_end(code, gene[start..], residues, 1)
    if end > best_end { (best, best_end) = (start, end) }
  }

  best
}

// Returns the first residue from `first` on that disagrees, or `residues.size` if none does. `rest`
// is the gene from the base where the protein is being tried.
inline fn run_end(code: Code, rest: [u8], residues: [u8], first: Size) -> Size {
  require first <= residues.size
  claim result == first_wrong(code, rest, residues, first)

  var index = first
  while index < residues.size and residue_agrees(code, rest, residues, index) {
    index += 1

    // Most runs end at once, so only a long one is tried a block at a time.
    while index % block_codons == 0
        and index + block_codons <= min(residues.size, rest.size / 3)
        and encoding.is_plain_match(code, rest, residues, index) {
      invariant first <= index <= first_wrong(code, rest, residues, first)

      index += block_codons
    }
  }

  index
}

inline fn residue_agrees(code: Code, rest: [u8], residues: [u8], index: Size) -> Bool {
  require index < residues.size
  claim result == agrees_in(code, rest, residues, index)

  at = 3 * index
  if at + 3 <= rest.size {
    return encoding.agrees(code, rest[at..at + 3], residues[index], index == 0)
  }

  if index < residues.size - 1 or at >= rest.size { return false }
  second = if at + 1 < rest.size { rest[at + 1] } else { 'N' }
  encoding.agrees(code, [rest[at], second, 'N'], residues[index], index == 0)
}
