// Finds the part of a transcript or a fragment that encodes its protein. What comes before and
// after that coding part are the gene's flanks.
import ./columns
import ./encoding { Fit, block_codons }
import ./genetic_code { Code }
import ./sequence { Sequence }

// How many bases each of a gene's flanks has.
pub data Cut { before: Size = 0, after: Size = 0 }

pub inline fn Cut.is_empty(self) -> Bool { @before == 0 and @after == 0 }

pub data Placement { cut: Cut = Cut {}, fit: Fit }

// Returns the earliest place where an aligned protein fits in the gene, or none if there isn't one.
pub simd fn find(code: Code, gene: Sequence, protein: Sequence) -> Placement? {
  residues = columns.residues_of(protein.letters())
  if residues.is_empty() {
    return Placement { fit: try encoding.fit_of(code, gene, protein) }
  }

  // The last residue needs only one base.
  bases = gene.letters()
  for start in 0..bases.size - 3 * (residues.size - 1) {
    if run_end(code, bases[start..], residues, 0) < residues.size { continue }

    end = min(start + 3 * residues.size, bases.size)
    if end + 3 <= bases.size and code.translate(bases[end..end + 3]) == genetic_code.stop {
      return Placement {
        cut: Cut { before: start, after: bases.size - end - 3 },
        fit: :with_final_stop,
      }
    }

    return Placement { cut: Cut { before: start, after: bases.size - end }, fit: :exact }
  }

  none
}

// Says where a gene first disagrees with an aligned protein at the likeliest place, for one that
// `find` has refused.
pub fn complaint(code: Code, gene: [u8], protein: [u8]) -> Text {
  residues = columns.residues_of(protein)
  if residues.is_empty() { return encoding.complaint(code, gene, protein) }

  start = likeliest_start(code, gene, residues)
  index = run_end(code, gene[start..], residues, 0)
  if index == residues.size { panic("the protein fits in the gene") }
  encoding.describe(code, gene, residues, index, start)
}

// The first residue is left out of each run, so that an odd start codon can't hide the right place.
simd fn likeliest_start(code: Code, gene: [u8], residues: [u8]) -> Size {
  require not residues.is_empty()

  var best: Size = 0, best_end: Size = 1
  for start in 0..gene.size {
    // A run can only be longer if it passes the residue where the best one ended.
    if best_end == residues.size { break }
    if not residue_agrees(code, gene[start..], residues, best_end) { continue }

    end = run_end(code, gene[start..], residues, 1)
    if end > best_end { (best, best_end) = (start, end) }
  }

  best
}

// Returns the first residue from `first` on that disagrees, or `residues.size` if none does. `rest`
// is the gene from the base where the protein is being tried.
inline fn run_end(code: Code, rest: [u8], residues: [u8], first: Size) -> Size {
  require first <= residues.size

  var index = first
  while index < residues.size and residue_agrees(code, rest, residues, index) {
    index += 1

    // Most runs end at once, so only a long one is tried a block at a time.
    while index % block_codons == 0
        and index + block_codons <= min(residues.size, rest.size / 3)
        and encoding.is_plain_match(code, rest, residues, index) {
      index += block_codons
    }
  }

  index
}

inline fn residue_agrees(code: Code, rest: [u8], residues: [u8], index: Size) -> Bool {
  require index < residues.size

  at = 3 * index
  if at + 3 <= rest.size {
    return encoding.agrees(code, rest[at..at + 3], residues[index], index == 0)
  }

  if index < residues.size - 1 or at >= rest.size { return false }
  second = if at + 1 < rest.size { rest[at + 1] } else { 'N' }
  encoding.agrees(code, [rest[at], second, 'N'], residues[index], index == 0)
}
