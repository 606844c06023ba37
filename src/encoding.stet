// Checks that a gene encodes a protein. A protein's residues are its letters without the gaps.
part proofs/encoding

import masks
import ./columns
import ./genetic_code { Code }
import ./sequence { Sequence }
import ./vectors { Vector, lanes }

// A gene that encodes its protein may go on with a stop codon.
pub type Fit = exact | with_final_stop

// Returns none unless the gene encodes an aligned protein. The gene's translation is spread out to
// the protein's columns, 64 at a time, so the gaps don't have to be removed first.
pub simd fn fit_of(code: Code, gene: Sequence, protein: Sequence) -> Fit? {
  spec residues = columns.without_gaps(protein.letters())
  claim (result is not none) == is_encoded(code, gene.letters(), residues)
  claim if result is some(fit) {
    gene.size == 3 * residues.size + 3 * Int(fit == :with_final_stop)
  }

  bases = gene.padded()
  aligned = protein.padded()
  var at: Size = 0
  for column in 0..protein.size by lanes {
    invariant at == 3 * columns.residues_before(protein.letters(), column)

    // The padding agrees with no residue, so `at` never passes the gene's end.
    invariant agrees_before(code, gene.letters(), protein.letters(), column) and at <= gene.size

    block = aligned[column..column + lanes]
    letters = vectors.load(block, 0)
    proof block_is_judged(code, gene, protein, column, letters)
    if not block_agrees(code, bases[at..at + 3 * lanes], block, letters, at == 0) { return none }
    at += 3 * columns.residue_count(letters)
  }

  proof all_columns_agree(code, gene.letters(), protein.letters())
  if at == gene.size { return :exact }
  if at + 3 == gene.size and code.translate(bases[at..at + 3]) == genetic_code.stop {
    return :with_final_stop
  }

  none
}

// `letters` is `block` in a register, which a lookup by lane would push out to memory.
inline fn block_agrees(
  code: Code,
  codons: [u8],
  block: [u8],
  letters: Vector,
  is_first: Bool,
) -> Bool {
  require codons.size == 3 * lanes, block.size == lanes
  proved require every lane in 0..lanes { letters[lane] == block[lane] }
  claim result == every lane in 0..lanes { lane_agrees(code, codons, letters, is_first, lane) }

  expected = vectors.shuffle(translate_block(code, codons), columns.ranks_in(letters))

  // What's left in doubt is an ambiguous codon or the like, if it isn't a disagreement.
  var doubts = columns.filled_in(letters) & masks.bitmask_x64(
    lane => (expected[lane] == 0) | (expected[lane] != letters[lane].upper_ascii())
  )

  while doubts != 0 {
    invariant every lane in 0..lanes {
      if has_bit(doubts, lane) {
        columns.is_filled(letters, lane)
      } else {
        lane_agrees(code, codons, letters, is_first, lane)
      }
    }

    lane = masks.first_set_bit(doubts)
    start = 3 * columns.rank_of(letters, lane)
    if not agrees(code, codons[start..start + 3], block[lane], is_first and start == 0) {
      return false
    }

    doubts = masks.clear_first_set_bit(doubts)
  }

  true
}

inline fn translate_block(code: Code, codons: [u8]) -> Vector {
  require codons.size == 3 * lanes
  claim every lane in 0..lanes {
    result[lane] == 0 or code.translate(codons[3 * lane..3 * lane + 3]) == result[lane]
  }

  first = vectors.bases_at(codons, 0)
  second = vectors.bases_at(codons, 1)
  third = vectors.bases_at(codons, 2)
  var letters = [u8(0); lanes]
  for lane in 0..lanes {
    letters[lane] = code.translate_plain(first[lane], second[lane], third[lane])
  }

  letters
}

// Says where a gene first disagrees with an aligned protein, for one that `fit_of` has refused.
pub fn complaint(code: Code, gene: [u8], protein: [u8]) -> Text {
  residues = columns.residues_of(protein)
  index = first_disagreement(code, gene, residues) else panic("the gene encodes its protein")
  describe(code, gene, residues, index)
}

pub const block_codons = 32

// Returns the index of the first residue that the gene doesn't encode, or none if it encodes the
// whole protein. The index is `residues.size` if the gene goes on with more than a stop codon.
pub simd fn first_disagreement(code: Code, gene: [u8], residues: [u8]) -> Size? {
  claim (result is none) == is_encoded(code, gene, residues)
  claim if result is some(index) {
    index <= residues.size
      and (every earlier in 0..index { agrees_at(code, gene, residues, earlier) })
      and (index == residues.size or not agrees_at(code, gene, residues, index))
  }

  shared_count = min(gene.size / 3, residues.size)
  var at: Size = 0
  while at < shared_count {
    // Each block is either cleared whole or searched in order, so what's found is the first.
    invariant every earlier in 0..at { agrees_at(code, gene, residues, earlier) }

    end = min(at + block_codons, shared_count)
    if end - at < block_codons or not is_plain_match(code, gene, residues, at) {
      for index in at..end {
        codon = gene[3 * index..3 * index + 3]
        if not agrees(code, codon, residues[index], index == 0) { return index }
      }
    }

    at = end
  }

  if shared_count < residues.size { return shared_count }

  rest = gene[3 * residues.size..]
  if rest.is_empty() or (rest.size == 3 and code.translate(rest) == genetic_code.stop) {
    return none
  }

  residues.size
}

// Tests a block of codons at once. Most blocks pass, but one with an ambiguous codon or the like
// has to be looked at again by `agrees`.
pub inline fn is_plain_match(code: Code, gene: [u8], residues: [u8], at: Size) -> Bool {
  require at + block_codons <= residues.size, 3 * (at + block_codons) <= gene.size
  claim if result {
    every index in at..at + block_codons { agrees_at(code, gene, residues, index) }
  }

  var letters = [u8(0); block_codons]
  for lane in 0..block_codons {
    start = 3 * (at + lane)
    letters[lane] = code.translate_plain(gene[start], gene[start + 1], gene[start + 2])
  }

  masks.bitmask_x32(
    lane => (letters[lane] == 0) | (letters[lane] != residues[at + lane].upper_ascii())
  ) == 0
}

pub fn agrees(code: Code, codon: [u8], residue: u8, is_first: Bool) -> Bool {
  require codon.size == 3
  claim result == stands_for(code, codon, residue, is_first)
  claim if code.translate(codon) == residue.upper_ascii() { result }

  // Only B, Z, J and X, or an M at the start, may differ from what the table gives.
  claim if result and code.translate(codon) != residue.upper_ascii() {
    residue.upper_ascii() is 'B' | 'Z' | 'J' | 'X' or (is_first and residue is 'M' | 'm')
  }

  // Past the start, a codon that may be a stop, or that the table may lack, isn't taken for any
  // amino acid but X.
  claim if result and not is_first and residue is not 'X' | 'x' | '*' {
    code.surely_encodes_amino_acid(codon)
  }

  match residue.upper_ascii() {
    genetic_code.unknown => code.translate(codon) is some(letter) and letter != genetic_code.stop
    'M' if is_first => code.is_in(:start, codon)
    'B' => code.is_in(:b, codon)
    'Z' => code.is_in(:z, codon)
    'J' => code.is_in(:j, codon)
    capital => code.translate(codon) == capital
  }
}

// The rule for one codon, in terms of the user's table and not of the code that applies it.
pub spec fn stands_for(code: Code, codon: [u8], residue: u8, is_first: Bool) -> Bool {
  opaque

  // The vector code only looks for the table's own letter, which always agrees.
  claim if codon.size == 3 and code.translate(codon) == residue.upper_ascii() { result }

  match residue.upper_ascii() {
    'X' => code.may_encode_amino_acid(codon)
    'M' if is_first => code.surely_starts(codon)
    'B' => code.surely_encodes_one_of(codon, 'D', 'N', 'B')
    'Z' => code.surely_encodes_one_of(codon, 'E', 'Q', 'Z')
    'J' => code.surely_encodes_one_of(codon, 'I', 'L', 'J')
    capital => code.surely_encodes(codon, capital)
  }
}

pub spec fn agrees_at(code: Code, gene: [u8], residues: [u8], index: Int) -> Bool {
  0 <= index < residues.size
    and 3 * index + 3 <= gene.size
    and stands_for(code, gene[3 * index..3 * index + 3], residues[index], index == 0)
}

pub spec fn is_encoded(code: Code, gene: [u8], residues: [u8]) -> Bool {
  end = 3 * residues.size
  (every index in 0..residues.size { agrees_at(code, gene, residues, index) })
    and (gene.size == end or (gene.size == end + 3 and code.surely_encodes(gene[end..], '*')))
}

// Says in words how the residue at this index disagrees, if the first one's codon is at `start`.
pub fn describe(code: Code, gene: [u8], residues: [u8], index: Size, start: Size = 0) -> Text {
  require start + 3 * index <= gene.size

  at = start + 3 * index
  rest = gene[at..]
  residue = residues.get(index)
    else return "the protein ends after {index.with_noun("residue", "residues")}, but the gene has "
      + "{rest.size.with_noun("more base", "more bases")}, starting with {shown(rest.first_items(3))}"

  expected = "residue {index + 1} is {shown([residue])}"
  if rest.size < 3 {
    return "{expected}, but the gene ends after {gene.size.with_noun("base", "bases")}"
  }

  meaning = match code.translate(rest[..3]) {
    none => "isn't in the table"
    some(genetic_code.stop) => "is a stop"
    some(genetic_code.unknown) => "is ambiguous"
    some(letter) => "encodes {Char(letter)}"
  }

  "{expected}, but {shown(rest[..3])} at bases {at + 1}-{at + 3} {meaning}"
}

// Spells out any byte that a terminal or a spreadsheet wouldn't show.
fn shown(letters: [u8]) -> Text {
  letters.map(byte => if byte is '!'..='~' { "{Char(byte)}" } else { "\\x{byte.hex(2)}" }).join("")
}
