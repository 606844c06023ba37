// Why the search may leave out the last starts, and what's known of the part that it finds.
part of flanks

proof fn late_starts_fail(code: Code, gene: [u8], residues: [u8]) {
  require not residues.is_empty()
  claim every start in 0..gene.size {
    if fits_at(code, gene, residues, start) { start < gene.size - 3 * (residues.size - 1) }
  } by {
    prove if fits_at(code, gene, residues, start) {
      agrees_in(code, gene[start..], residues, residues.size - 1)
    }
  }
}

pub spec fn is_coding(code: Code, coding: [u8], residues: [u8]) -> Bool {
  end = 3 * residues.size
  (every index in 0..residues.size { agrees_in(code, coding, residues, index) })
    and (coding.size <= end or (coding.size == end + 3 and code.surely_encodes(coding[end..], '*')))
}

pub proof fn cut_leaves_coding(code: Code, gene: [u8], residues: [u8], cut: Cut) {
  require is_cut(code, gene, residues, cut)
  claim cut.before + cut.after <= gene.size and is_coding(code, cut.coding_part(gene), residues)

  prove every index in 0..residues.size {
    agrees_in(code, cut.coding_part(gene), residues, index)
  } by {
    prove agrees_in(code, gene[cut.before..], residues, index)
  }
}
