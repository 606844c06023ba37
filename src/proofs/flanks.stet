// What's known of the part of a gene that the search finds.
part of flanks

pub spec fn is_coding(code: Code, coding: [u8], residues: [u8]) -> Bool {
  end = 3 * residues.size
  (every index in 0..residues.size { agrees_in(code, coding, residues, index) })
    and (coding.size <= end or (coding.size == end + 3 and code.surely_encodes(coding[end..], '*')))
}

pub proof fn cut_leaves_coding(code: Code, gene: [u8], residues: [u8], cut: Cut) {
  require is_cut(code, gene, residues, cut)
  claim cut.before + cut.after <= gene.size and is_coding(code, cut.coding_part(gene), residues)
}
