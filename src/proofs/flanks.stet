// Why the search may leave out the last starts.
part of flanks

proof fn late_starts_fail(code: Code, gene: [u8], residues: [u8]) {
  require not residues.is_empty()
  claim every start in 0..gene.size {
    if fits_at(code, gene, residues, start) { start < gene.size - 3 * (residues.size - 1) }
  } by {
    prove if fits_at(code, gene, residues, start) {
      agrees_in(code, gene[start..], residues, residues.size - 1)
    }
  }
}
