import ./samples { sequence_of, standard_code }

// Shows the coding part in brackets.
fn placed(gene: Str, protein: Str, code: Code = standard_code()) -> Text? {
  found = try find(code, sequence_of(gene), sequence_of(protein))
  end = gene.size - found.cut.after
  residue_count = protein.bytes.count(letter => letter is not '-' | '.')
  expect (found.fit == :with_final_stop) == (end - found.cut.before > 3 * residue_count)
  "{gene[..found.cut.before]}[{gene[found.cut.before..end]}]{gene[end..]}"
}

test "the coding part may start at any base, and the flanks may hold anything" {
  before = each("", "c", "cc", "ccg", "-.>?*", "é")
  after = each("", "t", "ta", "ttt", "---", "cTAA")
  expect placed("{before}ATGaaaUGG{after}", "-MK.w") == "{before}[ATGaaaUGG]{after}"
}

test "only the given strand is searched" { expect placed("CCATTTCAT", "MKW") is none }

test "the earliest place is taken, in whichever frame" {
  expect placed("CAAAAAAAAAA", "KK") == "C[AAAAAA]AAAA"
  expect placed("ATGCCCCTGAAAAAGATGAAAAAATAA", "MKK") == "ATGCCC[CTGAAAAAG]ATGAAAAAATAA"
}

test "only the coding part's first codon may be a start" {
  expect placed("CCYTGAAA", "MK") == "CC[YTGAAA]"
  expect placed("CAAACTG", "KM") is none
}

test "a sure stop after the last residue belongs to the coding part" {
  stop = each("TAA", "uga", "TAR")
  expect placed("CATG{stop}TAG", "M") == "C[ATG{stop}]TAG"
  expect placed("CATGTAG{stop}", "M*") == "C[ATGTAG{stop}]"
}

test "what's only perhaps a stop is a flank" {
  after = each("TAN", "TA", "TRR", "TA-")
  expect placed("ATG{after}", "M") == "[ATG]{after}"
}

test "the last codon may be cut short if it agrees with N for the missing bases" {
  expect placed("CAAAGC", "KA") == "C[AAAGC]"
  expect placed("CAAAG", "KX") == "C[AAAG]"
  expect placed("CAAAGA", "KD") is none
  expect placed("CAAAG", "KA") is none
  expect placed("CAAA", "KX") is none
}

test "only the gene's end cuts a codon short" {
  expect placed(each("AAAGC-", "AAAGC?T"), "KA") is none
  expect placed("AAAGC", "KAX") is none
}

test "a codon that's cut short may be the start, or a stop that the protein shows" {
  code =
    genetic_code.parse("ATA I start\nATC I start\nATG M\nATT I start\nTAA *\nTAC *\nTAG *\nTAT *")
  expect placed("CAT", "M", code) == "C[AT]"
  expect placed("ATGAT", "MM", code) is none
  expect placed("ATGTA", "M*", code) == "[ATGTA]"
  expect placed("ATGTA", "M", code) == "[ATG]TA"
}

test "a protein that's all gaps has no flanks" {
  expect placed("", "--") == "[]"
  expect placed("TAA", "--") == "[TAA]"
  expect placed(each("GCT", "CTAA", "TAAC", "T"), "--") is none
}

test "a wrong or ambiguous codon is noticed anywhere among the blocks" {
  code = standard_code()
  protein = "W" + "K".repeat(100)
  for index in 0..100 {
    before = "TGG" + "AAG".repeat(index)
    after = "AAG".repeat(99 - index)
    expect placed("CC{before}AAR{after}C", protein, code) == "CC[{before}AAR{after}]C"
    expect placed("CC{before}GAT{after}C", protein, code) is none
  }
}

fn refusal(gene: Str, protein: Str) -> Text {
  code = standard_code()
  expect placed(gene, protein, code) is none
  complaint(code, gene, protein)
}

test "a gene that fits nowhere is described where most residues agree in a row" {
  expect refusal("ATGGCATGGCTAAATTCTGGTAACC", "MA-KSW")
    == "residue 4 is S, but TTC at bases 15-17 encodes F"

  // More residues agree at the first base, but not in a row.
  expect refusal("ATGGCTCCCTCTTGGATGGCTAAACCC", "MAKSW")
    == "residue 4 is S, but CCC at bases 25-27 encodes P"
}

test "an odd start codon doesn't hide the right place" {
  expect refusal("ATGAATACGAATTTTCCTTAAGG", "MNFP")
    == "residue 1 is M, but ACG at bases 7-9 encodes T"
  expect refusal("ATGCTGAAACCCATGATG", "MMK") == "residue 1 is M, but CCC at bases 10-12 encodes P"
}

test "of the places that tie, the earliest is described" {
  expect refusal("CCCTGGCATGTGGC", "MWK") == "residue 1 is M, but CCC at bases 1-3 encodes P"
  expect refusal("CCATGCCC", "MW") == "residue 1 is M, but CCA at bases 1-3 encodes P"
  expect refusal("CCCCCC", "M") == "residue 1 is M, but CCC at bases 1-3 encodes P"
}

test "a codon that's cut short counts in a run only if it's the last residue's" {
  expect refusal("ATGTGGTTTCCCTGGGC", "MWA") == "residue 1 is M, but CCC at bases 10-12 encodes P"
  expect refusal("ATGTGGTTTCCCTGGGC", "MWAK") == "residue 3 is A, but TTT at bases 7-9 encodes F"
}

test "a gene that ends too soon is measured whole" {
  expect refusal("CAAATGGGA", "KWD") == "residue 3 is D, but the gene ends after 9 bases"
  expect refusal("CAAATGGGC", "KWAK") == "residue 3 is A, but the gene ends after 9 bases"
  expect refusal("", each("M", "MK")) == "residue 1 is M, but the gene ends after 0 bases"
}

test "a protein that's all gaps is described as it is without flanks" {
  expect refusal("GCTGCT", "--")
    == "the protein ends after 0 residues, but the gene has 6 more bases, starting with GCT"
}
