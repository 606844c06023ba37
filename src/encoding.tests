import ./samples { sequence_of, standard_code }

fn verdict(gene: [u8], residues: [u8]) -> Text {
  code = standard_code()
  protein = concat(["-", residues, "."])
  fit = fit_of(code, sequence_of(gene), sequence_of(protein))
  expect (fit is none) == (first_disagreement(code, gene, residues) is not none)
  if fit is none { complaint(code, gene, protein) } else { "agrees" }
}

test "a gene agrees with its translation, in either case" {
  expect verdict(each("ATGAAAGAT", "augAAagau"), each("MKD", "mKd")) == "agrees"
  expect verdict("", "") == "agrees"
}

test "the protein may show the final stop or leave it out" {
  expect verdict("ATGTAA", each("M", "M*")) == "agrees"
  expect verdict("ATGTGAAAA", "M*K") == "agrees"
}

test "a start codon stands for M only at the start" {
  expect verdict("CTGAAA", each("MK", "LK")) == "agrees"
  expect verdict("AAACTG", "KM") == "residue 2 is M, but CTG at bases 4-6 encodes L"
  expect verdict("GTG", "M") == "residue 1 is M, but GTG at bases 1-3 encodes V"
  expect verdict("CTG", "K") == "residue 1 is K, but CTG at bases 1-3 encodes L"
}

test "an ambiguous first codon is M if each reading is a start or encodes M" {
  expect verdict(each("YTG", "HTG", "wug"), each("M", "m")) == "agrees"
  expect verdict("NTG", "M") == "residue 1 is M, but NTG at bases 1-3 is ambiguous"
  expect verdict("-TG", "M") == "residue 1 is M, but -TG at bases 1-3 isn't in the table"
  expect fit(genetic_code.parse("ATG M\nGTG V start"), "RTG", "M") == :exact
  expect fit(genetic_code.parse("CTG L start"), "YTG", "M") is none
}

test "B, Z and J are two amino acids each, or the table's own letter" {
  expect verdict("RAYsarMTTAATGAAHTA", each("BZJBZJ", "bzjbzj")) == "agrees"
  expect verdict("RAY", "N") == "residue 1 is N, but RAY at bases 1-3 is ambiguous"
  expect verdict("GAA", "B") == "residue 1 is B, but GAA at bases 1-3 encodes E"
  expect verdict("YAA", "Z") == "residue 1 is Z, but YAA at bases 1-3 is ambiguous"
  expect verdict("AT-", "J") == "residue 1 is J, but AT- at bases 1-3 isn't in the table"

  code = genetic_code.parse("AAT B\nGAT D\nCAA z\nGAA E\nATT J\nCTT L")
  expect fit(code, "RATSAAMTT", "BZJ") == :exact
  expect fit(code, "AAT", each("D", "N")) is none
}

test "X is any amino acid, and an ambiguous codon has to be sure of any other letter" {
  expect verdict("NNNGCNGCNAAA", "XAxX") == "agrees"
  expect verdict("ATN", "I") == "residue 1 is I, but ATN at bases 1-3 is ambiguous"
  expect verdict("TAG", "X") == "residue 1 is X, but TAG at bases 1-3 is a stop"
}

test "X doesn't agree with a codon that the table can only read as a stop" {
  code = genetic_code.parse("TAA *")
  expect fit(code, "TAR", "X") is none
  expect complaint(code, "TAR", "X") == "residue 1 is X, but TAR at bases 1-3 isn't in the table"
}

test "only the first disagreement is shown" {
  expect verdict("ATGGATGAT", "MKK") == "residue 2 is K, but GAT at bases 4-6 encodes D"
  expect verdict("ATGGATG", "MKKK") == "residue 2 is K, but GAT at bases 4-6 encodes D"
}

test "a gene that's too short or too long disagrees" {
  expect verdict("ATGAA", "MK") == "residue 2 is K, but the gene ends after 5 bases"
  expect verdict("ATG", "M*") == "residue 2 is *, but the gene ends after 3 bases"
  expect verdict("ATGA", "M")
    == "the protein ends after 1 residue, but the gene has 1 more base, starting with A"
  expect verdict("ATGAAA", "M")
    == "the protein ends after 1 residue, but the gene has 3 more bases, starting with AAA"
  expect verdict("ATGTAATAA", "M")
    == "the protein ends after 1 residue, but the gene has 6 more bases, starting with TAA"
}

test "a gap or a stray byte in a gene is never a base" {
  expect verdict("---", "X") == "residue 1 is X, but --- at bases 1-3 isn't in the table"
  expect verdict(['A', 0, 255], [27])
    == `residue 1 is \x1b, but A\x00\xff at bases 1-3 isn't in the table`
}

test "a disagreement is found wherever it is among the blocks" {
  code = standard_code()
  for index in 0..70 {
    gene = "AAA".repeat(index) + "GAT" + "AAA".repeat(69 - index)
    expect first_disagreement(code, gene, "K".repeat(70)) == index
  }
}

test "a block of ordinary codons passes without a second look" {
  expect is_plain_match(standard_code(), "ATGaaaUUCTGA".repeat(8), "MKf*".repeat(8), 0)
}

test "no byte in a block is mistaken for a base or a residue" {
  code = standard_code()
  for number in 0..256 {
    byte = u8(number)
    for at in 30..33 {
      var gene = copy "TGG".repeat(32).bytes
      gene[at] = byte
      is_same = if at == 30 { "TtUu".bytes.has(byte) } else { "Gg".bytes.has(byte) }
      expect first_disagreement(code, gene, "W".repeat(32)) == if is_same { none } else { 10 }
    }

    residues = concat(["W".repeat(31), [byte]])
    expect first_disagreement(code, "TGG".repeat(32), residues)
      == if "WwXx".bytes.has(byte) { none } else { 31 }
    expect first_disagreement(code, "TGG".repeat(31) + "T?G", residues) == 31
  }
}

fn fit(code: Code, gene: [u8], protein: [u8]) -> Fit? {
  fit_of(code, sequence_of(gene), sequence_of(protein))
}

test "a gene fits exactly, or with a stop that its protein leaves out" {
  code = standard_code()
  expect fit(code, "ATGTAA", "M-*") == :exact
  expect fit(code, "ATGTAA", "M--") == :with_final_stop
  expect fit(code, "TAA", "---") == :with_final_stop
}

test "a start codon stands for M in any column, but only as the first codon" {
  code = standard_code()
  for gap_count in [0, 63, 64, 130] {
    gaps = "-".repeat(gap_count)
    expect fit(code, "CTG", "{gaps}M") == :exact
    expect fit(code, "AAACTG", "K{gaps}M") is none
  }
}

test "a wrong or missing codon is noticed in any column" {
  code = standard_code()
  protein = "KK-".repeat(50)
  for index in 0..100 {
    before = "AAA".repeat(index)
    after = "AAA".repeat(99 - index)
    expect fit(code, before + "AAR" + after, protein) == :exact
    expect fit(code, before + "GAT" + after, protein) is none
    expect fit(code, before, protein) is none
  }
}

test "no byte is mistaken for a base or a residue by the aligned check" {
  code = standard_code()
  for number in 0..256 {
    byte = u8(number)
    expect (fit(code, [byte, 'G', 'G'], "W") == :exact) == "TtUu".bytes.has(byte)
    expect (fit(code, ['T', byte, 'G'], "W") == :exact) == "Gg".bytes.has(byte)
    expect (fit(code, ['T', 'G', byte], "W") == :exact) == "Gg".bytes.has(byte)
    expect (fit(code, "TGG", [byte]) == :exact) == "WwXx".bytes.has(byte)
    expect fit(code, "T?G", [byte]) is none
  }
}
