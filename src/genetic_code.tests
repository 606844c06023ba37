import ./samples { standard_table }

const plastid_table: [u8] = embed "../tables/plastid.txt"

fn all_codons() -> List<Text> {
  bases = ["T", "C", "A", "G"]
  bases.flat_map(first => bases.flat_map(second => bases.map(third => "{first}{second}{third}")))
}

test "the tables that come with the program are NCBI's 1 and 11" {
  standard = parse(standard_table)
  plastid = parse(plastid_table)
  letters = "FFLLSSSSYY**CC*WLLLLPPPPHHQQRRRRIIIMTTTTNNKKSSRRVVVVAAAADDEEGGGG"
  for index, codon in all_codons() {
    expect standard.translate(codon) == letters[index]
    expect plastid.translate(codon) == letters[index]
  }

  expect all_codons().filter(codon => standard.is_in(:start, codon)).join(" ") == "TTG CTG ATG"
  expect all_codons().filter(codon => plastid.is_in(:start, codon)).join(" ")
    == "TTG CTG ATT ATC ATA ATG GTG"
}

test "case doesn't matter, and U is T" {
  code = parse("\u{feff}# RNA\r\n\r\nuug\tl  START # rare\r\n")
  codon = each("TTG", "uug", "tUg")
  expect code.translate(codon) == 'L'
  expect code.is_in(:start, codon)
}

test "an ambiguous codon has the letter that all of its readings share" {
  code = parse(standard_table)
  expect code.translate("GCN") == 'A'
  expect code.translate("ath") == 'I'
  expect code.translate("YTR") == 'L'
  expect code.translate("TRA") == '*'
  expect code.translate(each("NNN", "ATN", "TRR", "YTN")) == 'X'
}

test "a codon that the table lacks has no letter" {
  code = parse("GCA A\nGCC A")
  expect code.translate(each("GCG", "GCK", "GC-", "G?A")) is none
  expect code.translate("GCM") == 'A'
  expect code.translate("GCN") == 'X'
}

test "a codon that's either a stop or missing from the table has no letter" {
  code = parse("TAA *\nTAC Y")
  expect code.translate("TAR") is none
  expect code.translate("TAM") == 'X'
}

test "a mistake is reported with its line" {
  expect parse("# Mine\nTTT") fails Invalid { line: 2, problem: :bad_line }
  expect parse("TTT F begin") fails Invalid { line: 1, problem: :bad_line }
  expect parse(each("TT F", "TTTT F", "TTN F")) fails Invalid { line: 1, problem: :bad_codon }
  expect parse(each("TTT Phe", "TTT -")) fails Invalid { line: 1, problem: :bad_letter }
  expect parse("TTT F\nuuu F") fails Invalid { line: 2, problem: :repeated_codon }
}

test "a table has to list a codon" {
  expect parse(each("", "\u{feff}", " \t\r\n", "# ATG M\r\r")) fails NoCodons {}
}
