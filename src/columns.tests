test "both - and . are gaps" {
  mask = filled_by("M-k.*")
  expect mask.blocks == [0b10101]
  expect mask.count() == 3
  expect residues_of("M-k.*") == "Mk*".bytes
}

test "a protein's mask marks its residues, at any width" (pattern: u64) {
  for width in 0..100 {
    is_filled = List.filled_by(width, column => (pattern >> (column % 61)) & 1 == 1)
    mask = filled_by(is_filled.map(filled => if filled { u8('K') } else { u8('-') }))
    expect List.filled_by(mask.width, column => mask.has(column)) == is_filled
    expect mask.count() == is_filled.count(filled => filled)
  }
}

test "the residues are all that's left without the gaps" (letters: List<u8>) {
  protein = concat(["-K.", letters])
  expect residues_of(protein) == protein.replace("-", "").replace(".", "")
}
