import ./samples { sequence_of }

fn block_of(protein: [u8]) -> Vector { vectors.load(sequence_of(protein).padded(), 0) }

test "both - and . are gaps" {
  expect filled_in(block_of("M-k.*")) == 0b10101
  expect ones_for_residues(block_of("M-k.*"))[..6] == [1, 0, 1, 0, 1, 0]
  expect residues_of("M-k.*") == "Mk*".bytes
}

test "a protein's mask marks its residues, at any width" (pattern: u64) {
  for width in 0..100 {
    is_filled = List.filled_by(width, column => (pattern >> (column % 61)) & 1 == 1)
    block = block_of(is_filled.map(filled => if filled { u8('K') } else { u8('-') }))
    for lane in 0..lanes {
      expect ((filled_in(block) >> lane) & 1 == 1) == (is_filled.get(lane) else false)
    }

    var mask = Mask.empty()
    for filled in is_filled { mask.push(filled) }
    expect List.filled_by(mask.width, column => mask.has(column)) == is_filled
    expect mask.count() == is_filled.count(filled => filled)
  }
}

test "the residues are all that's left without the gaps" (letters: List<u8>) {
  protein = concat(["-K.", letters])
  expect residues_of(protein) == protein.replace("-", "").replace(".", "")
}
