import ./columns

fn mask_of(is_set: [Bool]) -> Mask {
  var mask = Mask.empty()
  for flag in is_set { mask.push(flag) }
  mask
}

// No two bytes within 200 of each other are the same, and none is a gap.
fn distinct_bases(codon_count: Int) -> List<u8> {
  List.filled_by(3 * codon_count, at => u8(50 + at % 200))
}

fn plain_expand(gene: [u8], is_filled: [Bool]) -> List<u8> {
  var row = List<u8>(), at = 0
  for filled in is_filled {
    row.extend(if filled { gene[at..at + 3] } else { "---".bytes })
    if filled { at += 3 }
  }

  row
}

fn plain_compact(row: [u8], is_kept: [Bool]) -> List<u8> {
  var packed = List<u8>()
  for column, kept in is_kept {
    if kept { packed.extend(row[3 * column..3 * column + 3]) }
  }

  packed
}

fn check_shuffles(is_set: [Bool]) {
  mask = mask_of(is_set)
  gene = distinct_bases(is_set.count(flag => flag))
  expect expand(gene, mask) == plain_expand(gene, is_set)
  row = distinct_bases(is_set.size)
  expect compact(row, mask) == plain_compact(row, is_set)
}

test "each gap of a protein becomes three" {
  expect expand("ATGaaaTAA", columns.filled_by("-M--K*-")) == "---ATG------aaaTAA---".bytes
}

test "compaction keeps the gaps that are in kept columns" {
  expect compact("---ATG---aaaTAA", columns.filled_by("-xx-x")) == "ATG---TAA".bytes
}

test "every byte of a mask is shuffled as the plain version does" {
  for block in 0..256 {
    check_shuffles(List.filled_by(8, column => (block >> column) & 1 == 1))
  }
}

test "a row may end anywhere in a block, after a run of codons or of gaps" {
  for width in 0..42 {
    check_shuffles(List.filled(width, true))
    check_shuffles(List.filled(width, false))
    check_shuffles(List.filled_by(width, column => column < 11))
  }
}

test "any mask is shuffled as the plain version does" (is_set: List<Bool>, repeats: u8) {
  check_shuffles(is_set.repeat(1 + Int(repeats % 4)))
}

test "a position has one base of each codon" {
  expect bases_at("ATG---cat", 0) == "A-c".bytes
  expect bases_at("ATG---cat", 1) == "T-a".bytes
  expect bases_at("ATG---cat", 2) == "G-t".bytes
}
