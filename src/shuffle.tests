import ./samples { sequence_of }

fn mask_of(is_set: [Bool]) -> Mask {
  var mask = Mask.empty()
  for flag in is_set { mask.push(flag) }
  mask
}

// No two bytes within 200 of each other are the same, and none is a gap.
fn distinct_bases(codon_count: Int) -> List<u8> {
  List.filled_by(3 * codon_count, at => u8(50 + at % 200))
}

fn plain_expand(gene: [u8], is_filled: [Bool]) -> List<u8> {
  var row = List<u8>(), at = 0
  for filled in is_filled {
    row.extend(if filled { gene[at..at + 3] } else { "---".bytes })
    if filled { at += 3 }
  }

  row
}

fn plain_compact(row: [u8], is_kept: [Bool]) -> List<u8> {
  var packed = List<u8>()
  for column, kept in is_kept {
    if kept { packed.extend(row[3 * column..3 * column + 3]) }
  }

  packed
}

// Returns the codons, and then the bases at each position.
fn threaded(gene: [u8], protein: [u8], is_kept: [Bool]) -> List<List<u8>>? {
  width = protein.size.round_up(lanes)
  var codons = List.filled(3 * width, u8(0)), firsts = List.filled(width, u8(0))
  var seconds = copy firsts, thirds = copy firsts
  progress = try thread(
    sequence_of(gene),
    sequence_of(protein),
    Trim.new(mask_of(is_kept)),
    0,
    0,
    edit codons,
    edit firsts,
    edit seconds,
    edit thirds,
  )

  expect progress.bases_read == gene.size
  count = progress.columns_written
  [copy codons[..3 * count], copy firsts[..count], copy seconds[..count], copy thirds[..count]]
}

fn check_shuffles(is_filled: [Bool], is_kept: [Bool]) {
  gene = distinct_bases(is_filled.count(flag => flag))
  protein = is_filled.map(filled => if filled { u8('K') } else { u8('-') })
  expect threaded(gene, protein, is_kept)?.first()
    == plain_compact(plain_expand(gene, is_filled), is_kept)
}

// Expands by the mask, compacts by it, and does both with different masks.
fn check_mask(is_set: [Bool]) {
  all = List.filled(is_set.size, true)
  check_shuffles(is_set, all)
  check_shuffles(all, is_set)
  check_shuffles(is_set, is_set.reversed())
}

test "each gap of a protein becomes three" {
  expect threaded("ATGaaaTAA", "-M.-K*-", [true; 7])?.first() == "---ATG------aaaTAA---".bytes
}

test "compaction keeps the gaps that are in kept columns" {
  expect threaded("ATGaaaTAA", "-M-K*", [false, true, true, false, true])?.first()
    == "ATG---TAA".bytes
}

test "every byte of a mask is shuffled as the plain version does" {
  for block in 0..256 {
    check_mask(List.filled_by(64, column => (block >> (column % 8)) & 1 == 1))
  }
}

test "a row may end anywhere in a block, after a run of codons or of gaps" {
  for width in 0..132 {
    check_mask(List.filled(width, true))
    check_mask(List.filled(width, false))
    check_mask(List.filled_by(width, column => column < 11))
  }
}

test "any mask is shuffled as the plain version does" (is_set: List<Bool>, repeats: u8) {
  check_mask(is_set.repeat(1 + Int(repeats % 4)))
}

test "a position has one base of each codon" {
  expect threaded("ATGcat", "M-H", [true; 3])?.map(bases => bases.utf8_lossy())
    == ["ATG---cat", "A-c", "T-a", "G-t"]
}

test "a gene that runs out isn't read past its padding" {
  expect threaded("ATG", "K".repeat(65), [true; 65]) is none
}
