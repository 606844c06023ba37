// Moves whole codons, 64 columns at a time. Each of a codon's three bases is in a vector of its
// own, and all three are shuffled in the same order.
import ./columns { Mask }
import ./sequence { gap }
import ./vectors { Vector, lanes }

// In a shuffle's order, this asks for a gap.
const gap_lane: u8 = 0x80

// Packs a block's kept columns into its first `count` lanes.
pub type Compaction { order: Vector, count: Int where 0 <= it <= lanes }

pub fn compactions_of(kept: Mask) -> List<Compaction> {
  List.filled_by(kept.width.ceil_div(lanes), block => {
    var order = [u8(0); lanes], count = 0
    for lane in 0..min(lanes, kept.width - lanes * block) {
      order[count] = u8(lane)
      count += Int(kept.has(lanes * block + lane))
    }

    Compaction { order, count }
  })
}

// Returns the order that spreads consecutive codons out to the columns that have a residue.
inline fn expansion_for(letters: Vector) -> Vector {
  ones = columns.ones_for_residues(letters)
  var order = vectors.sums_before(ones)
  for lane in 0..lanes {
    order[lane] = if ones[lane] == 0 { gap_lane } else { order[lane] }
  }

  order
}

inline fn moved(codons: [u8], position: Size, order: Vector) -> Vector {
  require codons.size == 3 * lanes, position < 3

  var bases = vectors.shuffle(vectors.bases_at(codons, position), order)
  for lane in 0..lanes {
    bases[lane] = if order[lane] >= gap_lane { gap } else { bases[lane] }
  }

  bases
}

pub data Progress { bases_read: Size, columns_written: Size }

// Spreads a gene out to a block of the protein's columns for each compaction, and writes the kept
// ones as codons and by position. The inputs have to be padded, and each output needs room for all
// of the columns. Returns none if the gene is too short.
pub simd fn thread(
  gene: [u8],
  protein: [u8],
  compactions: [Compaction],
  edit codons: [u8],
  edit firsts: [u8],
  edit seconds: [u8],
  edit thirds: [u8],
) -> Progress? {
  require protein.size == lanes * compactions.size, codons.size == 3 * protein.size
  require firsts.size == protein.size, seconds.size == protein.size, thirds.size == protein.size
  tested claim if result is some(progress) {
    codons[..3 * progress.columns_written] == trimmed(untrimmed(gene, protein), compactions)
  }

  claim if result is some(progress) {
    every column in 0..progress.columns_written {
      is_split_at(column, codons, firsts, seconds, thirds)
    }
  }

  var at: Size = 0, column: Size = 0
  for block, compaction in compactions {
    if at + 3 * lanes > gene.size { return none }

    // Compacting the expansion's order does both jobs with one shuffle of the bases.
    letters = vectors.load(protein, lanes * block)
    order = vectors.shuffle(expansion_for(letters), compaction.order)
    from = gene[at..at + 3 * lanes]
    first = moved(from, 0, order)
    second = moved(from, 1, order)
    third = moved(from, 2, order)

    // What's stored past the kept columns is overwritten by the next block.
    vectors.store(first, edit firsts, column)
    vectors.store(second, edit seconds, column)
    vectors.store(third, edit thirds, column)
    store_codons(first, second, third, edit codons[3 * column..3 * column + 3 * lanes])
    at += 3 * columns.filled_in(letters).count_ones()
    column += compaction.count
  }

  Progress { bases_read: at, columns_written: column }
}

inline fn store_codons(first: Vector, second: Vector, third: Vector, edit to: [u8]) {
  require to.size == 3 * lanes
  claim every lane in 0..lanes {
    to[3 * lane] == first[lane]
      and to[3 * lane + 1] == second[lane]
      and to[3 * lane + 2] == third[lane]
  }

  for lane in 0..lanes {
    to[3 * lane] = first[lane]
    to[3 * lane + 1] = second[lane]
    to[3 * lane + 2] = third[lane]
  }
}

spec fn is_split_at(column: Int, codons: [u8], firsts: [u8], seconds: [u8], thirds: [u8]) -> Bool {
  codons.get(3 * column) == firsts.get(column)
    and codons.get(3 * column + 1) == seconds.get(column)
    and codons.get(3 * column + 2) == thirds.get(column)
}

// The gene's codons in order, with three gaps for each of the protein's.
spec fn untrimmed(gene: [u8], protein: [u8]) -> List<u8> {
  var row = List<u8>(), at = 0
  for letter in protein {
    if letter is '-' | '.' {
      row.extend("---")
    } else {
      row.extend(gene[at..at + 3])
      at += 3
    }
  }

  row
}

spec fn trimmed(row: [u8], compactions: [Compaction]) -> List<u8> {
  var codons = List<u8>()
  for block, compaction in compactions {
    for lane in compaction.order[..compaction.count] {
      column = lanes * block + Int(lane % 64)
      codons.extend(row[3 * column..3 * column + 3])
    }
  }

  codons
}
