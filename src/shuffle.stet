// Moves whole codons by a mask of columns. One byte shuffle moves eight columns, in an order that's
// looked up by their byte of the mask.
import ./columns { Mask, block_columns }

pub const gap: u8 = '-'

// A block's 24 bytes are the start of a vector. Each store's last eight bytes are overwritten by
// the next store, or cut off at the end.
const block_bytes = 3 * block_columns
const vector_bytes = 32

// For each byte of a shuffle's result, the lane that it comes from.
type Order = [u8; vector_bytes]

// No codon is in this lane, so an Order names it to ask for a gap.
const gap_lane: u8 = 31

const expansions: List<Order> = List.filled_by(256, block => expansion_order(u8(block)))

fn expansion_order(block: u8) -> Order {
  var order = [gap_lane; vector_bytes], codon = 0
  for column in 0..block_columns {
    if (block >> column) & 1 == 0 { continue }
    for position in 0..3 { order[3 * column + position] = u8(3 * codon + position) }
    codon += 1
  }

  order
}

const compactions: List<Order> = List.filled_by(256, block => compaction_order(u8(block)))

fn compaction_order(block: u8) -> Order {
  var order = [gap_lane; vector_bytes], codon = 0
  for column in 0..block_columns {
    if (block >> column) & 1 == 0 { continue }
    for position in 0..3 { order[3 * codon + position] = u8(3 * column + position) }
    codon += 1
  }

  order
}

inline fn shuffle(from: [u8], order: Order, edit to: [u8]) {
  require from.size >= vector_bytes, to.size >= vector_bytes

  var loaded = [u8(0); vector_bytes], moved = [u8(0); vector_bytes]
  for lane in 0..vector_bytes { loaded[lane] = from[lane] }
  for lane in 0..vector_bytes {
    moved[lane] = if order[lane] == gap_lane { gap } else { loaded[Int(order[lane] & 31)] }
  }

  for lane in 0..vector_bytes { to[lane] = moved[lane] }
}

// A copy of the last bytes of an input, with room to load a whole vector at any of them.
type Tail { start: Size, bytes: [u8; 2 * vector_bytes] }

inline fn Tail.of(input: [u8]) -> Tail {
  start = max(input.size - vector_bytes, 0)
  var bytes = [u8(0); 2 * vector_bytes]
  bytes[..input.size - start].copy_from(input[start..])
  Tail { start, bytes }
}

// Returns the input from `at` on, padded to at least a vector.
inline fn Tail.padded(self, input: [u8], at: Size) -> [u8] {
  if at < @start { input[at..] } else { @bytes[at - @start..] }
}

// Returns a row that has the gene's codons in the filled columns, and gaps in the others.
pub simd fn expand(gene: [u8], filled: Mask) -> List<u8> {
  require gene.size == 3 * filled.count()
  claim result.size == 3 * filled.width
  tested claim codons_in(result, filled) == gene
  tested claim every at, base in result { filled.has(at / 3) or base == gap }

  tail = Tail.of(gene)
  var row = List.filled(3 * filled.width + vector_bytes, u8(0)), at: Size = 0
  for index, block in filled.blocks {
    shuffle(tail.padded(gene, at), expansions[block], edit row[block_bytes * index..])
    at += 3 * block.count_ones()
  }

  row.truncate(3 * filled.width)
  row
}

// Returns a row's codons in the kept columns.
pub simd fn compact(row: [u8], kept: Mask) -> List<u8> {
  require row.size == 3 * kept.width
  tested claim result == codons_in(row, kept)

  tail = Tail.of(row)
  var packed = List.filled(3 * kept.count() + vector_bytes, u8(0)), size: Size = 0
  for index, block in kept.blocks {
    shuffle(tail.padded(row, block_bytes * index), compactions[block], edit packed[size..])
    size += 3 * block.count_ones()
  }

  packed.truncate(size)
  packed
}

// A base's place in its codon, counted from 0.
pub type Position = Int where 0 <= it < 3

// Returns one base from each of a row's codons.
pub simd fn bases_at(row: [u8], position: Position) -> List<u8> {
  require row.size % 3 == 0
  claim 3 * result.size == row.size
  claim every column, base in result { base == row[3 * column + position] }

  var bases = List.filled(row.size / 3, u8(0))
  for column in 0..bases.size { bases[column] = row[3 * column + position] }
  bases
}

// The bases of a row that are in the mask's columns.
spec fn codons_in(row: [u8], mask: Mask) -> [u8] {
  range_list(0, row.size).filter(at => at / 3 < mask.width and mask.has(at / 3)).map(at => row[at])
}
