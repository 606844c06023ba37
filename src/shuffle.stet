// Moves whole codons, 64 columns at a time. Each of a codon's three bases is in a vector of its
// own, and all three are shuffled in the same order.
part proofs/shuffle

import ./columns { Mask }
import ./grid { Track }
import ./sequence { Sequence, gap }
import ./vectors { Vector, lanes }

// In a shuffle's order, this asks for a gap.
const gap_lane: u8 = 0x80

// Packs a block's kept columns into its first `count` lanes.
type Compaction { order: Vector, count: Int where 0 <= it <= lanes }

// The columns to keep, and a compaction for each block of them.
pub type Trim { pub readonly kept: Mask, compactions: List<Compaction> }
  where compactions.size == kept.width.ceil_div(lanes)
  claim every block, compaction in @compactions {
    compacts(compaction, @kept, lanes * block, lanes)
  }

pub fn Trim.new(take kept: Mask) -> Trim {
  claim result.kept == kept

  Trim {
    compactions: List.filled_by(
      kept.width.ceil_div(lanes),
      block => compaction_at(kept, lanes * block),
    ),
    kept,
  }
}

fn compaction_at(kept: Mask, start: Size) -> Compaction {
  require start < kept.width
  claim compacts(result, kept, start, lanes)

  var order = [u8(0); lanes], count = 0
  size = min(lanes, kept.width - start)
  for lane in 0..size {
    invariant 0 <= count <= lane and compacts(Compaction { order, count }, kept, start, lane)

    order[count] = u8(lane)
    count += Int(kept.has(start + lane))
  }

  Compaction { order, count }
}

// Whether it takes just the kept ones among `size` columns from `start`, and leaves them in order.
spec fn compacts(compaction: Compaction, kept: Mask, start: Int, size: Int) -> Bool {
  compaction.count == kept.count_before(start + size) - kept.count_before(start)
    and every column in start..start + size {
      place = kept.count_before(column) - kept.count_before(start)
      if kept.includes(column) {
        0 <= place < compaction.count and compaction.order[place] == column - start
      }
    }
}

// Returns the order that spreads consecutive codons out to the columns that have a residue.
inline fn expansion_for(letters: Vector) -> Vector {
  claim every lane in 0..lanes {
    result[lane]
      == if columns.is_filled(letters, lane) {
        columns.residues_before(letters, lane)
      } else {
        gap_lane
      }
  }

  ones = columns.ones_for_residues(letters)
  var order = columns.ranks_in(letters)
  for lane in 0..lanes {
    order[lane] = if ones[lane] == 0 { gap_lane } else { order[lane] }
  }

  order
}

inline fn moved(codons: [u8], position: Size, order: Vector) -> Vector {
  require codons.size == 3 * lanes, position < 3
  claim every lane in 0..lanes {
    result[lane]
      == if order[lane] >= gap_lane {
        gap
      } else {
        codons[3 * (Int(order[lane]) % lanes) + position]
      }
  }

  var bases = vectors.shuffle(vectors.bases_at(codons, position), order)
  for lane in 0..lanes {
    bases[lane] = if order[lane] >= gap_lane { gap } else { bases[lane] }
  }

  bases
}

pub data Progress { bases_read: Size, columns_written: Size }

// Spreads a gene out to some blocks of the protein's columns, from column `start` and base
// `bases_read`, and writes the kept ones as codons and by position. Each output has room for all of
// those columns. Returns none if the gene is too short.
pub simd fn thread(
  gene: Sequence,
  protein: Sequence,
  trim: Trim,
  start: Size,
  bases_read: Size,
  edit codons: [u8],
  edit firsts: [u8],
  edit seconds: [u8],
  edit thirds: [u8],
) -> Progress? {
  spec end = start + (old firsts).size
  require protein.size == trim.kept.width, start + firsts.size < protein.size + lanes
  require start % lanes == 0, firsts.size % lanes == 0
  require codons.size == 3 * firsts.size, seconds.size == firsts.size, thirds.size == firsts.size
  proved require bases_read == 3 * columns.residues_before(protein.letters(), start)
  claim if result is some(progress) {
    progress.bases_read == 3 * columns.residues_before(protein.letters(), end)
      and progress.columns_written == trim.kept.count_before(end) - trim.kept.count_before(start)
      and continues_row(codons, :codons, gene.letters(), protein.letters(), trim.kept, start, end)
      and continues_row(firsts, :firsts, gene.letters(), protein.letters(), trim.kept, start, end)
      and continues_row(seconds, :seconds, gene.letters(), protein.letters(), trim.kept, start, end)
      and continues_row(thirds, :thirds, gene.letters(), protein.letters(), trim.kept, start, end)
  }

  claim if is_long_enough(gene.letters(), protein.letters()) { result is not none }

  claim if result is some(progress) {
    every column in 0..progress.columns_written {
      is_split_at(column, codons, firsts, seconds, thirds)
    }
  }

  bases = gene.padded()
  aligned = protein.padded()[start..start + firsts.size]
  var at = bases_read, written: Size = 0
  for block, compaction in trim.compactions[start / lanes..][..firsts.size / lanes] {
    spec column = start + lanes * block

    invariant at == 3 * columns.residues_before(protein.letters(), column)
    invariant written == trim.kept.count_before(column) - trim.kept.count_before(start)
      and written <= lanes * block
    invariant has_bases(firsts, 0, gene.letters(), protein.letters(), trim.kept, start, column)
    invariant has_bases(seconds, 1, gene.letters(), protein.letters(), trim.kept, start, column)
    invariant has_bases(thirds, 2, gene.letters(), protein.letters(), trim.kept, start, column)
    invariant every earlier in 0..written { is_split_at(earlier, codons, firsts, seconds, thirds) }

    if at + 3 * lanes > bases.size { return none }

    // Compacting the expansion's order does both jobs with one shuffle of the bases.
    letters = vectors.load(aligned, lanes * block)
    order = vectors.shuffle(expansion_for(letters), compaction.order)
    from = bases[at..at + 3 * lanes]
    first = moved(from, 0, order)
    second = moved(from, 1, order)
    third = moved(from, 2, order)
    proof columns.block_counts_residues(letters, protein.letters(), column)
    prove has_bases(first, 0, gene.letters(), protein.letters(), trim.kept, column, column + lanes)
    prove has_bases(second, 1, gene.letters(), protein.letters(), trim.kept, column, column + lanes)
    prove has_bases(third, 2, gene.letters(), protein.letters(), trim.kept, column, column + lanes)

    // What's stored past the kept columns is overwritten by the next block.
    vectors.store(first, edit firsts, written)
    vectors.store(second, edit seconds, written)
    vectors.store(third, edit thirds, written)
    store_codons(first, second, third, edit codons[3 * written..3 * written + 3 * lanes])
    at += 3 * columns.residue_count(letters)
    written += compaction.count
  }

  proof bases_make_rows(
    codons,
    firsts,
    seconds,
    thirds,
    gene.letters(),
    protein.letters(),
    trim.kept,
    start,
    end,
  )
  Progress { bases_read: at, columns_written: written }
}

// Whether the gene has a codon for each residue, but perhaps for one in the last column.
pub spec fn is_long_enough(gene: [u8], protein: [u8]) -> Bool {
  3 * columns.residues_before(protein, protein.size - 1) <= gene.size
}

// Whether `out` starts with the part of a row that's from column `start` up to `end`.
pub spec fn continues_row(
  out: [u8],
  track: Track,
  gene: [u8],
  protein: [u8],
  kept: Mask,
  start: Int,
  end: Int,
) -> Bool {
  size = track.bases_per_column * (kept.count_before(end) - kept.count_before(start))
  0 <= size <= out.size
    and grid.row(track, gene, protein, kept, start) + out[..size]
      == grid.row(track, gene, protein, kept, end)
}

inline fn store_codons(first: Vector, second: Vector, third: Vector, edit to: [u8]) {
  require to.size == 3 * lanes
  claim every lane in 0..lanes {
    to[3 * lane] == first[lane]
      and to[3 * lane + 1] == second[lane]
      and to[3 * lane + 2] == third[lane]
  }

  for lane in 0..lanes {
    to[3 * lane] = first[lane]
    to[3 * lane + 1] = second[lane]
    to[3 * lane + 2] = third[lane]
  }
}

spec fn is_split_at(column: Int, codons: [u8], firsts: [u8], seconds: [u8], thirds: [u8]) -> Bool {
  codons.get(3 * column) == firsts.get(column)
    and codons.get(3 * column + 1) == seconds.get(column)
    and codons.get(3 * column + 2) == thirds.get(column)
}
