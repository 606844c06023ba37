// Removes the columns that too few genes fill.
import ./columns { Mask, block_columns }
import ./threading { Gene, Threading }

// A share of the genes. It's an exact decimal, so that 7 genes of 100 reach 0.07.
pub type Occupancy = Decimal(16) where 0 <= it <= 1, "has to be from 0 to 1"

const units_in_one = 10_000_000_000_000_000

// A trimmed alignment. `kept` and `fill_counts` are about its columns before trimming.
pub data Alignment { genes: [Gene], kept: Mask, fill_counts: List<Int> }

pub fn trim(threaded: Threading, threshold: Occupancy) -> Alignment {
  fill_counts = count_fills(threaded.genes, threaded.width)
  kept = columns_to_keep(fill_counts, threaded.genes.size, threshold)
  Alignment { genes: threaded.genes, kept, fill_counts }
}

// Each byte of a mask, spread out to a bit for each lane.
const bits_by_block: List<[u8; block_columns]> = List.filled_by(256, block => bits_of(u8(block)))

fn bits_of(block: u8) -> [u8; block_columns] {
  var bits = [u8(0); block_columns]
  for lane in 0..block_columns { bits[lane] = (block >> lane) & 1 }
  bits
}

// Returns how many genes fill each column.
simd fn count_fills(genes: [Gene], width: Size) -> List<Int> {
  require genes.all(gene => gene.filled.width == width)
  claim result.size == width
  tested claim every column, count in result {
    count == genes.count(gene => gene.filled.has(column))
  }

  var counts = List.filled(width.round_up(block_columns), 0)
  for gene in genes {
    for index, block in gene.filled.blocks {
      edit lanes = counts.chunk(index, block_columns)
      bits = bits_by_block[block]

      // A count never passes the number of genes, and an overflow test would keep this scalar.
      for lane in 0..block_columns { lanes[lane] = lanes[lane] +% Int(bits[lane]) }
    }
  }

  counts.truncate(width)
  counts
}

// An alignment with no genes keeps no columns.
fn columns_to_keep(fill_counts: [Int], gene_count: Size, threshold: Occupancy) -> Mask {
  claim result.width == fill_counts.size
  claim every column, count in fill_counts {
    result.has(column)
      == (gene_count > 0 and count * 10_000_000_000_000_000 >= threshold.units * gene_count)
  }

  // No threshold loses a column that every gene fills, or a fuller column than one that it keeps.
  claim every column, count in fill_counts {
    if count == gene_count and gene_count > 0 { result.has(column) }
  }

  claim every column, count in fill_counts {
    every other, other_count in fill_counts {
      if result.has(column) and other_count >= count { result.has(other) }
    }
  }

  // Only a threshold of 0 keeps a column that's all gaps.
  claim every column, count in fill_counts {
    if count == 0 and threshold > 0 { not result.has(column) }
  }

  var kept = Mask.empty()
  for count in fill_counts { kept.push(reaches(count, gene_count, threshold)) }
  kept
}

fn reaches(count: Int, gene_count: Size, threshold: Occupancy) -> Bool {
  gene_count > 0 and i128(count) * units_in_one >= i128(threshold.units) * gene_count
}
