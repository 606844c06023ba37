// Chooses the columns that enough genes fill.
import ./columns { Mask }

// A share of the genes. It's an exact decimal, so that 7 genes of 100 reach 0.07.
pub type Occupancy = Decimal(16) where 0 <= it <= 1, "has to be from 0 to 1"

const units_in_one = 10_000_000_000_000_000

// An alignment with no genes keeps no columns.
pub fn columns_to_keep(fill_counts: [Int], gene_count: Size, threshold: Occupancy) -> Mask {
  claim result.width == fill_counts.size
  claim every column, count in fill_counts {
    result.has(column)
      == (gene_count > 0 and count * 10_000_000_000_000_000 >= threshold.units * gene_count)
  }

  // No threshold loses a column that every gene fills, or a fuller column than one that it keeps.
  claim every column, count in fill_counts {
    if count == gene_count and gene_count > 0 { result.has(column) }
  }

  claim every column, count in fill_counts {
    every other, other_count in fill_counts {
      if result.has(column) and other_count >= count { result.has(other) }
    }
  }

  // Only a threshold of 0 keeps a column that's all gaps.
  claim every column, count in fill_counts {
    if count == 0 and threshold > 0 { not result.has(column) }
  }

  var kept = Mask.empty()
  for count in fill_counts { kept.push(reaches(count, gene_count, threshold)) }
  kept
}

fn reaches(count: Int, gene_count: Size, threshold: Occupancy) -> Bool {
  gene_count > 0 and i128(count) * units_in_one >= i128(threshold.units) * gene_count
}
