import ./columns { Mask }
import ./samples { sequence_of }

test "rows that are longer than a stretch or a piece are written whole and in order" {
  piece = each(1, 100, 1 << 20)
  var kept = Mask.empty()
  for column in 0..4200 { kept.push(column % 3 != 0) }
  trim = Trim.new(kept)
  gene = sequence_of("ATGCCA".repeat(1400))
  protein = sequence_of("MP-".repeat(1400))

  var files = List.filled(4, copy "before".bytes), writer = Writer.new(piece, _ => 6)
  for header in ["a", "b c"] {
    bases_read = writer.add_row(header, gene, protein, trim, (track, position, bytes) => {
      expect position == files[Int(track)].size and (position + bytes.size) % piece == 0
      files[Int(track)].extend(bytes)
    })

    expect bases_read == gene.size
  }

  writer.finish((track, _, bytes) => files[Int(track)].extend(bytes))
  for index, pair in ["CCA---", "C-", "C-", "A-"] {
    row = pair.repeat(1400)
    expect files[index] == "before>a\n{row}\n>b c\n{row}\n".bytes
  }
}
