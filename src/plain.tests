// A plain version of the whole command, which holds everything in memory and goes a letter at a
// time. It shares only the codon table and the proved check of a gene with the program.
import ./encoding
import ./genetic_code { Code }

pub data Record { name: List<u8>, header: List<u8>, letters: List<u8> }

// The message for input that can't be used.
pub data Refusal { message: Text }

pub fn records_of(file_name: Str, file: [u8]) -> List<Record> {
  var records = List<Record>(), number = 0
  for whole_line in lines_of(file.strip_prefix("\u{feff}") else file) {
    number += 1
    place = "{file_name}:{number}"
    line = if records.is_empty() { whole_line.trim_start_chars(blank) } else { whole_line }
    if line.strip_prefix(">") is some(rest) {
      header = rest.trim()
      name = header.cut_in(blank).0
      if name.is_empty() { fail Refusal { message: "{place}: the header has no name" } }
      if records.any(record => record.name == name) {
        fail Refusal { message: "{place}: an earlier sequence has the same name" }
      }

      records.push(Record { name, header, letters: [] })
    } else if edit records.last() is some(record) {
      record.letters.extend(line.filter(byte => not blank.has(byte)))
    } else if not line.is_empty() {
      fail Refusal { message: "{place}: expected a FASTA header, which starts with >" }
    }
  }

  records
}

const blank = ascii_set(" \t")

// LF, CRLF and CR each end one line.
pub fn lines_of(file: [u8]) -> List<List<u8>> {
  var lines: List<List<u8>> = [[]]
  for at, byte in file {
    if byte == '\n' and file[..at].ends_with("\r") { continue }
    if byte is '\r' | '\n' { lines.push([]) } else { lines[lines.size - 1].push(byte) }
  }

  lines
}

pub fn residues_of(protein: [u8]) -> List<u8> { protein.replace("-", "").replace(".", "") }

// A gene's codon in each column, or none for a gap. The last column is for a final stop.
type Row { header: List<u8>, cells: List<List<u8>?> }

fn row_of(gene: Record, protein: [u8]) -> Row {
  var cells = List<List<u8>?>(), at = 0
  for letter in concat([protein, "*"]) {
    if letter is '-' | '.' or at == gene.letters.size {
      cells.push(none)
    } else {
      cells.push(copy gene.letters[at..at + 3])
      at += 3
    }
  }

  Row { header: gene.header, cells }
}

// Returns each file's contents by its name, at an occupancy of so many tenths.
pub fn results(
  code: Code,
  protein_file: [u8],
  gene_file: [u8],
  tenths: Int,
) -> Map<Text, List<u8>> {
  proteins = records_of("proteins", protein_file)
  genes = records_of("genes", gene_file)
  width = proteins.first()?.letters.size else 0
  if proteins.first_where(protein => protein.letters.size != width) is some(odd) {
    lengths = "{odd.name.utf8_lossy()} has length {odd.letters.size} and the first has {width}"
    fail Refusal { message: "proteins: the proteins aren't aligned, since {lengths}" }
  }

  if width == 0 {
    fail Refusal { message: "proteins: there are no proteins in it" }
  }

  var rows = List<Row>(), set_aside = copy "name\treason\n".bytes
  for protein in proteins {
    residues = residues_of(protein.letters)
    gene = genes.first_where(gene => gene.name == protein.name) else {
      set_aside.append(concat([protein.name, "\tno gene has this name\n"]))
      continue
    }

    if encoding.first_disagreement(code, gene.letters, residues) is some(index) {
      reason = encoding.describe(code, gene.letters, residues, index)
      set_aside.append(concat([protein.name, "\t{reason}\n"]))
    } else {
      rows.push(row_of(gene, protein.letters))
    }
  }

  for gene in genes {
    if proteins.any(protein => protein.name == gene.name) { continue }
    set_aside.append(concat([gene.name, "\tno protein has this name\n"]))
  }

  var kept = List<Int>(), map = "codon\toriginal_codon\toriginal_start\toriginal_end\tgenes\n"
  for column in 0..=width {
    filled = rows.count(row => row.cells[column] is not none)
    if rows.is_empty() or 10 * filled < tenths * rows.size { continue }
    if column == width and filled == 0 { continue }
    kept.push(column)
    map += "{kept.size}\t{column + 1}\t{3 * column + 1}\t{3 * column + 3}\t{filled}\n"
  }

  var files = Map<Text, List<u8>>()
  files["codons.fasta"] = fasta_of(rows, kept, 0, 3)
  for at in 0..3 {
    files["position{at + 1}.fasta"] = fasta_of(rows, kept, at, at + 1)
  }

  files["columns.tsv"] = map.into_bytes()
  files["set-aside.tsv"] = set_aside
  files
}

// Has the bases from `start` up to `end` of each kept codon.
fn fasta_of(rows: [Row], kept: [Int], start: Int, end: Int) -> List<u8> {
  var file = List<u8>()
  for row in rows {
    file.append(concat([">", row.header, "\n"]))
    for column in kept {
      file.extend(
        if row.cells[column] is some(codon) { codon[start..end] } else { "---".bytes[start..end] }
      )
    }

    file.push('\n')
  }

  file
}
