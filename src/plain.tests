// A plain version of the whole command, which holds everything in memory and goes a letter at a
// time. It shares only the codon table, the proved checks of a codon and of a whole gene, and the
// wording of a disagreement with the program.
import ./encoding
import ./genetic_code { Code }

pub data Record { name: List<u8>, header: List<u8>, letters: List<u8> }

// The message for input that can't be used.
pub data Refusal { message: Text }

pub fn records_of(file_name: Str, file: [u8]) -> List<Record> {
  var records = List<Record>(), number = 0
  for whole_line in lines_of(file.strip_prefix("\u{feff}") else file) {
    number += 1
    place = "{file_name}:{number}"
    line = if records.is_empty() { whole_line.trim_start_chars(blank) } else { whole_line }
    if line.strip_prefix(">") is some(rest) {
      header = rest.trim()
      name = header.cut_in(blank).0
      if name.is_empty() { fail Refusal { message: "{place}: the header has no name" } }
      if records.any(record => record.name == name) {
        fail Refusal { message: "{place}: an earlier sequence has the same name" }
      }

      records.push(Record { name, header, letters: [] })
    } else if edit records.last() is some(record) {
      if line.has('>') {
        fail Refusal { message: "{place}: a sequence holds >, so a header may have run into it" }
      }

      record.letters.extend(line.filter(byte => not blank.has(byte)))
    } else if not line.is_empty() {
      fail Refusal { message: "{place}: expected a FASTA header, which starts with >" }
    }
  }

  records
}

const blank = ascii_set(" \t")

// LF, CRLF and CR each end one line.
pub fn lines_of(file: [u8]) -> List<List<u8>> {
  var lines: List<List<u8>> = [[]]
  for at, byte in file {
    if byte == '\n' and file[..at].ends_with("\r") { continue }
    if byte is '\r' | '\n' { lines.push([]) } else { lines[lines.size - 1].push(byte) }
  }

  lines
}

pub fn residues_of(protein: [u8]) -> List<u8> { protein.replace("-", "").replace(".", "") }

// Whether each residue agrees, if the first one's codon is at `start`.
fn agreements(code: Code, gene: [u8], residues: [u8], start: Int) -> List<Bool> {
  codons = gene[start..].chunks(3).list()
  List.filled_by(residues.size, index => {
    codon = codons.get(index) else return false
    (codon.size == 3 or index == residues.size - 1)
      and encoding.agrees(code, concat([codon, "NN"])[..3], residues[index], index == 0)
  })
}

type Verdict = coding(start: Int, end: Int) | refused(Text)

fn judge(code: Code, gene: [u8], residues: [u8], allows_flanks: Bool) -> Verdict {
  if not allows_flanks or residues.is_empty() {
    index = encoding.first_disagreement(code, gene, residues) else return :coding(0, gene.size)
    return :refused(encoding.describe(code, gene, residues, index))
  }

  places = List.filled_by(max(gene.size, 1), start => agreements(code, gene, residues, start))
  if places.find_where(place => not place.has(false)) is some(start) {
    end = min(start + 3 * residues.size, gene.size)
    has_stop = gene.slice(end, end + 3) is some(next) and code.translate(next) == '*'
    return :coding(start, if has_stop { end + 3 } else { end })
  }

  runs = places.map(place => place[1..].find(false) else residues.size - 1)
  guess = runs.find_where(run => run == runs.max()) else panic("there's a place")
  index = places[guess].find(false) else panic("it fits nowhere")
  :refused(encoding.describe(code, gene, residues, index, guess))
}

// A gene's codon in each column, or none for a gap. The last column is for a final stop.
type Row { header: List<u8>, cells: List<List<u8>?> }

fn row_of(header: [u8], coding: [u8], protein: [u8]) -> Row {
  var cells = List<List<u8>?>(), at = 0
  for letter in concat([protein, "*"]) {
    if letter is '-' | '.' or at >= coding.size {
      cells.push(none)
    } else {
      cells.push(copy concat([coding[at..], "--"])[..3])
      at += 3
    }
  }

  Row { header, cells }
}

// Returns each file's contents by its name, at an occupancy of so many tenths.
pub fn results(
  code: Code,
  protein_file: [u8],
  gene_file: [u8],
  tenths: Int,
  allows_flanks: Bool = false,
) -> Map<Text, List<u8>> {
  proteins = records_of("proteins", protein_file)
  genes = records_of("genes", gene_file)
  width = proteins.first()?.letters.size else 0
  if proteins.first_where(protein => protein.letters.size != width) is some(odd) {
    lengths = "{odd.name.utf8_lossy()} has length {odd.letters.size} and the first has {width}"
    fail Refusal { message: "proteins: the proteins aren't aligned, since {lengths}" }
  }

  if width == 0 {
    fail Refusal { message: "proteins: there are no proteins in it" }
  }

  var rows = List<Row>(), set_aside = copy "name\treason\n".bytes
  var flanks = copy "name\tstart\tend\tbefore\tafter\n".bytes
  for protein in proteins {
    residues = residues_of(protein.letters)
    gene = genes.first_where(gene => gene.name == protein.name) else {
      set_aside.append(concat([protein.name, "\tno gene has this name\n"]))
      continue
    }

    bases = gene.letters
    match judge(code, bases, residues, allows_flanks) {
      :refused(reason) => set_aside.append(concat([protein.name, "\t{reason}\n"]))
      :coding(start, end) => {
        rows.push(row_of(gene.header, bases[start..end], protein.letters))
        flanks.append(concat([
          gene.name,
          "\t{start + 1}\t{end}\t",
          bases[..start],
          "\t",
          bases[end..],
          "\n",
        ]))
      }
    }
  }

  for gene in genes {
    if proteins.any(protein => protein.name == gene.name) { continue }
    set_aside.append(concat([gene.name, "\tno protein has this name\n"]))
  }

  var kept = List<Int>(), map = "codon\toriginal_codon\toriginal_start\toriginal_end\tgenes\n"
  for column in 0..=width {
    filled = rows.count(row => row.cells[column] is not none)
    if rows.is_empty() or 10 * filled < tenths * rows.size { continue }
    if column == width and filled == 0 { continue }
    kept.push(column)
    map += "{kept.size}\t{column + 1}\t{3 * column + 1}\t{3 * column + 3}\t{filled}\n"
  }

  var files = Map<Text, List<u8>>()
  files["codons.fasta"] = fasta_of(rows, kept, 0, 3)
  for at in 0..3 {
    files["position{at + 1}.fasta"] = fasta_of(rows, kept, at, at + 1)
  }

  files["columns.tsv"] = map.into_bytes()
  files["set-aside.tsv"] = set_aside
  if allows_flanks { files["flanks.tsv"] = flanks }
  files
}

// Has the bases from `start` up to `end` of each kept codon.
fn fasta_of(rows: [Row], kept: [Int], start: Int, end: Int) -> List<u8> {
  var file = List<u8>()
  for row in rows {
    file.append(concat([">", row.header, "\n"]))
    for column in kept {
      file.extend(
        if row.cells[column] is some(codon) { codon[start..end] } else { "---".bytes[start..end] }
      )
    }

    file.push('\n')
  }

  file
}
