// Compares every result with a model's, and with the plain version's, on generated inputs.
import sim
import system
import server/scenarios { read_file, read_file_bytes, run_command, write_file }
import ../main { with_either_program, with_tool }
import ../plain
import ../samples { standard_code }
import ./commands { command, flanks_option, refused }
import ./drawn { Sample, any_sample, fasta_of, untidy_fasta }

fn Sample.codons(self, has_stop_column: Bool) -> List<Text> {
  var codons = @cells.map(cell => cell.codon)
  if has_stop_column { codons.push(@final_stop.pad_end(3, '-')) }
  codons
}

fn wrapped(letters: Str) -> Text {
  letters.bytes.chunks(60).map(line => line.utf8_lossy()).join("\n")
}

test "every file matches a plain model" (count: u8, size: u8, tenths: u8) with scenarios {
  width = 1 + Int(size % 100)
  threshold = Int(tenths % 11)
  drawn = List.filled_by(1 + Int(count % 6), n => any_sample("gene{n}", width))

  good = drawn.filter(sample => sample.complaint is none)
  has_stop_column = good.any(sample => sample.final_stop != "")
  grid = good.map(sample => sample.codons(has_stop_column))
  var kept = List<Int>(), map = "codon\toriginal_codon\toriginal_start\toriginal_end\tgenes\n"
  for column in 0..(grid.first()?.size else 0) {
    filled = grid.count(row => row[column] != "---")
    if 10 * filled < threshold * good.size { continue }
    kept.push(column)
    map += "{kept.size}\t{column + 1}\t{3 * column + 1}\t{3 * column + 3}\t{filled}\n"
  }

  complaints = drawn.filter_map(sample => sample.complaint.map(why => "{sample.name}\t{why}\n"))
  with_tool(() => {
    write_file("proteins", fasta_of(drawn, sample => wrapped(sample.protein())))
    write_file("genes", fasta_of(drawn.reversed(), sample => wrapped(sample.gene())))
    exit_code = run_command("{command} -m {threshold / 10}.{threshold % 10}").exit_code
    expect exit_code == if complaints.is_empty() { 0 } else { 1 }
    expect read_file("out/set-aside.tsv") == "name\treason\n" + complaints.join("")
    expect read_file("out/columns.tsv") == map
    for (name, start, end) in [
      ("codons", 0, 3),
      ("position1", 0, 1),
      ("position2", 1, 2),
      ("position3", 2, 3),
    ] {
      expect read_file("out/{name}.fasta") == fasta_of(good, sample => {
        codons = sample.codons(has_stop_column)
        kept.map(column => codons[column][start..end]).join("")
      })
    }

    _ = run_command("proteins genes -t table -o untrimmed -m 0")
    expect read_file("untrimmed/codons.fasta")?.replace("-", "")
      == fasta_of(good, sample => sample.gene())
  })
}

fn expect_plain_results(
  protein_file: [u8],
  gene_file: [u8],
  tenths: Int,
  allows_flanks: Bool = false,
) {
  write_file("proteins", protein_file)
  write_file("genes", gene_file)
  ran = run_command("{command} -m {tenths / 10}.{tenths % 10}{flanks_option(allows_flanks)}")
  files = plain.results(standard_code(), protein_file, gene_file, tenths, allows_flanks) catch e {
    expect ran == refused(2, system.unquoted_line(e.message).text())
    return
  }

  expect ran.exit_code == if files["set-aside.tsv"] == "name\treason\n".bytes { 0 } else { 1 }
  for name, contents in files { expect read_file_bytes("out/{name}") == contents }
}

test "untidy files give what the plain version does" (count: u8, size: u8) with scenarios {
  drawn = List.filled_by(1 + Int(count % 12), n => any_sample("gene{n}", 1 + Int(size)))
  gap = sim.one_of(["-", "."])
  protein_file = untidy_fasta(drawn, sample => sample.protein().replace("-", gap))
  gene_file = untidy_fasta(drawn, sample => sample.gene())
  tenths = Sim.below(11)
  with_either_program(() => expect_plain_results(protein_file, gene_file, tenths))
}

test "untidy transcripts give what the plain version does" (count: u8, size: u8) with scenarios {
  width = 1 + Int(size) % sim.one_of([4, 100])
  drawn = List.filled_by(1 + Int(count % 12), n => any_sample("gene{n}", width))
  protein_file = untidy_fasta(drawn, sample => sample.protein())
  gene_file = untidy_fasta(drawn, sample => sample.transcript())
  tenths = Sim.below(11)
  with_either_program(() => expect_plain_results(protein_file, gene_file, tenths, true))
}
