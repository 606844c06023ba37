// How options and input files are read, and which of them are refused.
import sim
import server/scenarios { CommandResult, read_file, read_file_bytes, run_command, write_file }
import ../main { main_in_pieces, with_either_program, with_program, with_tool }
import ../plain
import ../samples { standard_table }
import ./commands {
  BadInput, atg_start_table, command, flanks_option, gtg_start_table, refused, run_on, start_table,
  stray_marker,
}
import ./drawn { any_sample, untidy_fasta }
import ./machine { names_in }

test "an occupancy has to be a number from 0 to 1" with scenarios {
  with_tool(() => {
    for share in ["-0.1", "1.01", "50"] {
      expect run_command("{command} -m {share}")
        == refused(2, "--min-occupancy: has to be from 0 to 1 (see --help)")
    }

    expect run_command("{command} -m half") == refused(
      2,
      "--min-occupancy has to be a number with at most 16 decimal places (see --help)",
    )
  })
}

test "a missing file or option is refused" with scenarios {
  with_tool(() => {
    expect run_command("proteins x -t table -o out") == refused(2, "x: no such file or folder")
    expect run_command("proteins genes -o out").exit_code == 2
  })
}

test "--help describes --replace" with scenarios {
  with_tool(() => {
    lines = run_command("--help").stdout.lines().map(line => line.words().list().join(" "))
    expect lines.any(line => line.starts_with("--replace replace an earlier run's results"))
  })
}

test "input that can't be used is refused, and nothing is written" with scenarios {
  bad = each(BadInput.all)
  with_tool(() => {
    write_file(bad.file, bad.contents)
    expect run_command(command) == refused(2, bad.message)
    expect read_file("out/codons.fasta") is none
  })
}

test "proteins that aren't aligned are refused, though each gene encodes its own" with scenarios {
  with_tool(() => {
    expect run_on(">a\nMK-W\n>b\nMKW\n", ">a\nATGAAATGG\n>b\nATGAAGTGG\n", atg_start_table)
      == refused(
        2,
        "proteins: the proteins aren't aligned, since b has length 3 and the first has 4",
      )
  })
}

test "of a repeated name and a > after it, the name is reported" with scenarios {
  with_tool(() => {
    expect run_on(
      ">a\nMKW\n>b\nMKW\n",
      ">a\nATGAAATGG\n>a again\nATGAAGTGG>b\nATG\n",
      atg_start_table,
    ) == refused(2, "genes:3: an earlier sequence has the same name")
  })
}

test "a damaged input is threaded or refused, and never crashes the program" (
  position: u16,
  new_byte: u8?,
) with scenarios {
  file = each("proteins", "genes", "table")
  with_tool(() => {
    var contents = read_file_bytes(file) else panic("with_tool writes it")
    at = Int(position) % contents.size
    if new_byte is some(byte) { contents[at] = byte } else { contents.truncate(at) }
    write_file(file, contents)
    exit_code = run_command(command).exit_code
    expect 0 <= exit_code <= 2
    expect (read_file_bytes("out/codons.fasta") is none) == (exit_code == 2)
  })
}

test "a header that doesn't begin its line stops the run" with scenarios {
  (place, protein_file, gene_file) = each(
    ("genes:2", ">a\nMKW\n", ">a\nATGAAATTT>b\nATGAAGTGG\n"),
    ("genes:3", ">a\nMKW\n>b\nMKW\n", ">a\nATGAAATGG\n >b\nATGAAGTGG>c\nATG\n"),
    ("genes:4", ">a\nMKW\n>b\nMKW\n", ">a\r\nATGAAA\r\nTGG\r\n\u{feff}>b\r\nATGAAGTGG\r\n"),
    ("proteins:2", ">a\nMKW>b\nMKW\n", ">a\nATGAAATGG\n>b\nATGAAGTGG\n"),
  )

  with_tool(() => {
    before = names_in(".")
    expect run_on(protein_file, gene_file, gtg_start_table, each("", "--flanks"))
      == refused(2, "{place}: {stray_marker}")
    expect names_in(".") == before
  })
}

test "a header may hold >, and a file may begin with a byte order mark or a space" with scenarios {
  given = each("\u{feff}", " ") + ">a 5'->3'\nc-?ATGAAATGG\n>b A>G\nATGAAGTGG\n"
  with_tool(() => {
    expect run_on(">a\nMKW\n>b\nMKW\n", given, gtg_start_table, "--flanks") == CommandResult {
      stderr: "flanks cut from 1 gene: 3 bases before, 0 after\n"
        + "2 genes threaded, 0 set aside, 3 of 3 codon columns kept\n",
    }
  })
}

// Only a gene's own row has its codon for K, though any of the genes would fit any protein.
fn check_joined_genes(count: Int) {
  codons = List.filled_by(count, n => ["AAA", "AAG", "aaa", "aag", "AAR", "aar"][n])
  var file = "", first_hidden: Int? = none
  for n, codon in codons {
    file += sim.one_of(["", "", "", " ", "\t", if n == 0 { "\u{feff}" } else { "\u{feff} " }])
    if n > 0 and not (file.ends_with("\n") or file.ends_with("\r")) {
      first_hidden = first_hidden else plain.lines_of(file).size
    }

    ending = sim.one_of(["\n", "\r\n", "\r"])
    file += ">gene{n} A>G{ending}{"c".repeat(Sim.below(300))}{ending}ATG{codon}"
    file += sim.one_of([ending, ending, ending, ""])
  }

  write_file("proteins", List.filled_by(count, n => ">gene{n}\nMK\n").join(""))
  write_file("genes", file)
  ran = run_command("{command} --flanks")
  if first_hidden is some(line) {
    expect ran == refused(2, "genes:{line}: {stray_marker}")
  } else {
    expect read_file("out/codons.fasta")
      == List.filled_by(count, n => ">gene{n} A>G\nATG{codons[n]}\n").join("")
  }
}

test "however files are joined, each gene has its own row or the run stops" (count: u8)
    with scenarios {
  with_either_program(() => check_joined_genes(1 + Int(count % 6)))
}

test "a line may end in CR alone, in all three inputs" with scenarios {
  with_tool(() => {
    expect run_on(
      ">a\rM\rK\r>b\rMK\r",
      ">a one\rATG\rAAA\r\n>b two\nATGAAA\r",
      "# a table\r" + start_table.replace("\n", "\r"),
    ) == CommandResult { stderr: "2 genes threaded, 0 set aside, 2 of 2 codon columns kept\n" }
    expect read_file("out/codons.fasta") == ">a one\nATGAAA\n>b two\nATGAAA\n"
    for name in names_in("out") { expect read_file("out/{name}")?.has('\r') == false }
  })
}

test "LF, CRLF and CR each count as one line in a message" with scenarios {
  with_tool(() => {
    expect run_on(">a\nMK\n", ">a\nATGAAA\n", "ATG M\r\nAAA K\rAA F\n")
      == refused(2, "table:3: a codon has to be three of A, C, G, T and U")
    expect run_on(">a\r\nM\rK\n\r>a\rMK", ">a\nATGAAA\n", start_table)
      == refused(2, "proteins:5: an earlier sequence has the same name")
  })
}

// Gives each line an ending of its own.
fn with_any_endings(lines: [List<u8>]) -> List<u8> {
  var file = List<u8>()
  for line in lines {
    file.extend(line)

    // An LF straight after a CR would join it.
    file.extend(sim.one_of(["\r", "\r\n", if file.ends_with("\r") { "\r" } else { "\n" }]))
  }

  file
}

fn check_endings(count: Int, size: Int, allows_flanks: Bool = false) {
  drawn = List.filled_by(count, n => any_sample("gene{n}", size))
  var table_lines = plain.lines_of(standard_table)
  table_lines.insert(Sim.below(table_lines.size), sim.one_of(["", "# note", "TTT L"]).bytes)
  gene_file =
    untidy_fasta(drawn, sample => if allows_flanks { sample.transcript() } else { sample.gene() })
  inputs = [
    ("proteins", plain.lines_of(untidy_fasta(drawn, sample => sample.protein()))),
    ("genes", plain.lines_of(gene_file)),
    ("table", table_lines),
  ]

  for (name, lines) in inputs { write_file(name, lines.join("\n".bytes)) }
  expected = run_command(command + flanks_option(allows_flanks))
  for (name, lines) in inputs { write_file(name, with_any_endings(lines)) }
  expect run_command("proteins genes -t table -o mixed" + flanks_option(allows_flanks)) == expected
  if expected.exit_code == 2 { return }
  for name in names_in("out") {
    expect read_file_bytes("mixed/{name}") == read_file_bytes("out/{name}")
  }
}

test "the kind of line ending changes no file and no message" (count: u8, size: u8) with scenarios {
  with_either_program(() => check_endings(1 + Int(count % 6), 1 + Int(size)))
}

test "with --flanks, the kind of line ending changes no file and no message" (count: u8, size: u8)
    with scenarios {
  with_program(main_in_pieces, () => check_endings(1 + Int(count % 6), 1 + Int(size), true))
}
