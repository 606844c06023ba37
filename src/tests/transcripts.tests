// What --flanks threads, and what it cuts off.
import sim
import server/scenarios { CommandResult, read_file, run_command, write_file }
import ../main { main_in_batches, with_program, with_tool }
import ./commands { command, genes, gtg_start_table, run_on }
import ./drawn { any_sample, fasta_of }

const flanks_header = "name\tstart\tend\tbefore\tafter\n"

test "with --flanks, a transcript's coding part is threaded" with scenarios {
  with_tool(() => {
    given = ">a\nccgATGAAATGGTAAtttaaaa\n>b\nATGAAGGCTTGG\n"
    expect run_on(">a\nMK-W\n>b\nMKAW\n", given, gtg_start_table, "--flanks --min-occupancy 0")
      == CommandResult {
        stderr: "flanks cut from 1 gene: 3 bases before, 7 after\n"
          + "2 genes threaded, 0 set aside, 5 of 5 codon columns kept\n",
      }

    expect read_file("out/codons.fasta") == ">a\nATGAAA---TGGTAA\n>b\nATGAAGGCTTGG---\n"
    expect read_file("out/flanks.tsv") == "{flanks_header}a\t4\t15\tccg\ttttaaaa\nb\t1\t12\t\t\n"
  })
}

test "a fragment may begin and end in mid-codon" with scenarios {
  with_tool(() => {
    given = ">a\nCAAATGGGC\n>b\nTCAAGTGGG\n>c\nAAATGGGA\n"
    expect run_on(">a\nKWA\n>b\nKWX\n>c\nKW-\n", given, gtg_start_table, "--flanks")
      == CommandResult {
        stderr: "flanks cut from 3 genes: 3 bases before, 2 after\n"
          + "3 genes threaded, 0 set aside, 3 of 3 codon columns kept\n",
      }

    expect read_file("out/codons.fasta") == ">a\nAAATGGGC-\n>b\nAAGTGGG--\n>c\nAAATGG---\n"
    expect read_file("out/position2.fasta") == ">a\nAGC\n>b\nAG-\n>c\nAG-\n"
    expect read_file("out/columns.tsv")?.ends_with("3\t3\t7\t9\t2\n") == true
    expect read_file("out/flanks.tsv")
      == "{flanks_header}a\t2\t9\tC\t\nb\t3\t9\tTC\t\nc\t1\t6\t\tGA\n"
  })
}

test "a protein that fits twice is threaded at the earlier place" with scenarios {
  with_tool(() => {
    expect run_on(">a\nMKK\n", ">a\nATGCCCGTGAAAAAGATGAAAAAATAA\n", gtg_start_table, "--flanks")
      == CommandResult {
        stderr: "flanks cut from 1 gene: 6 bases before, 12 after\n"
          + "1 gene threaded, 0 set aside, 3 of 3 codon columns kept\n",
      }

    expect read_file("out/codons.fasta") == ">a\nGTGAAAAAG\n"
  })
}

test "with --flanks, a gene that fits nowhere is set aside" with scenarios {
  (protein, wrong, right, reason) = each(
    ("MNFP", "ATGAATACGAATTTTCCTTAAGG", "ATGAACTTCCCA", "1 is M, but ACG at bases 7-9 encodes T"),
    (
      "MAKSW",
      "ATGGCATGGCTAAATTCTGGTAACC",
      "ATGGCTAAATCTTGG",
      "4 is S, but TTC at bases 15-17 encodes F",
    ),
    ("KWD", "CAAATGGGA", "AAATGGGAT", "3 is D, but the gene ends after 9 bases"),
  )

  with_tool(() => {
    given = ">a\n{wrong}\n>b\n{right}\n"
    expect run_on(">a\n{protein}\n>b\n{protein}\n", given, gtg_start_table, "--flanks")
      == CommandResult {
        exit_code: 1,
        stderr: "set aside a: residue {reason}\nflanks cut from 0 genes: 0 bases before, 0 after\n"
          + "1 gene threaded, 1 set aside, {protein.size} of {protein.size} codon columns kept\n",
      }
  })
}

test "a protein that's all gaps gets no flanks, and a final stop isn't one" with scenarios {
  with_tool(() => {
    given = ">a\nGCTGCT\n>b\nATGAAATAR\n>c\nTTTCAT\n"
    expect run_on(">a\n--\n>b\nMK\n>c\nMK\n", given, gtg_start_table, "--flanks") == CommandResult {
      exit_code: 1,
      stderr: """
        set aside a: the protein ends after 0 residues, but the gene has 6 more bases, starting with GCT
        set aside c: residue 1 is M, but TTT at bases 1-3 encodes F
        flanks cut from 0 genes: 0 bases before, 0 after
        1 gene threaded, 2 set aside, 3 of 3 codon columns kept

        """,
    }
  })
}

test "without --flanks, a gene with a flank or a short codon is set aside" with scenarios {
  with_tool(() => {
    given = ">a\nCATGAAAGCT\n>b\nATGAAAGC\n>c\nATGAAAGCTTAAC\n>d\nATGAAAGCT\n"
    expect run_on(">a\nMKA\n>b\nMKA\n>c\nMKA\n>d\nMKA\n", given, gtg_start_table) == CommandResult {
      exit_code: 1,
      stderr: """
        set aside a: residue 1 is M, but CAT at bases 1-3 encodes H
        set aside b: residue 3 is A, but the gene ends after 8 bases
        set aside c: the protein ends after 3 residues, but the gene has 4 more bases, starting with TAA
        1 gene threaded, 3 set aside, 3 of 3 codon columns kept

        """,
    }

    expect read_file("out/flanks.tsv") is none
  })
}

fn check_flanks_file() {
  threshold = each(0, 1)
  write_file("proteins", ">empty\n--\n>stop\n--\n>wrong\nKK\n>odd\nM-\n")
  write_file("genes", ">odd one\n-u <\r\n\"A\nTG.\té\n>wrong\nCCC\n>stop\nTAA\n>empty\n")
  expect run_command("--flanks {command} -m {threshold}").exit_code == 1
  expect read_file("out/flanks.tsv")
    == "{flanks_header}empty\t1\t0\t\t\nstop\t1\t3\t\t\nodd\t5\t7\t-u<\"\t.é\n"
}

test "flanks.tsv has each row's flanks as they were given, however it's trimmed" with scenarios {
  with_tool(check_flanks_file)
}

test "flanks.tsv has each row's flanks when the cores write at once" with scenarios {
  with_program(main_in_batches, check_flanks_file)
}

test "if no gene is threaded, flanks.tsv has only its header" with scenarios {
  with_tool(() => {
    write_file("genes", List.filled_by(7, n => ">extra{n}\nATG\n").join(""))
    expect run_command("{command} --flanks").stderr.lines()[10..] == [
      "and 1 more, which are in set-aside.tsv",
      "flanks cut from 0 genes: 0 bases before, 0 after",
      "0 genes threaded, 11 set aside, 0 of 4 codon columns kept",
    ]
    expect read_file("out/flanks.tsv") == flanks_header
  })
}

fn lines_in(file: Str) -> List<Text> {
  (read_file(file) else panic("it was written")).lines().map(line => "{line}")
}

test "flanks and rows join to give the genes, and a whole gene's row stays as it was" (
  count: u8,
  size: u8,
) with scenarios {
  drawn = List.filled_by(1 + Int(count % 8), n => any_sample("gene{n}", 1 + Int(size % 70)))
  given = Map.of(drawn, sample => (sample.name, sim.one_of([sample.gene(), sample.transcript()])))
  with_tool(() => {
    write_file("proteins", fasta_of(drawn, sample => sample.protein()))
    write_file("genes", given.map((name, gene) => ">{name}\n{gene}\n").join(""))
    _ = run_command("proteins genes -t table -o whole -m 0")
    _ = run_command("{command} -m 0 --flanks")
    rows = lines_in("out/codons.fasta")
    lines = lines_in("out/flanks.tsv")[1..]
    expect rows.size == 2 * lines.size
    for number, line in lines {
      [name, _, _, before, after] = line.split('\t').list() else panic("it has five fields")
      expect rows[2 * number] == ">{name}"
      expect given.get(name) == "{before}{rows[2 * number + 1].replace("-", "")}{after}"
    }

    // Another gene's stop may add a column.
    for record in lines_in("whole/codons.fasta").chunks(2) {
      at = rows.find(record[0]) else panic("it's still threaded")
      expect rows[at + 1].strip_prefix(record[1]) is some("" | "---")
    }
  })
}
