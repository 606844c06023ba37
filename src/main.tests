// These tests run the real main on a simulated machine.
import server/scenarios {
  CommandResult, check_all_or_nothing, check_concurrent, read_file, run_command, write_file,
}
import ./samples { standard_table }

const command = "proteins genes --table table --out out"
const proteins = ">a\nMK-F\n>b\nM-DF\n>c\nM--F\n>d\nMK-L\n"
const genes = ">a rice\nATGAAATTT\n>b\nATGGATTTC\n>c\natgttt\n>d\nATGAAGCTG\n"

fn with_tool(scene: fn()) {
  scenarios.run(main, autostart: false, files: [("proteins", proteins), ("genes", genes)], () => {
    write_file("table", standard_table)
    scene()
  })
}

fn refused(exit_code: Int, message: Str) -> CommandResult {
  CommandResult { exit_code, stderr: "codon-thread: {message}\n" }
}

test "at an occupancy of 0, it writes the genes as their proteins are aligned" with scenarios {
  with_tool(() => {
    expect run_command("{command} --min-occupancy 0")
      == CommandResult { stderr: "4 genes threaded, 0 set aside, 4 of 4 codon columns kept\n" }
    expect read_file("out/codons.fasta")
      == ">a rice\nATGAAA---TTT\n>b\nATG---GATTTC\n>c\natg------ttt\n>d\nATGAAG---CTG\n"
    expect read_file("out/set-aside.tsv") == "name\treason\n"
  })
}

test "by default, it keeps the columns that half of the genes fill" with scenarios {
  with_tool(() => {
    expect run_command(command)
      == CommandResult { stderr: "4 genes threaded, 0 set aside, 3 of 4 codon columns kept\n" }
    expect read_file("out/codons.fasta")
      == ">a rice\nATGAAATTT\n>b\nATG---TTC\n>c\natg---ttt\n>d\nATGAAGCTG\n"
  })
}

test "the positions and the map are those of the trimmed alignment" with scenarios {
  with_tool(() => {
    expect run_command(command).exit_code == 0
    expect read_file("out/position1.fasta") == ">a rice\nAAT\n>b\nA-T\n>c\na-t\n>d\nAAC\n"
    expect read_file("out/position2.fasta") == ">a rice\nTAT\n>b\nT-T\n>c\nt-t\n>d\nTAT\n"
    expect read_file("out/position3.fasta") == ">a rice\nGAT\n>b\nG-C\n>c\ng-t\n>d\nGGG\n"
    expect read_file("out/columns.tsv") == """
      codon\toriginal_codon\toriginal_start\toriginal_end\tgenes
      1\t1\t1\t3\t4
      2\t2\t4\t6\t2
      3\t4\t10\t12\t4

      """
  })
}

test "an occupancy has to be a number from 0 to 1" with scenarios {
  with_tool(() => {
    for share in ["-0.1", "1.01", "50"] {
      expect run_command("{command} -m {share}")
        == refused(2, "--min-occupancy: has to be from 0 to 1 (see --help)")
    }

    expect run_command("{command} -m half") == refused(
      2,
      "--min-occupancy has to be a number with at most 16 decimal places (see --help)",
    )
  })
}

test "a gene that disagrees is set aside, and doesn't count toward occupancy" with scenarios {
  with_tool(() => {
    write_file("genes", genes.replace("ATGAAGCTG", "ATGGATGAT"))
    reason = "residue 2 is K, but GAT at bases 4-6 encodes D"
    expect run_command(command) == CommandResult {
      exit_code: 1,
      stderr: "set aside d: {reason}\n3 genes threaded, 1 set aside, 2 of 4 codon columns kept\n",
    }

    expect read_file("out/codons.fasta") == ">a rice\nATGTTT\n>b\nATGTTC\n>c\natgttt\n"
    expect read_file("out/set-aside.tsv") == "name\treason\nd\t{reason}\n"
  })
}

test "the terminal shows ten that are set aside, and the file has them all" with scenarios {
  with_tool(() => {
    write_file("genes", genes + List.filled_by(12, n => ">extra{n}\nATG\n").join(""))
    expect run_command(command).stderr.lines()[9..] == [
      "set aside extra9: no protein has this name",
      "and 2 more, which are in set-aside.tsv",
      "4 genes threaded, 12 set aside, 3 of 4 codon columns kept",
    ]
    expect read_file("out/set-aside.tsv")?.count("no protein") == 12
  })
}

table BadInput | file: Str  | contents: Str  | message: Str {
  codon_twice  | "table"    | "TTT F\nTTT L" | "table:2: this codon is already in the table"
  no_header    | "genes"    | "ATG"          | "genes:1: expected a FASTA header, which starts with >"
  name_twice   | "proteins" | ">a\nM\n>a\nM" | "proteins:3: an earlier sequence has the same name"
  no_proteins  | "proteins" | ""             | "proteins: there are no proteins in it"
  uneven       | "proteins" | ">a\nM-\n>b\nM"
    | "proteins: the proteins aren't aligned, since b has length 1 and the first has 2"
}

test "input that can't be used is refused, and nothing is written" with scenarios {
  bad = each(BadInput.all)
  with_tool(() => {
    write_file(bad.file, bad.contents)
    expect run_command(command) == refused(2, bad.message)
    expect read_file("out/codons.fasta") is none
  })
}

test "a missing file or option is refused" with scenarios {
  with_tool(() => {
    expect run_command("proteins x -t table -o out") == refused(2, "x: no such file or folder")
    expect run_command("proteins genes -o out").exit_code == 2
  })
}

test "an input or an earlier result is never overwritten" with scenarios {
  with_tool(() => {
    write_file("out/codons.fasta", "mine")
    expect run_command(command)
      == refused(3, "can't save out: it exists, and isn't an empty folder")
    expect run_command("proteins genes -t table -o genes")
      == refused(3, "can't save genes: it exists, and isn't an empty folder")
    expect read_file("out/codons.fasta") == "mine"
    expect read_file("genes") == genes
  })
}

test "whatever fails, the results are all there or none are" with scenarios {
  with_tool(() => check_all_or_nothing(command))
}

test "two runs into one folder don't mix their results" with scenarios {
  with_tool(() => {
    write_file("others", ">a\nM-KF\n>b\nMD-F\n>c\nMF--\n>d\nM-KL\n")
    check_concurrent(command, "others genes --table table --out out", busy: ["busy"])
  })
}
