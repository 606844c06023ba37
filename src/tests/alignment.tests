// What's threaded, trimmed and set aside, without --flanks.
import server/scenarios { CommandResult, read_file, run_command, write_file }
import ../main { with_tool }
import ./commands { atg_start_table, command, genes, run_on, start_table, summary }

test "at an occupancy of 0, the genes are written as their proteins are aligned" with scenarios {
  with_tool(() => {
    expect run_command("{command} --min-occupancy 0")
      == CommandResult { stderr: "4 genes threaded, 0 set aside, 4 of 4 codon columns kept\n" }
    expect read_file("out/codons.fasta")
      == ">a rice\nATGAAA---TTT\n>b\nATG---GATTTC\n>c\natg------ttt\n>d\nATGAAG---CTG\n"
    expect read_file("out/set-aside.tsv") == "name\treason\n"
  })
}

test "by default, the columns that half of the genes fill are kept" with scenarios {
  with_tool(() => {
    expect run_command(command)
      == CommandResult { stderr: "4 genes threaded, 0 set aside, 3 of 4 codon columns kept\n" }
    expect read_file("out/codons.fasta")
      == ">a rice\nATGAAATTT\n>b\nATG---TTC\n>c\natg---ttt\n>d\nATGAAGCTG\n"
  })
}

test "the positions and the map are those of the trimmed alignment" with scenarios {
  with_tool(() => {
    expect run_command(command).exit_code == 0
    expect read_file("out/position1.fasta") == ">a rice\nAAT\n>b\nA-T\n>c\na-t\n>d\nAAC\n"
    expect read_file("out/position2.fasta") == ">a rice\nTAT\n>b\nT-T\n>c\nt-t\n>d\nTAT\n"
    expect read_file("out/position3.fasta") == ">a rice\nGAT\n>b\nG-C\n>c\ng-t\n>d\nGGG\n"
    expect read_file("out/columns.tsv") == """
      codon\toriginal_codon\toriginal_start\toriginal_end\tgenes
      1\t1\t1\t3\t4
      2\t2\t4\t6\t2
      3\t4\t10\t12\t4

      """
  })
}

test "a column that a third of the genes fill is dropped at an occupancy just over that"
    with scenarios {
  with_tool(() => {
    aligned = ">a\nMK*W\n>b\nM.*W\n>c\nM-*-\n"
    given = ">a\nATGAAATAATGG\n>b\naugugaugg\n>c\nATGTAR\n"
    expect run_on(aligned, given, atg_start_table, "--min-occupancy 0.3333333333333334")
      == summary(3, 3, 4)
    expect read_file("out/codons.fasta") == ">a\nATGTAATGG\n>b\naugugaugg\n>c\nATGTAR---\n"
  })
}

test "a gene that disagrees is set aside, and doesn't count toward occupancy" with scenarios {
  with_tool(() => {
    write_file("genes", genes.replace("ATGAAGCTG", "ATGGATGAT"))
    reason = "residue 2 is K, but GAT at bases 4-6 encodes D"
    expect run_command(command) == CommandResult {
      exit_code: 1,
      stderr: "set aside d: {reason}\n3 genes threaded, 1 set aside, 2 of 4 codon columns kept\n",
    }

    expect read_file("out/codons.fasta") == ">a rice\nATGTTT\n>b\nATGTTC\n>c\natgttt\n"
    expect read_file("out/set-aside.tsv") == "name\treason\nd\t{reason}\n"
  })
}

test "a gene that has gaps of its own is set aside" with scenarios {
  with_tool(() => {
    ran = run_on(">a\nM-W\n>b\nMKW\n", ">a\nATG---TGG\n>b\nATGAAGTGG\n", atg_start_table)
    expect ran.exit_code == 1
    expect ran.stderr.ends_with("1 gene threaded, 1 set aside, 3 of 3 codon columns kept\n")
    expect read_file("out/codons.fasta") == ">b\nATGAAGTGG\n"
  })
}

test "the terminal shows ten that are set aside, and the file has them all" with scenarios {
  with_tool(() => {
    write_file("genes", genes + List.filled_by(12, n => ">extra{n}\nATG\n").join(""))
    expect run_command(command).stderr.lines()[9..] == [
      "set aside extra9: no protein has this name",
      "and 2 more, which are in set-aside.tsv",
      "4 genes threaded, 12 set aside, 3 of 4 codon columns kept",
    ]
    expect read_file("out/set-aside.tsv")?.count("no protein") == 12
  })
}

test "names that differ in case aren't paired, and both count among those set aside"
    with scenarios {
  with_tool(() => {
    extras = List.filled_by(10, n => ">x{n}\nATG\n").join("")
    ran = run_on(">a\nMKW\n>b\nMKW\n", ">A\nATGAAATGG\n>b\nATGAAGTGG\n{extras}", atg_start_table)
    expect ran.exit_code == 1
    expect ran.stderr.lines()[..2]
      == ["set aside a: no gene has this name", "set aside A: no protein has this name"]
    expect ran.stderr.lines()[10] == "and 2 more, which are in set-aside.tsv"
  })
}

const two_letter_table = "ATG M start\nAAT N\nAAC N\nGAT D\nGAC D\nAAA K\nAAG K\n"
  + "GAA E\nGAG E\nCAA Q\nCAG Q\nATT I\nCTT L\n"

test "a gene may begin with an ambiguous codon whose readings are all starts" with scenarios {
  with_tool(() => {
    given = ">a\nYTGAAA\n>b\nhugaaa\n"
    expect run_on(">a\nMK\n>b\nmk\n", given, start_table)
      == CommandResult { stderr: "2 genes threaded, 0 set aside, 2 of 2 codon columns kept\n" }
    expect read_file("out/codons.fasta") == given
  })
}

test "an ambiguous start isn't M later in a gene, or if one reading isn't a start" with scenarios {
  with_tool(() => {
    expect run_on(">a\nMK\n>b\nMM\n>c\nMK\n", ">a\nNTGAAA\n>b\nATGYTG\n>c\nWTGAAA\n", start_table)
      == CommandResult {
        exit_code: 1,
        stderr: "set aside a: residue 1 is M, but NTG at bases 1-3 is ambiguous\n"
          + "set aside b: residue 2 is M, but YTG at bases 4-6 encodes L\n"
          + "1 gene threaded, 2 set aside, 2 of 2 codon columns kept\n",
      }
  })
}

test "B, Z and J agree with the codons of their two amino acids" with scenarios {
  with_tool(() => {
    given = ">a\nATGRAYSARMTT\n>b\nATGGATCAACTT\n"
    expect run_on(">a\nMBZJ\n>b\nmbzj\n", given, two_letter_table)
      == CommandResult { stderr: "2 genes threaded, 0 set aside, 4 of 4 codon columns kept\n" }
    expect read_file("out/codons.fasta") == given
  })
}

test "B, Z and J don't agree if a reading encodes something else, or isn't in the table"
    with scenarios {
  with_tool(() => {
    given = ">a\nATGRAN\n>b\nATGRAY\n>c\nATGMTY\n>d\nATGRAT\n"
    expect run_on(">a\nMB\n>b\nMD\n>c\nMJ\n>d\nMB\n", given, two_letter_table) == CommandResult {
      exit_code: 1,
      stderr: "set aside a: residue 2 is B, but RAN at bases 4-6 is ambiguous\n"
        + "set aside b: residue 2 is D, but RAY at bases 4-6 is ambiguous\n"
        + "set aside c: residue 2 is J, but MTY at bases 4-6 is ambiguous\n"
        + "1 gene threaded, 3 set aside, 2 of 2 codon columns kept\n",
    }
  })
}
