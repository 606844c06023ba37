// These tests run the real main on a simulated machine.
import sim
import server/scenarios {
  CommandResult, check_all_or_nothing, check_concurrent, main_host, read_file, read_file_bytes,
  run_command, write_file,
}
import ./plain
import ./samples { standard_code, standard_table }
import ./tests/commands {
  BadInput, atg_start_table, command, genes, gtg_start_table, has_plain_results, hidden,
  last_operation, last_replacing_operation, other_proteins, out_is_taken, proteins, refused,
  replacing, run_earlier, run_on, saved, stray_marker, summary, transcripts, write_inputs,
}
import ./tests/machine {
  all_files, files_in, lab, link_out_to, make_folder, make_lab_folder, metadata_of, names_in,
  paths_holding, set_mode,
}

// Treats small files as it would large ones, which are read from disk and cut into many parts.
fn main_in_pieces() -> u8 {
  run_command_line(Sizes { min_streamed: 1, window: 200, part: 150, batch: 500, piece: 64 })
}

// With so narrow an alignment, each gene is a batch of its own.
fn main_in_batches() -> u8 {
  run_command_line(Sizes { min_streamed: 1, part: 16, batch: 1 })
}

fn with_program(program: concurrent fn() -> u8, scene: fn()) {
  scenarios.run(
    program,
    autostart: false,
    files: [("proteins", proteins), ("genes", genes)],
    () => {
      write_file("table", standard_table)
      scene()
    },
  )
}

fn with_tool(scene: fn()) { with_program(main, scene) }

// Plays the scene once with the real main, and once with its inputs in pieces.
fn with_either_program(scene: fn()) {
  if each(false, true) { with_program(main_in_pieces, scene) } else { with_tool(scene) }
}

test "at an occupancy of 0, the genes are written as their proteins are aligned" with scenarios {
  with_tool(() => {
    expect run_command("{command} --min-occupancy 0")
      == CommandResult { stderr: "4 genes threaded, 0 set aside, 4 of 4 codon columns kept\n" }
    expect read_file("out/codons.fasta")
      == ">a rice\nATGAAA---TTT\n>b\nATG---GATTTC\n>c\natg------ttt\n>d\nATGAAG---CTG\n"
    expect read_file("out/set-aside.tsv") == "name\treason\n"
  })
}

test "by default, the columns that half of the genes fill are kept" with scenarios {
  with_tool(() => {
    expect run_command(command)
      == CommandResult { stderr: "4 genes threaded, 0 set aside, 3 of 4 codon columns kept\n" }
    expect read_file("out/codons.fasta")
      == ">a rice\nATGAAATTT\n>b\nATG---TTC\n>c\natg---ttt\n>d\nATGAAGCTG\n"
  })
}

test "the positions and the map are those of the trimmed alignment" with scenarios {
  with_tool(() => {
    expect run_command(command).exit_code == 0
    expect read_file("out/position1.fasta") == ">a rice\nAAT\n>b\nA-T\n>c\na-t\n>d\nAAC\n"
    expect read_file("out/position2.fasta") == ">a rice\nTAT\n>b\nT-T\n>c\nt-t\n>d\nTAT\n"
    expect read_file("out/position3.fasta") == ">a rice\nGAT\n>b\nG-C\n>c\ng-t\n>d\nGGG\n"
    expect read_file("out/columns.tsv") == """
      codon\toriginal_codon\toriginal_start\toriginal_end\tgenes
      1\t1\t1\t3\t4
      2\t2\t4\t6\t2
      3\t4\t10\t12\t4

      """
  })
}

test "an occupancy has to be a number from 0 to 1" with scenarios {
  with_tool(() => {
    for share in ["-0.1", "1.01", "50"] {
      expect run_command("{command} -m {share}")
        == refused(2, "--min-occupancy: has to be from 0 to 1 (see --help)")
    }

    expect run_command("{command} -m half") == refused(
      2,
      "--min-occupancy has to be a number with at most 16 decimal places (see --help)",
    )
  })
}

test "a gene that disagrees is set aside, and doesn't count toward occupancy" with scenarios {
  with_tool(() => {
    write_file("genes", genes.replace("ATGAAGCTG", "ATGGATGAT"))
    reason = "residue 2 is K, but GAT at bases 4-6 encodes D"
    expect run_command(command) == CommandResult {
      exit_code: 1,
      stderr: "set aside d: {reason}\n3 genes threaded, 1 set aside, 2 of 4 codon columns kept\n",
    }

    expect read_file("out/codons.fasta") == ">a rice\nATGTTT\n>b\nATGTTC\n>c\natgttt\n"
    expect read_file("out/set-aside.tsv") == "name\treason\nd\t{reason}\n"
  })
}

const start_table = "ATG M start\nCTG L start\nTTG L start\nGTG V\nAAA K\n"

const two_letter_table = "ATG M start\nAAT N\nAAC N\nGAT D\nGAC D\nAAA K\nAAG K\n"
  + "GAA E\nGAG E\nCAA Q\nCAG Q\nATT I\nCTT L\n"

test "a gene may begin with an ambiguous codon whose readings are all starts" with scenarios {
  with_tool(() => {
    given = ">a\nYTGAAA\n>b\nhugaaa\n"
    expect run_on(">a\nMK\n>b\nmk\n", given, start_table)
      == CommandResult { stderr: "2 genes threaded, 0 set aside, 2 of 2 codon columns kept\n" }
    expect read_file("out/codons.fasta") == given
  })
}

test "an ambiguous start isn't M later in a gene, or if one reading isn't a start" with scenarios {
  with_tool(() => {
    expect run_on(">a\nMK\n>b\nMM\n>c\nMK\n", ">a\nNTGAAA\n>b\nATGYTG\n>c\nWTGAAA\n", start_table)
      == CommandResult {
        exit_code: 1,
        stderr: "set aside a: residue 1 is M, but NTG at bases 1-3 is ambiguous\n"
          + "set aside b: residue 2 is M, but YTG at bases 4-6 encodes L\n"
          + "1 gene threaded, 2 set aside, 2 of 2 codon columns kept\n",
      }
  })
}

test "B, Z and J agree with the codons of their two amino acids" with scenarios {
  with_tool(() => {
    given = ">a\nATGRAYSARMTT\n>b\nATGGATCAACTT\n"
    expect run_on(">a\nMBZJ\n>b\nmbzj\n", given, two_letter_table)
      == CommandResult { stderr: "2 genes threaded, 0 set aside, 4 of 4 codon columns kept\n" }
    expect read_file("out/codons.fasta") == given
  })
}

test "B, Z and J don't agree if a reading encodes something else, or isn't in the table"
    with scenarios {
  with_tool(() => {
    given = ">a\nATGRAN\n>b\nATGRAY\n>c\nATGMTY\n>d\nATGRAT\n"
    expect run_on(">a\nMB\n>b\nMD\n>c\nMJ\n>d\nMB\n", given, two_letter_table) == CommandResult {
      exit_code: 1,
      stderr: "set aside a: residue 2 is B, but RAN at bases 4-6 is ambiguous\n"
        + "set aside b: residue 2 is D, but RAY at bases 4-6 is ambiguous\n"
        + "set aside c: residue 2 is J, but MTY at bases 4-6 is ambiguous\n"
        + "1 gene threaded, 3 set aside, 2 of 2 codon columns kept\n",
    }
  })
}

test "a line may end in CR alone, in all three inputs" with scenarios {
  with_tool(() => {
    expect run_on(
      ">a\rM\rK\r>b\rMK\r",
      ">a one\rATG\rAAA\r\n>b two\nATGAAA\r",
      "# a table\r" + start_table.replace("\n", "\r"),
    ) == CommandResult { stderr: "2 genes threaded, 0 set aside, 2 of 2 codon columns kept\n" }
    expect read_file("out/codons.fasta") == ">a one\nATGAAA\n>b two\nATGAAA\n"
    for name in names_in("out") { expect read_file("out/{name}")?.has('\r') == false }
  })
}

test "LF, CRLF and CR each count as one line in a message" with scenarios {
  with_tool(() => {
    expect run_on(">a\nMK\n", ">a\nATGAAA\n", "ATG M\r\nAAA K\rAA F\n")
      == refused(2, "table:3: a codon has to be three of A, C, G, T and U")
    expect run_on(">a\r\nM\rK\n\r>a\rMK", ">a\nATGAAA\n", start_table)
      == refused(2, "proteins:5: an earlier sequence has the same name")
  })
}

test "the terminal shows ten that are set aside, and the file has them all" with scenarios {
  with_tool(() => {
    write_file("genes", genes + List.filled_by(12, n => ">extra{n}\nATG\n").join(""))
    expect run_command(command).stderr.lines()[9..] == [
      "set aside extra9: no protein has this name",
      "and 2 more, which are in set-aside.tsv",
      "4 genes threaded, 12 set aside, 3 of 4 codon columns kept",
    ]
    expect read_file("out/set-aside.tsv")?.count("no protein") == 12
  })
}

const flanks_header = "name\tstart\tend\tbefore\tafter\n"

test "with --flanks, a transcript's coding part is threaded" with scenarios {
  with_tool(() => {
    given = ">a\nccgATGAAATGGTAAtttaaaa\n>b\nATGAAGGCTTGG\n"
    expect run_on(">a\nMK-W\n>b\nMKAW\n", given, gtg_start_table, "--flanks --min-occupancy 0")
      == CommandResult {
        stderr: "flanks cut from 1 gene: 3 bases before, 7 after\n"
          + "2 genes threaded, 0 set aside, 5 of 5 codon columns kept\n",
      }

    expect read_file("out/codons.fasta") == ">a\nATGAAA---TGGTAA\n>b\nATGAAGGCTTGG---\n"
    expect read_file("out/flanks.tsv") == "{flanks_header}a\t4\t15\tccg\ttttaaaa\nb\t1\t12\t\t\n"
  })
}

test "a fragment may begin and end in mid-codon" with scenarios {
  with_tool(() => {
    given = ">a\nCAAATGGGC\n>b\nTCAAGTGGG\n>c\nAAATGGGA\n"
    expect run_on(">a\nKWA\n>b\nKWX\n>c\nKW-\n", given, gtg_start_table, "--flanks")
      == CommandResult {
        stderr: "flanks cut from 3 genes: 3 bases before, 2 after\n"
          + "3 genes threaded, 0 set aside, 3 of 3 codon columns kept\n",
      }

    expect read_file("out/codons.fasta") == ">a\nAAATGGGC-\n>b\nAAGTGGG--\n>c\nAAATGG---\n"
    expect read_file("out/position2.fasta") == ">a\nAGC\n>b\nAG-\n>c\nAG-\n"
    expect read_file("out/columns.tsv")?.ends_with("3\t3\t7\t9\t2\n") == true
    expect read_file("out/flanks.tsv")
      == "{flanks_header}a\t2\t9\tC\t\nb\t3\t9\tTC\t\nc\t1\t6\t\tGA\n"
  })
}

test "a protein that fits twice is threaded at the earlier place" with scenarios {
  with_tool(() => {
    expect run_on(">a\nMKK\n", ">a\nATGCCCGTGAAAAAGATGAAAAAATAA\n", gtg_start_table, "--flanks")
      == CommandResult {
        stderr: "flanks cut from 1 gene: 6 bases before, 12 after\n"
          + "1 gene threaded, 0 set aside, 3 of 3 codon columns kept\n",
      }

    expect read_file("out/codons.fasta") == ">a\nGTGAAAAAG\n"
  })
}

test "with --flanks, a gene that fits nowhere is set aside" with scenarios {
  (protein, wrong, right, reason) = each(
    ("MNFP", "ATGAATACGAATTTTCCTTAAGG", "ATGAACTTCCCA", "1 is M, but ACG at bases 7-9 encodes T"),
    (
      "MAKSW",
      "ATGGCATGGCTAAATTCTGGTAACC",
      "ATGGCTAAATCTTGG",
      "4 is S, but TTC at bases 15-17 encodes F",
    ),
    ("KWD", "CAAATGGGA", "AAATGGGAT", "3 is D, but the gene ends after 9 bases"),
  )

  with_tool(() => {
    given = ">a\n{wrong}\n>b\n{right}\n"
    expect run_on(">a\n{protein}\n>b\n{protein}\n", given, gtg_start_table, "--flanks")
      == CommandResult {
        exit_code: 1,
        stderr: "set aside a: residue {reason}\nflanks cut from 0 genes: 0 bases before, 0 after\n"
          + "1 gene threaded, 1 set aside, {protein.size} of {protein.size} codon columns kept\n",
      }
  })
}

test "a protein that's all gaps gets no flanks, and a final stop isn't one" with scenarios {
  with_tool(() => {
    given = ">a\nGCTGCT\n>b\nATGAAATAR\n>c\nTTTCAT\n"
    expect run_on(">a\n--\n>b\nMK\n>c\nMK\n", given, gtg_start_table, "--flanks") == CommandResult {
      exit_code: 1,
      stderr: """
        set aside a: the protein ends after 0 residues, but the gene has 6 more bases, starting with GCT
        set aside c: residue 1 is M, but TTT at bases 1-3 encodes F
        flanks cut from 0 genes: 0 bases before, 0 after
        1 gene threaded, 2 set aside, 3 of 3 codon columns kept

        """,
    }
  })
}

test "without --flanks, a gene with a flank or a short codon is set aside" with scenarios {
  with_tool(() => {
    given = ">a\nCATGAAAGCT\n>b\nATGAAAGC\n>c\nATGAAAGCTTAAC\n>d\nATGAAAGCT\n"
    expect run_on(">a\nMKA\n>b\nMKA\n>c\nMKA\n>d\nMKA\n", given, gtg_start_table) == CommandResult {
      exit_code: 1,
      stderr: """
        set aside a: residue 1 is M, but CAT at bases 1-3 encodes H
        set aside b: residue 3 is A, but the gene ends after 8 bases
        set aside c: the protein ends after 3 residues, but the gene has 4 more bases, starting with TAA
        1 gene threaded, 3 set aside, 3 of 3 codon columns kept

        """,
    }

    expect read_file("out/flanks.tsv") is none
  })
}

fn check_flanks_file(program: concurrent fn() -> u8) {
  threshold = each(0, 1)
  with_program(program, () => {
    write_file("proteins", ">empty\n--\n>stop\n--\n>wrong\nKK\n>odd\nM-\n")
    write_file("genes", ">odd one\n-u <\r\n\"A\nTG.\té\n>wrong\nCCC\n>stop\nTAA\n>empty\n")
    expect run_command("--flanks {command} -m {threshold}").exit_code == 1
    expect read_file("out/flanks.tsv")
      == "{flanks_header}empty\t1\t0\t\t\nstop\t1\t3\t\t\nodd\t5\t7\t-u<\"\t.é\n"
  })
}

test "flanks.tsv has each row's flanks as they were given, however it's trimmed" with scenarios {
  check_flanks_file(main)
}

test "flanks.tsv has each row's flanks when the cores write at once" with scenarios {
  check_flanks_file(main_in_batches)
}

test "if no gene is threaded, flanks.tsv has only its header" with scenarios {
  with_tool(() => {
    write_file("genes", List.filled_by(7, n => ">extra{n}\nATG\n").join(""))
    expect run_command("{command} --flanks").stderr.lines()[10..] == [
      "and 1 more, which are in set-aside.tsv",
      "flanks cut from 0 genes: 0 bases before, 0 after",
      "0 genes threaded, 11 set aside, 0 of 4 codon columns kept",
    ]
    expect read_file("out/flanks.tsv") == flanks_header
  })
}

test "input that can't be used is refused, and nothing is written" with scenarios {
  bad = each(BadInput.all)
  with_tool(() => {
    write_file(bad.file, bad.contents)
    expect run_command(command) == refused(2, bad.message)
    expect read_file("out/codons.fasta") is none
  })
}

test "a header that doesn't begin its line stops the run" with scenarios {
  (place, protein_file, gene_file) = each(
    ("genes:2", ">a\nMKW\n", ">a\nATGAAATTT>b\nATGAAGTGG\n"),
    ("genes:3", ">a\nMKW\n>b\nMKW\n", ">a\nATGAAATGG\n >b\nATGAAGTGG>c\nATG\n"),
    ("genes:4", ">a\nMKW\n>b\nMKW\n", ">a\r\nATGAAA\r\nTGG\r\n\u{feff}>b\r\nATGAAGTGG\r\n"),
    ("proteins:2", ">a\nMKW>b\nMKW\n", ">a\nATGAAATGG\n>b\nATGAAGTGG\n"),
  )

  with_tool(() => {
    before = names_in(".")
    expect run_on(protein_file, gene_file, gtg_start_table, each("", "--flanks"))
      == refused(2, "{place}: {stray_marker}")
    expect names_in(".") == before
  })
}

test "a header may hold >, and a file may begin with a byte order mark or a space" with scenarios {
  given = each("\u{feff}", " ") + ">a 5'->3'\nc-?ATGAAATGG\n>b A>G\nATGAAGTGG\n"
  with_tool(() => {
    expect run_on(">a\nMKW\n>b\nMKW\n", given, gtg_start_table, "--flanks") == CommandResult {
      stderr: "flanks cut from 1 gene: 3 bases before, 0 after\n"
        + "2 genes threaded, 0 set aside, 3 of 3 codon columns kept\n",
    }
  })
}

test "a missing file or option is refused" with scenarios {
  with_tool(() => {
    expect run_command("proteins x -t table -o out") == refused(2, "x: no such file or folder")
    expect run_command("proteins genes -o out").exit_code == 2
  })
}

test "an input or an earlier result is never overwritten" with scenarios {
  with_tool(() => {
    write_file("out/codons.fasta", "mine")
    expect run_command(command) == out_is_taken
    expect run_command("proteins genes -t table -o genes")
      == refused(3, "can't save genes: it exists, and isn't an empty folder")
    expect read_file("out/codons.fasta") == "mine"
    expect read_file("genes") == genes
  })
}

const changes_hands = "can't save out: replacing it could change its group or access list, so name a new folder inside it"

fn check_lab_folder(program: concurrent fn() -> u8) {
  with_program(program, () => {
    make_lab_folder("out")
    before = metadata_of("out")
    expect run_command(command) == refused(3, changes_hands)
    after = metadata_of("out")
    expect after.is_same_file(before) and after.group == lab and after.mode == 0o2750
    expect names_in("out").is_empty()

    expect run_command("proteins genes -t table -o out/new").exit_code == 0
    expect has_plain_results(proteins, genes, "out/new")
  })
}

test "an empty folder that would lose its group is refused, and a new one inside it isn't"
    with scenarios {
  check_lab_folder(main)
}

test "a folder that would lose its group is refused when the cores write at once" with scenarios {
  check_lab_folder(main_in_batches)
}

test "a folder that's closed to others while the files are written stays closed" with scenarios {
  is_by_mode = each(true, false)
  with_program(main_in_batches, () => {
    make_folder("out")
    operation = 5 * each(1..=last_operation / 5)
    (ran, was_in_time) = sim.pause_at_file_operation(
      operation,
      1m,
      () => run_command(command),
      _ => {
        main_host().run_function(() => {
          if is_by_mode {
            file_details.chmod("out", 0o700)
          } else {
            file_details.chown("out", none, lab)
          }
        })

        main_host()
          .edit_disk(disk => not disk.files.any((path, _) => path.ends_with("set-aside.tsv")))
      },
    )

    if was_in_time == true {
      expect ran == refused(3, changes_hands) or (ran.exit_code == 0 and is_by_mode)
      after = metadata_of("out")
      expect if is_by_mode { after.mode == 0o700 } else { after.group == lab }
    }
  })
}

test "a folder that's named by a dot is refused, with advice to name one inside it" with scenarios {
  out = each(".", "./", "..", "far/.")
  with_tool(() => {
    make_folder("far")
    expect run_command("proteins genes -t table -o {out}")
      == refused(3, "can't save {out}: it can't be replaced, so name a new folder inside it")
  })
}

test "whatever fails, the results are all there or none are" with scenarios {
  with_tool(() => check_all_or_nothing(command))
}

test "whatever fails while the cores write at once, the results are all there or none are"
    with scenarios {
  set_time_limit(120s)
  with_program(main_in_batches, () => check_all_or_nothing(command))
}

fn check_all_seven() {
  write_file("genes", transcripts)
  check_all_or_nothing("{command} --flanks")
}

test "whatever fails, flanks.tsv appears with the other files or not at all" with scenarios {
  set_time_limit(120s)
  with_tool(check_all_seven)
}

test "whatever fails while the cores write at once, flanks.tsv appears with the rest or not at all"
    with scenarios {
  set_time_limit(120s)
  with_program(main_in_batches, check_all_seven)
}

fn check_links(program: concurrent fn() -> u8) {
  out = each("out", "out/", "././out")
  target: Path = each("far/empty", "near", "far/new", "/tmp/on-another-disk")
  folder = target.display().replace("near", "far/empty")
  with_program(program, () => {
    link_out_to(target)
    expect run_command("proteins genes -t table -o {out}")
      == CommandResult { stderr: "4 genes threaded, 0 set aside, 3 of 4 codon columns kept\n" }
    expect has_plain_results(proteins, genes, folder)
    expect main_host().run_function(() => file_details.link_target("out")) == target.display().bytes
  })
}

test "the results go where a link leads" with scenarios { check_links(main) }

test "the results go where a link leads when the cores write at once" with scenarios {
  check_links(main_in_batches)
}

test "nothing is overwritten through a link" with scenarios {
  target: Path = each("genes", "far")
  with_tool(() => {
    link_out_to(target)
    write_file("far/codons.fasta", "mine")
    expect run_command(command) == out_is_taken
    expect read_file("far/codons.fasta") == "mine"
    expect read_file("genes") == genes
  })
}

test "whatever fails, the results are all there or none are, through a link" with scenarios {
  set_time_limit(120s)
  with_tool(() => {
    link_out_to("far/empty")
    check_all_or_nothing(command)
  })
}

test "a folder isn't given away through a link" with scenarios {
  with_tool(() => {
    link_out_to("near")
    make_lab_folder("far/empty")
    expect run_command(command) == refused(3, changes_hands)
  })
}

test "a disk that fills up is reported, and nothing is left" with scenarios {
  with_program(main_in_batches, () => {
    main_host().edit_disk((edit disk) => { disk.free_bytes = 100 })
    expect run_command(command) == refused(3, "can't save out: the disk is full")
    expect read_file("out/codons.fasta") is none
  })
}

test "two runs that write on several cores don't mix their results" with scenarios {
  with_program(main_in_batches, () => {
    write_file("others", other_proteins)
    check_concurrent(command, "others genes --table table --out out", busy: ["busy"])
  })
}

test "two runs into one folder don't mix their results" with scenarios {
  with_tool(() => {
    write_file("others", other_proteins)
    check_concurrent(command, "others genes --table table --out out", busy: ["busy"])
  })
}

const two_proteins = ">a\nMK-W\n>b\nMKAW\n"
const two_genes = ">a\nATGAAATGGTAA\n>b\nATGAAGGCTTGG\n"

test "with --replace, each run's results take the place of the last" with scenarios {
  with_tool(() => {
    write_inputs(two_proteins, two_genes, atg_start_table)
    beside = names_in(".")
    expect run_command("{command} --min-occupancy 0") == summary(2, 5, 5)
    expect run_command("{replacing} --min-occupancy 1") == summary(2, 3, 5)
    expect read_file("out/codons.fasta") == ">a\nATGAAATGG\n>b\nATGAAGTGG\n"

    before = files_in("out")
    expect run_command(command) == out_is_taken
    write_file("table", "ATG M start\nAA K\n")
    expect run_command(replacing)
      == refused(2, "table:2: a codon has to be three of A, C, G, T and U")
    expect files_in("out") == before

    write_inputs(two_proteins, ">a\nccATGAAATGGTAAt\n>b\nATGAAGGCTTTT\n", atg_start_table)
    expect run_command("{replacing} --flanks") == CommandResult {
      exit_code: 1,
      stderr: """
        set aside b: residue 4 is W, but TTT at bases 10-12 encodes F
        flanks cut from 1 gene: 2 bases before, 1 after
        1 gene threaded, 1 set aside, 4 of 5 codon columns kept

        """,
    }

    expect names_in("out").size == 7
    write_file("genes", ">a\nATGAAATGG\n>b\nATGAAGGCTTGG\n")
    expect run_command(replacing) == summary(2, 4, 4)
    expect names_in("out").size == 6
    expect names_in(".").filter(name => name != "out") == beside
  })
}

test "with a new or empty folder, --replace changes nothing" with scenarios {
  is_new = each(true, false)
  with_tool(() => {
    write_inputs(two_proteins, two_genes, atg_start_table)
    if not is_new { make_folder("out") }
    expect run_command(replacing) == summary(2, 5, 5)
    expect run_command("proteins genes -t table -o new") == summary(2, 5, 5)
    expect files_in("out") == files_in("new")

    make_lab_folder("lab/out")
    expect run_command("proteins genes -t table -o lab/out --replace")
      == run_command("proteins genes -t table -o lab/out")
  })
}

test "--help describes --replace" with scenarios {
  with_tool(() => {
    lines = run_command("--help").stdout.lines().map(line => line.words().list().join(" "))
    expect lines.any(line => line.starts_with("--replace replace an earlier run's results"))
  })
}

test "an input or an option that can't be used leaves the earlier results" with scenarios {
  bad = each(BadInput.all)
  with_tool(() => {
    run_earlier()
    before = files_in("out")
    expect run_command("{replacing} -m 2").exit_code == 2
    write_file(bad.file, bad.contents)
    expect run_command(replacing) == refused(2, bad.message)
    expect files_in("out") == before
  })
}

fn holds_mine(name: Str) -> CommandResult {
  refused(3, "can't save out: it holds {name}, which isn't an earlier run's result")
}

test "--replace never removes a file of the user's" with scenarios {
  has_results = each(true, false)
  mine = each("notes.txt", "trees/best.nwk", "flanks.tsv")
  with_tool(() => {
    if has_results { run_earlier() }
    write_file("out/{mine}", "mine")
    before = files_in("out")
    expect run_command(replacing) == holds_mine(mine.cut('/').0)
    expect files_in("out") == before and read_file("out/{mine}") == "mine"
  })
}

test "--replace never removes a lone alignment of the user's, or a file that's named as --out"
    with scenarios {
  with_tool(() => {
    write_file("out/codons.fasta", genes)
    expect run_command(replacing) == holds_mine("codons.fasta")
    expect run_command("proteins genes -t table -o genes --replace")
      == refused(3, "can't save genes: it exists, and isn't an empty folder")
    expect read_file("out/codons.fasta") == genes and read_file("genes") == genes
  })
}

test "--replace never removes an earlier result that's one of its inputs" with scenarios {
  (inputs, name) = each(
    ("proteins out/codons.fasta", "codons.fasta"),
    ("out/position1.fasta genes", "position1.fasta"),
  )

  with_tool(() => {
    run_earlier()
    before = files_in("out")
    expect run_command("{inputs} -t table -o out --replace")
      == refused(3, "can't save out: it holds {name}, which is an input")
    expect files_in("out") == before
  })
}

test "results that would lose their group are refused" with scenarios {
  mode = each(0o2750, 0o755, 0o700)
  with_tool(() => {
    run_earlier()
    make_lab_folder("out")
    set_mode("out", mode)
    before = files_in("out")
    expect run_command(replacing) == refused(3, changes_hands)
    expect files_in("out") == before and metadata_of("out").group == lab
  })
}

// Returns the mode that `out` has after a run that saves.
fn mode_after(has_results: Bool, umask: Int, mode: Int) -> Int {
  if has_results { run_earlier() } else { make_folder("out") }
  set_mode("out", mode)
  main_host().edit_disk((edit disk) => { disk.default_umask = umask })
  expect run_command(if has_results { replacing } else { command }) == saved
  metadata_of("out").mode
}

test "a shared folder keeps its mode" with scenarios {
  (umask, mode) = each((0o022, 0o775), (0o022, 0o2770), (0o002, 0o1775))
  with_tool(() => { expect mode_after(each(true, false), umask, mode) == mode })
}

test "any folder keeps its whole mode, under any umask" (bits: u16, umask: u8) with scenarios {
  mode = (Int(bits) & 0o7777) | 0o700
  with_tool(() => {
    if each(true, false) { set_mode(".", 0o2755) }
    expect mode_after(each(true, false), Int(umask) & 0o077, mode) == mode
  })
}

test "a folder that can't keep its mode is refused, and nothing is left" with scenarios {
  has_results = each(true, false)
  with_tool(() => {
    if has_results { run_earlier() } else { make_folder("out") }

    // Only root can move a folder that its owner can't write.
    set_mode("out", 0o555)
    before = all_files()
    expect run_command(replacing) == refused(3, "can't save out: access is denied")
    expect metadata_of("out").mode == 0o555
    expect all_files() == before and not names_in(".").has(hidden)
  })
}

fn check_closed_results(program: concurrent fn() -> u8) {
  with_program(program, () => {
    expect run_command(command).exit_code == 0
    set_mode("out", 0o750)
    set_mode("out/codons.fasta", 0o600)
    set_mode("out/position1.fasta", 0o440)
    set_mode("out/position3.fasta", 0o3640)
    main_host().run_function(() => file_details.chown("out/position1.fasta", none, lab))
    expect run_command("{replacing} --flanks").exit_code == 0
    expect metadata_of("out").mode == 0o750
    expect metadata_of("out/position1.fasta").group == lab
    for (name, mode) in [
      ("codons.fasta", 0o600),
      ("position1.fasta", 0o440),
      ("position2.fasta", 0o644),
      ("position3.fasta", 0o3640),
      ("flanks.tsv", 0o600),
    ] {
      expect metadata_of("out/{name}").mode == mode
    }
  })
}

test "new results are as closed as those that they replace" with scenarios {
  check_closed_results(main)
}

test "new results are as closed as the earlier ones when the cores write at once" with scenarios {
  check_closed_results(main_in_batches)
}

test "results are replaced where a link leads, and the link stays" with scenarios {
  with_program(main_in_batches, () => {
    link_out_to("near")
    run_earlier()
    expect run_command(replacing).exit_code == 0
    expect has_plain_results(proteins, genes, "far/empty") and names_in("far/empty").size == 6
    expect main_host().run_function(() => file_details.link_target("out")) == "near".bytes
  })
}

fn check_all_replaced() {
  run_earlier()
  check_all_or_nothing(replacing)
}

test "whatever fails, the folder has all of the earlier results or all of the new" with scenarios {
  set_time_limit(120s)
  with_tool(check_all_replaced)
}

test "whatever fails while the cores write at once, the results are all earlier or all new"
    with scenarios {
  set_time_limit(120s)
  with_program(main_in_batches, check_all_replaced)
}

test "a disk that fills up leaves the earlier results" with scenarios {
  with_program(main_in_batches, () => {
    run_earlier()
    before = files_in("out")
    main_host().edit_disk((edit disk) => { disk.free_bytes = 100 })
    expect run_command(replacing) == refused(3, "can't save out: the disk is full")
    expect files_in("out") == before
  })
}

test "results are replaced on a disk that can't swap two folders" with scenarios {
  with_tool(() => {
    main_host().edit_disk((edit disk) => { disk.supports_swaps = false })
    run_earlier()
    expect run_command(replacing).exit_code == 0
    expect has_plain_results(proteins, genes) and names_in("out").size == 6
  })
}

test "two runs with --replace don't mix their results" with scenarios {
  set_time_limit(120s)
  has_results = each(true, false)
  with_tool(() => {
    if has_results { run_earlier() }
    write_file("others", other_proteins)
    check_concurrent(replacing, "others genes -t table -o out --replace --flanks", busy: ["busy"])
  })
}

test "a file that's put among the results while new ones are written is kept" with scenarios {
  set_time_limit(120s)
  operation = 5 * each(1..=last_replacing_operation / 5)
  with_program(main_in_batches, () => {
    run_earlier()
    before = files_in("out")
    (ran, was_in_time) = sim.pause_at_file_operation(
      operation,
      1m,
      () => run_command(replacing),
      _ => {
        write_file("out/notes.txt", "mine")

        // The earlier run's flanks.tsv is still there, and the new run's last file isn't yet.
        main_host().edit_disk(disk => {
          disk.files.has("out/flanks.tsv")
            and disk.files.count((path, _) => path.ends_with("set-aside.tsv")) == 1
        })
      },
    )

    if operation == 5 { expect was_in_time == true }
    if operation == last_replacing_operation { expect was_in_time != true }
    if was_in_time == true {
      expect ran == holds_mine("notes.txt") and read_file("out/notes.txt") == "mine"
      expect before.all((name, contents) => read_file_bytes("out/{name}") == contents)
    }
  })
}

// Sets up a disk and the earlier results, and returns their map, which no later run has.
fn start_on_disk(can_swap: Bool) -> List<u8> {
  main_host().edit_disk((edit disk) => {
    disk.supports_swaps = can_swap
    disk.supports_new_renames = can_swap
  })

  run_earlier()
  read_file_bytes("out/columns.tsv") else panic("it was written")
}

fn is_named(path: Str, ran: CommandResult) -> Bool {
  ran.stderr.words().any(word => word.starts_with("{hidden}/") and path.starts_with("{word}/"))
}

// The file follows the earlier results wherever they're moved, as one does that a shell in `out`
// saves. If `is_killed`, the run ends just then.
fn check_late_file(name: Str, can_swap: Bool, is_killed: Bool) {
  operation = 3 * each(1..=last_replacing_operation / 3) - Int(can_swap) - Int(is_killed)
  with_tool(() => {
    map = start_on_disk(can_swap)
    (ran, was_saved) = sim.pause_at_file_operation(
      operation,
      1m,
      () => run_command(replacing),
      caller => {
        beside = paths_holding(map).first() else return false
        write_file("{beside.cut_last('/').0}/{name}", "mine")
        if is_killed { sim.kill(caller) }
        true
      },
    )

    if operation > last_replacing_operation - 5 { expect was_saved is none }
    if was_saved != true { return }
    [path] = paths_holding("mine") else panic("the file was lost")
    if not is_killed {
      expect ran.exit_code == 3 or has_plain_results(proteins, genes)
      expect path == "out/{name}" or (ran.exit_code == 0 and is_named(path, ran))
    }

    for later in [replacing, command] {
      again = run_command(later)
      [now] = paths_holding("mine") else panic("a later run removed the file")
      expect now == "out/{name}" or is_named(now, again)
    }
  })
}

test "a file of the user's is kept, whenever it arrives and whenever the run is killed"
    with scenarios {
  set_time_limit(120s)
  check_late_file("trees/best.nwk", each(true, false), each(true, false))
}

test "a file of the user's that has a result's name is kept, whenever it arrives" with scenarios {
  set_time_limit(120s)
  check_late_file("set-aside.tsv", each(true, false), each(true, false))
}

fn kill_at(operation: Int) {
  (_, killed) = sim.pause_at_file_operation(
    operation,
    1m,
    () => run_command(replacing),
    caller => sim.kill(caller),
  )

  if operation == last_replacing_operation { expect killed is none }
}

fn close_results() {
  for name in names_in("out") { set_mode("out/{name}", 0o440) }
}

fn has_results_at(mode: Int) -> Bool {
  has_plain_results(proteins, genes)
    and names_in("out").all(name => metadata_of("out/{name}").mode == mode)
}

// Does what `chmod -R go+rX` does.
fn open_to_others(path: Path) {
  found = metadata_of(path)
  set_mode(path, found.mode | if found.kind is :folder { 0o055 } else { 0o044 })
  if found.kind is :folder {
    for name in names_in(path) { open_to_others("{path}/{name}") }
  }
}

test "whenever a run is killed, the next saves as if it had left nothing" with scenarios {
  set_time_limit(120s)
  can_swap = each(true, false)
  is_opened = each(true, false)
  operation = 2 * each(1..=last_replacing_operation / 2) - Int(is_opened)
  with_tool(() => {
    _ = start_on_disk(can_swap)
    close_results()
    beside = names_in(".")
    kill_at(operation)
    if not names_in(".").has(hidden) { return }
    if is_opened { open_to_others(".partial-tree-of-out") }
    has_folder = names_in(".").has("out")
    expect run_command(replacing) == saved and names_in(".") == beside
    expect has_results_at(if is_opened and not has_folder { 0o444 } else { 0o440 })
  })
}

test "a legacy run's hidden folder is cleared and changes no mode, though it's open to others"
    with scenarios {
  with_tool(() => {
    run_earlier()
    close_results()
    write_file("{hidden}/.partial-tree-lock", "")
    write_file("{hidden}/.partial-tree-9978067/codons.fasta", each(">a\nATG", ""))
    expect run_command(replacing) == saved and not names_in(".").has(hidden)
    expect has_results_at(0o440)
  })
}

test "an input in the hidden folder stays, and is named" with scenarios {
  path = "{hidden}/{each("run-1", "run-1-old")}/codons.fasta"
  with_tool(() => {
    write_file(path, genes)
    ran = run_command("proteins {path} -t table -o out --replace")
    expect ran.exit_code == 0 and is_named(path, ran) and read_file(path) == genes
  })
}

test "what's in the hidden folder that no run put there stays, and is named" with scenarios {
  (mine, place) = each(
    ("notes", "notes"),
    ("run-7/notes", "run-7"),
    (".partial-tree-7/notes", ".partial-tree-7"),
    (".partial-tree-7/codons.fasta", ".partial-tree-7"),
  )

  with_tool(() => {
    run_earlier()
    close_results()
    write_file("{hidden}/{mine}", "mine")
    warning = "what may be yours, or couldn't be removed, is left in {hidden}/{place}\n"
    expect run_command(replacing) == CommandResult { stderr: warning + saved.stderr }
    expect has_results_at(0o440) and read_file("{hidden}/{mine}") == "mine"
  })
}

// Kills a run on a disk that can't swap folders, at each moment that the earlier results are in the
// hidden folder. `scene` is given their map.
fn with_results_moved(scene: fn([u8])) {
  operation = each(1..=last_replacing_operation)
  with_tool(() => {
    map = start_on_disk(false)
    close_results()
    kill_at(operation)
    if paths_holding(map).any(path => path.starts_with(hidden)) { scene(map) }
  })
}

fn remove_out() { main_host().run_function(() => io.remove_tree("out")) }

test "after a kill, results come back if they were never replaced, and only then" with scenarios {
  set_time_limit(120s)
  with_results_moved(map => {
    was_replaced = names_in(".").has("out")
    remove_out()
    if each(true, false) { open_to_others(".partial-tree-of-out") }
    ran = run_command(command)
    if was_replaced {
      expect ran == saved and has_results_at(0o644)
    } else {
      expect ran == out_is_taken
      expect read_file_bytes("out/columns.tsv") == map and names_in("out").size == 7
    }

    expect not names_in(".").has(hidden)
  })
}

test "results that are saved in a folder which was made after a kill take their place for good"
    with scenarios {
  set_time_limit(120s)
  with_results_moved(map => {
    if names_in(".").has("out") { return }
    make_folder("out")
    is_replacing = each(true, false)
    ran = run_command(if is_replacing { replacing } else { command })
    expect ran.exit_code == 0 and has_results_at(0o440)

    // Only --replace removes them.
    expect paths_holding(map).size == Int(not is_replacing)
    expect paths_holding(map).all(path => is_named(path, ran))

    remove_out()
    if each(true, false) { make_folder("out") }
    expect run_command(command).exit_code == 0 and has_results_at(0o644)
    expect run_command(replacing) == saved and not names_in(".").has(hidden)
  })
}

test "an input among the results that a kill left is kept, wherever they go" with scenarios {
  path = "{hidden}/run-1-old/codons.fasta"
  has_folder = each(true, false)
  with_tool(() => {
    write_file(path, genes)
    write_file("{hidden}/run-1/codons.fasta", "")
    if has_folder { make_folder("out") }
    ran = run_command("proteins {path} -t table -o out --replace")
    if has_folder {
      expect ran.exit_code == 0 and paths_holding(genes).any(kept => is_named(kept, ran))
    } else {
      expect ran == refused(3, "can't save out: it holds codons.fasta, which is an input")
      expect read_file("out/codons.fasta") == genes
    }
  })
}

test "a run that can't tell whether results were replaced changes nothing" with scenarios {
  with_tool(() => {
    // An earlier version left this after a kill, whether or not it saved again.
    write_file("{hidden}/.partial-tree-7/codons.fasta", ">new\n")
    write_file("{hidden}/.partial-tree-7-old/codons.fasta", ">old\n")
    if each(true, false) { write_file("{hidden}/.partial-tree-lock", "") }
    before = all_files()
    reason =
      "a stopped run left results in {hidden}, and it can't be told whether they were replaced"
    expect run_command(each(command, replacing))
      == refused(3, "can't save out: {reason}, so move or remove that folder")
    expect all_files() == before
  })
}

test "a run that can't get past the hidden folder changes nothing" with scenarios {
  with_tool(() => {
    run_earlier()
    obstacle = each("file", "link", "read-only", "another user's")
    main_host().run_function(() => match obstacle {
      "file" => io.save(".partial-tree-of-out", "mine")
      "link" => file_details.make_symlink("out", ".partial-tree-of-out")
      "read-only" => file_details.make_folder(".partial-tree-of-out", 0o500)
      else => {
        io.make_folders(".partial-tree-of-out")
        file_details.chown(".partial-tree-of-out", 1234, none)
      }
    })

    before = all_files()
    expect run_command(replacing)
      == refused(3, "can't save out: {hidden} is in the way, so move or remove it")
    expect all_files() == before and names_in(".").has(hidden)
  })
}

test "whatever fails on a disk that can't swap, the next run finds one whole set of results"
    with scenarios {
  set_time_limit(120s)
  with_tool(() => {
    _ = start_on_disk(false)
    before = files_in("out")
    _ = simulate(() => run_command(replacing))
    expect run_command(command).exit_code == 3
    expect files_in("out") == before
      or (has_plain_results(proteins, genes) and names_in("out").size == 6)
  })
}

test "an input that changes while results are replaced gives its old results or its new"
    with scenarios {
  set_time_limit(120s)
  operation = 5 * each(1..=last_replacing_operation / 5)
  changed = Change.bad_codon.applied_to("genes", genes)
  with_program(main_in_batches, () => {
    run_earlier()
    (ran, _) = sim.pause_at_file_operation(
      operation,
      1m,
      () => run_command(replacing),
      _ => change_quietly("genes", changed),
    )

    expect ran.exit_code is 0 | 1
    expect has_plain_results(proteins, if ran.exit_code == 0 { genes } else { changed })
    expect names_in("out").size == 6
  })
}

// The model starts from the answer, a grid of codons, and makes the inputs from that. It shares no
// code with the program.
type Cell { letter: Text = "-", codon: Text = "---" }

type Sample { name: Text, cells: List<Cell>, final_stop: Text, complaint: Text? }

const codon_samples = [
  ("M", "ATG"),
  ("K", "aaa"),
  ("f", "UUC"),
  ("W", "TGG"),
  ("G", "GgA"),
  ("P", "CCT"),
  ("*", "TAG"),
  ("A", "GCN"),
  ("B", "RAY"),
  ("z", "CAA"),
  ("J", "mtt"),
  ("X", "NNN"),
  ("X", "CAT"),
]

fn any_sample(name: Text, width: Int) -> Sample {
  gap_percent = sim.one_of([0, 10, 50, 100])
  is_faulty = Sim.below(4) == 0
  var cells = List<Cell>(), complaint: Text? = none, residue = 0
  for _ in 0..width {
    if Sim.below(100) < gap_percent {
      cells.push(Cell {})
      continue
    }

    residue += 1
    if is_faulty and Sim.below(20) == 0 {
      cells.push(Cell { letter: "K", codon: "GAT" })
      bases = "{3 * residue - 2}-{3 * residue}"
      complaint = complaint else "residue {residue} is K, but GAT at bases {bases} encodes D"
    } else {
      (letter, codon) = sim.one_of(codon_samples)
      cells.push(Cell { letter, codon })
    }
  }

  Sample { name, cells, final_stop: sim.one_of(["", "", "TAA", "uga"]), complaint }
}

fn Sample.protein(self) -> Text { @cells.map(cell => cell.letter).join("") }

fn Sample.gene(self) -> Text {
  @cells.map(cell => cell.codon).join("").replace("-", "") + @final_stop
}

fn Sample.codons(self, has_stop_column: Bool) -> List<Text> {
  var codons = @cells.map(cell => cell.codon)
  if has_stop_column { codons.push(@final_stop.pad_end(3, '-')) }
  codons
}

fn fasta_of(samples: [Sample], letters: fn(Sample) -> Text) -> Text {
  samples.map(sample => ">{sample.name}\n{letters(sample)}\n").join("")
}

fn wrapped(letters: Str) -> Text {
  letters.bytes.chunks(60).map(line => line.utf8_lossy()).join("\n")
}

test "every file matches a plain model" (count: u8, size: u8, tenths: u8) with scenarios {
  width = 1 + Int(size % 100)
  threshold = Int(tenths % 11)
  drawn = List.filled_by(1 + Int(count % 6), n => any_sample("gene{n}", width))

  good = drawn.filter(sample => sample.complaint is none)
  has_stop_column = good.any(sample => sample.final_stop != "")
  grid = good.map(sample => sample.codons(has_stop_column))
  var kept = List<Int>(), map = "codon\toriginal_codon\toriginal_start\toriginal_end\tgenes\n"
  for column in 0..(grid.first()?.size else 0) {
    filled = grid.count(row => row[column] != "---")
    if 10 * filled < threshold * good.size { continue }
    kept.push(column)
    map += "{kept.size}\t{column + 1}\t{3 * column + 1}\t{3 * column + 3}\t{filled}\n"
  }

  complaints = drawn.filter_map(sample => sample.complaint.map(why => "{sample.name}\t{why}\n"))
  with_tool(() => {
    write_file("proteins", fasta_of(drawn, sample => wrapped(sample.protein())))
    write_file("genes", fasta_of(drawn.reversed(), sample => wrapped(sample.gene())))
    exit_code = run_command("{command} -m {threshold / 10}.{threshold % 10}").exit_code
    expect exit_code == if complaints.is_empty() { 0 } else { 1 }
    expect read_file("out/set-aside.tsv") == "name\treason\n" + complaints.join("")
    expect read_file("out/columns.tsv") == map
    for (name, start, end) in [
      ("codons", 0, 3),
      ("position1", 0, 1),
      ("position2", 1, 2),
      ("position3", 2, 3),
    ] {
      expect read_file("out/{name}.fasta") == fasta_of(good, sample => {
        codons = sample.codons(has_stop_column)
        kept.map(column => codons[column][start..end]).join("")
      })
    }

    _ = run_command("proteins genes -t table -o untrimmed -m 0")
    expect read_file("untrimmed/codons.fasta")?.replace("-", "")
      == fasta_of(good, sample => sample.gene())
  })
}

// Lays out a record as some program or person might.
fn untidy_record(name: Str, letters: Str) -> List<u8> {
  ending = sim.one_of(["\n", "\n", "\r\n", "\r", " \t\n\n", "\n\r"])
  header = sim.one_of([name, " {name}", "{name}\t5'->3' ", "{name} {"long ".repeat(30)}"])
  var record = concat([">{header}{ending}"])
  for line in letters.bytes.chunks(sim.one_of([1, 10, 60, 60, 63, 64, 80, 1000])) {
    record.append(concat([line, ending]))
  }

  record
}

// Now and then, a record is left out or moved, or a byte is changed.
fn untidy_fasta(samples: [Sample], letters: fn(Sample) -> Text) -> List<u8> {
  var records = samples.map(sample => untidy_record(sample.name, letters(sample)))
  for _ in 0..Sim.below(3) {
    records.swap(Sim.below(records.size), Sim.below(records.size))
  }

  if Sim.below(3) == 0 { records.remove(Sim.below(records.size)) }
  if Sim.below(12) == 0 { records.push(untidy_record(sim.one_of(["", "gene1"]), "")) }

  var file = concat([sim.one_of(["", "", "\u{feff}", "\n  "]), records.flatten()])
  if Sim.below(3) == 0 { file.pop() }
  if Sim.below(4) == 0 and not file.is_empty() {
    at = Sim.below(file.size)
    file[at] = sim.one_of(">\n\r -.NA\0\u{c}\u{e1}".bytes)
  }

  file
}

fn flanks_option(allows_flanks: Bool) -> Str {
  if allows_flanks { " --flanks" } else { "" }
}

fn expect_plain_results(
  protein_file: [u8],
  gene_file: [u8],
  tenths: Int,
  allows_flanks: Bool = false,
) {
  write_file("proteins", protein_file)
  write_file("genes", gene_file)
  ran = run_command("{command} -m {tenths / 10}.{tenths % 10}{flanks_option(allows_flanks)}")
  files = plain.results(standard_code(), protein_file, gene_file, tenths, allows_flanks) catch e {
    expect ran == refused(2, system.unquoted_line(e.message).text())
    return
  }

  expect ran.exit_code == if files["set-aside.tsv"] == "name\treason\n".bytes { 0 } else { 1 }
  for name, contents in files { expect read_file_bytes("out/{name}") == contents }
}

table Change | file: Str  | before: Str | after: Str {
  bad_codon  | "genes"    | "ATGGATTTC" | "ATGGAT!!!"
  new_header | "genes"    | ">a rice"   | ">a corn"
  moved_gap  | "proteins" | "M-DF"      | "MD-F"
  new_name   | "proteins" | ">b"        | ">e"
}

fn Change.applied_to(self, file: Str, contents: Str) -> Text {
  if file == @file { contents.replace(@before, @after) } else { contents }
}

// A write through a memory map can leave a file's size and time as they were.
fn change_quietly(file: Str, contents: Str) {
  main_host().edit_disk((edit disk) => { disk.files[file] = contents.bytes })
}

fn check_change(program: concurrent fn() -> u8) {
  change = each(Change.all)
  operation = each(1..=last_operation)
  new_proteins = change.applied_to("proteins", proteins)
  new_genes = change.applied_to("genes", genes)
  with_program(program, () => {
    (ran, changed) = sim.pause_at_file_operation(
      operation,
      1m,
      () => run_command(command),
      _ => change_quietly(
        change.file,
        if change.file == "genes" { new_genes } else { new_proteins },
      ),
    )

    if operation == last_operation { expect changed is none }
    if has_plain_results(proteins, genes) {
      expect ran.exit_code == 0
    } else {
      expect has_plain_results(new_proteins, new_genes)
      expect ran.exit_code == Int(change is :bad_codon | :new_name)
    }
  })
}

test "an input that changes at any moment gives the old results or the new" with scenarios {
  set_time_limit(120s)
  check_change(main_in_batches)
}

test "an input that changes while the files are written in turn gives the old results or the new"
    with scenarios {
  set_time_limit(120s)
  check_change(main_in_pieces)
}

test "a > that appears at any moment gives the old results, or stops the run" with scenarios {
  set_time_limit(120s)
  (file, changed) = each(
    ("genes", genes.replace("ATGGATTTC", "ATGGAT>TC")),
    ("proteins", proteins.replace("M-DF", "M->F")),
  )

  operation = 3 * each(1..=last_operation / 3)
  with_program(main_in_batches, () => {
    (ran, _) = sim.pause_at_file_operation(
      operation,
      1m,
      () => run_command(command),
      _ => change_quietly(file, changed),
    )

    if ran.exit_code == 0 {
      expect has_plain_results(proteins, genes)
    } else {
      expect ran == refused(2, "{file}:4: {stray_marker}")
    }
  })
}

test "untidy files give what the plain version does" (count: u8, size: u8) with scenarios {
  drawn = List.filled_by(1 + Int(count % 12), n => any_sample("gene{n}", 1 + Int(size)))
  gap = sim.one_of(["-", "."])
  protein_file = untidy_fasta(drawn, sample => sample.protein().replace("-", gap))
  gene_file = untidy_fasta(drawn, sample => sample.gene())
  tenths = Sim.below(11)
  with_either_program(() => expect_plain_results(protein_file, gene_file, tenths))
}

// With so few letters, a protein often fits in several places, or nearly does.
fn any_flank() -> Text {
  pieces = ["A", "a", "T", "G", "C", "N", "-", "?", "TAA", "ATG", "CTG", "aaa"]
  List.filled_by(sim.one_of([0, 1, 2, 8]), _ => sim.one_of(pieces)).join("")
}

// The gene may lose some bases from its end, or have a part of itself again before it.
fn Sample.transcript(self) -> Text {
  gene = @gene()
  decoy = gene.first_bytes(sim.one_of([0, 0, Sim.below(gene.size + 1)]))
  ending = sim.one_of([any_flank(), ""])
  any_flank() + decoy + gene[..max(gene.size - sim.one_of([0, 0, 1, 2, 3]), 0)] + ending
}

test "untidy transcripts give what the plain version does" (count: u8, size: u8) with scenarios {
  width = 1 + Int(size) % sim.one_of([4, 100])
  drawn = List.filled_by(1 + Int(count % 12), n => any_sample("gene{n}", width))
  protein_file = untidy_fasta(drawn, sample => sample.protein())
  gene_file = untidy_fasta(drawn, sample => sample.transcript())
  tenths = Sim.below(11)
  with_either_program(() => expect_plain_results(protein_file, gene_file, tenths, true))
}

// Only a gene's own row has its codon for K, though any of the genes would fit any protein.
fn check_joined_genes(count: Int) {
  codons = List.filled_by(count, n => ["AAA", "AAG", "aaa", "aag", "AAR", "aar"][n])
  var file = "", first_hidden: Int? = none
  for n, codon in codons {
    file += sim.one_of(["", "", "", " ", "\t", if n == 0 { "\u{feff}" } else { "\u{feff} " }])
    if n > 0 and not (file.ends_with("\n") or file.ends_with("\r")) {
      first_hidden = first_hidden else plain.lines_of(file).size
    }

    ending = sim.one_of(["\n", "\r\n", "\r"])
    file += ">gene{n} A>G{ending}{"c".repeat(Sim.below(300))}{ending}ATG{codon}"
    file += sim.one_of([ending, ending, ending, ""])
  }

  write_file("proteins", List.filled_by(count, n => ">gene{n}\nMK\n").join(""))
  write_file("genes", file)
  ran = run_command("{command} --flanks")
  if first_hidden is some(line) {
    expect ran == refused(2, "genes:{line}: {stray_marker}")
  } else {
    expect read_file("out/codons.fasta")
      == List.filled_by(count, n => ">gene{n} A>G\nATG{codons[n]}\n").join("")
  }
}

test "however files are joined, each gene has its own row or the run stops" (count: u8)
    with scenarios {
  with_either_program(() => check_joined_genes(1 + Int(count % 6)))
}

fn check_runs_again(count: Int, size: Int) {
  run_earlier()
  for turn in 0..3 {
    drawn = List.filled_by(1 + Sim.below(count), n => any_sample("gene{n}", 1 + Sim.below(size)))
    write_file("proteins", untidy_fasta(drawn, sample => sample.protein()))
    write_file("genes", untidy_fasta(drawn, sample => sim.one_of([
      sample.gene(),
      sample.transcript(),
    ])))

    options = "-m {sim.one_of(["0", "0.5", "1"])}{flanks_option(Sim.below(2) == 0)}"
    before = files_in("out")
    expected = run_command("proteins genes -t table -o new{turn} {options}")
    expect run_command("{replacing} {options}") == expected
    expect files_in("out") == if expected.exit_code == 2 { before } else { files_in("new{turn}") }
  }
}

test "replacing results is just like writing to a new folder" (count: u8, size: u8) with scenarios {
  most_genes = 1 + Int(count % 6)
  with_either_program(() => check_runs_again(most_genes, 1 + Int(size)))
}

fn lines_in(file: Str) -> List<Text> {
  (read_file(file) else panic("it was written")).lines().map(line => "{line}")
}

test "flanks and rows join to give the genes, and a whole gene's row stays as it was" (
  count: u8,
  size: u8,
) with scenarios {
  drawn = List.filled_by(1 + Int(count % 8), n => any_sample("gene{n}", 1 + Int(size % 70)))
  given = Map.of(drawn, sample => (sample.name, sim.one_of([sample.gene(), sample.transcript()])))
  with_tool(() => {
    write_file("proteins", fasta_of(drawn, sample => sample.protein()))
    write_file("genes", given.map((name, gene) => ">{name}\n{gene}\n").join(""))
    _ = run_command("proteins genes -t table -o whole -m 0")
    _ = run_command("{command} -m 0 --flanks")
    rows = lines_in("out/codons.fasta")
    lines = lines_in("out/flanks.tsv")[1..]
    expect rows.size == 2 * lines.size
    for number, line in lines {
      [name, _, _, before, after] = line.split('\t').list() else panic("it has five fields")
      expect rows[2 * number] == ">{name}"
      expect given.get(name) == "{before}{rows[2 * number + 1].replace("-", "")}{after}"
    }

    // Another gene's stop may add a column.
    for record in lines_in("whole/codons.fasta").chunks(2) {
      at = rows.find(record[0]) else panic("it's still threaded")
      expect rows[at + 1].strip_prefix(record[1]) is some("" | "---")
    }
  })
}

test "a flank that changes at any moment gives the old results or the new" with scenarios {
  set_time_limit(120s)

  // The inputs are read once more, for flanks.tsv.
  last = last_operation + 100
  operation = each(1..=last)

  // This moves the coding part, and leaves the row as it was.
  moved = transcripts.replace("cATGAAATTTg", "ATGAAATTTgg")
  with_program(main_in_batches, () => {
    write_file("genes", transcripts)
    (ran, changed) = sim.pause_at_file_operation(
      operation,
      1m,
      () => run_command("{command} --flanks"),
      _ => change_quietly("genes", moved),
    )

    if operation == last { expect changed is none }
    expect ran.exit_code == 0
    expect [transcripts, moved].any(given => {
      plain.results(standard_code(), proteins, given, 5, allows_flanks: true)
        .all((name, contents) => read_file_bytes("out/{name}") == contents)
    })
  })
}

// Gives each line an ending of its own.
fn with_any_endings(lines: [List<u8>]) -> List<u8> {
  var file = List<u8>()
  for line in lines {
    file.extend(line)

    // An LF straight after a CR would join it.
    file.extend(sim.one_of(["\r", "\r\n", if file.ends_with("\r") { "\r" } else { "\n" }]))
  }

  file
}

fn check_endings(count: Int, size: Int, allows_flanks: Bool = false) {
  drawn = List.filled_by(count, n => any_sample("gene{n}", size))
  var table_lines = plain.lines_of(standard_table)
  table_lines.insert(Sim.below(table_lines.size), sim.one_of(["", "# note", "TTT L"]).bytes)
  gene_file =
    untidy_fasta(drawn, sample => if allows_flanks { sample.transcript() } else { sample.gene() })
  inputs = [
    ("proteins", plain.lines_of(untidy_fasta(drawn, sample => sample.protein()))),
    ("genes", plain.lines_of(gene_file)),
    ("table", table_lines),
  ]

  for (name, lines) in inputs { write_file(name, lines.join("\n".bytes)) }
  expected = run_command(command + flanks_option(allows_flanks))
  for (name, lines) in inputs { write_file(name, with_any_endings(lines)) }
  expect run_command("proteins genes -t table -o mixed" + flanks_option(allows_flanks)) == expected
  if expected.exit_code == 2 { return }
  for name in names_in("out") {
    expect read_file_bytes("mixed/{name}") == read_file_bytes("out/{name}")
  }
}

test "the kind of line ending changes no file and no message" (count: u8, size: u8) with scenarios {
  with_either_program(() => check_endings(1 + Int(count % 6), 1 + Int(size)))
}

test "with --flanks, the kind of line ending changes no file and no message" (count: u8, size: u8)
    with scenarios {
  with_program(main_in_pieces, () => check_endings(1 + Int(count % 6), 1 + Int(size), true))
}

test "a damaged input is threaded or refused, and never crashes the program" (
  position: u16,
  new_byte: u8?,
) with scenarios {
  file = each("proteins", "genes", "table")
  with_tool(() => {
    var contents = read_file_bytes(file) else panic("with_tool writes it")
    at = Int(position) % contents.size
    if new_byte is some(byte) { contents[at] = byte } else { contents.truncate(at) }
    write_file(file, contents)
    exit_code = run_command(command).exit_code
    expect 0 <= exit_code <= 2
    expect (read_file_bytes("out/codons.fasta") is none) == (exit_code == 2)
  })
}
