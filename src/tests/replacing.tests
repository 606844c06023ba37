// --replace puts all of the new results in the place of all of the earlier ones, or changes
// nothing.
import file_details
import sim
import server/scenarios {
  CommandResult, check_all_or_nothing, check_concurrent, main_host, read_file, run_command,
  write_file,
}
import ../main { main_in_batches, with_either_program, with_program, with_tool }
import ./commands {
  BadInput, atg_start_table, command, flanks_option, genes, has_plain_results, other_proteins,
  out_is_taken, proteins, refused, replacing, run_earlier, start_on_disk, summary, write_inputs,
}
import ./drawn { any_sample, untidy_fasta }
import ./machine { files_in, link_out_to, make_folder, make_lab_folder, names_in }

const two_proteins = ">a\nMK-W\n>b\nMKAW\n"
const two_genes = ">a\nATGAAATGGTAA\n>b\nATGAAGGCTTGG\n"

test "with --replace, each run's results take the place of the last" with scenarios {
  with_tool(() => {
    write_inputs(two_proteins, two_genes, atg_start_table)
    beside = names_in(".")
    expect run_command("{command} --min-occupancy 0") == summary(2, 5, 5)
    expect run_command("{replacing} --min-occupancy 1") == summary(2, 3, 5)
    expect read_file("out/codons.fasta") == ">a\nATGAAATGG\n>b\nATGAAGTGG\n"

    before = files_in("out")
    expect run_command(command) == out_is_taken
    write_file("table", "ATG M start\nAA K\n")
    expect run_command(replacing)
      == refused(2, "table:2: a codon has to be three of A, C, G, T and U")
    expect files_in("out") == before

    write_inputs(two_proteins, ">a\nccATGAAATGGTAAt\n>b\nATGAAGGCTTTT\n", atg_start_table)
    expect run_command("{replacing} --flanks") == CommandResult {
      exit_code: 1,
      stderr: """
        set aside b: residue 4 is W, but TTT at bases 10-12 encodes F
        flanks cut from 1 gene: 2 bases before, 1 after
        1 gene threaded, 1 set aside, 4 of 5 codon columns kept

        """,
    }

    expect names_in("out").size == 7
    write_file("genes", ">a\nATGAAATGG\n>b\nATGAAGGCTTGG\n")
    expect run_command(replacing) == summary(2, 4, 4)
    expect names_in("out").size == 6
    expect names_in(".").filter(name => name != "out") == beside
  })
}

test "with a new or empty folder, --replace changes nothing" with scenarios {
  is_new = each(true, false)
  with_tool(() => {
    write_inputs(two_proteins, two_genes, atg_start_table)
    if not is_new { make_folder("out") }
    expect run_command(replacing) == summary(2, 5, 5)
    expect run_command("proteins genes -t table -o new") == summary(2, 5, 5)
    expect files_in("out") == files_in("new")

    make_lab_folder("lab/out")
    expect run_command("proteins genes -t table -o lab/out --replace")
      == run_command("proteins genes -t table -o lab/out")
  })
}

fn check_runs_again(count: Int, size: Int) {
  run_earlier()
  for turn in 0..3 {
    drawn = List.filled_by(1 + Sim.below(count), n => any_sample("gene{n}", 1 + Sim.below(size)))
    write_file("proteins", untidy_fasta(drawn, sample => sample.protein()))
    write_file("genes", untidy_fasta(drawn, sample => sim.one_of([
      sample.gene(),
      sample.transcript(),
    ])))

    options = "-m {sim.one_of(["0", "0.5", "1"])}{flanks_option(Sim.below(2) == 0)}"
    before = files_in("out")
    expected = run_command("proteins genes -t table -o new{turn} {options}")
    expect run_command("{replacing} {options}") == expected
    expect files_in("out") == if expected.exit_code == 2 { before } else { files_in("new{turn}") }
  }
}

test "replacing results is just like writing to a new folder" (count: u8, size: u8) with scenarios {
  most_genes = 1 + Int(count % 6)
  with_either_program(() => check_runs_again(most_genes, 1 + Int(size)))
}

test "results are replaced where a link leads, and the link stays" with scenarios {
  with_program(main_in_batches, () => {
    link_out_to("near")
    run_earlier()
    expect run_command(replacing).exit_code == 0
    expect has_plain_results(proteins, genes, "far/empty") and names_in("far/empty").size == 6
    expect main_host().run_function(() => file_details.link_target("out")) == "near".bytes
  })
}

test "results are replaced on a disk that can't swap two folders" with scenarios {
  with_tool(() => {
    main_host().edit_disk((edit disk) => { disk.supports_swaps = false })
    run_earlier()
    expect run_command(replacing).exit_code == 0
    expect has_plain_results(proteins, genes) and names_in("out").size == 6
  })
}

test "an input or an option that can't be used leaves the earlier results" with scenarios {
  bad = each(BadInput.all)
  with_tool(() => {
    run_earlier()
    before = files_in("out")
    expect run_command("{replacing} -m 2").exit_code == 2
    write_file(bad.file, bad.contents)
    expect run_command(replacing) == refused(2, bad.message)
    expect files_in("out") == before
  })
}

test "a disk that fills up leaves the earlier results" with scenarios {
  with_program(main_in_batches, () => {
    run_earlier()
    before = files_in("out")
    main_host().edit_disk((edit disk) => { disk.free_bytes = 100 })
    expect run_command(replacing) == refused(3, "can't save out: the disk is full")
    expect files_in("out") == before
  })
}

fn check_all_replaced() {
  run_earlier()
  check_all_or_nothing(replacing)
}

test "whatever fails, the folder has all of the earlier results or all of the new" with scenarios {
  set_time_limit(120s)
  with_tool(check_all_replaced)
}

test "whatever fails while the cores write at once, the results are all earlier or all new"
    with scenarios {
  set_time_limit(120s)
  with_program(main_in_batches, check_all_replaced)
}

test "whatever fails on a disk that can't swap, the next run finds one whole set of results"
    with scenarios {
  set_time_limit(120s)
  with_tool(() => {
    _ = start_on_disk(false)
    before = files_in("out")
    _ = simulate(() => run_command(replacing))
    expect run_command(command).exit_code == 3
    expect files_in("out") == before
      or (has_plain_results(proteins, genes) and names_in("out").size == 6)
  })
}

test "two runs with --replace don't mix their results" with scenarios {
  set_time_limit(120s)
  has_results = each(true, false)
  with_tool(() => {
    if has_results { run_earlier() }
    write_file("others", other_proteins)
    check_concurrent(replacing, "others genes -t table -o out --replace --flanks", busy: ["busy"])
  })
}
