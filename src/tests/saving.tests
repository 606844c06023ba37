// Results appear in a new or empty folder whole or not at all, and overwrite nothing.
import file_details
import server/scenarios {
  CommandResult, check_all_or_nothing, check_concurrent, main_host, read_file, run_command,
  write_file,
}
import ../main { main_in_batches, with_program, with_tool }
import ./commands {
  command, genes, has_plain_results, other_proteins, out_is_taken, proteins, refused, transcripts,
}
import ./machine { link_out_to, make_folder }

test "an input or an earlier result is never overwritten" with scenarios {
  with_tool(() => {
    write_file("out/codons.fasta", "mine")
    expect run_command(command) == out_is_taken
    expect run_command("proteins genes -t table -o genes")
      == refused(3, "can't save genes: it exists, and isn't an empty folder")
    expect read_file("out/codons.fasta") == "mine"
    expect read_file("genes") == genes
  })
}

test "a folder that's named by a dot is refused, with advice to name one inside it" with scenarios {
  out = each(".", "./", "..", "far/.")
  with_tool(() => {
    make_folder("far")
    expect run_command("proteins genes -t table -o {out}")
      == refused(3, "can't save {out}: it can't be replaced, so name a new folder inside it")
  })
}

test "a disk that fills up is reported, and nothing is left" with scenarios {
  with_program(main_in_batches, () => {
    main_host().edit_disk((edit disk) => { disk.free_bytes = 100 })
    expect run_command(command) == refused(3, "can't save out: the disk is full")
    expect read_file("out/codons.fasta") is none
  })
}

test "whatever fails, the results are all there or none are" with scenarios {
  with_tool(() => check_all_or_nothing(command))
}

test "whatever fails while the cores write at once, the results are all there or none are"
    with scenarios {
  set_time_limit(120s)
  with_program(main_in_batches, () => check_all_or_nothing(command))
}

fn check_all_seven() {
  write_file("genes", transcripts)
  check_all_or_nothing("{command} --flanks")
}

test "whatever fails, flanks.tsv appears with the other files or not at all" with scenarios {
  set_time_limit(120s)
  with_tool(check_all_seven)
}

test "whatever fails while the cores write at once, flanks.tsv appears with the rest or not at all"
    with scenarios {
  set_time_limit(120s)
  with_program(main_in_batches, check_all_seven)
}

test "two runs into one folder don't mix their results" with scenarios {
  with_tool(() => {
    write_file("others", other_proteins)
    check_concurrent(command, "others genes --table table --out out", busy: ["busy"])
  })
}

test "two runs that write on several cores don't mix their results" with scenarios {
  with_program(main_in_batches, () => {
    write_file("others", other_proteins)
    check_concurrent(command, "others genes --table table --out out", busy: ["busy"])
  })
}

fn check_links() {
  out = each("out", "out/", "././out")
  target: Path = each("far/empty", "near", "far/new", "/tmp/on-another-disk")
  folder = target.display().replace("near", "far/empty")
  link_out_to(target)
  expect run_command("proteins genes -t table -o {out}")
    == CommandResult { stderr: "4 genes threaded, 0 set aside, 3 of 4 codon columns kept\n" }
  expect has_plain_results(proteins, genes, folder)
  expect main_host().run_function(() => file_details.link_target("out")) == target.display().bytes
}

test "the results go where a link leads" with scenarios { with_tool(check_links) }

test "the results go where a link leads when the cores write at once" with scenarios {
  with_program(main_in_batches, check_links)
}

test "nothing is overwritten through a link" with scenarios {
  target: Path = each("genes", "far")
  with_tool(() => {
    link_out_to(target)
    write_file("far/codons.fasta", "mine")
    expect run_command(command) == out_is_taken
    expect read_file("far/codons.fasta") == "mine"
    expect read_file("genes") == genes
  })
}

test "whatever fails, the results are all there or none are, through a link" with scenarios {
  set_time_limit(120s)
  with_tool(() => {
    link_out_to("far/empty")
    check_all_or_nothing(command)
  })
}
