// The rows are those that were checked, even if an input changes during a run.
import sim
import server/scenarios { main_host, read_file_bytes, run_command, write_file }
import ../main { main_in_batches, main_in_pieces, with_program }
import ../plain
import ../samples { standard_code }
import ./commands {
  command, genes, has_plain_results, last_operation, last_replacing_operation, proteins, refused,
  replacing, run_earlier, stray_marker, transcripts,
}
import ./machine { names_in }

table Change | file: Str  | before: Str | after: Str {
  bad_codon  | "genes"    | "ATGGATTTC" | "ATGGAT!!!"
  new_header | "genes"    | ">a rice"   | ">a corn"
  moved_gap  | "proteins" | "M-DF"      | "MD-F"
  new_name   | "proteins" | ">b"        | ">e"
}

fn Change.applied_to(self, file: Str, contents: Str) -> Text {
  if file == @file { contents.replace(@before, @after) } else { contents }
}

// A write through a memory map can leave a file's size and time as they were.
fn change_quietly(file: Str, contents: Str) {
  main_host().edit_disk((edit disk) => { disk.files[file] = contents.bytes })
}

fn check_change() {
  change = each(Change.all)
  operation = each(1..=last_operation)
  new_proteins = change.applied_to("proteins", proteins)
  new_genes = change.applied_to("genes", genes)
  (ran, changed) = sim.pause_at_file_operation(
    operation,
    1m,
    () => run_command(command),
    _ => change_quietly(change.file, if change.file == "genes" { new_genes } else { new_proteins }),
  )

  if operation == last_operation { expect changed is none }
  if has_plain_results(proteins, genes) {
    expect ran.exit_code == 0
  } else {
    expect has_plain_results(new_proteins, new_genes)
    expect ran.exit_code == Int(change is :bad_codon | :new_name)
  }
}

test "an input that changes at any moment gives the old results or the new" with scenarios {
  set_time_limit(120s)
  with_program(main_in_batches, () => check_change())
}

test "an input that changes while the files are written in turn gives the old results or the new"
    with scenarios {
  set_time_limit(120s)
  with_program(main_in_pieces, () => check_change())
}

test "an input that changes while results are replaced gives its old results or its new"
    with scenarios {
  set_time_limit(120s)
  operation = 5 * each(1..=last_replacing_operation / 5)
  changed = Change.bad_codon.applied_to("genes", genes)
  with_program(main_in_batches, () => {
    run_earlier()
    (ran, _) = sim.pause_at_file_operation(
      operation,
      1m,
      () => run_command(replacing),
      _ => change_quietly("genes", changed),
    )

    expect ran.exit_code is 0 | 1
    expect has_plain_results(proteins, if ran.exit_code == 0 { genes } else { changed })
    expect names_in("out").size == 6
  })
}

test "a flank that changes at any moment gives the old results or the new" with scenarios {
  set_time_limit(120s)

  // The inputs are read once more, for flanks.tsv.
  last = last_operation + 100
  operation = each(1..=last)

  // This moves the coding part, and leaves the row as it was.
  moved = transcripts.replace("cATGAAATTTg", "ATGAAATTTgg")
  with_program(main_in_batches, () => {
    write_file("genes", transcripts)
    (ran, changed) = sim.pause_at_file_operation(
      operation,
      1m,
      () => run_command("{command} --flanks"),
      _ => change_quietly("genes", moved),
    )

    if operation == last { expect changed is none }
    expect ran.exit_code == 0
    expect [transcripts, moved].any(given => {
      plain.results(standard_code(), proteins, given, 5, allows_flanks: true)
        .all((name, contents) => read_file_bytes("out/{name}") == contents)
    })
  })
}

test "a > that appears at any moment gives the old results, or stops the run" with scenarios {
  set_time_limit(120s)
  (file, changed) = each(
    ("genes", genes.replace("ATGGATTTC", "ATGGAT>TC")),
    ("proteins", proteins.replace("M-DF", "M->F")),
  )

  operation = 3 * each(1..=last_operation / 3)
  with_program(main_in_batches, () => {
    (ran, _) = sim.pause_at_file_operation(
      operation,
      1m,
      () => run_command(command),
      _ => change_quietly(file, changed),
    )

    if ran.exit_code == 0 {
      expect has_plain_results(proteins, genes)
    } else {
      expect ran == refused(2, "{file}:4: {stray_marker}")
    }
  })
}
