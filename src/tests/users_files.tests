// No run removes a file of the user's, or one of its own inputs.
import sim
import server/scenarios {
  CommandResult, main_host, read_file, read_file_bytes, run_command, write_file,
}
import ../main { main_in_batches, with_program, with_tool }
import ./commands {
  atg_start_table, close_results, command, genes, has_plain_results, has_results_at, hidden,
  is_named, last_replacing_operation, proteins, refused, replacing, run_earlier, run_on, saved,
  start_on_disk, summary,
}
import ./machine { files_in, make_folder, paths_holding }

fn holds_mine(name: Str) -> CommandResult {
  refused(3, "can't save out: it holds {name}, which isn't an earlier run's result")
}

test "--replace never removes a file of the user's" with scenarios {
  has_results = each(true, false)
  mine = each("notes.txt", "trees/best.nwk", "flanks.tsv")
  with_tool(() => {
    if has_results { run_earlier() }
    write_file("out/{mine}", "mine")
    before = files_in("out")
    expect run_command(replacing) == holds_mine(mine.cut('/').0)
    expect files_in("out") == before and read_file("out/{mine}") == "mine"
  })
}

test "--replace never removes a lone alignment of the user's, or a file that's named as --out"
    with scenarios {
  with_tool(() => {
    write_file("out/codons.fasta", genes)
    expect run_command(replacing) == holds_mine("codons.fasta")
    expect run_command("proteins genes -t table -o genes --replace")
      == refused(3, "can't save genes: it exists, and isn't an empty folder")
    expect read_file("out/codons.fasta") == genes and read_file("genes") == genes
  })
}

test "--replace never removes an earlier result that's one of its inputs" with scenarios {
  (inputs, name) = each(
    ("proteins out/codons.fasta", "codons.fasta"),
    ("out/position1.fasta genes", "position1.fasta"),
  )

  with_tool(() => {
    run_earlier()
    before = files_in("out")
    expect run_command("{inputs} -t table -o out --replace")
      == refused(3, "can't save out: it holds {name}, which is an input")
    expect files_in("out") == before
  })
}

test "--replace is refused if the genes are the earlier alignment, though they'd be threaded"
    with scenarios {
  with_tool(() => {
    expect run_on(">a\nMKW\n>b\nMKW\n", ">a\nATGAAATGG\n>b\nATGAAGTGG\n", atg_start_table)
      == summary(2, 3, 3)
    before = files_in("out")
    expect run_command("proteins out/codons.fasta -t table -o out --replace")
      == refused(3, "can't save out: it holds codons.fasta, which is an input")
    expect files_in("out") == before
  })
}

test "a file that's put among the results while new ones are written is kept" with scenarios {
  set_time_limit(120s)
  operation = 5 * each(1..=last_replacing_operation / 5)
  with_program(main_in_batches, () => {
    run_earlier()
    before = files_in("out")
    (ran, was_in_time) = sim.pause_at_file_operation(
      operation,
      1m,
      () => run_command(replacing),
      _ => {
        write_file("out/notes.txt", "mine")

        // The earlier run's flanks.tsv is still there, and the new run's last file isn't yet.
        main_host().edit_disk(disk => {
          disk.files.has("out/flanks.tsv")
            and disk.files.count((path, _) => path.ends_with("set-aside.tsv")) == 1
        })
      },
    )

    if operation == 5 { expect was_in_time == true }
    if operation == last_replacing_operation { expect was_in_time != true }
    if was_in_time == true {
      expect ran == holds_mine("notes.txt") and read_file("out/notes.txt") == "mine"
      expect before.all((name, contents) => read_file_bytes("out/{name}") == contents)
    }
  })
}

// The file follows the earlier results wherever they're moved, as one does that a shell in `out`
// saves. If `is_killed`, the run ends just then.
fn check_late_file(name: Str, can_swap: Bool, is_killed: Bool) {
  operation = 3 * each(1..=last_replacing_operation / 3) - Int(can_swap) - Int(is_killed)
  with_tool(() => {
    map = start_on_disk(can_swap)
    (ran, was_saved) = sim.pause_at_file_operation(
      operation,
      1m,
      () => run_command(replacing),
      caller => {
        beside = paths_holding(map).first() else return false
        write_file("{beside.cut_last('/').0}/{name}", "mine")
        if is_killed { sim.kill(caller) }
        true
      },
    )

    if operation > last_replacing_operation - 5 { expect was_saved is none }
    if was_saved != true { return }
    [path] = paths_holding("mine") else panic("the file was lost")
    if not is_killed {
      expect ran.exit_code == 3 or has_plain_results(proteins, genes)
      expect path == "out/{name}" or (ran.exit_code == 0 and is_named(path, ran))
    }

    for later in [replacing, command] {
      again = run_command(later)
      [now] = paths_holding("mine") else panic("a later run removed the file")
      expect now == "out/{name}" or is_named(now, again)
    }
  })
}

test "a file of the user's is kept, whenever it arrives and whenever the run is killed"
    with scenarios {
  set_time_limit(120s)
  check_late_file("trees/best.nwk", each(true, false), each(true, false))
}

test "a file of the user's that has a result's name is kept, whenever it arrives" with scenarios {
  set_time_limit(120s)
  check_late_file("set-aside.tsv", each(true, false), each(true, false))
}

test "what's in the hidden folder that no run put there stays, and is named" with scenarios {
  (mine, place) = each(
    ("notes", "notes"),
    ("run-7/notes", "run-7"),
    (".partial-tree-7/notes", ".partial-tree-7"),
    (".partial-tree-7/codons.fasta", ".partial-tree-7"),
  )

  with_tool(() => {
    run_earlier()
    close_results()
    write_file("{hidden}/{mine}", "mine")
    warning = "what may be yours, or couldn't be removed, is left in {hidden}/{place}\n"
    expect run_command(replacing) == CommandResult { stderr: warning + saved.stderr }
    expect has_results_at(0o440) and read_file("{hidden}/{mine}") == "mine"
  })
}

test "notes in the hidden folder stay when a new --out is saved" with scenarios {
  with_tool(() => {
    write_file("{hidden}/notes.txt", "mine\n")
    warning = "what may be yours, or couldn't be removed, is left in {hidden}/notes.txt\n"
    expect run_on(">a\nMKW\n>b\nMKW\n", ">a\nATGAAATGG\n>b\nATGAAGTGG\n", atg_start_table)
      == CommandResult { stderr: warning + summary(2, 3, 3).stderr }
    expect read_file("{hidden}/notes.txt") == "mine\n"
  })
}

test "an input in the hidden folder stays, and is named" with scenarios {
  path = "{hidden}/{each("run-1", "run-1-old")}/codons.fasta"
  with_tool(() => {
    write_file(path, genes)
    ran = run_command("proteins {path} -t table -o out --replace")
    expect ran.exit_code == 0 and is_named(path, ran) and read_file(path) == genes
  })
}

test "an input among the results that a kill left is kept, wherever they go" with scenarios {
  path = "{hidden}/run-1-old/codons.fasta"
  has_folder = each(true, false)
  with_tool(() => {
    write_file(path, genes)
    write_file("{hidden}/run-1/codons.fasta", "")
    if has_folder { make_folder("out") }
    ran = run_command("proteins {path} -t table -o out --replace")
    if has_folder {
      expect ran.exit_code == 0 and paths_holding(genes).any(kept => is_named(kept, ran))
    } else {
      expect ran == refused(3, "can't save out: it holds codons.fasta, which is an input")
      expect read_file("out/codons.fasta") == genes
    }
  })
}
