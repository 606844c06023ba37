// What the next run makes of the hidden folder that a stopped run left.
import file_details
import io
import sim
import server/scenarios { main_host, read_file_bytes, run_command, write_file }
import ../main { with_tool }
import ./commands {
  atg_start_table, close_results, command, has_results_at, hidden, is_named,
  last_replacing_operation, out_is_taken, refused, replacing, run_earlier, run_on, saved,
  start_on_disk, summary,
}
import ./machine {
  all_files, files_in, make_folder, metadata_of, names_in, paths_holding, set_mode,
}

fn kill_at(operation: Int) {
  (_, killed) = sim.pause_at_file_operation(
    operation,
    1m,
    () => run_command(replacing),
    caller => sim.kill(caller),
  )

  if operation == last_replacing_operation { expect killed is none }
}

// Does what `chmod -R go+rX` does.
fn open_to_others(path: Path) {
  found = metadata_of(path)
  set_mode(path, found.mode | if found.kind is :folder { 0o055 } else { 0o044 })
  if found.kind is :folder {
    for name in names_in(path) { open_to_others("{path}/{name}") }
  }
}

fn remove_out() { main_host().run_function(() => io.remove_tree("out")) }

test "whenever a run is killed, the next saves as if it had left nothing" with scenarios {
  set_time_limit(120s)
  can_swap = each(true, false)
  is_opened = each(true, false)
  operation = 2 * each(1..=last_replacing_operation / 2) - Int(is_opened)
  with_tool(() => {
    _ = start_on_disk(can_swap)
    close_results()
    beside = names_in(".")
    kill_at(operation)
    if not names_in(".").has(hidden) { return }
    if is_opened { open_to_others(".partial-tree-of-out") }
    has_folder = names_in(".").has("out")
    expect run_command(replacing) == saved and names_in(".") == beside
    expect has_results_at(if is_opened and not has_folder { 0o444 } else { 0o440 })
  })
}

test "a legacy run's hidden folder is cleared and changes no mode, though it's open to others"
    with scenarios {
  with_tool(() => {
    run_earlier()
    close_results()
    write_file("{hidden}/.partial-tree-lock", "")
    write_file("{hidden}/.partial-tree-9978067/codons.fasta", each(">a\nATG", ""))
    expect run_command(replacing) == saved and not names_in(".").has(hidden)
    expect has_results_at(0o440)
  })
}

// Kills a run on a disk that can't swap folders, at each moment that the earlier results are in the
// hidden folder. `scene` is given their map.
fn with_results_moved(scene: fn([u8])) {
  operation = each(1..=last_replacing_operation)
  with_tool(() => {
    map = start_on_disk(false)
    close_results()
    kill_at(operation)
    if paths_holding(map).any(path => path.starts_with(hidden)) { scene(map) }
  })
}

test "after a kill, results come back if they were never replaced, and only then" with scenarios {
  set_time_limit(120s)
  with_results_moved(map => {
    was_replaced = names_in(".").has("out")
    remove_out()
    if each(true, false) { open_to_others(".partial-tree-of-out") }
    ran = run_command(command)
    if was_replaced {
      expect ran == saved and has_results_at(0o644)
    } else {
      expect ran == out_is_taken
      expect read_file_bytes("out/columns.tsv") == map and names_in("out").size == 7
    }

    expect not names_in(".").has(hidden)
  })
}

// The names are spelled out, since a later version has to know what this one leaves.
test "results that a kill left in run-1-old are put back, and then aren't overwritten"
    with scenarios {
  with_tool(() => {
    expect run_on(">a\nMKW\n>b\nMKW\n", ">a\nATGAAATGG\n>b\nATGAAGTGG\n", atg_start_table)
      == summary(2, 3, 3)
    before = files_in("out")
    write_file("{hidden}/run-1/codons.fasta", ">new\nATG\n")
    write_file("{hidden}/run-1-ready", "")
    main_host().run_function(() => io.rename("out", ".partial-tree-of-out/run-1-old"))
    expect run_on(">c\nM\n", ">c\nATG\n", atg_start_table) == out_is_taken
    expect files_in("out") == before and not names_in(".").has(hidden)
  })
}

test "results that are saved in a folder which was made after a kill take their place for good"
    with scenarios {
  set_time_limit(120s)
  with_results_moved(map => {
    if names_in(".").has("out") { return }
    make_folder("out")
    is_replacing = each(true, false)
    ran = run_command(if is_replacing { replacing } else { command })
    expect ran.exit_code == 0 and has_results_at(0o440)

    // Only --replace removes them.
    expect paths_holding(map).size == Int(not is_replacing)
    expect paths_holding(map).all(path => is_named(path, ran))

    remove_out()
    if each(true, false) { make_folder("out") }
    expect run_command(command).exit_code == 0 and has_results_at(0o644)
    expect run_command(replacing) == saved and not names_in(".").has(hidden)
  })
}

test "a run that can't tell whether results were replaced changes nothing" with scenarios {
  with_tool(() => {
    // A legacy run left this after a kill, whether or not it saved again.
    write_file("{hidden}/.partial-tree-7/codons.fasta", ">new\n")
    write_file("{hidden}/.partial-tree-7-old/codons.fasta", ">old\n")
    if each(true, false) { write_file("{hidden}/.partial-tree-lock", "") }
    before = all_files()
    reason =
      "a stopped run left results in {hidden}, and it can't be told whether they were replaced"
    expect run_command(each(command, replacing))
      == refused(3, "can't save out: {reason}, so move or remove that folder")
    expect all_files() == before
  })
}

test "a run that can't get past the hidden folder changes nothing" with scenarios {
  with_tool(() => {
    run_earlier()
    obstacle = each("file", "link", "read-only", "another user's")
    main_host().run_function(() => match obstacle {
      "file" => io.save(".partial-tree-of-out", "mine")
      "link" => file_details.make_symlink("out", ".partial-tree-of-out")
      "read-only" => file_details.make_folder(".partial-tree-of-out", 0o500)
      else => {
        io.make_folders(".partial-tree-of-out")
        file_details.chown(".partial-tree-of-out", 1234, none)
      }
    })

    before = all_files()
    expect run_command(replacing)
      == refused(3, "can't save out: {hidden} is in the way, so move or remove it")
    expect all_files() == before and names_in(".").has(hidden)
  })
}
