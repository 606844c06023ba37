// --out and each result keep their modes and groups, or the run is refused.
import file_details
import sim
import server/scenarios { main_host, run_command }
import ../main { main_in_batches, with_program, with_tool }
import ./commands {
  command, genes, has_plain_results, hidden, last_operation, proteins, refused, replacing,
  run_earlier, saved,
}
import ./machine {
  all_files, files_in, lab, link_out_to, make_folder, make_lab_folder, metadata_of, names_in,
  set_mode,
}

const changes_hands = "can't save out: replacing it could change its group or access list, so name a new folder inside it"

fn check_lab_folder() {
  make_lab_folder("out")
  before = metadata_of("out")
  expect run_command(command) == refused(3, changes_hands)
  after = metadata_of("out")
  expect after.is_same_file(before) and after.group == lab and after.mode == 0o2750
  expect names_in("out").is_empty()

  expect run_command("proteins genes -t table -o out/new").exit_code == 0
  expect has_plain_results(proteins, genes, "out/new")
}

test "an empty folder that would lose its group is refused, and a new one inside it isn't"
    with scenarios {
  with_tool(check_lab_folder)
}

test "a folder that would lose its group is refused when the cores write at once" with scenarios {
  with_program(main_in_batches, check_lab_folder)
}

test "results that would lose their group are refused" with scenarios {
  mode = each(0o2750, 0o755, 0o700)
  with_tool(() => {
    run_earlier()
    make_lab_folder("out")
    set_mode("out", mode)
    before = files_in("out")
    expect run_command(replacing) == refused(3, changes_hands)
    expect files_in("out") == before and metadata_of("out").group == lab
  })
}

test "a folder isn't given away through a link" with scenarios {
  with_tool(() => {
    link_out_to("near")
    make_lab_folder("far/empty")
    expect run_command(command) == refused(3, changes_hands)
  })
}

test "another user's folder is refused though it's empty, and a new one inside it isn't"
    with scenarios {
  with_tool(() => {
    make_folder("out")
    set_mode("out", 0o777)
    main_host().run_function(() => file_details.chown("out", 1234, none))
    expect run_command(each(command, replacing))
      == refused(3, "can't save out: it belongs to another user")
    expect run_command("proteins genes -t table -o out/new") == saved
  })
}

test "a folder whose parent can't be written is refused, and a new one inside it isn't"
    with scenarios {
  with_tool(() => {
    make_folder("scratch/mine")
    set_mode("scratch", 0o555)
    expect run_command("proteins genes -t table -o scratch/mine")
      == refused(3, "can't save scratch/mine: access is denied")
    expect run_command("proteins genes -t table -o scratch/mine/new") == saved
  })
}

test "a folder that's closed to others while the files are written stays closed" with scenarios {
  is_by_mode = each(true, false)
  with_program(main_in_batches, () => {
    make_folder("out")
    operation = 5 * each(1..=last_operation / 5)
    (ran, was_in_time) = sim.pause_at_file_operation(
      operation,
      1m,
      () => run_command(command),
      _ => {
        main_host().run_function(() => {
          if is_by_mode {
            file_details.chmod("out", 0o700)
          } else {
            file_details.chown("out", none, lab)
          }
        })

        main_host()
          .edit_disk(disk => not disk.files.any((path, _) => path.ends_with("set-aside.tsv")))
      },
    )

    if was_in_time == true {
      expect ran == refused(3, changes_hands) or (ran.exit_code == 0 and is_by_mode)
      after = metadata_of("out")
      expect if is_by_mode { after.mode == 0o700 } else { after.group == lab }
    }
  })
}

// Returns the mode that `out` has after a run that saves.
fn mode_after(has_results: Bool, umask: Int, mode: Int) -> Int {
  if has_results { run_earlier() } else { make_folder("out") }
  set_mode("out", mode)
  main_host().edit_disk((edit disk) => { disk.default_umask = umask })
  expect run_command(if has_results { replacing } else { command }) == saved
  metadata_of("out").mode
}

test "a shared folder keeps its mode" with scenarios {
  (umask, mode) = each((0o022, 0o775), (0o022, 0o2770), (0o002, 0o1775))
  with_tool(() => { expect mode_after(each(true, false), umask, mode) == mode })
}

test "any folder keeps its whole mode, under any umask" (bits: u16, umask: u8) with scenarios {
  mode = (Int(bits) & 0o7777) | 0o700
  with_tool(() => {
    if each(true, false) { set_mode(".", 0o2755) }
    expect mode_after(each(true, false), Int(umask) & 0o077, mode) == mode
  })
}

test "a folder that can't keep its mode is refused, and nothing is left" with scenarios {
  has_results = each(true, false)
  with_tool(() => {
    if has_results { run_earlier() } else { make_folder("out") }

    // Only root can move a folder that its owner can't write.
    set_mode("out", 0o555)
    before = all_files()
    expect run_command(replacing) == refused(3, "can't save out: access is denied")
    expect metadata_of("out").mode == 0o555
    expect all_files() == before and not names_in(".").has(hidden)
  })
}

fn check_closed_results() {
  expect run_command(command).exit_code == 0
  set_mode("out", 0o750)
  set_mode("out/codons.fasta", 0o600)
  set_mode("out/position1.fasta", 0o440)
  set_mode("out/position3.fasta", 0o3640)
  main_host().run_function(() => file_details.chown("out/position1.fasta", none, lab))
  expect run_command("{replacing} --flanks").exit_code == 0
  expect metadata_of("out").mode == 0o750
  expect metadata_of("out/position1.fasta").group == lab
  for (name, mode) in [
    ("codons.fasta", 0o600),
    ("position1.fasta", 0o440),
    ("position2.fasta", 0o644),
    ("position3.fasta", 0o3640),
    ("flanks.tsv", 0o600),
  ] {
    expect metadata_of("out/{name}").mode == mode
  }
}

test "new results are as closed as those that they replace" with scenarios {
  with_tool(check_closed_results)
}

test "new results are as closed as the earlier ones when the cores write at once" with scenarios {
  with_program(main_in_batches, check_closed_results)
}
