import server/scenarios { CommandResult, main_host, read_file, run_command }
import ./jobs

// Saves a file whose letters are each written by a job of their own.
fn save_letters() -> u8 {
  [out] = Env.args() else return 2
  save_folder(Destination { folder: "{out}", may_replace: false, inputs: [] }, tree => {
    files = [5, 0].map(size => add_file(tree, "size{size}", size))
    jobs.fill(files, 5, job => files[0].write_at(job, [u8(65 + job)]))
    files
  }) catch _ {
    return 1
  }

  0
}

test "the files are filled by several jobs, whatever the folder is called" with scenarios {
  scenarios.run(save_letters, autostart: false, files: [("above/other", "")], () => {
    latin1_name = system.decode_file_name(concat(["r", [0xe9], "sultats"]))
    out = each("out", "above/out", "out//", latin1_name, "n".repeat(238), "n".repeat(239))
    expect run_command(out).exit_code == 0
    folder = out.trim_end_chars("/")
    expect read_file("{folder}/size5") == "ABCDE"
    expect read_file("{folder}/size0") == ""
  })
}

test "a disk that ignores modes, gives files another owner or syncs no folders can be saved to"
    with scenarios {
  scenarios.run(save_letters, autostart: false, () => {
    main_host().edit_disk((edit disk) => {
      if each(true, false) { disk.fixed_mode = 0o777 }
      if each(true, false) { disk.mapped_user = 65534 }
      disk.can_sync_folders = each(true, false)
    })

    // A stopped run left this.
    main_host().run_function(() => io.make_folders(".partial-tree-of-out/run-1"))
    expect run_command("out") == CommandResult {}
    expect read_file("out/size5") == "ABCDE"
    expect not main_host().run_function(() => io.exists(".partial-tree-of-out"))
  })
}
