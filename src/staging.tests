import server/scenarios { read_file, run_command }

// Saves a file whose letters are each written by a job of their own.
fn save_letters() -> u8 {
  [out] = Env.args() else return 2
  options = system.TreeOptions { max_total_bytes: system.no_limit }
  file_trees.save_tree_with("{out}", options, (edit tree) => {
    files = [5, 0].map(size => add_file(edit tree, "{out}", "size{size}", size))
    fill(files, 5, job => files[0].write_at(job, [u8(65 + job)]))
  }) catch _ {
    return 1
  }

  0
}

test "the files are found in the unfinished folder, and filled by several jobs" with scenarios {
  scenarios.run(save_letters, autostart: false, files: [("above/other", "")], () => {
    latin1_name = system.decode_file_name(concat(["r", [0xe9], "sultats"]))
    out = each("out", "above/out", "out//", latin1_name)
    expect run_command(out).exit_code == 0
    folder = out.trim_end_chars("/")
    expect read_file("{folder}/size5") == "ABCDE"
    expect read_file("{folder}/size0") == ""
  })
}
