import server/scenarios { read_file, run_command }

// Saves a file whose letters are each written by a job of their own.
fn save_letters() -> u8 {
  [out] = Env.args() else return 2
  options = system.TreeOptions { max_total_bytes: system.no_limit }
  file_trees.save_tree_with("{out}", options, (edit tree) => {
    files = [5, 0].map(size => add_file(edit tree, "{out}", "size{size}", size))
    fill(files, 5, job => files[0].write_at(job, [u8(65 + job)]))
  }) catch _ {
    return 1
  }

  0
}

test "the files are found in the unfinished folder, and filled by several jobs" with scenarios {
  scenarios.run(save_letters, autostart: false, files: [("above/other", "")], () => {
    // The last is how a Path spells "résultats" in Latin-1, which isn't UTF-8.
    out = each("out", "above/out", system.decode_file_name(concat(["r", [0xe9], "sultats"])))
    expect run_command(out).exit_code == 0
    expect read_file("{out}/size5") == "ABCDE"
    expect read_file("{out}/size0") == ""
  })
}
