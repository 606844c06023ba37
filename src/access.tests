import system { FakeDisk }

with Fs, Disk, FileInfo, FileControl = FakeDisk.new()

test "a result that has a kind of access list which isn't copied can't be replaced" {
  io.make_folders("out")
  io.save("out/codons.fasta", ">a\nATG\n")
  folder = io.Folder.open_to_read("out")
  new_files: List<io.File> = [io.open_to_write("codons.fasta")]
  match_file_access(folder, new_files)

  // The fake disk can't store such a list, so it's only named here.
  FileInfo.read_attributes.answer_next(:ok([copy "system.nfs4_acl".bytes]))
  expect match_file_access(folder, new_files) fails :group_or_list
}

test "a folder whose mode the disk won't set can't be replaced" {
  file_details.make_folder("out", 0o750)
  file_details.make_folder("new", 0o755)
  FileControl.chmod_in.answer_next(each(:done, :failed(:denied)))
  expect match_folder_access(
    io.Folder.open_to_read("out"),
    io.Folder.open_to_edit("new"),
  ) fails :mode
}
