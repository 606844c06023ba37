// Helpers that look at the simulated machine's files, and change them.
import file_details
import io
import unix
import server/scenarios { main_host, read_file_bytes }

pub fn names_in(folder: Path) -> List<Text> {
  main_host().run_function(() => io.list_names(folder))
}

pub fn files_in(folder: Path) -> Map<Text, List<u8>?> {
  Map.of(names_in(folder), name => (name, read_file_bytes("{folder.display()}/{name}")))
}

// The fake disk lists a removed file under a name that begins with NUL.
pub fn all_files() -> List<(Text, List<u8>)> {
  main_host().edit_disk(disk => {
    disk.files.filter_map((path, held) => if path.starts_with("\0") {
      none
    } else {
      (copy path, copy held)
    })
  })
}

pub fn paths_holding(contents: [u8]) -> List<Text> {
  main_host().edit_disk(disk => {
    disk.files.filter_map((path, held) => if held == contents { copy path } else { none })
  })
}

pub fn metadata_of(folder: Path) -> unix.Metadata {
  main_host().run_function(() => file_details.metadata(folder, true)) else panic("it exists")
}

pub fn set_mode(path: Path, mode: Int) {
  main_host().run_function(() => file_details.chmod(path, mode))
}

pub fn make_folder(folder: Path) { main_host().run_function(() => io.make_folders(folder)) }

// The group of a lab, which isn't the user's own.
pub const lab = 50

pub fn make_lab_folder(folder: Path) {
  main_host().run_function(() => {
    io.make_folders(folder)
    file_details.chown(folder, none, lab)
    file_details.chmod(folder, 0o2750)
  })
}

// Makes `out` a link to `target`. There's an empty folder at far/empty, and `near` is a link to it.
pub fn link_out_to(target: Path) {
  main_host().run_function(() => {
    io.make_folders("far/empty")
    file_details.make_symlink("far/empty", "near")
    file_details.make_symlink(target, "out")
  })
}
