// Builds a folder of results in the hidden folder, and then puts it in the place of --out.
import io
import system
import ./access
import ./destination { Destination, Target }
import ./earlier
import ./hidden_folder { Hidden, Place }
import ./leftovers
import ./runs { Run }

// Creates the folder with the files that `write` adds and returns, or else changes nothing. It may
// replace an empty folder or, if asked, one that has only earlier results.
pub fn save_folder<E>(out: Destination, write: fn(io.Folder) -> List<io.File> fails E) {
  claim before Run.exchange(_, _) {
    out.may_replace and earlier.check_only_results(out.folder, out.inputs) returned _
  }

  claim never uses FileControl.swap_in except [Run.exchange, write]
  claim never uses io.Folder.remove_tree except [write]

  place = out.place()
  if place.has_hidden_folder() {
    // It's made afresh where it can be, so that the results inherit what they would without it.
    open_tidied(out, place).close()
  } else if not out.may_replace {
    // This needs no lock, and so nothing is touched if the folder is refused.
    _ = out.check_contents(place)
  }

  hidden = open_tidied(out, place)
  build_and_publish(out, hidden, write) catch e {
    finish(out, hidden)
    fail e
  }

  finish(out, hidden)
}

fn open_tidied(out: Destination, place: Place) -> Hidden {
  hidden = hidden_folder.open(place)
  tidy(out, hidden) catch e {
    if hidden.is_new {
      hidden.close()
      fail e
    }

    blocked = hidden.blocked()
    hidden.abandon()
    if e is io.Error(_) { fail blocked }
    fail e
  }

  hidden
}

fn tidy(out: Destination, hidden: Hidden) {
  runs.recover(hidden)
  leftovers.clear(hidden, out.inputs)
}

fn finish(out: Destination, take hidden: Hidden) {
  tidy(out, hidden) catch _ {}
  leftovers.report(hidden)
  hidden.close()
}

fn build_and_publish<E>(
  out: Destination,
  hidden: Hidden,
  write: fn(io.Folder) -> List<io.File> fails E,
) {
  _ = out.check_contents(hidden.place)
  if not hidden.is_new { hidden.reset_permissions() }
  run = runs.next(hidden)
  mode = (hidden.place.out_metadata()?.mode else 0o777) & 0o777
  tree = run.make_tree(hidden, mode | 0o700)
  out.match_replacement(tree)
  access.make_writable(tree)

  // The folder's contents or permissions may change while the files are written.
  files = write(tree)
  target = out.check_contents(hidden.place)
  if open_replaced(out, hidden, target) is some(replaced) {
    access.match_file_access(replaced, files)
  }

  for file in take files { file.sync() }
  out.match_replacement(tree)
  tree.sync()

  if target is :results { run.exchange(hidden) } else { run.move_in(hidden) }
  io.sync_parent(out.folder)

  // The results are saved, and what can't be done now is reported.
  if target is :results {
    leftovers.return_late_files(hidden, run, tree) catch _ {}
  }

  leftovers.retire_waiting(hidden, out.may_replace, out.inputs) catch _ {}
}

// Opens the folder of the results that the new ones take the place of.
fn open_replaced(out: Destination, hidden: Hidden, target: Target) -> io.Folder? {
  match target {
    :missing => none
    :empty => runs.open_waiting(hidden)
    :results => io.Folder.open_to_read(out.folder)
  }
}

// Adds a file to a tree, with `size` bytes to overwrite.
pub fn add_file(tree: io.Folder, name: Str, size: Size = 0) -> io.File {
  file = io.File.of(tree.create_new(name, none, mode: 0o666).into_handle(), name)
  if size > 0 {
    file.resize(size)

    // This only makes the writes quicker. They'll fail themselves if there's no room.
    _ = Disk.reserve(file.handle, 0, size)
  }

  file
}
