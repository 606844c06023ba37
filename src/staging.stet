// Saves a folder of results, so that --out gets all of them or none. They're built in a tree within
// the hidden folder, which then takes the place of --out.
//
// These are the steps of `save_folder`, and what a kill leaves. runs.stet explains the entries.
// 1. Lock the hidden folder, and tidy what stopped runs left there. After a kill, the next run goes
//    on with that.
// 2. Start the tree.
// 3. Write the files.
// 4. Seal the tree, by giving everything its permissions and syncing it. A kill in these three
//    steps leaves --out as it was, and a tree whose files the next run removes by their names.
// 5. Publish the tree.
//    - If --out is missing or empty, that's one move, and a kill comes before it or after.
//    - If it holds results, the `ready` entry is made and the two are swapped. A kill leaves one
//      whole set at --out and the other in the tree, where the next run judges each file before it
//      removes it.
//    - On a disk that can't swap, --out becomes `old` and then the tree moves in. A kill between
//      those leaves no --out, and the next run puts `old` back. If it finds that somebody has made
//      another --out, `old` becomes `waiting`.
// 6. Settle what was replaced, by giving late files back to --out and retiring what's `waiting`.
//    After a kill, a late file stays in the hidden folder and each later run says where. The next
//    one that saves does the retiring.
// 7. Finish, even if a step has failed. This tidies as step 1 does, which removes the replaced
//    results, and then reports what has to stay and lets go of the hidden folder.
import io
import system
import ./access
import ./destination { Destination, Target }
import ./earlier
import ./hidden_folder { Hidden, Place }
import ./leftovers
import ./runs { Run }

// Creates the folder with the files that `write` adds and returns, or else changes nothing. It may
// replace an empty folder or, if asked, one that has only earlier results.
pub fn save_folder<E>(out: Destination, write: fn(io.Folder) -> List<io.File> fails E) {
  claim before Run.exchange(_, _) {
    out.may_replace and earlier.check_only_results(out.folder, out.inputs) returned _
  }

  claim never uses FileControl.swap_in except [Run.exchange, write]
  claim never uses io.Folder.remove_tree except [write]

  place = out.place()
  hidden = lock(out, place)
  {
    (run, tree) = start_tree(out, hidden)
    files = write(tree)

    // --out may have changed while the files were written, so this is the check that decides.
    target = out.check_contents(place)
    seal(out, hidden, target, tree, files)
    publish(hidden, run, target)
    settle(out, hidden, run, target, tree)
  } catch e {
    finish(out, hidden)
    fail e
  }

  finish(out, hidden)
}

fn lock(out: Destination, place: Place) -> Hidden {
  if place.has_hidden_folder() {
    // It's made afresh where it can be, so that the results inherit what they would without it.
    open_tidied(out, place).close()
  } else if not out.may_replace {
    // This check needs no lock, and so nothing is touched if the folder is refused.
    _ = out.check_contents(place)
  }

  open_tidied(out, place)
}

fn open_tidied(out: Destination, place: Place) -> Hidden {
  hidden = hidden_folder.open(place)
  tidy(out, hidden) catch e {
    if hidden.is_new {
      hidden.close()
      fail e
    }

    blocked = hidden.blocked()
    hidden.abandon()
    if e is io.Error(_) { fail blocked }
    fail e
  }

  hidden
}

fn tidy(out: Destination, hidden: Hidden) {
  runs.recover(hidden)
  leftovers.clear(hidden, out.inputs)
}

fn start_tree(out: Destination, hidden: Hidden) -> (Run, io.Folder) {
  // This check spares a run that would be refused from writing its files. It sees any results that
  // step 1 put back.
  _ = out.check_contents(hidden.place)
  if not hidden.is_new { hidden.reset_permissions() }
  run = runs.next(hidden)
  mode = (hidden.place.out_metadata()?.mode else 0o777) & 0o777
  tree = run.make_tree(hidden, mode | 0o700)

  // This also refuses early, and has the files made under the mode of --out, whose set-group-ID bit
  // affects their group.
  out.match_replacement(tree)
  access.make_writable(tree)
  (run, tree)
}

fn seal(
  out: Destination,
  hidden: Hidden,
  target: Target,
  tree: io.Folder,
  take files: List<io.File>,
) {
  if open_replaced(out, hidden, target) is some(replaced) {
    access.match_file_access(replaced, files)
  }

  for file in take files { file.sync() }

  // This undoes `make_writable`, and sees any change to the permissions of --out since step 2. It
  // comes after the files' syncs, since those can take long.
  out.match_replacement(tree)
  tree.sync()
}

// Opens the folder of the results that the new ones take the place of.
fn open_replaced(out: Destination, hidden: Hidden, target: Target) -> io.Folder? {
  match target {
    :missing => none
    :empty => runs.open_waiting(hidden)
    :results => io.Folder.open_to_read(out.folder)
  }
}

fn publish(hidden: Hidden, run: Run, target: Target) {
  if target is :results { run.exchange(hidden) } else { run.move_in(hidden) }
  io.sync_parent(hidden.place.out)
}

// The results are saved, and `published` is --out. What can't be done now is left for `finish` to
// report.
fn settle(out: Destination, hidden: Hidden, run: Run, target: Target, published: io.Folder) {
  if target is :results {
    leftovers.return_late_files(hidden, run, published) catch _ {}
  }

  leftovers.retire_waiting(hidden, out.may_replace, out.inputs) catch _ {}
}

fn finish(out: Destination, take hidden: Hidden) {
  tidy(out, hidden) catch _ {}
  leftovers.report(hidden)
  hidden.close()
}

// Adds a file to a tree, with `size` bytes to overwrite.
pub fn add_file(tree: io.Folder, name: Str, size: Size = 0) -> io.File {
  file = io.File.of(tree.create_new(name, none, mode: 0o666).into_handle(), name)
  if size > 0 {
    file.resize(size)

    // This only makes the writes quicker. They'll fail themselves if there's no room.
    _ = Disk.reserve(file.handle, 0, size)
  }

  file
}
