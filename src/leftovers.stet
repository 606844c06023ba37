// Removes what runs have finished with in the hidden folder, and tells the user about the rest.
import io
import unix { Metadata }
import ./access
import ./earlier
import ./hidden_folder { Hidden }
import ./runs { Run }

// Call this once new results are saved. Only --replace removes those that it took the place of.
pub fn retire_waiting(hidden: Hidden, may_replace: Bool, inputs: [Metadata]) {
  claim if not may_replace { remove_results never called }

  runs.end_waiting(hidden)
  if not may_replace { return }
  for run in runs.with_entry(hidden, :kept) {
    remove_results(hidden, run.name(:kept), was_out: true, inputs)
  }
}

// Removes the files that runs have finished with. What can't be removed is left for `report`.
pub fn clear(hidden: Hidden, inputs: [Metadata]) {
  for name in hidden.names() {
    (run, role) = runs.parse(name) else continue
    if role is not :tree | :old or run.is_between_moves(hidden) { continue }
    was_out = run.may_have_been_out(hidden, role)
    remove_results(hidden, name, was_out, inputs) catch _ {}
  }

  for run in runs.with_entry(hidden, :ready) {
    if hidden.folder.exists(run.name(:tree)) { continue }
    hidden.folder.remove(run.name(:ready), durable: false) catch _ {}
  }
}

// The system only removes the folder if it's empty, so a file that arrives meanwhile stays.
fn remove_results(hidden: Hidden, name: Str, was_out: Bool, inputs: [Metadata]) {
  // A power cut mustn't put it back at --out with some of its files gone.
  if was_out { hidden.sync_moves() }
  tree = hidden.folder.subfolder(name)
  access.make_writable(tree)
  for file in tree.list_names() {
    if earlier.is_input(tree, file, inputs) { continue }
    if was_out {
      remove_if_result(tree, file)
    } else if earlier.is_named_as_a_result(file.trim_prefix(removing_prefix)) {
      tree.remove(file, durable: false)
    }
  }

  _ = hidden.folder.remove_folder_if_empty(name, durable: false)
}

const removing_prefix = ".removing-"

// A program that was working in --out can still save under a result's name. So the file is judged
// again once it has another.
fn remove_if_result(tree: io.Folder, name: Str) {
  claim before io.Folder.remove(_, removed, _) {
    last earlier.begins_as_result(name: removed) returned true
  }

  result_name = name.trim_prefix(removing_prefix)
  new_name = "{removing_prefix}{result_name}"
  if name != new_name {
    if not earlier.is_like_a_result(tree, name) or tree.exists(new_name) { return }
    tree.rename(name, new_name, durable: false)
  }

  if earlier.begins_as_result(tree, new_name, result_name) { tree.remove(new_name, durable: false) }
}

// Gives `out` the files of the user's that reached the folder which it replaced. One whose name is
// taken stays where it is.
pub fn return_late_files(hidden: Hidden, run: Run, out: io.Folder) {
  replaced = hidden.folder.subfolder(run.name(:tree))
  for name in replaced.list_names() {
    if earlier.is_like_a_result(replaced, name) { continue }
    replaced.rename_new(name, name, into: out) catch _ {}
  }
}

// Tells the user about all that's still in the hidden folder.
pub fn report(hidden: Hidden) {
  unknown = "what may be yours, or couldn't be removed, is left in"
  names = hidden.names() catch _ { return io.print_error("{unknown} {hidden.folder.name}") }
  for name in names {
    path = hidden.folder.name_of(name)
    match runs.parse(name) {
      some((run, :ready)) if names.has(run.name(:tree)) => {}
      some((_, :waiting | :kept)) => {
        io.print_error("what --out held before a run was stopped is left in {path}")
      }
      else => io.print_error("{unknown} {path}")
    }
  }
}
