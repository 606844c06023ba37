// What runs keep in the hidden folder, and what becomes of it when they finish or are stopped.
import io
import system
import unix { Metadata }
import ./access
import ./earlier
import ./hidden_folder { Hidden }

// The names that one run uses in the hidden folder. Earlier versions had another `prefix`.
pub data Run { prefix: Text, number: Int }

const run_prefix = "run-"
const earlier_prefix = ".partial-tree-"

// - `tree` is the folder that the run builds, and then the one that it has replaced.
// - `ready` is an empty file that's made before the two change places. From then on, the `tree` may
//   hold files of the user's.
// - `old` is --out while it's being replaced on a disk that can't swap. Until the `tree` has gone,
//   nothing has taken its place.
// - `waiting` was `old` until somebody made another --out. It never goes back, but it passes on its
//   permissions to the next results.
// - `kept` was `waiting` until a run without --replace saved those.
pub table Role | suffix: Str {
  tree         | ""
  ready        | "-ready"
  old          | "-old"
  waiting      | "-waiting"
  kept         | "-kept"
}

// Results may have been saved and removed since these were moved away. This has the hidden
// folder's path.
pub data Undecidable { path: Text }

pub fn Run.name(self, role: Role) -> Text { "{@prefix}{@number}{role.suffix}" }

fn parse(name: Str) -> (Run, Role)? {
  for prefix in [run_prefix, earlier_prefix] {
    rest = name.strip_prefix(prefix) else continue
    run = Run { prefix, number: try rest.cut('-').0.to_int() }
    return (run, try Role.all.first_where(role => run.name(role) == name))
  }

  none
}

// Lists the runs that have left something in this role, from the earliest.
fn runs_with(hidden: Hidden, wanted: Role) -> List<Run> {
  hidden.names()
    .filter_map(name => if parse(name) is some((run, role)) and role == wanted {
      run
    } else {
      none
    })
    .sorted_by(run => (run.prefix[..], run.number))
}

pub fn new_run(hidden: Hidden) -> Run {
  numbers = hidden.names().filter_map(name => parse(name).map(found => found.0.number))
  latest = numbers.max() else 0
  Run { prefix: run_prefix, number: latest.checked_add(1) else fail hidden.blocked() }
}

fn is_between_moves(hidden: Hidden, run: Run) -> Bool {
  hidden.folder.exists(run.name(:old)) and hidden.folder.exists(run.name(:tree))
}

// Settles the results that a run had moved away and didn't get to replace. This comes before any
// others are saved, so those that it puts back are the latest.
pub fn recover(hidden: Hidden) {
  place = hidden.place
  for run in runs_with(hidden, :old) {
    if not is_between_moves(hidden, run) { continue }
    old = run.name(:old)
    if place.out_metadata() is not none {
      hidden.folder.rename(old, run.name(:waiting), durable: false)
    } else if run.prefix == earlier_prefix {
      // Those versions saved again without settling this.
      fail Undecidable { path: hidden.folder.name }
    } else if Fs.rename(hidden.folder.handle.below(old), place.parent.entry(place.out_name))
        is :failed(reason) {
      fail io.error(place.out, reason)
    }

    hidden.sync_moves()
  }
}

// Opens the latest results that are waiting to be replaced.
pub fn open_waiting(hidden: Hidden) -> io.Folder? {
  run = try runs_with(hidden, :waiting).last()
  hidden.folder.subfolder(run.name(:waiting))
}

// Call this once new results are saved. Only --replace removes those that it took the place of.
pub fn retire_waiting(hidden: Hidden, may_replace: Bool, inputs: [Metadata]) {
  claim if not may_replace { remove_results never called }

  for run in runs_with(hidden, :waiting) {
    hidden.folder.rename(run.name(:waiting), run.name(:kept), durable: false)
  }

  if not may_replace { return }
  for run in runs_with(hidden, :kept) {
    remove_results(hidden, run.name(:kept), was_out: true, inputs)
  }
}

// Removes the files that runs have finished with. What can't be removed is left for `report`.
pub fn clear(hidden: Hidden, inputs: [Metadata]) {
  for name in hidden.names() {
    (run, role) = parse(name) else continue
    if role is not :tree | :old or is_between_moves(hidden, run) { continue }

    // Earlier versions left no sign of whether a tree had been --out.
    was_out = role is :old or run.prefix == earlier_prefix or hidden.folder.exists(run.name(:ready))
    remove_results(hidden, name, was_out, inputs) catch _ {}
  }

  for run in runs_with(hidden, :ready) {
    if hidden.folder.exists(run.name(:tree)) { continue }
    hidden.folder.remove(run.name(:ready), durable: false) catch _ {}
  }
}

// The system only removes the folder if it's empty, so a file that arrives meanwhile stays.
fn remove_results(hidden: Hidden, name: Str, was_out: Bool, inputs: [Metadata]) {
  // A power cut mustn't put it back at --out with some of its files gone.
  if was_out { hidden.sync_moves() }
  tree = hidden.folder.subfolder(name)
  access.make_writable(tree)
  for file in tree.list_names() {
    if earlier.is_input(tree, file, inputs) { continue }
    if was_out {
      remove_if_result(tree, file)
    } else if earlier.is_named_as_a_result(file.trim_prefix(removing_prefix)) {
      tree.remove(file, durable: false)
    }
  }

  _ = hidden.folder.remove_folder_if_empty(name, durable: false)
}

const removing_prefix = ".removing-"

// A program that was working in --out can still save under a result's name. So the file is judged
// again once it has another.
fn remove_if_result(tree: io.Folder, name: Str) {
  claim before io.Folder.remove(_, removed, _) {
    last earlier.begins_as_result(name: removed) returned true
  }

  result_name = name.trim_prefix(removing_prefix)
  new_name = "{removing_prefix}{result_name}"
  if name != new_name {
    if not earlier.is_like_a_result(tree, name) or tree.exists(new_name) { return }
    tree.rename(name, new_name, durable: false)
  }

  if earlier.begins_as_result(tree, new_name, result_name) { tree.remove(new_name, durable: false) }
}

// Gives `out` the files of the user's that reached the folder which it replaced. One whose name is
// taken stays where it is.
pub fn return_late_files(hidden: Hidden, run: Run, out: io.Folder) {
  replaced = hidden.folder.subfolder(run.name(:tree))
  for name in replaced.list_names() {
    if earlier.is_like_a_result(replaced, name) { continue }
    replaced.rename_new(name, name, into: out) catch _ {}
  }
}

// Tells the user about all that's still in the hidden folder.
pub fn report(hidden: Hidden) {
  unknown = "what may be yours, or couldn't be removed, is left in"
  names = hidden.names() catch _ { return io.print_error("{unknown} {hidden.folder.name}") }
  for name in names {
    path = hidden.folder.name_of(name)
    match parse(name) {
      some((run, :ready)) if names.has(run.name(:tree)) => {}
      some((_, :waiting | :kept)) => {
        io.print_error("what --out held before a run was stopped is left in {path}")
      }
      else => io.print_error("{unknown} {path}")
    }
  }
}
