// The entries that a run has in the hidden folder. Only this module makes or moves them, so it can
// tell from them how far a stopped run had come.
import io
import system
import ./destination { Unusable }
import ./hidden_folder { Hidden }

// The versions of this program whose runs may have left something, from the oldest.
// - If it `marks_ready`, a tree with no `ready` entry has never been --out.
// - If it `settles_moves`, it saves nothing while another run is between its two moves.
table Version | prefix: Str      | marks_ready: Bool | settles_moves: Bool {
  legacy      | ".partial-tree-" | false             | false
  current     | "run-"           | true              | true
}

pub type Run { version: Version, number: Int }

// - `tree` is the folder that the run builds, and then the one that it has replaced.
// - `ready` is an empty file that's made before the two change places. From then on, the `tree` may
//   hold files of the user's.
// - `old` is --out while it's being replaced on a disk that can't swap. Until the `tree` has gone,
//   nothing has taken its place.
// - `waiting` was `old` until somebody made another --out. It never goes back, but it passes on its
//   permissions to the next results.
// - `kept` was `waiting` until a run without --replace saved those.
pub table Role | suffix: Str {
  tree         | ""
  ready        | "-ready"
  old          | "-old"
  waiting      | "-waiting"
  kept         | "-kept"
}

// Results may have been saved and removed since these were moved away. This has the hidden
// folder's path.
pub data Undecidable { path: Text }

pub fn Undecidable.message(self) -> Text {
  "a stopped run left results in {@path}, and it can't be told whether they were replaced, "
    + "so move or remove that folder"
}

pub fn Run.name(self, role: Role) -> Text { "{@version.prefix}{@number}{role.suffix}" }

// This is none if no run would use the name.
pub fn parse(name: Str) -> (Run, Role)? {
  for version in Version.all {
    rest = name.strip_prefix(version.prefix) else continue
    run = Run { version, number: try rest.cut('-').0.to_int() }
    return (run, try Role.all.first_where(role => run.name(role) == name))
  }

  none
}

// Lists the runs that have left something in this role, from the earliest.
pub fn with_entry(hidden: Hidden, wanted: Role) -> List<Run> {
  hidden.names()
    .filter_map(name => if parse(name) is some((run, role)) and role == wanted {
      run
    } else {
      none
    })
    .sorted_by(run => (Int(run.version), run.number))
}

// Returns a run whose names are all free.
pub fn next(hidden: Hidden) -> Run {
  numbers = hidden.names().filter_map(name => parse(name).map(found => found.0.number))
  latest = numbers.max() else 0
  Run { version: :current, number: latest.checked_add(1) else fail hidden.blocked() }
}

pub fn Run.make_tree(self, hidden: Hidden, mode: Int) -> io.Folder {
  hidden.folder.make_folders(@name(:tree), mode: mode, durable: false)
  hidden.folder.subfolder(@name(:tree))
}

// Makes the tree --out. The system refuses this if there's anything there but an empty folder.
pub fn Run.move_in(self, hidden: Hidden) {
  place = hidden.place
  match Fs.rename(hidden.folder.handle.below(@name(:tree)), place.parent.entry(place.out_name)) {
    :done => {}
    :failed(:exists | :not_empty | :not_folder) => fail Unusable.taken
    :failed(reason) => fail io.error(place.out, reason)
  }
}

// Makes the tree and --out change places.
pub fn Run.exchange(self, hidden: Hidden) {
  place = hidden.place
  _ = hidden.folder.create_new(@name(:ready), none)
  hidden.sync_moves()
  match FileControl.swap_in(hidden.folder.handle, @name(:tree), place.parent, place.out_name) {
    :done => return
    :failed(reason) => fail io.error(place.out, reason)
    :unsupported => {}
  }

  // Such a disk takes two moves, and --out is missing between them.
  old = @name(:old)
  if Fs.rename(place.parent.entry(place.out_name), hidden.folder.handle.below(old))
      is :failed(reason) {
    fail io.error(place.out, reason)
  }

  @move_in(hidden)
  hidden.sync_moves()

  // The results are saved by now, and the old ones are removed under either name.
  hidden.folder.rename(old, @name(:tree), durable: false) catch _ {}
}

// Whether `exchange` moved --out away, and stopped before the tree took its place.
pub fn Run.is_between_moves(self, hidden: Hidden) -> Bool {
  hidden.folder.exists(@name(:old)) and hidden.folder.exists(@name(:tree))
}

// Whether this entry could hold files of the user's, because `exchange` had begun.
pub fn Run.may_have_been_out(self, hidden: Hidden, role: Role) -> Bool {
  role is not :tree or not @version.marks_ready or hidden.folder.exists(@name(:ready))
}

// Settles the results that a run had moved away and didn't get to replace. This comes before any
// others are saved, so those that it puts back are the latest.
pub fn recover(hidden: Hidden) {
  place = hidden.place
  for run in with_entry(hidden, :old) {
    if not run.is_between_moves(hidden) { continue }
    old = run.name(:old)
    if place.out_metadata() is not none {
      hidden.folder.rename(old, run.name(:waiting), durable: false)
    } else if not run.version.settles_moves {
      fail Undecidable { path: hidden.folder.name }
    } else if Fs.rename(hidden.folder.handle.below(old), place.parent.entry(place.out_name))
        is :failed(reason) {
      fail io.error(place.out, reason)
    }

    hidden.sync_moves()
  }
}

// Opens the latest results that are waiting to be replaced.
pub fn open_waiting(hidden: Hidden) -> io.Folder? {
  run = try with_entry(hidden, :waiting).last()
  hidden.folder.subfolder(run.name(:waiting))
}

// Call this once new results are saved, so that no later ones get the permissions of these.
pub fn end_waiting(hidden: Hidden) {
  for run in with_entry(hidden, :waiting) {
    hidden.folder.rename(run.name(:waiting), run.name(:kept), durable: false)
  }
}
