// The folder beside --out in which a run builds its results. One run has it at a time.
import file_details
import file_trees
import fnv
import io
import system { OpenFile }
import unix

// A hidden folder that was already there can't be used. This has its path.
pub data Blocked { path: Text }

pub fn Blocked.message(self) -> Text { "{@path} is in the way, so move or remove it" }

// Where --out and its hidden folder are. `parent` is good for those two names alone.
pub type Place {
  pub readonly out: Path,
  pub readonly parent: OpenFile,
  pub readonly out_name: List<u8>,
  hidden_name: List<u8>,
}

const max_name_bytes = 255
const lock_name = ".partial-tree-lock"
const set_group_id = 0o2000

pub fn Place.new(out: Path) -> Place {
  name = out.name() else fail io.error(out, :invalid)
  if file_trees.is_unfinished(name.bytes) { fail io.error(out, :invalid) }
  parent = match FileInfo.open_parent(out, :manage) {
    :ok(opened) => opened
    :failed(reason) => fail io.error(out, reason)
  }

  Place { out, parent, out_name: name.bytes, hidden_name: hidden_name_for(name.bytes) }
}

// This is the name that std/file_trees would use, and the program's limits allow no other.
fn hidden_name_for(out_name: [u8]) -> List<u8> {
  whole = concat([".partial-tree-of-", out_name])
  if whole.size <= max_name_bytes { return whole }
  start = ".partial-tree-{fnv.hash_64(out_name)}"
  concat(["{start}-{fnv.hash_64(start) >> 32}"])
}

pub fn Place.out_metadata(self) -> unix.Metadata? { @metadata(@out_name) }

pub fn Place.has_hidden_folder(self) -> Bool { @metadata(@hidden_name) is not none }

fn Place.metadata(self, name: [u8]) -> unix.Metadata? {
  match FileInfo.stat(@parent.entry(name), false) {
    :ok(found) => found
    :failed(:missing) => none
    :failed(reason) => fail io.error(@out, reason)
  }
}

fn Place.hidden_path(self) -> Text {
  name = @hidden_name.utf8_lossy()
  match @out.display().trim_end_chars("/").cut_last('/') {
    (above, some(_)) => "{above}/{name}"
    (_, none) => name
  }
}

// This only works if it's empty, so it can't be taken from another run.
fn Place.remove_hidden_folder(self) { _ = FileControl.remove_folder_in(@parent, @hidden_name) }

// A hidden folder that this run has locked. Its `folder` is named by its path.
pub type Hidden {
  pub readonly place: read Place,
  pub readonly folder: io.Folder,
  pub readonly is_new: Bool,
  had_lock_file: Bool,
  lock: io.File,
}

// Makes the hidden folder if it's missing. Fails with :busy if another run has it.
pub fn open(place: Place) -> Hidden {
  is_new = match Fs.mkdir(place.parent.entry(place.hidden_name), :private) {
    :done => true
    :failed(:exists) => false
    :failed(reason) => fail io.error(place.out, reason)
  }

  open_and_lock(place, is_new) catch e {
    // If it has gone, another run has just finished with it.
    if e.reason is :busy | :missing { fail io.error(place.out, :busy) }
    if not is_new { fail Blocked { path: place.hidden_path() } }
    place.remove_hidden_folder()
    fail e
  }
}

fn open_and_lock(place: Place, is_new: Bool) -> Hidden {
  folder = match Disk.open(place.parent.entry(place.hidden_name), :manage, :default) {
    :ok(handle) => file_details.folder_of(io.File.of(handle, place.hidden_path()))
    :failed(reason) => fail io.error(place.out, reason)
  }

  if not (is_new or is_mine(folder)) { fail folder.error("", :denied) }
  had_lock_file = folder.exists(lock_name)
  lock = folder.open_to_write(lock_name, mode: 0o600, durable: false)

  // A legacy run (see runs.stet) locks this byte too.
  if Disk.lock(lock.handle, 1 << 62, 1, :exclusive) is :failed(reason) {
    // On a disk that has no locks, the folder belongs to the run that made it.
    if not (reason is :unsupported | :invalid and is_new) {
      if reason is not :busy and not had_lock_file { folder.remove(lock_name, durable: false) }
      fail lock.error(reason)
    }
  }

  // The run that had the lock removes its file before it lets go.
  named = file_details.metadata_in(folder, lock_name) else fail lock.error(:busy)
  if not named.is_same_file(file_details.metadata_of(lock)) { fail lock.error(:busy) }
  Hidden { place, folder, is_new, had_lock_file, lock }
}

// Some disks give this user's files another owner, which only a new file can show.
fn is_mine(folder: io.Folder) -> Bool {
  owner = file_details.metadata_of(folder).user
  if owner == Process.user() { return true }
  name = "owner-{Random.below(1 << 62)}"
  mine = file_details.metadata_of(folder.create_new(name, none)).user
  folder.remove(name, durable: false)
  owner == mine
}

// Lists all that's in it but the lock.
pub fn Hidden.names(self) -> List<Text> { @folder.list_names().filter(name => name != lock_name) }

// Gives a folder that was already there the mode and group of a new one, since it may have been
// copied or opened to others.
pub fn Hidden.reset_permissions(self) {
  now = file_details.metadata_of(@folder)
  above = file_details.metadata_of(@place.parent)
  mode = 0o700 | (above.mode & set_group_id)
  group = if mode & set_group_id != 0 { above.group } else { now.group }
  if now.mode == mode and now.group == group { return }
  file_details.set_metadata(@folder, mode: mode, group: group) catch _ { fail @blocked() }
}

pub fn Hidden.blocked(self) -> Blocked { Blocked { path: @folder.name } }

// Makes what has been moved to or from --out durable.
pub fn Hidden.sync_moves(self) {
  io.sync_parent(@place.out)
  @folder.sync()
}

// Lets go of it, and leaves it as it was found.
pub fn Hidden.abandon(take self) {
  if not @had_lock_file {
    @folder.remove(lock_name, durable: false) catch _ {}
  }
}

// Lets go of it, and removes it if it's empty.
pub fn Hidden.close(take self) {
  Hidden { place, folder, lock, .. } = take self
  folder.remove(lock_name, durable: false) catch _ {}

  // NFS keeps a name for a file that's still open.
  _ = take lock
  place.remove_hidden_folder()
}
