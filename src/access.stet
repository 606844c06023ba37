// Who may use a folder. It's only replaced if that doesn't change for the worse.
import file_details
import io
import system { OpenFile }
import unix
import ./grid { Track }
import ./reports { Report }

// What replacing a folder or a file might change. A new list could let in somebody new.
pub type WouldChange = mode | group_or_list

// This is the way around any folder that can't be replaced.
pub const advice = "name a new folder inside it"

pub fn WouldChange.message(self) -> Text {
  match self {
    :mode => "replacing it would change a mode, so {advice}"
    :group_or_list => "replacing it could change its group or access list, so {advice}"
  }
}

// A folder's or a file's access lists as they're stored, by the names of their attributes.
type Lists = Map<Text, List<u8>>

// `lists` is none if they couldn't be read.
data Access { group: Int, mode: Int, lists: Lists? }

const posix_list = "system.posix_acl_access"

// This one only says what a new file inherits.
const default_list = "system.posix_acl_default"

// Makes `replacement` as open as `folder` is and no more, or else fails.
pub fn match_folder_access(folder: io.Folder, replacement: io.Folder) {
  set_mode_and_check_access(access_of(folder.handle), replacement.handle)
}

// Gives `replacement` the mode of `given`, and fails unless it then has its group and lists too.
fn set_mode_and_check_access(given: Access, replacement: OpenFile) {
  claim if succeeds { Access.is_kept_by(given) returned true }

  // Even setting the same mode can clear the set-group-ID bit. Whether it worked is seen below.
  if file_details.metadata_of(replacement).mode != given.mode {
    file_details.set_metadata(replacement, mode: given.mode) catch io.Error {
      reason: :denied | :unsupported,
      ..,
    } {}
  }

  new = access_of(replacement)
  if given.is_kept_by(new) { return }
  fail if new.group == given.group and new.mode != given.mode {
    WouldChange.mode
  } else {
    :group_or_list
  }
}

// Lets this user change what's in a folder of theirs, whatever mode it has been given.
pub fn make_writable(folder: io.Folder) {
  mode = file_details.metadata_of(folder).mode
  if mode & 0o700 != 0o700 { file_details.set_metadata(folder, mode: mode | 0o700) }
}

// Gives each of `new_files` the mode, group and lists of the earlier result in `folder` that it
// will replace, or else fails.
pub fn match_file_access(folder: io.Folder, new_files: [io.File]) {
  names = folder.list_names()
  for file in new_files {
    models: List<Str> = [file.name, Track.codons.file_name, Report.map.file_name]
    model = models.first_where(name => names.has(name)) else continue
    replaced = folder.open(model)
    if not file_details.copy_permissions(replaced, file) { fail WouldChange.group_or_list }

    // That copies only nine bits of the mode, and one kind of access list.
    set_mode_and_check_access(access_of(replaced.handle), file.handle)
  }
}

fn access_of(opened: OpenFile) -> Access {
  metadata = file_details.metadata_of(opened)
  Access { group: metadata.group, mode: metadata.mode, lists: lists_of(opened) }
}

// Other kinds of disk have other kinds of list, such as system.nfs4_acl.
fn lists_of(opened: OpenFile) -> Lists? {
  attributes = match FileInfo.read_attributes(opened) {
    :ok(names) => names
    :failed(:unsupported) => []
    :failed(_) => return none
  }

  var lists = Map<Text, List<u8>>()
  for attribute in attributes {
    if not (attribute.starts_with("system.") and attribute.contains("acl")) { continue }
    name = attribute.utf8_lossy()
    :ok(list) = FileInfo.get_attribute(opened, name) else return none
    lists[name] = list
  }

  lists
}

// Rights are three bits, to read, write and enter. The group's also limit those that a list gives.
fn Access.group_rights(self) -> Int { (@mode >> 3) & 7 }

fn Access.other_rights(self) -> Int { @mode & 7 }

fn Access.is_kept_by(self, new: Access) -> Bool {
  claim if result { new.mode == @mode and new.group == @group }

  lists = @lists else return false
  new_lists = new.lists else return false
  new.group == @group
    and new.mode == @mode
    and lists.all((name, list) => new_lists.get(name) == list)
    and new_lists.all((name, list) => {
      lists.has(name) or name == default_list or (name == posix_list and @can_gain(list))
    })
}

// Whether an inherited list gives those that it names no more than everybody had.
fn Access.can_gain(self, list: [u8]) -> Bool {
  // After a version, each entry has a tag, its rights and an ID. Tag 2 names a user, and 8 a group.
  list[4..].chunks(8).all(entry => {
    is_outsider = entry[0] == 2 or (entry[0] == 8 and entry.le32(4) != u32(@group))
    not is_outsider or Int(entry[2]) & @group_rights() & ~@other_rights() == 0
  })
}
