// Who may use a folder. It's only replaced if that doesn't change for the worse.
import file_details
import io
import system { OpenFile }
import unix
import ./grid { Track }
import ./reports { Report }
import ./staging

// Replacing the folder might lose its group or an access list, or let in somebody new.
pub data WouldChange {}

// A folder's or a file's access lists as they're stored, by the names of their attributes.
type Lists = Map<Text, List<u8>>

// `lists` is none if they couldn't be read.
data Access { group: Int, mode: Int, lists: Lists? }

const posix_list = "system.posix_acl_access"

// This one only says what a new file inherits.
const default_list = "system.posix_acl_default"

const set_group_id = 0o2000
const others_may_enter = 0o011
const others_may_read = 0o044

// Fails unless `folder` is missing, or can be replaced by the one that `save_tree_with` is
// building.
pub fn check_replaceable(folder: Path) {
  opened = io.Folder.open_to_read(folder) catch io.Error { reason: :missing, .. } { return }
  given = access_of(opened.handle)
  replacements = staging.open_unfinished(folder)
  is_kept = if replacements.is_empty() {
    given.is_kept_unseen(group_beside(folder))
  } else {
    replacements.all(replacement => given.is_kept_by(access_of(replacement)))
  }

  if not is_kept { fail WouldChange {} }
}

// Gives each of `new_files` the permissions of the earlier result in `folder` that it will replace.
// The list is empty if they couldn't be found.
pub fn pass_on_permissions(folder: Path, new_files: [io.File]) {
  opened = io.Folder.open_to_read(folder) catch io.Error { reason: :missing, .. } { return }
  names = opened.list_names()
  if new_files.is_empty() and access_of(opened.handle).mode & others_may_enter != 0 {
    if not names.all(name => access_of(opened.open(name).handle).is_public()) {
      fail WouldChange {}
    }
  }

  for file in new_files {
    models: List<Str> = [file.name, Track.codons.file_name, Report.map.file_name]
    model = models.first_where(name => names.has(name)) else continue
    replaced = opened.open(model)
    is_copied = file_details.copy_permissions(replaced, file)

    // That copies only one kind of access list.
    if not (is_copied and access_of(replaced.handle).is_kept_by(access_of(file.handle))) {
      fail WouldChange {}
    }
  }
}

// Fails if a new folder in this one's place would have another group.
pub fn check_group(folder: Path) {
  some(metadata) = file_details.metadata(folder, true) else return
  if group_beside(folder) is some(group) and group != metadata.group { fail WouldChange {} }
}

fn access_of(opened: OpenFile) -> Access {
  metadata = file_details.metadata_of(opened)
  Access { group: metadata.group, mode: metadata.mode, lists: lists_of(opened) }
}

// Other kinds of disk have other kinds of list, such as system.nfs4_acl.
fn lists_of(opened: OpenFile) -> Lists? {
  attributes = match FileInfo.read_attributes(opened) {
    :ok(names) => names
    :failed(:unsupported) => []
    :failed(_) => return none
  }

  var lists = Map<Text, List<u8>>()
  for attribute in attributes {
    if not (attribute.starts_with("system.") and attribute.contains("acl")) { continue }
    name = attribute.utf8_lossy()
    :ok(list) = FileInfo.get_attribute(opened, name) else return none
    lists[name] = list
  }

  lists
}

// Returns the group that a new folder beside this one would get.
fn group_beside(folder: Path) -> Int? {
  :ok(parent) = FileInfo.open_parent(folder, :read) else return none
  :ok(metadata) = FileInfo.stat_of(parent) else return none
  if metadata.mode & set_group_id != 0 { metadata.group } else { Process.group() }
}

// Rights are three bits, to read, write and enter. The group's also limit those that a list gives.
fn Access.group_rights(self) -> Int { (@mode >> 3) & 7 }

fn Access.other_rights(self) -> Int { @mode & 7 }

fn Access.is_public(self) -> Bool {
  @mode & others_may_read == others_may_read and @lists is some(lists) and lists.is_empty()
}

fn Access.is_kept_by(self, new: Access) -> Bool {
  lists = @lists else return false
  new_lists = new.lists else return false
  new.group == @group
    and new.mode & ~@mode & 0o077 == 0
    and lists.all((name, list) => new_lists.get(name) == list)
    and new_lists.all((name, list) => {
      lists.has(name) or name == default_list or (name == posix_list and @can_gain(list))
    })
}

// Whether an inherited list gives those that it names no more than everybody had.
fn Access.can_gain(self, list: [u8]) -> Bool {
  // After a version, each entry has a tag, its rights and an ID. Tag 2 names a user, and 8 a group.
  list[4..].chunks(8).all(entry => {
    is_outsider = entry[0] == 2 or (entry[0] == 8 and entry.le32(4) != u32(@group))
    not is_outsider or Int(entry[2]) & @group_rights() & ~@other_rights() == 0
  })
}

// For a replacement that couldn't be found. It may inherit any list, so it's only safe if being in
// the group makes no difference.
fn Access.is_kept_unseen(self, new_group: Int?) -> Bool {
  new_group == @group
    and @lists is some(lists)
    and lists.is_empty()
    and @group_rights() == @other_rights()
}
