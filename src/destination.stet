// Decides whether --out may be replaced, and by which folder.
import file_details
import io
import system
import unix
import ./access
import ./earlier
import ./hidden_folder { Place }

// Where the results go. With `may_replace`, the folder may hold earlier ones that aren't `inputs`.
pub data Destination { folder: Path, may_replace: Bool, inputs: List<unix.Metadata> }

// Why --out can't be used. It's `nameless` if it's a path such as "." or "..".
pub type Unusable = nameless | taken | another_users

pub fn Unusable.message(self) -> Text {
  match self {
    :nameless => "it can't be replaced, so {access.advice}"
    :taken => "it exists, and isn't an empty folder"
    :another_users => "it belongs to another user"
  }
}

// What's at --out.
pub type Target = missing | empty | results

pub fn Destination.place(self) -> Place {
  if @folder.name() is none and io.exists(@folder) { fail Unusable.nameless }
  Place.new(@folder)
}

// Fails unless what's at --out may be replaced. It changes nothing.
pub fn Destination.check_contents(self, place: Place) -> Target {
  claim if succeeds and result is :results {
    @may_replace and earlier.check_only_results(@folder, @inputs) returned _
  }

  some(found) = place.out_metadata() else return :missing
  if found.kind is not :folder { fail Unusable.taken }
  if io.list_names(@folder).is_empty() { return :empty }
  if not @may_replace { fail Unusable.taken }
  earlier.check_only_results(@folder, @inputs)
  :results
}

// If --out exists, gives `tree` its mode. Fails unless the two then have the same disk, owner and
// access, so that the one can take the other's place.
pub fn Destination.match_replacement(self, tree: io.Folder) {
  given = io.Folder.open_to_read(@folder) catch io.Error { reason: :missing, .. } { return }
  if not is_on_one_mount(given, tree) { fail io.error(@folder, :cross_device) }
  if file_details.metadata_of(given).user != file_details.metadata_of(tree).user {
    fail Unusable.another_users
  }

  access.match_folder_access(given, tree)
}

fn is_on_one_mount(first: io.Folder, second: io.Folder) -> Bool {
  match (FileInfo.id_of(first.handle), FileInfo.id_of(second.handle)) {
    (:ok(one), :ok(other)) => one.mount == other.mount
    else => file_details.metadata_of(first).device == file_details.metadata_of(second).device
  }
}
