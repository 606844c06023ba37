// An input file, which can be read in any order, more than once and from several cores.
import io
import system

pub type Source { pub readonly name: Text, pub readonly size: Size, place: Place }

// A file on disk has the `Stat` that it was opened with.
type Place = disk(io.File, io.Stat, Path) | memory(List<u8>)

pub data Unreadable { cause: io.Error }

// Only a regular file of at least `min_size` bytes is left on disk. A pipe can't be read twice, and
// some small files, such as those in /sys, don't have the size that they report.
pub fn open(path: Path, name: Str, min_size: Size) -> Source {
  open_or_read(path, name, min_size) catch cause { fail Unreadable { cause } }
}

fn open_or_read(path: Path, name: Str, min_size: Size) -> Source {
  if io.stat(path) is some(found) and found.kind is :file and found.size >= min_size {
    file = io.open(path)
    stat = file.stat()
    return Source { name, size: stat.size, place: :disk(file, stat, path) }
  }

  in_memory(name, io.read(path))
}

pub fn in_memory(name: Str, take bytes: List<u8>) -> Source {
  Source { name, size: bytes.size, place: :memory(bytes) }
}

// Returns a second handle on a file that's on disk, unless its path now leads to something else.
// Cores that make many small reads through one handle slow each other down.
pub fn Source.reopen(self) -> Source? {
  :disk(_, opened, path) = @place else return none
  {
    file = io.open(path)
    if file.stat() != opened { return none }
    Source { name: @name, size: @size, place: :disk(file, opened, path) }
  } catch _ {
    none
  }
}

// Fills all of `into`.
pub fn Source.read(self, at: Size, edit into: [u8]) {
  require at + into.size <= @size

  match @place {
    :memory(bytes) => into.copy_from(bytes[at..at + into.size])
    :disk(file, _, _) => {
      count = file.handle.read(at, edit into) catch reason { fail @failure(reason) }
      if count < into.size { fail @failure(:changed) }
    }
  }
}

pub fn Source.failure(self, reason: system.FsError) -> Unreadable {
  Unreadable { cause: io.Error { path: @name, reason } }
}

// Fails if two reads might have seen different contents, judging by the file's size and time.
pub fn Source.check_unchanged(self) {
  :disk(file, opened, _) = @place else return
  now = file.stat() catch cause { fail Unreadable { cause } }
  if now != opened { fail @failure(:changed) }
}

// Reads a file that has changed into memory, where it can't change again. Returns whether it did.
pub fn Source.load_if_changed(edit self) -> Bool {
  :disk(file, opened, _) = @place else return false
  now = file.stat() catch cause { fail Unreadable { cause } }
  now != opened and @load()
}

// Reads a file into memory, and returns false if it was there already.
pub fn Source.load(edit self) -> Bool {
  :disk(file, _, _) = @place else return false
  bytes = file.read_all() catch cause { fail Unreadable { cause } }
  self = in_memory(@name, bytes)
  true
}
