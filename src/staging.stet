// Opens the files of a folder that `file_trees.save_tree_with` is building, so that several cores
// can write them at once. Locking, syncing, renaming and cleaning up are still left to that call.
import cores
import file_trees { TreeWriter }
import io
import system { OpenFile }
import tasks
import unix

// The unfinished folder isn't where it's documented to be, as when its name would be too long.
pub data NotFound {}

// Adds a file to the tree that will become `folder`, and opens it with `size` bytes to overwrite.
pub fn add_file(edit tree: TreeWriter, folder: Path, name: Str, size: Size) -> io.File {
  // Only the file that was just added can have these bytes, whatever an earlier run has left.
  mark = Random.bytes(16)
  tree.add_file(name, fill: add => add(mark))
  handle = find_marked(folder, name, mark) else fail NotFound {}
  file = io.File.of(handle, name)
  file.resize(size)

  // This only makes the writes quicker. They'll fail themselves if there's no room.
  if size > 0 { _ = Disk.reserve(file.handle, 0, size) }
  file
}

fn find_marked(folder: Path, name: Str, mark: [u8]) -> OpenFile? {
  for unfinished in open_unfinished(folder) {
    :ok(handle) = Disk.open(unfinished.below(name), :write, :default) else continue
    if (handle.read_exact(0, mark.size) catch _ { none }) == mark { return handle }
  }

  none
}

// Opens the tree that will become `folder`, and any that an earlier run has left beside it. The
// list is empty if they can't be found.
pub fn open_unfinished(folder: Path) -> List<OpenFile> {
  name = folder.name() else return []
  private_name = concat([".partial-tree-of-", name.bytes])
  :ok(parent) = FileInfo.open_parent(folder, :manage) else return []
  :ok(private) = Disk.open(parent.entry(private_name), :manage, :default) else return []
  :ok(entries) = FileInfo.read_folder(private) else return []
  var trees = List<OpenFile>()
  for entry in entries {
    if entry.kind is :file { continue }
    :ok(tree) = Disk.open(private.below(entry.name), :manage, :default) else return []
    trees.push(tree)
  }

  trees
}

// Opens the files of the tree that will become `folder`, which has to have some by now. The list is
// empty if that tree can't be found, or can't be told from one that an earlier run has left.
pub fn open_files(folder: Path) -> List<io.File> {
  [tree] = open_unfinished(folder) else return []
  :ok(entries) = FileInfo.read_folder(tree) else return []
  var files = List<io.File>()
  for entry in entries {
    :ok(handle) = Disk.open(tree.below(entry.name), :write, :default) else return []
    files.push(io.File.of(handle, entry.text()))
  }

  files
}

locked port Jobs = JobCounts { start_next, finish_one, are_finished }

type JobCounts { total: Size, started: Size = 0, finished: Size = 0 }

fn JobCounts.start_next(edit self) -> Size? {
  if @started == @total { return none }
  @started += 1
  @started - 1
}

fn JobCounts.finish_one(edit self) { @finished += 1 }

fn JobCounts.are_finished(self) -> Bool { @finished == @total }

// The most that `cores.each` can start.
const max_threads = 256

// Runs the jobs that write `files` on all cores, and returns when what they wrote is on the disk.
// Each file has a thread that keeps syncing it, so that the disk works while the cores do.
pub fn fill<E: Copy>(files: [io.File], job_count: Size, run: concurrent fn(Size) fails E) {
  require files.size < max_threads

  worker_count = min(min(cores.count(), job_count), max_threads - files.size)
  with Jobs = JobCounts { total: job_count } {
    cores.each(worker_count + files.size, thread => {
      if thread >= worker_count { return keep_syncing(files[thread - worker_count]) }
      while Jobs.start_next() is some(job) {
        run(job)
        Jobs.finish_one()
        if tasks.is_canceled() { fail files[0].error(:canceled) }
      }
    })
  }
}

fn keep_syncing(file: io.File) {
  loop {
    is_last = Jobs.are_finished()
    file.sync()
    if is_last { return }
    if not Jobs.are_finished() and tasks.sleep(2ms) is not :woke { fail file.error(:canceled) }
  }
}
