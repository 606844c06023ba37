// Tells an earlier run's results from the user's own files, which must never be removed with them.
import file_details
import io
import unix { Metadata }
import ./grid { Track }
import ./reports { Report }

// Something in the folder that has to stay, by its name there.
pub type InTheWay = not_a_result(Text) | input(Text)

pub fn InTheWay.message(self) -> Text {
  match self {
    :not_a_result(name) => "it holds {name}, which isn't an earlier run's result"
    :input(name) => "it holds {name}, which is an input"
  }
}

// Fails unless all that's in `folder` is an earlier run's, and none of it is among `inputs`.
pub fn check_only_results(folder: Path, inputs: [Metadata]) {
  opened = io.Folder.open_to_read(folder) catch io.Error { reason: :missing, .. } { return }
  names = opened.list_names()
  for name in names {
    if not is_like_a_result(opened, name) { fail InTheWay.not_a_result(name) }
    if is_input(opened, name, inputs) { fail InTheWay.input(name) }
  }

  // Anybody might have a codons.fasta. It's the map's header that shows whose these files are.
  if names.first() is some(name) and not names.has(Report.map.file_name) {
    fail InTheWay.not_a_result(name)
  }
}

pub fn is_named_as_a_result(name: Str) -> Bool {
  Track.all.any(track => track.file_name == name)
    or Report.all.any(report => report.file_name == name)
}

// Whether the entry has a result's name, and begins as that result does.
pub fn is_like_a_result(folder: io.Folder, name: Str) -> Bool {
  begins_as_result(folder, name, name)
}

// Whether the entry `name` is a plain file that begins as the result called `result_name` does.
pub fn begins_as_result(folder: io.Folder, name: Str, result_name: Str) -> Bool {
  some(stat) = folder.stat(name) else return false
  if stat.kind is not :file { return false }
  if Track.all.any(track => track.file_name == result_name) {
    return stat.size == 0 or begins_with(folder.open(name), ">")
  }

  Report.all.any(
    report => report.file_name == result_name and begins_with(folder.open(name), report.header)
  )
}

// Notes which files these paths lead to, so that they're still known if they're moved.
pub fn identify(paths: [Path]) -> List<Metadata> {
  paths.filter_map(path => file_details.metadata(path, true))
}

pub fn is_input(folder: io.Folder, name: Str, inputs: [Metadata]) -> Bool {
  some(file) = file_details.metadata_in(folder, name) else return false
  inputs.any(input => input.is_same_file(file))
}

fn begins_with(file: io.File, start: [u8]) -> Bool { file.read_exact(0, start.size) == start }
