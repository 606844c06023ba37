import file_details
import system { FakeDisk }

// These are spelled out, since what older versions wrote has to be known too.
const results = [
  ("codons.fasta", ">a\nATG\n"),
  ("position1.fasta", ">a\nA\n"),
  ("position2.fasta", ">a\nT\n"),
  ("position3.fasta", ">a\nG\n"),
  ("columns.tsv", "codon\toriginal_codon\toriginal_start\toriginal_end\tgenes\n1\t1\t1\t3\t1\n"),
  ("set-aside.tsv", "name\treason\n"),
  ("flanks.tsv", "name\tstart\tend\tbefore\tafter\na\t1\t3\t\t\n"),
]

fn disk_with_results() -> FakeDisk {
  var disk = FakeDisk.new()
  for (name, contents) in results { disk.files["out/{name}"] = contents.bytes }
  disk.files["genes"] = ">a\nATG\n".bytes
  disk
}

with Fs, Disk, FileInfo, FileControl = disk_with_results()

fn in_the_way(folder: Path = "out", inputs: [Path] = ["genes", "gone"]) -> InTheWay? {
  check_only_results(folder, identify(inputs)) catch InTheWay(found) { return found }
  none
}

test "nothing is in the way in a new folder, an empty one or one of results" {
  io.make_folders("empty")
  expect in_the_way(each("new", "empty", "out")) is none
}

test "an alignment is empty if no gene was threaded" {
  io.save("out/codons.fasta", "")
  expect in_the_way() is none
}

test "any result but the map may be missing" {
  (name, _) = each(results)
  io.remove("out/{name}")
  expect in_the_way() == if name == "columns.tsv" { :not_a_result("codons.fasta") } else { none }
}

test "a file with another name isn't a result, whatever it holds" {
  name = each("notes.txt", ".hidden", "Codons.fasta", "codons.fasta.bak", "position4.fasta")
  (_, contents) = each(results)
  io.save("out/{name}", contents)
  expect in_the_way() == :not_a_result(name)
}

test "a file that only has a result's name isn't a result" {
  (name, _) = each(results)
  io.save("out/{name}", each("mine", "name\treason\tmy notes\n", "name\treason"))
  expect in_the_way() == :not_a_result(name)
}

test "a folder, a link or a pipe isn't a result" {
  (name, _) = each(results)
  io.rename("out/{name}", "moved")
  match each("folder", "link", "pipe") {
    "folder" => io.make_folders("out/{name}")
    "link" => file_details.make_symlink("../moved", "out/{name}")
    else => file_details.make_pipe("out/{name}", 0o600)
  }

  expect in_the_way() == :not_a_result(name)
}

test "a result that's an input is in the way, however it's named" {
  file_details.make_symlink("out/codons.fasta", "link")
  input: Path = each("out/codons.fasta", "out/../out/codons.fasta", "link")
  expect in_the_way("out", ["genes", input]) == :input("codons.fasta")
}
