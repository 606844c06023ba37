import ./fasta_reader { Invalid }
import ./source

fn build_from(text: Str, part: Int) -> Catalog {
  build(source.in_memory("file", text.bytes), Sizes { window: 7, part }, 0)
}

fn numbers_of(text: Str, part: Int, names: [Text], guess: Size? = none) -> List<Size?> {
  file = source.in_memory("file", text.bytes)
  built = build_from(text, part)
  var reader = Reader.new(file, 7, 0)
  names.map(name => built.find(name, guess, edit reader))
}

test "a name is found whatever the guess, and wherever the parts end" {
  guess: Size? = each(none, 0, 1, 3)
  for part in 1..30 {
    expect numbers_of(" >ab x>\nA\n> a\n\n>b\nAC", part, ["a", "b", "ab", "x", "A"], guess)
      == [1, 2, 0, none, none]
  }
}

test "an empty file has no names" { expect numbers_of(each("", " \n"), 5, ["a"], 0) == [none] }

test "names that share a hash are told apart" {
  expect hash_of("g64515", 0) == hash_of("g144113", 0)
  expect numbers_of(">g64515\n>g144113\n", 100, ["g144113", "g64515"]) == [1, 0]
  expect numbers_of(">g64515\n", 100, ["g144113"]) == [none]
}

test "the table grows if the file's records get shorter" {
  names = List.filled_by(200, n => "g{n}")
  text = ">first\n{"A".repeat(2000)}\n" + names.map(name => ">{name}\n").join("")
  expect numbers_of(text, 100, names) == List.filled_by<Size?>(200, n => n + 1)
}

test "the first mistake is reported with its line" {
  for part in 1..20 {
    expect build_from(">a\nATG\n> \n>a\n", part) fails Invalid { line: 3, problem: :no_name, .. }
    expect build_from(">a x\nATG\n>b\n>a y\n>", part) fails Invalid {
      line: 4,
      problem: :repeated_name,
      ..,
    }
  }
}

test "a > in a sequence takes its turn among the mistakes" {
  (text, line, problem) = each(
    (">a\nA\nT>b\n>a\n >c", 3, fasta_reader.Problem.stray_marker),
    (">a\nATG\n>b\nA\n >\n>\n", 5, :stray_marker),
    (">\nA>b\n", 1, :no_name),
    (">a\n>a\nA>b\n", 2, :repeated_name),
  )

  expect build_from(text, each(1..20)) fails Invalid { file: "file", line, problem }
}

test "the first record of another width is noted" {
  for part in 1..20 {
    built = build_from(">a\nM-\n>b\nM\nK\n>c\nM\n>d\nMKK", part)
    expect (built.count(), built.width, built.uneven) == (4, 2, Uneven { name: "c", width: 1 })
  }
}
