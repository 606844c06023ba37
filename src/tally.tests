import ./samples { sequence_of }

fn tally_of(proteins: [Text], repeats: Int = 1) -> Tally {
  var tally = Tally.new(proteins[0].size)
  for protein in proteins {
    letters = sequence_of(protein)
    for _ in 0..repeats { tally.add(letters) }
  }

  tally
}

test "columns are counted across blocks" {
  middle = "-".repeat(62)
  proteins = ["M-{middle}KF", "MD{middle}K.", "--{middle}kF"]
  expect tally_of(proteins).into_counts() == [2, 1].list() + List.filled(62, 0) + [3, 2].list()
}

test "counts go past what a byte holds, in one tally or in two" {
  for first in [0, 1, 254, 255, 256, 600] {
    for second in [0, 1, 255, 256] {
      var tally = tally_of(["MK-"], first)
      tally.merge(tally_of(["M-F"], second))
      tally.add(sequence_of("M--"))
      expect tally.into_counts() == [first + second + 1, first, second]
    }
  }
}
