test "a protein has no flanks until it's given some" {
  var cuts = Cuts.new(3)
  cuts.set(0, Cut {})
  expect cuts.sizes.count() == 0 and cuts.get(2) == Cut {}

  long = Cut { before: 1 << 40, after: 2 }
  cuts.set(2, long)
  expect [0, 1, 2].map(number => cuts.get(number)) == [Cut {}, Cut {}, long]
}

test "the summary has singulars, and no commas in its numbers" {
  var cuts = Cuts.new(1001)
  expect cuts.summary() == "flanks cut from 0 genes: 0 bases before, 0 after"
  cuts.set(1000, Cut { before: 1, after: 1 })
  expect cuts.summary() == "flanks cut from 1 gene: 1 base before, 1 after"
  for number in 0..1000 {
    cuts.set(number, if number % 2 == 0 { Cut { before: 2 } } else { Cut { after: 4 } })
  }

  expect cuts.summary() == "flanks cut from 1001 genes: 1001 bases before, 2001 after"
}
