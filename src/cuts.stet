// Keeps the size of each threaded gene's flanks, by the number of its protein.
import ./flanks { Cut }
import ./numbers { Numbers }

// `sizes` has two numbers for each protein, but takes no memory until some gene has a flank.
pub type Cuts { pub readonly count: Size, sizes: Numbers }

pub fn Cuts.new(count: Size) -> Cuts { Cuts { count, sizes: Numbers.zeros(0) } }

pub spec fn Cuts.at(self, number: Int) -> Cut {
  Cut {
    before: Size.of(@sizes.at(2 * number)) else 0,
    after: Size.of(@sizes.at(2 * number + 1)) else 0,
  }
}

pub inline fn Cuts.get(self, number: Size) -> Cut {
  claim result == @at(number)

  if @sizes.count() == 0 { return Cut {} }
  Cut { before: @sizes.get(2 * number), after: @sizes.get(2 * number + 1) }
}

pub inline fn Cuts.set(edit self, number: Size, cut: Cut) {
  claim every other: Int {
    @at(other) == if other == number { cut } else { (old self).at(other) }
  }

  if @sizes.count() == 0 {
    if cut.is_empty() { return }
    @sizes = Numbers.zeros(2 * @count)
  }

  @sizes.set(2 * number, cut.before)
  @sizes.set(2 * number + 1, cut.after)
}

// Counts the genes that have a flank, and totals their flanks.
pub fn Cuts.summary(self) -> Text {
  var genes = 0, before = 0, after = 0
  for number in 0..@count {
    cut = @get(number)
    genes += Int(not cut.is_empty())
    before += cut.before
    after += cut.after
  }

  "flanks cut from {counted(genes, "gene")}: {counted(before, "base")} before, {after} after"
}

// Unlike `with_noun`, this writes no commas.
fn counted(count: Int, noun: Str) -> Text {
  if count == 1 { "1 {noun}" } else { "{count} {noun}s" }
}
