// Notes which of a file's bytes have been written, to show that they all were, and only once.

type Span { start: Size, end: Size } where start <= end

// Each core writes its pieces in order, so most of them only lengthen a span.
pub type Coverage { spans: List<Span> = [] }

pub fn Coverage.new() -> Coverage {
  claim every at: Int { result.times_written(at) == 0 }

  Coverage {}
}

pub fn Coverage.add(edit self, start: Size, size: Size) {
  claim every at: Int {
    @times_written(at) == (old self).times_written(at) + Int(start <= at < start + size)
  }

  if @spans.find_last_where(span => span.end == start) is some(index) {
    @spans[index] = Span { start: @spans[index].start, end: start + size }
  } else {
    @spans.push(Span { start, end: start + size })
  }
}

// Returns whether each byte of a file of this size was written once, and no other was.
pub fn Coverage.is_exactly(self, size: Size) -> Bool {
  claim if result {
    every at: Int { @times_written(at) == Int(0 <= at < size) }
  }

  spans = @spans.filter(span => span.start < span.end).sorted_by(span => span.start)
  var end: Size = 0
  for index, span in spans {
    invariant every at: Int { times_in(spans[..index], at) == Int(0 <= at < end) }

    if span.start != end { return false }
    end = span.end
  }

  end == size
}

spec fn Coverage.times_written(self, at: Int) -> Int { times_in(@spans, at) }

spec fn times_in(spans: [Span], at: Int) -> Int { spans.count(span => span.start <= at < span.end) }
