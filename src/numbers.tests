table Sample | number: Size {
  zero       | 0
  small      | 7
  last_low   | 0xffff_ffff
  first_high | 0x1_0000_0000
  large      | 0xff_ffff_ffff_fffe
}

type Step = push(Sample) | set(u8, Sample)

test "Numbers agrees with a plain list, past four gigabytes too" (steps: List<Step>) {
  var numbers = Numbers.zeros(2), model: List<Size> = [0, 0]
  for step in steps {
    match step {
      :push(sample) => {
        numbers.push(sample.number)
        model.push(sample.number)
      }
      :set(place, sample) => {
        index = Int(place) % model.size
        numbers.set(index, sample.number)
        model[index] = sample.number
      }
    }
  }

  expect List.filled_by(numbers.count(), index => numbers.get(index)) == model
}
