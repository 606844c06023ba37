// Ties the keys, which are sets of bases as bits, to the readings of a codon.
part of genetic_code

spec fn set_has(set: BaseSet, base: Base) -> Bool { set & base.bit != 0 }

spec fn key_has(key: Key, reading: Codon) -> Bool {
  opaque
  set_has(key / 256, reading.first)
    and set_has(key / 16 % 16, reading.second)
    and set_has(key % 16, reading.third)
}

// What `Code.translate` claims, said of a key.
spec fn is_shared_letter(listed: Table, key: Key, shared: u8?) -> Bool {
  (every letter: u8 {
    if letter != 'X' {
      (shared == letter)
        == ((any reading: Codon { key_has(key, reading) }) and every reading: Codon {
          if key_has(key, reading) { listed.get(reading)?.letter == letter }
        })
    }
  })
    and (shared is some(letter) and letter != '*') == any reading: Codon {
      key_has(key, reading) and listed.get(reading) is some(meaning) and meaning.letter != '*'
    }
}

// What `Code.is_in` claims, said of a key.
spec fn are_shared_groups(listed: Table, key: Key, shared: Groups) -> Bool {
  every group: Group {
    shared[Int(group)]
      == ((any reading: Codon { key_has(key, reading) }) and every reading: Codon {
        if key_has(key, reading) { listed.get(reading) is some(meaning) and group.has(meaning) }
      })
  }
}

proof fn set_has_bases(letter: u8) {
  claim every base: Base {
    set_has(bases_by_byte[letter], base) == stands_for(letter, base)
  }
}

proof fn key_has_readings(codon: [u8]) {
  require codon.size == 3
  claim every reading: Codon {
    key_has(key_of(codon), reading) == is_reading(codon, reading)
  }

  set_has_bases(codon[0])
  set_has_bases(codon[1])
  set_has_bases(codon[2])
}
