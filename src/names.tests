import random

// What README.md says is ignored. The tests take it from Unicode's lists, and not from `key`.
fn unseen_codes() -> List<Int> {
  listed = ["White_Space", "Default_Ignorable_Code_Point", "Cc"].flat_map(property => {
    unicode.property_ranges(property) else panic("Unicode has that property")
  })

  ends = listed + [0x2800, 0x2800, 0xfff9, 0xfffc]
  var codes = List<Int>()
  for run in ends.chunks(2) {
    codes.append(List.filled_by(run[1] - run[0] + 1, n => run[0] + n))
  }

  codes
}

test "a name's key ignores every character that can't be seen, and no other" {
  (unseen, plain) = (Set.of(unseen_codes()), key("ab"))
  for code in 0..=0x10ffff {
    letter = Char.of(u32(code)) else continue
    expect (code, key("a{letter}b") == plain) == (code, unseen.has(code))
  }
}

test "wherever unseen characters go in a name, it's the same name" (name: Text, seed: u64) {
  // Accents are put in order, so one that's hidden between them mustn't stop that.
  accented = name + "\u{3b1}\u{345}\u{301}\u{323}"
  unseen = unseen_codes().filter(code => code <= 0xffff).filter_map(code => Char.of(u32(code)))
  var rng = random.new(seed), padded = ""
  for letter in accented.chars {
    for _ in 0..rng.below(3) { padded.push_char(unseen[rng.below(unseen.size)]) }
    padded.push_char(letter)
  }

  expect key(padded) == key(accented)
}

test "a name needs one character that can be seen, and any will do" {
  unseen = Set.of(unseen_codes())
  for code in 0..=0x10ffff {
    letter = Char.of(u32(code)) else continue
    is_seen = not unseen.has(code)
    for name in ["{letter}", "\u{200b} {letter}\u{7f}"] {
      expect (code, Name.of(name) is not none) == (code, is_seen)
    }
  }
}
