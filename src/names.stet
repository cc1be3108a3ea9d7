import unicode

// What people call an account, a mold, a part, a face, a gap or a shim. A stray space would make
// two names of one, so it's refused.
pub type Name = Text
  where 1 <= it.char_count() <= 100 and unicode.trim(it).size == it.size,
    "must have 1 to 100 characters, and no space at either end"

expect Name.of("前模仁 A") is not none
expect Name.of(each("", " ", "core ", "\u{3000}core")) is none
