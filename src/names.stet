import unicode

// What people call an account, a mold, a part, a face, a gap or a shim. A stray space would make
// two names of one, so it's refused. One that an earlier release stored may be blank, so read a
// stored name as a Text.
pub type Name = Text
  where 1 <= it.char_count() <= 100 and unicode.trim(it).size == it.size,
    "must have 1 to 100 characters, and no space at either end",
    it.char_list().any(is_visible), "must have a character that can be seen"

expect Name.of("前模仁 A") is not none
expect Name.of(each("", " ", "core ", "\u{3000}core")) is none

// Tells parts apart, and a part's faces. It ignores case, spaces, invisible characters and the
// full-width forms that a Chinese keyboard types, so that another spelling can't get round a rule.
pub type NameKey = distinct Text

pub fn key(name: Str) -> NameKey {
  var visible = ""
  for letter in unicode.nfkd(name).chars {
    if is_visible(letter) { visible.push_char(letter) }
  }

  NameKey(unicode.name_key(visible))
}

fn is_visible(letter: Char) -> Bool {
  // The blank braille cell, and the marks that stand for an annotation or an embedded object.
  if letter is '\u{2800}' | '\u{fff9}'..='\u{fffc}' { return false }
  not letter.is_space()
    and not unicode.is_default_ignorable(letter)
    and unicode.category(letter) is not :control
}

expect key("镶件 (é)") == key(each("镶件（É）", "镶件\u{3000}(e\u{301})", "\u{feff}镶件(é)"))
expect key("镶件 A") != key(each("镶件 B", "镶件 A'", "镶针 A"))
expect key("core") != key("c\u{43e}re")  // A Cyrillic letter only looks like the Latin one.
