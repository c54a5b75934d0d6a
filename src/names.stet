import unicode

// An id, a category or a subaward, as someone typed it. Compare names by `key`, so that a change of
// case or a stray space can't make an old expense look new, or give a subaward a second cap.
pub type Name { spelling: Text, pub readonly key: Text }

pub Name is Shown, FromText {
  misfit = "can't be blank"

  fn text(self) -> Text { @spelling }

  fn read(text: Str) -> Name? {
    spelling = unicode.trim(text)
    if spelling.is_empty() { return none }
    Name { spelling, key: unicode.name_key(spelling) }
  }
}

// What's left of a name once it has been pasted, retyped or saved by a spreadsheet. Two names with
// one outline may be the same. This can't be the key, since an old claim may have taken in both.
pub fn Name.outline(self) -> Text {
  var visible = ""
  for c in unicode.fold_full(unicode.nfkc(@key)).chars {
    if not is_invisible(c) {
      visible.push_char(if is_dash(c) { '-' } else { c })
    }
  }

  text = unicode.words(visible).join(" ")
  if text.bytes.all(byte => byte.is_digit()) { text[text.skip(0, "0")..] } else { text }
}

// How a message says that two names have one outline.
pub const but_for_spelling = "but for its spaces, dashes, leading zeros or special characters"

// Spaces don't count, since they leave a gap. Unicode calls the blank Braille pattern a symbol.
pub fn is_invisible(c: Char) -> Bool {
  if c.is_space() { return false }
  unicode.is_default_ignorable(c) or unicode.category(c) is :control | :format or c == '\u{2800}'
}

fn is_dash(c: Char) -> Bool { c == '\u{2212}' or unicode.category(c) is :dash_punctuation }

expect Name.read("Inv\u{a0} 07\u{2011}1")?.outline() == "inv 07-1"
expect Name.read("00420")?.outline() == "420"
expect Name.read(" Inv-7\u{a0}")?.key == "inv-7"
expect Name.read("  ") is none
