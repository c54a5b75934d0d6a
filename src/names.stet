import unicode

// An id, a category or a subaward, as someone typed it. Compare names by `key`, so that a change of
// case or a stray space can't make an old expense look new, or give a subaward a second cap.
pub type Name { spelling: Text, pub readonly key: Text }

pub Name is Shown, FromText {
  misfit = "can't be blank"

  fn text(self) -> Text { @spelling }

  fn read(text: Str) -> Name? {
    spelling = unicode.trim(text)
    if spelling.is_empty() { return none }
    Name { spelling, key: unicode.name_key(spelling) }
  }
}

expect Name.read(" Inv-7\u{a0}")?.key == "inv-7"
expect Name.read("  ") is none
