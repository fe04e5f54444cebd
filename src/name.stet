import unicode

// What the gardener calls a bed, a crop, a plant family or a soil trouble. It's kept in lower case,
// so that "Potato" and "potato" can't have separate histories.
pub type Name { key: Text }

pub Name is Equal, Ordered

pub Name is Shown {
  fn text(self) -> Text { @key }
}

pub Name is FromText {
  misfit = "must be a name, with no commas or control characters"

  // A comma is what tells a rectangle from a bed's name.
  fn read(text: Str) -> Name? {
    key = unicode.name_key(text)
    if key.is_empty() or key.char_list().any(c => c == ',' or c.is_unsafe_to_print()) {
      return none
    }

    Name { key }
  }
}

// For a name that's written in the program.
pub fn Name.new(text: Str) -> Name {
  require Name.read(text) is not none

  Name.read(text) else panic("a built-in name is valid")
}

expect Name.read(" Картошка ") == Name("картошка")
expect Name.read(each("", " ", "a,b", "a\nb")) is none

test "a saved name reads back as the same name" (typed: Text) {
  if Name.read(typed) is some(name) { expect Name.read("{name}") == name }
}
