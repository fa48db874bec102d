// The names of recipes, ingredients and products. Two spellings of a name mustn't split one recipe
// in two, which would hide half of it.
import unicode

// A name is printed by its spelling, and matched by its key.
pub data Name { spelling: Text, key: Text }

pub Name is Ordered

// Only the spelling is saved, so a name in an older ledger is matched by today's rules.
pub Name is Shown, FromText {
  fn text(self) -> Text { @spelling }
  fn read(text: Str) -> Name? { Name { ..Name(text), spelling: text } }
}

pub fn Name.new(typed: Str) -> Name {
  visible = unicode.split_where(typed, unicode.is_default_ignorable).join("")
  spelling = unicode.words(unicode.name_key(visible)).join(" ")
  Name { spelling, key: with_plain_i(spelling) }
}

const dot_above = '\u{307}'

// Turns ı into i, and İ into I. Turkish pairs i with İ and ı with I, but other languages pair i
// with I, so all four have to be one letter. In lower case, İ is an i with a second dot.
pub fn with_plain_i(text: Str) -> Text {
  if text.is_ascii() { return text }
  var plain = "", is_on_i = false
  for c in unicode.nfd(text).chars {
    if unicode.category(c) is not :nonspacing_mark { is_on_i = c is 'i' | 'ı' | 'I' }
    if not (is_on_i and c == dot_above) {
      plain.push_char(if c == 'ı' { 'i' } else { c })
    }
  }

  unicode.nfc(plain)
}
