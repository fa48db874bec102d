// The names of recipes, ingredients and products. Two spellings of a name mustn't split one recipe
// in two, which would hide half of it.
import unicode

// A name is printed by its spelling, and matched by its key.
pub data Name { spelling: Spelling, key: NameKey }

// Only a meal's ingredients and their products have this without a key. The ledger holds them by
// the hundred thousand, and working out their keys would slow every command that loads it.
pub type Spelling = distinct Text

// What all spellings of a name have in common. It can't be printed, or made from a plain text,
// since either mistake would go unnoticed with English names.
pub type NameKey { text: Text }

pub Name is Ordered
pub NameKey is Ordered

// Only the spelling is saved, so a name in an older ledger is matched by today's rules.
pub Name is Shown, FromText {
  fn text(self) -> Text { Text(@spelling) }
  fn read(text: Str) -> Name? { Name.as_typed(text) }
}

// A recipe or an ingredient is spelled in lower case, with single spaces.
pub fn Name.new(typed: Str) -> Name {
  visible = unicode.split_where(typed, unicode.is_default_ignorable).join("")
  folded = unicode.words(unicode.name_key(visible)).join(" ")
  Name { spelling: Spelling(folded), key: NameKey { text: with_plain_i(folded) } }
}

// A product keeps its capitals and its spacing.
pub fn Name.as_typed(typed: Str) -> Name { Name { ..Name(typed), spelling: Spelling(typed) } }

pub fn NameKey.is_empty(self) -> Bool { @text.is_empty() }

// How each of some names was first spelled.
pub type Spellings { by_key: Map<NameKey, Spelling> }

pub fn Spellings.new() -> Spellings { Spellings { by_key: Map() } }

pub fn Spellings.add(edit self, name: Name) {
  if not @by_key.has(name.key) { @by_key[name.key] = name.spelling }
}

pub fn Spellings.has(self, key: NameKey) -> Bool { @by_key.has(key) }

pub fn Spellings.name(self, key: NameKey) -> Name {
  claim result.key == key

  Name { spelling: @by_key.get(key) else Spelling(key.text), key }
}

const dot_above = '\u{307}'

// Turns ı into i, and İ into I. Turkish pairs i with İ and ı with I, but other languages pair i
// with I, so all four have to be one letter. In lower case, İ is an i with a second dot.
pub fn with_plain_i(text: Str) -> Text {
  if text.is_ascii() { return text }
  var plain = "", is_on_i = false
  for c in unicode.nfd(text).chars {
    if unicode.category(c) is not :nonspacing_mark { is_on_i = c is 'i' | 'ı' | 'I' }
    if not (is_on_i and c == dot_above) {
      plain.push_char(if c == 'ı' { 'i' } else { c })
    }
  }

  unicode.nfc(plain)
}
