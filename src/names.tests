import json

test "the four letters are one, whatever accent they carry" {
  accent = each("", "\u{302}", "\u{323}")
  expect Name("k{each("ı", "I", "İ", "I\u{307}")}{accent}r").key == Name("ki{accent}r").key
}

test "other letters keep their dots and accents" {
  (one, other) = each(("iż", "iz"), ("î", "i"), ("ş", "s"))
  expect Name(one).key != Name(other).key
}

test "a name that's read back from the ledger is the same name" (typed: Text, other: Char) {
  name = Name("{typed}İ{other}")
  expect json.decode<Name>(json.encode(name)) == name
}
