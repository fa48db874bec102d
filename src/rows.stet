// Reads the kitchen's CSV files a row at a time, and says where a mistake is.
import csv
import time { Date }
import unicode

pub data InputError { file: Text, line: Int? = none, message: Text }

pub fn InputError.describe(self) -> Text {
  if @line is some(line) { "{@file} line {line}: {@message}" } else { "{@file}: {@message}" }
}

pub type Row { file: Str, line: Int, columns: [Text], cells: [Text] }

// The file must have these columns, in any order. It may have others, such as quantities.
pub fn for_each(file: Str, text: Str, columns: [Str], handle: fn(Row) fails InputError) {
  {
    var reader = csv.named_reader(text, ',')
    reader.rename_columns(name => name.trim().lower_ascii())
    for column in columns {
      if not reader.names.has(column) {
        fail InputError { file, message: "the header has no {column} column" }
      }
    }

    while reader.next() {
      if reader.row.all(cell => cell.is_blank()) { continue }
      handle(Row { file, line: reader.line, columns: reader.names, cells: reader.row })
    }
  } catch csv.ParseError(e) {
    fail InputError { file, line: e.line, message: "{e.kind.message()}" }
  }
}

// Two spellings of a name mustn't split one recipe in two, which would hide half of it.
pub fn normal_name(typed: Str) -> Text {
  visible = unicode.split_where(typed, unicode.is_default_ignorable).join("")
  unicode.words(unicode.name_key(visible)).join(" ")
}

pub fn Row.error(self, message: Str) -> InputError {
  InputError { file: @file, line: @line, message }
}

pub fn Row.cell(self, column: Str) -> Str {
  unicode.trim(@cells[@columns.find(column) else panic("for_each checks the header")])
}

pub fn Row.text(self, column: Str) -> Text {
  cell = @cell(column)
  if cell.is_empty() { fail @error("{column} is empty") }
  if cell.chars.any(c => c.is_unsafe_to_print()) { fail @error("{column} has a control character") }
  cell
}

pub fn Row.name(self, column: Str) -> Text {
  name = normal_name(@text(column))
  if name.is_empty() { fail @error("{column} is empty") }
  name
}

pub fn Row.date(self, column: Str) -> Date {
  Date.parse(@cell(column)) else fail @error("{column} must be a date such as 2025-03-31")
}

pub fn Row.optional_date(self, column: Str) -> Date? {
  if @cell(column).is_empty() { none } else { @date(column) }
}
