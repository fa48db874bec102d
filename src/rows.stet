// Reads the kitchen's CSV files a row at a time, and says where a mistake is.
import csv
import time { Date }
import unicode
import ./names { Name }

pub data InputError { file: Text, line: Int? = none, message: Text }

pub fn InputError.describe(self) -> Text {
  if @line is some(line) { "{@file} line {line}: {@message}" } else { "{@file}: {@message}" }
}

pub type Row { file: Str, line: Int, columns: [Text], cells: [Text] }

// The file must have these columns, in any order. It may have others, such as quantities.
pub fn for_each(file: Str, text: Str, columns: [Str], handle: fn(Row) fails InputError) {
  var headings = List<Text>()
  for_each_line(file, text, (line, cells) => {
    if headings.is_empty() {
      headings = read_headings(file, line, cells)
      check_has_columns(file, headings, columns)
      return
    }

    if cells.size != headings.size { fail csv_error(file, line, :wrong_cell_count) }
    if cells.all(cell => cell.is_blank()) { return }
    row = Row { file, line, columns: headings, cells }
    row.check_cells_have_headings()
    handle(row)
  })

  if headings.is_empty() { check_has_columns(file, headings, columns) }
}

// Gives the number and the cells of each line that isn't empty. CSV lets a quoted cell run on to
// later lines, but two ditto marks would then swallow a row.
fn for_each_line(file: Str, text: Str, handle: fn(Int, [Text]) fails InputError) {
  var reader = csv.line_reader(',')
  reader.max_row_bytes = Size.largest()
  for index, typed in text.lines() {
    line = index + 1
    outcome = reader.add_line(typed)
    if reader.is_mid_row() or (outcome is :row and reader.row.any(cell => cell.has('\r'))) {
      fail InputError {
        file,
        line,
        message: "a cell has a line break in it, so look for a stray quotation mark",
      }
    }

    match outcome {
      :row => handle(line, reader.row)
      :need_input => {}
      :invalid(kind) => fail csv_error(file, line, kind)
    }
  }
}

fn csv_error(file: Str, line: Int, kind: csv.ErrorKind) -> InputError {
  InputError { file, line, message: "{kind.message()}" }
}

// A heading that looks blank is returned empty. csv.named_line_reader won't do, since it takes two
// headings that are each a space for a repeated name.
fn read_headings(file: Str, line: Int, cells: [Text]) -> List<Text> {
  headings = cells.map(cell => heading_in(cell))
  named = headings.filter(heading => not heading.is_empty())
  if Set.of(named).size < named.size { fail csv_error(file, line, :duplicate_column) }
  headings
}

fn check_has_columns(file: Str, headings: [Text], columns: [Str]) {
  for column in columns {
    if not headings.has(column) {
      fail InputError { file, message: "the header has no {column} column" }
    }
  }
}

fn heading_in(cell: Str) -> Text {
  if looks_blank(cell) { "" } else { names.with_plain_i(cell.trim()).lower_ascii() }
}

fn looks_blank(cell: Str) -> Bool {
  cell.chars.all(c => c.is_space() or unicode.is_default_ignorable(c))
}

// What's under a blank heading may be a component or an allergen that was typed in the wrong place.
fn Row.check_cells_have_headings(self) {
  for index, cell in @cells {
    if @columns[index].is_empty() and not looks_blank(cell) {
      fail @error("column {index + 1} has no heading, so its cell would be ignored")
    }
  }
}

pub fn Row.error(self, message: Str) -> InputError {
  InputError { file: @file, line: @line, message }
}

pub fn Row.cell(self, column: Str) -> Str {
  unicode.trim(@cells[@columns.find(column) else panic("for_each checks the header")])
}

pub fn Row.text(self, column: Str) -> Text {
  cell = @cell(column)
  if cell.is_empty() { fail @error("{column} is empty") }
  if cell.chars.any(c => c.is_unsafe_to_print()) { fail @error("{column} has a control character") }
  cell
}

pub fn Row.name(self, column: Str) -> Name { @visible(column, Name(@text(column))) }

pub fn Row.name_as_typed(self, column: Str) -> Name {
  @visible(column, Name.as_typed(@text(column)))
}

fn Row.visible(self, column: Str, take name: Name) -> Name {
  if name.key.is_empty() { fail @error("{column} is empty") }
  name
}

pub fn Row.date(self, column: Str) -> Date {
  Date.parse(@cell(column)) else fail @error("{column} must be a date such as 2025-03-31")
}

pub fn Row.optional_date(self, column: Str) -> Date? {
  if @cell(column).is_empty() { none } else { @date(column) }
}
