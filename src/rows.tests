// What a heading or a cell holds. Only a word can be seen.
table Typed | text: Str {
  nothing   | ""
  space     | " "
  no_break  | "\u{a0}"
  invisible | "\u{200b}\u{ad}"
  word      | "cream"
}

data Column { heading: Typed, cells: (Typed, Typed) }

fn line_of(cells: [Text], name: Str, position: Int) -> Text {
  (cells[..position] + [name] + cells[position..]).join(",") + "\n"
}

// Returns the names that were read, or where the file was refused.
fn outcome(text: Str) -> Text {
  var found = List<Text>()
  for_each("x.csv", text, ["name"], row => found.push(Text(row.name("name").spelling))) catch e {
    return e.describe().cut(':').0
  }

  found.join(" ")
}

test "a file is read just when all that can be seen in it is under a heading" (
  extra: List<Column>,
  place: u8,
) {
  position = Int(place) % (extra.size + 1)
  var headings = List<Text>()
  for index, column in extra {
    headings.push(if column.heading is :word { "note {index}" } else { column.heading.text })
  }

  text = line_of(headings, "name", position)
    + line_of(extra.map(column => "{column.cells.0.text}"), "pie", position)
    + line_of(extra.map(column => "{column.cells.1.text}"), "soup", position)
  unheaded = extra.filter(column => column.heading is not :word)
  expect outcome(text)
    == if unheaded.any(column => column.cells.0 is :word) {
      "x.csv line 2"
    } else if unheaded.any(column => column.cells.1 is :word) {
      "x.csv line 3"
    } else {
      "pie soup"
    }
}

test "any number of blank columns is accepted, however they're typed" {
  blank = ",{each(Typed.all.filter(typed => typed is not :word)).text}".repeat(each(1, 2, 20_000))
  expect outcome("name{blank}\npie{blank}\n") == "pie"
}

// A note as someone might type it, and whether it leaves a quotation open at the end of its line.
table Note   | text: Str              | is_open: Bool {
  plain      | "chilled"              | false
  quoted     | `"a 9"" tin, chilled"` | false
  ditto      | `"`                    | true
  unfinished | `"chilled`             | true
}

test "each line is read as a row of its own, or the first that can't be is named" (
  heading: Note,
  lines: List<(Note, Note)?>,
  is_crlf: Bool,
) {
  var typed: List<Text> = ["why,name,{heading.text}"], expected = List<Text>()
  var first_open: Int? = if heading.is_open { 1 } else { none }
  for index, line in lines {
    (before, after) = line else {
      typed.push("")
      continue
    }

    // Two open notes on one line would close each other.
    typed.push("{before.text},r{index},{if before.is_open { "" } else { after.text }}")
    expected.push("r{index}")
    if before.is_open or after.is_open { first_open = first_open else typed.size }
  }

  text = typed.map(line => line + if is_crlf { "\r\n" } else { "\n" }).join("")
  if first_open is some(line) {
    expect for_each("x.csv", text, ["name"], _ => {}) fails InputError {
      file: "x.csv",
      line,
      message: "a cell has a line break in it, so look for a stray quotation mark",
    }
  } else {
    expect outcome(text) == expected.join(" ")
  }
}

test outcome {
  "name,\npie,\n,cream\n"          => "x.csv line 3"  // The row has nothing else.
  "name,a,\npie,\"1\n2\",\nx,,0\n" => "x.csv line 2"  // A cell can't have a line break.
  "name,a\npie,\"1\r2\"\n"         => "x.csv line 2"
  "name,a\n,\"\n\"\npie,\n"        => "x.csv line 2"  // Not even in a row that looks blank.
  "\u{feff}\"name\"\n\"pie\""      => "pie"
  "\nname,note, Note\npie,,\n"     => "x.csv line 2"  // A heading can't be repeated.
  "name,name\npie,soup\n"          => "x.csv line 1"
  "name,,\n\npie,\n"               => "x.csv line 3"  // A row has a cell for each column.
  "name,\npie,,cream\n"            => "x.csv line 2"
}

test "a line may be as long as it likes" {
  expect outcome("name,note\npie,{"x".repeat(2_000_000)}\n") == "pie"
}
