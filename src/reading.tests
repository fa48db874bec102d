// Reads a notice as its airline would, so that a test can ask what it says of one day.
import time { Date }

// Returns the lines below the heading, which are none if the notice has no such section.
pub fn section(notice: Str, heading: Str) -> List<Text> {
  found = notice.split_text("\n\n").first_where(part => part.starts_with(heading)) else return []
  found.lines()[1..].map(line => "{line}")
}

// Returns the indented lines of a section that apply to this day.
pub fn lines_on(day: Date, lines: [Text]) -> List<Text> {
  var found = List<Text>(), applies = false
  for line in lines {
    if not line.starts_with(" ") {
      applies = includes(line, day)
    } else if applies {
      found.push(line[2..])
    }
  }

  found
}

fn includes(days: Str, day: Date) -> Bool {
  date = "{day}"
  match days.words().list() {
    ["From", first] => first <= date
    ["On", only] => only == date
    [first, "to", last] => first <= date <= last
    ["None."] => false
    else => panic("a notice has no other way to give days")
  }
}

// Turns "eggs, milk: absent -> contains" into a phrase for eggs and one for milk.
pub fn single_changes(phrase: Str) -> List<Text> {
  (subjects, some(movement)) = phrase.cut(':') else return [phrase]
  subjects.split(',').map(subject => "{subject.trim()}:{movement}")
}

// Returns a line for each change and each of its causes, such as "milk: absent -> contains, due
// to…".
pub fn blame_on(day: Date, lines: [Text]) -> List<Text> {
  var found = List<Text>(), changes = List<Text>(), has_cause = false
  for line in lines_on(day, lines) {
    is_cause = line.starts_with(" ")
    if is_cause {
      for change in changes { found.push("{change}, {line.trim()}") }
    } else {
      if has_cause { changes.clear() }
      changes.append(single_changes(line))
    }

    has_cause = is_cause
  }

  expect has_cause or changes.is_empty()
  found.sorted()
}
