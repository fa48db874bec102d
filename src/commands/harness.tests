// Runs the real main on a simulated machine, and reads and edits the kitchen in its folder k.
import csv
import server/scenarios { CommandResult, main_host, read_file, run_command, write_file }
import ../samples { march }

// The files that a kitchen keeps, and their headings.
pub const headings: Map<Text, Text> = Map.of_pairs([
  ("recipes.csv", "recipe,component"),
  ("sheets.csv", "product,contains,may_contain,suitable_for"),
  ("stock.csv", "ingredient,product,first_day,last_day"),
  ("menus.csv", "airline,meal"),
  ("flights.csv", "date,flight,airline,meal"),
  ("unused.csv", "name"),
])

pub const csv_files: List<Text> = headings.keys()

pub fn contents(name: Str) -> Text { read_file("k/{name}") else panic("the file is missing") }

pub fn edit_file(name: Str, before: Str, after: Str) {
  expect contents(name).contains(before)
  write_file("k/{name}", contents(name).replace(before, after))
}

pub fn add_rows(name: Str, added: Str) { write_file("k/{name}", "{contents(name)}{added}\n") }

pub fn replace_rows(name: Str, rows: Str) { write_file("k/{name}", "{headings[name]}\n{rows}\n") }

pub fn kitchen_files() -> Map<Text, List<u8>> { main_host().edit_disk(disk => copy disk.files) }

pub fn attention_rows() -> List<Text> {
  csv.rows(contents("attention.csv"), ',')[1..].map(row => row.join("|"))
}

// Dates a command on a day of March 2025. With no date, it's 1 March 2027 on the simulated clock.
pub fn on_march(day: Int, command: Str) -> Text { "{command} --today {march(day)}" }

// Runs a command that has to succeed, and returns what it prints.
pub fn output(arguments: Str) -> Text {
  ran = run_command(arguments)
  expect ran.stderr == "" and ran.exit_code == 0
  ran.stdout
}

pub fn refused(message: Str, exit_code: u8 = 1) -> CommandResult {
  CommandResult { exit_code, stderr: "meal-notices: {message}\n" }
}

pub fn refused_as_unused(names: [(Str, Str)]) -> CommandResult {
  lines = names.map(((file, name)) => "{file}: no meal on a menu uses {name}\nmeal-notices: ")
  refused("{lines.join("")}correct the spelling of each unused name, or list it in unused.csv")
}
