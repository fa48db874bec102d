// Cells that would be lost, because they have no heading or run over a line.
import server/scenarios { CommandResult, remove_file, run_command, write_file }
import ./harness {
  add_rows, contents, csv_files, edit_file, kitchen_files, on_march, output, refused,
}
import ./kitchens { first_risotto, with_kitchen, with_risotto_only, with_substitution }

test "cream or peanuts under a blank heading stop a run, and stop show" with scenarios {
  with_substitution(() => {
    (file, row, cell, line, column) = each(
      ("recipes.csv", "fruit plate,melon,", "cream", 12, 3),
      ("sheets.csv", "kosher; gluten free; dairy free,", "peanuts", 7, 5),
    )
    edit_file(file, "\n", ",\n")
    edit_file(file, row, "{row}{cell}")
    before = kitchen_files()
    expect run_command(each(on_march(3, "run k"), "show k risotto"))
      == refused("{file} line {line}: column {column} has no heading, so its cell would be ignored")
    expect kitchen_files() == before
  })
}

test "each file may have empty columns, but nothing may be typed in one" with scenarios {
  with_kitchen(() => {
    dry_run = on_march(10, "run k --dry-run")  // The first flight has left.
    drafts = output(dry_run)
    file = each(csv_files)
    var lines = contents(file).lines().map(line => "{line},,")
    write_file("k/{file}", lines.join("\n"))
    expect output(dry_run) == drafts
    lines[1].add("peanuts")
    write_file("k/{file}", lines.join("\n"))
    ran = run_command(dry_run)
    expect ran.exit_code == 1 and ran.stdout == ""
    expect ran.stderr.starts_with("meal-notices: {file} line 2: ")
  })
}

test "a first run accepts quantities and empty columns, but no stray cell or file" with scenarios {
  with_risotto_only(() => {
    write_file("k/recipes.csv", "recipe,component,\nrisotto,rice,cream\nrisotto,vegetable stock,\n")
    expect run_command(on_march(3, "run k"))
      == refused("recipes.csv line 2: column 3 has no heading, so its cell would be ignored")

    write_file("k/recipes.csv", "recipe,component,grams,,\n")
    add_rows("recipes.csv", "risotto,rice,90,,\nrisotto,vegetable stock,200,,")
    write_file("k/notices/sent-2025.txt", "Sent in January.\n")
    ran = run_command(on_march(3, "run k"))
    expect ran.exit_code == 1 and ran.stdout == "" and ran.stderr.contains("move it out")
    remove_file("k/notices/sent-2025.txt")
    expect output(on_march(3, "run k")) == first_risotto
  })
}

fn refused_for_line_break(file: Str, line: Int) -> CommandResult {
  refused("{file} line {line}: a cell has a line break in it, so look for a stray quotation mark")
}

// Returns the file's lines, with one more column.
fn with_notes(file: Str, note: Str) -> List<Text> {
  contents(file).lines().map(line => "{line},{note}\n")
}

test "ditto marks can't swallow the cream, or a flight" with scenarios {
  with_substitution(() => {
    (file, added, line) = each(
      ("recipes.csv", "fruit plate,melon,\"\nfruit plate,cream,\"", 13),
      ("flights.csv", "2025-03-02,NW101,NW,risotto,\"\n2025-03-11,NW101,NW,risotto,\"", 7),
    )
    write_file("k/{file}", with_notes(file, `"early, gate 4"`).join(""))
    add_rows(file, added)
    before = kitchen_files()
    expect run_command(on_march(3, "run k")) == refused_for_line_break(file, line)
    expect kitchen_files() == before
  })
}

test "each command refuses a note of two lines in any file that it reads" with scenarios {
  with_kitchen(() => {
    edit_file("stock.csv", "pastry,", "pastry,Hearth Puff,,2025-01-01\npastry,")
    _ = output(on_march(3, "run k"))
    file = each(csv_files)
    line = each(1, 2)  // That's the heading, or a row whose stock has gone or flight has left.
    var lines = with_notes(file, "note")
    lines[line - 1] = lines[line - 1].replace(",note", ",\"two\nlines\"")
    write_file("k/{file}", lines.join(""))
    for command in ["run k", "run k --dry-run", "labels k"] {
      expect run_command(command) == refused_for_line_break(file, line)
    }

    if file is "recipes.csv" | "sheets.csv" | "stock.csv" {
      expect run_command("show k risotto") == refused_for_line_break(file, line)
    }
  })
}
