// These tests run the real main on a simulated machine, whose folder k holds the example kitchen.
import server/scenarios { remove_file, run_command, write_file }
import ./commands/harness { add_rows, contents, edit_file, on_march, output, refused }
import ./commands/kitchens {
  first_notices, substitute_stock, with_kitchen, with_risotto_only, with_substitution,
}
import ./samples { march }

// Only this file can see main, so the tests in commands/ start it through here.
pub fn with_files(files: [(Text, List<u8>)], scene: fn()) {
  borrowed = files.map(file => (file.0[..], file.1[..]))
  scenarios.run(main, autostart: false, files: borrowed, scene)
}

test "each kind of failure has its exit code" with scenarios {
  with_kitchen(() => {
    expect run_command("status k") == refused("no notice has been issued in that folder")
    expect run_command("show k stew") == refused("stew has no recipe and no stock")
    expect run_command("show k risotto --on soon").exit_code == 2
    expect run_command("show x stew") == refused("x/recipes.csv: no such file or folder", 3)
    edit_file("recipes.csv", "pie,pastry", "pie,")
    expect run_command("show k risotto") == refused("recipes.csv line 2: component is empty")
  })
}

test "a run can't be dated in the future, or before the last notice" with scenarios {
  with_kitchen(() => {
    expect run_command("run k --today 2205-03-03") == refused("2205-03-03 is in the future")
    _ = output(on_march(3, "run k"))
    expect run_command(on_march(2, "run k"))
      == refused("2025-03-02 is before the last notice, which was issued on 2025-03-03")
  })
}

// The simulated clock starts on 1 March 2027.
test "no command can be dated tomorrow, or before any airline's last notice" with scenarios {
  with_kitchen(() => {
    _ = output(on_march(3, "run k"))
    edit_file("sheets.csv", "Melon,none", "Melon,lupin")
    expect output(on_march(5, "run k")).starts_with("SK-0003  fruit plate\n1 new notice")
    command = each("run k", "ack k NW-1", "printed k NW-1", "labels k")
    expect run_command("{command} --today 2027-03-02") == refused("2027-03-02 is in the future")
    expect run_command(on_march(4, command))
      == refused("2025-03-04 is before the last notice, which was issued on 2025-03-05")
    _ = output("{command} --today {each("2025-03-05", "2027-03-01")}")
  })
}

test "with no date given, each command uses today's" with scenarios {
  with_kitchen(() => {
    _ = output("run k")
    _ = output("ack k NW-1")
    expect output("status k --all")
      .contains("NW-0001  chicken pie  2027-03-01  acknowledged 2027-03-01\n")
    expect output("show k risotto").starts_with("risotto on 2027-03-01:")
  })
}

test "stock that has gone isn't copied into new notices" with scenarios {
  with_kitchen(() => {
    substitute_stock()
    (day, is_kept) = each((12, true), (13, false))
    _ = output(on_march(day, "run k"))
    expect contents("ledger.json").contains("Goldpot") == is_kept
  })
}

test "a second delivery of the same product adds nothing to a notice" with scenarios {
  with_substitution(() => {
    drafts = output(on_march(3, "run k --dry-run"))
    delivery = "vegetable stock,{each("Marlow", "MARLOW")} Bouillon,2025-03-11,2025-03-14\n"
    write_file("k/stock.csv", contents("stock.csv") + delivery)
    expect output(on_march(3, "run k --dry-run")) == drafts
  })
}

test "weekly deliveries of one product leave a ledger no larger than one row does" with scenarios {
  with_kitchen(() => {
    overlap = each(0, 1)
    weeks = List.filled_by(52, week => {
      days = [7 * week, 7 * week + 6 + overlap].filter_map(day => march(1).plus_days(day))
      "rice,Po Arborio,{days[0]},{if week == 51 { "" } else { "{days[1]}" }}"
    })

    stock = contents("stock.csv")
    var sizes = List<Int>()
    for rows in ["rice,Po Arborio,2025-03-01,", weeks.join("\n")] {
      write_file("k/stock.csv", stock.replace("rice,Po Arborio,,", rows))
      _ = output(on_march(3, "run k"))
      sizes.push(contents("ledger.json").size)
      for notice in first_notices { remove_file("k/notices/{notice}.txt") }
      for name in ["ledger.json", "attention.csv"] { remove_file("k/{name}") }
    }

    expect sizes[1] == sizes[0]
  })
}

test "a day between two deliveries of one product is still unknown" with scenarios {
  with_risotto_only(() => {
    edit_file("stock.csv", "Arborio,,", "Arborio,2025-03-01,2025-03-08")
    add_rows("stock.csv", "rice,Po Arborio,2025-03-08,2025-03-14")
    add_rows("stock.csv", "rice,Po Arborio,2025-03-15,2025-03-21\nrice,Po Arborio,2025-03-23,")
    _ = run_command(on_march(3, "run k"))
    ran = run_command(on_march(3, "labels k"))
    expect ran.stderr == "meal-notices: warning: rice (no stock listed) is needed on 2025-03-22\n"
    expect ran.stdout.lines()[1..]
      == ["2025-03-22  NW-0001  risotto  WAIT: allergens unknown", "1 batch to print."]
  })
}
