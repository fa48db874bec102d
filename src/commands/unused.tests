// Recipes, stock and sheets that reach no meal, and what unused.csv excuses.
import server/scenarios { main_host, remove_file, run_command, write_file }
import ./harness {
  add_rows, contents, edit_file, kitchen_files, on_march, output, refused, refused_as_unused,
}
import ./kitchens {
  add_winter_pudding, first_risotto, with_kitchen, with_risotto_only, with_substitution,
}

test "a misspelled row stops a run, which changes no file and uses up no number" with scenarios {
  with_substitution(() => {
    (file, row, name) = each(
      ("stock.csv", "vegtable stock,Marlow Bouillon,2025-03-10,", "vegtable stock"),
      ("recipes.csv", "risoto,cream", "risoto"),
    )
    sound = contents(file)
    add_rows(file, row)
    before = kitchen_files()
    expect run_command(on_march(3, each("run k", "run k --dry-run")))
      == refused_as_unused([(file, name)])
    expect kitchen_files() == before
    write_file("k/{file}", sound)
    expect output(on_march(3, "run k")).starts_with("NW-0003  chicken pie\n")
  })
}

test "a first run that's refused leaves a folder that can still start from 0001" with scenarios {
  with_risotto_only(() => {
    add_rows("stock.csv", "vegtable stock,Marlow Bouillon,2025-03-10,")
    expect run_command(on_march(3, "run k")) == refused_as_unused([("stock.csv", "vegtable stock")])
    edit_file("stock.csv", "vegtable", "vegetable")
    expect output(on_march(3, "run k")) == first_risotto
  })
}

test "a refusal names everything that's unused and isn't excused" with scenarios {
  with_kitchen(() => {
    edit_file("recipes.csv", "white sauce,cream", "white sause,cream")
    expect run_command(on_march(3, "run k"))
      == refused_as_unused([("recipes.csv", "white sause"), ("stock.csv", "cream")])

    add_winter_pudding()
    add_rows("unused.csv", "brandy sauce")
    expect run_command(on_march(3, "run k"))
      == refused_as_unused([("recipes.csv", "white sause"), ("recipes.csv", "winter pudding")])
  })
}

test "unused stock stops a run until its last day, and then only gets a warning" with scenarios {
  with_kitchen(() => {
    add_rows("stock.csv", "saffron,Red Gold,,2025-03-01\nsaffron,Red Gold,2025-03-02,2025-03-02")
    expect run_command(on_march(2, "run k")) == refused_as_unused([("stock.csv", "saffron")])
    ran = run_command(on_march(3, "run k"))
    expect ran.exit_code == 0
      and ran.stderr == "meal-notices: warning: stock.csv: no meal on a menu uses saffron\n"
    add_rows("unused.csv", "saffron")
    _ = output(on_march(3, "run k"))
  })
}

test "a refusal keeps the warning that shows where a component is misspelled" with scenarios {
  with_kitchen(() => {
    edit_file("recipes.csv", "risotto,rice", "risotto,rcie")
    ran = run_command(on_march(3, "run k"))
    expect ran.exit_code == 1
      and ran.stderr
        == "meal-notices: warning: rcie (no stock listed) is needed on 2025-03-03\n"
          + refused_as_unused([("stock.csv", "rice")]).stderr
  })
}

test "a listed recipe is excused with all that's in it, and is traced once it's on a menu"
    with scenarios {
  with_substitution(() => {
    _ = output(on_march(3, "run k"))
    add_winter_pudding()
    write_file("k/unused.csv", "name,why\nWinter  Pudding,seasonal\nsummer tart,dropped\n")
    expect output(on_march(3, "run k")).starts_with("0 new notices")
    add_rows("menus.csv", "NW,winter pudding")
    expect output(on_march(3, "run k")).starts_with("NW-0005  winter pudding\n1 new notice")
    expect contents("notices/NW-0005.txt").contains("Contains milk, sulphites.")
  })
}

test "a kitchen keeps a seasonal pudding and old stock, but not a misspelled row" with scenarios {
  with_risotto_only(() => {
    add_winter_pudding()
    add_rows("stock.csv", "cream,Dale Cream,,\nsaffron,Red Gold,,2025-03-02")
    write_file("k/unused.csv", "name,why\nWinter  Pudding,seasonal\nsummer tart,dropped\n")
    add_rows("recipes.csv", "risoto,cream")
    ran = run_command(on_march(3, "run k --dry-run"))
    expect ran.exit_code == 1 and ran.stdout == ""
    expect ran.stderr.ends_with(refused_as_unused([("recipes.csv", "risoto")]).stderr)

    edit_file("recipes.csv", "risoto,cream\n", "")
    expect run_command(on_march(3, "run k")).stdout == first_risotto
    add_rows("menus.csv", "NW,winter pudding")
    expect run_command(on_march(3, "run k")).stdout
      == "NW-0002  winter pudding\n1 new notice, 2 outstanding.\n2 meals on flights need attention.\n"
  })
}

test "listing a name changes no notice and no flight's row" with scenarios {
  with_substitution(() => {
    drafts = output(on_march(3, "run k --dry-run"))
    listed = each("risotto", "white sauce", "vegetable stock", "Marlow Bouillon", "summer tart")
    write_file("k/unused.csv", "name\n{listed}\n")
    expect output(on_march(3, "run k --dry-run")) == drafts
    _ = output(on_march(3, "run k"))
    with_list = (contents("ledger.json"), contents("attention.csv"))
    remove_file("k/unused.csv")
    _ = output(on_march(3, "run k"))
    expect (contents("ledger.json"), contents("attention.csv")) == with_list
  })
}

test "an unused.csv that's damaged or can't be read stops a run" with scenarios {
  with_kitchen(() => {
    write_file("k/unused.csv", "winter pudding\n")
    expect run_command(on_march(3, "run k")) == refused("unused.csv: the header has no name column")
    write_file("k/unused.csv", "name,why\n,seasonal\n")
    expect run_command(on_march(3, "run k")) == refused("unused.csv line 2: name is empty")
    main_host().edit_disk(disk => disk.denied = ["k/unused.csv"])
    expect run_command(on_march(3, "run k")) == refused("k/unused.csv: access is denied", 3)
  })
}

test "a sheet under a misspelled product gets a warning, and doesn't stop the run" with scenarios {
  with_kitchen(() => {
    add_rows("sheets.csv", "Goldpot Stok,soya; peanuts,none,vegan")
    ran = run_command(on_march(3, "run k"))
    expect ran.exit_code == 0 and ran.stdout.contains("4 new notices")
    expect ran.stderr == "meal-notices: warning: sheets.csv: no stock uses Goldpot Stok\n"
  })
}

// A product's row of stock.csv, without its name.
table Stocking | ingredient: Str | days: Str {
  gone         | "rice"          | ",2025-03-02"
  in_use       | "rice"          | ","
  coming       | "rice"          | "2025-04-01,"
  spare        | "saffron"       | ","
}

data Sheeted { stocking: Stocking?, is_listed: Bool }

test "just the sheets that are neither stocked nor excused get a warning" (products: [Sheeted; 3])
    with scenarios {
  with_risotto_only(() => {
    add_rows("unused.csv", "saffron\nrisotto")
    var expected = ""
    for index, product in products {
      add_rows("sheets.csv", " Red  Gold {index},peanuts,none,")
      if product.is_listed { add_rows("unused.csv", "RED GOLD {index}") }
      if product.stocking is some(row) {
        add_rows("stock.csv", "{row.ingredient},red gold {index},{row.days}")
      } else if not product.is_listed {
        expected.add("meal-notices: warning: sheets.csv: no stock uses Red  Gold {index}\n")
      }
    }

    for command in ["run k --dry-run", "run k", "labels k"] {
      ran = run_command(on_march(3, command))
      expect ran.exit_code == 0 and ran.stderr == expected
    }

    for command in ["show k risotto", "labels k --recorded"] { _ = output(command) }
  })
}

test "only run and labels look for unused names, or read unused.csv" with scenarios {
  with_kitchen(() => {
    _ = output(on_march(3, "run k"))
    add_winter_pudding()
    write_file("k/unused.csv", each("name\n", "damaged"))
    _ = output(
      each(on_march(3, "ack k NW-1"), "printed k NW-1", "status k", "show k 'winter pudding'")
    )
  })
}
