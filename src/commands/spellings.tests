// One name that is spelled in several ways.
import server/scenarios { remove_file, run_command, write_file }
import ./harness {
  add_rows, attention_rows, contents, csv_files, edit_file, on_march, output, replace_rows, refused,
}
import ./kitchens { add_winter_pudding, substitute_stock, with_empty_kitchen, with_kitchen }

test "a row that was pasted in with a no-break space is part of its recipe" with scenarios {
  with_kitchen(() => {
    edit_file("recipes.csv", "plate,melon", "plate,melon\nfruit\u{a0}plate,cream")
    expect output("show k 'fruit plate' --on 2025-03-01")
      .starts_with("fruit plate on 2025-03-01: Contains milk.")
  })
}

test "a second sheet in Turkish capitals is refused" with scenarios {
  with_kitchen(() => {
    for file in ["sheets.csv", "stock.csv"] { edit_file(file, "Dale Cream", "Pınar Krema") }
    add_rows("sheets.csv", "PINAR KREMA,milk; peanuts,none,vegetarian")
    expect run_command(on_march(3, "run k"))
      == refused("sheets.csv line 9: PINAR KREMA already has a sheet")
  })
}

test "Turkish names match in capitals, and are printed as they're first spelled" with scenarios {
  with_empty_kitchen(() => {
    add_rows("recipes.csv", "fırın sütlaç,pirinç\nFIRIN SÜTLAÇ,krema")
    add_rows("stock.csv", "PİRİNÇ,Po Arborio,,\nkrema,Pınar Krema,,")
    add_rows("sheets.csv", "Po Arborio,none,none,vegan\nPINAR KREMA,milk,none,vegetarian")
    add_rows("menus.csv", "NW,FIRIN SÜTLAÇ")
    add_rows("flights.csv", "2025-03-11,NW101,NW,Fırın Sütlaç")
    expect output(on_march(3, "run k"))
      == "NW-0001  fırın sütlaç\n1 new notice, 1 outstanding.\n1 meal on a flight needs attention.\n"
    expect output(on_march(3, "labels k"))
      == "2025-03-03  NW-0001  fırın sütlaç  Contains milk. Claims: vegetarian.\n1 batch to print.\n"
  })
}

// The second is how the first version saved a name that had a no-break space.
test "a meal keeps its records, in their own spelling, when it's spelled another way"
    with scenarios {
  with_kitchen(() => {
    _ = output(on_march(3, "run k"))
    _ = output(on_march(3, "ack k NW-1 NW-2 SK-1 SK-2"))
    _ = output(on_march(3, "printed k NW-1 NW-2"))
    earlier = each("chıcken pıe", "chicken\u{a0}pie")
    edit_file("ledger.json", "chicken pie", earlier)
    remove_file("k/notices/NW-0001.txt")
    expect output(on_march(3, "run k"))
      == "0 new notices, 0 outstanding.\n0 meals on flights need attention.\n"
    expect contents("notices/NW-0001.txt").contains("Meal:    {earlier}\n")
    expect output("labels k --recorded").starts_with("NW-L0001  {earlier}  from")

    substitute_stock()
    expect output(on_march(3, "run k")).starts_with("NW-0003  chicken pie\n")
    expect contents("notices/NW-0003.txt").contains("CHANGES FROM NW-0001, WHICH YOU LAST ACCEPTED")
    expect attention_rows()[0].starts_with("2025-03-11|NW101|NW|chicken pie|label unsafe|")
    expect attention_rows()[0].ends_with("|NW-L0001")
  })
}

test "a swap is traced, and taken back, while every name is spelled several ways" with scenarios {
  with_empty_kitchen(() => {
    first_stock = "veg stock,Goldpot Stock,,\npastry,Hearth Puff,,\nBread Roll,Mill Roll,,"
    add_rows("recipes.csv", "Fırın Pie,gravy\nFIRIN PIE,pastry\ngravy,Veg  Stock")
    add_rows("sheets.csv", "Goldpot Stock,soya,none,vegan\nHearth Puff,gluten,none,vegan")
    add_rows("sheets.csv", "Mill Roll,gluten,sesame,vegan")
    add_rows("stock.csv", first_stock)
    add_rows("menus.csv", "NW,firin pie\nnw,BREAD ROLL")
    add_rows("flights.csv", "2025-03-11,NW101,NW,Firin Pie")
    flights = "1 meal on a flight needs attention.\n"
    expect output(on_march(2, "run k"))
      == "NW-0001  fırın pie\nNW-0002  bread roll\n2 new notices, 2 outstanding.\n{flights}"
    expect output(on_march(2, "ack k nw-1 NW-0001 --by Ann"))
      == "NW-0001 is acknowledged.\nNW-0001 was already acknowledged.\n"

    replace_rows("recipes.csv", "Firin Pie,gravy\nfırın pie,pastry\ngravy,Veg  Stock")
    add_rows("sheets.csv", "Marlow Bouillon,celery; soya,none,vegan")
    add_rows("sheets.csv", "tarn stock,celery; soya,none,vegan")
    edit_file(
      "stock.csv",
      "veg stock,Goldpot Stock,,",
      """
        veg stock,Goldpot Stock,,2025-03-09
        veg stock,Tarn Stock,2025-03-17,
        veg stock,Marlow Bouillon,2025-03-10,2025-03-12
        veg stock,TARN STOCK,2025-03-10,2025-03-16
        """,
    )
    expect output(on_march(3, "run k --dry-run")) == """
      DRAFT
      Airline: NW
      Meal:    firin pie
      Issued:  2025-03-03

      CHANGES FROM NW-0001, WHICH YOU LAST ACCEPTED
      2025-03-10 to 2025-03-12
        celery: absent -> contains
          due to veg stock (Tarn Stock) in firin pie > gravy
          due to veg stock (Marlow Bouillon) in firin pie > gravy
      From 2025-03-13
        celery: absent -> contains
          due to veg stock (Tarn Stock) in firin pie > gravy

      FULL DECLARATION
      2025-03-03 to 2025-03-09
        Contains gluten, soya. Claims: vegetarian, vegan, dairy free.
      From 2025-03-10
        Contains celery, gluten, soya. Claims: vegetarian, vegan, dairy free.

      A run would issue 1 notice, and list 1 meal on a flight.

      """
    expect output(on_march(3, "run k"))
      == "NW-0003  firin pie\n1 new notice, 2 outstanding.\n{flights}"

    replace_rows("stock.csv", first_stock)
    ran = run_command(on_march(4, "run k"))
    expect ran.exit_code == 0 and ran.stderr.contains("sheets.csv: no stock uses tarn stock")
    expect ran.stdout == "NW-0004  firin pie\n1 new notice, 3 outstanding.\n{flights}"
    expect output("status k --all") == """
      Notice   Meal        Issued      State
      NW-0001  fırın pie   2025-03-02  acknowledged 2025-03-02 by Ann
      NW-0002  bread roll  2025-03-02  outstanding
      NW-0003  firin pie   2025-03-03  outstanding, and NW-0004 is newer
      NW-0004  firin pie   2025-03-04  outstanding

      """
  })
}

test "a product is named once, as stock.csv first spells it" with scenarios {
  with_empty_kitchen(() => {
    add_rows("recipes.csv", "chowder,clam stock\nchowder,salt")
    add_rows("sheets.csv", "bay broth,molluscs,none,vegan; halal; kosher")
    add_rows("stock.csv", "clam stock,Bay Broth,2025-03-01,2025-03-08")
    add_rows("stock.csv", "Clam Stock,BAY BROTH,2025-03-08,")
    add_rows("menus.csv", "SK,chowder")
    label = "ALLERGENS UNKNOWN: none can be ruled out. Contains molluscs. Claims: none."
    expect output("show k CHOWDER --on 2025-03-08") == """
      chowder on 2025-03-08: {label}

      Ingredient  Product    Used in  Sheet
      clam stock  Bay Broth  chowder  Contains molluscs. Claims: halal, dairy free.
      salt        NO STOCK   chowder  MISSING

      """

    ran = run_command(on_march(3, "run k --dry-run"))
    expect ran.stderr.contains("sheets.csv: the allergens of Bay Broth rule out vegan, kosher")
    expect ran.exit_code == 0 and ran.stdout == """
      DRAFT
      Airline: SK
      Meal:    chowder
      Issued:  2025-03-03

      You have not yet accepted a declaration for this meal.

      FULL DECLARATION
      From 2025-03-03
        {label}

      MISSING INFORMATION
      salt (no stock listed) in chowder, first needed on 2025-03-03

      A run would issue 1 notice, and list 0 meals on flights.

      """
  })
}

// The ways to type an i.
table Letter     | text: Str {
  small          | "i"
  dotless        | "ı"
  capital        | "I"
  dotted_capital | "İ"
  two_characters | "I\u{307}"
}

// Types each i as the next of its letters, in turn.
data Typist { letters: [Letter], count: Int = 0 }

fn Typist.retype(edit self, text: Str) -> Text {
  var typed = ""
  for c in text.chars {
    if c == 'i' {
      typed.add(@letters[@count % @letters.size].text)
      @count += 1
    } else {
      typed.push_char(c)
    }
  }

  typed
}

// Takes a kitchen through a swap, and types its files again before each command. Returns all that
// was printed and written, with one kind of i.
fn transcript(letters: [Letter]) -> Text {
  var text = "", typist = Typist { letters }
  with_kitchen(() => {
    add_winter_pudding()
    add_rows("unused.csv", "winter pudding")
    add_rows("sheets.csv", "Fine Fishcake,fish,none,vegan")
    edit_file("stock.csv", "Sunfield Melon,,", "Sunfield Melon,,2025-03-20")
    var files = Map.of(csv_files, name => (name, contents(name)))
    for command in [
      on_march(3, "run k"),
      on_march(3, "ack k NW-1 NW-2 SK-1"),
      on_march(3, "printed k NW-1 NW-2"),
      on_march(3, "labels k"),
      on_march(4, "run k"),
      on_march(4, "labels k"),
      "status k --all",
      "show k '{typist.retype("chicken pie")}'",
    ] {
      if command.ends_with("03-04") {
        files["stock.csv"].add("vegetable stock,Marlow Bouillon,2025-03-10,\n")
      }

      for name, plain in files { write_file("k/{name}", typist.retype(plain)) }
      ran = run_command(command)
      expect ran.exit_code == 0
      text.add(ran.stdout + ran.stderr + contents("attention.csv"))
    }

    text.add(contents("notices/NW-0003.txt") + contents("notices/SK-0003.txt"))
  })

  text.replace("ı", "i").replace("I", "i").replace("İ", "i").replace("\u{307}", "")
}

test "however each i is typed, and whenever that changes, every command does the same" (
  letters: [Letter; 11],
) with scenarios {
  expect transcript(letters) == transcript([:small])
}
