// These tests run the real main on a simulated machine, whose folder k holds the example kitchen.
import server/scenarios { remove_file, run_command, write_file }
import ./commands/harness {
  add_rows, attention_rows, contents, edit_file, on_march, output, refused,
}
import ./commands/kitchens {
  first_notices, substitute_stock, with_empty_kitchen, with_kitchen, with_risotto_only,
  with_substitution,
}
import ./samples { march }

// Only this file can see main, so the tests in commands/ start it through here.
pub fn with_files(files: [(Text, List<u8>)], scene: fn()) {
  borrowed = files.map(file => (file.0[..], file.1[..]))
  scenarios.run(main, autostart: false, files: borrowed, scene)
}

test "each kind of failure has its exit code" with scenarios {
  with_kitchen(() => {
    expect run_command("status k") == refused("no notice has been issued in that folder")
    expect run_command("show k stew") == refused("stew has no recipe and no stock")
    expect run_command("show k risotto --on soon").exit_code == 2
    expect run_command("show x stew") == refused("x/recipes.csv: no such file or folder", 3)
    edit_file("recipes.csv", "pie,pastry", "pie,")
    expect run_command("show k risotto") == refused("recipes.csv line 2: component is empty")
  })
}

test "a run can't be dated in the future, or before the last notice" with scenarios {
  with_kitchen(() => {
    expect run_command("run k --today 2205-03-03") == refused("2205-03-03 is in the future")
    _ = output(on_march(3, "run k"))
    expect run_command(on_march(2, "run k"))
      == refused("2025-03-02 is before the last notice, which was issued on 2025-03-03")
  })
}

// The simulated clock starts on 1 March 2027.
test "no command can be dated tomorrow, or before any airline's last notice" with scenarios {
  with_kitchen(() => {
    _ = output(on_march(3, "run k"))
    edit_file("sheets.csv", "Melon,none", "Melon,lupin")
    expect output(on_march(5, "run k")).starts_with("SK-0003  fruit plate\n1 new notice")
    command = each("run k", "ack k NW-1", "printed k NW-1", "labels k")
    expect run_command("{command} --today 2027-03-02") == refused("2027-03-02 is in the future")
    expect run_command(on_march(4, command))
      == refused("2025-03-04 is before the last notice, which was issued on 2025-03-05")
    _ = output("{command} --today {each("2025-03-05", "2027-03-01")}")
  })
}

test "with no date given, each command uses today's" with scenarios {
  with_kitchen(() => {
    _ = output("run k")
    _ = output("ack k NW-1")
    expect output("status k --all")
      .contains("NW-0001  chicken pie  2027-03-01  acknowledged 2027-03-01\n")
    expect output("show k risotto").starts_with("risotto on 2027-03-01:")
  })
}

test "stock that has gone isn't copied into new notices" with scenarios {
  with_kitchen(() => {
    substitute_stock()
    (day, is_kept) = each((12, true), (13, false))
    _ = output(on_march(day, "run k"))
    expect contents("ledger.json").contains("Goldpot") == is_kept
  })
}

test "a second delivery of the same product adds nothing to a notice" with scenarios {
  with_substitution(() => {
    drafts = output(on_march(3, "run k --dry-run"))
    delivery = "vegetable stock,{each("Marlow", "MARLOW")} Bouillon,2025-03-11,2025-03-14\n"
    write_file("k/stock.csv", contents("stock.csv") + delivery)
    expect output(on_march(3, "run k --dry-run")) == drafts
  })
}

test "weekly deliveries of one product leave a ledger no larger than one row does" with scenarios {
  with_kitchen(() => {
    overlap = each(0, 1)
    weeks = List.filled_by(52, week => {
      days = [7 * week, 7 * week + 6 + overlap].filter_map(day => march(1).plus_days(day))
      "rice,Po Arborio,{days[0]},{if week == 51 { "" } else { "{days[1]}" }}"
    })

    stock = contents("stock.csv")
    var sizes = List<Int>()
    for rows in ["rice,Po Arborio,2025-03-01,", weeks.join("\n")] {
      write_file("k/stock.csv", stock.replace("rice,Po Arborio,,", rows))
      _ = output(on_march(3, "run k"))
      sizes.push(contents("ledger.json").size)
      for notice in first_notices { remove_file("k/notices/{notice}.txt") }
      for name in ["ledger.json", "attention.csv"] { remove_file("k/{name}") }
    }

    expect sizes[1] == sizes[0]
  })
}

test "a day between two deliveries of one product is still unknown" with scenarios {
  with_risotto_only(() => {
    edit_file("stock.csv", "Arborio,,", "Arborio,2025-03-01,2025-03-08")
    add_rows("stock.csv", "rice,Po Arborio,2025-03-08,2025-03-14")
    add_rows("stock.csv", "rice,Po Arborio,2025-03-15,2025-03-21\nrice,Po Arborio,2025-03-23,")
    _ = run_command(on_march(3, "run k"))
    ran = run_command(on_march(3, "labels k"))
    expect ran.stderr == "meal-notices: warning: rice (no stock listed) is needed on 2025-03-22\n"
    expect ran.stdout.lines()[1..]
      == ["2025-03-22  NW-0001  risotto  WAIT: allergens unknown", "1 batch to print."]
  })
}

// Only the arborio and the Goldpot Stock spell out what vegan brings. The first notices are issued.
fn with_vegan_sheets(scene: fn()) {
  with_empty_kitchen(() => {
    add_rows(
      "recipes.csv",
      """
        risotto,arborio
        risotto,vegetable stock
        creamy risotto,risotto
        creamy risotto,cream
        chicken rice,chicken
        chicken rice,rice
        honey rice,honey
        honey rice,rice
        """,
    )
    add_rows(
      "sheets.csv",
      """
        Po Arborio,none,none,vegetarian; vegan; gluten free; dairy free
        Delta Basmati,none,none,vegan; gluten free
        Goldpot Stock,soya,none,vegetarian; vegan; gluten free; dairy free
        Fenwick Stock,soya,none,vegan; gluten free
        Tarn Stock,soya,none,gluten free
        Dale Cream,milk,none,vegetarian; gluten free
        Ashby Chicken,none,none,halal; dairy free
        Hill Honey,none,none,vegetarian; dairy free
        """,
    )
    add_rows(
      "stock.csv",
      """
        arborio,Po Arborio,,
        rice,Delta Basmati,,
        cream,Dale Cream,,
        chicken,Ashby Chicken,,
        honey,Hill Honey,,
        vegetable stock,Goldpot Stock,,
        """,
    )
    add_rows("menus.csv", "NW,risotto\nNW,creamy risotto\nNW,chicken rice\nNW,honey rice")
    add_rows("flights.csv", "2025-03-11,NW101,NW,risotto\n2025-03-21,NW305,NW,creamy risotto")
    add_rows("unused.csv", "Fenwick Stock\nTarn Stock")
    expect run_command(on_march(2, "run k")).stdout == """
      NW-0001  risotto
      NW-0002  creamy risotto
      NW-0003  chicken rice
      NW-0004  honey rice
      4 new notices, 4 outstanding.
      2 meals on flights need attention.

      """
    scene()
  })
}

test "vegan counts product by product, and only one way" with scenarios {
  with_vegan_sheets(() => {
    expect output(on_march(2, "labels k")) == """
      2025-03-02  NW-0001  risotto  Contains soya. Claims: vegetarian, vegan, gluten free, dairy free.
      2025-03-02  NW-0002  creamy risotto  Contains milk, soya. Claims: vegetarian, gluten free.
      2025-03-02  NW-0003  chicken rice  No declarable allergens. Claims: dairy free.
      2025-03-02  NW-0004  honey rice  No declarable allergens. Claims: vegetarian, dairy free.
      4 batches to print.

      """
  })
}

test "a swap to a stock that says only vegan gets no notice, but one that isn't vegan does"
    with scenarios {
  with_vegan_sheets(() => {
    _ = output(on_march(2, "ack k NW-0001 NW-0002 NW-0003 NW-0004"))
    edit_file("stock.csv", "Goldpot Stock,,", "Goldpot Stock,,2025-03-12")
    add_rows("stock.csv", "vegetable stock,Fenwick Stock,2025-03-10,")
    expect output(on_march(3, "run k"))
      == "0 new notices, 0 outstanding.\n0 meals on flights need attention.\n"
    claims = "Claims: vegetarian, vegan, gluten free, dairy free."
    expect output("show k risotto --on 2025-03-13") == """
      risotto on 2025-03-13: Contains soya. {claims}

      Ingredient       Product        Used in  Sheet
      arborio          Po Arborio     risotto  No declarable allergens. {claims}
      vegetable stock  Fenwick Stock  risotto  Contains soya. {claims}

      """

    edit_file("stock.csv", "2025-03-10,", "2025-03-10,2025-03-22")
    add_rows("stock.csv", "vegetable stock,Tarn Stock,2025-03-20,")
    expect output(on_march(4, "run k")) == """
      NW-0005  risotto
      NW-0006  creamy risotto
      2 new notices, 2 outstanding.
      1 meal on a flight needs attention.

      """

    // The Fenwick Stock is still in use, and isn't blamed.
    expect contents("notices/NW-0005.txt").contains("""
      From 2025-03-20
        vegetarian, vegan, dairy free: no longer claimed
          due to vegetable stock (Tarn Stock) in risotto

      FULL DECLARATION
      """)
    expect output(on_march(4, "printed k NW-0005 NW-0001 --from 2025-03-20")) == """
      NW-L0001  risotto  from 2025-03-20  Contains soya. Claims: gluten free.
      NW-L0002  risotto  from 2025-03-20  Contains soya. {claims}

      """
    expect run_command(on_march(3, "labels k --recorded"))
      == refused("2025-03-03 is before the last notice, which was issued on 2025-03-04")
  })
}

// These were written before vegan counted as anything else, so don't make them again.
const swap_ledger: [u8] = embed "../golden/vegan_swap/ledger.json"
const swap_notice: [u8] = embed "../golden/vegan_swap/NW-0002.txt"

// On 10 March, the stock gives way to one whose sheet leaves out vegetarian and dairy free. NW was
// told that the risotto loses them, and has accepted that. Its labels are printed.
fn with_old_vegan_swap(scene: fn()) {
  with_risotto_only(() => {
    add_rows("sheets.csv", "Fenwick Stock,soya,none,vegan; halal; gluten free")
    edit_file("stock.csv", "Goldpot Stock,,", "Goldpot Stock,,2025-03-09")
    add_rows("stock.csv", "vegetable stock,Fenwick Stock,2025-03-10,")
    write_file("k/ledger.json", swap_ledger)
    scene()
  })
}

test "a notice or a batch from when vegan stood alone still says the same" with scenarios {
  with_old_vegan_swap(() => {
    _ = output(on_march(3, "run k"))
    expect contents("notices/NW-0002.txt").bytes == swap_notice
    batch = "risotto  from 2025-03-10  Contains soya. Claims: vegan, halal, gluten free.\n"
    expect output("labels k --recorded").ends_with("NW-L0002  {batch}")
    expect output(on_march(3, "printed k NW-2 --from 2025-03-10")) == "NW-L0003  {batch}"
  })
}

test "in a running kitchen, a meal that gains claims gets a notice, and then new labels"
    with scenarios {
  with_old_vegan_swap(() => {
    expect run_command(on_march(3, "labels k")) == refused("notices are due, so run first")
    expect output(on_march(3, "run k"))
      == "NW-0003  risotto\n1 new notice, 1 outstanding.\n2 meals on flights need attention.\n"
    gained = "vegetarian, dairy free: now claimed"
    label = "Contains soya. Claims: vegetarian, vegan, halal, gluten free, dairy free."
    expect contents("notices/NW-0003.txt").contains("""
      CHANGES FROM NW-0002, WHICH YOU LAST ACCEPTED
      From 2025-03-10
        {gained}
          previously due to vegetable stock (Fenwick Stock) in risotto

      FULL DECLARATION
      From 2025-03-03
        {label}
      """)
    expect attention_rows() == [11, 12].map(
      day => "2025-03-{day}|NW101|NW|risotto|change not approved|NW-0003|{gained}|{label}|NW-L0002"
    )
    expect output(on_march(3, "labels k"))
      == "2025-03-10  NW-0003  risotto  {label}\n1 batch to print.\n"

    _ = output(on_march(3, "ack k NW-3"))
    _ = output(on_march(3, "printed k NW-3 --from 2025-03-10"))
    expect output(on_march(3, "run k"))
      == "0 new notices, 0 outstanding.\n0 meals on flights need attention.\n"
  })
}

// The rice gives way on 20 March to one that isn't kosher.
fn with_prawn_rice(scene: fn()) {
  with_empty_kitchen(() => {
    add_rows("recipes.csv", "prawn rice,prawn\nprawn rice,rice")
    add_rows(
      "sheets.csv",
      """
        Bay Prawn,crustaceans,none,halal; kosher
        Po Arborio,none,none,halal; kosher
        Delta Basmati,none,none,halal
        """,
    )
    add_rows(
      "stock.csv",
      """
        prawn,Bay Prawn,,
        rice,Po Arborio,,2025-03-19
        rice,Delta Basmati,2025-03-20,
        """,
    )
    add_rows("menus.csv", "NW,prawn rice")
    add_rows("flights.csv", "2025-03-11,NW101,NW,prawn rice")
    scene()
  })
}

test "prawns lose kosher with a warning, but fish and traces don't" with scenarios {
  with_prawn_rice(() => {
    add_rows("recipes.csv", "salmon nori,salmon\nsalmon nori,nori")
    add_rows("stock.csv", "salmon,Loch Salmon,,\nnori,Kelp House Nori,,")
    add_rows("sheets.csv", "Loch Salmon,fish,none,halal; kosher")
    add_rows("sheets.csv", "Kelp House Nori,none,molluscs,halal; kosher")
    add_rows("menus.csv", "NW,salmon nori")
    warning = "meal-notices: warning: sheets.csv: the allergens of Bay Prawn rule out kosher\n"
    expect run_command(on_march(3, "run k")).stderr == warning
    ran = run_command(on_march(3, "labels k"))
    expect ran.stderr == warning and ran.stdout == """
      2025-03-03  NW-0001  prawn rice  Contains crustaceans. Claims: halal.
      2025-03-03  NW-0002  salmon nori  Contains fish. May contain molluscs. Claims: halal, kosher.
      2 batches to print.

      """
  })
}

// These were written while prawns could be kosher, so don't make them again. NW has accepted both
// of its notices, and the labels are printed.
const prawn_ledger: [u8] = embed "../golden/kosher_prawns/ledger.json"
const prawn_notice: [u8] = embed "../golden/kosher_prawns/NW-0002.txt"

test "a notice or a batch from when prawns could be kosher still says the same" with scenarios {
  with_prawn_rice(() => {
    write_file("k/ledger.json", prawn_ledger)
    expect run_command(on_march(3, "run k")).exit_code == 0
    expect contents("notices/NW-0002.txt").bytes == prawn_notice
    expect output("labels k --recorded").starts_with(
      "NW-L0001  prawn rice  from 2025-03-02  Contains crustaceans. Claims: halal, kosher.\n"
    )
  })
}

test "in a running kitchen, a meal that loses kosher has changed like any other" with scenarios {
  with_prawn_rice(() => {
    write_file("k/ledger.json", prawn_ledger)
    expect run_command(on_march(3, "run k")).stdout
      == "NW-0003  prawn rice\n1 new notice, 1 outstanding.\n1 meal on a flight needs attention.\n"
    expect contents("notices/NW-0003.txt").contains("""
      CHANGES FROM NW-0002, WHICH YOU LAST ACCEPTED
      2025-03-03 to 2025-03-19
        kosher: no longer claimed
          due to prawn (Bay Prawn) in prawn rice

      """)
    label = "Contains crustaceans. Claims: halal."
    expect attention_rows() == [
      "2025-03-11|NW101|NW|prawn rice|label unsafe|NW-0003|kosher: no longer claimed|{label}|NW-L0001",
    ]
    expect run_command(on_march(3, "labels k")).stdout
      == "2025-03-03  NW-0003  prawn rice  {label}\n1 batch to print.\n"
  })
}
