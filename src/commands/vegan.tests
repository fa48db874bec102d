// The claims that vegan brings, in a new kitchen and in one from before that rule.
import server/scenarios { run_command, write_file }
import ./harness { add_rows, attention_rows, contents, edit_file, on_march, output, refused }
import ./kitchens { with_empty_kitchen, with_risotto_only }

// Only the arborio and the Goldpot Stock spell out what vegan brings. The first notices are issued.
fn with_vegan_sheets(scene: fn()) {
  with_empty_kitchen(() => {
    add_rows(
      "recipes.csv",
      """
        risotto,arborio
        risotto,vegetable stock
        creamy risotto,risotto
        creamy risotto,cream
        chicken rice,chicken
        chicken rice,rice
        honey rice,honey
        honey rice,rice
        """,
    )
    add_rows(
      "sheets.csv",
      """
        Po Arborio,none,none,vegetarian; vegan; gluten free; dairy free
        Delta Basmati,none,none,vegan; gluten free
        Goldpot Stock,soya,none,vegetarian; vegan; gluten free; dairy free
        Fenwick Stock,soya,none,vegan; gluten free
        Tarn Stock,soya,none,gluten free
        Dale Cream,milk,none,vegetarian; gluten free
        Ashby Chicken,none,none,halal; dairy free
        Hill Honey,none,none,vegetarian; dairy free
        """,
    )
    add_rows(
      "stock.csv",
      """
        arborio,Po Arborio,,
        rice,Delta Basmati,,
        cream,Dale Cream,,
        chicken,Ashby Chicken,,
        honey,Hill Honey,,
        vegetable stock,Goldpot Stock,,
        """,
    )
    add_rows("menus.csv", "NW,risotto\nNW,creamy risotto\nNW,chicken rice\nNW,honey rice")
    add_rows("flights.csv", "2025-03-11,NW101,NW,risotto\n2025-03-21,NW305,NW,creamy risotto")
    add_rows("unused.csv", "Fenwick Stock\nTarn Stock")
    expect run_command(on_march(2, "run k")).stdout == """
      NW-0001  risotto
      NW-0002  creamy risotto
      NW-0003  chicken rice
      NW-0004  honey rice
      4 new notices, 4 outstanding.
      2 meals on flights need attention.

      """
    scene()
  })
}

test "vegan counts product by product, and only one way" with scenarios {
  with_vegan_sheets(() => {
    expect output(on_march(2, "labels k")) == """
      2025-03-02  NW-0001  risotto  Contains soya. Claims: vegetarian, vegan, gluten free, dairy free.
      2025-03-02  NW-0002  creamy risotto  Contains milk, soya. Claims: vegetarian, gluten free.
      2025-03-02  NW-0003  chicken rice  No declarable allergens. Claims: dairy free.
      2025-03-02  NW-0004  honey rice  No declarable allergens. Claims: vegetarian, dairy free.
      4 batches to print.

      """
  })
}

test "a swap to a stock that says only vegan gets no notice, but one that isn't vegan does"
    with scenarios {
  with_vegan_sheets(() => {
    _ = output(on_march(2, "ack k NW-0001 NW-0002 NW-0003 NW-0004"))
    edit_file("stock.csv", "Goldpot Stock,,", "Goldpot Stock,,2025-03-12")
    add_rows("stock.csv", "vegetable stock,Fenwick Stock,2025-03-10,")
    expect output(on_march(3, "run k"))
      == "0 new notices, 0 outstanding.\n0 meals on flights need attention.\n"
    claims = "Claims: vegetarian, vegan, gluten free, dairy free."
    expect output("show k risotto --on 2025-03-13") == """
      risotto on 2025-03-13: Contains soya. {claims}

      Ingredient       Product        Used in  Sheet
      arborio          Po Arborio     risotto  No declarable allergens. {claims}
      vegetable stock  Fenwick Stock  risotto  Contains soya. {claims}

      """

    edit_file("stock.csv", "2025-03-10,", "2025-03-10,2025-03-22")
    add_rows("stock.csv", "vegetable stock,Tarn Stock,2025-03-20,")
    expect output(on_march(4, "run k")) == """
      NW-0005  risotto
      NW-0006  creamy risotto
      2 new notices, 2 outstanding.
      1 meal on a flight needs attention.

      """

    // The Fenwick Stock is still in use, and isn't blamed.
    expect contents("notices/NW-0005.txt").contains("""
      From 2025-03-20
        vegetarian, vegan, dairy free: no longer claimed
          due to vegetable stock (Tarn Stock) in risotto

      FULL DECLARATION
      """)
    expect output(on_march(4, "printed k NW-0005 NW-0001 --from 2025-03-20")) == """
      NW-L0001  risotto  from 2025-03-20  Contains soya. Claims: gluten free.
      NW-L0002  risotto  from 2025-03-20  Contains soya. {claims}

      """
    expect run_command(on_march(3, "labels k --recorded"))
      == refused("2025-03-03 is before the last notice, which was issued on 2025-03-04")
  })
}

// These were written before vegan counted as anything else, so don't make them again.
const swap_ledger: [u8] = embed "../../golden/vegan_swap/ledger.json"
const swap_notice: [u8] = embed "../../golden/vegan_swap/NW-0002.txt"

// On 10 March, the stock gives way to one whose sheet leaves out vegetarian and dairy free. NW was
// told that the risotto loses them, and has accepted that. Its labels are printed.
fn with_old_vegan_swap(scene: fn()) {
  with_risotto_only(() => {
    add_rows("sheets.csv", "Fenwick Stock,soya,none,vegan; halal; gluten free")
    edit_file("stock.csv", "Goldpot Stock,,", "Goldpot Stock,,2025-03-09")
    add_rows("stock.csv", "vegetable stock,Fenwick Stock,2025-03-10,")
    write_file("k/ledger.json", swap_ledger)
    scene()
  })
}

test "a notice or a batch from when vegan stood alone still says the same" with scenarios {
  with_old_vegan_swap(() => {
    _ = output(on_march(3, "run k"))
    expect contents("notices/NW-0002.txt").bytes == swap_notice
    batch = "risotto  from 2025-03-10  Contains soya. Claims: vegan, halal, gluten free.\n"
    expect output("labels k --recorded").ends_with("NW-L0002  {batch}")
    expect output(on_march(3, "printed k NW-2 --from 2025-03-10")) == "NW-L0003  {batch}"
  })
}

test "in a running kitchen, a meal that gains claims gets a notice, and then new labels"
    with scenarios {
  with_old_vegan_swap(() => {
    expect run_command(on_march(3, "labels k")) == refused("notices are due, so run first")
    expect output(on_march(3, "run k"))
      == "NW-0003  risotto\n1 new notice, 1 outstanding.\n2 meals on flights need attention.\n"
    gained = "vegetarian, dairy free: now claimed"
    label = "Contains soya. Claims: vegetarian, vegan, halal, gluten free, dairy free."
    expect contents("notices/NW-0003.txt").contains("""
      CHANGES FROM NW-0002, WHICH YOU LAST ACCEPTED
      From 2025-03-10
        {gained}
          previously due to vegetable stock (Fenwick Stock) in risotto

      FULL DECLARATION
      From 2025-03-03
        {label}
      """)
    expect attention_rows() == [11, 12].map(
      day => "2025-03-{day}|NW101|NW|risotto|change not approved|NW-0003|{gained}|{label}|NW-L0002"
    )
    expect output(on_march(3, "labels k"))
      == "2025-03-10  NW-0003  risotto  {label}\n1 batch to print.\n"

    _ = output(on_march(3, "ack k NW-3"))
    _ = output(on_march(3, "printed k NW-3 --from 2025-03-10"))
    expect output(on_march(3, "run k"))
      == "0 new notices, 0 outstanding.\n0 meals on flights need attention.\n"
  })
}
