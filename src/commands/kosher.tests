// Shellfish rules out kosher, in a new kitchen and in one from before that rule.
import server/scenarios { run_command, write_file }
import ./harness { add_rows, attention_rows, contents, on_march, output }
import ./kitchens { with_empty_kitchen }

// The rice gives way on 20 March to one that isn't kosher.
fn with_prawn_rice(scene: fn()) {
  with_empty_kitchen(() => {
    add_rows("recipes.csv", "prawn rice,prawn\nprawn rice,rice")
    add_rows(
      "sheets.csv",
      """
        Bay Prawn,crustaceans,none,halal; kosher
        Po Arborio,none,none,halal; kosher
        Delta Basmati,none,none,halal
        """,
    )
    add_rows(
      "stock.csv",
      """
        prawn,Bay Prawn,,
        rice,Po Arborio,,2025-03-19
        rice,Delta Basmati,2025-03-20,
        """,
    )
    add_rows("menus.csv", "NW,prawn rice")
    add_rows("flights.csv", "2025-03-11,NW101,NW,prawn rice")
    scene()
  })
}

test "prawns lose kosher with a warning, but fish and traces don't" with scenarios {
  with_prawn_rice(() => {
    add_rows("recipes.csv", "salmon nori,salmon\nsalmon nori,nori")
    add_rows("stock.csv", "salmon,Loch Salmon,,\nnori,Kelp House Nori,,")
    add_rows("sheets.csv", "Loch Salmon,fish,none,halal; kosher")
    add_rows("sheets.csv", "Kelp House Nori,none,molluscs,halal; kosher")
    add_rows("menus.csv", "NW,salmon nori")
    warning = "meal-notices: warning: sheets.csv: the allergens of Bay Prawn rule out kosher\n"
    expect run_command(on_march(3, "run k")).stderr == warning
    ran = run_command(on_march(3, "labels k"))
    expect ran.stderr == warning and ran.stdout == """
      2025-03-03  NW-0001  prawn rice  Contains crustaceans. Claims: halal.
      2025-03-03  NW-0002  salmon nori  Contains fish. May contain molluscs. Claims: halal, kosher.
      2 batches to print.

      """
  })
}

// These were written while prawns could be kosher, so don't make them again. NW has accepted both
// of its notices, and the labels are printed.
const prawn_ledger: [u8] = embed "../../golden/kosher_prawns/ledger.json"
const prawn_notice: [u8] = embed "../../golden/kosher_prawns/NW-0002.txt"

test "a notice or a batch from when prawns could be kosher still says the same" with scenarios {
  with_prawn_rice(() => {
    write_file("k/ledger.json", prawn_ledger)
    expect run_command(on_march(3, "run k")).exit_code == 0
    expect contents("notices/NW-0002.txt").bytes == prawn_notice
    expect output("labels k --recorded").starts_with(
      "NW-L0001  prawn rice  from 2025-03-02  Contains crustaceans. Claims: halal, kosher.\n"
    )
  })
}

test "in a running kitchen, a meal that loses kosher has changed like any other" with scenarios {
  with_prawn_rice(() => {
    write_file("k/ledger.json", prawn_ledger)
    expect run_command(on_march(3, "run k")).stdout
      == "NW-0003  prawn rice\n1 new notice, 1 outstanding.\n1 meal on a flight needs attention.\n"
    expect contents("notices/NW-0003.txt").contains("""
      CHANGES FROM NW-0002, WHICH YOU LAST ACCEPTED
      2025-03-03 to 2025-03-19
        kosher: no longer claimed
          due to prawn (Bay Prawn) in prawn rice

      """)
    label = "Contains crustaceans. Claims: halal."
    expect attention_rows() == [
      "2025-03-11|NW101|NW|prawn rice|label unsafe|NW-0003|kosher: no longer claimed|{label}|NW-L0001",
    ]
    expect run_command(on_march(3, "labels k")).stdout
      == "2025-03-03  NW-0003  prawn rice  {label}\n1 batch to print.\n"
  })
}
