// Kitchens, and changes to them, that the tests of several subjects start from.
import ../main { with_files }
import ./harness { add_rows, edit_file, headings, on_march, output }

const example = embed "../../example/"

// The kitchen in example/, whose bouillon's sheet has come before its stock.
pub fn with_kitchen(scene: fn()) {
  files = example.map(((name, bytes)) => ("k/{name}", copy bytes))
  with_files(files + [("k/unused.csv", copy "name\nMarlow Bouillon\n".bytes)], scene)
}

// The old brand of stock lasts until 12 March, and the new one comes in on the 10th.
pub fn substitute_stock() {
  edit_file(
    "stock.csv",
    "Goldpot Stock,,",
    "Goldpot Stock,,2025-03-12\nvegetable stock,Marlow Bouillon,2025-03-10,",
  )
}

pub const first_notices: List<Text> = ["NW-0001", "NW-0002", "SK-0001", "SK-0002"]

// Both airlines accept their first declarations, and then the stock is substituted.
pub fn with_substitution(scene: fn()) {
  with_kitchen(() => {
    _ = output(on_march(3, "run k"))
    _ = output(on_march(3, "ack k NW-1 NW-2 SK-1 SK-2"))
    substitute_stock()
    scene()
  })
}

// No menu has the pudding, which shares its cream with the pie.
pub fn add_winter_pudding() {
  add_rows("recipes.csv", "winter pudding,brandy sauce\nbrandy sauce,cream\nbrandy sauce,brandy")
  add_rows("stock.csv", "brandy,Old Oak,,")
  add_rows("sheets.csv", "Old Oak,sulphites,none,vegetarian")
}

// Each file has only its headings.
pub fn with_empty_kitchen(scene: fn()) {
  with_files(headings.map((name, heading) => ("k/{name}", "{heading}\n".into_bytes())), scene)
}

// A kitchen that has had no run, and serves one airline the example's risotto on two flights.
pub fn with_risotto_only(scene: fn()) {
  with_empty_kitchen(() => {
    add_rows("recipes.csv", "risotto,rice\nrisotto,vegetable stock")
    add_rows(
      "sheets.csv",
      """
        Goldpot Stock,soya,none,vegetarian; vegan; halal; gluten free; dairy free
        Marlow Bouillon,celery,gluten,vegetarian; vegan; halal; dairy free
        Po Arborio,none,none,vegetarian; vegan; halal; kosher; gluten free; dairy free
        """,
    )
    add_rows("stock.csv", "rice,Po Arborio,,\nvegetable stock,Goldpot Stock,,")
    add_rows("menus.csv", "NW,risotto")
    add_rows("flights.csv", "2025-03-11,NW101,NW,risotto\n2025-03-12,NW101,NW,risotto")
    add_rows("unused.csv", "Marlow Bouillon")
    scene()
  })
}

// What that kitchen's first run prints.
pub const first_risotto: Text =
  "NW-0001  risotto\n1 new notice, 1 outstanding.\n2 meals on flights need attention.\n"
