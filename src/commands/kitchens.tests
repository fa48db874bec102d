// Kitchens, and changes to them, that the tests of several subjects start from.
import ../main { with_files }
import ./harness { add_rows, edit_file }

const example = embed "../../example/"

// The kitchen in example/, whose bouillon's sheet has come before its stock.
pub fn with_kitchen(scene: fn()) {
  files = example.map(((name, bytes)) => ("k/{name}", copy bytes))
  with_files(files + [("k/unused.csv", copy "name\nMarlow Bouillon\n".bytes)], scene)
}

// The old brand of stock lasts until 12 March, and the new one comes in on the 10th.
pub fn substitute_stock() {
  edit_file(
    "stock.csv",
    "Goldpot Stock,,",
    "Goldpot Stock,,2025-03-12\nvegetable stock,Marlow Bouillon,2025-03-10,",
  )
}

pub const first_notices: List<Text> = ["NW-0001", "NW-0002", "SK-0001", "SK-0002"]

// No menu has the pudding, which shares its cream with the pie.
pub fn add_winter_pudding() {
  add_rows("recipes.csv", "winter pudding,brandy sauce\nbrandy sauce,cream\nbrandy sauce,brandy")
  add_rows("stock.csv", "brandy,Old Oak,,")
  add_rows("sheets.csv", "Old Oak,sulphites,none,vegetarian")
}
