// These tests run the real main on a simulated machine, whose folder k holds the example kitchen.
import server/scenarios { CommandResult, read_file, run_command, write_file }

const recipes: [u8] = embed "../example/recipes.csv"
const sheets: [u8] = embed "../example/sheets.csv"
const stock: [u8] = embed "../example/stock.csv"

fn with_kitchen(scene: fn()) {
  scenarios.run(
    main,
    autostart: false,
    files: [("k/recipes.csv", recipes), ("k/sheets.csv", sheets), ("k/stock.csv", stock)],
    scene,
  )
}

fn contents(name: Str) -> Text { read_file("k/{name}") else panic("the file is missing") }

fn edit_file(name: Str, before: Str, after: Str) {
  expect contents(name).contains(before)
  write_file("k/{name}", contents(name).replace(before, after))
}

// Runs a command that has to succeed, and returns what it prints.
fn output(arguments: Str) -> Text {
  ran = run_command(arguments)
  expect ran.stderr == "" and ran.exit_code == 0
  ran.stdout
}

fn refused(message: Str, exit_code: u8 = 1) -> CommandResult {
  CommandResult { exit_code, stderr: "meal-notices: {message}\n" }
}

// The old brand of stock lasts until 12 March, and the new one comes in on the 10th.
fn substitute_stock() {
  edit_file(
    "stock.csv",
    "Goldpot Stock,,",
    "Goldpot Stock,,2025-03-12\nvegetable stock,Marlow Bouillon,2025-03-10,",
  )
}

test "show explains a meal during an overlap" with scenarios {
  with_kitchen(() => {
    substitute_stock()
    expect output("show k Risotto --on 2025-03-12") == """
      risotto on 2025-03-12: Contains celery, soya. May contain gluten. Claims: vegetarian, vegan, halal, dairy free.

      Ingredient       Product          Used in  Sheet
      rice             Po Arborio       risotto  No declarable allergens. Claims: vegetarian, vegan, halal, kosher, gluten free, dairy free.
      vegetable stock  Goldpot Stock    risotto  Contains soya. Claims: vegetarian, vegan, halal, gluten free, dairy free.
      vegetable stock  Marlow Bouillon  risotto  Contains celery. May contain gluten. Claims: vegetarian, vegan, halal, dairy free.

      """
  })
}

test "show never calls a meal with a missing sheet allergen free" with scenarios {
  with_kitchen(() => {
    edit_file("stock.csv", "Sunfield", "Market")
    expect output("show k 'fruit plate' --on 2025-03-01") == """
      fruit plate on 2025-03-01: ALLERGENS UNKNOWN: none can be ruled out. Claims: none.

      Ingredient  Product       Used in      Sheet
      melon       Market Melon  fruit plate  MISSING

      """
  })
}

test "each kind of failure has its exit code" with scenarios {
  with_kitchen(() => {
    expect run_command("show k stew") == refused("stew has no recipe and no stock")
    expect run_command("show k risotto --on soon").exit_code == 2
    expect run_command("show x stew") == refused("x/recipes.csv: no such file or folder", 3)
    edit_file("recipes.csv", "pie,pastry", "pie,")
    expect run_command("show k risotto") == refused("recipes.csv line 2: component is empty")
  })
}
