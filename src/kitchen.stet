// Reads and checks the files that the kitchen keeps.
import time { Date }
import ./airline { Airline }
import ./cookbook { Cookbook }
import ./food { Allergen, Diet }
import ./names { Name, NameKey }
import ./products { Products, SheetRow, StockRow }
import ./rows { InputError, Row }
import ./typed_sheet { TypedSheet, has_no_kosher_shellfish }

pub data MenuItem { airline: Airline, meal: NameKey }

// One meal on one flight.
pub data Flight { date: Date, number: Text, airline: Airline, meal: Name }

pub Flight is Ordered

pub fn Flight.item(self) -> MenuItem { MenuItem { airline: @airline, meal: @meal.key } }

pub data Kitchen {
  cookbook: Cookbook,
  products: Products,
  menus: Set<MenuItem>,
  flights: List<Flight>,
}

const list_separators = ascii_set(";,")

pub fn read_cookbook(recipes_csv: Str, sheets_csv: Str, stock_csv: Str) -> (Cookbook, Products) {
  claim if succeeds { has_no_kosher_shellfish(result.0.stocks) }

  var cookbook = read_recipes(recipes_csv)
  sheets = read_sheets(sheets_csv)
  stock_rows = read_stock_rows(stock_csv, cookbook)
  products = Products(sheets, stock_rows)
  for row in stock_rows {
    invariant has_no_kosher_shellfish(cookbook.stocks)

    cookbook.add_stock(row.ingredient, products.stock_of(row))
  }

  if cookbook.cycle() is some(keys) {
    cycle = keys.map(key => "{cookbook.name(key)}")
    fail InputError {
      file: "recipes.csv",
      message: "a recipe contains itself: {cycle.join(" > ")} > {cycle[0]}",
    }
  }

  (cookbook, products)
}

fn read_recipes(text: Str) -> Cookbook {
  var cookbook = Cookbook {}
  rows.for_each("recipes.csv", text, ["recipe", "component"], row => {
    cookbook.add_component(row.name("recipe"), row.name("component"))
  })

  cookbook
}

fn read_sheets(text: Str) -> Map<NameKey, SheetRow> {
  var sheets = Map<NameKey, SheetRow>()
  rows.for_each("sheets.csv", text, ["product", "contains", "may_contain", "suitable_for"], row => {
    product = row.name_as_typed("product")
    if sheets.has(product.key) { fail row.error("{product} already has a sheet") }
    typed = TypedSheet {
      contains: read_allergens(row, "contains"),
      may_contain: read_allergens(row, "may_contain"),
      suitable_for: read_diets(row),
    }

    sheets[product.key] = SheetRow { product, typed }
  })

  sheets
}

fn read_allergens(row: Row, column: Str) -> List<Allergen> {
  terms = split_terms(row.cell(column))

  // A cell that nobody filled in mustn't pass for "no allergens".
  if terms.is_empty() {
    fail row.error("{column} is empty: write none if the sheet says so, or leave the row out")
  }

  if terms is ["none"] { return [] }
  terms.map(
    term => Allergen.from_name(names.with_plain_i(term)) else fail row.error(
      "\"{term}\" isn't one of {Allergen.all.map(known => known.name).join(", ")}"
    )
  )
}

fn read_diets(row: Row) -> List<Diet> {
  terms = split_terms(row.cell("suitable_for"))
  if terms is ["none"] { return [] }
  terms.map(
    term => Diet.from_name(names.with_plain_i(term))
      else fail row.error("\"{term}\" isn't one of {Diet.all.map(known => known.name).join(", ")}")
  )
}

// Turns "Tree nuts; gluten-free" into tree_nuts and gluten_free.
fn split_terms(cell: Str) -> List<Text> {
  terms = cell.split_in(list_separators).filter(term => not term.is_blank())
  terms.map(term => Str(Name(term).spelling).replace(" ", "_").replace("-", "_"))
}

fn read_stock_rows(text: Str, cookbook: Cookbook) -> List<StockRow> {
  var stock_rows = List<StockRow>()
  rows.for_each("stock.csv", text, ["ingredient", "product", "first_day", "last_day"], row => {
    ingredient = row.name("ingredient")
    if cookbook.recipes.has(ingredient.key) {
      fail row.error("{ingredient} is a recipe, so it can't be bought too")
    }

    first_day = row.optional_date("first_day")
    last_day = row.optional_date("last_day")
    if first_day is some(first) and last_day is some(last) and last < first {
      fail row.error("last_day is before first_day")
    }

    product = row.name_as_typed("product")
    stock_rows.push(StockRow { ingredient, product, first_day, gone_on: last_day?.plus_days(1) })
  })

  stock_rows
}

pub fn read_menus(text: Str, cookbook: Cookbook) -> Set<MenuItem> {
  var menus = Set<MenuItem>()
  rows.for_each("menus.csv", text, ["airline", "meal"], row => {
    item = read_menu_item(row)
    if not cookbook.has(item.meal) {
      fail row.error("{row.name("meal")} has no recipe and no stock")
    }

    _ = menus.add(item)
  })

  menus
}

// Returns the flights from today onward. Earlier ones may name meals that have since been dropped.
pub fn read_flights(
  text: Str,
  cookbook: Cookbook,
  menus: Set<MenuItem>,
  today: Date,
) -> List<Flight> {
  var flights = Set<Flight>()
  rows.for_each("flights.csv", text, ["date", "flight", "airline", "meal"], row => {
    date = row.date("date")
    if date < today { return }
    item = read_menu_item(row)
    if not menus.has(item) {
      fail row.error("menus.csv has no {row.name("meal")} for {item.airline}")
    }

    _ = flights.add(Flight {
      date,
      number: row.text("flight"),
      airline: item.airline,
      meal: cookbook.name(item.meal),
    })
  })

  flights.keys()
}

pub fn read_unused(text: Str) -> List<NameKey> {
  var keys = List<NameKey>()
  rows.for_each("unused.csv", text, ["name"], row => keys.push(row.name("name").key))
  keys
}

fn read_menu_item(row: Row) -> MenuItem {
  code = airline.parse(row.cell("airline"))
    else fail row.error("airline must be a code of 1 to 32 letters and digits")
  MenuItem { airline: code, meal: row.name("meal").key }
}
