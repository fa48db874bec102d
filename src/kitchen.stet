// Reads and checks the files that the kitchen keeps.
import time { Date }
import ./airline { Airline }
import ./cookbook { Cookbook, FiledSheet }
import ./food { Allergen, Diet, Sheet }
import ./meal { Stock }
import ./rows { InputError, Row }

pub data MenuItem { airline: Airline, meal: Text }

// One meal on one flight.
pub data Flight { date: Date, number: Text, airline: Airline, meal: Text }

pub Flight is Ordered

pub fn Flight.item(self) -> MenuItem { MenuItem { airline: @airline, meal: @meal } }

pub data Kitchen { cookbook: Cookbook, menus: Set<MenuItem>, flights: List<Flight> }

const list_separators = ascii_set(";,")

pub fn read_cookbook(recipes_csv: Str, sheets_csv: Str, stock_csv: Str) -> Cookbook {
  recipes = read_recipes(recipes_csv)
  var sheets = read_sheets(sheets_csv)
  stocks = read_stocks(stock_csv, recipes, edit sheets)
  cookbook = Cookbook { recipes, stocks, sheets }
  if cookbook.cycle() is some(cycle) {
    fail InputError {
      file: "recipes.csv",
      message: "a recipe contains itself: {cycle.join(" > ")} > {cycle[0]}",
    }
  }

  cookbook
}

fn read_recipes(text: Str) -> Map<Text, List<Text>> {
  var recipes = Map<Text, List<Text>>()
  rows.for_each("recipes.csv", text, ["recipe", "component"], row => {
    recipes.get_or_insert(row.name("recipe"), []).push_unique(row.name("component"))
  })

  recipes
}

fn read_sheets(text: Str) -> Map<Text, FiledSheet> {
  var sheets = Map<Text, FiledSheet>()
  rows.for_each("sheets.csv", text, ["product", "contains", "may_contain", "suitable_for"], row => {
    product = row.name("product")
    if sheets.has(product) { fail row.error("{row.cell("product")} already has a sheet") }
    stated = Sheet {
      contains: read_allergens(row, "contains"),
      may_contain: read_allergens(row, "may_contain"),
      suitable_for: read_diets(row),
    }

    sheets[product] = FiledSheet { product: row.text("product"), stated }
  })

  sheets
}

fn read_allergens(row: Row, column: Str) -> List<Allergen> {
  terms = split_terms(row.cell(column))

  // A cell that nobody filled in mustn't pass for "no allergens".
  if terms.is_empty() {
    fail row.error("{column} is empty: write none if the sheet says so, or leave the row out")
  }

  if terms is ["none"] { return [] }
  terms.map(
    term => Allergen.from_name(term) else fail row.error(
      "\"{term}\" isn't one of {Allergen.all.map(known => known.name).join(", ")}"
    )
  )
}

fn read_diets(row: Row) -> List<Diet> {
  terms = split_terms(row.cell("suitable_for"))
  if terms is ["none"] { return [] }
  terms.map(
    term => Diet.from_name(term)
      else fail row.error("\"{term}\" isn't one of {Diet.all.map(known => known.name).join(", ")}")
  )
}

// Turns "Tree nuts; gluten-free" into tree_nuts and gluten_free.
fn split_terms(cell: Str) -> List<Text> {
  terms = cell.split_in(list_separators).filter(term => not term.is_blank())
  terms.map(term => rows.normal_name(term).replace(" ", "_").replace("-", "_"))
}

fn read_stocks(
  text: Str,
  recipes: Map<Text, List<Text>>,
  edit sheets: Map<Text, FiledSheet>,
) -> Map<Text, List<Stock>> {
  var stocks = Map<Text, List<Stock>>(), first_spellings = Map<Text, Text>()
  rows.for_each("stock.csv", text, ["ingredient", "product", "first_day", "last_day"], row => {
    ingredient = row.name("ingredient")
    if recipes.has(ingredient) {
      fail row.error("{ingredient} is a recipe, so it can't be bought too")
    }

    first_day = row.optional_date("first_day")
    last_day = row.optional_date("last_day")
    if first_day is some(first) and last_day is some(last) and last < first {
      fail row.error("last_day is before first_day")
    }

    product = row.name("product")
    if edit sheets.get(product) is some(filed) { filed.is_stocked = true }
    stocks.get_or_insert(ingredient, []).push(Stock {
      product: first_spellings.get_or_insert(product, row.text("product")),
      sheet: sheets.get(product)?.stated.with_implied_claims(),
      first_day,
      gone_on: last_day?.plus_days(1),
    })
  })

  stocks
}

pub fn read_menus(text: Str, cookbook: Cookbook) -> Set<MenuItem> {
  var menus = Set<MenuItem>()
  rows.for_each("menus.csv", text, ["airline", "meal"], row => {
    item = read_menu_item(row)
    if not cookbook.has(item.meal) { fail row.error("{item.meal} has no recipe and no stock") }
    _ = menus.add(item)
  })

  menus
}

// Returns the flights from today onward. Earlier ones may name meals that have since been dropped.
pub fn read_flights(text: Str, menus: Set<MenuItem>, today: Date) -> List<Flight> {
  var flights = Set<Flight>()
  rows.for_each("flights.csv", text, ["date", "flight", "airline", "meal"], row => {
    date = row.date("date")
    if date < today { return }
    item = read_menu_item(row)
    if not menus.has(item) {
      fail row.error("menus.csv has no {item.meal} for {item.airline}")
    }

    _ = flights.add(Flight {
      date,
      number: row.text("flight"),
      airline: item.airline,
      meal: item.meal,
    })
  })

  flights.keys()
}

pub fn read_unused(text: Str) -> List<Text> {
  var names = List<Text>()
  rows.for_each("unused.csv", text, ["name"], row => names.push(row.name("name")))
  names
}

fn read_menu_item(row: Row) -> MenuItem {
  code = airline.parse(row.cell("airline"))
    else fail row.error("airline must be a code of 1 to 32 letters and digits")
  MenuItem { airline: code, meal: row.name("meal") }
}
