import unicode
import ./samples { key, march }
import ./wording

pub fn cookbook_of(
  recipes: Str = "soup,broth",
  sheets: Str = "B1,soya,none,",
  stock: Str = "broth,B1,,",
) -> Cookbook {
  read_cookbook(
    "recipe,component\n{recipes}",
    "product,contains,may_contain,suitable_for\n{sheets}",
    "ingredient,product,first_day,last_day\n{stock}",
  ).0
}

fn label_of(sheets: Str) -> Text {
  wording.label(cookbook_of(sheets: sheets).meal(key("soup")).declaration_on(march(1)))
}

fn refusal<T>(read: fn() -> T fails InputError) -> Text {
  _ = read() catch e { return e.describe() }
  "accepted"
}

test "a spreadsheet's export is read, whatever its case, spacing and extra columns" {
  (cookbook, _) = read_cookbook(
    "\u{feff}Grams, Component ,Recipe\r\n5,Veg  Broth,Soup\r\n,,\r\n9,nuts, SOUP \r\n",
    "product,contains,may_contain,suitable_for\nb1,\"Soya, celery\",None,Gluten-free\nN,Tree nuts;,peanuts,gluten free",
    "ingredient,product,first_day,last_day\nveg broth,B1,,\nnuts,n,,9999-12-31",
  )
  expect cookbook.meal(key("soup")).declaration_on(march(1)) == food.Declaration {
    is_complete: true,
    contains: [:celery, :soya, :tree_nuts],
    may_contain: [:peanuts],
    suitable_for: [:gluten_free],
  }
}

test "a recipe stays whole, however its accents and capitals are typed" {
  cookbook = cookbook_of(recipes: "crème,broth\n{each("CRÈME", "cre\u{300}me")},egg")
  expect cookbook.recipes.values() == [[key("broth"), key("egg")]]
}

test "each name is printed in lower case, as recipes.csv or else stock.csv first spells it" {
  cookbook = cookbook_of(
    recipes: "Tepsi,Fırın\nFIRIN,Kıyma\nTEPSİ,KIYMA",
    stock: "KIYMA,B1,,\nSarımsak,B1,,\nSARIMSAK,B1,,",
  )
  [mince] = cookbook.meal(key("tepsi")).ingredients else panic("it has one ingredient")
  expect mince.name == "kıyma" and mince.routes == ["tepsi", "tepsi > fırın"]
  expect cookbook.name(key("sarimsak")).spelling == "sarımsak"
  expect refusal(() => cookbook_of(recipes: "fırın,FIRIN"))
    == "recipes.csv: a recipe contains itself: fırın > fırın"
}

// Returns each character with this Unicode property, apart from those that no cell may hold.
fn chars_with(property: Str) -> List<Char> {
  bounds = unicode.property_ranges(property) else panic("Unicode has no such property")
  var found = List<Char>()
  for range in bounds.chunks(2) {
    for code in range[0]..=range[1] {
      if Char.of(u32(code)) is some(c) and not c.is_unsafe_to_print() { found.push(c) }
    }
  }

  found
}

fn is_one_recipe(name: Str, other: Str) -> Bool {
  cookbook_of(recipes: "{name},broth\n{other},egg").recipes.values() == [[key("broth"), key("egg")]]
}

test "no kind of space or invisible character splits a recipe in two" {
  for c in chars_with("White_Space") { expect is_one_recipe("crème pie", "{c}crème{c}{c}pie{c}") }

  for c in chars_with("Default_Ignorable_Code_Point") {
    expect is_one_recipe("crème pie", "{c} cre{c}\u{300}me {c} pie{c}")
  }
}

test "a name that has nothing to see is empty" {
  expect refusal(() => cookbook_of(recipes: "{each("\u{200b}", "\u{feff} \u{ad}")},egg"))
    == "recipes.csv line 2: recipe is empty"
}

test "each allergen and claim in the README is read as itself" {
  allergens = "celery, crustaceans, eggs, fish, gluten, lupin, milk, molluscs, mustard, peanuts, "
    + "sesame, soya, sulphites, tree nuts"
  for allergen in allergens.split_text(", ") {
    expect label_of("B1,{allergen},none,") == "Contains {allergen}. Claims: none."
    expect label_of("B1,none,{allergen},") == "May contain {allergen}. Claims: none."
  }

  for diet in "vegetarian, vegan, halal, kosher, gluten free, dairy free".split_text(", ") {
    claims = if diet == "vegan" { "vegetarian, vegan, dairy free" } else { diet }
    expect label_of("B1,none,none,{diet}") == "No declarable allergens. Claims: {claims}."
  }
}

test "what vegan brings comes once, in the usual order, whether or not it's typed in" {
  typed = each("", "; vegetarian", "; dairy free", "; dairy free; vegan; vegetarian")
  expect label_of("B1,soya,none,halal; Vegan{typed}")
    == "Contains soya. Claims: vegetarian, vegan, halal, dairy free."
}

test "vegetarian and dairy free don't make vegan" {
  expect label_of("B1,none,none,vegetarian; dairy free")
    == "No declarable allergens. Claims: vegetarian, dairy free."
}

test "a sheet's allergens overrule each claim that vegan brings, as if it were typed in" {
  (allergens, label) = each(
    ("none,milk", "May contain milk. Claims: vegetarian, vegan."),
    ("none,fish", "May contain fish. Claims: vegetarian, vegan, dairy free."),
    ("milk,none", "Contains milk. Claims: vegetarian."),
    ("eggs,none", "Contains eggs. Claims: vegetarian, dairy free."),
    ("fish,none", "Contains fish. Claims: dairy free."),
    ("fish,milk", "Contains fish. May contain milk. Claims: none."),
  )
  expect label_of("B1,{allergens},vegan{each("", "; vegetarian; dairy free")}") == label
}

test "a sheet's halal always stands, and its kosher unless it contains crustaceans or molluscs" (
  contains: List<Allergen>,
  may_contain: List<Allergen>,
) {
  cells = [contains, may_contain].map(listed => "\"{wording.allergen_list(listed)}\"")
  is_shellfish = contains.any(allergen => allergen is :crustaceans | :molluscs)
  expect label_of("B1,{cells.join(",")},kosher; halal; Kosher")
    .ends_with(if is_shellfish { "Claims: halal." } else { "Claims: halal, kosher." })
}

test "stock is in use on its first and last days" {
  soup = cookbook_of(stock: "broth,B1,2025-03-05,2025-03-05").meal(key("soup"))
  expect soup.declaration_on(march(5)).contains == [:soya]
  expect not soup.declaration_on(march(each(4, 6))).is_complete
}

test "a product with no row has no sheet" {
  expect not cookbook_of(sheets: "").meal(key("soup")).declaration_on(march(1)).is_complete
}

test "a sheet that's blank, misspelled or repeated is refused" {
  expect refusal(() => cookbook_of(sheets: "B1,{each("", " ; ")},none,"))
    == "sheets.csv line 2: contains is empty: write none if the sheet says so, or leave the row out"
  expect refusal(() => cookbook_of(sheets: "B1,none,,")).contains("may_contain is empty")
  expect refusal(() => cookbook_of(sheets: "B1,penuts,none,"))
    .contains("\"penuts\" isn't one of celery,")
  expect refusal(() => cookbook_of(sheets: "B1,none;milk,none,")).contains("\"none\" isn't")
  expect refusal(() => cookbook_of(sheets: "B1,none,none,keto")).contains("\"keto\" isn't")
  expect refusal(() => cookbook_of(sheets: "B1,milk,none,\nb1,none,none,"))
    == "sheets.csv line 3: b1 already has a sheet"
}

test "impossible stock is refused" {
  expect refusal(() => cookbook_of(stock: "broth,B1,2025-03-05,2025-03-04"))
    == "stock.csv line 2: last_day is before first_day"
  expect refusal(() => cookbook_of(stock: "broth,B1,,2025-02-30"))
    == "stock.csv line 2: last_day must be a date such as 2025-03-31"
  expect refusal(() => cookbook_of(stock: "soup,B1,,"))
    == "stock.csv line 2: soup is a recipe, so it can't be bought too"
}

test "damaged recipes are refused" {
  expect refusal(() => cookbook_of(recipes: "soup,soup"))
    == "recipes.csv: a recipe contains itself: soup > soup"
  expect refusal(() => cookbook_of(recipes: "soup,")) == "recipes.csv line 2: component is empty"
  expect refusal(() => cookbook_of(recipes: "soup,\"a\nb\""))
    == "recipes.csv line 2: a cell has a line break in it, so look for a stray quotation mark"
  expect refusal(() => cookbook_of(recipes: "soup,a\u{1b}b"))
    == "recipes.csv line 2: component has a control character"
  expect refusal(() => cookbook_of(recipes: "soup,broth,cream")).starts_with("recipes.csv line 2:")
  expect refusal(() => read_cookbook("", "", "")) == "recipes.csv: the header has no recipe column"
}

test "a menu needs a plain airline code and a known meal" {
  expect read_menus("airline,meal\nnw,Soup\nNW,soup", cookbook_of()).keys()
    == [MenuItem { airline: "NW", meal: key("soup") }]
  expect refusal(() => read_menus("airline,meal\n../x,soup", cookbook_of()))
    .contains("airline must be")
  expect refusal(() => read_menus("airline,meal\nNW,stew", cookbook_of()))
    == "menus.csv line 2: stew has no recipe and no stock"
}

test "a flight's meal has to be on its airline's menu, unless the flight has left" {
  menus = read_menus("airline,meal\nNW,soup", cookbook_of())
  flights = "date,flight,airline,meal\n2025-03-01,SK1,SK,soup\n2025-03-02,NW1,NW,soup"
  expect read_flights(flights, cookbook_of(), menus, march(2)).map(flight => flight.number)
    == ["NW1"]
  expect refusal(() => read_flights(flights, cookbook_of(), menus, march(1)))
    == "flights.csv line 2: menus.csv has no soup for SK"
}

test "flights that differ in any way are kept apart, and repeats aren't" {
  menus = read_menus("airline,meal\nNW,soup\nNW,broth\nSK,soup", cookbook_of())
  flights = """
    date,flight,airline,meal
    2025-03-01,NW1001,NW,soup
    2025-03-01,NW1001,nw,Soup
    2025-03-02,NW1001,NW,soup
    2025-03-01,NW1002,NW,soup
    2025-03-01,NW1001,SK,soup
    2025-03-01,NW1001,NW,broth
    """
  expect read_flights(flights, cookbook_of(), menus, march(1)).size == 5
}
