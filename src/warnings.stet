// Things in the kitchen's files that don't stop a run, but that someone should look at.
import time { Date }
import ./kitchen { Kitchen }
import ./unused { Unused }
import ./wording

// Gives each warning once, even if it's about a product that has several stocks.
pub fn find(kitchen: Kitchen, unused_names: Unused, today: Date) -> List<Text> {
  found = unused_names.warnings() + overruled_claims(kitchen) + missing_information(kitchen, today)
  Set.of(found).keys()
}

// This goes by the stock that's left, so a product that has gone gets no warning.
fn overruled_claims(kitchen: Kitchen) -> List<Text> {
  overruled = kitchen.products.overruled_claims()
  var found = List<Text>()
  for _, stocks in kitchen.cookbook.stocks {
    for stock in stocks {
      diets = overruled.get(stock.product) else continue
      found.push("sheets.csv: the allergens of {stock.product} rule out {wording.diet_list(diets)}")
    }
  }

  found
}

// Names each missing sheet or stock once, however many meals need it, and so gives no routes.
// They're in the order of the menus' meals.
fn missing_information(kitchen: Kitchen, today: Date) -> List<Text> {
  cookbook = kitchen.cookbook
  meals = Set.of(kitchen.menus.map(item => item.meal))
  parts = Set.of(meals.keys().flat_map(meal => cookbook.parts_of(meal)))
  var found = List<Text>()
  for part in parts {
    if cookbook.recipes.has(part) { continue }
    for gap in cookbook.ingredient(part, routes: []).gaps_from(today) {
      found.push("{wording.source_name(gap.source)} is needed on {gap.first_day}")
    }
  }

  found
}
