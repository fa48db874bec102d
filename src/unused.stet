// Finds the recipes and stock that reach no meal. A row under a misspelled name is one of these, so
// its allergens would go unnoticed.
import ./cookbook { Cookbook, is_in }
import ./kitchen { Kitchen }
import ./names { NameKey }

// Whether it's in a meal on a menu, or in something that unused.csv lists, at any depth.
spec fn is_accounted_for(key: NameKey, kitchen: Kitchen, listed: [NameKey]) -> Bool {
  any item in kitchen.menus { is_in(key, kitchen.cookbook, item.meal) }
    or any excused in listed { is_in(key, kitchen.cookbook, excused) }
}

// A run's kitchen has only the stock that hasn't gone, so an ingredient may have none.
spec fn is_left_out(key: NameKey, kitchen: Kitchen, listed: [NameKey]) -> Bool {
  has_stock = kitchen.cookbook.stocks.get(key) is some(stocks) and not stocks.is_empty()
  (kitchen.cookbook.recipes.has(key) or has_stock) and not is_accounted_for(key, kitchen, listed)
}

pub spec fn leaves_nothing_out(kitchen: Kitchen, listed: [NameKey]) -> Bool {
  every key: NameKey { not is_left_out(key, kitchen, listed) }
}

// The names that are in no meal on a menu, and aren't excused.
pub data Unused {
  current: List<NameKey>,  // Recipes, and then ingredients that have stock left. These stop a run.
  gone: List<NameKey>,     // Ingredients whose stock has all gone.
}

pub fn find(kitchen: Kitchen, listed: [NameKey]) -> Unused {
  claim every key: NameKey { result.current.has(key) == is_left_out(key, kitchen, listed) }

  cookbook = kitchen.cookbook
  reached = cookbook.parts_of_any(kitchen.menus.keys().map(item => item.meal) + listed)
  recipes = cookbook.recipes.keys().filter(key => not reached.has(key))
  ingredients = cookbook.stocks.keys().filter(key => not reached.has(key))
  Unused {
    current: recipes + ingredients.filter(key => not cookbook.stocks[key].is_empty()),
    gone: ingredients.filter(key => cookbook.stocks[key].is_empty()),
  }
}

pub fn describe(key: NameKey, cookbook: Cookbook) -> Text {
  file = if cookbook.recipes.has(key) { "recipes.csv" } else { "stock.csv" }
  "{file}: no meal on a menu uses {cookbook.name(key)}"
}
