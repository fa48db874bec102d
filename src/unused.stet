// Finds the recipes and stock that reach no meal. A row under a misspelled name is one of these, so
// its allergens would go unnoticed.
import ./cookbook { Cookbook, is_in }
import ./kitchen { Kitchen }

// Whether it's in a meal on a menu, or in something that unused.csv lists, at any depth.
spec fn is_accounted_for(name: Text, kitchen: Kitchen, listed: [Text]) -> Bool {
  any item in kitchen.menus { is_in(name, kitchen.cookbook, item.meal) }
    or any excused in listed { is_in(name, kitchen.cookbook, excused) }
}

// A run's kitchen has only the stock that hasn't gone, so an ingredient may have none.
spec fn is_left_out(name: Text, kitchen: Kitchen, listed: [Text]) -> Bool {
  has_stock = kitchen.cookbook.stocks.get(name) is some(stocks) and not stocks.is_empty()
  (kitchen.cookbook.recipes.has(name) or has_stock) and not is_accounted_for(name, kitchen, listed)
}

pub spec fn leaves_nothing_out(kitchen: Kitchen, listed: [Text]) -> Bool {
  every name: Text { not is_left_out(name, kitchen, listed) }
}

// The names that are in no meal on a menu, and aren't excused.
pub data Unused {
  current: List<Text>,  // Recipes, and then ingredients that have stock left. These stop a run.
  gone: List<Text>,     // Ingredients whose stock has all gone.
}

pub fn find(kitchen: Kitchen, listed: [Text]) -> Unused {
  claim every name: Text {
    result.current.has(name) == is_left_out(name, kitchen, listed)
  }

  cookbook = kitchen.cookbook
  reached = cookbook.parts_of_any(kitchen.menus.keys().map(item => item.meal) + listed)
  recipes = cookbook.recipes.keys().filter(name => not reached.has(name))
  ingredients = cookbook.stocks.keys().filter(name => not reached.has(name))
  Unused {
    current: recipes + ingredients.filter(name => not cookbook.stocks[name].is_empty()),
    gone: ingredients.filter(name => cookbook.stocks[name].is_empty()),
  }
}

pub fn describe(name: Str, cookbook: Cookbook) -> Text {
  file = if cookbook.recipes.has(name) { "recipes.csv" } else { "stock.csv" }
  "{file}: no meal on a menu uses {cookbook.spelling(name)}"
}
