// Finds the recipes and stock that reach no meal. A row under a misspelled name is one of these, so
// its allergens would go unnoticed.
import ./cookbook { Cookbook, is_in }
import ./kitchen { Kitchen }

// Whether it's in a meal on a menu, or in something that unused.csv lists, at any depth.
spec fn is_accounted_for(name: Text, kitchen: Kitchen, listed: [Text]) -> Bool {
  any item in kitchen.menus { is_in(name, kitchen.cookbook, item.meal) }
    or any excused in listed { is_in(name, kitchen.cookbook, excused) }
}

// A run's kitchen has only the stock that hasn't gone, so an ingredient may have none.
pub spec fn leaves_nothing_out(kitchen: Kitchen, listed: [Text]) -> Bool {
  every recipe, _ in kitchen.cookbook.recipes { is_accounted_for(recipe, kitchen, listed) }
    and every ingredient, stocks in kitchen.cookbook.stocks {
      stocks.is_empty() or is_accounted_for(ingredient, kitchen, listed)
    }
}

// Returns the unused recipes and then the unused ingredients, apart from those that are excused.
pub fn find(kitchen: Kitchen, listed: [Text]) -> List<Text> {
  claim every name: Text {
    result.has(name) == (kitchen.cookbook.has(name) and not is_accounted_for(name, kitchen, listed))
  }

  cookbook = kitchen.cookbook
  reached = cookbook.parts_of_any(kitchen.menus.keys().map(item => item.meal) + listed)
  (cookbook.recipes.keys() + cookbook.stocks.keys()).filter(name => not reached.has(name))
}

pub fn describe(name: Str, cookbook: Cookbook) -> Text {
  file = if cookbook.recipes.has(name) { "recipes.csv" } else { "stock.csv" }
  "{file}: no meal on a menu uses {name}"
}
