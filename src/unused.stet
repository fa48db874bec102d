// Decides which recipes, stock and sheets are unused, what unused.csv excuses, and which of them
// stop a run. A row under a misspelled name is one of these, so its allergens would go unnoticed.
import ./cookbook { Cookbook, is_in }
import ./kitchen { Kitchen }
import ./names { Name, NameKey }

// Whether it's in a meal on a menu, or in something that unused.csv lists, at any depth.
spec fn is_accounted_for(key: NameKey, kitchen: Kitchen, listed: [NameKey]) -> Bool {
  any item in kitchen.menus { is_in(key, kitchen.cookbook, item.meal) }
    or any excused in listed { is_in(key, kitchen.cookbook, excused) }
}

// A run's kitchen has only the stock that hasn't gone, so an ingredient may have none.
spec fn is_left_out(key: NameKey, kitchen: Kitchen, listed: [NameKey]) -> Bool {
  has_stock = kitchen.cookbook.stocks.get(key) is some(stocks) and not stocks.is_empty()
  (kitchen.cookbook.recipes.has(key) or has_stock) and not is_accounted_for(key, kitchen, listed)
}

pub spec fn leaves_nothing_out(kitchen: Kitchen, listed: [NameKey]) -> Bool {
  every key: NameKey { not is_left_out(key, kitchen, listed) }
}

// What reaches no meal on a menu, and isn't excused.
pub data Unused {
  recipes: List<Name>,
  stock: List<Name>,       // Ingredients that have stock left.
  gone_stock: List<Name>,  // Ingredients whose stock has all gone.
  sheets: List<Name>,      // Products that are in no row of stock.csv.
}

// `listed` has the names in unused.csv. Each excuses all that's in it, as a meal on a menu does,
// but a sheet is only excused by its own product's name.
pub fn find(kitchen: Kitchen, listed: [NameKey]) -> Unused {
  claim every key: NameKey {
    (result.recipes + result.stock).any(name => name.key == key)
      == is_left_out(key, kitchen, listed)
  }

  cookbook = kitchen.cookbook
  reached = cookbook.parts_of_any(kitchen.menus.keys().map(item => item.meal) + listed)
  recipes = cookbook.recipes.keys().filter(key => not reached.has(key))
  ingredients = cookbook.stocks.keys().filter(key => not reached.has(key))
  stock = ingredients.filter(key => not cookbook.stocks[key].is_empty())
  gone_stock = ingredients.filter(key => cookbook.stocks[key].is_empty())
  excused = Set.of(listed)
  Unused {
    recipes: recipes.map(key => cookbook.name(key)),
    stock: stock.map(key => cookbook.name(key)),
    gone_stock: gone_stock.map(key => cookbook.name(key)),
    sheets: kitchen.products.unstocked().filter(product => not excused.has(product.key)),
  }
}

// Any of these stops a run.
pub fn Unused.refusals(self) -> List<Text> {
  @recipes.map(name => on_no_menu("recipes.csv", name))
    + @stock.map(name => on_no_menu("stock.csv", name))
}

// These don't. Stock that has gone can harm nobody, and a sheet often comes before its stock.
pub fn Unused.warnings(self) -> List<Text> {
  @gone_stock.map(name => on_no_menu("stock.csv", name))
    + @sheets.map(product => "sheets.csv: no stock uses {product}")
}

fn on_no_menu(file: Str, name: Name) -> Text { "{file}: no meal on a menu uses {name}" }
