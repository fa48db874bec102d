// Traces a meal through its nested recipes, down to the ingredients that are bought.
part proofs/cookbook

import graph
import time { Date }
import ./deliveries { are_left_on }
import ./food { Declaration, Sheet, is_kosher_shellfish }
import ./meal { Ingredient, Meal, Stock, describes }
import ./names { Name }

// A row of sheets.csv, as it was typed.
pub data FiledSheet {
  product: Text,
  stated: Sheet,
  // Whether any row of stock.csv has the product, even one that has gone.
  is_stocked: Bool = false,
}

// Every name here is a key, and so is each that the methods take.
pub data Cookbook {
  recipes: Map<Text, List<Text>>,  // Each recipe's components, which may be recipes themselves.
  stocks: Map<Text, List<Stock>>,  // The products for each bought ingredient.
  sheets: Map<Text, FiledSheet> = Map(),  // By product. Only warnings use these.
  spellings: Map<Text, Text> = Map(),  // How each recipe and ingredient was first spelled.
}

pub fn Cookbook.has(self, name: Str) -> Bool { @recipes.has(name) or @stocks.has(name) }

pub fn Cookbook.spelling(self, key: Str) -> Text { @spellings.get(key) else key }

pub fn Cookbook.name(self, key: Str) -> Name { Name { spelling: @spelling(key), key } }

fn Cookbook.components_of(self, name: Str) -> List<Text> { @recipes.get(name) else [] }

fn Cookbook.stocks_of(self, name: Str) -> List<Stock> { @stocks.get(name) else [] }

// Whether `left` has the same recipes, just the same products in use on each day from today onward,
// and no stock that has gone.
pub spec fn is_left_on(today: Date, left: Cookbook, whole: Cookbook) -> Bool {
  identical(left.recipes, whole.recipes) and every name: Text {
    left.has(name) == whole.has(name)
      and are_left_on(today, left.stocks_of(name), whole.stocks_of(name))
  }
}

// Each notice keeps its meal's stocks for good, so a run leaves out those that no longer matter,
// and joins the deliveries of each product.
pub fn Cookbook.left_on(take self, today: Date) -> Cookbook {
  claim is_left_on(today, result, old self)

  var stocks = @stocks
  for _, edit listed in stocks { listed = deliveries.left_on(today, listed) }

  Cookbook { recipes: @recipes, stocks, sheets: @sheets, spellings: @spellings }
}

// Whether the chain starts at the meal, and each later name is a component of the one before it.
spec fn is_chain(cookbook: Cookbook, meal: Text, chain: [Text]) -> Bool {
  chain.size > 0 and chain[0] == meal and every i in 1..chain.size {
    cookbook.recipes.get(chain[i - 1]) is some(components) and components.has(chain[i])
  }
}

// Returns the meal and all that's in it, nearest first.
pub fn Cookbook.parts_of(self, meal: Text) -> List<Text> {
  claim result.has(meal)
  claim is_closed(self, result)
  claim every part in result { is_in(part, self, meal) }

  @parts_of_any([meal]).keys()
}

// Returns the meals and all that's in them, nearest first.
pub fn Cookbook.parts_of_any(self, meals: [Text]) -> Set<Text> {
  claim is_closed(self, result.keys())
  claim every part: Text {
    result.has(part) == any meal in meals { is_in(part, self, meal) }
  }

  parts = graph.reachable(meals, name => @components_of(name))
  proof search_stays_in_meals(self, meals, parts.keys(), parts.size)
  parts
}

spec fn is_closed(cookbook: Cookbook, parts: [Text]) -> Bool {
  every part in parts {
    if cookbook.recipes.get(part) is some(components) {
      every component in components { parts.has(component) }
    }
  }
}

// Whether there's no way to list the meal and all that's in it without this part.
pub spec fn is_in(part: Text, cookbook: Cookbook, meal: Text) -> Bool {
  opaque
  every parts: List<Text> {
    if parts.has(meal) and is_closed(cookbook, parts) { parts.has(part) }
  }
}

// Every bought ingredient is there, at any depth, and comes with all of its stocks. Nothing else
// is.
pub spec fn is_traced(meal: Meal, cookbook: Cookbook) -> Bool {
  opaque
  every chain: List<Text> {
    if is_chain(cookbook, meal.name.key, chain)
        and not cookbook.recipes.has(chain[chain.size - 1]) {
      any ingredient in meal.ingredients { stands_for(ingredient, chain[chain.size - 1], cookbook) }
    }
  }
    and every ingredient in meal.ingredients {
      any part: Text {
        stands_for(ingredient, part, cookbook)
          and is_in(part, cookbook, meal.name.key)
          and not cookbook.recipes.has(part)
      }
    }
}

spec fn stands_for(ingredient: Ingredient, part: Text, cookbook: Cookbook) -> Bool {
  ingredient.name == cookbook.spelling(part)
    and ingredient.stocks == (cookbook.stocks.get(part) else [])
}

// A component that has neither a recipe nor stock stays in the meal, as an unknown ingredient.
pub fn Cookbook.meal(self, name: Text) -> Meal {
  claim result.name.key == name and is_traced(result, self)

  parts = @parts_of(name)
  prove every chain: List<Text> {
    if is_chain(self, name, chain) { parts.has(chain[chain.size - 1]) }
  }

  users = @users_among(parts)
  bought = parts.filter(part => not @recipes.has(part))
  Meal {
    name: @name(name),
    ingredients: bought.map(part => Ingredient {
      name: @spelling(part),
      routes: @routes_to(part, users),
      stocks: @stocks_of(part),
    }),
  }
}

pub spec fn has_no_kosher_shellfish(stocks: Map<Text, List<Stock>>) -> Bool {
  every _, listed in stocks {
    every stock in listed {
      if stock.sheet is some(sheet) { not is_kosher_shellfish(sheet.contains, sheet.suitable_for) }
    }
  }
}

// No passenger who keeps kosher is told that a meal with crustaceans or molluscs is.
pub proof fn shellfish_is_never_kosher(
  cookbook: Cookbook,
  meal: Meal,
  day: Date,
  declared: Declaration,
) {
  require has_no_kosher_shellfish(cookbook.stocks)
  require is_traced(meal, cookbook), describes(declared, meal, day)
  claim not is_kosher_shellfish(declared.contains, declared.suitable_for)
}

// Returns the recipes that directly use each part, in the order of `parts`.
fn Cookbook.users_among(self, parts: [Text]) -> Map<Text, List<Text>> {
  var users = Map<Text, List<Text>>()
  for part in parts {
    for component in @components_of(part) { users.get_or_insert(component, []).push(part) }
  }

  // The meal comes first, and a route ends there even if the recipes have a cycle.
  if parts.first() is some(meal) { _ = users.swap_remove(meal) }
  users
}

// Returns one shortest route from the meal to each recipe that uses the ingredient. There can be
// exponentially many routes in all.
fn Cookbook.routes_to(self, ingredient: Str, users: Map<Text, List<Text>>) -> List<Text> {
  recipes = users.get(ingredient) else return []
  recipes.map(recipe => {
    var steps: List<Text> = [recipe]
    while users.get(steps[steps.size - 1]) is some(outer) { steps.push(outer[0]) }
    steps.reversed().map(step => @spelling(step)).join(" > ")
  })
}

// Returns recipes that each contain the next, where the last contains the first, if there are any.
pub fn Cookbook.cycle(self) -> List<Text>? {
  var edges = List<(Text, Text)>()
  for recipe, components in @recipes {
    for component in components {
      if @recipes.has(component) { edges.push((recipe, component)) }
    }
  }

  :cycle(recipes) = graph.dependency_order(@recipes.keys(), edges) else return none
  recipes
}
