// Traces a meal through its nested recipes, down to the ingredients that are bought.
part proofs/cookbook

import graph
import time { Date }
import ./deliveries { is_faithful_join }
import ./meal { Ingredient, Meal, Stock }
import ./names { Name, NameKey, Spellings }

pub data Cookbook {
  recipes: Map<NameKey, List<NameKey>> = Map(),  // Each recipe's components, bought or made.
  stocks: Map<NameKey, List<Stock>> = Map(),     // The products for each bought ingredient.
  spellings: Spellings = Spellings(),            // Of every recipe and ingredient.
}

pub fn Cookbook.add_component(edit self, recipe: Name, component: Name) {
  @spellings.add(recipe)
  @spellings.add(component)
  @recipes.get_or_insert(recipe.key, []).push_unique(component.key)
}

pub fn Cookbook.add_stock(edit self, ingredient: Name, take stock: Stock) {
  @spellings.add(ingredient)
  @stocks.get_or_insert(ingredient.key, []).push(stock)
}

pub fn Cookbook.has(self, key: NameKey) -> Bool { @recipes.has(key) or @stocks.has(key) }

pub fn Cookbook.name(self, key: NameKey) -> Name { @spellings.name(key) }

fn Cookbook.components_of(self, key: NameKey) -> List<NameKey> { @recipes.get(key) else [] }

fn Cookbook.stocks_of(self, key: NameKey) -> List<Stock> { @stocks.get(key) else [] }

// Whether `joined` has the same recipes, just the same products in use on each day from today
// onward, and no stock that has gone.
pub spec fn is_faithfully_joined(today: Date, joined: Cookbook, whole: Cookbook) -> Bool {
  identical(joined.recipes, whole.recipes) and every key: NameKey {
    joined.has(key) == whole.has(key)
      and is_faithful_join(today, joined.stocks_of(key), whole.stocks_of(key))
  }
}

// Each notice keeps its meal's stocks for good, so a run leaves out those that no longer matter,
// and joins the deliveries of each product.
pub fn Cookbook.with_remaining_joined(take self, today: Date) -> Cookbook {
  claim is_faithfully_joined(today, result, old self)

  var stocks = @stocks
  for _, edit listed in stocks { listed = deliveries.join_remaining(today, listed) }

  Cookbook { recipes: @recipes, stocks, spellings: @spellings }
}

// Whether the chain starts at the meal, and each later name is a component of the one before it.
spec fn is_chain(cookbook: Cookbook, meal: NameKey, chain: [NameKey]) -> Bool {
  chain.size > 0 and chain[0] == meal and every i in 1..chain.size {
    cookbook.recipes.get(chain[i - 1]) is some(components) and components.has(chain[i])
  }
}

// Returns the meal and all that's in it, nearest first.
pub fn Cookbook.parts_of(self, meal: NameKey) -> List<NameKey> {
  claim result.has(meal)
  claim is_closed(self, result)
  claim every part in result { is_in(part, self, meal) }

  @parts_of_any([meal]).keys()
}

// Returns the meals and all that's in them, nearest first.
pub fn Cookbook.parts_of_any(self, meals: [NameKey]) -> Set<NameKey> {
  claim is_closed(self, result.keys())
  claim every part: NameKey {
    result.has(part) == any meal in meals { is_in(part, self, meal) }
  }

  parts = graph.reachable(meals, key => @components_of(key))
  proof search_stays_in_meals(self, meals, parts.keys(), parts.size)
  parts
}

spec fn is_closed(cookbook: Cookbook, parts: [NameKey]) -> Bool {
  every part in parts {
    if cookbook.recipes.get(part) is some(components) {
      every component in components { parts.has(component) }
    }
  }
}

// Whether there's no way to list the meal and all that's in it without this part.
pub spec fn is_in(part: NameKey, cookbook: Cookbook, meal: NameKey) -> Bool {
  opaque
  every parts: List<NameKey> {
    if parts.has(meal) and is_closed(cookbook, parts) { parts.has(part) }
  }
}

// Every bought ingredient is there, at any depth, and comes with all of its stocks. Nothing else
// is.
pub spec fn is_traced(meal: Meal, cookbook: Cookbook) -> Bool {
  opaque
  every chain: List<NameKey> {
    if is_chain(cookbook, meal.name.key, chain)
        and not cookbook.recipes.has(chain[chain.size - 1]) {
      any ingredient in meal.ingredients { stands_for(ingredient, chain[chain.size - 1], cookbook) }
    }
  }
    and every ingredient in meal.ingredients {
      any part: NameKey {
        stands_for(ingredient, part, cookbook)
          and is_in(part, cookbook, meal.name.key)
          and not cookbook.recipes.has(part)
      }
    }
}

spec fn stands_for(ingredient: Ingredient, part: NameKey, cookbook: Cookbook) -> Bool {
  ingredient.name == cookbook.name(part).spelling
    and ingredient.stocks == (cookbook.stocks.get(part) else [])
}

// A component that has neither a recipe nor stock stays in the meal, as an unknown ingredient.
pub fn Cookbook.meal(self, key: NameKey) -> Meal {
  claim result.name.key == key and is_traced(result, self)

  parts = @parts_of(key)
  prove every chain: List<NameKey> {
    if is_chain(self, key, chain) { parts.has(chain[chain.size - 1]) }
  }

  users = @users_among(parts)
  bought = parts.filter(part => not @recipes.has(part))
  Meal {
    name: @name(key),
    ingredients: bought.map(part => @ingredient(part, @routes_to(part, users))),
  }
}

pub fn Cookbook.ingredient(self, key: NameKey, take routes: List<Text>) -> Ingredient {
  Ingredient { name: @name(key).spelling, routes, stocks: @stocks_of(key) }
}

// Returns the recipes that directly use each part, in the order of `parts`.
fn Cookbook.users_among(self, parts: [NameKey]) -> Map<NameKey, List<NameKey>> {
  var users = Map<NameKey, List<NameKey>>()
  for part in parts {
    for component in @components_of(part) { users.get_or_insert(component, []).push(part) }
  }

  // The meal comes first, and a route ends there even if the recipes have a cycle.
  if parts.first() is some(meal) { _ = users.swap_remove(meal) }
  users
}

// Returns one shortest route from the meal to each recipe that uses the ingredient. There can be
// exponentially many routes in all.
fn Cookbook.routes_to(self, ingredient: NameKey, users: Map<NameKey, List<NameKey>>) -> List<Text> {
  recipes = users.get(ingredient) else return []
  recipes.map(recipe => {
    var steps: List<NameKey> = [recipe]
    while users.get(steps[steps.size - 1]) is some(outer) { steps.push(outer[0]) }
    steps.reversed().map(step => Text(@name(step).spelling)).join(" > ")
  })
}

// Returns recipes that each contain the next, where the last contains the first, if there are any.
pub fn Cookbook.cycle(self) -> List<NameKey>? {
  var edges = List<(NameKey, NameKey)>()
  for recipe, components in @recipes {
    for component in components {
      if @recipes.has(component) { edges.push((recipe, component)) }
    }
  }

  :cycle(recipes) = graph.dependency_order(@recipes.keys(), edges) else return none
  recipes
}
