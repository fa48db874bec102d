import ./samples { key, march, product }

fn cookbook_of(rows: [(Text, Text)]) -> Cookbook {
  var cookbook = Cookbook {}
  for (recipe, component) in rows { cookbook.add_component(Name(recipe), Name(component)) }
  cookbook.add_stock(Name("broth"), product("B1", [:celery]))
  cookbook
}

test "an ingredient is traced through each sauce that uses it" {
  cookbook = cookbook_of([
    ("pie", "filling"),
    ("pie", "gravy"),
    ("filling", "veloute"),
    ("veloute", "broth"),
    ("gravy", "broth"),
  ])
  expect cookbook.meal(key("pie")).ingredients == [
    Ingredient {
      name: "broth",
      routes: ["pie > gravy", "pie > filling > veloute"],
      stocks: [product("B1", [:celery])],
    },
  ]
  expect cookbook.cycle() is none
}

test "a misspelled component makes the meal unknown" {
  declared =
    cookbook_of([("pie", "broth"), ("pie", "gravey")]).meal(key("pie")).declaration_on(march(1))
  expect declared.contains == [:celery] and not declared.is_complete
}

test "a meal that's bought whole is its own ingredient" {
  expect cookbook_of([]).meal(key("broth")).declaration_on(march(1)).contains == [:celery]
}

test "a cycle is found, and doesn't hang the tracing" {
  cookbook = cookbook_of([("pie", "gravy"), ("gravy", "pie"), ("gravy", "broth")])
  expect cookbook.cycle()?.sorted() == [key("gravy"), key("pie")]
  expect cookbook.meal(key("pie")).ingredients[0].routes == ["pie > gravy"]
  expect cookbook_of([("pie", "pie")]).cycle() == [key("pie")]
}

type Recipe = Int where 0 <= it <= 4

// Returns every route from the last of these steps down to a recipe.
fn all_routes(cookbook: Cookbook, steps: List<Text>, recipe: Text) -> List<List<Text>> {
  last = steps[steps.size - 1]
  if last == recipe { return [steps] }
  components = cookbook.recipes.get(key(last)) else return []
  components.flat_map(
    component => all_routes(cookbook, steps + ["{cookbook.name(component)}"], recipe)
  )
}

test "each recipe that uses an ingredient is named once, by a shortest route" (
  links: List<(Recipe, Recipe)>,
  users: List<Recipe>,
) {
  var rows = List<(Text, Text)>()
  for (one, other) in links {
    if one != other {
      rows.push_unique(("r{min(one, other)}", "r{max(one, other)}"))
    }
  }

  for user in users { rows.push_unique(("r{user}", "broth")) }
  cookbook = cookbook_of(rows)
  broth = cookbook.meal(key("r0")).ingredients.filter(ingredient => ingredient.name == "broth")
  named = broth.flat_map(ingredient => ingredient.routes)
  var count = 0
  for user in Set.of(users) {
    routes = all_routes(cookbook, ["r0"], "r{user}")
    shortest = routes.map(route => route.size).min() else continue
    expect routes.count(route => route.size == shortest and named.has(route.join(" > "))) == 1
    count += 1
  }

  expect named.size == count
}
