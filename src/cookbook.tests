import ./samples { march, product }

fn cookbook_of(rows: [(Text, Text)]) -> Cookbook {
  var cookbook = Cookbook { recipes: Map(), stocks: Map() }
  for (recipe, component) in rows { cookbook.recipes.get_or_insert(recipe, []).push(component) }
  cookbook.stocks["broth"] = [product("B1", [:celery])]
  cookbook
}

test "an ingredient is traced through each sauce that uses it" {
  cookbook = cookbook_of([
    ("pie", "filling"),
    ("pie", "gravy"),
    ("filling", "veloute"),
    ("veloute", "broth"),
    ("gravy", "broth"),
  ])
  expect cookbook.meal("pie").ingredients == [
    Ingredient {
      name: "broth",
      routes: ["pie > gravy", "pie > filling > veloute"],
      stocks: [product("B1", [:celery])],
    },
  ]
  expect cookbook.cycle() is none
}

test "a misspelled component makes the meal unknown" {
  declared = cookbook_of([("pie", "broth"), ("pie", "gravey")]).meal("pie").declaration_on(march(1))
  expect declared.contains == [:celery] and not declared.is_complete
}

test "a meal that's bought whole is its own ingredient" {
  expect cookbook_of([]).meal("broth").declaration_on(march(1)).contains == [:celery]
}

test "a cycle is found, and doesn't hang the tracing" {
  cookbook = cookbook_of([("pie", "gravy"), ("gravy", "pie"), ("gravy", "broth")])
  expect cookbook.cycle()?.sorted() == ["gravy", "pie"]
  expect cookbook.meal("pie").ingredients[0].routes == ["pie > gravy"]
  expect cookbook_of([("pie", "pie")]).cycle() == ["pie"]
}
