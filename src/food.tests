test "allergens add up, and a claim needs every product" {
  stock = Sheet { contains: [:soya, :celery], may_contain: [:milk], suitable_for: [:vegan, :halal] }
  cream = Sheet { contains: [:milk], may_contain: [:eggs], suitable_for: [:halal, :kosher] }
  expect declare([stock, cream]) == Declaration {
    is_complete: true,
    contains: [:celery, :milk, :soya],
    may_contain: [:eggs],
    suitable_for: [:halal],
  }
}

test "a missing sheet keeps the known allergens, and makes the rest unknown" {
  declared =
    declare([Sheet { contains: [:milk], may_contain: [:eggs], suitable_for: [:halal] }, none])
  expect declared.presence(:milk) is :contains
  expect declared.presence(each(:eggs, :peanuts)) is :unknown
  expect declared.suitable_for.is_empty()
}

test "a sheet's allergens overrule its claims" {
  claims: List<Diet> = [:vegetarian, :vegan, :dairy_free]
  expect declare([Sheet { contains: [:milk], suitable_for: claims }]).suitable_for == [:vegetarian]
  expect declare([Sheet { may_contain: [:milk], suitable_for: claims }]).suitable_for
    == [:vegetarian, :vegan]
}

test "the order of the products, and repeats, make no difference" (sheets: List<Sheet?>) {
  expect declare(sheets.reversed() + sheets) == declare(sheets)
}
