import ./samples { march, product, soup }

test "while two stocks overlap, the meal carries the allergens of both" {
  meal = soup([product("Old", [:soya], gone_on: 13), product("New", [:celery], first_day: 10)])
  expect meal.declaration_on(march(9)).contains == [:soya]
  expect meal.declaration_on(march(each(10, 11, 12))).contains == [:celery, :soya]
  expect meal.declaration_on(march(13)).contains == [:celery]
}

test "a gap between two stocks is unknown" {
  meal = soup([product("Old", [], gone_on: 10), product("New", [], first_day: 11)])
  expect meal.declaration_on(march(each(9, 11))).presence(:milk) is :absent
  expect meal.declaration_on(march(10)).presence(:milk) is :unknown
}

test "old stock's sheet doesn't stand in for new stock's" {
  meal = soup([product("Old", [:soya]), Stock { ..product("New", [], first_day: 10), sheet: none }])
  expect meal.declaration_on(march(9)).is_complete
  expect meal.declaration_on(march(10)).presence(:milk) is :unknown
  expect meal.declaration_on(march(10)).presence(:soya) is :contains
}
