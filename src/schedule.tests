import ./samples { SmallStock, march, product, small_soup, soup }

test "a changeover has three periods" {
  meal = soup([product("New", [:celery], first_day: 10), product("Old", [:soya], gone_on: 13)])
  periods = Schedule.of(meal, march(1)).periods
  expect periods.map(period => period.start.day) == [1, 10, 13]
  expect periods.map(period => period.declaration.contains)
    == [[:soya], [:celery, :soya], [:celery]]
}

test "a swap for a brand that declares the same starts no period" {
  meal = soup([product("Old", [:soya], gone_on: 13), product("New", [:soya], first_day: 10)])
  expect Schedule.of(meal, march(1)).periods.size == 1
}

test "a difference stops counting once it has passed" {
  plain = Schedule.of(soup([product("Old", [])]), march(1))
  blip = Schedule.of(soup([product("Old", []), product("Spare", [:milk], 5, 6)]), march(1))
  expect not plain.agrees_with(blip, march(each(1, 5)))
  expect plain.agrees_with(blip, march(6))
}

test "schedules agree when their meals do on every day" (
  one: List<SmallStock>,
  other: List<SmallStock>,
) {
  (first, second) = (small_soup(one), small_soup(one + other))
  are_alike =
    march(3).through(march(9)).all(day => first.declaration_on(day) == second.declaration_on(day))
  expect Schedule.of(first, march(1)).agrees_with(Schedule.of(second, march(3)), march(3))
    == are_alike
}
