import ./account { Account }
import ./meal { Meal, Stock }
import ./samples { SmallDay, SmallStock, march, notify, product, small_soup, soup }

fn planned_days(account: Account, meal: Meal, today: Int = 1) -> List<Int> {
  plan(account.batches, Schedule.of(meal, march(today)), march(today))
    .map(planned => Int(planned.start.day))
}

// Records labels from a notice of this meal, unless its allergens are unknown that day.
fn print(edit account: Account, meal: Meal, day: Int) {
  _ = notify(edit account, meal)
  _ = account.record_batch(account.notices.size, march(day)) catch :allergens_unknown {}
}

test "a changeover needs new labels twice" {
  var account = Account()
  meal = soup([product("Old", [:soya], gone_on: 13), product("New", [:celery], 10)])
  expect planned_days(account, meal) == [1, 10, 13]
  print(edit account, meal, 1)
  expect planned_days(account, meal) == [10, 13]
  expect planned_days(account, meal, 11) == [11, 13]
}

test "a wrong batch that's yet to take over has to be replaced on its first day" {
  var account = Account()
  meal = soup([product("Old", [:soya])])
  print(edit account, soup([product("New", [:celery])]), 10)
  print(edit account, meal, 20)
  expect planned_days(account, meal) == [1, 10]
}

test "a stretch of unknown days has one wait, and labels may outlast it" {
  var account = Account()
  unknown = [(3, 6), (8, 9)].map(((first, gone)) => Stock {
    ..product("Spare", [], first, gone),
    sheet: none,
  })

  meal = soup(unknown + [product("Old", [:soya]), product("New", [:milk], 4, 5)])
  expect waits(Schedule.of(meal, march(1))) == [march(3), march(8)]
  expect waits(Schedule.of(meal, march(4))) == [march(4), march(8)]
  expect planned_days(account, meal) == [1]
  print(edit account, soup([product("New", [:milk])]), 4)
  expect planned_days(account, meal) == [1, 6]
}

test "after any batches, recording the plan backward leaves nothing to print" (
  earlier: List<(SmallStock, SmallDay)>,
  stocks: List<SmallStock>,
) {
  var account = Account()
  for (stock, day) in earlier { print(edit account, small_soup([stock]), day) }
  meal = small_soup(stocks)
  for day in planned_days(account, meal, 3).reversed() { print(edit account, meal, day) }
  expect planned_days(account, meal, 3).is_empty()
}
