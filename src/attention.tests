import ./names { Name }
import ./samples { accept, march, notify, product, soup, soup_with }

// Notifies the airline, and then returns the concerns for its flights on the first four days.
fn concerns(edit account: Account, meal: Meal) -> List<(Int, Concern)> {
  _ = notify(edit account, meal)
  flights = march(1)
    .through(march(4))
    .map(date => Flight { date, number: "NW1", airline: "NW", meal: Name("soup") })
  entries = review(flights, account, meal, Schedule.of(meal, march(1)))
  entries.map(entry => (Int(entry.flight.date.day), entry.concern))
}

fn accepting(meal: Meal) -> Account {
  var account = Account()
  expect concerns(edit account, meal).count(found => found.1 is :never_approved) == 4
  accept(edit account, 1)
  account
}

test "only the flights that a change reaches are listed, until it's acknowledged" {
  var account = accepting(soup_with(:soya))
  meal = soup([
    product("Old", [:soya], gone_on: 4),
    product("Spare", [:milk], 2, 3),
    product("New", [], 4),
  ])
  expect concerns(edit account, meal) == [(2, :label_unsafe), (4, :label_outdated)]
  accept(edit account, 2)
  expect concerns(edit account, meal).is_empty()
}

test "acknowledging that a meal is unknown doesn't clear its flights" {
  var account = accepting(soup_with(:soya))
  meal = soup([product("Old", [:soya], gone_on: 4)])
  expect concerns(edit account, meal) == [(4, :unknown)]
  accept(edit account, 2)
  expect concerns(edit account, meal) == [(4, :unknown)]
}

test "a change that was taken back keeps its flights listed until the airline knows" {
  var account = accepting(soup_with(:soya))
  (has_batch, once_accepted) =
    each((false, Concern.label_outdated), (true, Concern.change_not_approved))
  if has_batch { _ = account.record_batch(1, march(1)) }
  expect notify(edit account, soup([product("Old", [:soya]), product("New", [:milk], 4)]))
  expect concerns(edit account, soup_with(:soya)) == [(4, :approval_pending)]
  accept(edit account, 2)
  expect concerns(edit account, soup_with(:soya)) == [(4, once_accepted)]
  accept(edit account, 3)
  expect concerns(edit account, soup_with(:soya)).is_empty()
}

test "an acknowledgement doesn't clear a flight that still carries the old labels" {
  var account = accepting(soup_with(:soya))
  _ = account.record_batch(1, march(1))
  meal = soup([product("Old", [:soya]), product("New", [:peanuts], 3)])
  expect concerns(edit account, meal) == [(3, :label_unsafe), (4, :label_unsafe)]
  accept(edit account, 2)
  expect concerns(edit account, meal) == [(3, :label_unsafe), (4, :label_unsafe)]
  _ = account.record_batch(2, march(4))
  expect concerns(edit account, meal) == [(3, :label_unsafe)]
}

test "new labels don't clear a flight whose airline hasn't accepted the change" {
  var account = accepting(soup_with(:soya))
  meal = soup([product("Old", [:soya], gone_on: 4), product("New", [:celery], 3)])
  expect notify(edit account, meal)
  for day in [2, 3] { _ = account.record_batch(2, march(day)) }
  expect concerns(edit account, meal)
    == [(1, :no_label), (3, :change_not_approved), (4, :change_not_approved)]
  accept(edit account, 2)
  expect concerns(edit account, meal) == [(1, :no_label), (4, :label_outdated)]
}

test "an airline's first batch, for any meal or day, ends the assumption about its labels" {
  var account = accepting(soup_with(:soya))
  expect notify(edit account, Meal { ..soup_with(:soya), name: Name("pie") })
  (notice, day) = each((1, 9), (2, 1))
  _ = account.record_batch(notice, march(day))
  expect concerns(edit account, soup_with(:soya)).count(found => found.1 is :no_label) == 4
}

test "a spreadsheet shows each flight just as the kitchen wrote it" {
  meal = Meal { ..soup_with(:soya), name: Name("crème") }
  flight = Flight { date: march(1), number: "0012", airline: "NW", meal: meal.name }
  entries = review([flight], Account(), meal, Schedule.of(meal, march(1)))
  expect to_csv(entries)
    == "\u{feff}date,flight,airline,meal,concern,awaiting,details,correct_label,batch\r\n"
      + `"2025-03-01","'0012","NW","crème","never approved","","","Contains soya. Claims: none.",""`
      + "\r\n"
}
