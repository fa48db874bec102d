import json
import ./food { Allergen }
import ./samples { accept, march, notify, product, soup, soup_with }

// An airline that accepted a soup with soya in notice 1, and was then told of these changes.
fn told_of(changes: [Allergen]) -> Account {
  var airline = Account()
  expect notify(edit airline, soup_with(:soya))
  accept(edit airline, 1)
  for allergen in changes { expect notify(edit airline, soup_with(allergen)) }
  airline
}

fn Account.outstanding_numbers(self) -> List<Int> {
  @notices.map(notice => notice.number).filter(number => @is_outstanding(number))
}

test "a changeover gets one notice, however many runs it spans" {
  var airline = told_of([])
  meal = soup([product("Old", [:soya], gone_on: 13), product("New", [:celery], first_day: 10)])
  expect notify(edit airline, meal)
  if each(true, false) { accept(edit airline, 2) }
  for day in 1..=20 { expect not notify(edit airline, meal, day) }
}

test "moving an accepted changeover needs a new notice" {
  var airline = told_of([])
  expect notify(edit airline, soup([product("Old", [:soya]), product("New", [:milk], 10)]))
  accept(edit airline, 2)
  expect notify(edit airline, soup([product("Old", [:soya]), product("New", [:milk], each(9, 11))]))
}

test "an acknowledgement settles neither a later notice nor an earlier one" {
  var airline = told_of([:celery, :milk, :eggs])
  accept(edit airline, 3)
  expect airline.outstanding_numbers() == [2, 4]
  accept(edit airline, 2)
  expect airline.accepted("soup")?.number == 3
}

test "a change that's taken back gets its own notice, and both stay outstanding" {
  airline = told_of([:celery, :soya])
  expect airline.outstanding_numbers() == [2, 3]
  expect airline.notices[2].baseline == 1 and airline.notices[2].replaces == 2
}

test "accepting a notice that the latest wasn't compared with brings a fresh comparison" {
  var airline = told_of([:celery, :milk, :eggs])
  number = each(2, 3)
  accept(edit airline, number)
  expect notify(edit airline, soup_with(:eggs)) == (number == 2)
  expect not notify(edit airline, soup_with(:eggs))
}

test "a notice can't be acknowledged before it's issued, or twice" {
  var airline = told_of([])
  late = Acknowledgement { recorded: march(9), signer: "Ann" }
  expect airline.acknowledge(each(0, 2, Int.min_value()), late) is :no_such_notice
  expect airline.acknowledge(1, late) is :already_recorded
  expect airline == told_of([])
}

test "saved notices that aren't in date order are refused" {
  var airline = told_of([])
  expect notify(edit airline, soup_with(:milk), 2)
  saved = json.encode(airline)
  expect json.decode<Account>(saved) == airline
  expect json.decode<Account>(saved.replace("2025-03-01", "2025-03-03")) fails json.Error { .. }
}
