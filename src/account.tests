import json
import ./batch { in_use }
import ./food { Allergen }
import ./samples { accept, key, march, notify, product, soup, soup_with }

// An airline that accepted a soup with soya in notice 1, and was then told of these changes.
fn told_of(changes: [Allergen]) -> Account {
  var airline = Account()
  expect notify(edit airline, soup_with(:soya))
  accept(edit airline, 1)
  for allergen in changes { expect notify(edit airline, soup_with(allergen)) }
  airline
}

fn Account.outstanding_numbers(self) -> List<Int> {
  @notices.map(notice => notice.number).filter(number => @is_outstanding(number))
}

test "a changeover gets one notice, however many runs it spans" {
  var airline = told_of([])
  meal = soup([product("Old", [:soya], gone_on: 13), product("New", [:celery], first_day: 10)])
  expect notify(edit airline, meal)
  if each(true, false) { accept(edit airline, 2) }
  for day in 1..=20 { expect not notify(edit airline, meal, day) }
}

test "moving an accepted changeover needs a new notice" {
  var airline = told_of([])
  expect notify(edit airline, soup([product("Old", [:soya]), product("New", [:milk], 10)]))
  accept(edit airline, 2)
  expect notify(edit airline, soup([product("Old", [:soya]), product("New", [:milk], each(9, 11))]))
}

test "an acknowledgement settles neither a later notice nor an earlier one" {
  var airline = told_of([:celery, :milk, :eggs])
  accept(edit airline, 3)
  expect airline.outstanding_numbers() == [2, 4]
  accept(edit airline, 2)
  expect airline.accepted(key("soup"))?.number == 3
}

test "a change that's taken back gets its own notice, and both stay outstanding" {
  airline = told_of([:celery, :soya])
  expect airline.outstanding_numbers() == [2, 3]
  expect airline.notices[2].baseline == 1 and airline.notices[2].replaces == 2
}

test "accepting a notice that the latest wasn't compared with brings a fresh comparison" {
  var airline = told_of([:celery, :milk, :eggs])
  number = each(2, 3)
  accept(edit airline, number)
  expect notify(edit airline, soup_with(:eggs)) == (number == 2)
  expect not notify(edit airline, soup_with(:eggs))
}

test "a notice can't be acknowledged before it's issued, or twice" {
  var airline = told_of([])
  late = Acknowledgement { recorded: march(9), signer: "Ann" }
  expect airline.acknowledge(each(0, 2, Int.min_value()), late) is :no_such_notice
  expect airline.acknowledge(1, late) is :already_recorded
  expect airline == told_of([])
}

test "saved notices that aren't in date order are refused" {
  var airline = told_of([])
  expect notify(edit airline, soup_with(:milk), 2)
  saved = json.encode(airline)
  expect json.decode<Account>(saved) == airline
  expect json.decode<Account>(saved.replace("2025-03-01", "2025-03-03")) fails json.Error { .. }
}

test "a batch says what its notice declares for its first day, however that notice stands" {
  var airline = told_of([])
  meal = soup([product("Old", [:soya], gone_on: 13), product("New", [:celery], first_day: 10)])
  expect notify(edit airline, meal)
  expect airline.record_batch(2, march(9)).declaration.contains == [:soya]
  expect airline.record_batch(2, march(12)).declaration.contains == [:celery, :soya]
  expect airline.record_batch(2, march(13)).declaration.contains == [:celery]
  expect airline.record_batch(1, march(13)).declaration.contains == [:soya]
  expect airline.batches.map(batch => batch.number) == [1, 2, 3, 4]
  expect airline.outstanding_numbers() == [2]
}

test "a batch needs a notice whose allergens are known on its first day" {
  var airline = Account()
  expect notify(edit airline, soup([product("Old", [:soya], gone_on: 5)]), 2)
  expect airline.record_batch(each(0, 2, Int.min_value()), march(2)) fails :no_such_notice
  expect airline.record_batch(1, march(each(1, 5))) fails :allergens_unknown
  expect airline.record_batch(1, march(4)).number == 1
}

test "the batch with the latest first day is in use, and in a tie, the one recorded last" {
  var airline = told_of([])
  for day in [6, 2, 4, 2] { _ = airline.record_batch(1, march(day)) }
  batches = airline.batches_of(key("soup"))
  expect [1, 2, 3, 4, 5, 6, 31].map(day => in_use(batches, march(day))?.number)
    == [none, 4, 4, 3, 3, 1, 1]
  expect airline.batches_of(key("pie")).is_empty()
}

test "a saved batch that doesn't fit its number or its notice is refused" {
  var airline = told_of([:milk])
  _ = airline.record_batch(1, march(9))
  saved = json.encode(airline)
  expect json.decode<Account>(saved) == airline
  (sound, damaged) = each(
    (`"number":1,"notice"`, `"number":2,"notice"`),
    (`"notice":1`, `"notice":2`),
    (`"notice":1`, `"notice":3`),
    (`"meal":"soup"`, `"meal":"pie"`),
    ("2025-03-09", "2025-02-09"),
  )
  expect json.decode<Account>(saved.replace(sound, damaged)) fails json.Error { .. }
}
