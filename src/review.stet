// One run's work, apart from its files: every meal, for every airline that's served it.
import time { Date }
import ./account { Account, is_informed, only_adds }
import ./airline { Airline, Reference }
import ./attention { Entry }
import ./cookbook { is_traced }
import ./kitchen { Flight, Kitchen, MenuItem }
import ./ledger { Ledger, keeps_records }
import ./letter
import ./meal { Meal }
import ./schedule { Schedule, is_right_from }

pub data Review { issued: List<(Reference, Text)> = [], flights: List<Entry> = [] }

pub fn Review.of(kitchen: Kitchen, edit ledger: Ledger, today: Date) -> Review {
  // Each airline is informed of each meal on its menu, as today's recipes and sheets have it.
  claim every item in kitchen.menus {
    if schedule_of(kitchen, item.meal, today) returns current {
      is_informed(ledger.account_of(item.airline), item.meal, current, today)
    }
  }

  // A run keeps every record and settles nothing, and each new notice is true of its meal.
  claim keeps_records(old ledger, ledger)
  claim every airline: Airline {
    adds_true_notices((old ledger).account_of(airline), ledger.account_of(airline), kitchen, today)
  }

  flights_by_item =
    kitchen.flights.group_by(flight => MenuItem { airline: flight.airline, meal: flight.meal })
  var review = Review {}
  items_by_meal = kitchen.menus.keys().group_by(item => item.meal)
  for name, items in items_by_meal {
    invariant keeps_records(old ledger, ledger)
    invariant every airline: Airline {
      adds_true_notices(
        (old ledger).account_of(airline),
        ledger.account_of(airline),
        kitchen,
        today,
      )
    }

    invariant every item in kitchen.menus {
      if not _rest.has(item.meal) and schedule_of(kitchen, item.meal, today) returns current {
        is_informed(ledger.account_of(item.airline), item.meal, current, today)
      }
    }

    meal = kitchen.cookbook.meal(name)
    current = Schedule.of(meal, today)
    spec before = ledger
    review.issued.append(notify_each(items, edit ledger, meal, current, today))
    prove every item in kitchen.menus {
      if item.meal == name { items.has(item) }
    }

    prove every item: MenuItem {
      every schedule: Schedule {
        if item.meal != name
            and is_informed(before.account_of(item.airline), item.meal, schedule, today) {
          is_informed(ledger.account_of(item.airline), item.meal, schedule, today)
        }
      }
    } by {
      account.other_meals_stand(
        before.account_of(item.airline),
        ledger.account_of(item.airline),
        meal,
        current,
        today,
        item.meal,
      )
    }

    review.flights.append(review_flights(items, flights_by_item, ledger, meal, current))
  }

  review.issued.sort_by(((reference, _)) => (reference.airline[..], reference.number))
  review
}

fn schedule_of(kitchen: Kitchen, meal: Text, today: Date) -> Schedule {
  Schedule.of(kitchen.cookbook.meal(meal), today)
}

spec fn adds_true_notices(before: Account, after: Account, kitchen: Kitchen, today: Date) -> Bool {
  before.notices.size <= after.notices.size
    and identical(after.acknowledgements, before.acknowledgements)
    and every notice in after.notices[before.notices.size..] {
      notice.issued == today
        and is_traced(notice.meal, kitchen.cookbook)
        and is_right_from(notice.schedule, notice.meal, today)
    }
}

// Notifies the airlines that take one meal, and returns the notices that were issued.
fn notify_each(
  items: [MenuItem],
  edit ledger: Ledger,
  meal: Meal,
  current: Schedule,
  today: Date,
) -> List<(Reference, Text)> {
  claim every item in items {
    is_informed(ledger.account_of(item.airline), meal.name, current, today)
  }

  claim keeps_records(old ledger, ledger)
  claim every airline: Airline {
    only_adds((old ledger).account_of(airline), ledger.account_of(airline), meal, current, today)
  }

  var issued = List<(Reference, Text)>()
  for index, item in items {
    invariant every done in items[..index] {
      is_informed(ledger.account_of(done.airline), meal.name, current, today)
    }

    invariant keeps_records(old ledger, ledger)
    invariant every airline: Airline {
      only_adds((old ledger).account_of(airline), ledger.account_of(airline), meal, current, today)
    }

    if ledger.notify(item.airline, meal, current, today) is some(reference) {
      issued.push((reference, meal.name))
    }
  }

  issued
}

fn review_flights(
  items: [MenuItem],
  flights_by_item: Map<MenuItem, List<Flight>>,
  ledger: Ledger,
  meal: Meal,
  current: Schedule,
) -> List<Entry> {
  var entries = List<Entry>()
  for item in items {
    flights = flights_by_item.get(item) else continue
    entries.append(attention.review(flights, ledger.accounts[item.airline], meal, current))
  }

  entries
}

pub fn Review.summary(self, ledger: Ledger) -> Text {
  var text = ""
  for (reference, meal) in @issued { text.add("{reference}  {meal}\n") }
  text.add("{@issued.size.with_noun("new notice", "new notices")}, ")
  text.add("{ledger.outstanding_count().with_commas()} outstanding.\n")
  text + "{@flights.size.with_noun("meal on a flight needs", "meals on flights need")} attention.\n"
}

// Returns the new notices' text, without their numbers. A draft's number may go to another notice,
// so no airline must be able to quote it.
pub fn Review.drafts(self, ledger: Ledger) -> Text {
  var text = ""
  for (reference, _) in @issued {
    account = ledger.accounts[reference.airline]
    notice = account.notice(reference.number) else panic("it was just issued")
    text.add("DRAFT\n{letter.body(reference.airline, account, notice)}\n")
  }

  text.add("A run would issue {@issued.size.with_noun("notice", "notices")}, ")
  text + "and list {@flights.size.with_noun("meal on a flight", "meals on flights")}.\n"
}
