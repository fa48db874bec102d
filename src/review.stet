// One run's work, apart from its files: every meal, for every airline that's served it.
part proofs/review

import time { Date }
import ./account { is_informed, only_adds }
import ./airline { Airline, Reference }
import ./attention { Entry, is_accurate, is_cleared }
import ./cookbook { is_traced }
import ./kitchen { Flight, Kitchen, MenuItem }
import ./ledger { Ledger, keeps_records }
import ./letter
import ./meal { Meal }
import ./names { Name, NameKey }
import ./schedule { Schedule, is_right_from }

pub data Review { issued: List<(Reference, Name)> = [], flights: List<Entry> = [] }

pub fn Review.of(kitchen: Kitchen, edit ledger: Ledger, today: Date) -> Review {
  claim keeps_records(old ledger, ledger) and adds_true_notices(old ledger, ledger, kitchen, today)
  claim is_full_review(result.flights, kitchen, ledger, today)

  flights_by_item = group_by_item(kitchen.flights)
  items_by_meal = kitchen.menus.keys().group_by(item => item.meal)
  var review = Review {}
  for key, items in items_by_meal {
    invariant keeps_records(old ledger, ledger)
    invariant adds_true_notices(old ledger, ledger, kitchen, today)
    invariant every item in kitchen.menus {
      _rest.has(item.meal) or is_reviewed(item, review.flights, kitchen, ledger, today)
    }

    invariant every entry in review.flights {
      not _rest.has(entry.flight.meal.key) and belongs_on_list(entry, kitchen, ledger, today)
    }

    meal = kitchen.cookbook.meal(key)
    current = Schedule.of(meal, today)
    spec before = ledger
    review.issued.append(notify_each(items, edit ledger, meal, current, today))
    proof other_meals_stand(before, ledger, meal, current, today, review.flights)
    prove every item in kitchen.menus {
      if item.meal == key { items.has(item) }
    }

    entries = review_flights(items, flights_by_item, ledger, meal, current)
    prove every flight in kitchen.flights {
      if flight.meal.key == key and kitchen.menus.has(flight.item()) {
        is_seen_to(flight, entries, ledger, current)
      }
    }

    review.flights.append(entries)
  }

  review.issued.sort_by(((reference, _)) => (reference.airline[..], reference.number))
  review
}

// Nothing is settled, no batch is added, and each new notice is true of its meal, as today's
// recipes and sheets have it.
pub spec fn adds_true_notices(
  before: Ledger,
  after: Ledger,
  kitchen: Kitchen,
  today: Date,
) -> Bool {
  every airline: Airline {
    (was, now) = (before.account_of(airline), after.account_of(airline))
    was.notices.size <= now.notices.size
      and identical(now.acknowledgements, was.acknowledgements)
      and identical(now.batches, was.batches)
      and every notice in now.notices[was.notices.size..] {
        notice.issued == today
          and is_traced(notice.meal, kitchen.cookbook)
          and is_right_from(notice.schedule, notice.meal, today)
      }
  }
}

pub spec fn is_full_review(
  entries: [Entry],
  kitchen: Kitchen,
  ledger: Ledger,
  today: Date,
) -> Bool {
  every item in kitchen.menus { is_reviewed(item, entries, kitchen, ledger, today) }
    and every entry in entries { belongs_on_list(entry, kitchen, ledger, today) }
}

// The airline is informed of the meal, and each flight that serves it is cleared or listed.
spec fn is_reviewed(
  item: MenuItem,
  entries: [Entry],
  kitchen: Kitchen,
  ledger: Ledger,
  today: Date,
) -> Bool {
  if schedule_of(kitchen, item.meal, today) returns current {
    is_informed(ledger.account_of(item.airline), item.meal, current, today)
      and every flight in kitchen.flights {
        if flight.airline == item.airline and flight.meal.key == item.meal {
          is_seen_to(flight, entries, ledger, current)
        }
      }
  }
}

spec fn belongs_on_list(entry: Entry, kitchen: Kitchen, ledger: Ledger, today: Date) -> Bool {
  if schedule_of(kitchen, entry.flight.meal.key, today) returns current {
    kitchen.flights.has(entry.flight) and is_rightly_listed(entry, ledger, current)
  }
}

fn schedule_of(kitchen: Kitchen, meal: NameKey, today: Date) -> Schedule {
  Schedule.of(kitchen.cookbook.meal(meal), today)
}

spec fn is_seen_to(flight: Flight, entries: [Entry], ledger: Ledger, current: Schedule) -> Bool {
  is_cleared(flight.date, current, ledger.account_of(flight.airline), flight.meal.key)
    or any entry in entries { entry.flight == flight }
}

spec fn is_rightly_listed(entry: Entry, ledger: Ledger, current: Schedule) -> Bool {
  flight = entry.flight
  not is_cleared(flight.date, current, ledger.account_of(flight.airline), flight.meal.key)
    and is_accurate(entry, current, ledger.account_of(flight.airline), flight.meal.key)
}

fn group_by_item(flights: [Flight]) -> Map<MenuItem, List<Flight>> {
  claim every flight in flights {
    result.get(flight.item()) is some(group) and group.has(flight)
  }

  claim every item, group in result {
    every flight in group { flights.has(flight) and flight.item() == item }
  }

  flights.group_by(flight => flight.item())
}

// Notifies the airlines that take one meal, and returns the notices that were issued.
fn notify_each(
  items: [MenuItem],
  edit ledger: Ledger,
  meal: Meal,
  current: Schedule,
  today: Date,
) -> List<(Reference, Name)> {
  claim every item in items {
    is_informed(ledger.account_of(item.airline), meal.name.key, current, today)
  }

  claim keeps_records(old ledger, ledger)
  claim every airline: Airline {
    only_adds((old ledger).account_of(airline), ledger.account_of(airline), meal, current, today)
  }

  var issued = List<(Reference, Name)>()
  for index, item in items {
    invariant every done in items[..index] {
      is_informed(ledger.account_of(done.airline), meal.name.key, current, today)
    }

    invariant every airline: Airline {
      only_adds((old ledger).account_of(airline), ledger.account_of(airline), meal, current, today)
    }

    if ledger.notify(item.airline, meal, current, today) is some(reference) {
      issued.push((reference, meal.name))
    }
  }

  issued
}

fn review_flights(
  items: [MenuItem],
  flights_by_item: Map<MenuItem, List<Flight>>,
  ledger: Ledger,
  meal: Meal,
  current: Schedule,
) -> List<Entry> {
  proved require every item in items { item.meal == meal.name.key }
  proved require every item, flights in flights_by_item {
    every flight in flights { flight.item() == item }
  }

  claim every item in items {
    every flight in flights_by_item.get(item) else [] {
      is_seen_to(flight, result, ledger, current)
    }
  }

  claim every entry in result {
    entry.flight.meal.key == meal.name.key
      and (flights_by_item.get(entry.flight.item()) else []).has(entry.flight)
      and is_rightly_listed(entry, ledger, current)
  }

  var entries = List<Entry>()
  for index, item in items {
    invariant every done in items[..index] {
      every flight in flights_by_item.get(done) else [] {
        is_seen_to(flight, entries, ledger, current)
      }
    }

    invariant every entry in entries {
      entry.flight.meal.key == meal.name.key
        and (flights_by_item.get(entry.flight.item()) else []).has(entry.flight)
        and is_rightly_listed(entry, ledger, current)
    }

    flights = flights_by_item.get(item) else continue
    entries.append(attention.review(flights, ledger.accounts[item.airline], meal, current))
  }

  entries
}

// Lists the notices to send. Beside the new ones, `written` has any that a failed run left behind.
pub fn Review.summary(self, ledger: Ledger, written: [Reference]) -> Text {
  new = Set.of(@issued.map(((reference, _)) => reference))
  var text = ""
  for reference in written {
    account = ledger.accounts[reference.airline]
    if new.has(reference) or not account.is_outstanding(reference.number) { continue }
    notice = account.notice(reference.number) else panic("it was written from this ledger")
    text.add("{reference}  {notice.meal.name}  (issued earlier, written now)\n")
  }

  for (reference, meal) in @issued { text.add("{reference}  {meal}\n") }
  text.add("{@issued.size.with_noun("new notice", "new notices")}, ")
  text.add("{ledger.outstanding_count().with_commas()} outstanding.\n")
  text + "{@flights.size.with_noun("meal on a flight needs", "meals on flights need")} attention.\n"
}

// Returns the new notices' text, without their numbers. A draft's number may go to another notice,
// so no airline must be able to quote it.
pub fn Review.drafts(self, ledger: Ledger) -> Text {
  var text = ""
  for (reference, _) in @issued {
    account = ledger.accounts[reference.airline]
    notice = account.notice(reference.number) else panic("it was just issued")
    text.add("DRAFT\n{letter.body(reference.airline, account, notice)}\n")
  }

  text.add("A run would issue {@issued.size.with_noun("notice", "notices")}, ")
  text + "and list {@flights.size.with_noun("meal on a flight", "meals on flights")}.\n"
}
