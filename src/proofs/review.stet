part of review

// What holds of one meal still holds when airlines have been notified of another.
proof fn other_meals_stand(
  before: Ledger,
  after: Ledger,
  meal: Meal,
  current: Schedule,
  today: Date,
  entries: [Entry],
) {
  require every airline: Airline {
    only_adds(before.account_of(airline), after.account_of(airline), meal, current, today)
  }

  claim every item: MenuItem {
    every schedule: Schedule {
      if item.meal != meal.name.key
          and is_informed(before.account_of(item.airline), item.meal, schedule, today) {
        is_informed(after.account_of(item.airline), item.meal, schedule, today)
      }
    }
  } by {
    account.other_meals_stand(
      before.account_of(item.airline),
      after.account_of(item.airline),
      meal,
      current,
      today,
      item.meal,
    )
  }

  claim every flight: Flight {
    every schedule: Schedule {
      if flight.meal.key != meal.name.key and is_seen_to(flight, entries, before, schedule) {
        is_seen_to(flight, entries, after, schedule)
      }
    }
  } by {
    attention.other_meals_stand(
      before.account_of(flight.airline),
      after.account_of(flight.airline),
      meal,
      current,
      today,
      flight.meal.key,
      schedule,
    )
  }

  claim every entry: Entry {
    every schedule: Schedule {
      if entry.flight.meal.key != meal.name.key and is_rightly_listed(entry, before, schedule) {
        is_rightly_listed(entry, after, schedule)
      }
    }
  } by {
    attention.other_meals_stand(
      before.account_of(entry.flight.airline),
      after.account_of(entry.flight.airline),
      meal,
      current,
      today,
      entry.flight.meal.key,
      schedule,
    )
  }
}
