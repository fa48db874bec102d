// Works out the days on which one airline's meal needs new labels.
import time { Date }
import ./batch { Batch, in_use }
import ./food { Declaration }
import ./meal { is_before }
import ./schedule { Period, Schedule }

// Returns the first day and the wording of each batch that's still needed, soonest first.
pub fn plan(batches: [Batch], current: Schedule, today: Date) -> List<Period> {
  claim is_enough(result, batches, current, today)

  // Each is needed, even once the earlier ones are recorded.
  claim every index, planned in result {
    label_on(planned.start, batches, result[..index]) != planned.declaration
  }

  claim result.is_empty() == are_right(batches, current, today)

  var plan = List<Period>(), next: Date? = today
  while next is some(day) {
    invariant if next is some(start) { today <= start }
    invariant every planned in plan {
      is_before(planned.start, next) and is_printable(planned, current, today)
    }

    invariant every i in 1..plan.size { plan[i - 1].start < plan[i].start }
    invariant every other: Date {
      if today <= other and is_before(other, next) {
        suits(label_on(other, batches, plan), current, other)
      }
    }

    invariant every index, planned in plan {
      label_on(planned.start, batches, plan[..index]) != planned.declaration
    }

    invariant plan.is_empty() or not are_right(batches, current, today)

    actual = current.on(day) else panic("the schedule starts today")
    if actual.is_complete and label_on(day, batches, plan) != actual {
      plan.push(Period { start: day, declaration: actual })
    }

    next = next_change(batches, current, day)
  }

  plan
}

// Returns the first day after this one on which the meal changes, or a batch takes over.
fn next_change(batches: [Batch], current: Schedule, after: Date) -> Date? {
  claim if result is some(next) { after < next }
  claim every day: Date {
    if after <= day and is_before(day, result) {
      current.on(day) == current.on(after) and in_use(batches, day) == in_use(batches, after)
    }
  }

  days = current.periods.map(period => period.start) + batches.map(batch => batch.first_day)
  days.filter(day => after < day).min()
}

// What the meal's label would say if the plan were recorded. A planned batch wins a tie.
fn label_on(day: Date, batches: [Batch], plan: [Period]) -> Declaration? {
  recorded = in_use(batches, day)
  planned = plan.last_where(period => period.start <= day) else return recorded?.declaration
  if recorded is some(batch) and planned.start < batch.first_day {
    batch.declaration
  } else {
    planned.declaration
  }
}

// Returns the first day of each unbroken stretch on which the meal isn't fully known.
pub fn waits(current: Schedule) -> List<Date> {
  var days = List<Date>(), was_known = true
  for period in current.periods {
    if was_known and not period.declaration.is_complete { days.push(period.start) }
    was_known = period.declaration.is_complete
  }

  days
}

// The label says just what the meal is that day, unless no label could.
spec fn suits(label: Declaration?, current: Schedule, day: Date) -> Bool {
  if current.on(day) is some(actual) and actual.is_complete { label == actual } else { true }
}

spec fn are_right(batches: [Batch], current: Schedule, today: Date) -> Bool {
  every day: Date {
    if today <= day { suits(in_use(batches, day)?.declaration, current, day) }
  }
}

// `printed` accepts this day, and gives this wording, for a notice that's still true.
spec fn is_printable(planned: Period, current: Schedule, today: Date) -> Bool {
  today <= planned.start
    and planned.declaration.is_complete
    and current.on(planned.start) == planned.declaration
}

spec fn is_enough(plan: [Period], batches: [Batch], current: Schedule, today: Date) -> Bool {
  every planned in plan { is_printable(planned, current, today) }
    and every i in 1..plan.size { plan[i - 1].start < plan[i].start }
    and every day: Date {
      if today <= day { suits(label_on(day, batches, plan), current, day) }
    }
}

spec fn fulfills(batch: Batch, planned: Period) -> Bool {
  batch.first_day == planned.start and batch.declaration == planned.declaration
}

// Once the plan has been recorded, in any order, every fully known day has the right label, and
// there's nothing left to print.
pub proof fn any_order_will_do(
  batches: [Batch],
  added: [Batch],
  after: [Batch],
  current: Schedule,
  today: Date,
) {
  spec needed = plan(batches, current, today)

  require after == batches + added
  require every new in added {
    every batch in batches { batch.number < new.number }
  }

  require every new in added {
    any planned in needed { fulfills(new, planned) }
  }

  require every planned in needed {
    any new in added { fulfills(new, planned) }
  }

  claim are_right(after, current, today)
  claim plan(after, current, today).is_empty()
}
