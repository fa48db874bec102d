// What a meal declares on each day from some date onward. This is what an airline accepts, so one
// notice covers the days before a changeover, the overlap and the days after it.
import json { Json }
import time { Date }
import ./food { Declaration }
import ./meal { Meal, describes, is_before, same_products_declare_alike }

// A period lasts until the next one starts.
pub data Period { start: Date, declaration: Declaration }

pub type Schedule { pub readonly periods: List<Period> }
  claim every i in 1..@periods.size { @periods[i - 1].start < @periods[i].start }

pub Schedule is Json

pub fn Schedule.starts_on(self, day: Date) -> Bool { @periods.first()?.start == day }

// Returns none for a day before the schedule starts.
pub fn Schedule.on(self, day: Date) -> Declaration? {
  @periods[try @periods.find_last_where(period => period.start <= day)].declaration
}

// A day gets the period that a notice prints for it, which ends when the next one starts.
pub proof fn day_gets_its_period(schedule: Schedule, day: Date) {
  spec periods = schedule.periods
  claim (schedule.on(day) is none) == (periods.is_empty() or day < periods[0].start)
  claim every index, period in periods {
    if period.start <= day and is_before(day, periods.get(index + 1)?.start) {
      schedule.on(day) == period.declaration
    }
  }
}

pub spec fn is_right_on(schedule: Schedule, meal: Meal, day: Date) -> Bool {
  schedule.on(day) is some(declared) and describes(declared, meal, day)
}

pub spec fn is_right_from(schedule: Schedule, meal: Meal, today: Date) -> Bool {
  opaque
  every day: Date {
    if today <= day { is_right_on(schedule, meal, day) }
  }
}

pub fn Schedule.of(meal: Meal, today: Date) -> Schedule {
  // No changeover is missed, however short or far off it is.
  claim is_right_from(result, meal, today)
  claim result.starts_on(today)

  var schedule = Schedule { periods: [] }, next: Date? = today
  while next is some(start) {
    invariant every period in schedule.periods { is_before(period.start, next) }
    invariant schedule.starts_on(today) or (schedule.periods.is_empty() and next == today)
    invariant every day: Date {
      if today <= day and is_before(day, next) { is_right_on(schedule, meal, day) }
    }

    declared = meal.declaration_on(start)
    end = meal.next_changeover(start)
    prove every day: Date {
      if start <= day and is_before(day, end) { describes(declared, meal, day) }
    } by {
      same_products_declare_alike(declared, meal, start, day)
    }

    schedule.extend(start, declared)
    next = end
  }

  schedule
}

fn Schedule.extend(edit self, start: Date, take declaration: Declaration) {
  proved require every period in @periods { period.start < start }
  claim every period in @periods { period.start <= start }
  claim @starts_on((old @periods).first()?.start else start)
  claim every day: Date {
    @on(day) == if day < start { (old self).on(day) } else { old declaration }
  }

  if @periods.last()?.declaration != declaration { @periods.push(Period { start, declaration }) }
}

pub spec fn agree(one: Schedule, other: Schedule, today: Date) -> Bool {
  every day: Date {
    if today <= day { one.on(day) == other.on(day) }
  }
}

// Days that have passed don't count, so time alone never makes two schedules differ.
pub fn Schedule.agrees_with(self, other: Schedule, today: Date) -> Bool {
  claim result == agree(self, other, today)

  @on(today) == other.on(today)
    and (@periods + other.periods).all(
      period => period.start <= today or @on(period.start) == other.on(period.start)
    )
}
