// One airline's notices, acknowledgements and batches of labels. All are only ever added to.
// A meal is looked up by the key of its name, since its notices may each spell that another way.
import json { Json }
import time { Date }
import ./batch { Batch }
import ./meal { Meal }
import ./names { NameKey }
import ./schedule { Schedule, agree }

// A notice declares one meal in full, so accepting it doesn't depend on any other notice.
pub data Notice {
  number: Int,
  issued: Date,
  meal: Meal,  // As it was then, so that a later notice can name a product that has gone.
  schedule: Schedule,
  baseline: Int?,  // The notice that the airline had accepted for this meal.
  replaces: Int?,  // The meal's previous notice, if that was still outstanding.
} where is_earlier(baseline, number) and is_earlier(replaces, number)

fn is_earlier(reference: Int?, number: Int) -> Bool {
  if reference is some(earlier) { 1 <= earlier < number } else { true }
}

pub data Acknowledgement { recorded: Date, signer: Text? }

pub type Account {
  pub readonly notices: List<Notice> = [],
  pub readonly acknowledgements: Map<Int, Acknowledgement> = Map(),
  pub readonly batches: List<Batch> = [],
}
  claim every index, notice in @notices { notice.number == index + 1 }
  claim every notice in @notices { notice.schedule.starts_on(notice.issued) }
  claim every i in 1..@notices.size { @notices[i - 1].issued <= @notices[i].issued }
  claim every number, _ in @acknowledgements { 1 <= number <= @notices.size }
  claim every index, batch in @batches { batch.number == index + 1 }
  claim every batch in @batches {
    1 <= batch.notice <= @notices.size and is_printed_from(batch, @notices[batch.notice - 1])
  }
  claim every method { keeps_history(old self, self) }

pub Account is Json

fn is_printed_from(batch: Batch, notice: Notice) -> Bool {
  batch.meal == notice.meal.name
    and batch.declaration.is_complete
    and notice.schedule.on(batch.first_day) == batch.declaration
}

pub spec fn keeps_history(before: Account, after: Account) -> Bool {
  before.notices.size <= after.notices.size
    and every index, notice in before.notices { identical(after.notices[index], notice) }
    and every number, recorded in before.acknowledgements {
      after.acknowledgements.get(number) == recorded
    }
    and before.batches.size <= after.batches.size
    and every index, batch in before.batches { identical(after.batches[index], batch) }
}

pub fn Account.new() -> Account { Account {} }

pub fn Account.notice(self, number: Int) -> read Notice? {
  claim if result is some(found) { @notices.has(found) and found.number == number }
  claim every notice in @notices {
    if notice.number == number { result == notice }
  }

  if not 1 <= number <= @notices.size { return none }
  @notices[number - 1]
}

pub fn Account.is_outstanding(self, number: Int) -> Bool {
  claim result == (@notice(number) is not none and @acknowledgements.get(number) is none)

  1 <= number <= @notices.size and not @acknowledgements.has(number)
}

pub fn Account.latest(self, meal: NameKey) -> read Notice? {
  claim if result is some(found) { @notices.has(found) and found.meal.name.key == meal }
  claim every notice in @notices {
    if notice.meal.name.key == meal { result is some(found) and notice.number <= found.number }
  }

  @notices[try @notices.find_last_where(notice => notice.meal.name.key == meal)]
}

// Returns the newest acknowledged notice, so a late reply to an older one turns nothing back.
pub fn Account.accepted(self, meal: NameKey) -> read Notice? {
  claim if result is some(found) {
    @notices.has(found) and found.meal.name.key == meal and @acknowledgements.has(found.number)
  }

  claim every notice in @notices {
    if notice.meal.name.key == meal and @acknowledgements.has(notice.number) {
      result is some(found) and notice.number <= found.number
    }
  }

  @notices[
    try @notices.find_last_where(
      notice => notice.meal.name.key == meal and @acknowledgements.has(notice.number)
    )
  ]
}

// The airline's latest notice is still true. And either what it accepted is true too, or that
// latest notice is outstanding, and was compared with what it accepted.
pub spec fn is_informed(account: Account, meal: NameKey, current: Schedule, today: Date) -> Bool {
  opaque
  latest = account.latest(meal) else return false
  if not agree(latest.schedule, current, today) { return false }
  accepted = account.accepted(meal) else return account.is_outstanding(latest.number)
  agree(accepted.schedule, current, today)
    or (account.is_outstanding(latest.number)
      and (latest.baseline == accepted.number or latest.replaces == accepted.number))
}

pub fn Account.needs_notice(self, meal: NameKey, current: Schedule, today: Date) -> Bool {
  claim result == not is_informed(self, meal, current, today)

  latest = @latest(meal) else return true
  if not latest.schedule.agrees_with(current, today) { return true }

  // The airline may since have accepted a notice that the latest one wasn't compared with.
  accepted = @accepted(meal) else return false
  latest.baseline != accepted.number
    and latest.replaces != accepted.number
    and not accepted.schedule.agrees_with(current, today)
}

// Whether the notice records this meal, and refers to the notices that the airline had before it.
pub spec fn is_drawn_up(
  notice: Notice,
  before: Account,
  meal: Meal,
  current: Schedule,
  today: Date,
) -> Bool {
  previous = before.latest(meal.name.key)?.number
  notice.meal == meal
    and notice.schedule == current
    and notice.issued == today
    and notice.baseline == before.accepted(meal.name.key)?.number
    and notice.replaces
      == if previous is some(number) and before.is_outstanding(number) { previous } else { none }
}

// Whether nothing has changed, except that notices of this meal may have been issued.
pub spec fn only_adds(
  before: Account,
  after: Account,
  meal: Meal,
  current: Schedule,
  today: Date,
) -> Bool {
  keeps_history(before, after)
    and identical(after.acknowledgements, before.acknowledgements)
    and identical(after.batches, before.batches)
    and every notice in after.notices[before.notices.size..] {
      notice.meal == meal and notice.schedule == current and notice.issued == today
    }
}

pub proof fn other_meals_stand(
  before: Account,
  after: Account,
  meal: Meal,
  current: Schedule,
  today: Date,
  other: NameKey,
) {
  require only_adds(before, after, meal, current, today), other != meal.name.key
  claim after.latest(other) == before.latest(other)
  claim after.accepted(other) == before.accepted(other)
  claim every schedule: Schedule {
    is_informed(after, other, schedule, today) == is_informed(before, other, schedule, today)
  }
}

// Issues a notice if the airline needs one.
pub fn Account.notify(edit self, meal: Meal, current: Schedule, today: Date) {
  require current.starts_on(today)
  require (@notices.last()?.issued else today) <= today
  claim is_informed(self, meal.name.key, current, today)
  claim @notices.size
    == old @notices.size + if is_informed(old self, meal.name.key, current, today) { 0 } else { 1 }

  claim every notice in @notices[old @notices.size..] {
    is_drawn_up(notice, old self, meal, current, today)
  }

  // The airline's other meals stand as they did.
  claim every other: NameKey {
    other == meal.name.key
      or (@latest(other) == (old self).latest(other)
        and @accepted(other) == (old self).accepted(other))
  }

  // A new notice settles nothing, even if it takes back a change.
  claim every number: Int {
    if (old self).is_outstanding(number) { @is_outstanding(number) }
  }

  claim identical(@acknowledgements, old @acknowledgements) and identical(@batches, old @batches)

  if not @needs_notice(meal.name.key, current, today) { return }
  baseline = @accepted(meal.name.key)?.number
  previous = @latest(meal.name.key)?.number
  @notices.push(Notice {
    number: @notices.size + 1,
    issued: today,
    meal,
    schedule: current,
    baseline,
    replaces: if previous == baseline { none } else { previous },
  })
}

pub type Outcome = recorded | already_recorded | no_such_notice

pub fn Account.acknowledge(edit self, number: Int, acknowledgement: Acknowledgement) -> Outcome {
  // That exact notice is settled, and no other.
  claim every other: Int {
    @is_outstanding(other) == ((old self).is_outstanding(other) and other != number)
  }

  claim (result is :recorded) == (old self).is_outstanding(number)
  claim (result is :no_such_notice) == ((old self).notice(number) is none)
  claim if result is :recorded { @acknowledgements.get(number) == acknowledgement }
  claim identical(@notices, old @notices) and identical(@batches, old @batches)

  if @notice(number) is none { return :no_such_notice }
  if @acknowledgements.has(number) { return :already_recorded }
  @acknowledgements[number] = acknowledgement
  :recorded
}

pub fn Account.batches_of(self, meal: NameKey) -> List<Batch> {
  claim every batch: Batch {
    result.has(batch) == (@batches.has(batch) and batch.meal.key == meal)
  }

  @batches.filter(batch => batch.meal.key == meal)
}

pub type BatchError = no_such_notice | allergens_unknown

// Records labels that say what this notice declares for their first day.
pub fn Account.record_batch(edit self, number: Int, first_day: Date) -> Batch {
  // Any notice will do, outstanding or old, unless its allergens are unknown that day.
  claim succeeds == ((old self).notice(number)?.schedule.on(first_day)?.is_complete == true)
  claim if succeeds {
    @batches == old @batches + [result]
      and result.notice == number
      and result.first_day == first_day
  } else {
    identical(@batches, old @batches)
  }

  // It issues no notice, and settles none.
  claim identical(@notices, old @notices) and identical(@acknowledgements, old @acknowledgements)

  notice = @notice(number) else fail BatchError.no_such_notice
  declaration = notice.schedule.on(first_day) else fail BatchError.allergens_unknown
  if not declaration.is_complete { fail BatchError.allergens_unknown }
  batch = Batch {
    number: @batches.size + 1,
    notice: number,
    meal: notice.meal.name,
    first_day,
    declaration,
  }

  @batches.push(batch)
  batch
}
