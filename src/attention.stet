// Finds the flights whose labels or approvals need attention. Until an airline has a batch of
// labels, a flight's are taken to say what the airline accepted for that day.
import csv
import time { Date }
import ./account { Account, only_adds }
import ./airline { Reference }
import ./batch { Batch, in_use }
import ./changes { Change }
import ./food { Allergen, Declaration, Diet }
import ./kitchen { Flight }
import ./meal { Meal, Source }
import ./names { NameKey }
import ./schedule { Schedule }
import ./wording

// From the most serious to the least. A flight gets the first that applies.
pub table Concern     | words: Str {
  unknown             | "allergens unknown"
  never_approved      | "never approved"
  no_label            | "no label"
  label_unsafe        | "label unsafe"
  change_not_approved | "change not approved"
  label_outdated      | "label outdated"
  approval_pending    | "approval pending"
}

pub data Entry {
  flight: Flight,
  concern: Concern,
  awaited: Int?,  // The meal's latest notice, if the airline has yet to acknowledge it.
  batch: Int?,    // The batch of labels that's in use.
  actual: Declaration,
  changes: List<Change>,
  missing: List<Source>,
}

// What's known of the labels on a flight's trays.
type Labels = assumed | not_printed | printed(Declaration)

fn Labels.of(account: Account, batch: read Batch?) -> Labels {
  claim (result is :assumed) == account.batches.is_empty()
  claim if result is :printed(label) { batch?.declaration == label }
  claim if result is :not_printed { batch is none }

  if account.batches.is_empty() { return :assumed }
  if batch is some(used) { :printed(used.declaration) } else { :not_printed }
}

// `pending` has what the unacknowledged notices since the accepted one declare for that day.
fn assess(
  actual: Declaration,
  accepted: Declaration?,
  pending: [Declaration?],
  labels: Labels,
) -> Concern? {
  claim (result is none)
    == (actual.is_complete
      and accepted == actual
      and (labels is :assumed or labels == :printed(actual))
      and every declared in pending { declared == actual })

  // The three milder concerns are only for labels that can't harm or mislead a passenger.
  claim if result is some(:change_not_approved | :label_outdated | :approval_pending) {
    match labels {
      :assumed => accepted is some(label) and is_safe(label, actual)
      :not_printed => false
      :printed(label) => is_safe(label, actual)
    }
  }

  claim if result is some(concern) { applies(concern, actual, accepted, labels) }

  if not actual.is_complete { return :unknown }
  approved = accepted else return :never_approved
  label = match labels {
    :assumed => approved
    :not_printed => return :no_label
    :printed(declared) => declared
  }

  if label != actual and changes.between(label, actual).any(change => change.adds_risk()) {
    return :label_unsafe
  }

  if labels is :printed(_) and approved != actual { return :change_not_approved }
  if label != actual { return :label_outdated }
  if pending.any(declared => declared != actual) { :approval_pending } else { none }
}

// Reviews one airline's flights that serve one meal, none of them before `current` starts.
pub fn review(flights: [Flight], account: Account, meal: Meal, current: Schedule) -> List<Entry> {
  // Every flight that isn't cleared is listed, once, and no other.
  claim result.map(entry => entry.flight)
    == flights.filter(flight => not is_cleared(flight.date, current, account, meal.name.key))
  claim every entry in result { is_accurate(entry, current, account, meal.name.key) }

  accepted = account.accepted(meal.name.key)
  pending = account.notices.filter(
    notice => notice.meal.name.key == meal.name.key and notice.number > (accepted?.number else 0)
  )
  batches = account.batches_of(meal.name.key)
  var entries = List<Entry>()
  for index, flight in flights {
    invariant entries.map(entry => entry.flight)
      == flights[..index].filter(done => not is_cleared(done.date, current, account, meal.name.key))
    invariant every entry in entries { is_accurate(entry, current, account, meal.name.key) }

    day = flight.date
    actual = current.on(day) else panic("flights that have left aren't reviewed")
    approved = accepted?.schedule.on(day)
    batch = in_use(batches, day)
    told = pending.map(notice => notice.schedule.on(day))
    concern = assess(actual, approved, told, Labels.of(account, batch)) else continue
    is_about_batch = batch is not none and concern is :label_unsafe | :label_outdated
    compared = if is_about_batch { copy batch?.declaration } else { approved }
    entries.push(Entry {
      flight,
      concern,
      awaited: pending.last()?.number,
      batch: batch?.number,
      actual,
      changes: if compared is some(declared) { changes.between(declared, actual) } else { [] },
      missing: if actual.is_complete {
        []
      } else {
        meal.sources_on(day).filter(source => source.sheet is none)
      },
    })
  }

  entries
}

// The meal is approved, and if the airline has any batch, the one in use says just what the meal
// is.
pub spec fn is_cleared(day: Date, current: Schedule, account: Account, meal: NameKey) -> Bool {
  opaque
  is_approved(day, current, account, meal)
    and (account.batches.is_empty()
      or in_use(account.batches_of(meal), day)?.declaration == current.on(day))
}

// The meal is fully known that day and is what the airline accepted, and no later notice has told
// the airline otherwise.
spec fn is_approved(day: Date, current: Schedule, account: Account, meal: NameKey) -> Bool {
  actual = current.on(day) else return false
  accepted = account.accepted(meal) else return false
  actual.is_complete and accepted.schedule.on(day) == actual and every notice in account.notices {
    if notice.meal.name.key == meal and notice.number > accepted.number {
      notice.schedule.on(day) == actual
    }
  }
}

// Whether a listed flight has the correct label, the right concern, the batch that's in use and the
// notice that's awaited.
pub spec fn is_accurate(entry: Entry, current: Schedule, account: Account, meal: NameKey) -> Bool {
  opaque
  day = entry.flight.date
  latest = account.latest(meal)?.number
  accepted = account.accepted(meal)?.schedule.on(day)
  batch = in_use(account.batches_of(meal), day)
  current.on(day) == entry.actual
    and applies(entry.concern, entry.actual, accepted, Labels.of(account, batch))
    and entry.batch == batch?.number
    and entry.awaited
      == if latest is some(number) and account.is_outstanding(number) { latest } else { none }
}

// This is the README's table of concerns. Just one applies to any flight.
spec fn applies(
  concern: Concern,
  actual: Declaration,
  accepted: Declaration?,
  labels: Labels,
) -> Bool {
  if not actual.is_complete { return concern is :unknown }
  approved = accepted else return concern is :never_approved
  if labels is :not_printed { return concern is :no_label }
  label = if labels is :printed(declared) { declared } else { approved }
  match concern {
    :unknown | :never_approved | :no_label => false
    :label_unsafe => not is_safe(label, actual)
    :change_not_approved => labels is :printed(_) and is_safe(label, actual) and approved != actual
    :label_outdated =>
      is_safe(label, actual) and label != actual and (labels is :assumed or approved == actual)
    :approval_pending => label == actual and approved == actual
  }
}

// Whether the label can't harm or mislead a passenger who is served this meal.
spec fn is_safe(label: Declaration, actual: Declaration) -> Bool {
  every allergen: Allergen {
    actual.presence(allergen).risk <= label.presence(allergen).risk
  }
    and every diet: Diet {
      if label.suitable_for.has(diet) { actual.suitable_for.has(diet) }
    }
}

// A notice of one meal changes nothing for the flights that serve another.
pub proof fn other_meals_stand(
  before: Account,
  after: Account,
  meal: Meal,
  current: Schedule,
  today: Date,
  other: NameKey,
  schedule: Schedule,
) {
  require only_adds(before, after, meal, current, today), other != meal.name.key
  claim every day: Date {
    is_cleared(day, schedule, before, other) == is_cleared(day, schedule, after, other)
  }

  claim every entry: Entry {
    is_accurate(entry, schedule, before, other) == is_accurate(entry, schedule, after, other)
  }

  account.other_meals_stand(before, after, meal, current, today, other)
}

// Returns the list for a spreadsheet, soonest flight first.
pub fn to_csv(entries: [Entry]) -> Text {
  var sheet = csv.Writer.for_people(',', [:general, :words, :words, :words])
  sheet.write_row([
    "date", "flight", "airline", "meal", "concern", "awaiting", "details", "correct_label", "batch",
  ])
  for entry in entries.sorted_by(entry => entry.flight) {
    flight = entry.flight
    awaited = entry.awaited.map(number => "{Reference { airline: flight.airline, number }}")
    details = entry.missing.map(source => wording.source_name(source))
      + wording.change_phrases(entry.changes)
    sheet.write_row([
      "{flight.date}",
      flight.number,
      flight.airline,
      Text(flight.meal.spelling),
      entry.concern.words,
      awaited else "",
      details.join("; "),
      wording.label(entry.actual),
      entry.batch.map(number => batch.reference(flight.airline, number)) else "",
    ])
  }

  "\u{feff}{sheet.take_text()}"  // Without the byte-order mark, Excel garbles accents.
}
