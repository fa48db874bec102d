// Finds the flights whose labels or approvals need attention. A flight's labels are taken to say
// what its airline accepted for that day.
import csv
import time { Date }
import ./account { Account }
import ./airline { Reference }
import ./changes { Change }
import ./food { Allergen, Declaration, Diet }
import ./kitchen { Flight }
import ./meal { Meal, Source }
import ./schedule { Schedule }
import ./wording

// From the most serious to the least. A flight gets the first that applies.
pub table Concern  | words: Str {
  unknown          | "allergens unknown"
  never_approved   | "never approved"
  label_unsafe     | "label unsafe"
  label_outdated   | "label outdated"
  approval_pending | "approval pending"
}

pub data Entry {
  flight: Flight,
  concern: Concern,
  awaited: Int?,  // The meal's latest notice, if the airline has yet to acknowledge it.
  actual: Declaration,
  changes: List<Change>,
  missing: List<Source>,
}

// `pending` has what the unacknowledged notices since the accepted one declare for that day.
fn assess(actual: Declaration, accepted: Declaration?, pending: [Declaration?]) -> Concern? {
  claim (result is none)
    == (actual.is_complete
      and accepted == actual
      and every declared in pending { declared == actual })

  // The two mild concerns are only for labels that can't harm or mislead a passenger.
  claim if result == :label_outdated or result == :approval_pending {
    accepted is some(label)
      and every allergen: Allergen {
        actual.presence(allergen).risk <= label.presence(allergen).risk
      }
      and every diet: Diet {
        if label.suitable_for.has(diet) { actual.suitable_for.has(diet) }
      }
  }

  if not actual.is_complete { return :unknown }
  label = accepted else return :never_approved
  if label != actual {
    is_unsafe = changes.between(label, actual).any(change => change.adds_risk())
    return if is_unsafe { :label_unsafe } else { :label_outdated }
  }

  if pending.any(declared => declared != actual) { :approval_pending } else { none }
}

// Reviews one airline's flights that serve one meal, none of them before `current` starts.
pub fn review(flights: [Flight], account: Account, meal: Meal, current: Schedule) -> List<Entry> {
  claim every flight in flights {
    any entry in result { entry.flight == flight }
      or is_cleared(flight.date, current, account, meal.name)
  }

  accepted = account.accepted(meal.name)
  pending = account.notices.filter(
    notice => notice.meal.name == meal.name and notice.number > (accepted?.number else 0)
  )
  var entries = List<Entry>()
  for index, flight in flights {
    invariant every done in flights[..index] {
      any entry in entries { entry.flight == done }
        or is_cleared(done.date, current, account, meal.name)
    }

    day = flight.date
    actual = current.on(day) else panic("flights that have left aren't reviewed")
    label = accepted?.schedule.on(day)
    concern = assess(actual, label, pending.map(notice => notice.schedule.on(day))) else continue
    entries.push(Entry {
      flight,
      concern,
      awaited: pending.last()?.number,
      actual,
      changes: if label is some(printed) { changes.between(printed, actual) } else { [] },
      missing: if actual.is_complete {
        []
      } else {
        meal.sources_on(day).filter(source => source.sheet is none)
      },
    })
  }

  entries
}

spec fn is_cleared(day: Date, current: Schedule, account: Account, meal: Str) -> Bool {
  actual = current.on(day) else return false
  accepted = account.accepted(meal) else return false
  actual.is_complete and accepted.schedule.on(day) == actual
}

// Returns the list for a spreadsheet, soonest flight first.
pub fn to_csv(entries: [Entry]) -> Text {
  var sheet = csv.Writer.for_people(',', [:general, :words, :words, :words])
  sheet.write_row([
    "date", "flight", "airline", "meal", "concern", "awaiting", "details", "correct_label",
  ])
  for entry in entries.sorted_by(entry => entry.flight) {
    flight = entry.flight
    awaited = entry.awaited.map(number => "{Reference { airline: flight.airline, number }}")
    details = entry.missing.map(source => wording.source_name(source))
      + wording.change_phrases(entry.changes)
    sheet.write_row([
      "{flight.date}",
      flight.number,
      flight.airline,
      flight.meal,
      entry.concern.words,
      awaited else "",
      details.join("; "),
      wording.label(entry.actual),
    ])
  }

  "\u{feff}{sheet.take_text()}"  // Without the byte-order mark, Excel garbles accents.
}
