// One run's work, apart from its files: every meal, for every airline that's served it.
import time { Date }
import ./airline { Reference }
import ./attention
import ./kitchen { Kitchen, MenuItem }
import ./ledger { Ledger }
import ./letter
import ./schedule { Schedule }

pub data Review { issued: List<(Reference, Text)> = [], flights: List<attention.Entry> = [] }

pub fn Review.of(kitchen: Kitchen, edit ledger: Ledger, today: Date) -> Review {
  flights_by_item =
    kitchen.flights.group_by(flight => MenuItem { airline: flight.airline, meal: flight.meal })
  var review = Review {}
  for name, items in kitchen.menus.keys().group_by(item => item.meal) {
    meal = kitchen.cookbook.meal(name)
    current = Schedule.of(meal, today)
    for item in items {
      if ledger.notify(item.airline, meal, current, today) is some(reference) {
        review.issued.push((reference, name))
      }

      flights = flights_by_item.get(item) else continue
      review.flights.append(attention.review(flights, ledger.accounts[item.airline], meal, current))
    }
  }

  review.issued.sort_by(((reference, _)) => (reference.airline[..], reference.number))
  review
}

pub fn Review.summary(self, ledger: Ledger) -> Text {
  var text = ""
  for (reference, meal) in @issued { text.add("{reference}  {meal}\n") }
  text.add("{@issued.size.with_noun("new notice", "new notices")}, ")
  text.add("{ledger.outstanding_count().with_commas()} outstanding.\n")
  text + "{@flights.size.with_noun("meal on a flight needs", "meals on flights need")} attention.\n"
}

// Returns the new notices' text, without their numbers. A draft's number may go to another notice,
// so no airline must be able to quote it.
pub fn Review.drafts(self, ledger: Ledger) -> Text {
  var text = ""
  for (reference, _) in @issued {
    account = ledger.accounts[reference.airline]
    notice = account.notice(reference.number) else panic("it was just issued")
    text.add("DRAFT\n{letter.body(reference.airline, account, notice)}\n")
  }

  text.add("A run would issue {@issued.size.with_noun("notice", "notices")}, ")
  text + "and list {@flights.size.with_noun("meal on a flight", "meals on flights")}.\n"
}
