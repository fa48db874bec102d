// Labels that were really printed, and which of them a meal carries on a given day.
import time { Date }
import ./airline { Airline }
import ./food { Declaration }
import ./names { Name }
import ./wording

// Labels for one airline's meal. They all say the same, on whatever day they're used.
pub data Batch { number: Int, notice: Int, meal: Name, first_day: Date, declaration: Declaration }

// Returns the one of a meal's batches that it carries that day.
pub fn in_use(batches: [Batch], day: Date) -> read Batch? {
  claim if result is some(found) { batches.has(found) and found.first_day <= day }

  // The latest first day wins, and in a tie, the batch that was recorded last.
  claim every batch in batches {
    if batch.first_day <= day {
      result is some(found)
        and batch.first_day <= found.first_day
        and (batch.first_day < found.first_day or batch.number <= found.number)
    }
  }

  latest = try batches.max_by(batch => (batch.first_day <= day, batch.first_day, batch.number))
  if latest.first_day <= day { latest } else { none }
}

pub fn reference(airline: Airline, number: Int) -> Text { "{airline}-L{number.zero_pad(4)}" }

pub fn Batch.describe(self, airline: Airline) -> Text {
  "{reference(airline, @number)}  {@meal}  from {@first_day}  {wording.label(@declaration)}"
}
