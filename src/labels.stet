// Lists the batches of labels that a whole kitchen still needs, and those that it has.
import time { Date }
import ./airline { Reference }
import ./food { Declaration }
import ./kitchen { Kitchen }
import ./ledger { Ledger }
import ./names { Name }
import ./reprints
import ./schedule { Schedule }
import ./wording

pub type Need = print(Declaration) | wait
pub data Line { day: Date, notice: Reference, meal: Name, need: Need }

// Returns none if a notice is due. Batches are recorded from notices, so those have to come first.
pub fn needed(kitchen: Kitchen, ledger: Ledger, today: Date) -> List<Line>? {
  var lines = List<Line>()
  for key, items in kitchen.menus.keys().group_by(item => item.meal) {
    meal = kitchen.cookbook.name(key)
    current = Schedule.of(kitchen.cookbook.meal(key), today)
    for item in items {
      account = try ledger.accounts.get(item.airline)
      latest = try account.latest(key)
      if account.needs_notice(key, current, today) { return none }
      notice = Reference { airline: item.airline, number: latest.number }
      for planned in reprints.plan(account.batches_of(key), current, today) {
        lines.push(Line { day: planned.start, notice, meal, need: :print(planned.declaration) })
      }

      for day in reprints.waits(current) { lines.push(Line { day, notice, meal, need: :wait }) }
    }
  }

  lines.sort_by(line => (line.day, line.notice.airline[..], line.notice.number))
  lines
}

pub fn report(lines: [Line]) -> Text {
  var text = ""
  for line in lines {
    words: Text = match line.need {
      :print(declaration) => wording.label(declaration)
      :wait => "WAIT: allergens unknown"
    }

    text.add("{line.day}  {line.notice}  {line.meal}  {words}\n")
  }

  text + "{lines.count(line => line.need is :print(_)).with_noun("batch", "batches")} to print.\n"
}

pub fn recorded(ledger: Ledger) -> Text {
  var text = ""
  for airline in ledger.accounts.keys().sorted() {
    for batch in ledger.accounts[airline].batches { text.add("{batch.describe(airline)}\n") }
  }

  if text.is_empty() { "No batches are recorded.\n" } else { text }
}
