// Lists notices, and where each one stands.
import unicode
import ./account { Account, Notice }
import ./airline { Airline, Reference }
import ./ledger { Ledger }

pub fn report(ledger: Ledger, includes_acknowledged: Bool) -> Text {
  var lines: List<List<Text>> = [["Notice", "Meal", "Issued", "State"]]
  for airline in ledger.accounts.keys().sorted() {
    account = ledger.accounts[airline]
    for notice in account.notices {
      if not includes_acknowledged and not account.is_outstanding(notice.number) { continue }
      reference = Reference { airline, number: notice.number }
      lines.push([
        "{reference}",
        "{notice.meal.name}",
        "{notice.issued}",
        state(airline, account, notice),
      ])
    }
  }

  if lines.size == 1 { "No notices are outstanding.\n" } else { unicode.format_table(lines, []) }
}

fn state(airline: Airline, account: Account, notice: Notice) -> Text {
  if account.acknowledgements.get(notice.number) is some(reply) {
    signer = reply.signer else return "acknowledged {reply.recorded}"
    return "acknowledged {reply.recorded} by {signer}"
  }

  if account.latest(notice.meal.name.key) is some(latest) and latest.number != notice.number {
    "outstanding, and {Reference { airline, number: latest.number }} is newer"
  } else {
    "outstanding"
  }
}
