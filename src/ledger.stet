// Every airline's account. This is all that the program remembers between runs.
import json { Json }
import time { Date }
import ./account { Account, Acknowledgement, Outcome }
import ./airline { Airline, Reference }
import ./meal { Meal }
import ./schedule { Schedule }

pub type Ledger { pub readonly accounts: Map<Airline, Account> }

pub Ledger is Json { is_saved = true }

pub fn Ledger.new() -> Ledger { Ledger { accounts: Map() } }

pub fn Ledger.has(self, reference: Reference) -> Bool {
  @accounts.get(reference.airline) is some(account) and account.notice(reference.number) is not none
}

pub fn Ledger.last_issued(self) -> Date? {
  @accounts.filter_map((_, account) => account.notices.last()?.issued).max()
}

spec fn Ledger.is_outstanding(self, reference: Reference) -> Bool {
  @accounts.get(reference.airline) is some(account) and account.is_outstanding(reference.number)
}

// Issues a notice if the airline needs one, and returns its reference.
pub fn Ledger.notify(
  edit self,
  airline: Airline,
  meal: Meal,
  current: Schedule,
  today: Date,
) -> Reference? {
  claim every other: Reference {
    if (old self).is_outstanding(other) { @is_outstanding(other) }
  }

  claim if result is some(issued) { @is_outstanding(issued) and not (old self).has(issued) }

  edit account = @accounts.get_or_insert(airline, Account())
  count = account.notices.size
  account.notify(meal, current, today)
  if account.notices.size == count { none } else { Reference { airline, number: count + 1 } }
}

pub fn Ledger.acknowledge(
  edit self,
  reference: Reference,
  acknowledgement: Acknowledgement,
) -> Outcome {
  // It settles that exact notice, and none of another airline's.
  claim every other: Reference {
    @is_outstanding(other) == ((old self).is_outstanding(other) and other != reference)
  }

  edit account = @accounts.get(reference.airline) else return :no_such_notice
  account.acknowledge(reference.number, acknowledgement)
}

pub fn Ledger.outstanding_count(self) -> Int {
  @accounts.map((_, account) => account.notices.size - account.acknowledgements.size).sum()
}
