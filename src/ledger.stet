// Every airline's account. This is all that the program remembers between runs.
import json { Json }
import time { Date }
import ./account {
  Account, Acknowledgement, BatchError, Outcome, is_drawn_up, is_informed, keeps_history, only_adds,
}
import ./airline { Airline, Reference }
import ./batch { Batch }
import ./meal { Meal }
import ./names { NameKey }
import ./schedule { Schedule }

pub type Ledger { pub readonly accounts: Map<Airline, Account> }
  claim every method { keeps_records(old self, self) }

pub Ledger is Json { is_saved = true }

// No notice, acknowledgement or batch is changed or lost, however old it is.
pub spec fn keeps_records(before: Ledger, after: Ledger) -> Bool {
  every airline, was in before.accounts {
    after.accounts.get(airline) is some(now) and keeps_history(was, now)
  }
}

pub fn Ledger.new() -> Ledger { Ledger { accounts: Map() } }

pub fn Ledger.has(self, reference: Reference) -> Bool {
  @accounts.get(reference.airline) is some(account) and account.notice(reference.number) is not none
}

pub fn Ledger.last_issued(self) -> Date? {
  @accounts.filter_map((_, account) => account.notices.last()?.issued).max()
}

pub spec fn Ledger.is_outstanding(self, reference: Reference) -> Bool {
  @accounts.get(reference.airline) is some(account) and account.is_outstanding(reference.number)
}

// An airline that has had no notice yet has an empty account.
pub spec fn Ledger.account_of(self, airline: Airline) -> Account {
  @accounts.get(airline) else Account()
}

// Issues a notice if the airline needs one, and returns its reference.
pub fn Ledger.notify(
  edit self,
  airline: Airline,
  meal: Meal,
  current: Schedule,
  today: Date,
) -> Reference? {
  spec before = (old self).account_of(airline)
  claim is_informed(@account_of(airline), meal.name.key, current, today)
  claim (result is none) == is_informed(before, meal.name.key, current, today)

  // The notice that's returned is the only one added, and it records this meal.
  claim @account_of(airline).notices.size
    == before.notices.size + if result is none { 0 } else { 1 }
  claim if result is some(issued) {
    issued.airline == airline
      and @account_of(airline).notice(issued.number) is some(notice)
      and is_drawn_up(notice, before, meal, current, today)
  }

  // The airline stays informed of its other meals, and no other airline is touched.
  claim every other: NameKey {
    every schedule: Schedule {
      if other != meal.name.key and is_informed(before, other, schedule, today) {
        is_informed(@account_of(airline), other, schedule, today)
      }
    }
  }

  claim every other: Airline {
    other == airline or identical(@accounts.get(other), (old @accounts).get(other))
  }

  // It settles nothing.
  claim only_adds(before, @account_of(airline), meal, current, today)
  claim every other: Reference {
    if (old self).is_outstanding(other) { @is_outstanding(other) }
  }

  claim if result is some(issued) { @is_outstanding(issued) and not (old self).has(issued) }

  edit account = @accounts.get_or_insert(airline, Account())
  count = account.notices.size
  account.notify(meal, current, today)
  if account.notices.size == count { none } else { Reference { airline, number: count + 1 } }
}

pub fn Ledger.acknowledge(
  edit self,
  reference: Reference,
  acknowledgement: Acknowledgement,
) -> Outcome {
  // It settles that exact notice, and none of another airline's.
  claim every other: Reference {
    @is_outstanding(other) == ((old self).is_outstanding(other) and other != reference)
  }

  claim (result is :recorded) == (old self).is_outstanding(reference)
  claim (result is :no_such_notice) == not (old self).has(reference)
  claim every other: Reference { @has(other) == (old self).has(other) }

  edit account = @accounts.get(reference.airline) else return :no_such_notice
  account.acknowledge(reference.number, acknowledgement)
}

// Whether all that has changed is that each of these notices, in turn, has one more batch.
pub spec fn adds_batches(
  before: Ledger,
  after: Ledger,
  notices: [Reference],
  first_day: Date,
) -> Bool {
  every airline: Airline {
    (was, now) = (before.account_of(airline), after.account_of(airline))
    identical(now.notices, was.notices)
      and identical(now.acknowledgements, was.acknowledgements)
      and was.batches.size <= now.batches.size
      and now.batches[was.batches.size..].map(batch => batch.notice)
        == notices.filter(notice => notice.airline == airline).map(notice => notice.number)
      and every batch in now.batches[was.batches.size..] { batch.first_day == first_day }
  }
}

pub fn Ledger.record_batch(edit self, notice: Reference, first_day: Date) -> Batch {
  spec before = (old self).account_of(notice.airline)
  claim succeeds == (before.notice(notice.number)?.schedule.on(first_day)?.is_complete == true)
  claim if succeeds { adds_batches(old self, self, [notice], first_day) }

  edit account = @accounts.get(notice.airline) else fail BatchError.no_such_notice
  account.record_batch(notice.number, first_day)
}

pub fn Ledger.outstanding_count(self) -> Int {
  @accounts.map((_, account) => account.notices.size - account.acknowledgements.size).sum()
}
