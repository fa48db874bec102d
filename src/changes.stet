// How two declarations differ, and which products are responsible.
part proofs/changes

import time { Date }
import ./account { Notice }
import ./deliveries
import ./food { Allergen, Declaration, Diet, Presence, Sheet }
import ./meal { Meal, Source, describes, has_same_products, has_sheet, is_before, is_source }
import ./schedule { is_right_from, is_right_on }

pub type Change =
  | allergen(allergen: Allergen, was: Presence, now: Presence)
  | claim_lost(Diet)
  | claim_gained(Diet)

spec fn is_difference(change: Change, before: Declaration, after: Declaration) -> Bool {
  match change {
    :allergen(allergen, was, now) =>
      was != now and was == before.presence(allergen) and now == after.presence(allergen)
    :claim_lost(diet) => before.suitable_for.has(diet) and not after.suitable_for.has(diet)
    :claim_gained(diet) => after.suitable_for.has(diet) and not before.suitable_for.has(diet)
  }
}

pub fn between(before: Declaration, after: Declaration) -> List<Change> {
  // Every difference is listed, and nothing else.
  claim every change: Change { result.has(change) == is_difference(change, before, after) }

  changed = Allergen.all.filter(allergen => before.presence(allergen) != after.presence(allergen))
  lost = before.suitable_for.filter(diet => not after.suitable_for.has(diet))
  gained = after.suitable_for.filter(diet => not before.suitable_for.has(diet))
  moves = changed.map(
    allergen => Change.allergen(allergen, before.presence(allergen), after.presence(allergen))
  )

  // Without this step, the first claim takes half a minute to prove.
  prove every allergen: Allergen {
    before.presence(allergen) == after.presence(allergen)
      or moves.has(:allergen(allergen, before.presence(allergen), after.presence(allergen)))
  } by {
    prove Allergen.all.has(allergen)
    prove before.presence(allergen) == after.presence(allergen) or changed.has(allergen)
  }

  moves + lost.map(diet => Change.claim_lost(diet)) + gained.map(diet => Change.claim_gained(diet))
}

// Whether a passenger who trusts the earlier declaration could be harmed or misled.
pub fn Change.adds_risk(self) -> Bool {
  claim result == is_for_the_worse(self)

  match self {
    :allergen(_, was, now) => was.risk < now.risk
    :claim_lost(_) => true
    :claim_gained(_) => false
  }
}

spec fn is_for_the_worse(change: Change) -> Bool {
  change is :claim_lost(_)
    | :allergen(_, :absent, :may_contain | :unknown | :contains)
    | :allergen(_, :may_contain, :unknown | :contains)
    | :allergen(_, :unknown, :contains)
}

// Whether this sheet is worse than the safer side of the change.
fn Change.is_due_to(self, sheet: Sheet?) -> Bool {
  claim result == is_to_blame(sheet, self)

  match self {
    :allergen(allergen, was, now) =>
      food.presence_in(sheet, allergen).risk > min(was.risk, now.risk)
    :claim_lost(diet) | :claim_gained(diet) => not food.supports(sheet, diet)
  }
}

// A product is to blame if it has the allergen, or may have it, or doesn't suit the diet. But
// traces can't explain a change from or to traces, nor a missing sheet one from or to unknown.
spec fn is_to_blame(sheet: Sheet?, change: Change) -> Bool {
  match change {
    :allergen(allergen, was, now) => {
      safer = if is_for_the_worse(change) { was } else { now }
      match food.presence_in(sheet, allergen) {
        :contains => safer is not :contains
        :unknown => safer is :absent | :may_contain
        :may_contain => safer is :absent
        :absent => false
      }
    }
    :claim_lost(diet) | :claim_gained(diet) => not food.supports(sheet, diet)
  }
}

// Changes that have the same causes. If they add risk, those are products in the meal now.
// Otherwise they're the products that used to carry it.
pub data Finding { adds_risk: Bool, causes: List<Source>, changes: List<Change> }

// A run of days with the same findings.
pub data Span { first_day: Date, last_day: Date?, findings: List<Finding> }

spec fn includes(span: Span, day: Date) -> Bool {
  span.first_day <= day and if span.last_day is some(last) { day <= last } else { true }
}

// Whether the notice's schedule is right for the meal that it keeps. A run's notices always are.
spec fn is_true(notice: Notice) -> Bool {
  is_right_from(notice.schedule, notice.meal, notice.issued)
}

// Returns the days on which the later notice differs from the earlier, from its own date onward.
pub fn compare(earlier: Notice, later: Notice) -> List<Span> {
  // On every day ahead, a span explains all that differs. A day with no span has no difference.
  spec are_true = is_true(earlier) and is_true(later) and earlier.issued <= later.issued
  claim every day: Date {
    if are_true and later.issued <= day {
      every span in result {
        if includes(span, day) { explains(span.findings, day, earlier, later) }
      } and (any span in result { includes(span, day) } or explains([], day, earlier, later))
    }
  }

  old_meal = deliveries.with_fewer_changeovers(earlier.meal)
  new_meal = deliveries.with_fewer_changeovers(later.meal)
  var spans = List<Span>(), next: Date? = later.issued
  while next is some(day) {
    invariant if next is some(start) { later.issued <= start }
    invariant every span in spans {
      span.last_day is some(last) and is_before(last, next) or next is none
    }

    invariant if spans.last() is some(span) {
      is_before(span.first_day, next) and ends_at(span.last_day, next)
    }

    invariant every other: Date {
      if later.issued <= other and is_before(other, next) {
        any span in spans { includes(span, other) }
      }
    }

    invariant every span in spans {
      every other: Date {
        if are_true and includes(span, other) { explains(span.findings, other, earlier, later) }
      }
    }

    // The cause can change on a day when neither declaration does, so this visits every changeover.
    next = [old_meal.next_changeover(day), new_meal.next_changeover(day)]
      .filter_map(found => found)
      .min()
    last_day = next?.plus_days(-1)
    findings = findings_on(day, earlier, later)
    prove ends_at(last_day, next) by { day_before(day, next) }
    prove every other: Date {
      if are_true and day <= other and is_before(other, next) {
        explains(findings, other, earlier, later)
      }
    } by {
      same_products_explain_alike(findings, day, other, earlier, later)
    }

    if spans.last()?.findings == findings {
      spans[spans.size - 1].last_day = last_day
    } else {
      spans.push(Span { first_day: day, last_day, findings })
    }
  }

  spans.filter(span => not span.findings.is_empty())
}

// Whether the findings have every difference between the notices that day, and nothing else.
spec fn explains(findings: [Finding], day: Date, earlier: Notice, later: Notice) -> Bool {
  opaque
  before = earlier.schedule.on(day) else return false
  after = later.schedule.on(day) else return false
  every change: Change {
    is_difference(change, before, after) == any finding in findings { finding.changes.has(change) }
  }
    and every finding in findings {
      every change in finding.changes {
        names_causes(finding.causes, finding.adds_risk, change, day, earlier.meal, later.meal)
      }
    }
}

// Whether the causes are all of the products in use that day that are to blame, and no others.
spec fn names_causes(
  causes: [Source],
  adds_risk: Bool,
  change: Change,
  day: Date,
  before: Meal,
  after: Meal,
) -> Bool {
  opaque
  adds_risk == is_for_the_worse(change) and not causes.is_empty() and every source: Source {
    causes.has(source)
      == (is_source(source, if adds_risk { after } else { before }, day)
        and is_to_blame(source.sheet, change))
  }
}

fn findings_on(day: Date, earlier: Notice, later: Notice) -> List<Finding> {
  spec are_true = is_right_on(earlier.schedule, earlier.meal, day)
    and is_right_on(later.schedule, later.meal, day)
  claim if are_true { explains(result, day, earlier, later) }

  before = earlier.schedule.on(day) else panic("notices are issued in date order")
  after = later.schedule.on(day) else panic("a notice's schedule starts when it's issued")
  var findings = List<Finding>()
  changes = between(before, after)
  for index, change in changes {
    invariant every done in changes[..index] {
      any finding in findings { finding.changes.has(done) }
    }

    invariant every finding in findings {
      every done in finding.changes {
        changes.has(done)
          and (not are_true
            or names_causes(finding.causes, finding.adds_risk, done, day, earlier.meal, later.meal))
      }
    }

    adds_risk = change.adds_risk()
    sources = if adds_risk { later.meal.sources_on(day) } else { earlier.meal.sources_on(day) }
    causes = sources.filter(source => change.is_due_to(source.sheet))
    prove if are_true {
      any source in sources { is_to_blame(source.sheet, change) }
    } by {
      if adds_risk {
        has_a_cause(change, before, after, later.meal, day)
      } else {
        has_a_cause(change, before, after, earlier.meal, day)
      }
    }

    prove if are_true {
      names_causes(causes, adds_risk, change, day, earlier.meal, later.meal)
    }

    if edit findings.first_where(found => found.adds_risk == adds_risk and found.causes == causes)
        is some(finding) {
      finding.changes.push(change)
    } else {
      findings.push(Finding { adds_risk, causes, changes: [change] })
    }
  }

  findings
}
