// How two declarations differ, and which products are responsible.
import time { Date }
import ./account { Notice }
import ./food { Allergen, Declaration, Diet, Presence, Sheet }
import ./meal { Source }

pub type Change =
  | allergen(allergen: Allergen, was: Presence, now: Presence)
  | claim_lost(Diet)
  | claim_gained(Diet)

pub fn between(before: Declaration, after: Declaration) -> List<Change> {
  // Every difference is listed, and nothing else.
  claim every allergen: Allergen {
    before.presence(allergen) == after.presence(allergen)
      or result.has(:allergen(allergen, before.presence(allergen), after.presence(allergen)))
  }

  claim every change in result {
    if change is :allergen(allergen, was, now) {
      was != now and was == before.presence(allergen) and now == after.presence(allergen)
    }
  }

  claim every diet: Diet {
    result.has(:claim_lost(diet))
        == (before.suitable_for.has(diet) and not after.suitable_for.has(diet))
      and result.has(:claim_gained(diet))
        == (after.suitable_for.has(diet) and not before.suitable_for.has(diet))
  }

  changed = Allergen.all.filter(allergen => before.presence(allergen) != after.presence(allergen))
  lost = before.suitable_for.filter(diet => not after.suitable_for.has(diet))
  gained = after.suitable_for.filter(diet => not before.suitable_for.has(diet))
  moves = changed.map(
    allergen => Change.allergen(allergen, before.presence(allergen), after.presence(allergen))
  )

  // Without this step, the first claim takes half a minute to prove.
  prove every allergen: Allergen {
    before.presence(allergen) == after.presence(allergen)
      or moves.has(:allergen(allergen, before.presence(allergen), after.presence(allergen)))
  } by {
    prove Allergen.all.has(allergen)
    prove before.presence(allergen) == after.presence(allergen) or changed.has(allergen)
  }

  moves + lost.map(diet => Change.claim_lost(diet)) + gained.map(diet => Change.claim_gained(diet))
}

// Whether a passenger who trusts the earlier declaration could be harmed or misled.
pub fn Change.adds_risk(self) -> Bool {
  match self {
    :allergen(_, was, now) => was.risk < now.risk
    :claim_lost(_) => true
    :claim_gained(_) => false
  }
}

// Whether this sheet is worse than the safer side of the change.
fn Change.is_due_to(self, sheet: Sheet?) -> Bool {
  match self {
    :allergen(allergen, was, now) =>
      food.presence_in(sheet, allergen).risk > min(was.risk, now.risk)
    :claim_lost(diet) | :claim_gained(diet) => not food.supports(sheet, diet)
  }
}

// Changes that have the same causes. If they add risk, those are products in the meal now.
// Otherwise they're the products that used to carry it.
pub data Finding { adds_risk: Bool, causes: List<Source>, changes: List<Change> }

// A run of days with the same findings.
pub data Span { first_day: Date, last_day: Date?, findings: List<Finding> }

// Returns the days on which the later notice differs from the earlier, from its own date onward.
pub fn compare(earlier: Notice, later: Notice) -> List<Span> {
  var spans = List<Span>(), next: Date? = later.issued
  while next is some(day) {
    // The cause can change on a day when neither declaration does, so this visits every changeover.
    next = [earlier.meal.next_changeover(day), later.meal.next_changeover(day)]
      .filter_map(found => found)
      .min()
    last_day = next?.plus_days(-1)
    findings = findings_on(day, earlier, later)
    if spans.last()?.findings == findings {
      spans[spans.size - 1].last_day = last_day
    } else {
      spans.push(Span { first_day: day, last_day, findings })
    }
  }

  spans.filter(span => not span.findings.is_empty())
}

fn findings_on(day: Date, earlier: Notice, later: Notice) -> List<Finding> {
  before = earlier.schedule.on(day) else panic("notices are issued in date order")
  after = later.schedule.on(day) else panic("a notice's schedule starts when it's issued")
  var findings = List<Finding>()
  for change in between(before, after) {
    adds_risk = change.adds_risk()
    sources = if adds_risk { later.meal.sources_on(day) } else { earlier.meal.sources_on(day) }
    causes = sources.filter(source => change.is_due_to(source.sheet))
    if edit findings.first_where(found => found.adds_risk == adds_risk and found.causes == causes)
        is some(finding) {
      finding.changes.push(change)
    } else {
      findings.push(Finding { adds_risk, causes, changes: [change] })
    }
  }

  findings
}
