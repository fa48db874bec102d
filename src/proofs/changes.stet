part of changes

// A difference between two true declarations always comes from some sheet on its worse side.
proof fn has_a_cause(
  change: Change,
  before: Declaration,
  after: Declaration,
  meal: Meal,
  day: Date,
) {
  require is_difference(change, before, after)
  require describes(if is_for_the_worse(change) { after } else { before }, meal, day)
  claim any sheet: Sheet? { has_sheet(meal, day, sheet) and is_to_blame(sheet, change) }
}

// Whether `last_day` is the day before `end`, or both are none.
spec fn ends_at(last_day: Date?, end: Date?) -> Bool {
  if last_day is some(last) {
    end is some(next) and every day: Date { (day <= last) == (day < next) }
  } else {
    end is none
  }
}

proof fn day_before(start: Date, end: Date?) {
  require is_before(start, end)
  claim ends_at(end?.plus_days(-1), end)

  if end is some(next) {
    if next.plus_days(-1) is some(last) {
      prove every day: Date { (day <= last) == (day < next) } by {
        time.epoch_day_is_monotonic(day, next)
      }
    }
  }
}

proof fn same_products_explain_alike(
  findings: [Finding],
  one: Date,
  other: Date,
  earlier: Notice,
  later: Notice,
) {
  require is_true(earlier), is_true(later), earlier.issued <= later.issued <= one <= other
  require has_same_products(earlier.meal, one, other), has_same_products(later.meal, one, other)
  require explains(findings, one, earlier, later)
  claim explains(findings, other, earlier, later)

  same_products_mean_alike(earlier, one, other)
  same_products_mean_alike(later, one, other)
  prove every finding in findings {
    every change in finding.changes {
      names_causes(finding.causes, finding.adds_risk, change, other, earlier.meal, later.meal)
    }
  }
}

proof fn same_products_mean_alike(notice: Notice, one: Date, other: Date) {
  require is_true(notice), notice.issued <= one <= other, has_same_products(notice.meal, one, other)
  claim every source: Source {
    is_source(source, notice.meal, one) == is_source(source, notice.meal, other)
  }

  claim notice.schedule.on(one) is some(first)
    and notice.schedule.on(other) is some(second)
    and mean_alike(first, second)

  prove is_right_on(notice.schedule, notice.meal, one)
    and is_right_on(notice.schedule, notice.meal, other)

  if notice.schedule.on(one) is some(first) and notice.schedule.on(other) is some(second) {
    meal.same_products_declare_alike(first, notice.meal, one, other)
  }
}

spec fn mean_alike(one: Declaration, other: Declaration) -> Bool {
  every allergen: Allergen { one.presence(allergen) == other.presence(allergen) }
    and every diet: Diet { one.suitable_for.has(diet) == other.suitable_for.has(diet) }
}
