import ./meal { Ingredient, Meal }
import ./names { Spelling }
import ./samples { SmallStock, march, product, small_soup, soup, soup_with }
import ./schedule { Schedule }

pub fn notice_of(meal: Meal) -> Notice {
  Notice {
    number: 1,
    issued: march(1),
    meal,
    schedule: Schedule.of(meal, march(1)),
    baseline: none,
    replaces: none,
  }
}

// What `compare` should find for this day, worked out with no deliveries joined.
pub fn findings_of_day(day: Date, earlier: Notice, later: Notice) -> List<Finding> {
  findings_on(day, earlier, later)
}

// Returns each span's first day, with the products that it blames.
fn blamed(before: Meal, after: Meal) -> List<(Int, List<Spelling>)> {
  compare(notice_of(before), notice_of(after)).map(span => {
    causes = span.findings.flat_map(finding => finding.causes)
    (Int(span.first_day.day), causes.filter_map(cause => cause.product))
  })
}

test "an added allergen is traced to the new product, and a removed one to the old" {
  after = soup([product("soya", [:soya], gone_on: 13), product("New", [:celery], 10)])
  expect blamed(soup_with(:soya), after) == [(10, ["New"]), (13, ["New", "soya"])]
}

test "two products that bring the same allergen in turn are each named for their own days" {
  after = soup([product("First", [:milk], gone_on: 5), product("Second", [:milk], 5)])
  expect blamed(soup([product("Old", [])]), after) == [(1, ["First"]), (5, ["Second"])]
}

test "an allergen that another ingredient already brings is no change" {
  cream = Ingredient { name: "cream", routes: [], stocks: [product("Cream", [:milk])] }
  var before = soup([product("Old", [])]), after = soup_with(:milk)
  before.ingredients.push(cream)
  after.ingredients.push(cream)
  expect blamed(before, after).is_empty() and blamed(after, before).is_empty()
}

test "each day's changes are reported once, with a cause" (
  common: List<SmallStock>,
  gone: List<SmallStock>,
  added: List<SmallStock>,
) {
  (before, after) = (small_soup(common + gone), small_soup(common + added))
  spans = compare(notice_of(before), notice_of(after))
  for day in march(1).through(march(9)) {
    covering = spans.filter(span => span.first_day <= day <= (span.last_day else day))
    findings = covering.flat_map(span => span.findings)
    reported = findings.flat_map(finding => finding.changes)
    expected = between(before.declaration_on(day), after.declaration_on(day))
    expect reported.size == expected.size and expected.all(change => reported.has(change))
    expect findings.all(finding => not finding.causes.is_empty())
  }
}
