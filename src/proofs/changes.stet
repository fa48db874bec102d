part of changes

// A difference between two true declarations always comes from some sheet on its worse side.
proof fn has_a_cause(
  change: Change,
  before: Declaration,
  after: Declaration,
  meal: Meal,
  day: Date,
) {
  require is_difference(change, before, after)
  require describes(if is_for_the_worse(change) { after } else { before }, meal, day)
  claim any sheet: Sheet? { has_sheet(meal, day, sheet) and is_to_blame(sheet, change) }
}
