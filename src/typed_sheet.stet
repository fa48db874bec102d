// What reading does to a supplier's sheet. Crustaceans or molluscs take kosher off it, and vegan
// brings vegetarian and dairy free. Its allergens stay as they were typed.
//
// Neither rule can be applied any later. A notice keeps its meal's Sheets in the ledger, and its
// causes are worked out from them by `food.supports` each time that its text is written. So a rule
// there would reword the notices that were sent before it, while one here only reaches new ones.
part proofs/typed_sheet

import time { Date }
import ./cookbook { Cookbook, is_traced }
import ./food { Allergen, Declaration, Diet, Sheet, allows, declare, has_same_allergens, supports }
import ./meal { Meal, Stock, describes }
import ./names { NameKey }

// A sheet as it's typed in sheets.csv. No meal is declared from one until it has been read.
pub data TypedSheet {
  contains: List<Allergen>,
  may_contain: List<Allergen>,
  suitable_for: List<Diet>,
}

pub fn TypedSheet.as_read(self) -> Sheet {
  claim is_read_as(self, result)
  claim not is_kosher_shellfish(result.contains, result.suitable_for)

  with_implied_claims(@without_false_kosher())
}

spec fn is_read_as(typed: TypedSheet, sheet: Sheet) -> Bool {
  sheet.contains == typed.contains and sheet.may_contain == typed.may_contain and every diet: Diet {
    is_kept = typed.suitable_for.has(diet) and not is_kosher_shellfish(typed.contains, [diet])
    is_implied = typed.suitable_for.has(:vegan) and comes_with_vegan(diet) and allows(sheet, diet)
    sheet.suitable_for.has(diet) == (is_kept or is_implied)
  }
}

// Returns the claims that were typed in, but that the sheet's own allergens rule out.
pub fn TypedSheet.overruled_claims(self) -> List<Diet> {
  sheet: Sheet? = @as_read()
  @suitable_for.filter(diet => not supports(sheet, diet))
}

// The first rule: shellfish isn't kosher.

fn TypedSheet.without_false_kosher(self) -> Sheet {
  claim result.contains == @contains and result.may_contain == @may_contain
  claim every diet: Diet {
    result.suitable_for.has(diet)
      == (@suitable_for.has(diet) and not is_kosher_shellfish(@contains, [diet]))
  }

  has_shellfish = @contains.any(allergen => allergen is :crustaceans | :molluscs)
  Sheet {
    contains: @contains,
    may_contain: @may_contain,
    suitable_for: @suitable_for.filter(diet => not (has_shellfish and diet is :kosher)),
  }
}

spec fn is_kosher_shellfish(contains: [Allergen], suitable_for: [Diet]) -> Bool {
  suitable_for.has(:kosher) and (contains.has(:crustaceans) or contains.has(:molluscs))
}

pub spec fn has_no_kosher_shellfish(stocks: Map<NameKey, List<Stock>>) -> Bool {
  every _, listed in stocks {
    every stock in listed {
      if stock.sheet is some(sheet) { not is_kosher_shellfish(sheet.contains, sheet.suitable_for) }
    }
  }
}

// No passenger who keeps kosher is told that a meal with crustaceans or molluscs is.
pub proof fn shellfish_is_never_kosher(
  cookbook: Cookbook,
  meal: Meal,
  day: Date,
  declared: Declaration,
) {
  require has_no_kosher_shellfish(cookbook.stocks)
  require is_traced(meal, cookbook), describes(declared, meal, day)
  claim not is_kosher_shellfish(declared.contains, declared.suitable_for)
}

// The second rule: vegan brings vegetarian and dairy free, unless the allergens rule them out.

fn with_implied_claims(take sheet: Sheet) -> Sheet {
  claim adds_implied_claims(old sheet, result)

  if not sheet.suitable_for.has(:vegan) { return sheet }
  implied = [Diet.vegetarian, Diet.dairy_free].filter(
    diet => not sheet.suitable_for.has(diet) and not sheet.contradicts(diet)
  )
  Sheet { ..sheet, suitable_for: sheet.suitable_for + implied }
}

spec fn comes_with_vegan(diet: Diet) -> Bool { diet is :vegetarian | :dairy_free }

// Whether the sheet is the bare one, with just the claims that vegan brings added.
spec fn adds_implied_claims(bare: Sheet?, sheet: Sheet?) -> Bool {
  stated = bare else return sheet is none
  taken = sheet else return false
  taken.contains == stated.contains
    and taken.may_contain == stated.may_contain
    and every diet: Diet {
      taken.suitable_for.has(diet)
        == (stated.suitable_for.has(diet)
          or (stated.suitable_for.has(:vegan) and comes_with_vegan(diet) and allows(stated, diet)))
    }
}

// Implied claims cost a food no claim, change none of its allergens, and never make it vegan,
// halal, kosher or gluten free.
pub proof fn implied_claims_only_add(bare: [Sheet?], sheets: [Sheet?]) {
  require bare.size == sheets.size
  require every i in 0..bare.size { adds_implied_claims(bare[i], sheets[i]) }

  spec before = declare(bare)
  spec after = declare(sheets)
  claim every allergen: Allergen { after.presence(allergen) == before.presence(allergen) }
  claim every diet in before.suitable_for { after.suitable_for.has(diet) }
  claim every diet in after.suitable_for {
    before.suitable_for.has(diet) or diet is :vegetarian | :dairy_free
  }

  // No airline is told that a vegan meal isn't vegetarian, or that one with no milk has dairy.
  claim if after.suitable_for.has(:vegan) {
    after.suitable_for.has(:vegetarian)
      and after.suitable_for.has(:dairy_free) == (after.presence(:milk) is :absent)
  }

  prove every i in 0..bare.size { only_gains(bare[i], sheets[i]) } by {
    sheet_only_gains(bare[i], sheets[i])
  }

  food.same_allergens_add_up_alike(bare, sheets)
}

// Whether both sheets say vegan, and differ only in what they spell out of the claims it brings.
spec fn are_vegan_twins(one: Sheet?, other: Sheet?) -> Bool {
  first = one else return false
  second = other else return false
  first.suitable_for.has(:vegan) and has_same_allergens(one, other) and every diet: Diet {
    comes_with_vegan(diet) or first.suitable_for.has(diet) == second.suitable_for.has(diet)
  }
}

// Whatever else is in a food, swapping products for their twins leaves its declaration as it was.
pub proof fn vegan_swap_changes_nothing(
  bare: [Sheet?],
  sheets: [Sheet?],
  bare_after: [Sheet?],
  sheets_after: [Sheet?],
) {
  require bare.size == sheets.size == bare_after.size == sheets_after.size
  require every i in 0..bare.size {
    adds_implied_claims(bare[i], sheets[i])
      and adds_implied_claims(bare_after[i], sheets_after[i])
      and (bare[i] == bare_after[i] or are_vegan_twins(bare[i], bare_after[i]))
  }

  claim declare(sheets) == declare(sheets_after)

  food.like_sheets_declare_alike(sheets, sheets_after)
}
