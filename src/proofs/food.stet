part of food

pub spec fn has_same_allergens(one: Sheet?, other: Sheet?) -> Bool {
  (one is none) == (other is none)
    and every allergen: Allergen { presence_in(one, allergen) == presence_in(other, allergen) }
}

spec fn mean_alike(one: Sheet?, other: Sheet?) -> Bool {
  has_same_allergens(one, other)
    and every diet: Diet { supports(one, diet) == supports(other, diet) }
}

pub proof fn same_allergens_add_up_alike(one: [Sheet?], other: [Sheet?]) {
  require one.size == other.size
  require every i in 0..one.size { has_same_allergens(one[i], other[i]) }
  claim declare(one).is_complete == declare(other).is_complete
  claim declare(one).contains == declare(other).contains
  claim declare(one).may_contain == declare(other).may_contain

  spec complete = one.all(sheet => sheet is not none)
  prove complete == other.all(sheet => sheet is not none)
  prove every allergen: Allergen {
    is_in_any(one, allergen, :contains) == is_in_any(other, allergen, :contains)
  }

  prove every allergen: Allergen {
    is_in_any(one, allergen, :may_contain) == is_in_any(other, allergen, :may_contain)
  }

  filter_same(
    Allergen.all,
    allergen => is_in_any(one, allergen, :contains),
    allergen => is_in_any(other, allergen, :contains),
  )
  spec first = declare(one)
  spec second = declare(other)
  prove first.is_complete == second.is_complete and first.contains == second.contains
  traces_are_listed(one, first)
  traces_are_listed(other, second)
  filter_same(
    Allergen.all,
    allergen => is_trace(allergen, one, first),
    allergen => is_trace(allergen, other, second),
  )
}

spec fn is_trace(allergen: Allergen, sheets: [Sheet?], declared: Declaration) -> Bool {
  declared.is_complete
    and not declared.contains.has(allergen)
    and is_in_any(sheets, allergen, :may_contain)
}

proof fn traces_are_listed(sheets: [Sheet?], declared: Declaration) {
  require identical(declared, declare(sheets))
  claim declared.may_contain
    == Allergen.all.filter(allergen => is_trace(allergen, sheets, declared))
}

pub proof fn like_sheets_declare_alike(one: [Sheet?], other: [Sheet?]) {
  require one.size == other.size
  require every i in 0..one.size { mean_alike(one[i], other[i]) }
  claim declare(one) == declare(other)

  same_allergens_add_up_alike(one, other)
  filter_same(
    Diet.all,
    diet => one.all(sheet => supports(sheet, diet)),
    diet => other.all(sheet => supports(sheet, diet)),
  )
}
