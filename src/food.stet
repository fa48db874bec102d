// Allergens, dietary claims, and how suppliers' sheets add up to one declaration.
part proofs/food

pub type Allergen =
  | celery
  | crustaceans
  | eggs
  | fish
  | gluten
  | lupin
  | milk
  | molluscs
  | mustard
  | peanuts
  | sesame
  | soya
  | sulphites
  | tree_nuts

pub type Diet = vegetarian | vegan | halal | kosher | gluten_free | dairy_free

// `unknown` outranks `may_contain`, since a product with no sheet may hold far more than traces.
pub table Presence | risk: Int | words: Str {
  absent           | 0         | "absent"
  may_contain      | 1         | "may contain"
  unknown          | 2         | "unknown"
  contains         | 3         | "contains"
}

claim Presence.absent.risk
  < Presence.may_contain.risk
  < Presence.unknown.risk
  < Presence.contains.risk

// What a supplier states about one product, or what it was taken to mean (see `as_read`).
pub data Sheet {
  contains: List<Allergen> = [],
  may_contain: List<Allergen> = [],
  suitable_for: List<Diet> = [],
}

// What the kitchen states about a meal. The lists are in a fixed order, so `==` compares meanings.
pub data Declaration {
  is_complete: Bool,  // If it's false, a sheet is missing and no allergen can be ruled out.
  contains: List<Allergen>,
  may_contain: List<Allergen>,
  suitable_for: List<Diet>,
}

pub fn Declaration.presence(self, allergen: Allergen) -> Presence {
  claim (result is :contains) == @contains.has(allergen)
  claim (result is :absent)
    == (@is_complete and not @contains.has(allergen) and not @may_contain.has(allergen))
  claim (result is :unknown) == (not @is_complete and not @contains.has(allergen))

  if @contains.has(allergen) { return :contains }
  if not @is_complete { return :unknown }
  if @may_contain.has(allergen) { :may_contain } else { :absent }
}

pub fn presence_in(sheet: Sheet?, allergen: Allergen) -> Presence {
  // Only a sheet can rule an allergen out, and only by naming it in neither list.
  claim (result is :unknown) == (sheet is none)
  claim if sheet is some(given) {
    (result is :contains) == given.contains.has(allergen)
      and (result is :absent)
        == (not given.contains.has(allergen) and not given.may_contain.has(allergen))
  }

  stated = sheet else return :unknown
  if stated.contains.has(allergen) { return :contains }
  if stated.may_contain.has(allergen) { :may_contain } else { :absent }
}

// Traces spoil a "free from" claim, but not a vegetarian or a vegan one. A row that's added here
// would reword the notices already sent, so kosher is ruled out by `as_read`.
table rules_out(diet: Diet, allergen: Allergen, presence: Presence) -> Bool {
  :vegetarian or :vegan | :fish or :crustaceans or :molluscs | :contains                 => true
  :vegan                | :milk or :eggs                     | :contains                 => true
  :gluten_free          | :gluten                            | :contains or :may_contain => true
  :dairy_free           | :milk                              | :contains or :may_contain => true
  _                     | _                                  | _                         => false
}

fn Sheet.contradicts(self, diet: Diet) -> Bool {
  @contains.any(allergen => rules_out(diet, allergen, :contains))
    or @may_contain.any(allergen => rules_out(diet, allergen, :may_contain))
}

// These rules are applied as a sheet is read, and not by `supports`, which also works out the
// causes in notices already sent.
pub fn Sheet.as_read(self) -> Sheet {
  claim not is_kosher_shellfish(result.contains, result.suitable_for)

  @without_false_kosher().with_implied_claims()
}

fn Sheet.without_false_kosher(self) -> Sheet {
  claim result.contains == @contains and result.may_contain == @may_contain
  claim every diet: Diet {
    result.suitable_for.has(diet)
      == (@suitable_for.has(diet) and not is_kosher_shellfish(@contains, [diet]))
  }

  if not @contains.any(allergen => allergen is :crustaceans | :molluscs) { return self }
  Sheet { ..self, suitable_for: @suitable_for.filter(diet => diet is not :kosher) }
}

// Vegan brings vegetarian and dairy free, unless the allergens rule them out.
fn Sheet.with_implied_claims(self) -> Sheet {
  claim is_read_as(self, result)

  if not @suitable_for.has(:vegan) { return self }
  implied = [Diet.vegetarian, Diet.dairy_free].filter(
    diet => not @suitable_for.has(diet) and not @contradicts(diet)
  )
  Sheet { ..self, suitable_for: @suitable_for + implied }
}

spec fn comes_with_vegan(diet: Diet) -> Bool { diet is :vegetarian | :dairy_free }

// Whether the sheet is the one that was typed, with just the claims that vegan brings added.
spec fn is_read_as(typed: Sheet?, sheet: Sheet?) -> Bool {
  stated = typed else return sheet is none
  taken = sheet else return false
  taken.contains == stated.contains
    and taken.may_contain == stated.may_contain
    and every diet: Diet {
      taken.suitable_for.has(diet)
        == (stated.suitable_for.has(diet)
          or (stated.suitable_for.has(:vegan) and comes_with_vegan(diet) and allows(stated, diet)))
    }
}

pub fn supports(sheet: Sheet?, diet: Diet) -> Bool {
  claim result == (sheet is some(given) and given.suitable_for.has(diet) and allows(given, diet))

  sheet is some(stated) and stated.suitable_for.has(diet) and not stated.contradicts(diet)
}

// Whether the sheet's own allergens leave room for the claim.
spec fn allows(sheet: Sheet, diet: Diet) -> Bool {
  has_seafood =
    sheet.contains.has(:fish) or sheet.contains.has(:crustaceans) or sheet.contains.has(:molluscs)
  match diet {
    :vegetarian => not has_seafood
    :vegan => not has_seafood and not sheet.contains.has(:milk) and not sheet.contains.has(:eggs)
    :gluten_free => not sheet.contains.has(:gluten) and not sheet.may_contain.has(:gluten)
    :dairy_free => not sheet.contains.has(:milk) and not sheet.may_contain.has(:milk)
    :halal | :kosher => true
  }
}

pub spec fn is_kosher_shellfish(contains: [Allergen], suitable_for: [Diet]) -> Bool {
  suitable_for.has(:kosher) and (contains.has(:crustaceans) or contains.has(:molluscs))
}

// Declares a food that's made of these products. A none is a product that has no sheet.
pub fn declare(sheets: [Sheet?]) -> Declaration {
  // Each allergen is declared at the highest risk that any of the products has, and no higher.
  claim every allergen: Allergen {
    every sheet in sheets {
      presence_in(sheet, allergen).risk <= result.presence(allergen).risk
    }
  }

  claim every allergen: Allergen {
    result.presence(allergen) is :absent
      or any sheet in sheets { presence_in(sheet, allergen) == result.presence(allergen) }
  }

  claim every diet: Diet {
    result.suitable_for.has(diet) == every sheet in sheets { supports(sheet, diet) }
  }

  // A label prints this list as it is, so it has no allergen that's declared some other way.
  claim every allergen in result.may_contain { result.presence(allergen) is :may_contain }

  is_complete = sheets.all(sheet => sheet is not none)
  contains = Allergen.all.filter(allergen => is_in_any(sheets, allergen, :contains))
  may_contain = Allergen.all.filter(allergen => {
    is_complete and not contains.has(allergen) and is_in_any(sheets, allergen, :may_contain)
  })

  suitable_for = Diet.all.filter(diet => sheets.all(sheet => supports(sheet, diet)))
  Declaration { is_complete, contains, may_contain, suitable_for }
}

fn is_in_any(sheets: [Sheet?], allergen: Allergen, presence: Presence) -> Bool {
  sheets.any(sheet => presence_in(sheet, allergen) == presence)
}

// Whatever suppliers write, a passenger who trusts a dietary claim isn't served a declared allergen
// that the claim excludes.
pub proof fn claims_never_mislead(sheets: [Sheet?], declared: Declaration) {
  require declared == declare(sheets)
  claim if declared.suitable_for.has(:gluten_free) { declared.presence(:gluten) is :absent }
  claim if declared.suitable_for.has(:dairy_free) { declared.presence(:milk) is :absent }
  claim if declared.suitable_for.has(:vegan) {
    not declared.contains.has(:milk) and not declared.contains.has(:eggs)
  }

  claim if declared.suitable_for.has(:vegan) or declared.suitable_for.has(:vegetarian) {
    not declared.contains.has(:fish)
      and not declared.contains.has(:crustaceans)
      and not declared.contains.has(:molluscs)
  }
}

// Implied claims cost a food no claim, change none of its allergens, and never make it vegan,
// halal, kosher or gluten free.
pub proof fn implied_claims_only_add(typed: [Sheet?], sheets: [Sheet?]) {
  require typed.size == sheets.size
  require every i in 0..typed.size { is_read_as(typed[i], sheets[i]) }

  spec before = declare(typed)
  spec after = declare(sheets)
  claim every allergen: Allergen { after.presence(allergen) == before.presence(allergen) }
  claim every diet in before.suitable_for { after.suitable_for.has(diet) }
  claim every diet in after.suitable_for {
    before.suitable_for.has(diet) or diet is :vegetarian | :dairy_free
  }

  // No airline is told that a vegan meal isn't vegetarian, or that one with no milk has dairy.
  claim if after.suitable_for.has(:vegan) {
    after.suitable_for.has(:vegetarian)
      and after.suitable_for.has(:dairy_free) == (after.presence(:milk) is :absent)
  }

  prove every i in 0..typed.size { only_gains(typed[i], sheets[i]) } by {
    sheet_only_gains(typed[i], sheets[i])
  }

  same_allergens_add_up_alike(typed, sheets)
}

// Whether both sheets say vegan, and differ only in what they spell out of the claims it brings.
spec fn are_vegan_twins(one: Sheet?, other: Sheet?) -> Bool {
  first = one else return false
  second = other else return false
  first.suitable_for.has(:vegan) and has_same_allergens(one, other) and every diet: Diet {
    comes_with_vegan(diet) or first.suitable_for.has(diet) == second.suitable_for.has(diet)
  }
}

spec fn has_same_allergens(one: Sheet?, other: Sheet?) -> Bool {
  (one is none) == (other is none)
    and every allergen: Allergen { presence_in(one, allergen) == presence_in(other, allergen) }
}

// Whatever else is in a food, swapping products for their twins leaves its declaration as it was.
pub proof fn vegan_swap_changes_nothing(
  typed: [Sheet?],
  sheets: [Sheet?],
  typed_after: [Sheet?],
  sheets_after: [Sheet?],
) {
  require typed.size == sheets.size == typed_after.size == sheets_after.size
  require every i in 0..typed.size {
    is_read_as(typed[i], sheets[i])
      and is_read_as(typed_after[i], sheets_after[i])
      and (typed[i] == typed_after[i] or are_vegan_twins(typed[i], typed_after[i]))
  }

  claim declare(sheets) == declare(sheets_after)

  like_sheets_declare_alike(sheets, sheets_after)
}
