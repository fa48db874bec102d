// Allergens, dietary claims, and how suppliers' sheets add up to one declaration.
part proofs/food

pub type Allergen =
  | celery
  | crustaceans
  | eggs
  | fish
  | gluten
  | lupin
  | milk
  | molluscs
  | mustard
  | peanuts
  | sesame
  | soya
  | sulphites
  | tree_nuts

pub type Diet = vegetarian | vegan | halal | kosher | gluten_free | dairy_free

// `unknown` outranks `may_contain`, since a product with no sheet may hold far more than traces.
pub table Presence | risk: Int | words: Str {
  absent           | 0         | "absent"
  may_contain      | 1         | "may contain"
  unknown          | 2         | "unknown"
  contains         | 3         | "contains"
}

claim Presence.absent.risk
  < Presence.may_contain.risk
  < Presence.unknown.risk
  < Presence.contains.risk

// What a supplier's sheet was taken to mean when it was read (see typed_sheet.stet).
pub data Sheet {
  contains: List<Allergen> = [],
  may_contain: List<Allergen> = [],
  suitable_for: List<Diet> = [],
}

// What the kitchen states about a meal. The lists are in a fixed order, so `==` compares meanings.
pub data Declaration {
  is_complete: Bool,  // If it's false, a sheet is missing and no allergen can be ruled out.
  contains: List<Allergen>,
  may_contain: List<Allergen>,
  suitable_for: List<Diet>,
}

pub fn Declaration.presence(self, allergen: Allergen) -> Presence {
  claim (result is :contains) == @contains.has(allergen)
  claim (result is :absent)
    == (@is_complete and not @contains.has(allergen) and not @may_contain.has(allergen))
  claim (result is :unknown) == (not @is_complete and not @contains.has(allergen))

  if @contains.has(allergen) { return :contains }
  if not @is_complete { return :unknown }
  if @may_contain.has(allergen) { :may_contain } else { :absent }
}

pub fn presence_in(sheet: Sheet?, allergen: Allergen) -> Presence {
  // Only a sheet can rule an allergen out, and only by naming it in neither list.
  claim (result is :unknown) == (sheet is none)
  claim if sheet is some(given) {
    (result is :contains) == given.contains.has(allergen)
      and (result is :absent)
        == (not given.contains.has(allergen) and not given.may_contain.has(allergen))
  }

  stated = sheet else return :unknown
  if stated.contains.has(allergen) { return :contains }
  if stated.may_contain.has(allergen) { :may_contain } else { :absent }
}

// Traces spoil a "free from" claim, but not a vegetarian or a vegan one. A row that's added here
// would reword the notices already sent, so a new rule goes in typed_sheet.stet, as kosher's did.
table rules_out(diet: Diet, allergen: Allergen, presence: Presence) -> Bool {
  :vegetarian or :vegan | :fish or :crustaceans or :molluscs | :contains                 => true
  :vegan                | :milk or :eggs                     | :contains                 => true
  :gluten_free          | :gluten                            | :contains or :may_contain => true
  :dairy_free           | :milk                              | :contains or :may_contain => true
  _                     | _                                  | _                         => false
}

pub fn Sheet.contradicts(self, diet: Diet) -> Bool {
  @contains.any(allergen => rules_out(diet, allergen, :contains))
    or @may_contain.any(allergen => rules_out(diet, allergen, :may_contain))
}

pub fn supports(sheet: Sheet?, diet: Diet) -> Bool {
  claim result == (sheet is some(given) and given.suitable_for.has(diet) and allows(given, diet))

  sheet is some(stated) and stated.suitable_for.has(diet) and not stated.contradicts(diet)
}

// Whether the sheet's own allergens leave room for the claim.
pub spec fn allows(sheet: Sheet, diet: Diet) -> Bool {
  has_seafood =
    sheet.contains.has(:fish) or sheet.contains.has(:crustaceans) or sheet.contains.has(:molluscs)
  match diet {
    :vegetarian => not has_seafood
    :vegan => not has_seafood and not sheet.contains.has(:milk) and not sheet.contains.has(:eggs)
    :gluten_free => not sheet.contains.has(:gluten) and not sheet.may_contain.has(:gluten)
    :dairy_free => not sheet.contains.has(:milk) and not sheet.may_contain.has(:milk)
    :halal => true

    // Shellfish takes kosher off a sheet as it's read. If both are here, the sheet is in a notice
    // from before that rule, and has to go on meaning what it did.
    :kosher => true
  }
}

// Declares a food that's made of these products. A none is a product that has no sheet.
pub fn declare(sheets: [Sheet?]) -> Declaration {
  // Each allergen is declared at the highest risk that any of the products has, and no higher.
  claim every allergen: Allergen {
    every sheet in sheets {
      presence_in(sheet, allergen).risk <= result.presence(allergen).risk
    }
  }

  claim every allergen: Allergen {
    result.presence(allergen) is :absent
      or any sheet in sheets { presence_in(sheet, allergen) == result.presence(allergen) }
  }

  claim every diet: Diet {
    result.suitable_for.has(diet) == every sheet in sheets { supports(sheet, diet) }
  }

  // A label prints this list as it is, so it has no allergen that's declared some other way.
  claim every allergen in result.may_contain { result.presence(allergen) is :may_contain }

  is_complete = sheets.all(sheet => sheet is not none)
  contains = Allergen.all.filter(allergen => is_in_any(sheets, allergen, :contains))
  may_contain = Allergen.all.filter(allergen => {
    is_complete and not contains.has(allergen) and is_in_any(sheets, allergen, :may_contain)
  })

  suitable_for = Diet.all.filter(diet => sheets.all(sheet => supports(sheet, diet)))
  Declaration { is_complete, contains, may_contain, suitable_for }
}

fn is_in_any(sheets: [Sheet?], allergen: Allergen, presence: Presence) -> Bool {
  sheets.any(sheet => presence_in(sheet, allergen) == presence)
}

// Whatever suppliers write, a passenger who trusts a dietary claim isn't served a declared allergen
// that the claim excludes.
pub proof fn claims_never_mislead(sheets: [Sheet?], declared: Declaration) {
  require declared == declare(sheets)
  claim if declared.suitable_for.has(:gluten_free) { declared.presence(:gluten) is :absent }
  claim if declared.suitable_for.has(:dairy_free) { declared.presence(:milk) is :absent }
  claim if declared.suitable_for.has(:vegan) {
    not declared.contains.has(:milk) and not declared.contains.has(:eggs)
  }

  claim if declared.suitable_for.has(:vegan) or declared.suitable_for.has(:vegetarian) {
    not declared.contains.has(:fish)
      and not declared.contains.has(:crustaceans)
      and not declared.contains.has(:molluscs)
  }
}
