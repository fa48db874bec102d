part of typed_sheet

spec fn only_gains(bare: Sheet?, sheet: Sheet?) -> Bool {
  has_same_allergens(bare, sheet) and every diet: Diet {
    supports(sheet, diet) == supports(bare, diet)
      or (supports(sheet, diet) and comes_with_vegan(diet))
  }
}

proof fn sheet_only_gains(bare: Sheet?, sheet: Sheet?) {
  require adds_implied_claims(bare, sheet)
  claim only_gains(bare, sheet)
}
