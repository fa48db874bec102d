// A meal broken down to its bought ingredients, and what it declares on a given day.
import time { Date }
import ./food { Allergen, Declaration, Diet, Sheet }
import ./names { Name, Spelling }

// A product, and the days on which it's used for an ingredient.
pub data Stock {
  product: Spelling,
  sheet: Sheet?,
  first_day: Date?,  // None if it has always been in use.
  gone_on: Date?,    // The day after its last, or none if no end is planned.
}

pub data Ingredient {
  name: Spelling,
  routes: List<Text>,  // The recipes that bring it into the meal, such as "pie > gravy".
  stocks: List<Stock>,
}

pub data Meal { name: Name, ingredients: List<Ingredient> }

pub fn Stock.is_used_on(self, day: Date) -> Bool {
  if @first_day is some(first) and day < first { return false }
  if @gone_on is some(gone) and gone <= day { return false }
  true
}

// An ingredient with no stock that day counts as a missing sheet, since something must be used.
fn Ingredient.sheets_on(self, day: Date) -> List<Sheet?> {
  claim every stock in @stocks {
    if covers(stock, day) { result.has(stock.sheet) }
  }

  claim result.has(none) == not is_documented(self, day)
  claim every sheet: Sheet? { result.has(sheet) == brings(self, day, sheet) }

  in_use = @stocks.filter(stock => stock.is_used_on(day))
  if in_use.is_empty() { [none] } else { in_use.map(stock => stock.sheet) }
}

fn Meal.sheets_on(self, day: Date) -> List<Sheet?> {
  claim every ingredient in @ingredients {
    every stock in ingredient.stocks {
      if covers(stock, day) { result.has(stock.sheet) }
    }
  }

  claim result.has(none) == any ingredient in @ingredients { not is_documented(ingredient, day) }
  claim every sheet: Sheet? { result.has(sheet) == has_sheet(self, day, sheet) }

  @ingredients.flat_map(ingredient => ingredient.sheets_on(day))
}

pub spec fn covers(stock: Stock, day: Date) -> Bool {
  (stock.first_day is none or (stock.first_day is some(first) and first <= day))
    and (stock.gone_on is none or (stock.gone_on is some(gone) and day < gone))
}

pub spec fn provides(stock: Stock, product: Spelling, sheet: Sheet?, day: Date) -> Bool {
  stock.product == product and stock.sheet == sheet and covers(stock, day)
}

pub spec fn is_in_use(stocks: [Stock], product: Spelling, sheet: Sheet?, day: Date) -> Bool {
  any stock in stocks { provides(stock, product, sheet, day) }
}

pub spec fn is_documented(ingredient: Ingredient, day: Date) -> Bool {
  any stock in ingredient.stocks { covers(stock, day) } and every stock in ingredient.stocks {
    if covers(stock, day) { stock.sheet is not none }
  }
}

// Whether this sheet, or a missing one for none, is in the ingredient that day.
spec fn brings(ingredient: Ingredient, day: Date, sheet: Sheet?) -> Bool {
  any stock in ingredient.stocks { covers(stock, day) and stock.sheet == sheet }
    or (sheet is none and not is_documented(ingredient, day))
}

pub spec fn has_sheet(meal: Meal, day: Date, sheet: Sheet?) -> Bool {
  any ingredient in meal.ingredients { brings(ingredient, day, sheet) }
}

// Whether the declaration says all that the meal's sheets say that day, and nothing more.
pub spec fn describes(declared: Declaration, meal: Meal, day: Date) -> Bool {
  opaque
  declared.is_complete != has_sheet(meal, day, none)
    and every allergen: Allergen {
      every sheet: Sheet? {
        if has_sheet(meal, day, sheet) {
          food.presence_in(sheet, allergen).risk <= declared.presence(allergen).risk
        }
      }
    }
    and every allergen: Allergen {
      declared.presence(allergen) is :absent or any sheet: Sheet? {
        has_sheet(meal, day, sheet)
          and food.presence_in(sheet, allergen) == declared.presence(allergen)
      }
    }
    and every diet: Diet {
      declared.suitable_for.has(diet) == every sheet: Sheet? {
        if has_sheet(meal, day, sheet) { food.supports(sheet, diet) }
      }
    }
}

pub fn Meal.declaration_on(self, day: Date) -> Declaration {
  claim describes(result, self, day)

  // The meal carries the allergens of every stock that's in use, old or new.
  claim every ingredient in @ingredients {
    every stock in ingredient.stocks {
      every allergen: Allergen {
        if covers(stock, day) and stock.sheet is some(sheet) {
          if sheet.contains.has(allergen) {
            result.presence(allergen) is :contains
          } else if sheet.may_contain.has(allergen) {
            result.presence(allergen) is not :absent
          } else {
            true
          }
        }
      }
    }
  }

  // It makes a dietary claim only if all of their sheets do.
  claim every ingredient in @ingredients {
    every stock in ingredient.stocks {
      every diet: Diet {
        if covers(stock, day) and result.suitable_for.has(diet) {
          stock.sheet is some(sheet) and sheet.suitable_for.has(diet)
        }
      }
    }
  }

  // With a sheet or a stock missing, it's free of nothing and suits no diet.
  claim result.is_complete == every ingredient in @ingredients { is_documented(ingredient, day) }
  claim if not result.is_complete {
    every allergen: Allergen { result.presence(allergen) is :unknown | :contains }
      and every diet: Diet { not result.suitable_for.has(diet) }
  }

  food.declare(@sheets_on(day))
}

// One product's part in a meal on some day. It has no product if the ingredient has no stock then.
pub data Source { ingredient: Spelling, routes: List<Text>, product: Spelling?, sheet: Sheet? }

// Whether the source is a product that the meal uses that day, or an ingredient that has none.
pub spec fn is_source(source: Source, meal: Meal, day: Date) -> Bool {
  opaque
  any ingredient in meal.ingredients { supplies(source, ingredient, day) }
}

spec fn supplies(source: Source, ingredient: Ingredient, day: Date) -> Bool {
  if source.ingredient != ingredient.name or source.routes != ingredient.routes { return false }
  if source.product is some(product) {
    any stock in ingredient.stocks {
      covers(stock, day) and stock.product == product and stock.sheet == source.sheet
    }
  } else {
    source.sheet is none and every stock in ingredient.stocks { not covers(stock, day) }
  }
}

pub fn Meal.sources_on(self, day: Date) -> List<Source> {
  claim every source: Source { result.has(source) == is_source(source, self, day) }
  claim every sheet: Sheet? {
    if has_sheet(self, day, sheet) {
      any source in result { source.sheet == sheet }
    }
  }

  @ingredients.flat_map(ingredient => ingredient.sources_on(day))
}

fn Ingredient.sources_on(self, day: Date) -> List<Source> {
  claim result.all_distinct(source => source)
  claim every source: Source { result.has(source) == supplies(source, self, day) }
  claim every sheet: Sheet? {
    if brings(self, day, sheet) {
      any source in result { source.sheet == sheet }
    }
  }

  unstocked = Source { ingredient: @name, routes: @routes, product: none, sheet: none }
  in_use = @stocks.filter(stock => stock.is_used_on(day))
  if in_use.is_empty() { return [unstocked] }
  without_repeats(in_use.map(stock => Source {
    ..unstocked,
    product: stock.product,
    sheet: stock.sheet,
  }))
}

// A run joins a product's deliveries, so they only overlap here in `show`, which doesn't, and in a
// notice from before they were joined. There are too few at once for a Set to pay.
fn without_repeats(take sources: List<Source>) -> List<Source> {
  claim result.all_distinct(source => source)
  claim every source: Source { result.has(source) == (old sources).has(source) }

  var kept = List<Source>()
  for source in take sources { kept.push_unique(source) }

  kept
}

// Returns the first day after this one on which some stock comes in or is gone.
pub fn Meal.next_changeover(self, after: Date) -> Date? {
  claim if result is some(next) { after < next }
  claim every day: Date {
    if after <= day and is_before(day, result) { has_same_products(self, after, day) }
  }

  @ingredients.filter_map(ingredient => ingredient.next_changeover(after)).min()
}

fn Ingredient.next_changeover(self, after: Date) -> Date? {
  claim if result is some(next) { after < next }
  claim every day: Date {
    if after <= day and is_before(day, result) {
      every stock in @stocks { covers(stock, after) == covers(stock, day) }
    }
  }

  @stocks.filter_map(stock => stock.next_changeover(after)).min()
}

fn Stock.next_changeover(self, after: Date) -> Date? {
  if @first_day is some(first) and after < first { return first }
  if @gone_on is some(gone) and after < gone { gone } else { none }
}

pub spec fn is_before(day: Date, end: Date?) -> Bool {
  if end is some(limit) { day < limit } else { true }
}

// Whether the same products are in use on both days, even if they're different deliveries.
pub spec fn has_same_products(meal: Meal, one: Date, other: Date) -> Bool {
  every ingredient in meal.ingredients {
    are_in_use_too(ingredient.stocks, one, other) and are_in_use_too(ingredient.stocks, other, one)
  }
}

// Whether each product that's in use on one day is in use on the other.
pub spec fn are_in_use_too(stocks: [Stock], one: Date, other: Date) -> Bool {
  every stock in stocks {
    if covers(stock, one) { is_in_use(stocks, stock.product, stock.sheet, other) }
  }
}

pub proof fn same_products_declare_alike(
  declared: Declaration,
  meal: Meal,
  one: Date,
  other: Date,
) {
  require has_same_products(meal, one, other), describes(declared, meal, one)
  claim describes(declared, meal, other)

  prove every sheet: Sheet? { has_sheet(meal, one, sheet) == has_sheet(meal, other, sheet) }
}

// A missing sheet or missing stock, and the first day that it matters.
pub data Gap { first_day: Date, source: Source }

pub fn Meal.gaps_from(self, today: Date) -> List<Gap> {
  @ingredients.flat_map(ingredient => ingredient.gaps_from(today))
}

// Gives each product with no sheet once, and only the first gap in stock.
pub fn Ingredient.gaps_from(self, today: Date) -> List<Gap> {
  var gaps = List<Gap>(), next: Date? = today, products = Set<Spelling?>()
  while next is some(day) {
    for source in @sources_on(day) {
      if source.sheet is none and products.add(source.product) {
        gaps.push(Gap { first_day: day, source })
      }
    }

    next = @next_changeover(day)
  }

  gaps
}
