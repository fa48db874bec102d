// A meal broken down to its bought ingredients, and what it declares on a given day.
import time { Date }
import ./food { Allergen, Declaration, Diet, Sheet }

// A product, and the days on which it's used for an ingredient.
pub data Stock {
  product: Text,
  sheet: Sheet?,
  first_day: Date?,  // None if it has always been in use.
  gone_on: Date?,    // The day after its last, or none if no end is planned.
}

pub data Ingredient {
  name: Text,
  routes: List<Text>,  // The recipes that bring it into the meal, such as "pie > gravy".
  stocks: List<Stock>,
}

pub data Meal { name: Text, ingredients: List<Ingredient> }

pub fn Stock.is_used_on(self, day: Date) -> Bool {
  if @first_day is some(first) and day < first { return false }
  if @gone_on is some(gone) and gone <= day { return false }
  true
}

// An ingredient with no stock that day counts as a missing sheet, since something must be used.
fn Ingredient.sheets_on(self, day: Date) -> List<Sheet?> {
  claim every stock in @stocks {
    if covers(stock, day) { result.has(stock.sheet) }
  }

  claim result.has(none) == not is_documented(self, day)

  in_use = @stocks.filter(stock => stock.is_used_on(day))
  if in_use.is_empty() { [none] } else { in_use.map(stock => stock.sheet) }
}

fn Meal.sheets_on(self, day: Date) -> List<Sheet?> {
  claim every ingredient in @ingredients {
    every stock in ingredient.stocks {
      if covers(stock, day) { result.has(stock.sheet) }
    }
  }

  claim result.has(none) == any ingredient in @ingredients { not is_documented(ingredient, day) }

  @ingredients.flat_map(ingredient => ingredient.sheets_on(day))
}

spec fn covers(stock: Stock, day: Date) -> Bool {
  (stock.first_day is none or (stock.first_day is some(first) and first <= day))
    and (stock.gone_on is none or (stock.gone_on is some(gone) and day < gone))
}

pub spec fn is_documented(ingredient: Ingredient, day: Date) -> Bool {
  any stock in ingredient.stocks { covers(stock, day) } and every stock in ingredient.stocks {
    if covers(stock, day) { stock.sheet is not none }
  }
}

pub fn Meal.declaration_on(self, day: Date) -> Declaration {
  // The meal carries the allergens of every stock that's in use, old or new.
  claim every ingredient in @ingredients {
    every stock in ingredient.stocks {
      every allergen: Allergen {
        if covers(stock, day) and stock.sheet is some(sheet) {
          if sheet.contains.has(allergen) {
            result.presence(allergen) is :contains
          } else if sheet.may_contain.has(allergen) {
            result.presence(allergen) is not :absent
          } else {
            true
          }
        }
      }
    }
  }

  // It makes a dietary claim only if all of their sheets do.
  claim every ingredient in @ingredients {
    every stock in ingredient.stocks {
      every diet: Diet {
        if covers(stock, day) and result.suitable_for.has(diet) {
          stock.sheet is some(sheet) and sheet.suitable_for.has(diet)
        }
      }
    }
  }

  // With a sheet or a stock missing, it's free of nothing and suits no diet.
  claim result.is_complete == every ingredient in @ingredients { is_documented(ingredient, day) }
  claim if not result.is_complete {
    every allergen: Allergen { result.presence(allergen) is :unknown | :contains }
      and every diet: Diet { not result.suitable_for.has(diet) }
  }

  food.declare(@sheets_on(day))
}

// One product's part in a meal on some day. It has no product if the ingredient has no stock then.
pub data Source { ingredient: Text, routes: List<Text>, product: Text?, sheet: Sheet? }

pub fn Meal.sources_on(self, day: Date) -> List<Source> {
  @ingredients.flat_map(ingredient => ingredient.sources_on(day))
}

fn Ingredient.sources_on(self, day: Date) -> List<Source> {
  unstocked = Source { ingredient: @name, routes: @routes, product: none, sheet: none }
  in_use = @stocks.filter(stock => stock.is_used_on(day))
  if in_use.is_empty() { return [unstocked] }
  in_use.map(stock => Source { ..unstocked, product: stock.product, sheet: stock.sheet })
}
