// Values that several modules' tests share.
import time { Date }
import ./food { Allergen, Sheet }
import ./meal { Ingredient, Meal, Stock }

pub fn march(day: Int) -> Date { Date.of(2025, 3, day) else panic("March has no such day") }

// A product that's in use from one day of March until the day before another.
pub fn product(
  name: Str,
  take contains: List<Allergen>,
  first_day: Int? = none,
  gone_on: Int? = none,
) -> Stock {
  Stock {
    product: name,
    sheet: Sheet { contains },
    first_day: first_day.map(day => march(day)),
    gone_on: gone_on.map(day => march(day)),
  }
}

// A meal whose only ingredient is broth.
pub fn soup(take stocks: List<Stock>) -> Meal {
  Meal { name: "soup", ingredients: [Ingredient { name: "broth", routes: ["soup"], stocks }] }
}
