// Values that several modules' tests share.
import time { Date }
import ./account { Account, Acknowledgement }
import ./food { Allergen, Sheet }
import ./meal { Ingredient, Meal, Stock }
import ./names { Name, NameKey, Spelling }
import ./schedule { Schedule }

pub fn march(day: Int) -> Date { Date.of(2025, 3, day) else panic("March has no such day") }

pub fn key(name: Str) -> NameKey { Name(name).key }

// A product that's in use from one day of March until the day before another.
pub fn product(
  name: Str,
  take contains: List<Allergen>,
  first_day: Int? = none,
  gone_on: Int? = none,
) -> Stock {
  Stock {
    product: Spelling(name),
    sheet: Sheet { contains },
    first_day: first_day.map(day => march(day)),
    gone_on: gone_on.map(day => march(day)),
  }
}

// A meal whose only ingredient is broth.
pub fn soup(take stocks: List<Stock>) -> Meal {
  Meal { name: Name("soup"), ingredients: [Ingredient { name: "broth", routes: ["soup"], stocks }] }
}

// A generated stock, whose few days and allergens often coincide with another's.
pub data SmallStock { first_day: SmallDay?, gone_on: SmallDay?, kind: SmallSheet }
pub type SmallDay = Int where 2 <= it <= 7
pub type SmallSheet = missing | plain | vegan | milk | milk_traces | celery

pub fn small_soup(stocks: [SmallStock]) -> Meal {
  soup(stocks.map(stock => Stock {
    ..product(stock.kind.name, [], stock.first_day, stock.gone_on),
    sheet: match stock.kind {
      :missing => none
      :plain => Sheet {}
      :vegan => Sheet { suitable_for: [:vegan] }
      :milk => Sheet { contains: [:milk] }
      :milk_traces => Sheet { may_contain: [:milk], suitable_for: [:vegan] }
      :celery => Sheet { contains: [:celery], suitable_for: [:vegan] }
    },
  }))
}

// A soup whose broth always has just this allergen, and is a product of the same name.
pub fn soup_with(allergen: Allergen) -> Meal { soup([product(allergen.name, [allergen])]) }

// Returns whether a notice was issued.
pub fn notify(edit airline: Account, meal: Meal, day: Int = 1) -> Bool {
  count = airline.notices.size
  airline.notify(meal, Schedule.of(meal, march(day)), march(day))
  airline.notices.size > count
}

pub fn accept(edit airline: Account, number: Int) {
  expect airline.acknowledge(number, Acknowledgement { recorded: march(1), signer: none })
    is :recorded
}
