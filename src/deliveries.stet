// Joins an ingredient's deliveries into the few stocks that a run needs. A delivery is one row of
// stock.csv. A stock is a product for all the days that its deliveries cover without a break.
import time { Date }
import ./food { Sheet }
import ./meal {
  Ingredient, Meal, Stock, are_in_use_too, covers, has_same_products, is_before, is_in_use,
  provides,
}
import ./names { Spelling }

// Whether just the same products are in use on each day from today onward, and no stock has gone.
pub spec fn is_faithful_join(today: Date, stocks: [Stock], deliveries: [Stock]) -> Bool {
  every day: Date {
    every product: Spelling {
      every sheet: Sheet? {
        if today <= day {
          is_in_use(stocks, product, sheet, day) == is_in_use(deliveries, product, sheet, day)
        }
      }
    }
  }
    and every stock in stocks {
      is_before(today, stock.gone_on)
        and any delivery in deliveries { delivery.sheet == stock.sheet }
    }
}

// Joins the deliveries that haven't gone. Each stock takes the place of whichever of its own is
// listed first, since that's the order in which a notice names them.
pub fn join_remaining(today: Date, deliveries: [Stock]) -> List<Stock> {
  claim is_faithful_join(today, result, deliveries)

  var remaining = numbered(deliveries)
  remaining.retain(placed => not (placed.stock.gone_on is some(gone) and gone <= today))
  remaining.sort_by(
    placed => (Str(placed.stock.product), placed.stock.first_day?.day_number() else Int.min_value())
  )
  var stocks = joined(remaining)
  stocks.sort_by(placed => placed.place)
  stocks.map(placed => placed.stock)
}

// An older notice may list every delivery apart. This joins only those that are listed one
// after the other, so that each day's products stay in the order in which that notice named them.
pub fn with_fewer_changeovers(meal: Meal) -> Meal {
  claim every one: Date {
    every other: Date {
      if has_same_products(result, one, other) { has_same_products(meal, one, other) }
    }
  }

  ingredients = meal.ingredients.map(ingredient => Ingredient {
    name: ingredient.name,
    routes: ingredient.routes,
    stocks: joined_in_order(ingredient.stocks),
  })

  Meal { name: meal.name, ingredients }
}

spec fn hides_no_changeover(stocks: [Stock], deliveries: [Stock]) -> Bool {
  every one: Date {
    every other: Date {
      if are_in_use_too(stocks, one, other) { are_in_use_too(deliveries, one, other) }
    }
  }
}

fn joined_in_order(deliveries: [Stock]) -> List<Stock> {
  claim hides_no_changeover(result, deliveries)

  stocks = joined(numbered(deliveries)).map(placed => placed.stock)
  prove every day: Date {
    every delivery in deliveries {
      if covers(delivery, day) { is_in_use(stocks, delivery.product, delivery.sheet, day) }
    }
  }

  prove every day: Date {
    every stock in stocks {
      if covers(stock, day) { is_in_use(deliveries, stock.product, stock.sheet, day) }
    }
  }

  stocks
}

// A delivery or a stock, and its place in the list of deliveries.
data Placed { place: Int, stock: Stock }

fn numbered(deliveries: [Stock]) -> List<Placed> {
  claim result.size == deliveries.size
  claim every index, delivery in deliveries { result[index].stock == delivery }

  List.filled_by(deliveries.size, index => Placed { place: index, stock: deliveries[index] })
}

spec fn has_use(listed: [Placed], product: Spelling, sheet: Sheet?, day: Date) -> Bool {
  any placed in listed { provides(placed.stock, product, sheet, day) }
}

// Joins each delivery to the stock before it, if it carries that on.
fn joined(deliveries: [Placed]) -> List<Placed> {
  claim every day: Date {
    every product: Spelling {
      every sheet: Sheet? {
        has_use(result, product, sheet, day) == has_use(deliveries, product, sheet, day)
      }
    }
  }

  claim every placed in result {
    any delivery in deliveries {
      delivery.stock.sheet == placed.stock.sheet and delivery.stock.gone_on == placed.stock.gone_on
    }
  }

  var stocks = List<Placed>()
  for index, delivery in deliveries {
    invariant every day: Date {
      every product: Spelling {
        every sheet: Sheet? {
          has_use(stocks, product, sheet, day) == has_use(deliveries[..index], product, sheet, day)
        }
      }
    }

    if edit stocks.last() is some(last) and carries_on(last.stock, delivery.stock) {
      last.stock.gone_on = later(last.stock.gone_on, delivery.stock.gone_on)
      last.place = min(last.place, delivery.place)
    } else {
      stocks.push(delivery)
    }
  }

  stocks
}

// Whether `next` is the same product, and starts while the stock is in use or on the very next day.
fn carries_on(stock: Stock, next: Stock) -> Bool {
  if stock.product != next.product or stock.sheet != next.sheet { return false }
  start = next.first_day else return stock.first_day is none
  (stock.first_day else start) <= start <= (stock.gone_on else start)
}

// A none is no end at all.
fn later(one: Date?, other: Date?) -> Date? { max(try one, try other) }
