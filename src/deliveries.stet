// Reduces an ingredient's rows of stock to the few that a run needs.
import time { Date }
import ./food { Sheet }
import ./meal {
  Ingredient, Meal, Stock, are_in_use_too, covers, has_same_stocks, is_before, is_in_use, provides,
}
import ./names { Spelling }

// Whether just the same products are in use on each day from today onward, and no stock has gone.
pub spec fn are_left_on(today: Date, left: [Stock], rows: [Stock]) -> Bool {
  every day: Date {
    every product: Spelling {
      every sheet: Sheet? {
        if today <= day {
          is_in_use(left, product, sheet, day) == is_in_use(rows, product, sheet, day)
        }
      }
    }
  }
    and every stock in left {
      is_before(today, stock.gone_on) and any row in rows { row.sheet == stock.sheet }
    }
}

// Returns one stock for each unbroken stretch of a product, however many deliveries it has. They're
// in the order of their first rows, which is the order in which a notice names them.
pub fn left_on(today: Date, rows: [Stock]) -> List<Stock> {
  claim are_left_on(today, result, rows)

  var pieces = numbered(rows)
  pieces.retain(piece => not (piece.stock.gone_on is some(gone) and gone <= today))
  pieces.sort_by(
    piece => (Str(piece.stock.product), piece.stock.first_day?.day_number() else Int.min_value())
  )
  var stretches = joined(pieces)
  stretches.sort_by(stretch => stretch.first_row)
  stretches.map(stretch => stretch.stock)
}

// An older notice may have a row for every delivery. This joins only those that are listed one
// after the other, so that each day's products stay in the order in which that notice named them.
pub fn with_fewer_changeovers(meal: Meal) -> Meal {
  claim every one: Date {
    every other: Date {
      if has_same_stocks(result, one, other) { has_same_stocks(meal, one, other) }
    }
  }

  ingredients = meal.ingredients.map(ingredient => Ingredient {
    name: ingredient.name,
    routes: ingredient.routes,
    stocks: joined_in_order(ingredient.stocks),
  })

  Meal { name: meal.name, ingredients }
}

spec fn hides_no_changeover(stocks: [Stock], rows: [Stock]) -> Bool {
  every one: Date {
    every other: Date {
      if are_in_use_too(stocks, one, other) { are_in_use_too(rows, one, other) }
    }
  }
}

fn joined_in_order(rows: [Stock]) -> List<Stock> {
  claim hides_no_changeover(result, rows)

  stocks = joined(numbered(rows)).map(stretch => stretch.stock)
  prove every day: Date {
    every row in rows {
      if covers(row, day) { is_in_use(stocks, row.product, row.sheet, day) }
    }
  }

  prove every day: Date {
    every stock in stocks {
      if covers(stock, day) { is_in_use(rows, stock.product, stock.sheet, day) }
    }
  }

  stocks
}

data Stretch { first_row: Int, stock: Stock }

fn numbered(rows: [Stock]) -> List<Stretch> {
  claim result.size == rows.size
  claim every index, row in rows { result[index].stock == row }

  List.filled_by(rows.size, index => Stretch { first_row: index, stock: rows[index] })
}

spec fn has_use(stretches: [Stretch], product: Spelling, sheet: Sheet?, day: Date) -> Bool {
  any stretch in stretches { provides(stretch.stock, product, sheet, day) }
}

// Joins each piece to the one before it, if it carries that on.
fn joined(pieces: [Stretch]) -> List<Stretch> {
  claim every day: Date {
    every product: Spelling {
      every sheet: Sheet? {
        has_use(result, product, sheet, day) == has_use(pieces, product, sheet, day)
      }
    }
  }

  claim every stretch in result {
    any piece in pieces {
      piece.stock.sheet == stretch.stock.sheet and piece.stock.gone_on == stretch.stock.gone_on
    }
  }

  var stretches = List<Stretch>()
  for index, piece in pieces {
    invariant every day: Date {
      every product: Spelling {
        every sheet: Sheet? {
          has_use(stretches, product, sheet, day) == has_use(pieces[..index], product, sheet, day)
        }
      }
    }

    if edit stretches.last() is some(stretch) and carries_on(stretch.stock, piece.stock) {
      stretch.stock.gone_on = later(stretch.stock.gone_on, piece.stock.gone_on)
      stretch.first_row = min(stretch.first_row, piece.first_row)
    } else {
      stretches.push(piece)
    }
  }

  stretches
}

// Whether `next` is the same product, and starts while the stock is in use or on the very next day.
fn carries_on(stock: Stock, next: Stock) -> Bool {
  if stock.product != next.product or stock.sheet != next.sheet { return false }
  start = next.first_day else return stock.first_day is none
  (stock.first_day else start) <= start <= (stock.gone_on else start)
}

// A none is no end at all.
fn later(one: Date?, other: Date?) -> Date? { max(try one, try other) }
