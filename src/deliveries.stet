// Reduces an ingredient's rows of stock to the few that a run needs.
import time { Date }
import ./food { Sheet }
import ./meal { Stock, covers, is_before }

spec fn provides(stock: Stock, product: Text, sheet: Sheet?, day: Date) -> Bool {
  stock.product == product and stock.sheet == sheet and covers(stock, day)
}

spec fn is_in_use(stocks: [Stock], product: Text, sheet: Sheet?, day: Date) -> Bool {
  any stock in stocks { provides(stock, product, sheet, day) }
}

// Whether just the same products are in use on each day from today onward, and no stock has gone.
pub spec fn are_left_on(today: Date, left: [Stock], rows: [Stock]) -> Bool {
  every day: Date {
    every product: Text {
      every sheet: Sheet? {
        if today <= day {
          is_in_use(left, product, sheet, day) == is_in_use(rows, product, sheet, day)
        }
      }
    }
  }
    and every stock in left {
      is_before(today, stock.gone_on) and any row in rows { row.sheet == stock.sheet }
    }
}

// Returns one stock for each unbroken stretch of a product, however many deliveries it has. They're
// in the order of their first rows, which is the order in which a notice names them.
pub fn left_on(today: Date, rows: [Stock]) -> List<Stock> {
  claim are_left_on(today, result, rows)

  var pieces = List.filled_by(rows.size, index => Stretch { first_row: index, stock: rows[index] })
  prove every index, row in rows { pieces[index].stock == row }
  pieces.retain(piece => not (piece.stock.gone_on is some(gone) and gone <= today))
  pieces.sort_by(
    piece => (piece.stock.product[..], piece.stock.first_day?.day_number() else Int.min_value())
  )
  var stretches = joined(pieces)
  stretches.sort_by(stretch => stretch.first_row)
  stretches.map(stretch => stretch.stock)
}

data Stretch { first_row: Int, stock: Stock }

spec fn has_use(stretches: [Stretch], product: Text, sheet: Sheet?, day: Date) -> Bool {
  any stretch in stretches { provides(stretch.stock, product, sheet, day) }
}

// Joins each piece to the one before it, if it carries that on.
fn joined(pieces: [Stretch]) -> List<Stretch> {
  claim every day: Date {
    every product: Text {
      every sheet: Sheet? {
        has_use(result, product, sheet, day) == has_use(pieces, product, sheet, day)
      }
    }
  }

  claim every stretch in result {
    any piece in pieces {
      piece.stock.sheet == stretch.stock.sheet and piece.stock.gone_on == stretch.stock.gone_on
    }
  }

  var stretches = List<Stretch>()
  for index, piece in pieces {
    invariant every day: Date {
      every product: Text {
        every sheet: Sheet? {
          has_use(stretches, product, sheet, day) == has_use(pieces[..index], product, sheet, day)
        }
      }
    }

    if edit stretches.last() is some(stretch) and carries_on(stretch.stock, piece.stock) {
      stretch.stock.gone_on = later(stretch.stock.gone_on, piece.stock.gone_on)
      stretch.first_row = min(stretch.first_row, piece.first_row)
    } else {
      stretches.push(piece)
    }
  }

  stretches
}

// Whether `next` is the same product, and starts while the stock is in use or on the very next day.
fn carries_on(stock: Stock, next: Stock) -> Bool {
  if stock.product != next.product or stock.sheet != next.sheet { return false }
  start = next.first_day else return stock.first_day is none
  (stock.first_day else start) <= start <= (stock.gone_on else start)
}

// A none is no end at all.
fn later(one: Date?, other: Date?) -> Date? { max(try one, try other) }
