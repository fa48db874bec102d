// Matches the products in stock.csv with their sheets.
import time { Date }
import ./food { Diet }
import ./meal { Stock }
import ./names { Name, NameKey, Spelling, Spellings }
import ./typed_sheet { TypedSheet }

// A row of sheets.csv.
pub data SheetRow { product: Name, typed: TypedSheet }

// A row of stock.csv.
pub data StockRow { ingredient: Name, product: Name, first_day: Date?, gone_on: Date? }

pub type Products {
  sheets: Map<NameKey, SheetRow>,
  stocked: Spellings,  // Each product that's in any row of stock.csv, even one that has gone.
}

pub fn Products.new(take sheets: Map<NameKey, SheetRow>, stock_rows: [StockRow]) -> Products {
  var stocked = Spellings()
  for row in stock_rows { stocked.add(row.product) }
  Products { sheets, stocked }
}

// All of a product's stocks get the spelling of its first row, which is how they're told apart from
// another product's.
pub fn Products.stock_of(self, row: StockRow) -> Stock {
  Stock {
    product: @stocked.name(row.product.key).spelling,
    sheet: @sheets.get(row.product.key)?.typed.as_read(),
    first_day: row.first_day,
    gone_on: row.gone_on,
  }
}

// Returns the products that have a sheet but no row of stock.csv, as sheets.csv spells them.
pub fn Products.unstocked(self) -> List<Name> {
  @sheets.filter_map((key, row) => if @stocked.has(key) { none } else { row.product })
}

// Returns the claims that were typed in but don't hold, for each stocked product that has any.
pub fn Products.overruled_claims(self) -> Map<Spelling, List<Diet>> {
  var overruled = Map<Spelling, List<Diet>>()
  for key, row in @sheets {
    if not @stocked.has(key) { continue }
    diets = row.typed.overruled_claims()
    if not diets.is_empty() { overruled[@stocked.name(key).spelling] = diets }
  }

  overruled
}
