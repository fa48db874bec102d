// Things in the kitchen's files that don't stop a run, but that someone should look at.
import time { Date }
import ./cookbook { Cookbook }
import ./food
import ./names { Name, NameKey }
import ./unused
import ./wording

pub fn find(
  cookbook: Cookbook,
  meals: [NameKey],
  gone_unused: [NameKey],
  listed: [NameKey],
  today: Date,
) -> List<Text> {
  served = Set.of(meals.flat_map(meal => cookbook.parts_of(meal)))
  var found = Set.of(gone_unused.map(key => unused.describe(key, cookbook)))

  // The sheet may have come before its stock, or its product may be misspelled.
  excused = Set.of(listed)
  for product, filed in cookbook.sheets {
    if not filed.is_stocked and not excused.has(product) {
      _ = found.add("sheets.csv: no stock uses {filed.product}")
    }
  }

  for _, stocks in cookbook.stocks {
    for stock in stocks {
      filed = cookbook.sheets.get(Name(Str(stock.product)).key) else continue
      dropped = filed.stated.suitable_for.filter(diet => not food.supports(stock.sheet, diet))
      if dropped.is_empty() { continue }
      _ = found.add(
        "sheets.csv: the allergens of {stock.product} rule out {wording.diet_list(dropped)}"
      )
    }
  }

  for key in served {
    if cookbook.recipes.has(key) { continue }
    for gap in cookbook.meal(key).gaps_from(today) {
      _ = found.add("{wording.source_name(gap.source)} is needed on {gap.first_day}")
    }
  }

  found.keys()
}
