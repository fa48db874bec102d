// Things in the kitchen's files that don't stop a run, but that someone should look at.
import time { Date }
import ./kitchen { Kitchen }
import ./names { NameKey }
import ./unused
import ./wording

pub fn find(
  kitchen: Kitchen,
  meals: [NameKey],
  gone_unused: [NameKey],
  listed: [NameKey],
  today: Date,
) -> List<Text> {
  cookbook = kitchen.cookbook
  served = Set.of(meals.flat_map(meal => cookbook.parts_of(meal)))
  var found = Set.of(gone_unused.map(key => unused.describe(key, cookbook)))

  // The sheet may have come before its stock, or its product may be misspelled.
  excused = Set.of(listed)
  for product in kitchen.products.unstocked() {
    if not excused.has(product.key) { _ = found.add("sheets.csv: no stock uses {product}") }
  }

  overruled = kitchen.products.overruled_claims()
  for _, stocks in cookbook.stocks {
    for stock in stocks {
      dropped = overruled.get(stock.product) else continue
      _ = found.add(
        "sheets.csv: the allergens of {stock.product} rule out {wording.diet_list(dropped)}"
      )
    }
  }

  for key in served {
    if cookbook.recipes.has(key) { continue }
    for gap in cookbook.meal(key).gaps_from(today) {
      _ = found.add("{wording.source_name(gap.source)} is needed on {gap.first_day}")
    }
  }

  found.keys()
}
