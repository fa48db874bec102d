// What `show` says of a meal.
import server/scenarios
import ./harness { edit_file, output }
import ./kitchens { substitute_stock, with_kitchen }

test "show explains a meal during an overlap" with scenarios {
  with_kitchen(() => {
    substitute_stock()
    expect output("show k Risotto --on 2025-03-12") == """
      risotto on 2025-03-12: Contains celery, soya. May contain gluten. Claims: vegetarian, vegan, halal, dairy free.

      Ingredient       Product          Used in  Sheet
      rice             Po Arborio       risotto  No declarable allergens. Claims: vegetarian, vegan, halal, kosher, gluten free, dairy free.
      vegetable stock  Goldpot Stock    risotto  Contains soya. Claims: vegetarian, vegan, halal, gluten free, dairy free.
      vegetable stock  Marlow Bouillon  risotto  Contains celery. May contain gluten. Claims: vegetarian, vegan, halal, dairy free.

      """
  })
}

test "show never calls a meal with a missing sheet allergen free" with scenarios {
  with_kitchen(() => {
    edit_file("stock.csv", "Sunfield", "Market")
    expect output("show k 'fruit plate' --on 2025-03-01") == """
      fruit plate on 2025-03-01: ALLERGENS UNKNOWN: none can be ruled out. Claims: none.

      Ingredient  Product       Used in      Sheet
      melon       Market Melon  fruit plate  MISSING

      """
  })
}
