# The other scripts read this one. It isn't a test itself.

# Makes the folder $1, with 20 airlines and 500 meals of about 40 ingredients. Those are item 0 to
# item 2999, and product N has a sheet. The caller adds the rows of stock.csv, and any flights.
make_large_kitchen() {
  mkdir "$1"
  echo 'ingredient,product,first_day,last_day' > "$1/stock.csv"
  echo 'date,flight,airline,meal' > "$1/flights.csv"
  awk -v folder="$1" 'BEGIN {
    recipes = folder "/recipes.csv"; sheets = folder "/sheets.csv"; menus = folder "/menus.csv"
    print "recipe,component" > recipes
    print "product,contains,may_contain,suitable_for" > sheets
    print "airline,meal" > menus

    for (i = 0; i < 3000; i++) {
      print "product " i ",none,none,vegan;halal" > sheets
      print "sauce " int(i / 10) ",item " i > recipes
    }
    for (i = 0; i < 300; i++) print "sauce " i ",item 0" > recipes
    for (i = 0; i < 2000; i++) {
      print "meal " int(i / 4) ",sauce " i % 300 > recipes
      print "A" int(i / 100) ",meal " i % 500 > menus
    }
  }'
}
