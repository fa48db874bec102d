#!/bin/sh
# Runs the built program, $PROGRAM, on 500 meals whose 3,000 ingredients each have 52 weekly rows of
# stock. Its notices must be the same as with one row each, and its ledger no larger.
set -e

# Makes a kitchen with this many rows for each ingredient, and takes it through a swap.
swap() {
  mkdir "$1"
  awk -v folder="$1" -v weeks="$2" 'BEGIN {
    recipes = folder "/recipes.csv"; sheets = folder "/sheets.csv"; stock = folder "/stock.csv"
    menus = folder "/menus.csv"
    print "recipe,component" > recipes
    print "product,contains,may_contain,suitable_for" > sheets
    print "ingredient,product,first_day,last_day" > stock
    print "airline,meal" > menus
    print "date,flight,airline,meal" > (folder "/flights.csv")

    # The dates from February 2025 on, where day 0 is 1 March.
    split("31 28 31 30 31 30 31 31 30 31 30 31", lengths)
    count = -28
    for (month = 1; month < 15; month++) {
      for (day = 1; day <= lengths[month % 12 + 1]; day++) {
        dates[count++] = sprintf("%d-%02d-%02d", 2025 + int(month / 12), month % 12 + 1, day)
      }
    }

    for (i = 0; i < 3000; i++) {
      print "product " i ",none,none,vegan;halal" > sheets
      print "sauce " int(i / 10) ",item " i > recipes
      for (k = 0; k < weeks; k++) {
        first = 7 * k - i % 7
        print "item " i ",product " i "," dates[first] "," (k < weeks - 1 ? dates[first + 7] : "") > stock
      }
    }
    for (i = 0; i < 300; i++) print "sauce " i ",item 0" > recipes
    for (i = 0; i < 2000; i++) {
      print "meal " int(i / 4) ",sauce " i % 300 > recipes
      print "A" int(i / 100) ",meal " i % 500 > menus
    }
  }'

  "$PROGRAM" run "$1" --today 2025-03-01 > out
  "$PROGRAM" ack "$1" $("$PROGRAM" status "$1" | awk 'NR > 1 { print $1 }') > out
  echo 'item 0,new brand,2025-03-21,' >> "$1/stock.csv"
  "$PROGRAM" run "$1" --today 2025-03-02 > out 2> err
  grep -qx '2,000 new notices, 2,000 outstanding.' out
}

swap once 1
swap weekly 52
diff -r once/notices weekly/notices
test "$(wc -c < weekly/ledger.json)" -le "$(wc -c < once/ledger.json)"
