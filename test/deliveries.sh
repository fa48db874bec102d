#!/bin/sh
# Runs the built program, $PROGRAM, on 500 meals whose 3,000 ingredients each have 52 weekly rows of
# stock. Its notices must be the same as with one row each, and its ledger no larger.
set -e
. "$(dirname "$0")/large_kitchen.sh"

# Makes a kitchen with this many rows for each ingredient, and takes it through a swap.
swap() {
  make_large_kitchen "$1"
  awk -v weeks="$2" 'BEGIN {
    # The dates from February 2025 on, where day 0 is 1 March.
    split("31 28 31 30 31 30 31 31 30 31 30 31", lengths)
    count = -28
    for (month = 1; month < 15; month++) {
      for (day = 1; day <= lengths[month % 12 + 1]; day++) {
        dates[count++] = sprintf("%d-%02d-%02d", 2025 + int(month / 12), month % 12 + 1, day)
      }
    }

    for (i = 0; i < 3000; i++) {
      for (k = 0; k < weeks; k++) {
        first = 7 * k - i % 7
        print "item " i ",product " i "," dates[first] "," (k < weeks - 1 ? dates[first + 7] : "")
      }
    }
  }' >> "$1/stock.csv"

  "$PROGRAM" run "$1" --today 2025-03-01 > out
  "$PROGRAM" ack "$1" $("$PROGRAM" status "$1" | awk 'NR > 1 { print $1 }') > out
  echo 'item 0,new brand,2025-03-21,' >> "$1/stock.csv"
  "$PROGRAM" run "$1" --today 2025-03-02 > out 2> err
  grep -qx '2,000 new notices, 2,000 outstanding.' out
}

swap once 1
swap weekly 52
diff -r once/notices weekly/notices
test "$(wc -c < weekly/ledger.json)" -le "$(wc -c < once/ledger.json)"
