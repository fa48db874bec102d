#!/bin/sh
# Runs each command of the built program, $PROGRAM, on a large kitchen: 20 airlines, 500 meals of
# about 40 ingredients, 100,000 meals on flights, and a recipe that nests 20,000 deep.
set -e
. "$(dirname "$0")/large_kitchen.sh"

make_large_kitchen k
awk 'BEGIN { for (i = 0; i < 3000; i++) print "item " i ",product " i ",," }' >> k/stock.csv
awk 'BEGIN {
  for (i = 0; i < 100000; i++) {
    printf "2025-03-%02d,F%d,A%d,meal %d\n", 1 + int(i / 4000), i, int(i % 2000 / 100), i % 500
  }
}' >> k/flights.csv

# Each level reaches the next in two ways, so the routes to the bottom double each time.
awk 'BEGIN {
  for (i = 0; i < 20000; i++) {
    print "level " i ",level " i + 1 "\nlevel " i ",side " i "\nside " i ",level " i + 1
  }
  print "level 20000,item 0"
}' >> k/recipes.csv
echo 'DEEP,level 0' >> k/menus.csv

"$PROGRAM" run k --today 2025-03-01 > out
grep -qx '2,001 new notices, 2,001 outstanding.' out
"$PROGRAM" ack k $("$PROGRAM" status k | awk 'NR > 1 { print $1 }') > out
"$PROGRAM" status k > out
grep -qx 'No notices are outstanding.' out

# Records every batch that's needed on one day, which all start on another.
print_needed() {
  "$PROGRAM" labels k --today "$1" > needed
  grep -qx '2,001 batches to print.' needed
  "$PROGRAM" printed k $(awk -v day="$2" '$1 == day { print $2 }' needed) --from "$2" --today "$1" > out
  "$PROGRAM" labels k --today "$1" > out
  grep -qx '0 batches to print.' out
}

cp -r k untracked
print_needed 2025-03-01 2025-03-01

echo 'nutty,peanuts,none,vegan;halal' >> k/sheets.csv
echo 'item 0,nutty,2025-03-21,' >> k/stock.csv
"$PROGRAM" run k --today 2025-03-02 > out
grep -qx '2,001 new notices, 2,001 outstanding.' out
test "$(grep -c 'label unsafe' k/attention.csv)" = 20000
grep -q 'due to item 0 (nutty) in level 0 > level 1 > ' k/notices/DEEP-0002.txt

# With no batches, the same flights are unsafe.
cp k/sheets.csv k/stock.csv untracked
"$PROGRAM" run untracked --today 2025-03-02 > out
test "$(grep -c 'label unsafe' untracked/attention.csv)" = 20000

"$PROGRAM" show k 'level 0' > out
grep -q '^level 0 on .*: Contains peanuts' out

# With the deep recipe off its menu, a refusal names each of its 40,001 parts.
grep -v DEEP k/menus.csv > menus && mv menus k/menus.csv
code=0
"$PROGRAM" run k --today 2025-03-02 > out 2> err || code=$?
test "$code" = 1
test ! -s out
test "$(grep -c 'recipes.csv: no meal on a menu uses' err)" = 40001

# Listing them all mustn't trace the same parts again for each.
{ echo name; sed -n 's/.*no meal on a menu uses //p' err; } > k/unused.csv
"$PROGRAM" run k --today 2025-03-02 > out 2> err
grep -qx '0 new notices, 2,001 outstanding.' out
test ! -s err

# Acknowledging the peanuts clears no flight until the labels are printed again.
printf 'DEEP,level 0\n' >> k/menus.csv
"$PROGRAM" ack k $("$PROGRAM" status k | awk 'NR > 1 { print $1 }') > out
"$PROGRAM" run k --today 2025-03-02 > out
test "$(grep -c 'label unsafe' k/attention.csv)" = 20000
print_needed 2025-03-02 2025-03-21
"$PROGRAM" run k --today 2025-03-02 > out
grep -qx '0 meals on flights need attention.' out
"$PROGRAM" labels k --recorded > out
test "$(grep -c '  from 2025-03-' out)" = 4002
