#!/bin/sh
# Tests the output and exit codes of the built program, $PROGRAM. It runs in an empty folder.
set -eu

# Runs a command, saves what it prints in the files out and err, and checks its exit code.
expect_exit() {
  expected_code=$1
  shift
  code=0
  "$@" > out 2> err || code=$?
  if [ "$code" != "$expected_code" ]; then
    echo "$*: expected exit code $expected_code, but got $code: $(cat err)"
    exit 1
  fi
}

expect_text() {
  grep -qF -- "$2" "$1" || { echo "expected '$2' in $1, but got: $(cat "$1")"; exit 1; }
}

mkdir k
printf 'recipe,component\nsoup,broth\n' > k/recipes.csv
printf 'product,contains,may_contain,suitable_for\nOld,soya,none,\nNew,celery,none,\n' > k/sheets.csv
printf 'ingredient,product,first_day,last_day\nbroth,Old,,\n' > k/stock.csv
printf 'airline,meal\nNW,soup\n' > k/menus.csv
printf 'date,flight,airline,meal\n9999-12-31,NW1,NW,soup\n' > k/flights.csv

# These use the real clock.
expect_exit 0 "$PROGRAM" run k
expect_text k/attention.csv 'never approved'
expect_exit 0 "$PROGRAM" ack k NW-0001

echo 'broth,New,9999-12-31,9999-12-31' >> k/stock.csv
expect_exit 0 "$PROGRAM" run k
expect_text k/notices/NW-0002.txt 'due to broth (New) in soup'
expect_text k/attention.csv 'label unsafe'
expect_exit 1 "$PROGRAM" ack k NW-0003
expect_exit 0 "$PROGRAM" ack k NW-0002

# A lost notice is written again just as it was, although the kitchen has moved on.
mv k/notices/NW-0002.txt sent
echo 'soup,salt' >> k/recipes.csv
expect_exit 0 "$PROGRAM" run k
expect_text err 'salt (no stock listed)'
cmp sent k/notices/NW-0002.txt

expect_exit 0 "$PROGRAM" show k soup
expect_text out 'Contains soya.'

expect_exit 3 "$PROGRAM" show missing soup
expect_text err 'no such file or folder'

expect_exit 0 "$PROGRAM" --help
expect_text out usage
