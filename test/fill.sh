#!/bin/sh
# Runs the built program, $PROGRAM, with --fill on full docks.
. "$(dirname "$0")/common"

header=$columns,can_turn,order,priority

# Fills a truck from the list $1, and checks that its page begins with $2 and ends with $3. Each of
# the list's pallets has to be either in the loading order or in rest.csv, once.
expect_filled() {
  "$PROGRAM" "$truck" "$1" --fill --rest rest.csv > out
  grep -qF "Load plan: $2" out
  grep -qF "LEFT BEHIND: $3" out
  {
    awk '/^LOADING/ { on = 1 } /^$/ { on = 0 } on && $1 ~ /^[0-9]+$/ { print $2 }' out
    cut -d , -f 1 rest.csv
  } | sort > placed
  cut -d , -f 1 "$1" | sort | diff - placed
}

# The README's two-truck day.
expect_filled "$examples/dock.csv" '11 pallets, 21,300 kg' '4 pallets, 5,500 kg'
mv rest.csv second.csv
expect_filled second.csv '4 pallets, 5,500 kg' none

# Sixty pallets in twenty orders. The floor has the area for a sixth large order but no room, and
# the five that wait get another chance after each of ten cartons. That took minutes when each
# chance was a search.
awk -v header=$header 'BEGIN {
  print header
  for (i = 0; i < 50; i++) print "P" i ",1200,1000," 200 + i "," 1 + i % 3 ",no,SO-" i % 10 ",1"
  for (i = 0; i < 10; i++) print "C" i ",400,300,20,1,,,"
}' > sixty.csv
expect_filled sixty.csv '35 pallets' '25 pallets'
[ "$(grep -c 'with it, no plan was found' out)" = 5 ]

# Far more orders than a dock holds.
awk -v header=$header 'BEGIN {
  print header
  for (i = 0; i < 1000; i++) print "P" i ",1200,1000,2000," 1 + i % 5 ",,," 1 + i % 7
}' > thousand.csv
expect_filled thousand.csv '10 pallets' '990 pallets'
