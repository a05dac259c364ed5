#!/bin/sh
# Runs the built program, $PROGRAM, on lists whose lines have the largest quantity.
. "$(dirname "$0")/common"

# Writes counted.csv, with $1 lines of 100 pallets whose size and weight are $2, and spelled.csv,
# with the same pallets on a line each.
write_lists() {
  awk -v header=$columns -v lines="$1" -v cells="$2" 'BEGIN {
    print header ",quantity" > "counted.csv"
    print header > "spelled.csv"
    for (i = 0; i < lines; i++) {
      print "P" i "," cells "," 1 + i % 5 ",100" > "counted.csv"
      for (n = 1; n <= 100; n++) print "P" i "-" n "," cells "," 1 + i % 5 > "spelled.csv"
    }
  }'
}

# Runs both lists with these options, and expects one page.
expect_same_page() {
  "$PROGRAM" "$truck" spelled.csv "$@" > expected
  "$PROGRAM" "$truck" counted.csv "$@" > out
  diff expected out
}

write_lists 10 200,180,15
expect_same_page
grep -qF 'Load plan: 1,000 pallets, 15,000 kg, 5 stops' out

# Ten of the first line's pallets go, and the other lines wait whole.
write_lists 10 1200,1000,2000
expect_same_page --fill --rest rest.csv
grep -qF 'LEFT BEHIND: 990 pallets' out
sed '2s/,100$/,90/' counted.csv | diff - rest.csv
