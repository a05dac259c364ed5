#!/bin/sh
# Runs the built program, $PROGRAM, with --fill on drawn docks of the kinds in fill_time.sh.
. "$(dirname "$0")/common"
. "$(dirname "$0")/timed_fill"

# Sets $drawn to a number from $1 to $2. The same ones come on every run.
seed=1
draw() {
  seed=$(((seed * 1103515245 + 12345) % 2147483648))
  drawn=$(($1 + seed / 65536 % ($2 - $1 + 1)))
}

# Adds a line to dock.csv for each id in $1, with its length, width, weight and quantity drawn from
# the four ranges that follow, and one of three stops.
draw_lines() {
  for id in $1; do
    line=$id
    for range in "$2" "$3" "$4" '1 3' "$5"; do
      draw $range
      line=$line,$drawn
    done
    echo "$line" >> dock.csv
  done
}

# Taking an order that easily fits costs next to nothing. These cartons leave floor to spare, and
# only a lower limit on the whole vehicle keeps any back.
use_changed_truck 36250 33000
for _ in 1 2 3 4 5 6; do
  echo $header > dock.csv
  draw_lines 'A B C' '250 400' '200 300' '75 150' '85 100'
  fill_within 20
  grep -q 'with it, no plan is possible: the vehicle would weigh' out
done

# However many like pallets wait, they cost no more than one does. That's so even if each has a line
# and an order of its own, anywhere in the list.
use_example_truck
for _ in 1 2 3; do
  : > dock.csv
  draw_lines 'A B' '1100 1240' '900 1100' '100 400' '60 100'
  draw_lines BOX '300 400' '200 300' '10 30' '1 3'
  awk -F , -v place=$seed '{
    for (n = 1; n <= $6; n++) {
      place = (place * 75 + 74) % 65537
      print place, $1 n "," $2 "," $3 "," $4 "," $5 ",,SO-" $1 n
    }
  }' dock.csv | sort -n | cut -d ' ' -f 2 > shuffled
  echo $header,order | cat - shuffled > dock.csv
  fill_within 90
  [ "$(grep -c 'with it, no plan was found' out)" -ge 60 ]
done

# If the must orders are too many for the floor or too heavy, no other order adds to the time. Small
# cartons leave the whole list the area that it needs, so that would take a long search to refuse.
for others in '50 100' '300 1200'; do
  for must in '3 100 400' '1 700 900'; do
    set -- $must
    : > dock.csv
    draw_lines M '1010 1050' '1010 1050' "$2 $3" '31 33'
    draw_lines "$(seq 100)" "$others" "$others" '1 15' '1 5'
    sed '1s/$/,must/; 2,$s/$/,/' dock.csv > lines
    echo $header,priority | cat - lines > dock.csv
    expect_must_refused "$1"
  done
done
