#!/bin/sh
# Runs the built program, $PROGRAM, with --fill on full docks, and limits the time that each takes.
. "$(dirname "$0")/common"
. "$(dirname "$0")/timed_fill"

# Expects the page that the lines $1 get by themselves, and then $2, which has the totals of what's
# left behind and how many orders wait for each reason.
expect_page() {
  printf '%s\n' $header $1 > going.csv
  { "$PROGRAM" "$truck" going.csv; echo; echo "$2"; } > expected
  {
    sed '/^LEFT BEHIND/q' out
    sed -n 's/^  with it, //p' out | uniq -c | sed 's/^ *//; s/\. A higher --effort.*//'
  } | diff expected -
}

printf '%s\n' $header A,400,300,75,1,100 B,400,300,75,1,100 C,400,300,75,1,85 > dock.csv
fill_within 90
expect_page 'A,400,300,75,1,100 B,400,300,75,1,100 C,400,300,75,1,84' 'LEFT BEHIND: 1 pallet, 75 kg
1 no plan is possible: at departure, an axle is outside its limits wherever the freight and the slider are'
grep -qx 'C-85, 75 kg' out

too_long() { echo "no plan was found: the best try was $1 mm too long for the floor"; }

printf '%s\n' $header P,1219,1016,300,1,100 > dock.csv
fill_within 90
expect_page P,1219,1016,300,1,30 "LEFT BEHIND: 70 pallets, 21,000 kg
70 $(too_long 256)"

printf '%s\n' $header A,600,400,60,1,100 B,600,400,70,2,100 C,600,400,50,3,100 > dock.csv
fill_within 90
expect_page 'A,600,400,60,1,100 B,600,400,70,2,60' "LEFT BEHIND: 140 pallets, 7,800 kg
140 $(too_long 200)"

going='A,1200,1000,500,3,15 B,1200,800,400,2,10'
printf '%s\n' $header $going C,1219,1016,450,1,20 BOX,400,300,20,1,15 > dock.csv
fill_within 90
expect_page "$going C,1219,1016,450,1,8 BOX,400,300,20,1,7" "LEFT BEHIND: 20 pallets, 5,560 kg
12 $(too_long 464)
8 $(too_long 64)"

use_changed_truck '"width_mm": 2500' '"width_mm": 2400'
printf '%s\n' $header P,1219,1016,500,1,45 BOX,400,300,20,1,15 > dock.csv
fill_within 90
expect_page 'P,1219,1016,500,1,28 BOX,400,300,20,1,8' "LEFT BEHIND: 24 pallets, 8,640 kg
17 $(too_long 458)
7 $(too_long 41)"

use_example_truck
printf '%s\n' $header,priority M,1219,1016,400,1,31,must P,1200,800,300,2,100, > dock.csv
expect_must_refused 3
grep -qF "for just the orders that must go, $(too_long 256)" err

printf '%s\n' $header,priority M,1219,1016,400,1,31,must > dock.csv
for n in $(seq 100); do echo "P$n,1200,800,$((200 + n)),$((1 + n % 5)),,"; done >> dock.csv
expect_must_refused 3
