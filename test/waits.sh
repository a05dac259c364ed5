#!/bin/sh
# Runs the built program, $PROGRAM, with --fill on docks that mustn't keep a driver waiting.
set -e
set -u

truck=$(dirname "$0")/../examples/truck.json
header=id,length_mm,width_mm,weight_kg,stop,quantity

# Fills the truck from dock.csv, and kills a run that takes over $1 seconds of the processor's time.
# Unlike the clock's time, that hardly depends on the cores or on what else is running. A search
# keeps about three cores busy, so 90 stands for a wait of 30 seconds.
fill_within() {
  (ulimit -t "$1" && exec "$PROGRAM" "$truck" dock.csv --fill > out 2> err)
}

# Expects the page that the lines $1 get by themselves, and then $2, which has the totals of what's
# left behind and how many orders wait for each reason.
expect_page() {
  printf '%s\n' $header $1 > going.csv
  { "$PROGRAM" "$truck" going.csv; echo; echo "$2"; } > expected
  {
    sed '/^LEFT BEHIND/q' out
    sed -n 's/^  with it, //p' out | uniq -c | sed 's/^ *//; s/\. A higher --effort.*//'
  } | diff expected -
}

printf '%s\n' $header A,400,300,75,1,100 B,400,300,75,1,100 C,400,300,75,1,85 > dock.csv
fill_within 90
expect_page 'A,400,300,75,1,100 B,400,300,75,1,100 C,400,300,75,1,84' 'LEFT BEHIND: 1 pallet, 75 kg
1 no plan is possible: at departure, an axle is outside its limits wherever the freight and the slider are'
grep -qx 'C-85, 75 kg' out
