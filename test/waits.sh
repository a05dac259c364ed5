#!/bin/sh
# Runs the built program, $PROGRAM, with --fill on docks that mustn't keep a driver waiting.
set -e
set -u

truck=$(dirname "$0")/../examples/truck.json
header=id,length_mm,width_mm,weight_kg,stop,quantity

# Fills the truck from dock.csv, and kills a run that takes over $1 seconds of the processor's time.
# Unlike the clock's time, that hardly depends on the cores or on what else is running. A search
# keeps about three cores busy, so 90 stands for a wait of 30 seconds.
fill_within() {
  (ulimit -t "$1" && exec "$PROGRAM" "$truck" dock.csv --fill > out 2> err)
}

# Expects the page that the lines $1 get by themselves, and then $2, which has the totals of what's
# left behind and how many orders wait for each reason.
expect_page() {
  printf '%s\n' $header $1 > going.csv
  { "$PROGRAM" "$truck" going.csv; echo; echo "$2"; } > expected
  {
    sed '/^LEFT BEHIND/q' out
    sed -n 's/^  with it, //p' out | uniq -c | sed 's/^ *//; s/\. A higher --effort.*//'
  } | diff expected -
}

printf '%s\n' $header A,400,300,75,1,100 B,400,300,75,1,100 C,400,300,75,1,85 > dock.csv
fill_within 90
expect_page 'A,400,300,75,1,100 B,400,300,75,1,100 C,400,300,75,1,84' 'LEFT BEHIND: 1 pallet, 75 kg
1 no plan is possible: at departure, an axle is outside its limits wherever the freight and the slider are'
grep -qx 'C-85, 75 kg' out

# Sets $drawn to a number from $1 to $2. The same ones come on every run.
seed=1
draw() {
  seed=$(((seed * 1103515245 + 12345) % 2147483648))
  drawn=$(($1 + seed / 65536 % ($2 - $1 + 1)))
}

# Adds a line to dock.csv for each id in $1, with its length, width, weight and quantity drawn from
# the four ranges that follow, and one of three stops.
draw_lines() {
  for id in $1; do
    line=$id
    for range in "$2" "$3" "$4" '1 3' "$5"; do
      draw $range
      line=$line,$drawn
    done
    echo "$line" >> dock.csv
  done
}

# Taking an order that easily fits costs next to nothing. These cartons leave floor to spare, and
# only a lower limit on the whole vehicle keeps any back.
example=$truck
sed 's/36250/33000/' "$example" > light.json
truck=light.json
for _ in 1 2 3 4 5 6; do
  echo $header > dock.csv
  draw_lines 'A B C' '250 400' '200 300' '75 150' '85 100'
  fill_within 20
  grep -q 'with it, no plan is possible: the vehicle would weigh' out
done
