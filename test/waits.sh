#!/bin/sh
# Runs the built program, $PROGRAM, with --fill on docks that mustn't keep a driver waiting.
set -e
set -u

example=$(dirname "$0")/../examples/truck.json
truck=$example
header=id,length_mm,width_mm,weight_kg,stop,quantity

# Fills the truck from dock.csv, and kills a run that takes over $1 seconds of the processor's time.
# Unlike the clock's time, that hardly depends on the cores or on what else is running. A search
# keeps about three cores busy, so 90 stands for a wait of 30 seconds.
fill_within() {
  (ulimit -t "$1" && exec "$PROGRAM" "$truck" dock.csv --fill > out 2> err)
}

# Expects the page that the lines $1 get by themselves, and then $2, which has the totals of what's
# left behind and how many orders wait for each reason.
expect_page() {
  printf '%s\n' $header $1 > going.csv
  { "$PROGRAM" "$truck" going.csv; echo; echo "$2"; } > expected
  {
    sed '/^LEFT BEHIND/q' out
    sed -n 's/^  with it, //p' out | uniq -c | sed 's/^ *//; s/\. A higher --effort.*//'
  } | diff expected -
}

printf '%s\n' $header A,400,300,75,1,100 B,400,300,75,1,100 C,400,300,75,1,85 > dock.csv
fill_within 90
expect_page 'A,400,300,75,1,100 B,400,300,75,1,100 C,400,300,75,1,84' 'LEFT BEHIND: 1 pallet, 75 kg
1 no plan is possible: at departure, an axle is outside its limits wherever the freight and the slider are'
grep -qx 'C-85, 75 kg' out

too_long() { echo "no plan was found: the best try was $1 mm too long for the floor"; }

printf '%s\n' $header P,1219,1016,300,1,100 > dock.csv
fill_within 90
expect_page P,1219,1016,300,1,30 "LEFT BEHIND: 70 pallets, 21,000 kg
70 $(too_long 256)"

printf '%s\n' $header A,600,400,60,1,100 B,600,400,70,2,100 C,600,400,50,3,100 > dock.csv
fill_within 90
expect_page 'A,600,400,60,1,100 B,600,400,70,2,60' "LEFT BEHIND: 140 pallets, 7,800 kg
140 $(too_long 200)"

going='A,1200,1000,500,3,15 B,1200,800,400,2,10'
printf '%s\n' $header $going C,1219,1016,450,1,20 BOX,400,300,20,1,15 > dock.csv
fill_within 90
expect_page "$going C,1219,1016,450,1,8 BOX,400,300,20,1,7" "LEFT BEHIND: 20 pallets, 5,560 kg
12 $(too_long 464)
8 $(too_long 64)"

sed 's/"width_mm": 2500/"width_mm": 2400/' "$example" > narrow.json
truck=narrow.json
printf '%s\n' $header P,1219,1016,500,1,45 BOX,400,300,20,1,15 > dock.csv
fill_within 90
expect_page 'P,1219,1016,500,1,28 BOX,400,300,20,1,8' "LEFT BEHIND: 24 pallets, 8,640 kg
17 $(too_long 458)
7 $(too_long 41)"

# Expects dock.csv to be refused in a few seconds, with the exit code $1, as its must lines are alone.
expect_must_refused() {
  { head -n 1 dock.csv; grep ',must$' dock.csv; } > must.csv
  "$PROGRAM" "$truck" must.csv 2>&1 | sed 's/: /: for just the orders that must go, /' > expected
  code=0
  fill_within 12 || code=$?
  [ $code = "$1" ]
  diff expected err
  [ ! -s out ]
}

truck=$example
printf '%s\n' $header,priority M,1219,1016,400,1,31,must P,1200,800,300,2,100, > dock.csv
expect_must_refused 3
grep -qF "for just the orders that must go, $(too_long 256)" err

printf '%s\n' $header,priority M,1219,1016,400,1,31,must > dock.csv
for n in $(seq 100); do echo "P$n,1200,800,$((200 + n)),$((1 + n % 5)),,"; done >> dock.csv
expect_must_refused 3

# Sets $drawn to a number from $1 to $2. The same ones come on every run.
seed=1
draw() {
  seed=$(((seed * 1103515245 + 12345) % 2147483648))
  drawn=$(($1 + seed / 65536 % ($2 - $1 + 1)))
}

# Adds a line to dock.csv for each id in $1, with its length, width, weight and quantity drawn from
# the four ranges that follow, and one of three stops.
draw_lines() {
  for id in $1; do
    line=$id
    for range in "$2" "$3" "$4" '1 3' "$5"; do
      draw $range
      line=$line,$drawn
    done
    echo "$line" >> dock.csv
  done
}

# Taking an order that easily fits costs next to nothing. These cartons leave floor to spare, and
# only a lower limit on the whole vehicle keeps any back.
sed 's/36250/33000/' "$example" > light.json
truck=light.json
for _ in 1 2 3 4 5 6; do
  echo $header > dock.csv
  draw_lines 'A B C' '250 400' '200 300' '75 150' '85 100'
  fill_within 20
  grep -q 'with it, no plan is possible: the vehicle would weigh' out
done

# However many like pallets wait, they cost no more than one does. That's so even if each has a line
# and an order of its own, anywhere in the list.
truck=$example
for _ in 1 2 3; do
  : > dock.csv
  draw_lines 'A B' '1100 1240' '900 1100' '100 400' '60 100'
  draw_lines BOX '300 400' '200 300' '10 30' '1 3'
  awk -F , -v place=$seed '{
    for (n = 1; n <= $6; n++) {
      place = (place * 75 + 74) % 65537
      print place, $1 n "," $2 "," $3 "," $4 "," $5 ",,SO-" $1 n
    }
  }' dock.csv | sort -n | cut -d ' ' -f 2 > shuffled
  echo $header,order | cat - shuffled > dock.csv
  fill_within 90
  [ "$(grep -c 'with it, no plan was found' out)" -ge 60 ]
done

# If the must orders are too many for the floor or too heavy, no other order adds to the wait. Small
# cartons leave the whole list the area that it needs, so that would take a long search to refuse.
for others in '50 100' '300 1200'; do
  for must in '3 100 400' '1 700 900'; do
    set -- $must
    : > dock.csv
    draw_lines M '1010 1050' '1010 1050' "$2 $3" '31 33'
    draw_lines "$(seq 100)" "$others" "$others" '1 15' '1 5'
    sed '1s/$/,must/; 2,$s/$/,/' dock.csv > lines
    echo $header,priority | cat - lines > dock.csv
    expect_must_refused "$1"
  done
done
