#!/bin/sh
# Runs the built program, $PROGRAM, on far more pallets than a trailer carries, and on the largest
# numbers that it accepts.
. "$(dirname "$0")/common"

# Checks that the plan in the file out has $1 pallets, and $2 legs whose axles add up to the total.
expect_plan() {
  tr -d , < out | awk -v pallets="$1" -v legs="$2" '
    /^[A-Z]+ [A-Z(]/ { section = $1 }
    section == "AXLE" && /^At departure/ { legs--; if ($3 + $4 + $5 != $6) wrong++ }
    section == "AXLE" && /^After stop/ { legs--; if ($4 + $5 + $6 != $7) wrong++ }
    section == "LOADING" && $2 ~ /^P[0-9]+$/ && !seen[$2]++ { pallets-- }
    END { exit (pallets || legs || wrong) }'
}

awk -v header=$columns 'BEGIN {
  print header
  for (i = 0; i < 1000; i++) print "P" i ",200,180," 5 + i * 7 % 26 "," 1 + i % 20
}' > many.csv
"$PROGRAM" "$truck" many.csv > out
expect_plan 1000 21

# Uneven sizes leave many narrow gaps, and with a stop each, they're added up on 1,000 legs.
awk -v header=$columns 'BEGIN {
  print header
  for (i = 0; i < 1000; i++) print "P" i "," 120 + i * 13 % 70 "," 120 + i * 7 % 60 ",10," 1 + i
}' > uneven.csv
"$PROGRAM" "$truck" uneven.csv > out
expect_plan 1000 1001
grep -qF '(narrow gaps add up)' out
grep -qF '(put back)' out

cat > huge.json <<'JSON'
{
  "floor": { "length_mm": 100000, "width_mm": 100000 },
  "kingpin_mm": 0,
  "tractor": { "wheelbase_mm": 100000, "fifth_wheel_mm": 99999 },
  "slider": { "holes_mm": [1, 100000], "weight_kg": 1, "weighed_at_mm": 100000 },
  "steer": { "empty_kg": 1, "max_kg": 1000000 },
  "drive": { "empty_kg": 1, "max_kg": 1000000 },
  "trailer": { "empty_kg": 1, "max_kg": 1000000 },
  "max_total_kg": 1000000
}
JSON
printf '%s\n' $columns P1,99999,100000,999996,9223372036854775807 P2,1,1,1,1 > huge.csv
"$PROGRAM" huge.json huge.csv > out
expect_plan 2 3
