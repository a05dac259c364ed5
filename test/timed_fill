# What the scripts that limit the time of --fill have in common.
header=$columns,quantity

# Fills the truck from dock.csv, and kills a run that takes over $1 seconds of the processor's time.
# Unlike the clock's time, that hardly depends on the cores or on what else is running. A search
# keeps about three cores busy, so 90 stands for 30 seconds on the clock.
fill_within() {
  (ulimit -t "$1" && exec "$PROGRAM" "$truck" dock.csv --fill > out 2> err)
}

# Expects dock.csv to be refused in a few seconds, with the exit code $1, as its must lines are alone.
expect_must_refused() {
  { head -n 1 dock.csv; grep ',must$' dock.csv; } > must.csv
  "$PROGRAM" "$truck" must.csv 2>&1 | sed 's/: /: for just the orders that must go, /' > expected
  code=0
  fill_within 12 || code=$?
  [ $code = "$1" ]
  diff expected err
  [ ! -s out ]
}
