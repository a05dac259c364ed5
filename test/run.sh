#!/bin/sh
# Tests the output and exit codes of the built program, $PROGRAM.
. "$(dirname "$0")/common"

# Runs a command, saves what it prints in the files out and err, and checks its exit code.
expect_exit() {
  expected_code=$1
  shift
  code=0
  "$@" > out 2> err || code=$?
  if [ "$code" != "$expected_code" ]; then
    echo "$*: expected exit code $expected_code, but got $code: $(cat err)"
    exit 1
  fi
}

expect_text() {
  grep -qF -- "$2" "$1" || { echo "expected '$2' in $1, but got: $(cat "$1")"; exit 1; }
}

expect_exit 0 "$PROGRAM" "$truck" "$examples/pallets.csv"
expect_text out 'Load plan: 14 pallets, 19,525 kg, 3 stops'

# One load always gets one plan, on any number of cores.
mv out first
expect_exit 0 "$PROGRAM" "$truck" "$examples/pallets.csv"
diff first out
expect_exit 0 env STET_CORES=1 "$PROGRAM" "$truck" "$examples/pallets.csv"
diff first out

# A page that couldn't be written mustn't pass for a plan.
if [ -w /dev/full ]; then
  expect_exit 4 sh -c '"$@" > /dev/full' sh "$PROGRAM" "$truck" "$examples/pallets.csv"
  expect_text err 'the output is incomplete'

  # Nor is the next truck's list replaced without it.
  echo kept > rest.csv
  expect_exit 4 sh -c '"$@" > /dev/full' sh "$PROGRAM" "$truck" "$examples/pallets.csv" \
    --fill --rest rest.csv
  expect_text rest.csv kept
fi

# A link to an input is that input.
cp "$examples/pallets.csv" dock.csv
ln -s dock.csv soft.csv
ln dock.csv hard.csv
for link in soft.csv hard.csv; do
  expect_exit 2 "$PROGRAM" "$truck" dock.csv --fill --rest $link
  expect_text err 'would replace the input dock.csv'
done
diff "$examples/pallets.csv" dock.csv

expect_exit 2 "$PROGRAM" "$truck" missing
expect_text err 'no such file or folder'

expect_exit 0 "$PROGRAM" --help
expect_text out usage
