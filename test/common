# What every script begins with. Each runs in an empty folder.
set -e
set -u

examples=$(dirname "$0")/../examples
truck=$examples/truck.json

# The columns that every list has. A script adds any others that it needs.
columns=id,length_mm,width_mm,weight_kg,stop

# Sets $truck to the example truck, with the text $1 in its file replaced by $2.
use_changed_truck() {
  sed "s/$1/$2/" "$examples/truck.json" > changed.json
  truck=changed.json
}

use_example_truck() { truck=$examples/truck.json; }
