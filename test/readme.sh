#!/bin/sh
# Runs the examples in README.md, and checks that it shows what they print.
set -e
root=$(dirname "$0")/..
"$PROGRAM" --grids "$root/grids" --grid sample.grid station -18.14 178.44 20 99.95% > out
"$PROGRAM" --grids "$root/grids" --grid sample.grid --step 0.5 station -18.14 178.44 20 99.95% >> out
"$PROGRAM" --grids "$root/grids" --grid sample.grid batch < "$root/examples/stations.csv" >> out
"$PROGRAM" --grids "$root/grids" --grid sample.grid availability -18.14 178.44 20 20 >> out
"$PROGRAM" --grids "$root/grids" --grid sample.grid batch < "$root/examples/audit.csv" >> out
[ "$(wc -l < out)" -eq 20 ]
while read -r line; do grep -qxF "    $line" "$root/README.md"; done < out

sed -n '/^    # Comments/,/^    end/p' "$root/README.md" > readme.grid
"$PROGRAM" --grids . --grid readme.grid station 90 0 20 99.99% | grep -qx 'rain rate: 6.000 mm/h'
