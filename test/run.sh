#!/bin/sh
# Runs the built program, $PROGRAM, and expands what it saves with the old tool's own command.
set -eu
project=$(dirname "$0")/..

printf 'grade,step,2027,2028\n"Café ""A"", nights",1,20.00,20.60\nfor,at,,31.07\n' > wages.csv
"$PROGRAM" wages.csv wages.scale
python3 "$project/legacy/wage_scale.py" expand wages.scale | diff wages.csv -

code=0
"$PROGRAM" missing.csv missing.scale 2> err || code=$?
test "$code" = 2
grep -q 'no such file or folder' err
test ! -e missing.scale

# The example in README.md.
"$PROGRAM" "$project/examples/wages.csv" example.scale > report
diff "$project/examples/report.txt" report
diff "$project/examples/wages.scale" example.scale
