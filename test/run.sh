#!/bin/sh
# Runs the built program, $PROGRAM, and expands what it saves with the old tool's own command.
set -eu
project=$(dirname "$0")/..

# Takes a pattern, and then the program's arguments. The run has to exit with 2, give a message that
# matches the pattern, and print no report.
expect_refusal() {
  pattern=$1
  shift
  code=0
  "$PROGRAM" "$@" > report 2> err || code=$?
  test "$code" = 2
  grep -q "$pattern" err
  test ! -s report
}

printf 'grade,step,2027,2028\n"Café ""A"", nights",1,20.00,20.60\nfor,at,,31.07\n' > wages.csv
"$PROGRAM" wages.csv wages.scale
python3 "$project/legacy/wage_scale.py" expand wages.scale | diff wages.csv -

expect_refusal 'no such file or folder' missing.csv missing.scale
test ! -e missing.scale

# The table isn't overwritten under another name, whichever argument has that name.
cp wages.csv before.csv
ln -s wages.csv symbolic.csv
ln wages.csv hard.csv
for arguments in 'wages.csv symbolic.csv' 'symbolic.csv wages.csv' 'wages.csv hard.csv'; do
  expect_refusal 'OUT is the table itself' $arguments
  cmp before.csv wages.csv
done

# Nor does the list replace the table, or a scale file that isn't there yet.
ln -s new.scale dangling.csv
for list in symbolic.csv hard.csv dangling.csv; do
  expect_refusal "exceptions $list is the .* itself" --exceptions "$list" wages.csv new.scale
  cmp before.csv wages.csv
done
cmp wages.scale new.scale

mkdir folder
for list in missing/list.csv folder; do
  expect_refusal "\"$list\"" --exceptions "$list" wages.csv wages.scale
done

# Another table is kept, even behind a link, and so is a file that isn't text.
cp wages.csv second.csv
ln -s second.csv linked.csv
printf '\377\376\0wage-scale' > binary
for kept in second.csv linked.csv binary; do
  cp "$kept" copy
  for arguments in "wages.csv $kept" "--exceptions $kept wages.csv unsaved.scale"; do
    expect_refusal "$kept isn't empty or a" $arguments
    test ! -e unsaved.scale
    cmp copy "$kept"
  done
done

# Devices are written to, and standard output is added to even if it's a file. A pipe is refused
# without being read.
echo earlier > log
"$PROGRAM" --exceptions /dev/null wages.csv /dev/stdout >> log
test "$(head -n 2 log)" = "$(printf 'earlier\nwage-scale 1')"
mkfifo pipe
expect_refusal "it's a pipe" wages.csv pipe

# The examples in README.md.
for options in '' '--exceptions list.csv'; do
  "$PROGRAM" $options "$project/examples/wages.csv" example.scale > report
  diff "$project/examples/report.txt" report
  diff "$project/examples/wages.scale" example.scale
done
diff "$project/examples/exceptions.csv" list.csv
