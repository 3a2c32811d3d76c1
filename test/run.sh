#!/bin/sh
# Runs the built program, $PROGRAM, on the examples.
set -eu
examples=$(dirname "$0")/../examples
cp "$examples/rules.json" "$examples/missing-parcel.json" .

"$PROGRAM" --rules rules.json missing-parcel.json > out
grep -qx 'Recommendation: contest in part' out
grep -qx '  Contested: 88.00 EUR' out

"$PROGRAM" --rules rules.json --json < missing-parcel.json > out
grep -qF '"conceded": 2200' out

code=0
echo '{' | "$PROGRAM" --rules rules.json > out 2> err || code=$?
[ "$code" = 1 ]
[ ! -s out ]
grep -qF 'in the case' err

code=0
"$PROGRAM" --rules rules.json missing-parcel.json > /dev/full 2> err || code=$?
[ "$code" = 3 ]

# Descriptor 4 is a pipe that nobody reads any more.
mkfifo pipe
exec 3<> pipe 4> pipe 3<&-
code=0
"$PROGRAM" --rules rules.json missing-parcel.json >&4 2> err || code=$?
[ "$code" = 3 ]
grep -qF 'the output is incomplete' err
