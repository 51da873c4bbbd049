#!/bin/sh
# Tries the built program, $PROGRAM, on a file and on a pipe.
set -eu

printf 'time,lat,lon\n2027-01-07T09:00:00Z,45,-93\n' > in
"$PROGRAM" in > from_file
cat in | "$PROGRAM" > from_pipe
cmp from_file from_pipe
grep -qF '2027-01-07T09:00:00Z,45.0000000,-93.0000000' from_file

code=0
"$PROGRAM" missing 2> err || code=$?
test "$code" = 2
grep -qF 'no such file or folder' err
