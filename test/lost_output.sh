#!/bin/sh
# Checks that the built program, $PROGRAM, doesn't report success if a full disk loses its output.
set -eu

if [ ! -w /dev/full ]; then
  echo "there's no /dev/full" > "$SKIP_FILE"
  exit 0
fi

printf 'type,name\ntext,a\n' > survey.csv
for command in print compare; do
  code=0
  "$PROGRAM" $command survey.csv > /dev/full 2> errors.txt || code=$?
  [ $code = 3 ] || { echo "expected $command to exit with 3, but got $code"; exit 1; }
  grep -q 'the output is incomplete' errors.txt
done
