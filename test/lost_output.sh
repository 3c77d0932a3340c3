#!/bin/sh
# Checks how the built program ends when its answer doesn't arrive. The long listing is larger than
# a pipe or a buffer, and the short one is only written at the end.
set -eux

{ "$PROGRAM" folds 14 2> errors || echo $? > code; } | head -n 1
test "$(cat code)" = 141
test ! -s errors

if [ ! -c /dev/full ]; then
  echo "there's no /dev/full to stand for a full disk" > "$SKIP_FILE"
  exit 0
fi

for beads in 4 14; do
  code=0
  "$PROGRAM" folds $beads > /dev/full 2> errors || code=$?
  test $code = 3
  test "$(cat errors)" = 'chains: the output is incomplete: "standard output": the disk is full'
done

code=0
"$PROGRAM" --help > /dev/full 2> errors || code=$?
test $code = 3
test "$(cat errors)" = 'chains: the output is incomplete: "standard output": the disk is full'

{ trap '' PIPE; "$PROGRAM" folds 14 2> errors || echo $? > code; } | head -n 1
test "$(cat code)" = 141
test ! -s errors
