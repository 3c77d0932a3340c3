#!/bin/sh
# Checks how the built program ends when its answer doesn't arrive, for each kind of answer. The
# long listing is larger than a pipe or a buffer, and the rest are only written at the end.
set -eux

# Runs every command on the standard output that it's given, and expects this exit code and message.
expect_loss() {
  for command in "folds 4" "folds 14" "stable 4" "score HPPH" "score HPPH RRR" "mutate HPPH" \
      "paths HPPH" "paths HPPH HHHH" "evolve PPPP" "evolve HPPH PPPP" "--help" "score --help"; do
    code=0
    "$PROGRAM" $command 2> errors || code=$?
    test $code = "$1"
    test "$(cat errors)" = "$2"
  done
}

# Descriptor 4 is a pipe whose reader has already gone.
mkfifo pipe
exec 3<> pipe 4> pipe 3<&-

# The reader may stop partway or never start, and SIGPIPE may end the program or be ignored.
for on_sigpipe in - ''; do
  trap "$on_sigpipe" PIPE

  rm -f code
  { "$PROGRAM" folds 14 2> errors || echo $? > code; } | head -n 1
  test "$(cat code)" = 141
  test ! -s errors

  expect_loss 141 '' >&4
done

if [ ! -c /dev/full ]; then
  echo "there's no /dev/full to stand for a full disk" > "$SKIP_FILE"
  exit 0
fi

expect_loss 3 'chains: the output is incomplete: "standard output": the disk is full' > /dev/full
