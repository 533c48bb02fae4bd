#!/bin/sh
# Tests the output and exit codes of the built program, $PROGRAM. It runs in an empty folder.
set -eu

# Runs a command, saves what it prints in the files out and err, and checks its exit code.
expect_exit() {
  expected_code=$1
  shift
  code=0
  "$@" > out 2> err || code=$?
  if [ "$code" != "$expected_code" ]; then
    echo "$*: expected exit code $expected_code, but got $code: $(cat err)"
    exit 1
  fi
}

expect_text() {
  grep -qF -- "$2" "$1" || { echo "expected '$2' in $1, but got: $(cat "$1")"; exit 1; }
}

cp "$(dirname "$0")/../family.example.txt" family.txt

expect_exit 0 "$PROGRAM" hours 2027-01-09
expect_text out '20:00  Sat 22:00 2  Sat 15:00 0  Sat 17:00 0  Sun 07:00 2'

expect_exit 0 "$PROGRAM" plan --from 2027-01-09 --now 2027-01-07T08:00:00Z
expect_text out 'Montreal   Saturday 9 January 2027  07:00 (UTC-05:00)  2 points'

# Eight relatives record the same call at once, and only one of them changes anything.
for relative in 1 2 3 4 5 6 7 8; do
  "$PROGRAM" record 1 Beirut "São Paulo" Sydney --now 2027-01-09T13:00:00Z > "said.$relative" &
done
wait
[ "$(cat said.* | grep -c 'is recorded')" = 1 ]
[ "$(cat said.* | grep -c 'nothing changes')" = 7 ]
expect_exit 0 "$PROGRAM" status
expect_text out 'Sydney     2 points  1 call'

# A record can be kept in another folder, but can't take the place of the family file.
mkdir elsewhere
expect_exit 0 "$PROGRAM" plan --calls elsewhere/calls.json --now 2027-01-07T08:00:00Z
expect_exit 0 "$PROGRAM" invite --calls elsewhere/calls.json
expect_exit 2 "$PROGRAM" plan --calls family.txt
cmp family.txt "$(dirname "$0")/../family.example.txt"

# An invitation that can't be printed is reported, and isn't lost.
if [ -w /dev/full ]; then
  code=0
  "$PROGRAM" plan --calls unprinted.json --now 2027-01-07T08:00:00Z > /dev/full 2> err || code=$?
  [ "$code" = 3 ]
  expect_text err 'the output was lost'
  expect_exit 0 "$PROGRAM" invite --calls unprinted.json
fi

expect_exit 2 "$PROGRAM" hours 2027-01-09 --family missing
expect_text err 'no such file or folder'

expect_exit 0 "$PROGRAM" --help
expect_text out usage
