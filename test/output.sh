#!/bin/sh
# Runs the built program with nowhere for its output to go.
set -eu

. "$(dirname "$0")/helpers.sh"

mkdir office
mark chen,south,2,Li,absent
mark rivera,north,1,Ana,absent
echo oops > office/households/chen/2027-01-06.json

# The log is a full pipe, so the line about the Chens can't be written. The Riveras are let go.
mkfifo log
exec 9<> log
dd if=/dev/zero of=log bs=4096 oflag=nonblock 2> /dev/null || true
"$PROGRAM" send office --settle 0s > /dev/null 2> log &
sender=$!
trap 'kill -KILL $sender 2> /dev/null || true' EXIT
eventually test -e office/outbox/2027-01-06.rivera.notice.txt
eventually flock -n office/households/rivera true
kill -KILL $sender
wait $sender 2> /dev/null || true
trap - EXIT

# Each command exits with 1 if what it prints is lost.
rm office/households/chen/2027-01-06.json
printf 'date,household,school,student,name,mark\n2027-01-06,rivera,north,1,Ana,late\n' > late.csv
for command in "import office late.csv" "send office" "show office rivera 2027-01-06"; do
  code=0
  "$PROGRAM" $command > /dev/full 2> errors || code=$?
  echo "$command exited with $code"
  test $code = 1
  grep -q '^absence: .*"standard output": the disk is full$' errors
done
test -e office/officer/2027-01-06.rivera.north.1.correction.txt
