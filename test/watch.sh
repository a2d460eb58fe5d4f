#!/bin/sh
# Runs the built program against the real inotify, flock and signals.
set -eu

. "$(dirname "$0")/helpers.sh"

mkdir office
mark rivera,north,1,Ana,absent

# Stand in for a process that has claimed the Riveras, and is stuck.
exec 9< office/households/rivera
flock 9

"$PROGRAM" send office --settle 1s --watch > posted 2> errors 9<&- &
sender=$!
trap 'kill $sender 2> /dev/null || true' EXIT

# The other households go on. The sender sweeps only once a minute, so it's inotify that finds Li.
mark chen,south,2,Li,absent
eventually test -e office/outbox/2027-01-06.chen.notice.txt
mark chen,south,2,Li,late
eventually test -e office/officer/2027-01-06.chen.south.2.correction.txt
test ! -e office/outbox/2027-01-06.rivera.notice.txt

# An import waits for the Riveras, but first saves what it can, however many cases are held up.
{
  echo date,household,school,student,name,mark
  seq -f '2027-02-%02g,rivera,north,1,Ana,present' 28
  echo 2027-01-06,okafor,north,3,Obi,late
  echo 2027-01-07,okafor,north,3,Obi,late
} > report.csv
"$PROGRAM" import office report.csv > imported 9<&- &
importer=$!
eventually test -e office/households/okafor/2027-01-06.json
eventually test -e office/households/okafor/2027-01-07.json

exec 9<&-
wait $importer
test "$(cat imported)" = "30 marks, 30 new"
eventually grep -q rivera posted
eventually test ! -e office/waiting/2027-01-06.rivera
diff - posted <<END
outbox/2027-01-06.chen.notice.txt
officer/2027-01-06.chen.south.2.correction.txt
outbox/2027-01-06.rivera.notice.txt
END

kill -TERM $sender
code=0
wait $sender 2> /dev/null || code=$?
test $code = 143
test ! -s errors
