#!/bin/sh
# Plays an afternoon with real processes. Every child was present under one home, aN, and goes
# missing under another, bN. Half of them come back while senders and imports are being killed.
set -eu
export LC_ALL=C
children=${CHILDREN:-2000}

. "$(dirname "$0")/helpers.sh"

# Prints a report with a row in this home for every Nth child.
report() {
  awk -v home="$1" -v mark="$2" -v time="$3" -v step="$4" -v count="$children" 'BEGIN {
    print "date,household,school,student,name,mark,time"
    for (i = 0; i < count; i += step)
      printf "2027-01-06,%s%d,north,%d,Child,%s,%s\n", home, i, i, mark, time
  }'
}

# Prints the students who have had this letter.
told() { sed -n "s/^2027-01-06\.b[0-9]*\.north\.\([0-9]*\)\.$1\.txt$/\1/p" letters | sort -n; }

mkdir office mailed
status=0
"$PROGRAM" missing office 2027-01-06 > listed 2> refusal || status=$?
test $status = 1
grep -q 'not an office' refusal
test ! -s listed
test -z "$(ls -A office)"

report a present 08:30 1 | "$PROGRAM" import office - > /dev/null
report b absent 13:00 1 | "$PROGRAM" import office - > /dev/null
report a late 14:00 2 > back.csv
for lifetime in 0.02 0.05 0.1 0.15 0.2 0.3; do
  "$PROGRAM" send office --settle 0s > /dev/null 2>> errors &
  first=$!
  "$PROGRAM" send office --settle 0s --watch > /dev/null 2>> errors &
  second=$!
  "$PROGRAM" import office back.csv > /dev/null 2>> errors &
  importer=$!
  sleep $lifetime
  kill -KILL $first $second $importer 2> /dev/null || true
  wait $first $second $importer 2> /dev/null || true
  collect
done

"$PROGRAM" import office back.csv > /dev/null
"$PROGRAM" send office --settle 0s > /dev/null
collect
test ! -s errors
test -z "$(find office/outbox office/officer office/waiting -type f)"

# No letter went twice. Each odd child has an open alert, and each even child's was stood down.
find mailed -type f -printf '%f\n' | sort > letters
test -z "$(uniq -d letters)"
seq 1 2 $((children - 1)) > away
told alert-1 | grep '[13579]$' | diff away -
told stand-down-1 > stood_down
told alert-1 | grep '[02468]$' | diff stood_down -
test "$(wc -l < letters)" = $(($(wc -l < away) + 2 * $(wc -l < stood_down)))

# The list has just those who are still away, and making it changes nothing.
find office -printf '%p %s %T@\n' | sort > before
"$PROGRAM" missing office 2027-01-06 > listed
sort away | sed 's/.*/Child (north, student &), household b&: away since 13:00/' | diff - listed
find office -printf '%p %s %T@\n' | sort | diff before -
echo "$(wc -l < away) away, and $(wc -l < stood_down) stood down"
