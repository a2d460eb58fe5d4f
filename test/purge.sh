#!/bin/sh
# Purges a district's old days with real processes. Purges are killed as they work, while the old
# reports are imported again, and a later day's are imported and sent.
set -eu
export LC_ALL=C
households=${HOUSEHOLDS:-2000}

# Prints a day's report, with two children of this name in each household. One in ten is absent.
report() {
  awk -v date="$1" -v name="$2" -v count="$households" 'BEGIN {
    print "date,household,school,student,name,mark"
    for (i = 0; i < 2 * count; i++)
      printf "%s,h%d,north,%s%d,%s,%s\n", date, i / 2, name, i, name, i % 10 ? "present" : "absent"
  }'
}

# Today is the machine's own date. These two zones are 26 hours apart, so they never share one.
mkdir office
ahead=$(TZ=EAST-14 date +%F)
status=0
TZ=WEST12 "$PROGRAM" purge office "$ahead" 2> refusal || status=$?
test $status = 2
grep -q 'is after today' refusal
test -z "$(ls -A office)"
"$PROGRAM" send office
test "$(TZ=EAST-14 "$PROGRAM" purge office "$ahead")" = "0 records removed"

for date in 2024-03-04 2024-03-05; do
  report $date Old > $date.csv
  "$PROGRAM" import office $date.csv > /dev/null
done
report 2024-03-06 New > later.csv
"$PROGRAM" send office --settle 0s > /dev/null
rm office/outbox/*
test "$("$PROGRAM" purge office 2024-03-05 | tr -d ,)" = "$households records removed"

for lifetime in 0.01 0.02 0.03 0.05 0.1 0.2; do
  "$PROGRAM" purge office 2024-03-06 > /dev/null 2>> errors &
  racers=$!
  for file in 2024-03-05.csv later.csv; do
    "$PROGRAM" import office $file > /dev/null 2>> errors &
    racers="$racers $!"
  done
  "$PROGRAM" send office --settle 0s > /dev/null 2>> errors &
  racers="$racers $!"
  sleep $lifetime
  kill -KILL $racers 2> /dev/null || true
  wait $racers 2> /dev/null || true
done

"$PROGRAM" import office 2024-03-05.csv > /dev/null 2>> errors &
importer=$!
"$PROGRAM" purge office 2024-03-06 > /dev/null
wait $importer
test -z "$(grep -v '2024-03-05 has been purged' errors)"
test -z "$(grep -rl Old office)"
test "$(find office -name '*2024-03-0[45]*' | sort | xargs)" = \
  "office/closed/2024-03-04 office/closed/2024-03-05"

# Only the later day's notices go, and another purge leaves that day as it is.
"$PROGRAM" import office later.csv > /dev/null
"$PROGRAM" send office --settle 0s > /dev/null
test "$(ls office/outbox | cut -d . -f 1 | uniq -c | xargs)" = "$((households / 5)) 2024-03-06"
find office -type f -printf '%p %s %T@\n' | sort > before
test "$("$PROGRAM" purge office 2024-03-06)" = "0 records removed"
find office -type f -printf '%p %s %T@\n' | sort | diff before -
echo "$((2 * households)) records purged"
