#!/bin/sh
# Plays a district's morning with real processes. Three schools import at once, senders are killed
# as they work, late arrivals race them, and a mailer keeps emptying the trays.
set -eu
export LC_ALL=C
households=${HOUSEHOLDS:-400}

. "$(dirname "$0")/helpers.sh"

# Prints a school's report, with a row for every Nth household.
report() {
  awk -v school="$1" -v mark="$2" -v step="$3" -v count="$households" 'BEGIN {
    print "date,household,school,student,name,mark"
    for (i = 0; i < count; i += step) printf "2027-01-06,h%d,%s,%d,Child,%s\n", i, school, i, mark
  }'
}

# Runs a school's import for each school at once.
import_all() {
  imports=
  for school in north south west; do
    report $school "$1" "$2" | "$PROGRAM" import office - > /dev/null &
    imports="$imports $!"
  done
  for id in $imports; do wait "$id"; done
}

mkdir office mailed
import_all absent 1

import_all late 2 &
late_arrivals=$!
for lifetime in 0.02 0.03 0.05 0.08 0.1 0.1 0.15 0.2; do
  senders=
  for _ in 1 2 3; do
    "$PROGRAM" send office --settle 0s --watch > /dev/null 2>> errors &
    senders="$senders $!"
  done
  sleep $lifetime
  kill -KILL $senders
  wait $senders 2> /dev/null || true
  collect
done

wait $late_arrivals
"$PROGRAM" send office --settle 0s > /dev/null
collect
test ! -s errors

# Nothing is left over, and the same reports send nothing new.
import_all absent 1
import_all late 2
posted=$("$PROGRAM" send office --settle 0s)
test -z "$posted"
test -z "$(find office/outbox office/officer office/waiting -type f)"

# No letter went twice.
find mailed -type f -printf '%f\n' | sort > letters
test -z "$(uniq -d letters)"

# Each child in an odd household was announced. Those in even ones turned up, and so were corrected
# if they were announced. Nothing else went to the officer.
find mailed -name '*.notice.txt' -exec cat {} + |
  sed -n 's/^- Child (\(.*\), student \(.*\))$/h\2.\1.\2/p' | sort > announced
for school in north south west; do
  seq 1 2 $((households - 1)) | sed "s/.*/h&.$school.&/"
done | sort > missing
grep '[13579]$' announced | diff missing -
grep '[02468]$' announced | sed 's/.*/2027-01-06.&.correction.txt/' | sort > corrections
grep -v '\.notice\.txt$' letters | diff corrections -
echo "$(wc -l < announced) absences announced, and $(wc -l < corrections) corrected"
