#!/bin/sh
# Plays a morning on which every child has two homes, aN and bN, with real processes. Its largest
# report has 100,000 marks.
set -eu
export LC_ALL=C
children=50000

# Prints a report with a row in each of these homes for every Nth child.
report() {
  awk -v homes="$1" -v mark="$2" -v step="$3" -v count=$children 'BEGIN {
    print "date,household,school,student,name,mark"
    for (i = 0; i < count; i += step)
      for (h = 1; h <= length(homes); h++)
        printf "2027-01-06,%s%d,north,%d,Child,%s\n", substr(homes, h, 1), i / 50, i, mark
  }'
}

mkdir office
report a absent 1 > a.csv
report b absent 1 > b.csv
report a late 20 > late.csv
report a present 50 > present.csv

# One import names the second homes while another marks children late in the first.
"$PROGRAM" import office a.csv > /dev/null
"$PROGRAM" import office b.csv > b.out &
naming=$!
test "$("$PROGRAM" import office late.csv)" = "2,500 marks, 2,500 new"
wait $naming
test "$(cat b.out)" = "50,000 marks, 50,000 new"

# More children turn up while senders work, and all of those processes are killed.
for lifetime in 0.02 0.05 0.1 0.15 0.2 0.3; do
  "$PROGRAM" send office --settle 0s > /dev/null 2>> errors &
  sender=$!
  "$PROGRAM" import office present.csv > /dev/null 2>> errors &
  importer=$!
  sleep $lifetime
  kill -KILL $sender $importer 2> /dev/null || true
  wait $sender $importer 2> /dev/null || true
done

"$PROGRAM" import office present.csv > /dev/null
"$PROGRAM" send office --settle 0s > /dev/null
test ! -s errors

# The same marks add nothing.
test "$(report ab absent 1 | "$PROGRAM" import office -)" = "100,000 marks, 0 new"
test -z "$("$PROGRAM" send office --settle 0s)"

# In each home, no late child was announced, every missing one was, and those who were announced and
# then marked present were corrected.
seq 0 $((children - 1)) | awk '$1 % 20 && $1 % 50' > missing
for home in a b; do
  cat office/outbox/*.$home*.notice.txt | sed -n 's/^- Child (north, student \(.*\))$/\1/p' |
    sort -n > announced
  test -z "$(awk '$1 % 20 == 0' announced)"
  awk '$1 % 50' announced | diff missing -
  awk -v home=$home '$1 % 50 == 0 {
    printf "2027-01-06.%s%d.north.%d.correction.txt\n", home, $1 / 50, $1
  }' announced
done | sort > corrections
ls office/officer | diff corrections -
echo "$(wc -l < corrections) corrected"
