# For the scripts in this folder.

# Waits up to 30 s for a command to succeed.
eventually() {
  for _ in $(seq 300); do
    if "$@"; then return; fi
    sleep 0.1
  done
  echo "never true: $*"
  exit 1
}

mark() {
  printf 'date,household,school,student,name,mark\n2027-01-06,%s\n' "$1" |
    "$PROGRAM" import office - > /dev/null
}

# Takes the letters to a new folder in mailed/, so that one that's posted twice is there twice.
collect() {
  bag=$(mktemp -d mailed/XXXXXX)
  find office/outbox office/officer -name '[!.]*.txt' -exec mv -t "$bag" {} +
}
