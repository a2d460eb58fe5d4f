# For the scripts in this folder.

# Waits up to 30 s for a command to succeed.
eventually() {
  for _ in $(seq 300); do
    if "$@"; then return; fi
    sleep 0.1
  done
  echo "never true: $*"
  exit 1
}

mark() {
  printf 'date,household,school,student,name,mark\n2027-01-06,%s\n' "$1" |
    "$PROGRAM" import office - > /dev/null
}
