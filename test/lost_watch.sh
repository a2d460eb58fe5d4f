#!/bin/sh
# Overflows a watching sender's real inotify queue, and then takes its folder away. The sender is
# given less time than it waits between sweeps, so it has to hear of both from the watch.
set -eu

queue_size=$(cat /proc/sys/fs/inotify/max_queued_events 2> /dev/null || echo 16384)
if [ "$queue_size" -gt 200000 ]; then
  echo "this machine's inotify queue is too long to fill" > "$SKIP_FILE"
  exit 0
fi

. "$(dirname "$0")/helpers.sh"

mkdir office
mark rivera,north,1,Ana,absent
"$PROGRAM" send office --settle 0s --watch > posted 2> errors &
sender=$!
trap 'kill -KILL $sender 2> /dev/null || true' EXIT
eventually test ! -e office/waiting/2027-01-06.rivera

# The names alternate, since Linux merges an event with one just like it.
kill -STOP $sender
for _ in $(seq "$queue_size"); do
  : >> office/waiting/a
  : >> office/waiting/b
done
mark chen,south,2,Li,absent
kill -CONT $sender
eventually test ! -e office/waiting/2027-01-06.chen
diff - posted <<END
outbox/2027-01-06.rivera.notice.txt
outbox/2027-01-06.chen.notice.txt
END
test ! -s errors

mv office/waiting office/aside
eventually test -s errors
code=0
wait $sender || code=$?
test $code = 1
test "$(cat errors)" = 'absence: "office/waiting": no such file or folder'
