test "a stamp reads back from its text" (stamp: Stamp) { expect Stamp.read("{stamp}") == stamp }

expect "{Stamp { status: :late }}" == "late"
expect "{Stamp { status: :absent, time: Time { hour: 8, minute: 5 } }}" == "absent 08:05"
expect Stamp.read(each("", "here", "late ", "late 8:30", "late 08:30 ", "08:30")) is none

test "times are in the clock's order" (a: Time, b: Time) {
  expect (a < b) == (a.hour * 60 + a.minute < b.hour * 60 + b.minute)
}
