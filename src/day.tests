const ana = Pupil { school: "north", student: "1" }
const ben = Pupil { school: "south", student: "1" }

fn at(minute: Int) -> Moment { Moment.epoch() + 1m * minute }

fn Day.mark(edit self, minute: Int, pupil: Pupil, status: Status) {
  _ = @record(Mark { pupil, name: "A child", stamp: Stamp { status } }, at(minute))
}

// Returns all the letters that are due, with a settling period of ten minutes.
fn Day.send(edit self, minute: Int) -> List<Letter> {
  var letters = List<Letter>()
  while @seal(at(minute), 10m) is some(letter) { letters.push(letter) }
  letters
}

test "siblings share one notice, once the later absence has settled" {
  var day = Day.new()
  day.mark(0, ana, :absent)
  day.mark(4, ben, :absent)
  expect day.send(13) == []
  expect day.send(14) == [:notice([ana, ben])]
  expect day.send(60) == []
}

test "a child who turns up drops out of the draft, and doesn't hold it up" {
  var day = Day.new()
  day.mark(0, ana, :absent)
  day.mark(4, ben, :absent)
  day.mark(9, ben, each(Status.present, :late, :excused))
  expect day.send(10) == [:notice([ana])]
}

test "the notice is canceled if everyone turns up, whichever mark came first" {
  var day = Day.new()
  for status in each([Status.absent, :present], [Status.present, :absent]) {
    day.mark(0, ana, status)
  }

  expect day.drafts().is_empty()
  expect day.send(60) == []
}

test "a repeated mark doesn't restart the settling period" {
  var day = Day.new()
  day.mark(0, ana, :absent)
  day.mark(9, ana, :absent)
  expect day.send(10) == [:notice([ana])]
}

test "a clock that's set back doesn't strand a notice, or rush one" {
  var day = Day.new()
  day.mark(5_000_000, ana, :absent)
  expect day.send(4_999_999) == []
  expect day.send(0) == [:notice([ana])]
}

test "a child who turns up after the notice gets one correction, at once" {
  var day = Day.new()
  day.mark(0, ana, :absent)
  day.mark(0, ben, :absent)
  expect day.send(10) == [:notice([ana, ben])]
  day.mark(11, ben, :late)
  expect day.send(11) == [:correction(ben)]
  for status in Status.all { day.mark(12, ben, status) }
  expect day.send(60) == []
}

test "a child who was never announced gets no correction" {
  var day = Day.new()
  day.mark(0, ana, :absent)
  expect day.send(10) == [:notice([ana])]
  day.mark(11, ben, :absent)
  day.mark(12, ben, :present)
  expect day.send(60) == []
}

test "an absence that misses the notice goes to the officer, and so does its reversal" {
  var day = Day.new()
  day.mark(0, ana, :absent)
  expect day.send(10) == [:notice([ana])]
  day.mark(15, ben, :absent)
  expect day.send(24) == []
  expect day.send(25) == [:follow_up(ben)]
  day.mark(26, ben, :excused)
  expect day.send(26) == [:all_clear(ben)]
  expect day.send(60) == []
}

test "a follow-up that's settling doesn't hold up a correction" {
  var day = Day.new()
  day.mark(0, ana, :absent)
  expect day.send(10) == [:notice([ana])]
  day.mark(15, ben, :absent)
  day.mark(16, ana, :present)
  expect day.send(16) == [:correction(ana)]
}

// Reads a saved day on which Ana and Ben have these statuses.
fn read_day(ana_has: Str, ben_has: Str, sent: Str) -> Day {
  since = `"since":"2027-01-06T08:19:09.810535Z"`
  saved = `{"children":[[ANA,{"name":"Ana","statuses":[`
    + ana_has
    + `],`
    + since
    + `}],`
    + `[BEN,{"name":"Ben","statuses":[`
    + ben_has
    + `],`
    + since
    + `}]],"sent":[`
    + sent
    + `]}`
  json.decode_saved<Day>(
    saved
      .replace("ANA", `{"school":"north","student":"1"}`)
      .replace("BEN", `{"school":"south","student":"1"}`)
  )
}

test "a day is read as the first version saved it" {
  sent = `{"notice":[ANA]},{"follow_up":BEN},{"correction":ANA},{"all_clear":BEN}`
  day = read_day(`"absent","late"`, `"absent","excused"`, sent)
  expect day.sent == [:notice([ana]), :follow_up(ben), :correction(ana), :all_clear(ben)]
  expect day.drafts().is_empty()
}

// Days that can't have happened, where Ana was absent and then late.
table Groundless | ben_has: Str      | sent: Str {
  empty_notice   | `"absent"`        | `{"notice":[]}`
  never_absent   | `"present"`       | `{"notice":[ANA,BEN]}`
  not_announced  | `"absent","late"` | `{"notice":[ANA]},{"correction":BEN}`
  still_missing  | `"absent"`        | `{"notice":[ANA,BEN]},{"correction":BEN}`
  reported_twice | `"absent"`        | `{"notice":[ANA,BEN]},{"follow_up":BEN}`
  no_follow_up   | `"absent","late"` | `{"notice":[ANA]},{"all_clear":BEN}`
  before_notice  | `"absent"`        | `{"alert":[ANA,1]},{"follow_up":BEN},{"notice":[ANA]}`
  never_seen     | `"absent"`        | `{"alert":[BEN,1]}`
  two_open       | `"absent"`        | `{"alert":[ANA,1]},{"alert":[ANA,2]}`
  number_skipped | `"absent"`        | `{"alert":[ANA,2]}`
  no_alert       | `"absent"`        | `{"alert":[ANA,1]},{"stand_down":[ANA,2]}`
}

test "a saved day is refused if one of its letters has no grounds" {
  bad = each(Groundless.all)
  expect read_day(`"absent","late"`, bad.ben_has, `{"notice":[ANA]}`) succeeds
  expect read_day(`"absent","late"`, bad.ben_has, bad.sent) fails _
}

test "the time to settle is until the next period ends" {
  var day = Day.new()
  expect day.time_to_settle(at(0), 10m) is none
  day.mark(4, ana, :absent)
  day.mark(0, ben, :absent)
  expect day.time_to_settle(at(-1), 10m) == 11m
  expect day.time_to_settle(at(5), 10m) == 5m
  expect day.time_to_settle(at(10), 10m) == 4m
  expect day.time_to_settle(at(14), 10m) is none
  expect day.time_to_settle(at(4), 0s) is none
}

// Records marks that are written as `show` prints them.
fn Day.mark_all(edit self, minute: Int, pupil: Pupil, written: Str) {
  for text in written.split_text(", ") {
    stamp = Stamp.read(text) else panic("it's a stamp")
    _ = @record(Mark { pupil, name: "A child", stamp }, at(minute))
  }
}

table Timeline      | marks: Str                                   | since: Str {
  left              | "present 08:30, absent 14:00, absent 13:00"  | "13:00"
  left_twice        | "present 08:30, absent 10:00, late 11:00, absent 13:00" | "13:00"
  left_after_excuse | "excused 08:30, late 10:00, absent 13:00"    | "13:00"
  left_at_midnight  | "present 00:00, absent 23:59, absent"        | "23:59"
  came_back         | "present 08:30, absent 13:00, late 13:01"    | ""
  tied_with_absence | "present 09:00, absent 09:00, absent"        | ""
  excused_before    | "present 08:30, excused 12:30, absent 13:00" | ""
  tied_with_excuse  | "excused 12:30, late 12:30, present 12:30, absent 13:00" | ""
  late_all_day      | "late, present 10:00, absent 23:59"          | ""
  excused_all_day   | "excused, present 10:00, absent 13:00"       | ""
  never_seen        | "absent 08:30, absent 13:00"                 | ""
}

test "a child is away by the times on their marks, and not by their order" {
  timeline = each(Timeline.all)
  texts = timeline.marks.split_text(", ")
  var day = Day.new()
  day.mark_all(0, ana, each(texts, texts.reversed()).join(", "))
  expect day.children[ana].away_since() == Time.read(timeline.since)
}

test "a day with times and alerts is read as it was first saved" {
  marks = ["present 08:30", "absent 13:00"].map(stamp => `{"stamp":"` + stamp + `","came":CAME}`)
  saved = `{"children":[[ANA,{"stet_version":2,"name":"Ana","marks":[MARKS],"since":CAME}]],`
    + `"sent":[{"alert":[ANA,1]},{"stand_down":[ANA,1]}]}`
  day = json.decode_saved<Day>(
    saved
      .replace("ANA", `{"school":"north","student":"1"}`)
      .replace("MARKS", marks.join(","))
      .replace("CAME", `"2027-01-06T08:19:09.810535Z"`)
  )

  expect day.drafts() == [:alert(ana, 2)]
}

test "an alert waits for the first to settle of the absences that make the child away" {
  var day = Day.new()
  day.mark_all(0, ana, "present 08:30, absent 08:00, absent")
  day.mark_all(20, ana, "absent 14:00")
  day.mark_all(25, ana, "absent 13:00, absent 14:00")
  expect day.send(29) == [] and day.time_to_settle(at(29), 10m) == 1m
  expect day.send(30) == [:alert(ana, 1)]
  expect day.send(60) == []
}

test "an absence that the child came back from doesn't hurry an alert" {
  var day = Day.new()
  day.mark_all(0, ana, "present 08:30, absent 10:00")
  day.mark_all(9, ana, "late 10:20, absent 11:00")
  expect day.send(18) == []
  expect day.send(19) == [:alert(ana, 1)]
}

test "nothing goes for a child who's back before the alert is due" {
  var day = Day.new()
  day.mark_all(0, ana, "present 08:30, absent 13:00")
  day.mark_all(9, ana, each("late 13:00", "present", "excused 08:30"))
  expect day.drafts().is_empty()
}

test "a stand-down goes at once, and the next alert has the next number" {
  var day = Day.new()
  day.mark_all(0, ana, "present 08:30, absent 13:00")
  expect day.send(10) == [:alert(ana, 1)]
  day.mark_all(11, ana, "excused 09:00")
  expect day.send(11) == [:stand_down(ana, 1)]
  day.mark_all(12, ana, "present 10:00")  // The absence has settled already.
  expect day.send(12) == [:alert(ana, 2)]
  day.mark_all(13, ana, "late 14:00, absent 15:00")
  expect day.send(60) == []
  day.mark_all(61, ana, "present")
  expect day.send(61) == [:stand_down(ana, 2)]
}

test "an alert and the notice don't wait for each other, and the notice leaves that child out" {
  var day = Day.new()
  is_alert_first = each(true, false)
  day.mark_all(if is_alert_first { 0 } else { 5 }, ana, "present 08:30, absent 13:00")
  day.mark_all(if is_alert_first { 5 } else { 0 }, ben, "absent 13:00")
  (alert, notice) = (Letter.alert(ana, 1), Letter.notice([ben]))
  expect day.send(10) == [if is_alert_first { alert } else { notice }]
  expect day.send(15) == [if is_alert_first { notice } else { alert }]
}
