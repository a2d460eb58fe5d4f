const ana = Pupil { school: "north", student: "1" }
const ben = Pupil { school: "south", student: "1" }

fn at(minute: Int) -> Moment { Moment.epoch() + 1m * minute }

fn Record.mark(edit self, minute: Int, pupil: Pupil, status: Status) {
  _ = @add_mark(Mark { pupil, name: "A child", stamp: Stamp { status } }, at(minute))
}

// Returns all the letters that are due, with a settling period of ten minutes.
fn Record.send(edit self, minute: Int) -> List<Letter> {
  var letters = List<Letter>()
  while @seal(at(minute), 10m) is some(letter) { letters.push(letter) }
  letters
}

test "siblings share one notice, once the later absence has settled" {
  var record = Record.new()
  record.mark(0, ana, :absent)
  record.mark(4, ben, :absent)
  expect record.send(13) == []
  expect record.send(14) == [:notice([ana, ben])]
  expect record.send(60) == []
}

test "a child who turns up drops out of the draft, and doesn't hold it up" {
  var record = Record.new()
  record.mark(0, ana, :absent)
  record.mark(4, ben, :absent)
  record.mark(9, ben, each(Status.present, :late, :excused))
  expect record.send(10) == [:notice([ana])]
}

test "the notice is canceled if everyone turns up, whichever mark came first" {
  var record = Record.new()
  for status in each([Status.absent, :present], [Status.present, :absent]) {
    record.mark(0, ana, status)
  }

  expect record.drafts().is_empty()
  expect record.send(60) == []
}

test "a repeated mark doesn't restart the settling period" {
  var record = Record.new()
  record.mark(0, ana, :absent)
  record.mark(9, ana, :absent)
  expect record.send(10) == [:notice([ana])]
}

test "a clock that's set back doesn't strand a notice, or rush one" {
  var record = Record.new()
  record.mark(5_000_000, ana, :absent)
  expect record.send(4_999_999) == []
  expect record.send(0) == [:notice([ana])]
}

test "a child who turns up after the notice gets one correction, at once" {
  var record = Record.new()
  record.mark(0, ana, :absent)
  record.mark(0, ben, :absent)
  expect record.send(10) == [:notice([ana, ben])]
  record.mark(11, ben, :late)
  expect record.send(11) == [:correction(ben)]
  for status in Status.all { record.mark(12, ben, status) }
  expect record.send(60) == []
}

test "a child who was never announced gets no correction" {
  var record = Record.new()
  record.mark(0, ana, :absent)
  expect record.send(10) == [:notice([ana])]
  record.mark(11, ben, :absent)
  record.mark(12, ben, :present)
  expect record.send(60) == []
}

test "an absence that misses the notice goes to the officer, and so does its reversal" {
  var record = Record.new()
  record.mark(0, ana, :absent)
  expect record.send(10) == [:notice([ana])]
  record.mark(15, ben, :absent)
  expect record.send(24) == []
  expect record.send(25) == [:follow_up(ben)]
  record.mark(26, ben, :excused)
  expect record.send(26) == [:all_clear(ben)]
  expect record.send(60) == []
}

test "a follow-up that's settling doesn't hold up a correction" {
  var record = Record.new()
  record.mark(0, ana, :absent)
  expect record.send(10) == [:notice([ana])]
  record.mark(15, ben, :absent)
  record.mark(16, ana, :present)
  expect record.send(16) == [:correction(ana)]
}

// Reads a saved record in which Ana and Ben have these statuses.
fn read_record(ana_has: Str, ben_has: Str, sent: Str) -> Record {
  since = `"since":"2027-01-06T08:19:09.810535Z"`
  saved = `{"children":[[ANA,{"name":"Ana","statuses":[`
    + ana_has
    + `],`
    + since
    + `}],`
    + `[BEN,{"name":"Ben","statuses":[`
    + ben_has
    + `],`
    + since
    + `}]],"sent":[`
    + sent
    + `]}`
  json.decode_saved<Record>(
    saved
      .replace("ANA", `{"school":"north","student":"1"}`)
      .replace("BEN", `{"school":"south","student":"1"}`)
  )
}

test "a record is read as the first version saved it" {
  sent = `{"notice":[ANA]},{"follow_up":BEN},{"correction":ANA},{"all_clear":BEN}`
  record = read_record(`"absent","late"`, `"absent","excused"`, sent)
  expect record.sent == [:notice([ana]), :follow_up(ben), :correction(ana), :all_clear(ben)]
  expect record.drafts().is_empty()
}

// Records that can't have happened, where Ana was absent and then late.
table Groundless | ben_has: Str      | sent: Str {
  empty_notice   | `"absent"`        | `{"notice":[]}`
  never_absent   | `"present"`       | `{"notice":[ANA,BEN]}`
  not_announced  | `"absent","late"` | `{"notice":[ANA]},{"correction":BEN}`
  still_missing  | `"absent"`        | `{"notice":[ANA,BEN]},{"correction":BEN}`
  reported_twice | `"absent"`        | `{"notice":[ANA,BEN]},{"follow_up":BEN}`
  no_follow_up   | `"absent","late"` | `{"notice":[ANA]},{"all_clear":BEN}`
  before_notice  | `"absent"`        | `{"alert":[ANA,1]},{"follow_up":BEN},{"notice":[ANA]}`
  never_seen     | `"absent"`        | `{"alert":[BEN,1]}`
  two_open       | `"absent"`        | `{"alert":[ANA,1]},{"alert":[ANA,2]}`
  number_skipped | `"absent"`        | `{"alert":[ANA,2]}`
  no_alert       | `"absent"`        | `{"alert":[ANA,1]},{"stand_down":[ANA,2]}`
}

test "a saved record is refused if one of its letters has no grounds" {
  bad = each(Groundless.all)
  expect read_record(`"absent","late"`, bad.ben_has, `{"notice":[ANA]}`) succeeds
  expect read_record(`"absent","late"`, bad.ben_has, bad.sent) fails _
}

test "the time to settle is until the next period ends" {
  var record = Record.new()
  expect record.time_to_settle(at(0), 10m) is none
  record.mark(4, ana, :absent)
  record.mark(0, ben, :absent)
  expect record.time_to_settle(at(-1), 10m) == 11m
  expect record.time_to_settle(at(5), 10m) == 5m
  expect record.time_to_settle(at(10), 10m) == 4m
  expect record.time_to_settle(at(14), 10m) is none
  expect record.time_to_settle(at(4), 0s) is none
}

// Records marks that are written as `show` prints them.
fn Record.mark_all(edit self, minute: Int, pupil: Pupil, written: Str) {
  for text in written.split_text(", ") {
    stamp = Stamp.read(text) else panic("it's a stamp")
    _ = @add_mark(Mark { pupil, name: "A child", stamp }, at(minute))
  }
}

table Timeline      | marks: Str                                   | since: Str {
  left              | "present 08:30, absent 14:00, absent 13:00"  | "13:00"
  left_twice        | "present 08:30, absent 10:00, late 11:00, absent 13:00" | "13:00"
  left_after_excuse | "excused 08:30, late 10:00, absent 13:00"    | "13:00"
  left_at_midnight  | "present 00:00, absent 23:59, absent"        | "23:59"
  came_back         | "present 08:30, absent 13:00, late 13:01"    | ""
  tied_with_absence | "present 09:00, absent 09:00, absent"        | ""
  excused_before    | "present 08:30, excused 12:30, absent 13:00" | ""
  tied_with_excuse  | "excused 12:30, late 12:30, present 12:30, absent 13:00" | ""
  late_all_day      | "late, present 10:00, absent 23:59"          | ""
  excused_all_day   | "excused, present 10:00, absent 13:00"       | ""
  never_seen        | "absent 08:30, absent 13:00"                 | ""
}

test "a child is away by the times on their marks, and not by their order" {
  timeline = each(Timeline.all)
  texts = timeline.marks.split_text(", ")
  var record = Record.new()
  record.mark_all(0, ana, each(texts, texts.reversed()).join(", "))
  expect record.children[ana].away_since() == Time.read(timeline.since)
}

test "a record with times and alerts is read as it was first saved" {
  marks = ["present 08:30", "absent 13:00"].map(stamp => `{"stamp":"` + stamp + `","came":CAME}`)
  saved = `{"children":[[ANA,{"stet_version":2,"name":"Ana","marks":[MARKS],"since":CAME}]],`
    + `"sent":[{"alert":[ANA,1]},{"stand_down":[ANA,1]}]}`
  record = json.decode_saved<Record>(
    saved
      .replace("ANA", `{"school":"north","student":"1"}`)
      .replace("MARKS", marks.join(","))
      .replace("CAME", `"2027-01-06T08:19:09.810535Z"`)
  )

  expect record.drafts() == [:alert(ana, 2)]
}

test "an alert waits for the first to settle of the absences that make the child away" {
  var record = Record.new()
  record.mark_all(0, ana, "present 08:30, absent 08:00, absent")
  record.mark_all(20, ana, "absent 14:00")
  record.mark_all(25, ana, "absent 13:00, absent 14:00")
  expect record.send(29) == [] and record.time_to_settle(at(29), 10m) == 1m
  expect record.send(30) == [:alert(ana, 1)]
  expect record.send(60) == []
}

test "an absence that the child came back from doesn't hurry an alert" {
  var record = Record.new()
  record.mark_all(0, ana, "present 08:30, absent 10:00")
  record.mark_all(9, ana, "late 10:20, absent 11:00")
  expect record.send(18) == []
  expect record.send(19) == [:alert(ana, 1)]
}

test "nothing goes for a child who's back before the alert is due" {
  var record = Record.new()
  record.mark_all(0, ana, "present 08:30, absent 13:00")
  record.mark_all(9, ana, each("late 13:00", "present", "excused 08:30"))
  expect record.drafts().is_empty()
}

test "a stand-down goes at once, and the next alert has the next number" {
  var record = Record.new()
  record.mark_all(0, ana, "present 08:30, absent 13:00")
  expect record.send(10) == [:alert(ana, 1)]
  record.mark_all(11, ana, "excused 09:00")
  expect record.send(11) == [:stand_down(ana, 1)]
  record.mark_all(12, ana, "present 10:00")  // The absence has settled already.
  expect record.send(12) == [:alert(ana, 2)]
  record.mark_all(13, ana, "late 14:00, absent 15:00")
  expect record.send(60) == []
  record.mark_all(61, ana, "present")
  expect record.send(61) == [:stand_down(ana, 2)]
}

test "an alert and the notice don't wait for each other, and the notice leaves that child out" {
  var record = Record.new()
  is_alert_first = each(true, false)
  record.mark_all(if is_alert_first { 0 } else { 5 }, ana, "present 08:30, absent 13:00")
  record.mark_all(if is_alert_first { 5 } else { 0 }, ben, "absent 13:00")
  (alert, notice) = (Letter.alert(ana, 1), Letter.notice([ben]))
  expect record.send(10) == [if is_alert_first { alert } else { notice }]
  expect record.send(15) == [if is_alert_first { notice } else { alert }]
}
