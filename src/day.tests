const ana = Pupil { school: "north", student: "1" }
const ben = Pupil { school: "south", student: "1" }

fn at(minute: Int) -> Moment { Moment.epoch() + 1m * minute }

fn Day.mark(edit self, minute: Int, pupil: Pupil, status: Status) {
  _ = @record(Mark { pupil, name: "A child", stamp: Stamp { status } }, at(minute))
}

// Returns all the letters that are due, with a settling period of ten minutes.
fn Day.send(edit self, minute: Int) -> List<Letter> {
  var letters = List<Letter>()
  while @seal(at(minute), 10m) is some(letter) { letters.push(letter) }
  letters
}

test "siblings share one notice, once the later absence has settled" {
  var day = Day.new()
  day.mark(0, ana, :absent)
  day.mark(4, ben, :absent)
  expect day.send(13) == []
  expect day.send(14) == [:notice([ana, ben])]
  expect day.send(60) == []
}

test "a child who turns up drops out of the draft, and doesn't hold it up" {
  var day = Day.new()
  day.mark(0, ana, :absent)
  day.mark(4, ben, :absent)
  day.mark(9, ben, each(Status.present, :late, :excused))
  expect day.send(10) == [:notice([ana])]
}

test "the notice is canceled if everyone turns up, whichever mark came first" {
  var day = Day.new()
  for status in each([Status.absent, :present], [Status.present, :absent]) {
    day.mark(0, ana, status)
  }

  expect day.drafts().is_empty()
  expect day.send(60) == []
}

test "a repeated mark doesn't restart the settling period" {
  var day = Day.new()
  day.mark(0, ana, :absent)
  day.mark(9, ana, :absent)
  expect day.send(10) == [:notice([ana])]
}

test "a clock that's set back doesn't strand a notice, or rush one" {
  var day = Day.new()
  day.mark(5_000_000, ana, :absent)
  expect day.send(4_999_999) == []
  expect day.send(0) == [:notice([ana])]
}

test "a child who turns up after the notice gets one correction, at once" {
  var day = Day.new()
  day.mark(0, ana, :absent)
  day.mark(0, ben, :absent)
  expect day.send(10) == [:notice([ana, ben])]
  day.mark(11, ben, :late)
  expect day.send(11) == [:correction(ben)]
  for status in Status.all { day.mark(12, ben, status) }
  expect day.send(60) == []
}

test "a child who was never announced gets no correction" {
  var day = Day.new()
  day.mark(0, ana, :absent)
  expect day.send(10) == [:notice([ana])]
  day.mark(11, ben, :absent)
  day.mark(12, ben, :present)
  expect day.send(60) == []
}

test "an absence that misses the notice goes to the officer, and so does its reversal" {
  var day = Day.new()
  day.mark(0, ana, :absent)
  expect day.send(10) == [:notice([ana])]
  day.mark(15, ben, :absent)
  expect day.send(24) == []
  expect day.send(25) == [:follow_up(ben)]
  day.mark(26, ben, :excused)
  expect day.send(26) == [:all_clear(ben)]
  expect day.send(60) == []
}

test "a follow-up that's settling doesn't hold up a correction" {
  var day = Day.new()
  day.mark(0, ana, :absent)
  expect day.send(10) == [:notice([ana])]
  day.mark(15, ben, :absent)
  day.mark(16, ana, :present)
  expect day.send(16) == [:correction(ana)]
}

// Reads a saved day on which Ana and Ben have these statuses.
fn read_day(ana_has: Str, ben_has: Str, sent: Str) -> Day {
  since = `"since":"2027-01-06T08:19:09.810535Z"`
  saved = `{"children":[[ANA,{"name":"Ana","statuses":[`
    + ana_has
    + `],`
    + since
    + `}],`
    + `[BEN,{"name":"Ben","statuses":[`
    + ben_has
    + `],`
    + since
    + `}]],"sent":[`
    + sent
    + `]}`
  json.decode_saved<Day>(
    saved
      .replace("ANA", `{"school":"north","student":"1"}`)
      .replace("BEN", `{"school":"south","student":"1"}`)
  )
}

test "a day is read as the first version saved it" {
  sent = `{"notice":[ANA]},{"follow_up":BEN},{"correction":ANA},{"all_clear":BEN}`
  day = read_day(`"absent","late"`, `"absent","excused"`, sent)
  expect day.sent == [:notice([ana]), :follow_up(ben), :correction(ana), :all_clear(ben)]
  expect day.drafts().is_empty()
}

// Days that can't have happened, where Ana was absent and then late.
table Groundless | ben_has: Str      | sent: Str {
  empty_notice   | `"absent"`        | `{"notice":[]}`
  never_absent   | `"present"`       | `{"notice":[ANA,BEN]}`
  not_announced  | `"absent","late"` | `{"notice":[ANA]},{"correction":BEN}`
  still_missing  | `"absent"`        | `{"notice":[ANA,BEN]},{"correction":BEN}`
  reported_twice | `"absent"`        | `{"notice":[ANA,BEN]},{"follow_up":BEN}`
  no_follow_up   | `"absent","late"` | `{"notice":[ANA]},{"all_clear":BEN}`
}

test "a saved day is refused if one of its letters has no grounds" {
  bad = each(Groundless.all)
  expect read_day(`"absent","late"`, bad.ben_has, `{"notice":[ANA]}`) succeeds
  expect read_day(`"absent","late"`, bad.ben_has, bad.sent) fails _
}

test "the time to settle is until the next period ends" {
  var day = Day.new()
  expect day.time_to_settle(at(0), 10m) is none
  day.mark(4, ana, :absent)
  day.mark(0, ben, :absent)
  expect day.time_to_settle(at(-1), 10m) == 11m
  expect day.time_to_settle(at(5), 10m) == 5m
  expect day.time_to_settle(at(10), 10m) == 4m
  expect day.time_to_settle(at(14), 10m) is none
  expect day.time_to_settle(at(4), 0s) is none
}

// Records marks that are written as `show` prints them.
fn Day.mark_all(edit self, minute: Int, pupil: Pupil, written: Str) {
  for text in written.split_text(", ") {
    stamp = Stamp.read(text) else panic("it's a stamp")
    _ = @record(Mark { pupil, name: "A child", stamp }, at(minute))
  }
}

table Timeline      | marks: Str                                   | since: Str {
  left              | "present 08:30, absent 14:00, absent 13:00"  | "13:00"
  left_twice        | "present 08:30, absent 10:00, late 11:00, absent 13:00" | "13:00"
  left_after_excuse | "excused 08:30, late 10:00, absent 13:00"    | "13:00"
  left_at_midnight  | "present 00:00, absent 23:59, absent"        | "23:59"
  came_back         | "present 08:30, absent 13:00, late 13:01"    | ""
  tied_with_absence | "present 09:00, absent 09:00, absent"        | ""
  excused_before    | "present 08:30, excused 12:30, absent 13:00" | ""
  tied_with_excuse  | "excused 12:30, late 12:30, present 12:30, absent 13:00" | ""
  late_all_day      | "late, present 10:00, absent 23:59"          | ""
  excused_all_day   | "excused, present 10:00, absent 13:00"       | ""
  never_seen        | "absent 08:30, absent 13:00"                 | ""
}

test "a child is away by the times on their marks, and not by their order" {
  timeline = each(Timeline.all)
  texts = timeline.marks.split_text(", ")
  var day = Day.new()
  day.mark_all(0, ana, each(texts, texts.reversed()).join(", "))
  expect day.children[ana].away_since() == Time.read(timeline.since)
}
