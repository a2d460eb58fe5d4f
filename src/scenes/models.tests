// Drawn days, compared with simple models. These share no code with the program's rules.
import server/scenarios { read_file, start_command, wait }
import ../main { with_office }
import ../stamps { Status }
import ./helpers {
  add, collect, list_missing, listing, output, run_import, send_now, show_home, summary,
}
import ./samples { ana, ben }

pub type Sibling = ana | ben

// The siblings have one number at two schools, and each home spells their names its own way.
pub fn Sibling.school(self) -> Str {
  if self is :ana { "north" } else { "south" }
}

fn Sibling.first_name(self) -> Str {
  if self is :ana { "Ana" } else { "Ben" }
}

fn Sibling.name_in(self, home: Household) -> Text { "{@first_name()} {home.name}" }

pub type Household = rivera | stone | lee

pub data Reported { home: Household, child: Sibling, status: Status }

pub fn Reported.text(self) -> Text {
  "{@home.name},{@child.school()},1,{@child.name_in(@home)},{@status.name}"
}

// Works out a child's marks in one home, given all the rows so far. An absence counts only in its
// row's home, and any other mark in every home that the child's rows name.
pub fn marks_in(home: Household, child: Sibling, rows: [Reported]) -> List<Status> {
  theirs = rows.filter(row => row.child == child)
  if not theirs.any(row => row.home == home) { return [] }
  counted = theirs.filter(row => row.home == home or row.status != :absent)
  Set.of(counted.map(row => row.status)).keys()
}

type Step = report(Sibling, Status) | pass_six_minutes | send | send_to_closed_pipe

// Works out the letters from the spec's words and NOTES.md, with a list for each fact.
type Model {
  home: Household = :rivera,
  minute: Int = 0,
  absent_since: Map<Sibling, Int> = Map(),
  turned_up: Set<Sibling> = Set(),
  announced: List<Sibling> = [],
  sent: Set<Text> = Set(),
}

fn Model.mark(edit self, child: Sibling, status: Status) {
  if status is :absent {
    _ = @absent_since.get_or_insert(child, @minute)
  } else {
    @turned_up.add(child)
  }
}

fn Model.send(edit self) -> List<Text> {
  missing = Sibling.all.filter(child => @absent_since.has(child) and not @turned_up.has(child))
  settled = missing.filter(child => @minute - @absent_since[child] >= 10)
  if @announced.is_empty() {
    if missing.is_empty() or settled != missing { return [] }
    @announced = missing
    names = missing.map(child => child.first_name()).join(" and ")
    return [listing("outbox/2027-01-06.{@home.name}.notice.txt", names)]
  }

  var letters = List<Text>()
  for child in Sibling.all {
    about = "officer/2027-01-06.{@home.name}.{child.school()}.1"
    follow_up = "{about}.follow-up.txt"
    if @announced.has(child) and @turned_up.has(child) { letters.push("{about}.correction.txt") }
    if settled.has(child) and not @announced.has(child) { letters.push(follow_up) }
    if @sent.has(follow_up) and @turned_up.has(child) { letters.push("{about}.all-clear.txt") }
  }

  letters.retain(letter => not @sent.has(letter))
  @sent.extend(letters)
  letters
}

test "any morning's letters match a simple model" (steps: List<Step>) with scenarios {
  with_office(() => {
    var model = Model {}
    settle_and_send: List<Step> = [:pass_six_minutes, :pass_six_minutes, :send]
    both_absent: List<Step> = [:report(:ana, :absent), :report(:ben, :absent)]

    // Few drawn mornings get as far as a notice, so some begin with one.
    opening = each(List<Step>(), both_absent[..1] + settle_and_send, both_absent + settle_and_send)
    for step in opening + steps + settle_and_send {
      match step {
        :report(child, status) => {
          add([if child is :ana { ana(status.name) } else { ben(status.name) }])
          model.mark(child, status)
        }
        :pass_six_minutes => {
          wait(6m)
          model.minute += 6
        }
        :send => {
          _ = output("send office")
          expect collect() == model.send()
        }
        :send_to_closed_pipe => {
          sender = start_command("send office")
          sender.close_output()
          due = model.send()
          expect sender.wait_for_exit(5s) == if due.is_empty() { 0 } else { 1 }
          expect collect() == due
        }
      }
    }
  })
}

type Reports = List<List<Reported>> where it.size <= 6

fn Reported.is_new(self, earlier: [Reported]) -> Bool {
  not earlier.any(row => {
    row.child == @child and row.status == @status and (row.home == @home or @status != :absent)
  })
}

// Expects `show` to list a home's children in the order of its own rows, and to name no other home.
fn check_shown(home: Household, rows: [Reported]) {
  children = Set.of(rows.filter(row => row.home == home).map(row => row.child)).keys()
  expected = children.map(child => {
    statuses = marks_in(home, child, rows).map(status => status.name).join(", ")
    "{child.name_in(home)} ({child.school()}, student 1): {statuses}"
  })

  shown = show_home(home.name)
  expect shown.lines().filter(line => line.contains("student")).map(line => copy line) == expected
  expect Household.all.all(other => other == home or not shown.contains(other.name))
}

test "whichever homes the rows name, marks and letters match a simple model" (reports: Reports)
    with scenarios {
  with_office(() => {
    var rows = List<Reported>(), models = Household.all.map(home => Model { home })

    // Few drawn mornings get as far as a notice, so some begin with one for two of the homes.
    told = Household.all[..2].map(home => Reported { home, child: :ana, status: :absent })
    for report in each(List<List<Reported>>(), [told]) + reports {
      var new = 0
      for row in report {
        if row.is_new(rows) { new += 1 }
        rows.push(row)
      }

      expect run_import(report.map(row => row.text()))
        == summary("{report.size.with_noun("mark", "marks")}, {new} new")
      _ = output(send_now)
      for home in Household.all {
        check_shown(home, rows)
        edit model = models[Int(home)]
        for child in Sibling.all {
          for status in marks_in(home, child, rows) { model.mark(child, status) }
        }

        model.minute += 10
        expect collect(home.name) == model.send()
      }
    }
  })
}

// Hour 0 stands for a mark without a time.
type Hour = Int where 0 <= it <= 9

type Lesson { row: Reported, hour: Hour }
type Event = report(Lesson) | pass_six_minutes | send

// Works out alerts from README.md's rule for when a child is away, and from NOTES.md. `rows`
// has the minute that each was imported.
type AlertModel {
  minute: Int = 0,
  rows: List<(Lesson, Int)> = [],
  alerts: Map<(Household, Sibling), Int> = Map(),
  open: Set<(Household, Sibling)> = Set(),
}

// Returns the hour of each absence that makes a child away, and the minute that it was imported.
fn AlertModel.absences(self, home: Household, child: Sibling) -> List<(Int, Int)> {
  theirs = @rows.filter(((lesson, _)) => lesson.row.child == child)
  seen = theirs.map(((lesson, _)) => lesson).filter(lesson => lesson.row.status != :absent)
  latest = seen.map(lesson => lesson.hour).max() else return []
  if seen.any(lesson => lesson.hour == 0) { return [] }
  if seen.any(lesson => lesson.hour == latest and lesson.row.status == :excused) { return [] }
  later = theirs.filter(((lesson, _)) => lesson.row.home == home and lesson.hour > latest)
  later.map(((lesson, minute)) => (Int(lesson.hour), minute))
}

fn AlertModel.away(self, home: Household, child: Sibling) -> Text? {
  (hour, _) = try @absences(home, child).min()
  "away since 0{hour}:00"
}

// Returns a home's alerts and stand-downs that are due, in order.
fn AlertModel.send(edit self, home: Household) -> List<Text> {
  var due = List<Text>()
  own = @rows.map(((lesson, _)) => lesson.row).filter(row => row.home == home)
  for child in Set.of(own.map(row => row.child)) {
    key = (home, child)
    absences = @absences(home, child)
    place = "officer/2027-01-06.{home.name}.{child.school()}.1"
    if @open.has(key) and absences.is_empty() {
      _ = @open.swap_remove(key)
      due.push("{place}.stand-down-{@alerts[key]}.txt")
    } else if not @open.has(key) and absences.any(((_, came)) => @minute - came >= 10) {
      @open.add(key)
      @alerts.increment(key)
      due.push("{place}.alert-{@alerts[key]}.txt")
    }
  }

  due
}

fn AlertModel.missing(self) -> Text {
  var lines = ""
  for child in Sibling.all {
    for home in Household.all.sorted_by(home => home.name) {
      is_absent = marks_in(home, child, @rows.map(((lesson, _)) => lesson.row)) == [:absent]
      status = if is_absent { "absent" } else { @away(home, child) else continue }
      lines.add(
        "{child.name_in(home)} ({child.school()}, student 1), household {home.name}: {status}\n"
      )
    }
  }

  if lines.is_empty() { "nobody is missing\n" } else { lines }
}

fn is_alert_or_stand_down(place: Str) -> Bool {
  place.contains(".alert-") or place.contains(".stand-down-")
}

// Expects just these of a home's letters to say that a child is away, and since when.
fn AlertModel.check_text(self, home: Household, place: Str) {
  child = Sibling.all.first_where(sibling => place.contains(sibling.school()))
  text = read_file("office/{place}") else panic("it was posted")
  if child is some(about) and @away(home, about) is some(away) {
    expect text.contains("has been {away}.\n")
  } else {
    expect not text.contains("away")
  }
}

test "whatever the marks' times, letters and the missing list match a simple model" (
  events: List<Event>,
) with scenarios {
  with_office(() => {
    var model = AlertModel {}, untimed = Household.all.map(home => Model { home })
    settle_and_send: List<Event> = [:pass_six_minutes, :pass_six_minutes, :send]

    // Few drawn days get as far as an alert, so some begin with one for each child.
    both_leave = Sibling.all.flat_map(child => {
      seen = Lesson { row: Reported { home: :stone, child, status: :present }, hour: 1 }
      gone = Lesson { row: Reported { home: :rivera, child, status: :absent }, hour: 4 }
      [Event.report(gone)] + settle_and_send + [Event.report(seen)]
    })

    for event in each(List<Event>(), both_leave + settle_and_send) + events + settle_and_send {
      match event {
        :report(lesson) => {
          made = if lesson.hour == 0 { "" } else { "0{lesson.hour}:00" }
          add(["{lesson.row.text()},{made}"])
          model.rows.push((lesson, model.minute))
          rows = model.rows.map(((earlier, _)) => earlier.row)
          for home in Household.all {
            for status in marks_in(home, lesson.row.child, rows) {
              untimed[Int(home)].mark(lesson.row.child, status)
            }
          }

          expect output(list_missing) == model.missing()
        }
        :pass_six_minutes => {
          wait(6m)
          model.minute += 6
          for edit other in untimed { other.minute += 6 }
        }
        :send => {
          printed = output("send office")
          for home in Household.all {
            places = printed.lines().filter(place => place.contains(home.name))
            for place in places { model.check_text(home, place) }
            first = collect(home.name).filter(place => not is_alert_or_stand_down(place))
            expect first == untimed[Int(home)].send()
            expect places[first.size..].map(place => copy place) == model.send(home)
          }
        }
      }
    }
  })
}
