// These tests run the real main on a simulated machine.
import io
import sim
import tasks
import ./register
import ./stamps { Status }
import server/scenarios {
  CommandResult, HostProcess, check_all_or_nothing, check_concurrent, read_file, read_file_bytes,
  run_command, start_command, wait, write_file, power_loss, remove_file, main_host, move_clock,
}

const header = "date,household,school,student,name,mark\n"
const timed_header = "date,household,school,student,name,mark,time\n"
const show = "show office rivera 2027-01-06"
const send_now = "send office --settle 0s"
const notice = "outbox/2027-01-06.rivera.notice.txt"
const ana_correction = "officer/2027-01-06.rivera.north.1.correction.txt"
const ben_correction = "officer/2027-01-06.rivera.south.1.correction.txt"
const ana_follow_up = "officer/2027-01-06.rivera.north.1.follow-up.txt"
const ana_all_clear = "officer/2027-01-06.rivera.north.1.all-clear.txt"
const ben_follow_up = "officer/2027-01-06.rivera.south.1.follow-up.txt"
const ben_all_clear = "officer/2027-01-06.rivera.south.1.all-clear.txt"

// Runs a scene with an empty folder for the office, and reports about Ana and Ben Rivera such as
// ana-absent.csv.
fn with_office(scene: fn()) {
  scenarios.run(main, autostart: false, files: [("office/.keep", "")], () => {
    for status in ["absent", "present", "late", "excused"] {
      write_report("ana-{status}.csv", [ana(status)])
      write_report("ben-{status}.csv", [ben(status)])
    }

    scene()
  })
}

// Makes just enough of an office to be opened, and leaves its other folders to the commands.
fn begin_office() {
  for folder in ["households", "waiting"] { write_file("office/{folder}/.keep", "") }
}

// Runs a command that has to succeed, and returns what it printed.
fn output(arguments: Str) -> Text {
  outcome = run_command(arguments)
  expect outcome.stderr == "" and outcome.exit_code == 0
  outcome.stdout
}

// The siblings have one number at two schools.
fn ana(status: Str) -> Text { "rivera,north,1,Ana,{status}" }
fn ben(status: Str) -> Text { "rivera,south,1,Ben,{status}" }

// Makes a report of rows such as Ana's. A row is for 2027-01-06 unless it begins with a date, and
// the report has a time column if its rows have a cell for one.
fn report_of(rows: [Text]) -> Text {
  lines = rows.map(row => {
    if time.Date.read(row.cut(',').0) is none { "2027-01-06,{row}\n" } else { "{row}\n" }
  })

  has_times = lines.any(line => line.count(",") == timed_header.count(","))
  "{if has_times { timed_header } else { header }}{lines.join("")}"
}

fn write_report(file: Str, rows: [Text]) { write_file(file, report_of(rows)) }

// It leaves no report on the disk to name the children, which the tests of purges rely on.
fn run_import(rows: [Text]) -> CommandResult {
  run_command("import office -", input: report_of(rows))
}

// Imports rows that have to be accepted.
fn add(rows: [Text]) {
  outcome = run_import(rows)
  expect outcome.stderr == "" and outcome.exit_code == 0
}

// What an import gives when all is well.
fn summary(line: Str) -> CommandResult { CommandResult { stdout: "{line}\n" } }

test "marks from several schools gather in one household, once each" with scenarios {
  with_office(() => {
    begin_office()
    expect output(show) == "no marks\n"
    expect output("import office ana-absent.csv") == "1 mark, 1 new\n"
    expect output("import office ana-absent.csv") == "1 mark, 0 new\n"
    add([ben("absent")])
    add([ben("late")])
    expect output(show)
      == "Ana (north, student 1): absent\nBen (south, student 1): absent, late\ndraft: notice about Ana\n"
    expect output("show office rivera 2027-01-07") == "no marks\n"
  })
}

test "a report that has grown since its last import adds its new marks" with scenarios {
  with_office(() => {
    add([ana("absent")])
    expect run_import([ana("absent"), ana("late")]) == summary("2 marks, 1 new")
    expect output(show) == "Ana (north, student 1): absent, late\n"
    expect send_and_collect() == []
  })
}

test "a report with a bad row adds nothing" with scenarios {
  with_office(() => {
    outcome = run_import([ana("absent"), ana("here")])
    problem = "mark: must be one of the allowed values (absent, present, late, excused), on line 3"
    expect outcome == CommandResult { exit_code: 2, stderr: "absence: -: {problem}\n" }
    expect output(show) == "no marks\n"
  })
}

test "a report that isn't UTF-8 adds nothing" with scenarios {
  with_office(() => {
    write_file("latin.csv", concat([
      "{header}2027-01-06,rivera,north,1,Jos",
      [u8(0xe9)],
      ",absent\n",
    ]))
    expect run_command("import office latin.csv")
      == CommandResult { exit_code: 2, stderr: "absence: latin.csv isn't UTF-8\n" }
    expect output(show) == "no marks\n"
  })
}

test "a negative settling period is refused" with scenarios {
  with_office(() => {
    add([ana("absent")])
    problem = "--settle has to be a length of time, such as 250ms, 30s or 1h30m (see --help)"
    expect run_command("send office --settle=-10m")
      == CommandResult { exit_code: 2, stderr: "absence: {problem}\n" }
    expect collect() == []
  })
}

test "a mistyped folder isn't created" with scenarios {
  with_office(() => {
    expect run_command("import ofice ana-absent.csv")
      == CommandResult { exit_code: 1, stderr: "absence: \"ofice\": no such file or folder\n" }
  })
}

test "a damaged day is left alone, and other households still get their marks" with scenarios {
  with_office(() => {
    add([ana("absent")])
    write_file("office/households/rivera/2027-01-06.json", "oops")
    outcome = run_import([ana("late"), "chen,north,2,Li,late"])
    expect outcome.exit_code == 1 and outcome.stderr.contains("is damaged")
    expect read_file("office/households/rivera/2027-01-06.json") == "oops"
    expect output("show office chen 2027-01-06") == "Li (north, student 2): late\n"
  })
}

test "two schools can import at once" with scenarios {
  with_office(() => {
    check_concurrent("import office ana-absent.csv", "import office ben-absent.csv", reads: [show])
  })
}

test "whatever fails, a household's marks are saved whole or not at all" with scenarios {
  with_office(() => {
    begin_office()
    write_report("both.csv", [ana("absent"), ana("late")])
    check_all_or_nothing("import office both.csv", reads: [show])
  })
}

test "siblings get one notice after ten minutes, and a late arrival one correction" with scenarios {
  with_office(() => {
    add([ana("absent")])
    add([ben("absent")])
    wait(9m)
    expect output("send office") == ""
    wait(1m)
    expect output("send office") == "{notice}\n"
    expect read_file("office/{notice}") == """
      Attendance notice
      Household: rivera
      Date: 2027-01-06

      Marked absent from school, with no excuse on record:
      - Ana (north, student 1)
      - Ben (south, student 1)

      Please contact the attendance office.

      """

    add([ana("late")])
    expect output("send office") == "{ana_correction}\n"
    expect read_file("office/{ana_correction}") == """
      Attendance correction
      Household: rivera
      Date: 2027-01-06

      Ana (north, student 1) is now marked late.
      The notice listed this child as absent. Please tell the household.

      """

    for row in [ana("absent"), ben("absent"), ana("late"), ana("present")] { add([row]) }
    expect output(send_now) == ""
    expect read_file("office/waiting/2027-01-06.rivera") is none
  })
}

test "the officer hears of an absence that missed the notice, and of its end" with scenarios {
  with_office(() => {
    add([ana("absent")])
    expect output(send_now) == "{notice}\n"
    add([ben("absent")])
    expect output(send_now) == "{ben_follow_up}\n"
    expect read_file("office/{ben_follow_up}") == """
      Attendance follow-up
      Household: rivera
      Date: 2027-01-06

      Ben (south, student 1) is marked absent.
      The notice had already gone without this child. Please tell the household.

      """

    add([ben("excused")])
    expect output("send office") == "{ben_all_clear}\n"
    expect read_file("office/{ben_all_clear}")?.contains("is now marked excused.") == true
    expect output(show)
      .ends_with("sent: notice about Ana\nsent: follow-up about Ben\nsent: all-clear about Ben\n")
  })
}

test "the officer is given the first mark that accounted for a child" with scenarios {
  with_office(() => {
    add([ana("absent")])
    expect output(send_now) == "{notice}\n"
    add([ben("absent")])
    expect output(send_now) == "{ben_follow_up}\n"
    statuses = each(
      ["present", "late", "excused"],
      ["late", "excused", "present"],
      ["excused", "present", "late"],
    )
    for status in statuses {
      add([ana(status)])
      add([ben(status)])
    }

    expect output("send office") == "{ana_correction}\n{ben_all_clear}\n"
    expect read_file("office/{ana_correction}")
        ?.contains("\nAna (north, student 1) is now marked {statuses[0]}.\n")
      == true
    expect read_file("office/{ben_all_clear}") == """
      Attendance all-clear
      Household: rivera
      Date: 2027-01-06

      Ben (south, student 1) is now marked {statuses[0]}.
      The follow-up about this child no longer stands.

      """
  })
}

test "a child keeps the day's first spelling of their name" with scenarios {
  with_office(() => {
    add([ana("absent")])
    expect run_import(["rivera,north,1,Anna,absent", ben("present")]) == summary("2 marks, 1 new")
    expect send_and_collect() == [listing(notice, "Ana")]
    add(["rivera,north,1,Annie,late"])
    expect output(send_now) == "{ana_correction}\n"
    expect read_file("office/{ana_correction}")?.contains("\nAna (north, student 1)") == true
  })
}

test "siblings at one school each get their own correction" with scenarios {
  with_office(() => {
    for status in ["absent", "late"] {
      add([ana(status)])
      add(["rivera,north,2,Eva,{status}"])
      _ = output(send_now)
    }

    expect read_file("office/{ana_correction}")?.contains("\nAna (north, student 1)") == true
    eva_correction = read_file("office/officer/2027-01-06.rivera.north.2.correction.txt")
    expect eva_correction?.contains("\nEva (north, student 2)") == true
  })
}

// Takes the letters away, as a mailer would, so that one that's posted again is seen again. Returns
// their places in order of name, outbox first, and a notice's as `listing` does. Given a household,
// it leaves the others' letters.
fn collect(household: Str? = none) -> List<Text> {
  var taken = List<Text>()
  for tray in ["outbox", "officer"] {
    for name in names_below("office/{tray}").sorted() {
      [date, home, ..] = name.split('.').list() else continue
      if name.starts_with(".") or home != (household else home) { continue }
      place = "{tray}/{name}"
      text = read_file("office/{place}") else panic("it was listed")
      expect text.contains("Household: {home}\nDate: {date}\n")
      remove_file("office/{place}")
      listed = text.lines().filter_map(line => line.strip_prefix("- ")?.cut(' ').0)
      taken.push(
        if tray == "outbox" { listing(place, listed.sorted().join(" and ")) } else { place }
      )
    }
  }

  taken
}

// A notice's place, and the first names of the children in it, such as "Ana and Ben".
fn listing(place: Str, names: Str) -> Text { "{place} for {names}" }

fn send_and_collect() -> List<Text> {
  _ = output(send_now)
  collect()
}

// A simulation can pause the other commands for so long that this one says that it's waiting.
fn racing_output(arguments: Str) -> Text {
  began = Clock.monotonic()
  outcome = run_command(arguments)
  waiting = "absence: waiting for rivera, which another process has claimed\n"
  expect outcome.stderr == "" or (outcome.stderr == waiting and Clock.monotonic() - began >= 10s)
  expect outcome.exit_code == 0
  outcome.stdout
}

test "a late arrival that races a sender changes the draft or is corrected" with scenarios {
  with_office(() => {
    add([ana("absent")])
    add([ben("absent")])
    commands = [send_now, "import office ana-late.csv", send_now, "import office ana-excused.csv"]
    printed = simulate(only: [], () => tasks.map(commands, command => racing_output(command)))
    expect printed.count(text => text.contains(notice)) == 1
    letters = collect() + send_and_collect()
    expect letters == [listing(notice, "Ben")]
      or letters == [listing(notice, "Ana and Ben"), ana_correction]
  })
}

test "an import and a sender act as if one ran after the other" with scenarios {
  with_office(() => {
    add([ana("absent")])
    add([ben("absent")])
    late = "import office ana-late.csv"
    (first, second) = each((late, send_now), (send_now, send_now))
    check_concurrent(first, second, reads: [show])
  })
}

test "whatever stops a sender, the household gets one notice" with scenarios {
  with_office(() => {
    add([ana("absent")])
    _ = simulate(() => run_command(send_now))
    var letters = collect() + send_and_collect()
    power_loss()
    add([ana("absent")])
    expect letters + send_and_collect() == [listing(notice, "Ana")]
  })
}

test "a notice that has been posted outlasts a power cut" with scenarios {
  with_office(() => {
    add([ana("absent")])
    _ = simulate(() => run_command(send_now))
    _ = output(send_now)
    power_loss()
    expect collect() == [listing(notice, "Ana")]
  })
}

test "whatever stops a sender, a child who then turns up is left out or corrected" with scenarios {
  with_office(() => {
    add([ana("absent")])
    add([ben("absent")])
    _ = simulate(() => run_command(send_now))
    early = collect()
    add([ana("late")])
    if early.is_empty() {
      expect send_and_collect() == [listing(notice, "Ben")]
    } else {
      expect early == [listing(notice, "Ana and Ben")] and send_and_collect() == [ana_correction]
    }
  })
}

test "whatever stops an import or a sender, a reversal gets one correction" with scenarios {
  with_office(() => {
    add([ana("absent")])
    expect send_and_collect() == [listing(notice, "Ana")]
    _ = simulate(() => {
      _ = run_command("import office ana-late.csv")
      run_command(send_now)
    })

    // If the mark was saved, it's acted on without being imported again.
    was_saved = output(show).contains("late")
    letters = collect() + send_and_collect()
    expect letters.size == if was_saved { 1 } else { 0 }
    add([ana("late")])
    expect letters + send_and_collect() == [ana_correction]
  })
}

test "a power cut while a notice is being sealed can't send it twice" with scenarios {
  with_office(() => {
    add([ana("absent")])
    _ = simulate(only: [:crash, :power_loss, :torn_power_loss], () => run_command(send_now))
    power_loss()
    letters = collect()
    expect letters + send_and_collect() == [listing(notice, "Ana")]
  })
}

// Does what README.md asks of a mailer, and returns how many letters it took.
fn mail_outbox() -> Int {
  names = io.list_names("office/outbox").filter(name => not name.starts_with("."))

  io.sync("office/outbox")  // The sender may have been stopped between its rename and its sync.
  for name in names { io.remove("office/outbox/{name}", durable: false) }
  names.size
}

test "a notice that a mailer has taken isn't posted again after a power cut" with scenarios {
  with_office(() => {
    add([ana("absent")])
    _ = simulate(only: [:crash, :error], () => run_command(send_now))
    mailed = main_host().run_function(() => mail_outbox() catch _ { panic("the disk works") })
    power_loss()
    expect mailed + output(send_now).count(notice) == 1
  })
}

test "a mark that has been shown outlasts a power cut" with scenarios {
  with_office(() => {
    begin_office()
    _ = simulate(only: [:crash, :error], () => run_command("import office ana-absent.csv"))
    shown = output(show)
    power_loss()
    expect output(show) == shown
    expect send_and_collect().size == if shown.contains("absent") { 1 } else { 0 }
  })
}

test "whatever stops a sender, a notice is shown as sent only if it went" with scenarios {
  with_office(() => {
    add([ana("absent")])
    _ = simulate(() => run_command(send_now))
    stage = if collect().is_empty() { "draft" } else { "sent" }
    expect output(show) == "Ana (north, student 1): absent\n{stage}: notice about Ana\n"
  })
}

test "a notice that has been shown as sent outlasts a power cut" with scenarios {
  with_office(() => {
    add([ana("absent")])
    _ = simulate(only: [:crash, :error], () => run_command(send_now))
    shown = output(show)
    power_loss()
    expect output(show) == shown
  })
}

test "an absence is reported if a power cut takes back the mark that canceled it" with scenarios {
  with_office(() => {
    add([ana("absent")])
    _ = simulate(only: [:crash], () => run_command("import office ana-present.csv"))
    letters = send_and_collect()
    add(["chen,north,1,Ana,absent"])  // This syncs waiting/, with the Riveras' flag gone.
    power_loss()
    owed = if output(show).contains("present") { 0 } else { 1 }
    _ = output(send_now)
    expect (letters + collect("rivera")).size == owed
  })
}

fn ana_in(case: (Text, Text), status: Str) -> Text { "{case.0},{case.1},north,1,Ana,{status}" }

fn notice_in(case: (Text, Text)) -> Text { listing("outbox/{case.0}.{case.1}.notice.txt", "Ana") }

// Stops a sender that owes these letters, one for each case, and expects each to go exactly once.
fn check_cases_stay_apart(cases: [(Text, Text)], status: Str, letters: [Text]) {
  for case in cases { add([ana_in(case, status)]) }
  _ = simulate(only: [:crash, :power_loss], () => run_command(send_now))
  early = collect()

  // An import tidies up its own case, and mustn't touch the other's draft.
  add([ana_in(cases[each(0, 1)], status)])
  expect (early + send_and_collect()).sorted() == letters
}

const two_days: List<(Text, Text)> = [("2027-01-06", "rivera"), ("2027-01-07", "rivera")]
const two_homes: List<(Text, Text)> = [("2027-01-06", "chen"), ("2027-01-06", "rivera")]

test "after a crash, no notice passes for another day's or another home's" with scenarios {
  with_office(() => {
    cases = each(two_days, two_homes)
    check_cases_stay_apart(cases, "absent", cases.map(case => notice_in(case)))
  })
}

test "after a crash, no correction passes for another day's" with scenarios {
  with_office(() => {
    for case in two_days { add([ana_in(case, "absent")]) }
    expect send_and_collect() == two_days.map(case => notice_in(case))
    corrections = two_days.map(((date, _)) => "officer/{date}.rivera.north.1.correction.txt")
    check_cases_stay_apart(two_days, "late", corrections)
  })
}

// Claims a household's or a section's folder, as a process that's stuck would, until the result is
// dropped.
fn hold(folder: Path) -> io.Lock {
  main_host().run_function(() => io.lock("{folder}/") catch _ { panic("it's there, and free") })
}

fn home_folder(household: Str) -> Path { "office/households/{household}" }
fn section_folder(section: Int) -> Path { "office/register/{section}" }

fn page_in(section: Int, date: Str = "2027-01-06") -> Text {
  "office/register/{section}/{date}.csv"
}

fn section_of(school: Id, student: Id) -> Int {
  register.section_of(marks.Pupil { school, student })
}

// Writes backlog.csv, with more of the Chens' days than a process works on at once, and then two of
// the Riveras'.
fn write_backlog() {
  chens = List.filled_by(office.cases_at_once + 1, at => "{1900 + at}-01-06,chen,north,2,Li,absent")
  write_report("backlog.csv", chens + two_days.map(case => ana_in(case, "absent")))
}

test "a stuck household doesn't hold up the import of another's second day" with scenarios {
  with_office(() => {
    write_backlog()
    add(["chen,north,2,Li,present"])
    stuck = hold(home_folder("chen"))
    importing = start_command("import office backlog.csv")
    wait(5s)
    for (date, _) in two_days {
      expect output("show office rivera {date}").contains(": absent")
    }

    expect importing.exit_code() is none
    _ = take stuck
    expect importing.wait_for_exit(5s) == 0
    marks_added = office.cases_at_once + 3
    expect importing.stdout() == "{marks_added} marks, {marks_added} new\n"
  })
}

test "a stuck household doesn't hold up the notice for another's second day" with scenarios {
  with_office(() => {
    write_backlog()
    _ = output("import office backlog.csv")
    stuck = hold(home_folder("chen"))
    sending = start_command(send_now)
    wait(5s)
    expect collect() == two_days.map(case => notice_in(case))
    expect sending.exit_code() is none and not sending.stdout().contains("chen")
    _ = take stuck
    expect sending.wait_for_exit(5s) == 0
    expect sending.stdout().count("chen") == office.cases_at_once + 1
  })
}

// Writes district.csv, with a mark for Ana in each of that many households, and returns their ids.
fn write_district(households: Int, status: Str) -> List<Text> {
  ids = List.filled_by(households, number => "h{number.zero_pad(3)}")
  write_report("district.csv", ids.map(id => "{id},north,1,Ana,{status}"))
  ids
}

test "a stuck process doesn't keep a mark from a household that was only busy" with scenarios {
  with_office(() => {
    _ = write_district(office.cases_at_once + 1, "absent")
    _ = output("import office district.csv")
    ids = write_district(office.cases_at_once + 1, "present")
    var held = ids.map(id => hold(home_folder(id)))
    _ = start_command("import office district.csv")
    wait(1s)
    _ = held.pop()
    wait(5s)
    expect output("show office {ids[office.cases_at_once]} 2027-01-06")
      == "Ana (north, student 1): absent, present\n"
  })
}

test "each household is served once it's let go, however many others are held" with scenarios {
  with_office(() => {
    ids = write_district(office.cases_at_once + 3, "absent")
    _ = output("import office district.csv")
    _ = write_district(ids.size, "late")
    (arguments, served) = each(
      ("import office district.csv", "absent, late"),
      (send_now, "sent: notice"),
      ("send office --settle 0s --watch", "sent: notice"),
    )

    order = each(ids, ids.reversed())
    var held = order.map(id => hold(home_folder(id)))
    _ = start_command(arguments)
    wait(each(1s, 15s))
    for id in reverse order {
      _ = held.pop()
      wait(500ms)
      expect output("show office {id} 2027-01-06").contains(served)
    }
  })
}

test "a command that's kept waiting says for whom, once" with scenarios {
  with_office(() => {
    for case in two_days { add([ana_in(case, "absent")]) }
    stuck = hold(home_folder("rivera"))
    command = start_command(each("import office ana-late.csv", send_now))
    expect command.wait_for_exit(9s) is none and command.stderr() == ""
    expect command.wait_for_exit(30s) is none
    _ = take stuck
    expect command.wait_for_exit(1s) == 0
    expect command.stderr() == "absence: waiting for rivera, which another process has claimed\n"
  })
}

test "a command fails if a household that it had to wait for does" with scenarios {
  with_office(() => {
    add([ana("absent")])
    write_file("office/households/rivera/2027-01-06.json", "oops")
    stuck = hold(home_folder("rivera"))
    command = start_command(each("import office ana-late.csv", send_now))
    expect command.wait_for_exit(5s) is none
    _ = take stuck
    expect command.wait_for_exit(5s) == 1
    expect command.stdout() == "" and command.stderr().contains("is damaged")
  })
}

test "a sender whose output is lost still posts every correction, and says so" with scenarios {
  with_office(() => {
    for row in [ana("absent"), ben("absent")] { add([row]) }
    expect send_and_collect() == [listing(notice, "Ana and Ben")]
    for row in [ana("late"), ben("late")] { add([row]) }
    is_watching = each(false, true)
    sender = start_command(if is_watching { "send office --watch" } else { "send office" })
    sender.close_output()
    expect sender.wait_for_exit(2s) == if is_watching { none } else { 1 }
    expect collect() == [ana_correction, ben_correction]
    expect sender.stderr().contains(ana_correction) and sender.stderr().contains(ben_correction)
  })
}

test "a watching sender catches up within a minute when the clock is set" with scenarios {
  with_office(() => {
    add([ana("absent")])
    _ = start_command("send office --watch")
    wait(10s)
    expect collect() == []
    move_clock(each(1h, -1h))
    wait(1m)
    expect collect() == [listing(notice, "Ana")]
  })
}

test "watching senders post a notice when it settles, and a correction at once" with scenarios {
  with_office(() => {
    add([ana("absent")])
    senders = [start_command("send office --watch"), start_command("send office --watch")]
    wait(90s)
    add([ben("absent")])
    wait(598s)
    expect collect() == []
    wait(4s)
    expect collect() == [listing(notice, "Ana and Ben")]
    add([ana("late")])
    wait(2s)
    expect collect() == [ana_correction]
    wait(20m)
    expect collect() == []
    expect senders.flat_map(sender => sender.stdout().lines().map(line => copy line)).sorted()
      == [ana_correction, notice]
    expect senders.all(sender => sender.exit_code() is none and sender.stderr() == "")
  })
}

test "a watching sender reports a damaged day, and sends it once it's mended" with scenarios {
  with_office(() => {
    add([ana("absent")])
    file = "office/households/rivera/2027-01-06.json"
    saved = read_file(file) else panic("the import saved it")
    write_file(file, "oops")
    expect run_command(send_now).exit_code == 1
    sender = start_command("{send_now} --watch")
    wait(10s)
    expect sender.stderr().contains("is damaged") and collect() == []
    write_file(file, saved)
    wait(1m)
    expect collect() == [listing(notice, "Ana")]
  })
}

fn show_home(household: Str) -> Text { output("show office {household} 2027-01-06") }

// Posts what's due, and returns the letters' places in order of name.
fn send_sorted() -> List<Text> { output(send_now).lines().map(line => copy line).sorted() }

const ana_absent_twice: List<Text> = [
  "rivera,north,1,Ana Rivera,absent",
  "stone,north,1,Ana Stone,absent",
]

const ana_late = "rivera,north,1,Ana Rivera,late"
const stone_notice = "outbox/2027-01-06.stone.notice.txt"
const stone_correction = "officer/2027-01-06.stone.north.1.correction.txt"

test "a child who turns up under one home isn't announced to the other" with scenarios {
  with_office(() => {
    expect run_import(ana_absent_twice + [ana_late]) == summary("3 marks, 3 new")
    expect output(send_now) == ""
    expect show_home("stone") == "Ana Stone (north, student 1): absent, late\n"
  })
}

test "each home that was told gets its own correction" with scenarios {
  with_office(() => {
    add(ana_absent_twice)
    expect send_sorted() == [notice, stone_notice]
    expect run_import([ana_late]) == summary("1 mark, 1 new")
    expect send_sorted() == [ana_correction, stone_correction]
    expect read_file("office/{stone_correction}") == """
      Attendance correction
      Household: stone
      Date: 2027-01-06

      Ana Stone (north, student 1) is now marked late.
      The notice listed this child as absent. Please tell the household.

      """
  })
}

test "a mark reaches a child's homes for that school and day, and no others" with scenarios {
  with_office(() => {
    morning: List<Text> = [
      "rivera,north,1001,Ana Rivera,absent",
      "stone,north,1001,Ana Stone,absent",
      "stone,south,1001,Ben Stone,absent",
      "rivera,north,1001,Ana Rivera,late",
      "okafor,north,1002,Chi Okafor,excused",
    ]

    expect run_import(morning) == summary("5 marks, 5 new")
    expect run_import([
      "lee,north,1002,Chi Okafor,absent",
      "2027-01-05,rivera,south,1001,Ben Stone,present",
    ]) == summary("2 marks, 2 new")
    expect output(send_now) == "{stone_notice}\n"
    expect run_import(["rivera,south,1001,Ben Stone,present"]) == summary("1 mark, 1 new")
    expect output(send_now) == "officer/2027-01-06.stone.south.1001.correction.txt\n"
    expect show_home("stone") == """
      Ana Stone (north, student 1001): absent, late
      Ben Stone (south, student 1001): absent, present
      sent: notice about Ben Stone
      sent: correction about Ben Stone

      """

    expect run_import(morning + ["stone,south,1001,Ben Stone,present"]) == summary("6 marks, 0 new")
    expect output(send_now) == ""
  })
}

test "each home that had a follow-up gets its own all-clear" with scenarios {
  with_office(() => {
    add(["rivera,south,1,Ben,absent", "stone,south,1,Ben,absent"])
    _ = output(send_now)
    add(ana_absent_twice)
    _ = output(send_now)
    add([ana("late")])
    expect send_sorted() == [ana_all_clear, ana_all_clear.replace("rivera", "stone")]
  })
}

test "an absence settles in each home from when that home was named" with scenarios {
  with_office(() => {
    add(ana_absent_twice[..1])
    wait(6m)
    add(ana_absent_twice[1..])
    wait(6m)
    expect output("send office") == "{notice}\n"
    wait(6m)
    expect output("send office") == "{stone_notice}\n"
  })
}

test "imports about one child's two homes act as if one ran after the other" with scenarios {
  with_office(() => {
    if each(true, false) { add([ana("absent")]) }
    status = each("absent", "late", "excused")
    write_report("stone.csv", [ana_absent_twice[1], "stone,north,1,Ana Stone,{status}"])
    (rivera, stone) = ("import office ana-late.csv", "import office stone.csv")
    (first, second) = each((rivera, stone), (stone, rivera), (stone, stone))
    check_concurrent(first, second, reads: [show, "show office stone 2027-01-06"])
  })
}

test "an import that exits with 0 has reached a home that another was naming" with scenarios {
  with_office(() => {
    write_report("stone.csv", ana_absent_twice[1..])
    commands = ["import office stone.csv", "import office ana-late.csv"]
    outcomes = simulate(() => tasks.map(commands, command => run_command(command)))
    power_loss()
    if outcomes[1].exit_code == 0 {
      expect show_home("stone") == "no marks\n" or show_home("stone").contains("late")
      expect output(send_now) == ""
    }

    for command in commands { _ = output(command) }
    expect ["absent", "late"].all(status => show_home("stone").contains(status))
  })
}

test "whatever stops an import, running it again brings each home one correction" with scenarios {
  with_office(() => {
    add(ana_absent_twice)
    expect send_sorted() == [notice, stone_notice]
    outcome = simulate(() => run_command("import office ana-late.csv"))
    early = send_sorted()
    if outcome.exit_code != 0 { add([ana("late")]) }
    power_loss()
    expect (early + send_sorted()).sorted() == [ana_correction, stone_correction]
  })
}

test "whatever stops an import, running it again leaves the marks in order" with scenarios {
  with_office(() => {
    write_report("all.csv", [ana_absent_twice[0], ana_late, ana_absent_twice[1]])
    _ = simulate(() => run_command("import office all.csv"))
    _ = output("import office all.csv")
    power_loss()
    expect run_import(["lee,north,1,Ana Lee,absent"]) == summary("1 mark, 1 new")
    expect show_home("rivera") == "Ana Rivera (north, student 1): absent, late\n"
    expect show_home("stone") == "Ana Stone (north, student 1): late, absent\n"
    expect show_home("lee") == "Ana Lee (north, student 1): late, absent\n"
  })
}

test "a stuck home doesn't hold up the child's other one, but the import waits" with scenarios {
  with_office(() => {
    add(ana_absent_twice)
    _ = output(send_now)
    stuck = hold(home_folder("stone"))
    importing = start_command("import office ana-late.csv")
    expect importing.wait_for_exit(5s) is none
    expect output(send_now) == "{ana_correction}\n"
    expect run_import(["lee,north,1,Ana Lee,absent"]) == summary("1 mark, 1 new")
    _ = take stuck
    expect importing.wait_for_exit(1s) == 0
    expect output(send_now) == "{stone_correction}\n"
  })
}

const ana_section = section_of("north", "1")
const ben_2002_section = section_of("south", "2002")

const ana_ben_and_li: List<Text> = [ana_late, "rivera,south,1,Ben,absent", "chen,north,2,Li,late"]

test "a stuck section of the register holds up only its children's households" with scenarios {
  with_office(() => {
    add([ana("absent")])
    shown = output(show)
    stuck = hold(section_folder(ana_section))
    write_report("all.csv", ana_ben_and_li)
    importing = start_command("import office all.csv")
    expect importing.wait_for_exit(5s) is none
    expect show_home("chen") == "Li (north, student 2): late\n" and output(show) == shown
    _ = take stuck
    expect importing.wait_for_exit(1s) == 0 and importing.stdout() == "3 marks, 3 new\n"
    expect send_and_collect() == [listing(notice, "Ben")]
  })
}

test "a damaged page is left alone, and fails only its children's households" with scenarios {
  with_office(() => {
    add([ana("absent")])
    shown = output(show)
    write_file(ana_page, "oops")
    write_report("all.csv", ana_ben_and_li)
    outcome = run_command("import office all.csv")
    expect outcome.exit_code == 1 and outcome.stderr.contains("\"{ana_page}\" is damaged")
    expect read_file(ana_page) == "oops"
    expect show_home("chen") == "Li (north, student 2): late\n" and output(show) == shown
  })
}

const ana_page = page_in(ana_section)

// Cuts a page short by that many bytes, and returns what's left.
fn cut_page(page: Str, lost: Int) -> List<u8> {
  saved = read_file_bytes(page) else panic("an import saved it")
  left = copy saved[..saved.size - lost]
  write_file(page, left)
  left
}

test "an import leaves a page alone that has lost its last line end" with scenarios {
  with_office(() => {
    page = page_in(ben_2002_section, "2024-03-04")
    saved = "{register.blank_page}south,2002,absent,rivera,Ben Rivera"
    write_file(page, saved)
    outcome = run_import(["2024-03-04,stone,south,2002,Ben Stone,absent"])
    expect outcome.exit_code == 1 and outcome.stdout == ""
    expect outcome.stderr.contains("\"{page}\" is damaged") and read_file(page) == saved
  })
}

test "no notice is sealed from a page that's cut inside the child's late row" with scenarios {
  with_office(() => {
    add([ana("absent")])
    strand(["stone,north,1,Ana,late,"])
    left = cut_page(ana_page, "te,stone,Ana\n".size)
    outcome = run_command(send_now)
    expect outcome.exit_code == 1 and outcome.stdout == "" and collect() == []
    expect outcome.stderr.contains("\"{ana_page}\" is damaged")
    expect read_file_bytes(ana_page) == left

    // README.md says how to recover.
    remove_file(ana_page)
    for row in [ana("absent"), "stone,north,1,Ana,late,"] { add([row]) }
    expect output(send_now) == ""
  })
}

// Expects an import and a sender to report Ana's page, and neither to change it or post anything.
fn check_page_refused() {
  damaged = read_file_bytes(ana_page)
  for command in ["import office ana-late.csv", send_now] {
    outcome = run_command(command)
    expect outcome.exit_code == 1 and outcome.stdout == ""
    expect outcome.stderr.contains("\"{ana_page}\" is damaged")
    expect read_file_bytes(ana_page) == damaged
  }
}

test "wherever a page is cut within a line, no absence is reported until it's whole"
    with scenarios {
  with_office(() => {
    letter = each(notice, ana_follow_up, ana_alert)
    if letter == ana_follow_up {
      add([ben("absent")])
      _ = output(send_now)
    }

    if letter == ana_alert { add(ana_leaves[..1]) }
    add([ana_leaves[1], "stone,north,1,Aña,absent,08:00"])
    remove_file("office/waiting/2027-01-06.stone")  // So that only the Riveras' letter is due.
    whole = read_file_bytes(ana_page) else panic("the import saved it")
    for size in 0..whole.size {
      if whole[..size].ends_with("\n") { continue }
      write_file(ana_page, whole[..size])
      check_page_refused()
    }

    write_file(ana_page, whole)
    expect output(send_now) == "{letter}\n"
  })
}

test "no notice is sealed from a child's row that can't be read, though it has a line end"
    with scenarios {
  with_office(() => {
    add([ana("absent")])
    row = each("north,1,la", "north,1,absent,rivera,Ananorth,1,late,stone,Ana")
    write_file(ana_page, "{register.blank_page}{row}\n")
    check_page_refused()
  })
}

// Writes a day as it was saved before there was a register, with Ana in a notice that has gone.
fn write_old_day(household: Str, statuses: Str) {
  pupil = `{"school":"north","student":"1"}`
  child = `{"name":"Ana Old","statuses":[` + statuses + `],"since":"2027-01-06T08:19:09.810535Z"}`
  sent = `{"notice":[ANA]}` + if statuses.contains("late") { `,{"correction":ANA}` } else { "" }
  saved = `{"children":[[ANA,` + child + `]],"sent":[` + sent + `]}`
  write_file("office/households/{household}/2027-01-06.json", saved.replace("ANA", pupil))
}

test "an old folder's rows aren't new, and importing them brings a missed correction"
    with scenarios {
  with_office(() => {
    write_old_day("rivera", `"absent","late"`)
    write_old_day("stone", `"absent"`)
    expect output(send_now) == ""
    rows = ana_absent_twice + [each(ana_late, "stone,north,1,Ana Stone,late")]
    if each(true, false) {
      expect run_import(each(rows, rows.reversed())) == summary("3 marks, 0 new")
    } else {
      for row in rows { expect run_import([row]) == summary("1 mark, 0 new") }
    }

    expect output(send_now) == "{stone_correction}\n"
    expect show_home("stone").starts_with("Ana Old (north, student 1): absent, late\n")
    expect run_import(["stone,north,1,Ana Stone,present"]) == summary("1 mark, 1 new")
    expect output(show).starts_with("Ana Old (north, student 1): absent, late, present\n")
    expect output(send_now) == ""
  })
}

test "a page that's removed is made again by importing the day's reports" with scenarios {
  with_office(() => {
    add(ana_absent_twice)
    expect send_sorted() == [notice, stone_notice]
    remove_file(ana_page)
    expect run_import(ana_absent_twice) == summary("2 marks, 0 new")
    add([ana("late")])
    expect send_sorted() == [ana_correction, stone_correction]
  })
}

test "a damaged home doesn't keep its row's mark from the child's other one" with scenarios {
  with_office(() => {
    add(ana_absent_twice)
    write_file("office/households/rivera/2027-01-06.json", "oops")
    outcome = run_command("import office ana-late.csv")
    expect outcome.exit_code == 1 and outcome.stderr.count("is damaged") == 1
    expect show_home("stone") == "Ana Stone (north, student 1): absent, late\n"
  })
}

test "whatever stops an import, a mark that one home has is in no other's notice" with scenarios {
  with_office(() => {
    add(ana_absent_twice + ["stone,south,1,Ben,absent"])
    _ = simulate(() => run_command("import office ana-late.csv"))
    was_marked = output(show).contains("late")
    if each(true, false) { power_loss() }
    _ = output(send_now)
    letters = collect("stone")
    expect letters == [listing(stone_notice, "Ben")] or not was_marked

    add([ana("late")])
    _ = output(send_now)
    letters_in_all = letters + collect("stone")
    expect letters_in_all == [listing(stone_notice, "Ben")]
      or letters_in_all == [listing(stone_notice, "Ana and Ben"), stone_correction]
  })
}

test "a sender leaves out a child whose mark is still on its way to that home" with scenarios {
  with_office(() => {
    add(["stone,south,1,Ben,absent"])
    is_follow_up = each(false, true)
    if is_follow_up { _ = output(send_now) }
    add(ana_absent_twice)
    stuck = hold(home_folder("stone"))
    write_report("found.csv", ["rivera,north,1,Ana Rivera,excused", ana_late])
    importing = start_command("import office found.csv")
    wait(1s)
    importing.signal(each(:stop, :kill))
    _ = take stuck
    expect output(send_now) == if is_follow_up { "" } else { "{stone_notice}\n" }
    expect show_home("stone") == """
      Ben (south, student 1): absent
      Ana Stone (north, student 1): absent, excused, late
      sent: notice about Ben

      """
  })
}

test "a mark that one home's sender has acted on outlasts a power cut in the other" with scenarios {
  with_office(() => {
    add(ana_absent_twice)
    _ = simulate(only: [:crash], () => run_command("import office ana-late.csv"))
    stuck = hold(home_folder("stone"))
    _ = start_command(send_now)
    wait(1s)
    was_marked = output(show).contains("late")
    power_loss()
    _ = take stuck
    expect output(send_now) == if was_marked { "" } else { "{stone_notice}\n" }
  })
}

test "a sender waits for a section that's claimed, and serves other households" with scenarios {
  with_office(() => {
    add([ana_absent_twice[0], "chen,north,2,Li,absent"])
    stuck = hold(section_folder(ana_section))
    sending = start_command(send_now)
    expect sending.wait_for_exit(5s) is none
    expect sending.stdout() == "outbox/2027-01-06.chen.notice.txt\n"
    _ = take stuck
    expect sending.wait_for_exit(1s) == 0
    expect collect("rivera") == [listing(notice, "Ana")]
  })
}

// Says whether the Riveras' day has Ana's late mark while the Stones' notice has yet to be sealed.
fn is_marked_before_seal() -> Bool {
  read_file("office/households/rivera/2027-01-06.json")?.contains("late") == true
    and read_file("office/{stone_notice}") is none
}

test "a notice is never sealed after a racing import has marked the other home" with scenarios {
  with_office(() => {
    add(ana_absent_twice[1..])
    commands = [send_now, "import office ana-late.csv"]
    was_marked = simulate(only: [], () => {
      sim.set_max_delay(4s)
      running = commands.map(command => start_command(command))
      var seen = false
      while running.any(process => process.exit_code() is none) {
        if is_marked_before_seal() { seen = true }
        wait(100ms, jumps: 1)
      }

      seen
    })

    _ = output(send_now)
    letters = collect("stone")
    expect letters == []
      or (letters == [listing(stone_notice, "Ana"), stone_correction] and not was_marked)
  })
}

test "no mark is saved for a child once a sender has looked for them, until it seals"
    with scenarios {
  with_office(() => {
    add([ana_absent_twice[1], "stone,south,1,Ben,absent"])
    ben_section = section_of("south", "1")
    expect main_host().edit_disk(disk => disk.stall("office/register/{ben_section}"))
    sending = start_command(send_now)
    wait(1s)
    importing = start_command("import office ana-late.csv")
    wait(1s)
    expect collect("stone") == [] and output(show) == "no marks\n"
    _ = main_host().edit_disk(disk => disk.stall(none))
    expect sending.wait_for_exit(1s) == 0 and importing.wait_for_exit(1s) == 0
    _ = output(send_now)
    expect collect("stone") == [listing(stone_notice, "Ana and Ben"), stone_correction]
  })
}

type Sibling = ana | ben
type Step = report(Sibling, Status) | pass_six_minutes | send | send_to_closed_pipe

// Works out the letters from the spec's words and NOTES.md, with a list for each fact.
type Model {
  home: Household = :rivera,
  minute: Int = 0,
  absent_since: Map<Sibling, Int> = Map(),
  turned_up: Set<Sibling> = Set(),
  announced: List<Sibling> = [],
  sent: Set<Text> = Set(),
}

fn Model.mark(edit self, child: Sibling, status: Status) {
  if status is :absent {
    _ = @absent_since.get_or_insert(child, @minute)
  } else {
    @turned_up.add(child)
  }
}

fn Model.send(edit self) -> List<Text> {
  missing = Sibling.all.filter(child => @absent_since.has(child) and not @turned_up.has(child))
  settled = missing.filter(child => @minute - @absent_since[child] >= 10)
  if @announced.is_empty() {
    if missing.is_empty() or settled != missing { return [] }
    @announced = missing
    names = missing.map(child => child.first_name()).join(" and ")
    return [listing("outbox/2027-01-06.{@home.name}.notice.txt", names)]
  }

  var letters = List<Text>()
  for child in Sibling.all {
    about = "officer/2027-01-06.{@home.name}.{child.school()}.1"
    follow_up = "{about}.follow-up.txt"
    if @announced.has(child) and @turned_up.has(child) { letters.push("{about}.correction.txt") }
    if settled.has(child) and not @announced.has(child) { letters.push(follow_up) }
    if @sent.has(follow_up) and @turned_up.has(child) { letters.push("{about}.all-clear.txt") }
  }

  letters.retain(letter => not @sent.has(letter))
  @sent.extend(letters)
  letters
}

test "any morning's letters match a simple model" (steps: List<Step>) with scenarios {
  with_office(() => {
    var model = Model {}
    settle_and_send: List<Step> = [:pass_six_minutes, :pass_six_minutes, :send]
    both_absent: List<Step> = [:report(:ana, :absent), :report(:ben, :absent)]

    // Few drawn mornings get as far as a notice, so some begin with one.
    opening = each(List<Step>(), both_absent[..1] + settle_and_send, both_absent + settle_and_send)
    for step in opening + steps + settle_and_send {
      match step {
        :report(child, status) => {
          add([if child is :ana { ana(status.name) } else { ben(status.name) }])
          model.mark(child, status)
        }
        :pass_six_minutes => {
          wait(6m)
          model.minute += 6
        }
        :send => {
          _ = output("send office")
          expect collect() == model.send()
        }
        :send_to_closed_pipe => {
          sender = start_command("send office")
          sender.close_output()
          due = model.send()
          expect sender.wait_for_exit(5s) == if due.is_empty() { 0 } else { 1 }
          expect collect() == due
        }
      }
    }
  })
}

type Household = rivera | stone | lee
type Reported { home: Household, child: Sibling, status: Status }
type Reports = List<List<Reported>> where it.size <= 6

// Works out a child's marks in one home, given all the rows so far. An absence counts only in its
// row's home, and any other mark in every home that the child's rows name.
fn marks_in(home: Household, child: Sibling, rows: [Reported]) -> List<Status> {
  theirs = rows.filter(row => row.child == child)
  if not theirs.any(row => row.home == home) { return [] }
  counted = theirs.filter(row => row.home == home or row.status != :absent)
  Set.of(counted.map(row => row.status)).keys()
}

fn Reported.is_new(self, earlier: [Reported]) -> Bool {
  not earlier.any(row => {
    row.child == @child and row.status == @status and (row.home == @home or @status != :absent)
  })
}

// The siblings have one number at two schools, and each home spells their names its own way.
fn Sibling.school(self) -> Str {
  if self is :ana { "north" } else { "south" }
}

fn Sibling.first_name(self) -> Str {
  if self is :ana { "Ana" } else { "Ben" }
}

fn Sibling.name_in(self, home: Household) -> Text { "{@first_name()} {home.name}" }

fn Reported.text(self) -> Text {
  "{@home.name},{@child.school()},1,{@child.name_in(@home)},{@status.name}"
}

// Expects `show` to list a home's children in the order of its own rows, and to name no other home.
fn check_shown(home: Household, rows: [Reported]) {
  children = Set.of(rows.filter(row => row.home == home).map(row => row.child)).keys()
  expected = children.map(child => {
    statuses = marks_in(home, child, rows).map(status => status.name).join(", ")
    "{child.name_in(home)} ({child.school()}, student 1): {statuses}"
  })

  shown = show_home(home.name)
  expect shown.lines().filter(line => line.contains("student")).map(line => copy line) == expected
  expect Household.all.all(other => other == home or not shown.contains(other.name))
}

test "whichever homes the rows name, marks and letters match a simple model" (reports: Reports)
    with scenarios {
  with_office(() => {
    var rows = List<Reported>(), models = Household.all.map(home => Model { home })

    // Few drawn mornings get as far as a notice, so some begin with one for two of the homes.
    told = Household.all[..2].map(home => Reported { home, child: :ana, status: :absent })
    for report in each(List<List<Reported>>(), [told]) + reports {
      var new = 0
      for row in report {
        if row.is_new(rows) { new += 1 }
        rows.push(row)
      }

      expect run_import(report.map(row => row.text()))
        == summary("{report.size.with_noun("mark", "marks")}, {new} new")
      _ = output(send_now)
      for home in Household.all {
        check_shown(home, rows)
        edit model = models[Int(home)]
        for child in Sibling.all {
          for status in marks_in(home, child, rows) { model.mark(child, status) }
        }

        model.minute += 10
        expect collect(home.name) == model.send()
      }
    }
  })
}

test "marks reach a child's homes with their times, in the order they came" with scenarios {
  with_office(() => {
    rows: List<Text> = [
      "rivera,north,1,Ana,late,",
      "rivera,north,1,Ana,absent,13:00",
      "stone,north,1,Ana,present,08:30",
      "rivera,north,1,Ana,present,08:30",
      "rivera,north,1,Ana,absent,11:00",
    ]

    expect run_import(rows) == summary("5 marks, 4 new")
    expect run_import(rows) == summary("5 marks, 0 new")
    expect output("import office ana-late.csv") == "1 mark, 0 new\n"
    expect output(show)
      == "Ana (north, student 1): late, absent 13:00, present 08:30, absent 11:00\n"
    expect show_home("stone") == "Ana (north, student 1): late, present 08:30\n"
  })
}

test "a day from before there were times takes a mark that has one" with scenarios {
  with_office(() => {
    write_old_day("rivera", `"absent"`)
    rows: List<Text> = ["rivera,north,1,Ana,absent,", "rivera,north,1,Ana,late,09:15"]
    expect run_import(rows) == summary("2 marks, 1 new")
    expect output(send_now) == "{ana_correction}\n"
    expect output(show).starts_with("Ana Old (north, student 1): absent, late 09:15\n")
  })
}

const list_missing = "missing office 2027-01-06"

const ana_leaves: List<Text> = [
  "rivera,north,1,Ana,present,08:30", "rivera,north,1,Ana,absent,13:00",
]

const ana_is_away = "Ana (north, student 1), household rivera: away since 13:00\n"

test "missing lists each home where a child is away or absent, in ASCII order" with scenarios {
  with_office(() => {
    add(
      ana_leaves + [
        "a,north-2,1,Flo,absent,",
        "a,north,9,Eve,absent,08:30",
        "b,north,10,Dan,absent,",
        "Stone,north,1,Ana Stone,absent,14:00",
        "lee,north,1,Ana Lee,absent,08:00",
        "z,West,1,Chi,absent,",
        "z,West,2,Gus,absent,",
        "z,West,2,Gus,late,09:00",
      ]
    )

    if each(false, true) { _ = output(send_now) }
    expect output(list_missing) == """
      Chi (West, student 1), household z: absent
      Ana Stone (north, student 1), household Stone: away since 14:00
      Ana (north, student 1), household rivera: away since 13:00
      Dan (north, student 10), household b: absent
      Eve (north, student 9), household a: absent
      Flo (north-2, student 1), household a: absent

      """

    expect output("missing office 2027-01-07") == "nobody is missing\n"
  })
}

test "a report whose times are headed Time is refused, and can be mended" with scenarios {
  with_office(() => {
    rows = """
      2024-03-04,rivera,north,1001,Ana Rivera,present,08:30
      2024-03-04,rivera,north,1001,Ana Rivera,absent,13:00

      """
    report = timed_header.replace("time", "Time") + rows
    problem = "time: the heading has to be in lower case, on line 1"
    expect run_command("import office -", input: report)
      == CommandResult { exit_code: 2, stderr: "absence: -: {problem}\n" }
    expect office_files() == [(".keep", "")]

    mended = """
      date,household,school,student,name,mark,TIME,time
      2024-03-04,rivera,north,1001,Ana Rivera,present,first lesson,08:30
      2024-03-04,rivera,north,1001,Ana Rivera,absent,fifth lesson,13:00

      """
    expect run_command("import office -", input: mended)
      == CommandResult { stdout: "2 marks, 2 new\n" }
    expect output("missing office 2024-03-04")
      == "Ana Rivera (north, student 1001), household rivera: away since 13:00\n"
  })
}

test "nobody is missing in a new office, but a mistyped one is an error" with scenarios {
  with_office(() => {
    begin_office()
    expect output(list_missing) == "nobody is missing\n"
    expect run_command("missing ofice 2027-01-06")
      == CommandResult { exit_code: 1, stderr: "absence: \"ofice\": no such file or folder\n" }
  })
}

fn not_an_office(folder: Str) -> CommandResult {
  problem = "is not an office, since no import or sender has been run in it"
  CommandResult { exit_code: 1, stderr: "absence: \"{folder}\" {problem}\n" }
}

test "the wrong folder doesn't pass for an office with nobody missing" with scenarios {
  with_office(() => {
    write_file("canteen/menu.txt", "Soup\n")
    for command in [
      "purge canteen 2024-03-06",
      "missing canteen 2024-03-04",
      "show canteen rivera 2024-03-04",
    ] {
      expect run_command(command) == not_an_office("canteen")
    }

    expect run_command("purge canteen 9999-12-31").exit_code == 2
    expect run_command("missing canteen yesterday").exit_code == 2
  })
}

// Returns the names of all that's in a folder, and below it.
fn names_below(folder: Path) -> List<Text> {
  entries = main_host().run_function(() => {
    io.walk(folder, _ => true) catch _ { panic("the disk works") }
  })

  entries.map(entry => "{entry.name}")
}

// What another folder may happen to have.
table Clutter    | place: Str {
  menu           | "menu.txt"
  mail           | "outbox/letter.txt"
  staff          | "officer/rota.txt"
  class_register | "register/7/2027-01-06.csv"
  holidays       | "closed/2026-12-25"
  real_office    | "office/households/rivera/2027-01-06.json"
}

test "a folder is an office only once an import or a sender has been run in it" (
  clutter: Set<Clutter>,
) with scenarios {
  with_office(() => {
    write_file("other/.keep", "")
    remove_file("other/.keep")
    for item in clutter { write_file("other/{item.place}", "") }

    // With folders of both these names, it couldn't be told from an office that has had no marks.
    lookalikes: List<Str> = each(
      [],
      ["households", "waiting/2027-01-06.rivera"],
      ["households/list.csv", "households/notes", "households/rivera/address.txt", "waiting"],
    )

    for place in lookalikes { write_file("other/{place}", "") }
    names = names_below("other")
    answers = [
      ("missing other 2027-01-05", "nobody is missing\n"),
      ("show other rivera 2027-01-05", "no marks\n"),
      ("purge other 2026-01-01", "0 records removed\n"),
    ]

    for (command, _) in answers {
      expect run_command(command) == not_an_office("other") and names_below("other") == names
    }

    for place in lookalikes { remove_file("other/{place}") }
    expect run_command(each("import other -", "send other"), input: header).exit_code == 0
    for (command, answer) in answers { expect output(command) == answer }
  })
}

test "missing logs a damaged household, and prints just the rest" with scenarios {
  with_office(() => {
    has_others = each(false, true)
    if has_others { add(ana_leaves) }
    write_file("office/households/chen/2027-01-06.json", "oops")
    outcome = run_command(list_missing)
    expect outcome.exit_code == 1 and outcome.stdout == if has_others { ana_is_away } else { "" }
    expect outcome.stderr.starts_with("absence: chen on 2027-01-06: ")
  })
}

test "whatever fails, missing doesn't overlook a child and call that success" with scenarios {
  with_office(() => {
    add(ana_leaves)
    outcome = simulate(() => run_command(list_missing))
    expect outcome.stdout == ana_is_away or (outcome.stdout == "" and outcome.exit_code != 0)
  })
}

test "missing doesn't wait for a stuck household" with scenarios {
  with_office(() => {
    add(ana_leaves)
    _stuck = hold(home_folder("rivera"))
    expect output(list_missing) == ana_is_away
  })
}

const ana_alert = "officer/2027-01-06.rivera.north.1.alert-1.txt"
const ana_stand_down = "officer/2027-01-06.rivera.north.1.stand-down-1.txt"

test "the officer is told when a child goes missing, and when they're back" with scenarios {
  with_office(() => {
    add(["rivera,north,1,Ana,late,10:05", "rivera,north,1,Ana,absent,14:00"] + ana_leaves)
    expect output(send_now) == "{ana_alert}\n"
    expect read_file("office/{ana_alert}") == """
      Attendance alert 1
      Household: rivera
      Date: 2027-01-06

      Ana (north, student 1) has been away since 13:00.
      Before that, this child was last marked late 10:05.

      """

    (rows, accounted) = each(
      (["present,14:20", "late,14:10"], "present 14:20"),
      (["late,14:20", "present,14:20"], "late 14:20"),
      (["excused,10:05", "present,10:05"], "excused 10:05"),
      (["present,", "late,14:20"], "present"),
    )

    for row in rows { add(["stone,north,1,Ana Stone,{row}"]) }
    expect output("send office") == "{ana_stand_down}\n"
    expect read_file("office/{ana_stand_down}") == """
      Attendance stand-down 1
      Household: rivera
      Date: 2027-01-06

      Ana (north, student 1) is now marked {accounted}.
      Alert 1 about this child no longer stands.

      """
  })
}

test "a watching sender posts an alert when it settles, and a stand-down at once" with scenarios {
  with_office(() => {
    add(ana_leaves[..1])
    sender = start_command("send office --watch")
    wait(1h + 30s)
    add(ana_leaves)
    wait(598s)
    expect sender.stdout() == ""
    wait(4s)
    expect sender.stdout() == "{ana_alert}\n"
    add([ana("late")])
    wait(2s)
    expect sender.stdout() == "{ana_alert}\n{ana_stand_down}\n" and sender.stderr() == ""
  })
}

test "a day's notice, corrections, alerts and stand-downs go in order" with scenarios {
  with_office(() => {
    morning: List<Text> = [
      "rivera,north,1001,Ana Rivera,absent,14:00",
      "stone,north,1001,Ana Stone,present,08:30",
      "rivera,north,1001,Ana Rivera,absent,13:00",
      "rivera,north,1001,Ana Rivera,present,08:30",
      "rivera,south,2002,Ben Rivera,absent,08:30",
      "okafor,north,1002,Chi Okafor,excused,12:30",
      "okafor,north,1002,Chi Okafor,present,12:30",
      "okafor,north,1002,Chi Okafor,absent,13:00",
      "lee,north,1003,Dan Lee,late,",
      "lee,north,1003,Dan Lee,present,10:00",
      "lee,north,1003,Dan Lee,absent,13:00",
      "lee,north,1004,Eve Lee,present,09:00",
      "lee,north,1004,Eve Lee,absent,09:00",
      "lee,north,1004,Eve Lee,absent,",
    ]

    expect run_import(morning) == summary("14 marks, 13 new")
    expect output(list_missing) == """
      Ana Rivera (north, student 1001), household rivera: away since 13:00
      Ben Rivera (south, student 2002), household rivera: absent

      """

    expect output(send_now) == "{notice}\nofficer/2027-01-06.rivera.north.1001.alert-1.txt\n"
    afternoon: List<Text> = [
      "stone,north,1001,Ana Stone,late,14:20",
      "rivera,north,1001,Ana Rivera,absent,13:00",
      "rivera,south,2002,Ben Rivera,late,09:15",
      "rivera,south,2002,Ben Rivera,absent,11:00",
    ]

    expect run_import(afternoon) == summary("4 marks, 3 new")
    expect output("send office --settle 1h") == """
      officer/2027-01-06.rivera.south.2002.correction.txt
      officer/2027-01-06.rivera.north.1001.stand-down-1.txt

      """

    expect run_import(["rivera,north,1001,Ana Rivera,absent,15:00"]) == summary("1 mark, 1 new")
    shown = """
      Ana Rivera (north, student 1001): absent 14:00, present 08:30, absent 13:00, late 14:20, absent 15:00
      Ben Rivera (south, student 2002): absent 08:30, late 09:15, absent 11:00
      sent: notice about Ben Rivera
      sent: alert 1 about Ana Rivera
      sent: correction about Ben Rivera
      sent: stand-down 1 about Ana Rivera
      draft: alert 2 about Ana Rivera
      draft: alert 1 about Ben Rivera

      """

    expect output(show) == shown
    write_report("bad.csv", [
      "rivera,north,1001,Ana Rivera,present,23:59",
      "rivera,south,2002,Ben Rivera,present,24:00",
    ])
    problem = "time: must be HH:MM, from 00:00 to 23:59, on line 3"
    expect run_command("import office bad.csv")
      == CommandResult { exit_code: 2, stderr: "absence: bad.csv: {problem}\n" }
    expect output(show) == shown
  })
}

test "a correction or an all-clear says if the child is away when it's sealed" with scenarios {
  with_office(() => {
    (rows, letter, last_line): (List<Text>, Str, Str) = each(
      (
        [ana("absent")],
        ana_correction,
        "The notice listed this child as absent. Please tell the household.",
      ),
      (
        [ben("absent"), ana("absent")],
        ana_all_clear,
        "The follow-up about this child no longer stands.",
      ),
    )

    for row in rows {
      add([row])
      _ = output(send_now)
    }

    add(ana_leaves)
    is_back = each(false, true)
    if is_back { add(["rivera,north,1,Ana,late,14:00"]) }
    expect output("send office") == "{letter}\n"
    away = if is_back { "" } else { "But this child has been away since 13:00.\n" }
    expect read_file("office/{letter}")?.ends_with(" is now marked present.\n{last_line}\n{away}")
      == true
  })
}

// Gets rows as far as the register and the Stones, and kills the import before the Riveras get
// them.
fn strand(rows: [Text]) {
  _stuck = hold(home_folder("rivera"))
  write_report("stranded.csv", rows)
  importing = start_command("import office stranded.csv")
  wait(1s)
  importing.signal(:kill)
}

test "a correction counts a mark that's still on its way to that home" with scenarios {
  with_office(() => {
    add([ana("absent")])
    _ = output(send_now)
    add(ana_leaves)
    strand(["stone,north,1,Ana,late,14:00"])
    _stuck = hold(section_folder(ana_section))  // It doesn't wait for that.
    expect output(send_now) == "{ana_correction}\n"
    expect read_file("office/{ana_correction}")?.contains("away") == false
  })
}

const ana_back = "stone,north,1,Ana,late,14:00"

test "a sender counts marks that are on their way before it seals an alert" with scenarios {
  with_office(() => {
    add(ana_leaves)
    strand(["stone,north,1,Ana,absent,14:30", "rivera,north,1,Ana,absent,11:00", ana_back])
    expect output(show).ends_with("absent 13:00\ndraft: alert 1 about Ana\n")
    expect output(send_now) == "{ana_alert.replace("rivera", "stone")}\n"
    expect output(show)
      == "Ana (north, student 1): present 08:30, absent 13:00, absent 11:00, late 14:00\n"
  })
}

test "an alert for a child who's still away gives the marks that were on their way" with scenarios {
  with_office(() => {
    add(ana_leaves)
    strand([ana_back, "rivera,north,1,Ana,absent,15:00"])
    expect output(send_now) == "{ana_alert}\n"
    text = read_file("office/{ana_alert}") else panic("it was posted")
    expect text.contains("away since 15:00") and text.contains("late 14:00")
  })
}

test "an alert waits for a section that's claimed, and a stand-down doesn't" with scenarios {
  with_office(() => {
    add(ana_leaves)
    stuck = hold(section_folder(ana_section))
    sending = start_command(send_now)
    expect sending.wait_for_exit(5s) is none and collect() == []
    _ = take stuck
    expect sending.wait_for_exit(1s) == 0 and collect() == [ana_alert]
    add([ana_back])
    _stuck_again = hold(section_folder(ana_section))
    expect send_and_collect() == [ana_stand_down]
  })
}

const ben_2002_page = page_in(ben_2002_section)
const ana_1001_stand_down = "officer/2027-01-06.rivera.north.1001.stand-down-1.txt"

// Leaves the Riveras owed a notice about Ben, and then a stand-down about Ana.
fn owe_notice_and_stand_down() {
  her = "rivera,north,1001,Ana Rivera"
  add(["{her},present,08:30", "{her},absent,10:00"])
  _ = output(send_now)
  add(["{her},late,11:00", "rivera,south,2002,Ben Rivera,absent,"])
}

test "a stand-down doesn't wait for the section that a brother's notice needs" with scenarios {
  with_office(() => {
    owe_notice_and_stand_down()
    stuck = hold(section_folder(ben_2002_section))
    sending = start_command(send_now)
    expect sending.wait_for_exit(5s) is none and sending.stdout() == "{ana_1001_stand_down}\n"
    _ = take stuck
    expect sending.wait_for_exit(1s) == 0 and sending.stderr() == ""
    expect sending.stdout() == "{ana_1001_stand_down}\n{notice}\n"
  })
}

test "a stand-down doesn't fail with the page that a brother's notice needs" with scenarios {
  with_office(() => {
    owe_notice_and_stand_down()
    write_file(
      ben_2002_page,
      "{register.blank_page}south,2002,absent,rivera,Ben Rivera\nsouth,2002,la",
    )
    problem = "\"{ben_2002_page}\" is damaged: it doesn't end with a line end"
    expect run_command(send_now) == CommandResult {
      exit_code: 1,
      stdout: "{ana_1001_stand_down}\n",
      stderr: "absence: rivera on 2027-01-06: {problem}\n",
    }
  })
}

// What a child's marks call for, once the first two rounds of them have had their letters.
table Story  | first: Str                   | second: Str | third: Str {
  absent     | ""                           | ""          | "absent,"
  corrected  | "absent,"                    | ""          | "late,09:00"
  cleared    | ""                           | "absent,"   | "late,09:00"
  leaves     | "present,08:30"              | ""          | "absent,10:00"
  comes_back | "present,08:30 absent,10:00" | ""          | "late,11:00"
}

// Returns the round that has the child's first mark, which decides their place in the household.
fn Story.began(self) -> Int {
  if @first != "" { 1 } else if @second != "" { 2 } else { 3 }
}

type Obstacle = clear | claimed | cut_short | not_utf8 | unreadable

// Imports one round of marks for the Riveras' children, who are numbered from 0.
fn import_round(marks: [Str]) {
  var rows = List<Text>()
  for student, theirs in marks {
    for mark in theirs.words() { rows.push("rivera,north,{student},Child,{mark}") }
  }

  add(rows)
}

// Returns the letters that a sender has printed, without their trays and days.
fn letters_in(printed: Str) -> List<Text> {
  printed.lines().map(line => copy line.split_text("rivera.")[1].trim_suffix(".txt"))
}

test "only a letter that needs a claimed or damaged section waits, and the rest keep their order" (
  children: [(Story, Obstacle); 4],
) with scenarios {
  with_office(() => {
    for round in [children.map(child => child.0.first), children.map(child => child.0.second)] {
      import_round(round)
      _ = output(send_now)
    }

    import_round(children.map(child => child.0.third))

    // Each letter that's owed, in order, with the obstacles to it.
    had_notice = children.any(child => child.0 is :corrected | :cleared)
    had_follow_ups = children.any(child => child.0 is :corrected)
    absent = children.filter(child => child.0 is :absent)
    var owed = List<(Text, List<Obstacle>)>(), about_away = List<(Text, List<Obstacle>)>()
    if not had_notice and not absent.is_empty() {
      owed.push(("notice", absent.map(child => child.1)))
    }

    students: List<Int> = [0, 1, 2, 3]
    for student in students.sorted_by(at => children[at].0.began()) {
      (story, obstacle) = children[student]
      about = "north.{student}"
      match story {
        :absent => if had_notice { owed.push(("{about}.follow-up", [obstacle])) }
        :cleared if had_follow_ups => owed.push(("{about}.all-clear", []))
        :corrected | :cleared => owed.push(("{about}.correction", []))
        :leaves => about_away.push(("{about}.alert-1", [obstacle]))
        :comes_back => about_away.push(("{about}.stand-down-1", []))
      }
    }

    owed += about_away
    var held = List<io.Lock>(), spoiled = List<(Text, Text)>()
    for student, (_, obstacle) in children {
      section = section_of("north", "{student}")
      page = page_in(section)
      saved = read_file(page) else panic("an import saved it")
      if obstacle is not :clear | :claimed { spoiled.push((page, saved)) }
      match obstacle {
        :clear => {}
        :claimed => held.push(hold(section_folder(section)))
        :cut_short => _ = cut_page(page, 1)
        :not_utf8 => write_file(page, concat([saved, [u8(0xc3)], "\n"]))
        :unreadable => {
          remove_file(page)
          write_file("{page}/x", "")
        }
      }
    }

    free = owed.filter(letter => letter.1.all(obstacle => obstacle is :clear))
    failing = owed.filter(letter => letter.1.any(obstacle => obstacle is not :clear | :claimed))
    waiting = owed.filter(letter => not free.has(letter) and not failing.has(letter))
    is_watching = each(false, true)
    sending = start_command(if is_watching { "{send_now} --watch" } else { send_now })
    wait(3s)
    expect letters_in(sending.stdout()) == free.map(letter => letter.0)

    held.clear()
    exit_code = if failing.is_empty() { 0 } else { 1 }
    expect sending.wait_for_exit(3s) == if is_watching { none } else { exit_code }
    expect letters_in(sending.stdout()).sorted()
      == (free + waiting).map(letter => letter.0).sorted()
    expect sending.stderr().lines().size == failing.size

    if is_watching { sending.signal(:kill) }
    for (page, saved) in spoiled {
      main_host().run_function(() => {
        io.remove_tree(system.any_path(page)) catch _ { panic("the disk works") }
      })

      write_file(page, saved)
    }

    expect letters_in(output(send_now)) == failing.map(letter => letter.0)
  })
}

test "a watching sender posts an alert on time beside a notice whose page is damaged"
    with scenarios {
  with_office(() => {
    add(["rivera,south,2002,Ben Rivera,absent,"])
    _ = cut_page(ben_2002_page, 1)
    wait(1m)
    sender = start_command("send office --settle 20s --watch")
    wait(1s)
    add(ana_leaves)
    wait(19s)
    expect sender.stdout() == "" and sender.stderr().contains("is damaged")
    wait(2s)
    expect sender.stdout() == "{ana_alert}\n"
  })
}

test "a stand-down counts the marks that its damaged page still shows" with scenarios {
  with_office(() => {
    add(ana_leaves)
    expect send_and_collect() == [ana_alert]
    add([ana_back])
    strand(["rivera,north,1,Ana,absent,15:00"])
    _ = cut_page(ana_page, 1)
    expect output(send_now) == "" and output(list_missing).contains("away since 15:00")
  })
}

test "whatever stops a sender that skips a notice, each letter goes once" with scenarios {
  with_office(() => {
    owe_notice_and_stand_down()
    whole = read_file(ben_2002_page) else panic("the import saved it")
    _ = cut_page(ben_2002_page, 1)
    expect simulate(() => run_command(send_now)).exit_code != 0
    was_posted = read_file("office/{ana_1001_stand_down}") is not none
    if was_posted { remove_file("office/{ana_1001_stand_down}") }
    write_file(ben_2002_page, whole)
    expect output(send_now)
      == "{notice}\n" + if was_posted { "" } else { "{ana_1001_stand_down}\n" }
  })
}

test "a return that races senders cancels the alert or stands it down" with scenarios {
  with_office(() => {
    add(ana_leaves)
    write_report("back.csv", [ana_back])
    commands = [send_now, "import office back.csv", send_now]
    outcomes = simulate(only: [], () => tasks.map(commands, command => run_command(command)))
    expect outcomes.all(outcome => outcome.exit_code == 0)
    printed = outcomes.map(outcome => outcome.stdout).join("") + output(send_now)
    letters = collect()
    expect letters == [] or letters == [ana_alert, ana_stand_down]
    expect printed.count("officer/") == letters.size
  })
}

test "whatever stops a sender, each alert and stand-down goes once" with scenarios {
  with_office(() => {
    steps: List<(List<Text>, Str)> = [
      (ana_leaves, ana_alert),
      ([ana_back], ana_stand_down),
      (["rivera,north,1,Ana,absent,15:00"], "officer/2027-01-06.rivera.north.1.alert-2.txt"),
    ]

    stopped_at = each(0..steps.size)
    for at, (rows, place) in steps {
      add(rows)
      if at == stopped_at { _ = simulate(() => run_command(send_now)) }
      letters = collect() + send_and_collect()
      power_loss()
      add(rows)
      expect letters + send_and_collect() == [place]
    }
  })
}

test "whatever stops an import, a return that one home has gets no alert in the other"
    with scenarios {
  with_office(() => {
    add(ana_leaves)
    write_report("back.csv", [ana_back])
    _ = simulate(() => run_command("import office back.csv"))
    was_marked = show_home("stone").contains("late")
    if each(true, false) { power_loss() }
    early = send_and_collect()
    expect early == [] or (early == [ana_alert] and not was_marked)
    _ = output("import office back.csv")
    expect send_and_collect() == if early.is_empty() { List<Text>() } else { [ana_stand_down] }
  })
}

test "whatever stops an import, running it again brings the alert that it called for"
    with scenarios {
  with_office(() => {
    add(ana_leaves[1..])
    write_report("seen.csv", ["stone,north,1,Ana,present,08:30"])
    outcome = simulate(() => run_command("import office seen.csv"))
    early = send_and_collect()
    if outcome.exit_code != 0 { _ = output("import office seen.csv") }
    power_loss()

    // Until the import has got as far as the register, Ana is simply absent.
    was_announced = outcome.exit_code != 0 and early == [listing(notice, "Ana")]
    expect early + send_and_collect()
      == if was_announced { early + [ana_alert, ana_correction] } else { [ana_alert] }
  })
}

// Hour 0 stands for a mark without a time.
type Hour = Int where 0 <= it <= 9
type Lesson { row: Reported, hour: Hour }
type Event = report(Lesson) | pass_six_minutes | send

// Works out alerts from README.md's rule for when a child is away, and from NOTES.md. `rows`
// has the minute that each was imported.
type AlertModel {
  minute: Int = 0,
  rows: List<(Lesson, Int)> = [],
  alerts: Map<(Household, Sibling), Int> = Map(),
  open: Set<(Household, Sibling)> = Set(),
}

// Returns the hour of each absence that makes a child away, and the minute that it was imported.
fn AlertModel.absences(self, home: Household, child: Sibling) -> List<(Int, Int)> {
  theirs = @rows.filter(((lesson, _)) => lesson.row.child == child)
  seen = theirs.map(((lesson, _)) => lesson).filter(lesson => lesson.row.status != :absent)
  latest = seen.map(lesson => lesson.hour).max() else return []
  if seen.any(lesson => lesson.hour == 0) { return [] }
  if seen.any(lesson => lesson.hour == latest and lesson.row.status == :excused) { return [] }
  later = theirs.filter(((lesson, _)) => lesson.row.home == home and lesson.hour > latest)
  later.map(((lesson, minute)) => (Int(lesson.hour), minute))
}

fn AlertModel.away(self, home: Household, child: Sibling) -> Text? {
  (hour, _) = try @absences(home, child).min()
  "away since 0{hour}:00"
}

// Returns a home's alerts and stand-downs that are due, in order.
fn AlertModel.send(edit self, home: Household) -> List<Text> {
  var due = List<Text>()
  own = @rows.map(((lesson, _)) => lesson.row).filter(row => row.home == home)
  for child in Set.of(own.map(row => row.child)) {
    key = (home, child)
    absences = @absences(home, child)
    place = "officer/2027-01-06.{home.name}.{child.school()}.1"
    if @open.has(key) and absences.is_empty() {
      _ = @open.swap_remove(key)
      due.push("{place}.stand-down-{@alerts[key]}.txt")
    } else if not @open.has(key) and absences.any(((_, came)) => @minute - came >= 10) {
      @open.add(key)
      @alerts.increment(key)
      due.push("{place}.alert-{@alerts[key]}.txt")
    }
  }

  due
}

fn AlertModel.missing(self) -> Text {
  var lines = ""
  for child in Sibling.all {
    for home in Household.all.sorted_by(home => home.name) {
      is_absent = marks_in(home, child, @rows.map(((lesson, _)) => lesson.row)) == [:absent]
      status = if is_absent { "absent" } else { @away(home, child) else continue }
      lines.add(
        "{child.name_in(home)} ({child.school()}, student 1), household {home.name}: {status}\n"
      )
    }
  }

  if lines.is_empty() { "nobody is missing\n" } else { lines }
}

fn is_alert_or_stand_down(place: Str) -> Bool {
  place.contains(".alert-") or place.contains(".stand-down-")
}

// Expects just these of a home's letters to say that a child is away, and since when.
fn AlertModel.check_text(self, home: Household, place: Str) {
  child = Sibling.all.first_where(sibling => place.contains(sibling.school()))
  text = read_file("office/{place}") else panic("it was posted")
  if child is some(about) and @away(home, about) is some(away) {
    expect text.contains("has been {away}.\n")
  } else {
    expect not text.contains("away")
  }
}

test "whatever the marks' times, letters and the missing list match a simple model" (
  events: List<Event>,
) with scenarios {
  with_office(() => {
    var model = AlertModel {}, untimed = Household.all.map(home => Model { home })
    settle_and_send: List<Event> = [:pass_six_minutes, :pass_six_minutes, :send]

    // Few drawn days get as far as an alert, so some begin with one for each child.
    both_leave = Sibling.all.flat_map(child => {
      seen = Lesson { row: Reported { home: :stone, child, status: :present }, hour: 1 }
      gone = Lesson { row: Reported { home: :rivera, child, status: :absent }, hour: 4 }
      [Event.report(gone)] + settle_and_send + [Event.report(seen)]
    })

    for event in each(List<Event>(), both_leave + settle_and_send) + events + settle_and_send {
      match event {
        :report(lesson) => {
          made = if lesson.hour == 0 { "" } else { "0{lesson.hour}:00" }
          add(["{lesson.row.text()},{made}"])
          model.rows.push((lesson, model.minute))
          rows = model.rows.map(((earlier, _)) => earlier.row)
          for home in Household.all {
            for status in marks_in(home, lesson.row.child, rows) {
              untimed[Int(home)].mark(lesson.row.child, status)
            }
          }

          expect output(list_missing) == model.missing()
        }
        :pass_six_minutes => {
          wait(6m)
          model.minute += 6
          for edit other in untimed { other.minute += 6 }
        }
        :send => {
          printed = output("send office")
          for home in Household.all {
            places = printed.lines().filter(place => place.contains(home.name))
            for place in places { model.check_text(home, place) }
            first = collect(home.name).filter(place => not is_alert_or_stand_down(place))
            expect first == untimed[Int(home)].send()
            expect places[first.size..].map(place => copy place) == model.send(home)
          }
        }
      }
    }
  })
}

fn left_out(date: Str) -> Text {
  "absence: {date} has been purged, so its marks count only in records that were kept\n"
}

test "a closed day takes no new record, and the report's other days are imported" with scenarios {
  with_office(() => {
    write_file("office/closed/2027-01-05", "")
    expect run_import(["2027-01-05,{ben("absent")}", ana("absent")])
      == CommandResult { stdout: "2 marks, 1 new\n", stderr: left_out("2027-01-05") }
    expect output(send_now) == "{notice}\n"
    for status in Status.all { remove_file("ben-{status.name}.csv") }
    expect scenarios.count_files_containing("Ben") == 0
  })
}

test "a closed day's record still hears of its own children, under any home" with scenarios {
  with_office(() => {
    add([ana_absent_twice[0], "rivera,south,1,Ben,absent"])
    write_file("office/closed/2027-01-06", "")
    write_report("more.csv", ["stone,north,1,Ana Stone,late", "rivera,north,2,Eva,absent"])
    outcome = run_command("import office more.csv")
    expect outcome.exit_code == 0 and outcome.stderr == left_out("2027-01-06")
    expect show_home("stone") == "no marks\n"
    expect output(show) == """
      Ana Rivera (north, student 1): absent, late
      Ben (south, student 1): absent
      draft: notice about Ben

      """
  })
}

const purge = "purge office 2027-01-06"

// Returns the place and the text of each of the office's files.
fn office_files() -> List<(Text, Text)> {
  entries = main_host().run_function(() => {
    io.walk("office", _ => true) catch _ { panic("the disk works") }
  })

  entries.filter_map(entry => ("{entry.name}", try read_file("office/{entry.name}")))
}

// Returns the places of the files for days before 2027, apart from letters and closed/.
fn old_files() -> List<Text> {
  office_files().map(((place, _)) => place).filter(place => {
    place.contains("2026-") and not place.ends_with(".txt") and not place.starts_with("closed/")
  })
}

test "a purge removes the days before its date, and leaves the rest and the letters"
    with scenarios {
  with_office(() => {
    add([
      "2024-03-04,rivera,north,1001,Ana Rivera,absent,",
      "2024-03-04,rivera,south,2002,Ben Rivera,present,",
      "2024-03-04,lee,north,1003,Dan Lee,present,",
      "2024-03-05,rivera,north,1001,Ana Rivera,present,08:30",
      "2024-03-05,stone,north,1001,Ana Stone,excused,12:00",
      "2024-03-06,lee,north,1003,Dan Lee,present,08:30",
    ])

    posted = "outbox/2024-03-04.rivera.notice.txt"
    expect output(send_now) == "{posted}\n"
    add(["2024-03-06,lee,north,1003,Dan Lee,absent,13:00"])
    files = office_files()
    refusal = run_command("purge office 9999-12-31")
    expect refusal.exit_code == 2 and refusal.stdout == "" and refusal.stderr.contains("today")
    expect office_files() == files

    expect output("purge office 2024-03-06") == "4 records removed\n"
    expect office_files().filter(((place, _)) => not place.starts_with("closed/")) == files.filter(
      ((place, _)) => place == posted
        or not place.contains("2024-03-0")
        or place.contains("2024-03-06")
    )
    expect output("show office rivera 2024-03-04") == "no marks\n"
    expect output("missing office 2024-03-04") == "nobody is missing\n"
    expect output("purge office 2024-03-06") == "0 records removed\n"
    expect output(send_now) == "officer/2024-03-06.lee.north.1003.alert-1.txt\n"
  })
}

test "a purge takes today's date, but not tomorrow's or a mistyped folder" with scenarios {
  with_office(() => {
    begin_office()
    today = time.date(Clock.now())
    tomorrow = today.plus_days(1) else panic("the calendar goes on")
    expect run_command("purge office {tomorrow}")
      == CommandResult { exit_code: 2, stderr: "absence: {tomorrow} is after today, {today}\n" }
    expect output("purge office {today}") == "0 records removed\n"
    expect run_command("purge ofice {today}")
      == CommandResult { exit_code: 1, stderr: "absence: \"ofice\": no such file or folder\n" }
  })
}

const zoe_absent = "2026-12-01,rivera,north,7007,Zoe,absent,"
const zoe_late = "2026-12-01,stone,north,7007,Zoe,late,"
const yan_present = "2026-12-01,chen,north,8008,Yan,present,"
const zoe_notice = "outbox/2026-12-01.rivera.notice.txt"

test "a purged day's reports send nothing again, but a day that had none is open" with scenarios {
  with_office(() => {
    add([zoe_absent])
    expect output(send_now) == "{zoe_notice}\n"
    expect output(purge) == "1 record removed\n"
    expect run_import([zoe_absent])
      == CommandResult { stdout: "1 mark, 0 new\n", stderr: left_out("2026-12-01") }
    expect output(send_now) == "" and old_files() == []
    add([zoe_absent.replace("12-01", "11-30")])
    expect output(send_now) == "outbox/2026-11-30.rivera.notice.txt\n"
  })
}

test "a record that owes a letter is kept until that has gone" with scenarios {
  with_office(() => {
    add([zoe_absent, yan_present, "2026-12-02,rivera,north,7007,Zoe,present,"])
    correction = "officer/2026-12-01.rivera.north.7007.correction.txt"
    letter = each(zoe_notice, correction)
    if letter == correction {
      _ = output(send_now)
      add([zoe_late.replace("stone", "rivera")])
    }

    expect run_command(purge) == CommandResult {
      exit_code: 1,
      stdout: "2 records removed\n",
      stderr: """
        absence: rivera on 2026-12-01: it still owes a letter, so run a sender and then purge again
        absence: the register still has 2026-12-01

        """,
    }

    expect old_files().all(place => place.contains("2026-12-01") and not place.contains("chen"))
    expect output(send_now) == "{letter}\n"
    expect output(purge) == "1 record removed\n" and old_files() == []
  })
}

test "a child who turns up isn't listed in the notice that a purge kept a record for"
    with scenarios {
  with_office(() => {
    add([zoe_absent])
    is_stranded = each(false, true)
    if is_stranded {
      _stuck = hold(home_folder("rivera"))
      write_report("late.csv", [zoe_late])
      importing = start_command("import office late.csv")
      wait(1s)
      importing.signal(:kill)
    }

    expect run_command(purge).exit_code == 1
    if not is_stranded { expect run_import([zoe_late]).exit_code == 0 }
    expect output(send_now) == ""
    expect output(purge) == "1 record removed\n" and old_files() == []
  })
}

// Runs a purge that's kept waiting for the Chens until a sender has posted all that's owed.
fn purge_beside_sender() -> Int? {
  stuck = hold(home_folder("chen"))
  purging = start_command(purge)
  wait(1s)
  _ = output(send_now)
  _ = take stuck
  purging.wait_for_exit(1s)
}

test "a kept record hears of its child, though its notice went during the purge" with scenarios {
  with_office(() => {
    add([zoe_absent, zoe_absent.replace("rivera", "stone"), yan_present])
    expect purge_beside_sender() == 1
    expect run_import([zoe_late])
      == CommandResult { stdout: "1 mark, 1 new\n", stderr: left_out("2026-12-01") }
    expect send_sorted()
      == ["rivera", "stone"].map(home => "officer/2026-12-01.{home}.north.7007.correction.txt")
    expect output("missing office 2026-12-01") == "nobody is missing\n"
    expect output(purge) == "2 records removed\n" and old_files() == []
  })
}

// An import could make a page again, but not the rows in it that have yet to reach a record.
test "a purge keeps the pages of a record that it leaves, though that owes nothing" with scenarios {
  with_office(() => {
    add([zoe_absent, yan_present])
    pages = office_files().filter(((place, _)) => place.starts_with("register/"))
    if each(false, true) {
      _ = output(send_now)
      remove_file("office/households/rivera/2026-12-01.json")
      write_file("office/households/rivera/2026-12-01.json/x", "")  // This can't be removed.
    }

    expect purge_beside_sender() == 1
    expect office_files().filter(((place, _)) => place.starts_with("register/")) == pages
  })
}

// Leaves the office's records as if they had been saved before there was a register.
fn remove_register() {
  for (place, _) in office_files() {
    if place.starts_with("register/") { remove_file("office/{place}") }
  }
}

test "a kept record from before the register hears of its child's other home" with scenarios {
  with_office(() => {
    add([zoe_absent])
    remove_register()
    expect run_command(purge).exit_code == 1
    for row in each([zoe_absent, zoe_late], [zoe_late, zoe_absent]) {
      printed = "1 mark, {if row == zoe_late { 1 } else { 0 }} new\n"
      expect run_import([row]) == CommandResult { stdout: printed, stderr: left_out("2026-12-01") }
    }

    expect output(send_now) == ""
    expect output("show office rivera 2026-12-01") == "Zoe (north, student 7007): absent, late\n"
    expect output(purge) == "1 record removed\n"
    check_erased()
  })
}

const old_ana_absent = "2026-12-01,rivera,north,1,Ana,absent,"

// Starts an import of a late mark under Ana's other home, and stops it just short of the register.
fn stop_late_import() -> HostProcess {
  _stuck = hold(section_folder(ana_section))
  write_report("late.csv", ["2026-12-01,stone,north,1,Ana,late,"])
  importing = start_command("import office late.csv")
  wait(1s)
  importing.signal(:stop)
  importing
}

test "a mark reaches a kept record, though its day was closed during the import" with scenarios {
  with_office(() => {
    add([old_ana_absent])
    remove_register()
    importing = stop_late_import()
    expect run_command(purge).exit_code == 1
    importing.signal(:cont)
    expect importing.wait_for_exit(1s) == 0 and importing.stdout() == "1 mark, 1 new\n"
    expect importing.stderr() == left_out("2026-12-01") and output(send_now) == ""
  })
}

test "an import makes no page for a kept record that a purge has since removed" with scenarios {
  with_office(() => {
    add([old_ana_absent])
    remove_register()
    expect run_command(purge).exit_code == 1
    _ = output(send_now)
    importing = stop_late_import()
    expect output(purge) == "1 record removed\n"
    importing.signal(:cont)
    expect importing.wait_for_exit(1s) == 0 and importing.stdout() == "1 mark, 0 new\n"
    expect old_files() == []
  })
}

test "whatever fails, an import that exits with 0 has reached a kept record" with scenarios {
  with_office(() => {
    add([zoe_absent])
    remove_register()
    expect run_command(purge).exit_code == 1
    if simulate(() => run_import([zoe_late])).exit_code != 0 {
      expect run_import([zoe_late]).exit_code == 0
    }

    power_loss()
    expect output(send_now) == ""
  })
}

test "another family's damaged record, or a stray file, fails no import of a closed day"
    with scenarios {
  with_office(() => {
    add([zoe_absent])
    expect run_command(purge).exit_code == 1
    write_file("office/households/{each("chen/2026-12-01.json", "notes")}", "oops")
    expect run_import([zoe_late])
      == CommandResult { stdout: "1 mark, 1 new\n", stderr: left_out("2026-12-01") }
  })
}

test "a purge removes a record whose flag is stale, and files that have no record" with scenarios {
  with_office(() => {
    add([zoe_absent])
    add([zoe_late])
    for place in [
      "households/rivera/2026-12-01.json.bak",
      "households/lee/.2026-12-02.json.0f7f6f44e98edf10.saving~",
      "register/9/.2026-12-03.csv.015e624286148086.saving~",
      "waiting/2026-12-04.okafor",
      "officer/.2026-12-05.chen.draft",
    ] {
      write_file("office/{place}", "Zoe")
    }

    expect output(purge) == "2 records removed\n" and old_files() == []
  })
}

test "a purge closes and removes a day from before there was a register" with scenarios {
  with_office(() => {
    write_old_day("rivera", `"absent"`)
    expect output("purge office 2027-01-07") == "1 record removed\n"
    expect run_command("import office ana-absent.csv").stderr == left_out("2027-01-06")
    expect output(send_now) == "" and output(show) == "no marks\n"
  })
}

test "a damaged record is removed, unless it may owe a letter" with scenarios {
  with_office(() => {
    add([zoe_absent, yan_present])
    for home in ["chen", "rivera"] {
      write_file("office/households/{home}/2026-12-01.json", "oops")
    }

    outcome = run_command(purge)
    expect outcome.exit_code == 1 and outcome.stdout == "1 record removed\n"
    expect outcome.stderr.contains("rivera/2026-12-01.json\" is damaged")
    expect read_file("office/households/rivera/2026-12-01.json") == "oops"
  })
}

test "what a purge can't remove is logged, and it goes on with the rest" with scenarios {
  with_office(() => {
    add([yan_present, yan_present.replace("12-01", "12-02"), zoe_late])
    (blocker, logged) = each(
      ("households/chen/2026-11-30.json/x", "absence: chen on 2026-11-30: "),
      ("register/9/2026-11-30.csv/x", "absence: \"office/register/9/2026-11-30.csv\": "),
    )

    write_file("office/{blocker}", "")
    outcome = run_command(purge)
    expect outcome.exit_code == 1 and outcome.stdout == "3 records removed\n"
    expect outcome.stderr.starts_with(logged) and old_files() == [blocker]
  })
}

// Beyond 32 folders, they're synced in another way.
test "what a purge has removed stays gone after a power cut" with scenarios {
  with_office(() => {
    homes = each(1, 40)
    add(List.filled_by(homes, home => "2026-12-01,h{home},north,7007,Zoe,late,"))
    expect output(purge) == "{homes.with_noun("record", "records")} removed\n"
    expect scenarios.count_files_containing("Zoe") == 0
    power_loss()
    expect old_files() == []
  })
}

fn files_from_2027() -> List<(Text, Text)> {
  office_files().filter(((place, _)) => place.contains("2027-"))
}

// This also looks at what a power cut could bring back.
fn check_erased() {
  expect old_files() == []
  for text in ["Zoe", "7007", "Yan", "8008"] { expect scenarios.count_files_containing(text) == 0 }
}

test "whatever stops a purge, no notice repeats, and running it again finishes" with scenarios {
  with_office(() => {
    add([zoe_absent, yan_present])
    expect send_and_collect() == [listing(zoe_notice, "Zoe")]
    add([ana("absent")])
    later = files_from_2027()
    outcome = simulate(() => run_command(purge))
    if each(true, false) { power_loss() }
    expect files_from_2027() == later
    if outcome.exit_code == 0 { check_erased() }
    if each(true, false) {
      expect run_import([zoe_absent, yan_present]).stdout == "2 marks, 0 new\n"
      expect output(send_now) == "{notice}\n"
    }

    _ = output(purge)
    check_erased()
  })
}

test "whatever stops a purge, a letter that's owed still goes" with scenarios {
  with_office(() => {
    add([zoe_absent, yan_present])
    expect simulate(() => run_command(purge)).exit_code != 0
    expect output(send_now) == "{zoe_notice}\n"
  })
}

test "whatever stops an import, a purge leaves nothing of it" with scenarios {
  with_office(() => {
    begin_office()
    _ = simulate(() => run_import([zoe_absent, zoe_late]))
    _ = output(purge)
    check_erased()
  })
}

test "whatever stops a sender, a purge loses no notice and leaves no draft" with scenarios {
  with_office(() => {
    add([zoe_absent])
    _ = simulate(() => run_command(send_now))
    early = collect()
    expect run_command(purge).exit_code == if early.is_empty() { 1 } else { 0 }
    if not early.is_empty() { check_erased() }
    expect early + send_and_collect() == [listing(zoe_notice, "Zoe")]
    _ = output(purge)
    check_erased()
  })
}

test "a purge and an import act as if one ran after the other" with scenarios {
  with_office(() => {
    add([zoe_absent])
    _ = output(send_now)
    write_report("again.csv", [zoe_absent, "rivera,north,7007,Zoe,late,"])
    again = "import office again.csv"
    (first, second) = each((purge, again), (again, purge))
    check_concurrent(first, second, reads: [show, "show office rivera 2026-12-01"])
  })
}

test "purges that race an import and a sender leave nothing, and repeat no letter" with scenarios {
  with_office(() => {
    add([zoe_absent, yan_present])
    expect send_and_collect() == [listing(zoe_notice, "Zoe")]
    rows = [zoe_absent, yan_present.replace("chen", "lee"), "2027-01-06,rivera,north,1,Ana,absent,"]
    write_file("again.csv", timed_header + rows.join("\n"))
    commands = [purge, "import office again.csv", send_now, purge]
    outcomes = simulate(only: [], () => tasks.map(commands, command => run_command(command)))
    expect outcomes.all(outcome => outcome.exit_code == 0)
    remove_file("again.csv")
    check_erased()
    expect outcomes[2].stdout + output(send_now) == "{notice}\n"
  })
}

test "an import that was waiting for a household brings nothing back after a purge" with scenarios {
  with_office(() => {
    add([yan_present])
    stuck = hold(home_folder("chen"))
    write_report("zoe.csv", [zoe_absent.replace("rivera", "chen")])
    importing = start_command("import office zoe.csv")
    wait(1s)
    importing.signal(:stop)
    _ = take stuck
    expect output(purge) == "1 record removed\n"
    importing.signal(:cont)
    expect importing.wait_for_exit(1s) == 0 and importing.stderr() == left_out("2026-12-01")
    remove_file("zoe.csv")
    check_erased()
  })
}

test "a purge waits for what's claimed, and holds up nothing meanwhile" with scenarios {
  with_office(() => {
    add([yan_present, "2026-12-01,rivera,north,1,Ana,late,"])
    is_section = each(false, true)
    stuck = if is_section { hold(section_folder(ana_section)) } else { hold(home_folder("chen")) }
    purging = start_command(purge)
    expect purging.wait_for_exit(9s) is none and purging.stderr() == ""
    expect output("show office rivera 2026-12-01") == "no marks\n"
    add([ben("absent")])
    expect output(send_now) == "{notice}\n"
    expect purging.wait_for_exit(30s) is none
    _ = take stuck
    expect purging.wait_for_exit(1s) == 0 and purging.stdout() == "2 records removed\n"
    place = if is_section { "section {ana_section} of the register" } else { "chen" }
    expect purging.stderr() == "absence: waiting for {place}, which another process has claimed\n"
    check_erased()
  })
}

test "a purge doesn't call it success if an old day is first reported behind it" with scenarios {
  with_office(() => {
    add([yan_present])
    stuck = hold(home_folder("chen"))
    purging = start_command(purge)
    wait(1s)
    add([zoe_late.replace("12-01", "12-02")])
    _ = take stuck
    expect purging.wait_for_exit(1s) == 1
    expect purging.stderr() == "absence: the register still has 2026-12-02\n"
    expect output(purge) == "1 record removed\n"
    check_erased()
  })
}

type DayOfMonth = Int where 1 <= it <= 3
type Chore = report(DayOfMonth, Reported) | send | purge(DayOfMonth)

fn files_from(first: DayOfMonth) -> List<(Text, Text)> {
  office_files().filter(((place, _)) => any day in first..=3 { place.contains("2026-12-0{day}") })
}

test "any week's purges remove just the old records, and repeat no letter" (chores: List<Chore>)
    with scenarios {
  with_office(() => {
    begin_office()
    var records = Set<(Int, Household)>(), closed = Set<Int>(), posted = List<Text>()
    ending: List<Chore> = [:purge(2), :send, :purge(3)]
    for chore in chores + ending + chores + ending {
      match chore {
        :report(day, row) => {
          expect run_import(["2026-12-0{day},{row.text()},"]).exit_code == 0
          if not closed.has(day) { records.add((day, row.home)) }
        }
        :send => posted += output(send_now).lines().map(line => copy line)
        :purge(cutoff) => {
          old = records.keys().filter(((day, _)) => day < cutoff)
          owing = old.filter(((day, home)) => {
            output("show office {home.name} 2026-12-0{day}").contains("draft: ")
          })

          later = files_from(cutoff)
          outcome = run_command("purge office 2026-12-0{cutoff}")
          expect outcome.stdout
            == "{(old.size - owing.size).with_noun("record", "records")} removed\n"
          expect outcome.exit_code == if owing.is_empty() { 0 } else { 1 }
          expect files_from(cutoff) == later
          if owing.is_empty() {
            expect old_files().all(place => later.any(((kept, _)) => kept == place))
          }

          closed.extend(old.map(((day, _)) => day))
          records.retain(record => owing.has(record) or not old.has(record))
        }
      }
    }

    expect Set.of(posted).size == posted.size
  })
}

type Errand = report(Reported) | send | purge | purge_beside_sender

// Expects each child in a home's record to have every mark that `linked` gives them there, and none
// that `rows` doesn't.
fn check_kept_record(home: Household, linked: [Reported], rows: [Reported]) {
  shown = output("show office {home.name} 2026-12-01")
  for child in Sibling.all {
    line = shown.lines().first_where(text => text.contains("({child.school()},")) else continue
    statuses = Status.all.filter(status => line.contains(status.name))
    expect marks_in(home, child, linked).all(status => statuses.has(status))
    expect statuses.all(status => marks_in(home, child, rows).has(status))
  }
}

test "however purges fall, a mark reaches every record that still has its child" (
  errands: List<Errand>,
) with scenarios {
  with_office(() => {
    add(["chen,north,2,Li,present"])
    var rows = Household.all[..2].map(home => Reported { home, child: :ana, status: :absent })
    for row in rows { add(["2026-12-01,{row.text()},"]) }

    // Rows from before the register link a child's homes only once they're imported again.
    var linked = copy rows
    if each(false, true) {
      remove_register()
      linked = []
    }

    opening = each(List<Errand>(), [Errand.purge], [Errand.purge_beside_sender])
    again = rows.map(row => Errand.report(row))
    for errand in opening + errands + again {
      match errand {
        :report(row) => {
          expect run_import(["2026-12-01,{row.text()},"]).exit_code == 0
          rows.push(row)
          linked.push(row)
          for home in Household.all { check_kept_record(home, linked, rows) }
        }
        :send => _ = output(send_now)
        :purge => if run_command(purge).exit_code == 0 { expect old_files() == [] }
        :purge_beside_sender => if purge_beside_sender() == 0 { expect old_files() == [] }
      }
    }

    _ = output(send_now)
    _ = output(purge)
    expect old_files() == []
  })
}

test "a record that's kept for one child's all-clear also gets the other's correction"
    with scenarios {
  with_office(() => {
    write_file(
      "north.csv",
      """
        \u{feff}mark,room,name,student,school,household,date\r
        absent,4B,"Rivera, Ana", 1001 ,north,rivera,2024-03-04\r
        present,4B,"Lee, Dan",1003,north,lee,2024-03-04\r

        """,
    )
    expect output("import office north.csv") == "2 marks, 2 new\n"
    expect output(send_now) == "outbox/2024-03-04.rivera.notice.txt\n"
    expect run_import(["2024-03-04,rivera,south,2002,Ben Rivera,absent"])
      == summary("1 mark, 1 new")
    expect output(send_now) == "officer/2024-03-04.rivera.south.2002.follow-up.txt\n"
    expect run_import(["2024-03-04,rivera,south,2002,Ben Rivera,excused"])
      == summary("1 mark, 1 new")

    purged = run_command("purge office 2024-03-05")
    expect purged.exit_code == 1 and purged.stdout == "1 record removed\n"
    expect purged.stderr.contains("owes")
    expect run_import(["2024-03-04,stone,north,1001,Ana Stone,late"])
      == CommandResult { stdout: "1 mark, 1 new\n", stderr: left_out("2024-03-04") }
    expect output("send office") == """
      officer/2024-03-04.rivera.north.1001.correction.txt
      officer/2024-03-04.rivera.south.2002.all-clear.txt

      """
  })
}
