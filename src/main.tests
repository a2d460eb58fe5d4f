// These tests run the real main on a simulated machine.
import server/scenarios {
  CommandResult, check_all_or_nothing, check_concurrent, read_file, run_command, wait, write_file,
}

const header = "date,household,school,student,name,mark\n"
const show = "show office rivera 2027-01-06"
const notice = "outbox/2027-01-06.rivera.notice.txt"
const ana_correction = "officer/2027-01-06.rivera.north.1.correction.txt"
const ben_follow_up = "officer/2027-01-06.rivera.south.1.follow-up.txt"
const ben_all_clear = "officer/2027-01-06.rivera.south.1.all-clear.txt"

// Runs a scene with an empty office, and reports about Ana and Ben Rivera such as ana-absent.csv.
fn with_office(scene: fn()) {
  scenarios.run(main, autostart: false, files: [("office/.keep", "")], () => {
    for status in ["absent", "present", "late", "excused"] {
      write_file("ana-{status}.csv", "{header}2027-01-06,rivera,north,1,Ana,{status}\n")
      write_file("ben-{status}.csv", "{header}2027-01-06,rivera,south,1,Ben,{status}\n")
    }

    scene()
  })
}

// Runs a command that has to succeed, and returns what it printed.
fn output(arguments: Str) -> Text {
  outcome = run_command(arguments)
  expect outcome.stderr == "" and outcome.exit_code == 0
  outcome.stdout
}

fn add(report: Str) { _ = output("import office {report}.csv") }

test "marks from several schools gather in one household, once each" with scenarios {
  with_office(() => {
    expect output(show) == "no marks\n"
    expect output("import office ana-absent.csv") == "1 mark, 1 new\n"
    expect output("import office ana-absent.csv") == "1 mark, 0 new\n"
    add("ben-absent")
    add("ben-late")
    expect output(show)
      == "Ana (north, student 1): absent\nBen (south, student 1): absent, late\ndraft: notice about Ana\n"
    expect output("show office rivera 2027-01-07") == "no marks\n"
  })
}

test "a report with a bad row adds nothing" with scenarios {
  with_office(() => {
    rows = "2027-01-06,rivera,north,1,Ana,absent\n2027-01-06,rivera,north,1,Ana,here\n"
    outcome = run_command("import office -", input: header + rows)
    expect outcome.exit_code == 2 and outcome.stderr.contains("line 3")
    expect output(show) == "no marks\n"
  })
}

test "a mistyped folder isn't created" with scenarios {
  with_office(() => {
    expect run_command("import ofice ana-absent.csv")
      == CommandResult { exit_code: 1, stderr: "absence: \"ofice\": no such file or folder\n" }
  })
}

test "a damaged day is left alone, and other households still get their marks" with scenarios {
  with_office(() => {
    add("ana-absent")
    write_file("office/households/rivera/2027-01-06.json", "oops")
    rows = "2027-01-06,rivera,north,1,Ana,late\n2027-01-06,chen,north,2,Li,late\n"
    outcome = run_command("import office -", input: header + rows)
    expect outcome.exit_code == 1 and outcome.stderr.contains("is damaged")
    expect read_file("office/households/rivera/2027-01-06.json") == "oops"
    expect output("show office chen 2027-01-06") == "Li (north, student 2): late\n"
  })
}

test "two schools can import at once" with scenarios {
  with_office(() => {
    check_concurrent("import office ana-absent.csv", "import office ben-absent.csv", reads: [show])
  })
}

test "whatever fails, a household's marks are saved whole or not at all" with scenarios {
  with_office(() => {
    write_file(
      "both.csv",
      "{header}2027-01-06,rivera,north,1,Ana,absent\n2027-01-06,rivera,north,1,Ana,late\n",
    )
    check_all_or_nothing("import office both.csv", reads: [show])
  })
}

test "siblings get one notice after ten minutes, and a late arrival one correction" with scenarios {
  with_office(() => {
    add("ana-absent")
    add("ben-absent")
    wait(9m)
    expect output("send office") == ""
    wait(1m)
    expect output("send office") == "{notice}\n"
    expect read_file("office/{notice}") == """
      Attendance notice
      Household: rivera
      Date: 2027-01-06

      Marked absent from school, with no excuse on record:
      - Ana (north, student 1)
      - Ben (south, student 1)

      Please contact the attendance office.

      """

    add("ana-late")
    expect output("send office") == "{ana_correction}\n"
    expect read_file("office/{ana_correction}") == """
      Attendance correction
      Household: rivera
      Date: 2027-01-06

      Ana (north, student 1) is now marked late.
      The notice listed this child as absent. Please tell the household.

      """

    for report in ["ana-absent", "ben-absent", "ana-late", "ana-present"] { add(report) }
    expect output("send office --settle 0s") == ""
    expect read_file("office/waiting/2027-01-06.rivera") is none
  })
}

test "the officer hears of an absence that missed the notice, and of its end" with scenarios {
  with_office(() => {
    add("ana-absent")
    expect output("send office --settle 0s") == "{notice}\n"
    add("ben-absent")
    expect output("send office --settle 0s") == "{ben_follow_up}\n"
    expect read_file("office/{ben_follow_up}")?.contains("Ben (south, student 1) is marked absent.")
      == true
    add("ben-excused")
    expect output("send office") == "{ben_all_clear}\n"
    expect read_file("office/{ben_all_clear}")?.contains("is now marked excused.") == true
    expect output(show)
      .ends_with("sent: notice about Ana\nsent: follow-up about Ben\nsent: all-clear about Ben\n")
  })
}
