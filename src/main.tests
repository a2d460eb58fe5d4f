// These tests run the real main on a simulated machine.
import server/scenarios {
  CommandResult, check_all_or_nothing, check_concurrent, read_file, run_command, write_file,
}

const header = "date,household,school,student,name,mark\n"
const show = "show office rivera 2027-01-06"

// Runs a scene with an empty office, and reports about Ana and Ben Rivera such as ana-absent.csv.
fn with_office(scene: fn()) {
  scenarios.run(main, autostart: false, files: [("office/.keep", "")], () => {
    for status in ["absent", "present", "late", "excused"] {
      write_file("ana-{status}.csv", "{header}2027-01-06,rivera,north,1,Ana,{status}\n")
      write_file("ben-{status}.csv", "{header}2027-01-06,rivera,south,1,Ben,{status}\n")
    }

    scene()
  })
}

// Runs a command that has to succeed, and returns what it printed.
fn output(arguments: Str) -> Text {
  outcome = run_command(arguments)
  expect outcome.stderr == "" and outcome.exit_code == 0
  outcome.stdout
}

fn add(report: Str) { _ = output("import office {report}.csv") }

test "marks from several schools gather in one household, once each" with scenarios {
  with_office(() => {
    expect output(show) == "no marks\n"
    expect output("import office ana-absent.csv") == "1 mark, 1 new\n"
    expect output("import office ana-absent.csv") == "1 mark, 0 new\n"
    add("ben-absent")
    add("ben-late")
    expect output(show) == "Ana (north, student 1): absent\nBen (south, student 1): absent, late\n"
    expect output("show office rivera 2027-01-07") == "no marks\n"
  })
}

test "a report with a bad row adds nothing" with scenarios {
  with_office(() => {
    rows = "2027-01-06,rivera,north,1,Ana,absent\n2027-01-06,rivera,north,1,Ana,here\n"
    outcome = run_command("import office -", input: header + rows)
    expect outcome.exit_code == 2 and outcome.stderr.contains("line 3")
    expect output(show) == "no marks\n"
  })
}

test "a mistyped folder isn't created" with scenarios {
  with_office(() => {
    expect run_command("import ofice ana-absent.csv")
      == CommandResult { exit_code: 1, stderr: "absence: \"ofice\": no such file or folder\n" }
  })
}

test "a damaged day is left alone, and other households still get their marks" with scenarios {
  with_office(() => {
    add("ana-absent")
    write_file("office/households/rivera/2027-01-06.json", "oops")
    rows = "2027-01-06,rivera,north,1,Ana,late\n2027-01-06,chen,north,2,Li,late\n"
    outcome = run_command("import office -", input: header + rows)
    expect outcome.exit_code == 1 and outcome.stderr.contains("is damaged")
    expect read_file("office/households/rivera/2027-01-06.json") == "oops"
    expect output("show office chen 2027-01-06") == "Li (north, student 2): late\n"
  })
}

test "two schools can import at once" with scenarios {
  with_office(() => {
    check_concurrent("import office ana-absent.csv", "import office ben-absent.csv", reads: [show])
  })
}

test "whatever fails, a household's marks are saved whole or not at all" with scenarios {
  with_office(() => {
    write_file(
      "both.csv",
      "{header}2027-01-06,rivera,north,1,Ana,absent\n2027-01-06,rivera,north,1,Ana,late\n",
    )
    check_all_or_nothing("import office both.csv", reads: [show])
  })
}
