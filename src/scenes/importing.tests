// Reading reports, and saving their marks.
import server/scenarios {
  CommandResult, check_all_or_nothing, check_concurrent, power_loss, read_file, run_command,
  write_file,
}
import ../main { with_office }
import ./helpers {
  add, begin_office, header, office_files, output, run_import, send_and_collect, show, show_home,
  summary, timed_header, write_report,
}
import ./samples { ana, ben }

test "marks from several schools gather in one household, once each" with scenarios {
  with_office(() => {
    begin_office()
    expect output(show) == "no marks\n"
    expect output("import office ana-absent.csv") == "1 mark, 1 new\n"
    expect output("import office ana-absent.csv") == "1 mark, 0 new\n"
    add([ben("absent")])
    add([ben("late")])
    expect output(show)
      == "Ana (north, student 1): absent\nBen (south, student 1): absent, late\ndraft: notice about Ana\n"
    expect output("show office rivera 2027-01-07") == "no marks\n"
  })
}

test "a report that has grown since its last import adds its new marks" with scenarios {
  with_office(() => {
    add([ana("absent")])
    expect run_import([ana("absent"), ana("late")]) == summary("2 marks, 1 new")
    expect output(show) == "Ana (north, student 1): absent, late\n"
    expect send_and_collect() == []
  })
}

test "marks reach a child's homes with their times, in the order they came" with scenarios {
  with_office(() => {
    rows: List<Text> = [
      "rivera,north,1,Ana,late,",
      "rivera,north,1,Ana,absent,13:00",
      "stone,north,1,Ana,present,08:30",
      "rivera,north,1,Ana,present,08:30",
      "rivera,north,1,Ana,absent,11:00",
    ]

    expect run_import(rows) == summary("5 marks, 4 new")
    expect run_import(rows) == summary("5 marks, 0 new")
    expect output("import office ana-late.csv") == "1 mark, 0 new\n"
    expect output(show)
      == "Ana (north, student 1): late, absent 13:00, present 08:30, absent 11:00\n"
    expect show_home("stone") == "Ana (north, student 1): late, present 08:30\n"
  })
}

test "a report with a bad row adds nothing" with scenarios {
  with_office(() => {
    outcome = run_import([ana("absent"), ana("here")])
    problem = "mark: must be one of the allowed values (absent, present, late, excused), on line 3"
    expect outcome == CommandResult { exit_code: 2, stderr: "absence: -: {problem}\n" }
    expect output(show) == "no marks\n"
  })
}

test "a report that isn't UTF-8 adds nothing" with scenarios {
  with_office(() => {
    write_file("latin.csv", concat([
      "{header}2027-01-06,rivera,north,1,Jos",
      [u8(0xe9)],
      ",absent\n",
    ]))
    expect run_command("import office latin.csv")
      == CommandResult { exit_code: 2, stderr: "absence: latin.csv isn't UTF-8\n" }
    expect output(show) == "no marks\n"
  })
}

test "a report whose times are headed Time is refused, and can be mended" with scenarios {
  with_office(() => {
    rows = """
      2024-03-04,rivera,north,1001,Ana Rivera,present,08:30
      2024-03-04,rivera,north,1001,Ana Rivera,absent,13:00

      """
    report = timed_header.replace("time", "Time") + rows
    problem = "time: the heading has to be in lower case, on line 1"
    expect run_command("import office -", input: report)
      == CommandResult { exit_code: 2, stderr: "absence: -: {problem}\n" }
    expect office_files() == [(".keep", "")]

    mended = """
      date,household,school,student,name,mark,TIME,time
      2024-03-04,rivera,north,1001,Ana Rivera,present,first lesson,08:30
      2024-03-04,rivera,north,1001,Ana Rivera,absent,fifth lesson,13:00

      """
    expect run_command("import office -", input: mended)
      == CommandResult { stdout: "2 marks, 2 new\n" }
    expect output("missing office 2024-03-04")
      == "Ana Rivera (north, student 1001), household rivera: away since 13:00\n"
  })
}

test "a damaged record is left alone, and other households still get their marks" with scenarios {
  with_office(() => {
    add([ana("absent")])
    write_file("office/households/rivera/2027-01-06.json", "oops")
    outcome = run_import([ana("late"), "chen,north,2,Li,late"])
    expect outcome.exit_code == 1 and outcome.stderr.contains("is damaged")
    expect read_file("office/households/rivera/2027-01-06.json") == "oops"
    expect output("show office chen 2027-01-06") == "Li (north, student 2): late\n"
  })
}

test "two schools can import at once" with scenarios {
  with_office(() => {
    check_concurrent("import office ana-absent.csv", "import office ben-absent.csv", reads: [show])
  })
}

test "whatever fails, a household's marks are saved whole or not at all" with scenarios {
  with_office(() => {
    begin_office()
    write_report("both.csv", [ana("absent"), ana("late")])
    check_all_or_nothing("import office both.csv", reads: [show])
  })
}

test "a mark that has been shown outlasts a power cut" with scenarios {
  with_office(() => {
    begin_office()
    _ = simulate(only: [:crash, :error], () => run_command("import office ana-absent.csv"))
    shown = output(show)
    power_loss()
    expect output(show) == shown
    expect send_and_collect().size == if shown.contains("absent") { 1 } else { 0 }
  })
}
