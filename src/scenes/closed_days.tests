// Imports of a day that a purge has closed, and the records that it has kept.
import server/scenarios {
  CommandResult, HostProcess, power_loss, remove_file, run_command, start_command, wait, write_file,
}
import ../main { with_office }
import ../stamps { Status }
import ./helpers {
  add, hold, home_folder, left_out, old_files, output, purge, purge_beside_sender, remove_register,
  run_import, section_folder, send_now, send_sorted, show, show_home, summary, write_report,
}
import ./models { Household, Reported, Sibling, marks_in }
import ./samples {
  ana, ana_absent_twice, ana_section, ben, notice, yan_present, zoe_absent, zoe_late, zoe_notice,
}

const old_ana_absent = "2026-12-01,rivera,north,1,Ana,absent,"

// Starts an import of a late mark under Ana's other home, and stops it just short of the register.
fn stop_late_import() -> HostProcess {
  _stuck = hold(section_folder(ana_section))
  write_report("late.csv", ["2026-12-01,stone,north,1,Ana,late,"])
  importing = start_command("import office late.csv")
  wait(1s)
  importing.signal(:stop)
  importing
}

type Errand = report(Reported) | send | purge | purge_beside_sender

// Expects each child in a home's record to have every mark that `linked` gives them there, and none
// that `rows` doesn't.
fn check_kept_record(home: Household, linked: [Reported], rows: [Reported]) {
  shown = output("show office {home.name} 2026-12-01")
  for child in Sibling.all {
    line = shown.lines().first_where(text => text.contains("({child.school()},")) else continue
    statuses = Status.all.filter(status => line.contains(status.name))
    expect marks_in(home, child, linked).all(status => statuses.has(status))
    expect statuses.all(status => marks_in(home, child, rows).has(status))
  }
}

test "a closed day takes no new record, and the report's other days are imported" with scenarios {
  with_office(() => {
    write_file("office/closed/2027-01-05", "")
    expect run_import(["2027-01-05,{ben("absent")}", ana("absent")])
      == CommandResult { stdout: "2 marks, 1 new\n", stderr: left_out("2027-01-05") }
    expect output(send_now) == "{notice}\n"
    for status in Status.all { remove_file("ben-{status.name}.csv") }
    expect scenarios.count_files_containing("Ben") == 0
  })
}

test "a closed day's record still hears of its own children, under any home" with scenarios {
  with_office(() => {
    add([ana_absent_twice[0], "rivera,south,1,Ben,absent"])
    write_file("office/closed/2027-01-06", "")
    write_report("more.csv", ["stone,north,1,Ana Stone,late", "rivera,north,2,Eva,absent"])
    outcome = run_command("import office more.csv")
    expect outcome.exit_code == 0 and outcome.stderr == left_out("2027-01-06")
    expect show_home("stone") == "no marks\n"
    expect output(show) == """
      Ana Rivera (north, student 1): absent, late
      Ben (south, student 1): absent
      draft: notice about Ben

      """
  })
}

test "a purged day's reports send nothing again, but a day that had none is open" with scenarios {
  with_office(() => {
    add([zoe_absent])
    expect output(send_now) == "{zoe_notice}\n"
    expect output(purge) == "1 record removed\n"
    expect run_import([zoe_absent])
      == CommandResult { stdout: "1 mark, 0 new\n", stderr: left_out("2026-12-01") }
    expect output(send_now) == "" and old_files() == []
    add([zoe_absent.replace("12-01", "11-30")])
    expect output(send_now) == "outbox/2026-11-30.rivera.notice.txt\n"
  })
}

test "a child who turns up isn't listed in the notice that a purge kept a record for"
    with scenarios {
  with_office(() => {
    add([zoe_absent])
    is_stranded = each(false, true)
    if is_stranded {
      _stuck = hold(home_folder("rivera"))
      write_report("late.csv", [zoe_late])
      importing = start_command("import office late.csv")
      wait(1s)
      importing.signal(:kill)
    }

    expect run_command(purge).exit_code == 1
    if not is_stranded { expect run_import([zoe_late]).exit_code == 0 }
    expect output(send_now) == ""
    expect output(purge) == "1 record removed\n" and old_files() == []
  })
}

test "a kept record hears of its child, though its notice went during the purge" with scenarios {
  with_office(() => {
    add([zoe_absent, zoe_absent.replace("rivera", "stone"), yan_present])
    expect purge_beside_sender() == 1
    expect run_import([zoe_late])
      == CommandResult { stdout: "1 mark, 1 new\n", stderr: left_out("2026-12-01") }
    expect send_sorted()
      == ["rivera", "stone"].map(home => "officer/2026-12-01.{home}.north.7007.correction.txt")
    expect output("missing office 2026-12-01") == "nobody is missing\n"
    expect output(purge) == "2 records removed\n" and old_files() == []
  })
}

test "a record that's kept for one child's all-clear also gets the other's correction"
    with scenarios {
  with_office(() => {
    write_file(
      "north.csv",
      """
        \u{feff}mark,room,name,student,school,household,date\r
        absent,4B,"Rivera, Ana", 1001 ,north,rivera,2024-03-04\r
        present,4B,"Lee, Dan",1003,north,lee,2024-03-04\r

        """,
    )
    expect output("import office north.csv") == "2 marks, 2 new\n"
    expect output(send_now) == "outbox/2024-03-04.rivera.notice.txt\n"
    expect run_import(["2024-03-04,rivera,south,2002,Ben Rivera,absent"])
      == summary("1 mark, 1 new")
    expect output(send_now) == "officer/2024-03-04.rivera.south.2002.follow-up.txt\n"
    expect run_import(["2024-03-04,rivera,south,2002,Ben Rivera,excused"])
      == summary("1 mark, 1 new")

    purged = run_command("purge office 2024-03-05")
    expect purged.exit_code == 1 and purged.stdout == "1 record removed\n"
    expect purged.stderr.contains("owes")
    expect run_import(["2024-03-04,stone,north,1001,Ana Stone,late"])
      == CommandResult { stdout: "1 mark, 1 new\n", stderr: left_out("2024-03-04") }
    expect output("send office") == """
      officer/2024-03-04.rivera.north.1001.correction.txt
      officer/2024-03-04.rivera.south.2002.all-clear.txt

      """
  })
}

test "a mark reaches a kept record, though its day was closed during the import" with scenarios {
  with_office(() => {
    add([old_ana_absent])
    remove_register()
    importing = stop_late_import()
    expect run_command(purge).exit_code == 1
    importing.signal(:cont)
    expect importing.wait_for_exit(1s) == 0 and importing.stdout() == "1 mark, 1 new\n"
    expect importing.stderr() == left_out("2026-12-01") and output(send_now) == ""
  })
}

test "an import makes no page for a kept record that a purge has since removed" with scenarios {
  with_office(() => {
    add([old_ana_absent])
    remove_register()
    expect run_command(purge).exit_code == 1
    _ = output(send_now)
    importing = stop_late_import()
    expect output(purge) == "1 record removed\n"
    importing.signal(:cont)
    expect importing.wait_for_exit(1s) == 0 and importing.stdout() == "1 mark, 0 new\n"
    expect old_files() == []
  })
}

test "whatever fails, an import that exits with 0 has reached a kept record" with scenarios {
  with_office(() => {
    add([zoe_absent])
    remove_register()
    expect run_command(purge).exit_code == 1
    if simulate(() => run_import([zoe_late])).exit_code != 0 {
      expect run_import([zoe_late]).exit_code == 0
    }

    power_loss()
    expect output(send_now) == ""
  })
}

test "another family's damaged record, or a stray file, fails no import of a closed day"
    with scenarios {
  with_office(() => {
    add([zoe_absent])
    expect run_command(purge).exit_code == 1
    write_file("office/households/{each("chen/2026-12-01.json", "notes")}", "oops")
    expect run_import([zoe_late])
      == CommandResult { stdout: "1 mark, 1 new\n", stderr: left_out("2026-12-01") }
  })
}

test "however purges fall, a mark reaches every record that still has its child" (
  errands: List<Errand>,
) with scenarios {
  with_office(() => {
    add(["chen,north,2,Li,present"])
    var rows = Household.all[..2].map(home => Reported { home, child: :ana, status: :absent })
    for row in rows { add(["2026-12-01,{row.text()},"]) }

    // Rows from before the register link a child's homes only once they're imported again.
    var linked = copy rows
    if each(false, true) {
      remove_register()
      linked = []
    }

    opening = each(List<Errand>(), [Errand.purge], [Errand.purge_beside_sender])
    again = rows.map(row => Errand.report(row))
    for errand in opening + errands + again {
      match errand {
        :report(row) => {
          expect run_import(["2026-12-01,{row.text()},"]).exit_code == 0
          rows.push(row)
          linked.push(row)
          for home in Household.all { check_kept_record(home, linked, rows) }
        }
        :send => _ = output(send_now)
        :purge => if run_command(purge).exit_code == 0 { expect old_files() == [] }
        :purge_beside_sender => if purge_beside_sender() == 0 { expect old_files() == [] }
      }
    }

    _ = output(send_now)
    _ = output(purge)
    expect old_files() == []
  })
}
