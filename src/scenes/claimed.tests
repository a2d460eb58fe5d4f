// Households and sections that another process has claimed.
import server/scenarios { start_command, wait, write_file }
import ../main { with_office }
import ../rounds { cases_at_once }
import ./helpers {
  add, collect, hold, home_folder, listing, output, run_import, section_folder, send_and_collect,
  send_now, show, show_home, summary, write_report,
}
import ./samples {
  ana, ana_absent_twice, ana_ben_and_li, ana_correction, ana_in, ana_section, notice, notice_in,
  stone_correction, two_days,
}

// Writes backlog.csv, with more of the Chens' days than a process works on at once, and then two of
// the Riveras'.
fn write_backlog() {
  chens = List.filled_by(cases_at_once + 1, at => "{1900 + at}-01-06,chen,north,2,Li,absent")
  write_report("backlog.csv", chens + two_days.map(case => ana_in(case, "absent")))
}

// Writes district.csv, with a mark for Ana in each of that many households, and returns their ids.
fn write_district(households: Int, status: Str) -> List<Text> {
  ids = List.filled_by(households, number => "h{number.zero_pad(3)}")
  write_report("district.csv", ids.map(id => "{id},north,1,Ana,{status}"))
  ids
}

test "a stuck household doesn't hold up the import of another's second day" with scenarios {
  with_office(() => {
    write_backlog()
    add(["chen,north,2,Li,present"])
    stuck = hold(home_folder("chen"))
    importing = start_command("import office backlog.csv")
    wait(5s)
    for (date, _) in two_days {
      expect output("show office rivera {date}").contains(": absent")
    }

    expect importing.exit_code() is none
    _ = take stuck
    expect importing.wait_for_exit(5s) == 0
    marks_added = cases_at_once + 3
    expect importing.stdout() == "{marks_added} marks, {marks_added} new\n"
  })
}

test "a stuck household doesn't hold up the notice for another's second day" with scenarios {
  with_office(() => {
    write_backlog()
    _ = output("import office backlog.csv")
    stuck = hold(home_folder("chen"))
    sending = start_command(send_now)
    wait(5s)
    expect collect() == two_days.map(case => notice_in(case))
    expect sending.exit_code() is none and not sending.stdout().contains("chen")
    _ = take stuck
    expect sending.wait_for_exit(5s) == 0
    expect sending.stdout().count("chen") == cases_at_once + 1
  })
}

test "a stuck process doesn't keep a mark from a household that was only busy" with scenarios {
  with_office(() => {
    _ = write_district(cases_at_once + 1, "absent")
    _ = output("import office district.csv")
    ids = write_district(cases_at_once + 1, "present")
    var held = ids.map(id => hold(home_folder(id)))
    _ = start_command("import office district.csv")
    wait(1s)
    _ = held.pop()
    wait(5s)
    expect output("show office {ids[cases_at_once]} 2027-01-06")
      == "Ana (north, student 1): absent, present\n"
  })
}

test "each household is served once it's let go, however many others are held" with scenarios {
  with_office(() => {
    ids = write_district(cases_at_once + 3, "absent")
    _ = output("import office district.csv")
    _ = write_district(ids.size, "late")
    (arguments, served) = each(
      ("import office district.csv", "absent, late"),
      (send_now, "sent: notice"),
      ("send office --settle 0s --watch", "sent: notice"),
    )

    order = each(ids, ids.reversed())
    var held = order.map(id => hold(home_folder(id)))
    _ = start_command(arguments)
    wait(each(1s, 15s))
    for id in reverse order {
      _ = held.pop()
      wait(500ms)
      expect output("show office {id} 2027-01-06").contains(served)
    }
  })
}

test "a command that's kept waiting says for whom, once" with scenarios {
  with_office(() => {
    for case in two_days { add([ana_in(case, "absent")]) }
    stuck = hold(home_folder("rivera"))
    command = start_command(each("import office ana-late.csv", send_now))
    expect command.wait_for_exit(9s) is none and command.stderr() == ""
    expect command.wait_for_exit(30s) is none
    _ = take stuck
    expect command.wait_for_exit(1s) == 0
    expect command.stderr() == "absence: waiting for rivera, which another process has claimed\n"
  })
}

test "a command fails if a household that it had to wait for does" with scenarios {
  with_office(() => {
    add([ana("absent")])
    write_file("office/households/rivera/2027-01-06.json", "oops")
    stuck = hold(home_folder("rivera"))
    command = start_command(each("import office ana-late.csv", send_now))
    expect command.wait_for_exit(5s) is none
    _ = take stuck
    expect command.wait_for_exit(5s) == 1
    expect command.stdout() == "" and command.stderr().contains("is damaged")
  })
}

test "a stuck home doesn't hold up the child's other one, but the import waits" with scenarios {
  with_office(() => {
    add(ana_absent_twice)
    _ = output(send_now)
    stuck = hold(home_folder("stone"))
    importing = start_command("import office ana-late.csv")
    expect importing.wait_for_exit(5s) is none
    expect output(send_now) == "{ana_correction}\n"
    expect run_import(["lee,north,1,Ana Lee,absent"]) == summary("1 mark, 1 new")
    _ = take stuck
    expect importing.wait_for_exit(1s) == 0
    expect output(send_now) == "{stone_correction}\n"
  })
}

test "a stuck section of the register holds up only its children's households" with scenarios {
  with_office(() => {
    add([ana("absent")])
    shown = output(show)
    stuck = hold(section_folder(ana_section))
    write_report("all.csv", ana_ben_and_li)
    importing = start_command("import office all.csv")
    expect importing.wait_for_exit(5s) is none
    expect show_home("chen") == "Li (north, student 2): late\n" and output(show) == shown
    _ = take stuck
    expect importing.wait_for_exit(1s) == 0 and importing.stdout() == "3 marks, 3 new\n"
    expect send_and_collect() == [listing(notice, "Ben")]
  })
}

test "a sender waits for a section that's claimed, and serves other households" with scenarios {
  with_office(() => {
    add([ana_absent_twice[0], "chen,north,2,Li,absent"])
    stuck = hold(section_folder(ana_section))
    sending = start_command(send_now)
    expect sending.wait_for_exit(5s) is none
    expect sending.stdout() == "outbox/2027-01-06.chen.notice.txt\n"
    _ = take stuck
    expect sending.wait_for_exit(1s) == 0
    expect collect("rivera") == [listing(notice, "Ana")]
  })
}
