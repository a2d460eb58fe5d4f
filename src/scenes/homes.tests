// Children who have more than one home.
import sim
import tasks
import server/scenarios {
  check_concurrent, main_host, power_loss, read_file, run_command, start_command, wait, write_file,
}
import ../main { with_office }
import ./helpers {
  add, collect, hold, home_folder, listing, output, run_import, section_of, send_now, send_sorted,
  show, show_home, summary, write_report,
}
import ./samples {
  ana, ana_absent_twice, ana_all_clear, ana_correction, ana_rivera_late, notice, stone_correction,
  stone_notice,
}

// Says whether the Riveras' record has Ana's late mark while the Stones' notice has yet to be
// sealed.
fn is_marked_before_seal() -> Bool {
  read_file("office/households/rivera/2027-01-06.json")?.contains("late") == true
    and read_file("office/{stone_notice}") is none
}

test "a child who turns up under one home isn't announced to the other" with scenarios {
  with_office(() => {
    expect run_import(ana_absent_twice + [ana_rivera_late]) == summary("3 marks, 3 new")
    expect output(send_now) == ""
    expect show_home("stone") == "Ana Stone (north, student 1): absent, late\n"
  })
}

test "each home that was told gets its own correction" with scenarios {
  with_office(() => {
    add(ana_absent_twice)
    expect send_sorted() == [notice, stone_notice]
    expect run_import([ana_rivera_late]) == summary("1 mark, 1 new")
    expect send_sorted() == [ana_correction, stone_correction]
    expect read_file("office/{stone_correction}") == """
      Attendance correction
      Household: stone
      Date: 2027-01-06

      Ana Stone (north, student 1) is now marked late.
      The notice listed this child as absent. Please tell the household.

      """
  })
}

test "a mark reaches a child's homes for that school and day, and no others" with scenarios {
  with_office(() => {
    morning: List<Text> = [
      "rivera,north,1001,Ana Rivera,absent",
      "stone,north,1001,Ana Stone,absent",
      "stone,south,1001,Ben Stone,absent",
      "rivera,north,1001,Ana Rivera,late",
      "okafor,north,1002,Chi Okafor,excused",
    ]

    expect run_import(morning) == summary("5 marks, 5 new")
    expect run_import([
      "lee,north,1002,Chi Okafor,absent",
      "2027-01-05,rivera,south,1001,Ben Stone,present",
    ]) == summary("2 marks, 2 new")
    expect output(send_now) == "{stone_notice}\n"
    expect run_import(["rivera,south,1001,Ben Stone,present"]) == summary("1 mark, 1 new")
    expect output(send_now) == "officer/2027-01-06.stone.south.1001.correction.txt\n"
    expect show_home("stone") == """
      Ana Stone (north, student 1001): absent, late
      Ben Stone (south, student 1001): absent, present
      sent: notice about Ben Stone
      sent: correction about Ben Stone

      """

    expect run_import(morning + ["stone,south,1001,Ben Stone,present"]) == summary("6 marks, 0 new")
    expect output(send_now) == ""
  })
}

test "each home that had a follow-up gets its own all-clear" with scenarios {
  with_office(() => {
    add(["rivera,south,1,Ben,absent", "stone,south,1,Ben,absent"])
    _ = output(send_now)
    add(ana_absent_twice)
    _ = output(send_now)
    add([ana("late")])
    expect send_sorted() == [ana_all_clear, ana_all_clear.replace("rivera", "stone")]
  })
}

test "an absence settles in each home from when that home was named" with scenarios {
  with_office(() => {
    add(ana_absent_twice[..1])
    wait(6m)
    add(ana_absent_twice[1..])
    wait(6m)
    expect output("send office") == "{notice}\n"
    wait(6m)
    expect output("send office") == "{stone_notice}\n"
  })
}

test "a damaged home doesn't keep its row's mark from the child's other one" with scenarios {
  with_office(() => {
    add(ana_absent_twice)
    write_file("office/households/rivera/2027-01-06.json", "oops")
    outcome = run_command("import office ana-late.csv")
    expect outcome.exit_code == 1 and outcome.stderr.count("is damaged") == 1
    expect show_home("stone") == "Ana Stone (north, student 1): absent, late\n"
  })
}

test "imports about one child's two homes act as if one ran after the other" with scenarios {
  with_office(() => {
    if each(true, false) { add([ana("absent")]) }
    status = each("absent", "late", "excused")
    write_report("stone.csv", [ana_absent_twice[1], "stone,north,1,Ana Stone,{status}"])
    (rivera, stone) = ("import office ana-late.csv", "import office stone.csv")
    (first, second) = each((rivera, stone), (stone, rivera), (stone, stone))
    check_concurrent(first, second, reads: [show, "show office stone 2027-01-06"])
  })
}

test "an import that exits with 0 has reached a home that another was naming" with scenarios {
  with_office(() => {
    write_report("stone.csv", ana_absent_twice[1..])
    commands = ["import office stone.csv", "import office ana-late.csv"]
    outcomes = simulate(() => tasks.map(commands, command => run_command(command)))
    power_loss()
    if outcomes[1].exit_code == 0 {
      expect show_home("stone") == "no marks\n" or show_home("stone").contains("late")
      expect output(send_now) == ""
    }

    for command in commands { _ = output(command) }
    expect ["absent", "late"].all(status => show_home("stone").contains(status))
  })
}

test "whatever stops an import, running it again brings each home one correction" with scenarios {
  with_office(() => {
    add(ana_absent_twice)
    expect send_sorted() == [notice, stone_notice]
    outcome = simulate(() => run_command("import office ana-late.csv"))
    early = send_sorted()
    if outcome.exit_code != 0 { add([ana("late")]) }
    power_loss()
    expect (early + send_sorted()).sorted() == [ana_correction, stone_correction]
  })
}

test "whatever stops an import, running it again leaves the marks in order" with scenarios {
  with_office(() => {
    write_report("all.csv", [ana_absent_twice[0], ana_rivera_late, ana_absent_twice[1]])
    _ = simulate(() => run_command("import office all.csv"))
    _ = output("import office all.csv")
    power_loss()
    expect run_import(["lee,north,1,Ana Lee,absent"]) == summary("1 mark, 1 new")
    expect show_home("rivera") == "Ana Rivera (north, student 1): absent, late\n"
    expect show_home("stone") == "Ana Stone (north, student 1): late, absent\n"
    expect show_home("lee") == "Ana Lee (north, student 1): late, absent\n"
  })
}

test "whatever stops an import, a mark that one home has is in no other's notice" with scenarios {
  with_office(() => {
    add(ana_absent_twice + ["stone,south,1,Ben,absent"])
    _ = simulate(() => run_command("import office ana-late.csv"))
    was_marked = output(show).contains("late")
    if each(true, false) { power_loss() }
    _ = output(send_now)
    letters = collect("stone")
    expect letters == [listing(stone_notice, "Ben")] or not was_marked

    add([ana("late")])
    _ = output(send_now)
    letters_in_all = letters + collect("stone")
    expect letters_in_all == [listing(stone_notice, "Ben")]
      or letters_in_all == [listing(stone_notice, "Ana and Ben"), stone_correction]
  })
}

test "a sender leaves out a child whose mark is still on its way to that home" with scenarios {
  with_office(() => {
    add(["stone,south,1,Ben,absent"])
    is_follow_up = each(false, true)
    if is_follow_up { _ = output(send_now) }
    add(ana_absent_twice)
    stuck = hold(home_folder("stone"))
    write_report("found.csv", ["rivera,north,1,Ana Rivera,excused", ana_rivera_late])
    importing = start_command("import office found.csv")
    wait(1s)
    importing.signal(each(:stop, :kill))
    _ = take stuck
    expect output(send_now) == if is_follow_up { "" } else { "{stone_notice}\n" }
    expect show_home("stone") == """
      Ben (south, student 1): absent
      Ana Stone (north, student 1): absent, excused, late
      sent: notice about Ben

      """
  })
}

test "a mark that one home's sender has acted on outlasts a power cut in the other" with scenarios {
  with_office(() => {
    add(ana_absent_twice)
    _ = simulate(only: [:crash], () => run_command("import office ana-late.csv"))
    stuck = hold(home_folder("stone"))
    _ = start_command(send_now)
    wait(1s)
    was_marked = output(show).contains("late")
    power_loss()
    _ = take stuck
    expect output(send_now) == if was_marked { "" } else { "{stone_notice}\n" }
  })
}

test "a notice is never sealed after a racing import has marked the other home" with scenarios {
  with_office(() => {
    add(ana_absent_twice[1..])
    commands = [send_now, "import office ana-late.csv"]
    was_marked = simulate(only: [], () => {
      sim.set_max_delay(4s)
      running = commands.map(command => start_command(command))
      var seen = false
      while running.any(process => process.exit_code() is none) {
        if is_marked_before_seal() { seen = true }
        wait(100ms, jumps: 1)
      }

      seen
    })

    _ = output(send_now)
    letters = collect("stone")
    expect letters == []
      or (letters == [listing(stone_notice, "Ana"), stone_correction] and not was_marked)
  })
}

test "no mark is saved for a child once a sender has looked for them, until it seals"
    with scenarios {
  with_office(() => {
    add([ana_absent_twice[1], "stone,south,1,Ben,absent"])
    ben_section = section_of("south", "1")
    expect main_host().edit_disk(disk => disk.stall("office/register/{ben_section}"))
    sending = start_command(send_now)
    wait(1s)
    importing = start_command("import office ana-late.csv")
    wait(1s)
    expect collect("stone") == [] and output(show) == "no marks\n"
    _ = main_host().edit_disk(disk => disk.stall(none))
    expect sending.wait_for_exit(1s) == 0 and importing.wait_for_exit(1s) == 0
    _ = output(send_now)
    expect collect("stone") == [listing(stone_notice, "Ana and Ben"), stone_correction]
  })
}
