// Alerts and stand-downs, for children who go missing during the day.
import tasks
import server/scenarios { CommandResult, power_loss, read_file, run_command }
import ../main { with_office }
import ./helpers {
  add, collect, hold, list_missing, listing, output, run_import, section_folder, send_and_collect,
  send_now, show, show_home, strand, summary, write_report,
}
import ./samples {
  ana, ana_alert, ana_all_clear, ana_back, ana_correction, ana_leaves, ana_section, ana_stand_down,
  ben, notice,
}

test "the officer is told when a child goes missing, and when they're back" with scenarios {
  with_office(() => {
    add(["rivera,north,1,Ana,late,10:05", "rivera,north,1,Ana,absent,14:00"] + ana_leaves)
    expect output(send_now) == "{ana_alert}\n"
    expect read_file("office/{ana_alert}") == """
      Attendance alert 1
      Household: rivera
      Date: 2027-01-06

      Ana (north, student 1) has been away since 13:00.
      Before that, this child was last marked late 10:05.

      """

    (rows, accounted) = each(
      (["present,14:20", "late,14:10"], "present 14:20"),
      (["late,14:20", "present,14:20"], "late 14:20"),
      (["excused,10:05", "present,10:05"], "excused 10:05"),
      (["present,", "late,14:20"], "present"),
    )

    for row in rows { add(["stone,north,1,Ana Stone,{row}"]) }
    expect output("send office") == "{ana_stand_down}\n"
    expect read_file("office/{ana_stand_down}") == """
      Attendance stand-down 1
      Household: rivera
      Date: 2027-01-06

      Ana (north, student 1) is now marked {accounted}.
      Alert 1 about this child no longer stands.

      """
  })
}

test "a day's notice, corrections, alerts and stand-downs go in order" with scenarios {
  with_office(() => {
    morning: List<Text> = [
      "rivera,north,1001,Ana Rivera,absent,14:00",
      "stone,north,1001,Ana Stone,present,08:30",
      "rivera,north,1001,Ana Rivera,absent,13:00",
      "rivera,north,1001,Ana Rivera,present,08:30",
      "rivera,south,2002,Ben Rivera,absent,08:30",
      "okafor,north,1002,Chi Okafor,excused,12:30",
      "okafor,north,1002,Chi Okafor,present,12:30",
      "okafor,north,1002,Chi Okafor,absent,13:00",
      "lee,north,1003,Dan Lee,late,",
      "lee,north,1003,Dan Lee,present,10:00",
      "lee,north,1003,Dan Lee,absent,13:00",
      "lee,north,1004,Eve Lee,present,09:00",
      "lee,north,1004,Eve Lee,absent,09:00",
      "lee,north,1004,Eve Lee,absent,",
    ]

    expect run_import(morning) == summary("14 marks, 13 new")
    expect output(list_missing) == """
      Ana Rivera (north, student 1001), household rivera: away since 13:00
      Ben Rivera (south, student 2002), household rivera: absent

      """

    expect output(send_now) == "{notice}\nofficer/2027-01-06.rivera.north.1001.alert-1.txt\n"
    afternoon: List<Text> = [
      "stone,north,1001,Ana Stone,late,14:20",
      "rivera,north,1001,Ana Rivera,absent,13:00",
      "rivera,south,2002,Ben Rivera,late,09:15",
      "rivera,south,2002,Ben Rivera,absent,11:00",
    ]

    expect run_import(afternoon) == summary("4 marks, 3 new")
    expect output("send office --settle 1h") == """
      officer/2027-01-06.rivera.south.2002.correction.txt
      officer/2027-01-06.rivera.north.1001.stand-down-1.txt

      """

    expect run_import(["rivera,north,1001,Ana Rivera,absent,15:00"]) == summary("1 mark, 1 new")
    shown = """
      Ana Rivera (north, student 1001): absent 14:00, present 08:30, absent 13:00, late 14:20, absent 15:00
      Ben Rivera (south, student 2002): absent 08:30, late 09:15, absent 11:00
      sent: notice about Ben Rivera
      sent: alert 1 about Ana Rivera
      sent: correction about Ben Rivera
      sent: stand-down 1 about Ana Rivera
      draft: alert 2 about Ana Rivera
      draft: alert 1 about Ben Rivera

      """

    expect output(show) == shown
    write_report("bad.csv", [
      "rivera,north,1001,Ana Rivera,present,23:59",
      "rivera,south,2002,Ben Rivera,present,24:00",
    ])
    problem = "time: must be HH:MM, from 00:00 to 23:59, on line 3"
    expect run_command("import office bad.csv")
      == CommandResult { exit_code: 2, stderr: "absence: bad.csv: {problem}\n" }
    expect output(show) == shown
  })
}

test "a correction or an all-clear says if the child is away when it's sealed" with scenarios {
  with_office(() => {
    (rows, letter, last_line): (List<Text>, Str, Str) = each(
      (
        [ana("absent")],
        ana_correction,
        "The notice listed this child as absent. Please tell the household.",
      ),
      (
        [ben("absent"), ana("absent")],
        ana_all_clear,
        "The follow-up about this child no longer stands.",
      ),
    )

    for row in rows {
      add([row])
      _ = output(send_now)
    }

    add(ana_leaves)
    is_back = each(false, true)
    if is_back { add(["rivera,north,1,Ana,late,14:00"]) }
    expect output("send office") == "{letter}\n"
    away = if is_back { "" } else { "But this child has been away since 13:00.\n" }
    expect read_file("office/{letter}")?.ends_with(" is now marked present.\n{last_line}\n{away}")
      == true
  })
}

test "a correction counts a mark that's still on its way to that home" with scenarios {
  with_office(() => {
    add([ana("absent")])
    _ = output(send_now)
    add(ana_leaves)
    strand(["stone,north,1,Ana,late,14:00"])
    _stuck = hold(section_folder(ana_section))  // It doesn't wait for that.
    expect output(send_now) == "{ana_correction}\n"
    expect read_file("office/{ana_correction}")?.contains("away") == false
  })
}

test "a sender counts marks that are on their way before it seals an alert" with scenarios {
  with_office(() => {
    add(ana_leaves)
    strand(["stone,north,1,Ana,absent,14:30", "rivera,north,1,Ana,absent,11:00", ana_back])
    expect output(show).ends_with("absent 13:00\ndraft: alert 1 about Ana\n")
    expect output(send_now) == "{ana_alert.replace("rivera", "stone")}\n"
    expect output(show)
      == "Ana (north, student 1): present 08:30, absent 13:00, absent 11:00, late 14:00\n"
  })
}

test "an alert for a child who's still away gives the marks that were on their way" with scenarios {
  with_office(() => {
    add(ana_leaves)
    strand([ana_back, "rivera,north,1,Ana,absent,15:00"])
    expect output(send_now) == "{ana_alert}\n"
    text = read_file("office/{ana_alert}") else panic("it was posted")
    expect text.contains("away since 15:00") and text.contains("late 14:00")
  })
}

test "a return that races senders cancels the alert or stands it down" with scenarios {
  with_office(() => {
    add(ana_leaves)
    write_report("back.csv", [ana_back])
    commands = [send_now, "import office back.csv", send_now]
    outcomes = simulate(only: [], () => tasks.map(commands, command => run_command(command)))
    expect outcomes.all(outcome => outcome.exit_code == 0)
    printed = outcomes.map(outcome => outcome.stdout).join("") + output(send_now)
    letters = collect()
    expect letters == [] or letters == [ana_alert, ana_stand_down]
    expect printed.count("officer/") == letters.size
  })
}

test "whatever stops a sender, each alert and stand-down goes once" with scenarios {
  with_office(() => {
    steps: List<(List<Text>, Str)> = [
      (ana_leaves, ana_alert),
      ([ana_back], ana_stand_down),
      (["rivera,north,1,Ana,absent,15:00"], "officer/2027-01-06.rivera.north.1.alert-2.txt"),
    ]

    stopped_at = each(0..steps.size)
    for at, (rows, place) in steps {
      add(rows)
      if at == stopped_at { _ = simulate(() => run_command(send_now)) }
      letters = collect() + send_and_collect()
      power_loss()
      add(rows)
      expect letters + send_and_collect() == [place]
    }
  })
}

test "whatever stops an import, a return that one home has gets no alert in the other"
    with scenarios {
  with_office(() => {
    add(ana_leaves)
    write_report("back.csv", [ana_back])
    _ = simulate(() => run_command("import office back.csv"))
    was_marked = show_home("stone").contains("late")
    if each(true, false) { power_loss() }
    early = send_and_collect()
    expect early == [] or (early == [ana_alert] and not was_marked)
    _ = output("import office back.csv")
    expect send_and_collect() == if early.is_empty() { List<Text>() } else { [ana_stand_down] }
  })
}

test "whatever stops an import, running it again brings the alert that it called for"
    with scenarios {
  with_office(() => {
    add(ana_leaves[1..])
    write_report("seen.csv", ["stone,north,1,Ana,present,08:30"])
    outcome = simulate(() => run_command("import office seen.csv"))
    early = send_and_collect()
    if outcome.exit_code != 0 { _ = output("import office seen.csv") }
    power_loss()

    // Until the import has got as far as the register, Ana is simply absent.
    was_announced = outcome.exit_code != 0 and early == [listing(notice, "Ana")]
    expect early + send_and_collect()
      == if was_announced { early + [ana_alert, ana_correction] } else { [ana_alert] }
  })
}
