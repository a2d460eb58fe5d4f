// The list of missing children.
import server/scenarios { CommandResult, run_command, write_file }
import ../main { with_office }
import ./helpers { add, begin_office, hold, home_folder, list_missing, output, send_now }
import ./samples { ana_leaves }

const ana_is_away = "Ana (north, student 1), household rivera: away since 13:00\n"

test "missing lists each home where a child is away or absent, in ASCII order" with scenarios {
  with_office(() => {
    add(
      ana_leaves + [
        "a,north-2,1,Flo,absent,",
        "a,north,9,Eve,absent,08:30",
        "b,north,10,Dan,absent,",
        "Stone,north,1,Ana Stone,absent,14:00",
        "lee,north,1,Ana Lee,absent,08:00",
        "z,West,1,Chi,absent,",
        "z,West,2,Gus,absent,",
        "z,West,2,Gus,late,09:00",
      ]
    )

    if each(false, true) { _ = output(send_now) }
    expect output(list_missing) == """
      Chi (West, student 1), household z: absent
      Ana Stone (north, student 1), household Stone: away since 14:00
      Ana (north, student 1), household rivera: away since 13:00
      Dan (north, student 10), household b: absent
      Eve (north, student 9), household a: absent
      Flo (north-2, student 1), household a: absent

      """

    expect output("missing office 2027-01-07") == "nobody is missing\n"
  })
}

test "nobody is missing in a new office, but a mistyped one is an error" with scenarios {
  with_office(() => {
    begin_office()
    expect output(list_missing) == "nobody is missing\n"
    expect run_command("missing ofice 2027-01-06")
      == CommandResult { exit_code: 1, stderr: "absence: \"ofice\": no such file or folder\n" }
  })
}

test "missing logs a damaged household, and prints just the rest" with scenarios {
  with_office(() => {
    has_others = each(false, true)
    if has_others { add(ana_leaves) }
    write_file("office/households/chen/2027-01-06.json", "oops")
    outcome = run_command(list_missing)
    expect outcome.exit_code == 1 and outcome.stdout == if has_others { ana_is_away } else { "" }
    expect outcome.stderr.starts_with("absence: chen on 2027-01-06: ")
  })
}

test "whatever fails, missing doesn't overlook a child and call that success" with scenarios {
  with_office(() => {
    add(ana_leaves)
    outcome = simulate(() => run_command(list_missing))
    expect outcome.stdout == ana_is_away or (outcome.stdout == "" and outcome.exit_code != 0)
  })
}

test "missing doesn't wait for a stuck household" with scenarios {
  with_office(() => {
    add(ana_leaves)
    _stuck = hold(home_folder("rivera"))
    expect output(list_missing) == ana_is_away
  })
}
