// A letter goes exactly once, whatever races its sender or stops it.
import io
import tasks
import server/scenarios { check_concurrent, main_host, power_loss, run_command }
import ../main { with_office }
import ./helpers { add, collect, listing, output, send_and_collect, send_now, show }
import ./samples { ana, ana_correction, ana_in, ben, notice, notice_in, two_days }

const two_homes: List<(Text, Text)> = [("2027-01-06", "chen"), ("2027-01-06", "rivera")]

// A simulation can pause the other commands for so long that this one says that it's waiting.
fn racing_output(arguments: Str) -> Text {
  began = Clock.monotonic()
  outcome = run_command(arguments)
  waiting = "absence: waiting for rivera, which another process has claimed\n"
  expect outcome.stderr == "" or (outcome.stderr == waiting and Clock.monotonic() - began >= 10s)
  expect outcome.exit_code == 0
  outcome.stdout
}

// Does what README.md asks of a mailer, and returns how many letters it took.
fn mail_outbox() -> Int {
  names = io.list_names("office/outbox").filter(name => not name.starts_with("."))

  io.sync("office/outbox")  // The sender may have been stopped between its rename and its sync.
  for name in names { io.remove("office/outbox/{name}", durable: false) }
  names.size
}

// Stops a sender that owes these letters, one for each case, and expects each to go exactly once.
fn check_cases_stay_apart(cases: [(Text, Text)], status: Str, letters: [Text]) {
  for case in cases { add([ana_in(case, status)]) }
  _ = simulate(only: [:crash, :power_loss], () => run_command(send_now))
  early = collect()

  // An import tidies up its own case, and mustn't touch the other's draft.
  add([ana_in(cases[each(0, 1)], status)])
  expect (early + send_and_collect()).sorted() == letters
}

test "a late arrival that races a sender changes the draft or is corrected" with scenarios {
  with_office(() => {
    add([ana("absent")])
    add([ben("absent")])
    commands = [send_now, "import office ana-late.csv", send_now, "import office ana-excused.csv"]
    printed = simulate(only: [], () => tasks.map(commands, command => racing_output(command)))
    expect printed.count(text => text.contains(notice)) == 1
    letters = collect() + send_and_collect()
    expect letters == [listing(notice, "Ben")]
      or letters == [listing(notice, "Ana and Ben"), ana_correction]
  })
}

test "an import and a sender act as if one ran after the other" with scenarios {
  with_office(() => {
    add([ana("absent")])
    add([ben("absent")])
    late = "import office ana-late.csv"
    (first, second) = each((late, send_now), (send_now, send_now))
    check_concurrent(first, second, reads: [show])
  })
}

test "whatever stops a sender, the household gets one notice" with scenarios {
  with_office(() => {
    add([ana("absent")])
    _ = simulate(() => run_command(send_now))
    var letters = collect() + send_and_collect()
    power_loss()
    add([ana("absent")])
    expect letters + send_and_collect() == [listing(notice, "Ana")]
  })
}

test "a notice that has been posted outlasts a power cut" with scenarios {
  with_office(() => {
    add([ana("absent")])
    _ = simulate(() => run_command(send_now))
    _ = output(send_now)
    power_loss()
    expect collect() == [listing(notice, "Ana")]
  })
}

test "whatever stops a sender, a child who then turns up is left out or corrected" with scenarios {
  with_office(() => {
    add([ana("absent")])
    add([ben("absent")])
    _ = simulate(() => run_command(send_now))
    early = collect()
    add([ana("late")])
    if early.is_empty() {
      expect send_and_collect() == [listing(notice, "Ben")]
    } else {
      expect early == [listing(notice, "Ana and Ben")] and send_and_collect() == [ana_correction]
    }
  })
}

test "whatever stops an import or a sender, a reversal gets one correction" with scenarios {
  with_office(() => {
    add([ana("absent")])
    expect send_and_collect() == [listing(notice, "Ana")]
    _ = simulate(() => {
      _ = run_command("import office ana-late.csv")
      run_command(send_now)
    })

    // If the mark was saved, it's acted on without being imported again.
    was_saved = output(show).contains("late")
    letters = collect() + send_and_collect()
    expect letters.size == if was_saved { 1 } else { 0 }
    add([ana("late")])
    expect letters + send_and_collect() == [ana_correction]
  })
}

test "a power cut while a notice is being sealed can't send it twice" with scenarios {
  with_office(() => {
    add([ana("absent")])
    _ = simulate(only: [:crash, :power_loss, :torn_power_loss], () => run_command(send_now))
    power_loss()
    letters = collect()
    expect letters + send_and_collect() == [listing(notice, "Ana")]
  })
}

test "a notice that a mailer has taken isn't posted again after a power cut" with scenarios {
  with_office(() => {
    add([ana("absent")])
    _ = simulate(only: [:crash, :error], () => run_command(send_now))
    mailed = main_host().run_function(() => mail_outbox() catch _ { panic("the disk works") })
    power_loss()
    expect mailed + output(send_now).count(notice) == 1
  })
}

test "whatever stops a sender, a notice is shown as sent only if it went" with scenarios {
  with_office(() => {
    add([ana("absent")])
    _ = simulate(() => run_command(send_now))
    stage = if collect().is_empty() { "draft" } else { "sent" }
    expect output(show) == "Ana (north, student 1): absent\n{stage}: notice about Ana\n"
  })
}

test "a notice that has been shown as sent outlasts a power cut" with scenarios {
  with_office(() => {
    add([ana("absent")])
    _ = simulate(only: [:crash, :error], () => run_command(send_now))
    shown = output(show)
    power_loss()
    expect output(show) == shown
  })
}

test "an absence is reported if a power cut takes back the mark that canceled it" with scenarios {
  with_office(() => {
    add([ana("absent")])
    _ = simulate(only: [:crash], () => run_command("import office ana-present.csv"))
    letters = send_and_collect()
    add(["chen,north,1,Ana,absent"])  // This syncs waiting/, with the Riveras' flag gone.
    power_loss()
    owed = if output(show).contains("present") { 0 } else { 1 }
    _ = output(send_now)
    expect (letters + collect("rivera")).size == owed
  })
}

test "after a crash, no notice passes for another day's or another home's" with scenarios {
  with_office(() => {
    cases = each(two_days, two_homes)
    check_cases_stay_apart(cases, "absent", cases.map(case => notice_in(case)))
  })
}

test "after a crash, no correction passes for another day's" with scenarios {
  with_office(() => {
    for case in two_days { add([ana_in(case, "absent")]) }
    expect send_and_collect() == two_days.map(case => notice_in(case))
    corrections = two_days.map(((date, _)) => "officer/{date}.rivera.north.1.correction.txt")
    check_cases_stay_apart(two_days, "late", corrections)
  })
}
