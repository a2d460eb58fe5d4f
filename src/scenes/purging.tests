// What a purge removes and keeps, whatever races it or stops it.
import tasks
import time
import server/scenarios {
  CommandResult, check_concurrent, power_loss, read_file, remove_file, run_command, start_command,
  wait, write_file,
}
import ../main { with_office }
import ./helpers {
  add, begin_office, check_erased, collect, hold, home_folder, left_out, listing, office_files,
  old_files, output, purge, purge_beside_sender, run_import, section_folder, send_and_collect,
  send_now, show, timed_header, write_report,
}
import ./models { Household, Reported }
import ./samples { ana, ana_section, ben, notice, yan_present, zoe_absent, zoe_late, zoe_notice }

fn files_from_2027() -> List<(Text, Text)> {
  office_files().filter(((place, _)) => place.contains("2027-"))
}

type DayOfMonth = Int where 1 <= it <= 3
type Chore = report(DayOfMonth, Reported) | send | purge(DayOfMonth)

fn files_from(first: DayOfMonth) -> List<(Text, Text)> {
  office_files().filter(((place, _)) => any day in first..=3 { place.contains("2026-12-0{day}") })
}

test "a purge removes the days before its date, and leaves the rest and the letters"
    with scenarios {
  with_office(() => {
    add([
      "2024-03-04,rivera,north,1001,Ana Rivera,absent,",
      "2024-03-04,rivera,south,2002,Ben Rivera,present,",
      "2024-03-04,lee,north,1003,Dan Lee,present,",
      "2024-03-05,rivera,north,1001,Ana Rivera,present,08:30",
      "2024-03-05,stone,north,1001,Ana Stone,excused,12:00",
      "2024-03-06,lee,north,1003,Dan Lee,present,08:30",
    ])

    posted = "outbox/2024-03-04.rivera.notice.txt"
    expect output(send_now) == "{posted}\n"
    add(["2024-03-06,lee,north,1003,Dan Lee,absent,13:00"])
    files = office_files()
    refusal = run_command("purge office 9999-12-31")
    expect refusal.exit_code == 2 and refusal.stdout == "" and refusal.stderr.contains("today")
    expect office_files() == files

    expect output("purge office 2024-03-06") == "4 records removed\n"
    expect office_files().filter(((place, _)) => not place.starts_with("closed/")) == files.filter(
      ((place, _)) => place == posted
        or not place.contains("2024-03-0")
        or place.contains("2024-03-06")
    )
    expect output("show office rivera 2024-03-04") == "no marks\n"
    expect output("missing office 2024-03-04") == "nobody is missing\n"
    expect output("purge office 2024-03-06") == "0 records removed\n"
    expect output(send_now) == "officer/2024-03-06.lee.north.1003.alert-1.txt\n"
  })
}

test "a purge takes today's date, but not tomorrow's or a mistyped folder" with scenarios {
  with_office(() => {
    begin_office()
    today = time.date(Clock.now())
    tomorrow = today.plus_days(1) else panic("the calendar goes on")
    expect run_command("purge office {tomorrow}")
      == CommandResult { exit_code: 2, stderr: "absence: {tomorrow} is after today, {today}\n" }
    expect output("purge office {today}") == "0 records removed\n"
    expect run_command("purge ofice {today}")
      == CommandResult { exit_code: 1, stderr: "absence: \"ofice\": no such file or folder\n" }
  })
}

test "a record that owes a letter is kept until that has gone" with scenarios {
  with_office(() => {
    add([zoe_absent, yan_present, "2026-12-02,rivera,north,7007,Zoe,present,"])
    correction = "officer/2026-12-01.rivera.north.7007.correction.txt"
    letter = each(zoe_notice, correction)
    if letter == correction {
      _ = output(send_now)
      add([zoe_late.replace("stone", "rivera")])
    }

    expect run_command(purge) == CommandResult {
      exit_code: 1,
      stdout: "2 records removed\n",
      stderr: """
        absence: rivera on 2026-12-01: it still owes a letter, so run a sender and then purge again
        absence: the register still has 2026-12-01

        """,
    }

    expect old_files().all(place => place.contains("2026-12-01") and not place.contains("chen"))
    expect output(send_now) == "{letter}\n"
    expect output(purge) == "1 record removed\n" and old_files() == []
  })
}

// An import could make a page again, but not the rows in it that have yet to reach a record.
test "a purge keeps the pages of a record that it leaves, though that owes nothing" with scenarios {
  with_office(() => {
    add([zoe_absent, yan_present])
    pages = office_files().filter(((place, _)) => place.starts_with("register/"))
    if each(false, true) {
      _ = output(send_now)
      remove_file("office/households/rivera/2026-12-01.json")
      write_file("office/households/rivera/2026-12-01.json/x", "")  // This can't be removed.
    }

    expect purge_beside_sender() == 1
    expect office_files().filter(((place, _)) => place.starts_with("register/")) == pages
  })
}

test "a purge removes a record whose flag is stale, and files that have no record" with scenarios {
  with_office(() => {
    add([zoe_absent])
    add([zoe_late])
    for place in [
      "households/rivera/2026-12-01.json.bak",
      "households/lee/.2026-12-02.json.0f7f6f44e98edf10.saving~",
      "register/9/.2026-12-03.csv.015e624286148086.saving~",
      "waiting/2026-12-04.okafor",
      "officer/.2026-12-05.chen.draft",
    ] {
      write_file("office/{place}", "Zoe")
    }

    expect output(purge) == "2 records removed\n" and old_files() == []
  })
}

test "a damaged record is removed, unless it may owe a letter" with scenarios {
  with_office(() => {
    add([zoe_absent, yan_present])
    for home in ["chen", "rivera"] {
      write_file("office/households/{home}/2026-12-01.json", "oops")
    }

    outcome = run_command(purge)
    expect outcome.exit_code == 1 and outcome.stdout == "1 record removed\n"
    expect outcome.stderr.contains("rivera/2026-12-01.json\" is damaged")
    expect read_file("office/households/rivera/2026-12-01.json") == "oops"
  })
}

test "what a purge can't remove is logged, and it goes on with the rest" with scenarios {
  with_office(() => {
    add([yan_present, yan_present.replace("12-01", "12-02"), zoe_late])
    (blocker, logged) = each(
      ("households/chen/2026-11-30.json/x", "absence: chen on 2026-11-30: "),
      ("register/9/2026-11-30.csv/x", "absence: \"office/register/9/2026-11-30.csv\": "),
    )

    write_file("office/{blocker}", "")
    outcome = run_command(purge)
    expect outcome.exit_code == 1 and outcome.stdout == "3 records removed\n"
    expect outcome.stderr.starts_with(logged) and old_files() == [blocker]
  })
}

// Beyond 32 folders, they're synced in another way.
test "what a purge has removed stays gone after a power cut" with scenarios {
  with_office(() => {
    homes = each(1, 40)
    add(List.filled_by(homes, home => "2026-12-01,h{home},north,7007,Zoe,late,"))
    expect output(purge) == "{homes.with_noun("record", "records")} removed\n"
    expect scenarios.count_files_containing("Zoe") == 0
    power_loss()
    expect old_files() == []
  })
}

test "whatever stops a purge, no notice repeats, and running it again finishes" with scenarios {
  with_office(() => {
    add([zoe_absent, yan_present])
    expect send_and_collect() == [listing(zoe_notice, "Zoe")]
    add([ana("absent")])
    later = files_from_2027()
    outcome = simulate(() => run_command(purge))
    if each(true, false) { power_loss() }
    expect files_from_2027() == later
    if outcome.exit_code == 0 { check_erased() }
    if each(true, false) {
      expect run_import([zoe_absent, yan_present]).stdout == "2 marks, 0 new\n"
      expect output(send_now) == "{notice}\n"
    }

    _ = output(purge)
    check_erased()
  })
}

test "whatever stops a purge, a letter that's owed still goes" with scenarios {
  with_office(() => {
    add([zoe_absent, yan_present])
    expect simulate(() => run_command(purge)).exit_code != 0
    expect output(send_now) == "{zoe_notice}\n"
  })
}

test "whatever stops an import, a purge leaves nothing of it" with scenarios {
  with_office(() => {
    begin_office()
    _ = simulate(() => run_import([zoe_absent, zoe_late]))
    _ = output(purge)
    check_erased()
  })
}

test "whatever stops a sender, a purge loses no notice and leaves no draft" with scenarios {
  with_office(() => {
    add([zoe_absent])
    _ = simulate(() => run_command(send_now))
    early = collect()
    expect run_command(purge).exit_code == if early.is_empty() { 1 } else { 0 }
    if not early.is_empty() { check_erased() }
    expect early + send_and_collect() == [listing(zoe_notice, "Zoe")]
    _ = output(purge)
    check_erased()
  })
}

test "a purge and an import act as if one ran after the other" with scenarios {
  with_office(() => {
    add([zoe_absent])
    _ = output(send_now)
    write_report("again.csv", [zoe_absent, "rivera,north,7007,Zoe,late,"])
    again = "import office again.csv"
    (first, second) = each((purge, again), (again, purge))
    check_concurrent(first, second, reads: [show, "show office rivera 2026-12-01"])
  })
}

test "purges that race an import and a sender leave nothing, and repeat no letter" with scenarios {
  with_office(() => {
    add([zoe_absent, yan_present])
    expect send_and_collect() == [listing(zoe_notice, "Zoe")]
    rows = [zoe_absent, yan_present.replace("chen", "lee"), "2027-01-06,rivera,north,1,Ana,absent,"]
    write_file("again.csv", timed_header + rows.join("\n"))
    commands = [purge, "import office again.csv", send_now, purge]
    outcomes = simulate(only: [], () => tasks.map(commands, command => run_command(command)))
    expect outcomes.all(outcome => outcome.exit_code == 0)
    remove_file("again.csv")
    check_erased()
    expect outcomes[2].stdout + output(send_now) == "{notice}\n"
  })
}

test "an import that was waiting for a household brings nothing back after a purge" with scenarios {
  with_office(() => {
    add([yan_present])
    stuck = hold(home_folder("chen"))
    write_report("zoe.csv", [zoe_absent.replace("rivera", "chen")])
    importing = start_command("import office zoe.csv")
    wait(1s)
    importing.signal(:stop)
    _ = take stuck
    expect output(purge) == "1 record removed\n"
    importing.signal(:cont)
    expect importing.wait_for_exit(1s) == 0 and importing.stderr() == left_out("2026-12-01")
    remove_file("zoe.csv")
    check_erased()
  })
}

test "a purge waits for what's claimed, and holds up nothing meanwhile" with scenarios {
  with_office(() => {
    add([yan_present, "2026-12-01,rivera,north,1,Ana,late,"])
    is_section = each(false, true)
    stuck = if is_section { hold(section_folder(ana_section)) } else { hold(home_folder("chen")) }
    purging = start_command(purge)
    expect purging.wait_for_exit(9s) is none and purging.stderr() == ""
    expect output("show office rivera 2026-12-01") == "no marks\n"
    add([ben("absent")])
    expect output(send_now) == "{notice}\n"
    expect purging.wait_for_exit(30s) is none
    _ = take stuck
    expect purging.wait_for_exit(1s) == 0 and purging.stdout() == "2 records removed\n"
    place = if is_section { "section {ana_section} of the register" } else { "chen" }
    expect purging.stderr() == "absence: waiting for {place}, which another process has claimed\n"
    check_erased()
  })
}

test "a purge doesn't call it success if an old day is first reported behind it" with scenarios {
  with_office(() => {
    add([yan_present])
    stuck = hold(home_folder("chen"))
    purging = start_command(purge)
    wait(1s)
    add([zoe_late.replace("12-01", "12-02")])
    _ = take stuck
    expect purging.wait_for_exit(1s) == 1
    expect purging.stderr() == "absence: the register still has 2026-12-02\n"
    expect output(purge) == "1 record removed\n"
    check_erased()
  })
}

test "any week's purges remove just the old records, and repeat no letter" (chores: List<Chore>)
    with scenarios {
  with_office(() => {
    begin_office()
    var records = Set<(Int, Household)>(), closed = Set<Int>(), posted = List<Text>()
    ending: List<Chore> = [:purge(2), :send, :purge(3)]
    for chore in chores + ending + chores + ending {
      match chore {
        :report(day, row) => {
          expect run_import(["2026-12-0{day},{row.text()},"]).exit_code == 0
          if not closed.has(day) { records.add((day, row.home)) }
        }
        :send => posted += output(send_now).lines().map(line => copy line)
        :purge(cutoff) => {
          old = records.keys().filter(((day, _)) => day < cutoff)
          owing = old.filter(((day, home)) => {
            output("show office {home.name} 2026-12-0{day}").contains("draft: ")
          })

          later = files_from(cutoff)
          outcome = run_command("purge office 2026-12-0{cutoff}")
          expect outcome.stdout
            == "{(old.size - owing.size).with_noun("record", "records")} removed\n"
          expect outcome.exit_code == if owing.is_empty() { 0 } else { 1 }
          expect files_from(cutoff) == later
          if owing.is_empty() {
            expect old_files().all(place => later.any(((kept, _)) => kept == place))
          }

          closed.extend(old.map(((day, _)) => day))
          records.retain(record => owing.has(record) or not old.has(record))
        }
      }
    }

    expect Set.of(posted).size == posted.size
  })
}
