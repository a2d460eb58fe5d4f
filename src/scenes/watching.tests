// Senders that keep running.
import server/scenarios { move_clock, read_file, run_command, start_command, wait, write_file }
import ../main { with_office }
import ./helpers { add, collect, cut_page, listing, send_now }
import ./samples {
  ana, ana_alert, ana_correction, ana_leaves, ana_stand_down, ben, ben_2002_page, notice,
}

test "watching senders post a notice when it settles, and a correction at once" with scenarios {
  with_office(() => {
    add([ana("absent")])
    senders = [start_command("send office --watch"), start_command("send office --watch")]
    wait(90s)
    add([ben("absent")])
    wait(598s)
    expect collect() == []
    wait(4s)
    expect collect() == [listing(notice, "Ana and Ben")]
    add([ana("late")])
    wait(2s)
    expect collect() == [ana_correction]
    wait(20m)
    expect collect() == []
    expect senders.flat_map(sender => sender.stdout().lines().map(line => copy line)).sorted()
      == [ana_correction, notice]
    expect senders.all(sender => sender.exit_code() is none and sender.stderr() == "")
  })
}

test "a watching sender posts an alert when it settles, and a stand-down at once" with scenarios {
  with_office(() => {
    add(ana_leaves[..1])
    sender = start_command("send office --watch")
    wait(1h + 30s)
    add(ana_leaves)
    wait(598s)
    expect sender.stdout() == ""
    wait(4s)
    expect sender.stdout() == "{ana_alert}\n"
    add([ana("late")])
    wait(2s)
    expect sender.stdout() == "{ana_alert}\n{ana_stand_down}\n" and sender.stderr() == ""
  })
}

test "a watching sender catches up within a minute when the clock is set" with scenarios {
  with_office(() => {
    add([ana("absent")])
    _ = start_command("send office --watch")
    wait(10s)
    expect collect() == []
    move_clock(each(1h, -1h))
    wait(1m)
    expect collect() == [listing(notice, "Ana")]
  })
}

test "a watching sender reports a damaged record, and sends it once it's mended" with scenarios {
  with_office(() => {
    add([ana("absent")])
    file = "office/households/rivera/2027-01-06.json"
    saved = read_file(file) else panic("the import saved it")
    write_file(file, "oops")
    expect run_command(send_now).exit_code == 1
    sender = start_command("{send_now} --watch")
    wait(10s)
    expect sender.stderr().contains("is damaged") and collect() == []
    write_file(file, saved)
    wait(1m)
    expect collect() == [listing(notice, "Ana")]
  })
}

test "a watching sender posts an alert on time beside a notice whose page is damaged"
    with scenarios {
  with_office(() => {
    add(["rivera,south,2002,Ben Rivera,absent,"])
    _ = cut_page(ben_2002_page, 1)
    wait(1m)
    sender = start_command("send office --settle 20s --watch")
    wait(1s)
    add(ana_leaves)
    wait(19s)
    expect sender.stdout() == "" and sender.stderr().contains("is damaged")
    wait(2s)
    expect sender.stdout() == "{ana_alert}\n"
  })
}
