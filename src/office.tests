import system { Disks, FakeDisk }
import unix { FakeWatch }
import ./stamps { Stamp, Status }

with Fs, Disk, Disks, FileInfo, FileControl = FakeDisk.new(), Watch = FakeWatch.new()

fn new_office() -> Office {
  io.make_folders("office")
  Office.start("office")
}

fn case_of(household: Id) -> Case {
  Case { date: time.Date.read("2027-01-06") else panic("it's a date"), household }
}

fn Office.mark(self, case: Case, status: Status) {
  pupil = marks.Pupil { school: "north", student: "1" }
  added = @add_marks(case, [Mark { pupil, name: "Ana", stamp: Stamp { status } }])
  expect added is :done(_)
}

test "a watch tells of each import that leaves a letter owed, and of no other" {
  shared_folder = new_office()
  shared_folder.mark(case_of("chen"), :absent)
  var flags = shared_folder.watch_flags()
  expect flags.next(1s) == []
  shared_folder.mark(case_of("okafor"), :present)
  shared_folder.mark(case_of("rivera"), :absent)
  expect flags.next(1s) == [case_of("rivera")]
  shared_folder.mark(case_of("chen"), :absent)  // Its flag is there already.
  expect flags.next(1s) == [case_of("chen")]
  expect flags.next(1s) == []
}

test "a watch that has lost events tells of every waiting case, and carries on" {
  shared_folder = new_office()
  waiting = [case_of("chen"), case_of("rivera")]
  for case in waiting { shared_folder.mark(case, :absent) }
  var flags = shared_folder.watch_flags()
  Watch.emit(-1, :events_lost, false, 0, "")
  expect flags.next(1s) == waiting
  shared_folder.mark(case_of("okafor"), :absent)
  expect flags.next(1s) == [case_of("okafor")]
}

test "a watch fails once its folder has gone, even if another has taken its place" {
  var flags = new_office().watch_flags()
  if each(true, false) {
    io.remove("office/waiting")
  } else {
    io.rename("office/waiting", "office/aside")
  }

  if each(true, false) { _ = new_office() }
  expect flags.next(1s) fails io.Error { reason: :missing, .. }
}

test "a case is found by its flag, whatever its date and household" {
  shared_folder = new_office()
  date = time.Date.read(each("0000-01-01", "2028-02-29", "9999-12-31")) else panic("it's a date")
  case = Case { date, household: each("-", "2027-01-06", "Ab_9".repeat(16)) }
  shared_folder.mark(case, :absent)
  for stray in ["notes", "2027-01-06", "2027-01-06.", "2027-01-06.a.b", "2027-02-30.a"] {
    io.save("office/waiting/{stray}", "")
  }

  expect shared_folder.waiting_cases() == [case]
}

// Posts a letter with the power set to fail after that many changes to the disk. `loss` picks which
// unsynced changes are gone when it comes back.
fn Office.post_until_power_cut(self, case: Case, changes: Int, loss: Int) {
  Disk.power_loss_after = changes
  _ = @post_next(case, 0s) catch _ { expect changes < enough_changes }
  Disk.restart(loss)
  Disk.power_loss_after = -1
}

// With this many, a sender can recover and post a letter. So the cuts reach every point in its
// work.
const enough_changes = 30

// Takes the Riveras' notice, as a mailer would, and returns how many it found.
fn take_notice() -> Int {
  file: Path = "office/outbox/2027-01-06.rivera.notice.txt"
  if not io.exists(file) { return 0 }
  expect io.read_text(file).ends_with("Please contact the attendance office.\n")
  io.remove(file)
  1
}

test "a second power cut, while the first is being tidied up, loses or repeats no notice" {
  (shared_folder, case) = (new_office(), case_of("rivera"))
  shared_folder.mark(case, :absent)
  loss = each(0..4)
  var notices = 0
  for _ in 0..2 {
    shared_folder.post_until_power_cut(case, each(0..=enough_changes), loss)
    notices += take_notice()
  }

  _ = shared_folder.post_next(case, 0s)
  expect notices + take_notice() == 1
  expect shared_folder.post_next(case, 0s) == :nothing_owed
  expect io.list_names("office/outbox") == []
}

// Takes every letter from both trays, as README.md asks a mailer to, and returns their names.
fn take_letters() -> List<Text> {
  var taken = List<Text>()
  for tray in Tray.all {
    names = io.list_names("office/{tray.name}").filter(name => not name.starts_with("."))
    if not names.is_empty() { io.sync("office/{tray.name}") }
    for name in names {
      io.remove("office/{tray.name}/{name}")
      taken.push(name.trim_prefix("2027-01-06.rivera.").trim_suffix(".txt"))
    }
  }

  taken
}

fn Office.post_all(self, case: Case) -> List<Text> {
  while @post_next(case, 0s) is :posted(_) {}
  take_letters()
}

fn Office.mark_twins(self, case: Case, status: Status) {
  twins: List<Id> = ["1", "2"]
  reported = twins.map(student => {
    Mark {
      pupil: marks.Pupil { school: "north", student },
      name: "A twin",
      stamp: Stamp { status },
    }
  })

  expect @add_marks(case, reported) is :done(_)
}

test "a sender that's stopped before its last sync, and then a power cut, repeat no letter" {
  (shared_folder, case) = (new_office(), case_of("rivera"))
  shared_folder.mark_twins(case_of("chen"), :absent)
  shared_folder.mark_twins(case, :absent)
  for told in [case_of("chen"), case] { _ = shared_folder.post_next(told, 0s) }
  for told in [case_of("chen"), case] { shared_folder.mark_twins(told, :late) }
  changes_before = Disk.changes_tried
  _ = shared_folder.post_next(case_of("chen"), 0s)
  changes_per_correction = Disk.changes_tried - changes_before
  io.remove("office/outbox/2027-01-06.chen.notice.txt")
  io.remove("office/officer/2027-01-06.chen.north.1.correction.txt")

  Disk.failing_changes = [changes_per_correction - 1]
  expect shared_folder.post_next(case, 0s) fails _
  expect take_letters() == ["notice", "north.1.correction"]
  shared_folder.post_until_power_cut(case, each(0..=enough_changes), 0)
  expect shared_folder.post_all(case) == ["north.2.correction"]
}

// Does some work, unless it's killed after that many changes to the disk. Unlike a power cut, that
// leaves changes that the next process can see, and that a power cut could still take back.
fn until_killed<E>(changes: Int, work: fn() fails E) {
  Disk.failing_changes = [changes] + List.filled(enough_changes, 0)
  work() catch _ { expect changes < enough_changes }
  Disk.failing_changes = []
}

test "a kill and then a power cut, wherever they fall, lose or repeat no correction" {
  set_time_limit(120s)
  (shared_folder, case) = (new_office(), case_of("rivera"))
  shared_folder.mark_twins(case, :absent)
  expect shared_folder.post_all(case) == ["notice"]
  shared_folder.mark_twins(case, :late)

  until_killed(each(0..=enough_changes), () => { _ = shared_folder.post_next(case, 0s) })

  // A mailer's sync could hide one that the next sender left out.
  var letters = if each(true, false) { take_letters() } else { List<Text>() }
  shared_folder.post_until_power_cut(case, each(0..=enough_changes), each(0..4))
  letters += take_letters()
  expect letters + shared_folder.post_all(case) == ["north.1.correction", "north.2.correction"]
}

test "a power cut takes back nothing that was looked up, wherever earlier work was killed" {
  set_time_limit(120s)
  (shared_folder, case) = (new_office(), case_of("rivera"))
  shared_folder.mark(case, :absent)
  until_killed(each(0..=enough_changes), () => { _ = shared_folder.post_next(case, 0s) })
  until_killed(each(0..=enough_changes), () => shared_folder.mark(case, :late))
  shown = wording.summary(shared_folder.look_up(case))
  Disk.restart(each(0..4))
  expect wording.summary(shared_folder.look_up(case)) == shown
}
