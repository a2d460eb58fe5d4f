// What the tests of the whole program do to its simulated machine.
import io
import time
import server/scenarios {
  CommandResult, main_host, read_file, read_file_bytes, remove_file, run_command, start_command,
  wait, write_file,
}
import ../marks { Id }
import ../register

// Commands

pub const show = "show office rivera 2027-01-06"
pub const send_now = "send office --settle 0s"
pub const list_missing = "missing office 2027-01-06"
pub const purge = "purge office 2027-01-06"

// Runs a command that has to succeed, and returns what it printed.
pub fn output(arguments: Str) -> Text {
  outcome = run_command(arguments)
  expect outcome.stderr == "" and outcome.exit_code == 0
  outcome.stdout
}

pub fn show_home(household: Str) -> Text { output("show office {household} 2027-01-06") }

// Posts what's due, and returns the letters' places in order of name.
pub fn send_sorted() -> List<Text> { output(send_now).lines().map(line => copy line).sorted() }

// Reports

pub const header = "date,household,school,student,name,mark\n"
pub const timed_header = "date,household,school,student,name,mark,time\n"

// Makes a report of rows such as Ana's. A row is for 2027-01-06 unless it begins with a date, and
// the report has a time column if its rows have a cell for one.
fn report_of(rows: [Text]) -> Text {
  lines = rows.map(row => {
    if time.Date.read(row.cut(',').0) is none { "2027-01-06,{row}\n" } else { "{row}\n" }
  })

  has_times = lines.any(line => line.count(",") == timed_header.count(","))
  "{if has_times { timed_header } else { header }}{lines.join("")}"
}

pub fn write_report(file: Str, rows: [Text]) { write_file(file, report_of(rows)) }

// It leaves no report on the disk to name the children, which the tests of purges rely on.
pub fn run_import(rows: [Text]) -> CommandResult {
  run_command("import office -", input: report_of(rows))
}

// Imports rows that have to be accepted.
pub fn add(rows: [Text]) {
  outcome = run_import(rows)
  expect outcome.stderr == "" and outcome.exit_code == 0
}

// What an import gives when all is well.
pub fn summary(line: Str) -> CommandResult { CommandResult { stdout: "{line}\n" } }

pub fn left_out(date: Str) -> Text {
  "absence: {date} has been purged, so its marks count only in records that were kept\n"
}

// Gets rows as far as the register and the Stones, and kills the import before the Riveras get
// them.
pub fn strand(rows: [Text]) {
  _stuck = hold(home_folder("rivera"))
  write_report("stranded.csv", rows)
  importing = start_command("import office stranded.csv")
  wait(1s)
  importing.signal(:kill)
}

// Letters

// Takes the letters away, as a mailer would, so that one that's posted again is seen again. Returns
// their places in order of name, outbox first, and a notice's as `listing` does. Given a household,
// it leaves the others' letters.
pub fn collect(household: Str? = none) -> List<Text> {
  var taken = List<Text>()
  for tray in ["outbox", "officer"] {
    for name in names_below("office/{tray}").sorted() {
      [date, home, ..] = name.split('.').list() else continue
      if name.starts_with(".") or home != (household else home) { continue }
      place = "{tray}/{name}"
      text = read_file("office/{place}") else panic("it was listed")
      expect text.contains("Household: {home}\nDate: {date}\n")
      remove_file("office/{place}")
      listed = text.lines().filter_map(line => line.strip_prefix("- ")?.cut(' ').0)
      taken.push(
        if tray == "outbox" { listing(place, listed.sorted().join(" and ")) } else { place }
      )
    }
  }

  taken
}

// A notice's place, and the first names of the children in it, such as "Ana and Ben".
pub fn listing(place: Str, names: Str) -> Text { "{place} for {names}" }

pub fn send_and_collect() -> List<Text> {
  _ = output(send_now)
  collect()
}

// The office's folders

// Makes just enough of an office to be opened, and leaves its other folders to the commands.
pub fn begin_office() {
  for folder in ["households", "waiting"] { write_file("office/{folder}/.keep", "") }
}

pub fn home_folder(household: Str) -> Path { "office/households/{household}" }
pub fn section_folder(section: Int) -> Path { "office/register/{section}" }

// Claims a household's or a section's folder, as a process that's stuck would, until the result is
// dropped.
pub fn hold(folder: Path) -> io.Lock {
  main_host().run_function(() => io.lock("{folder}/") catch _ { panic("it's there, and free") })
}

// Returns the names of all that's in a folder, and below it.
pub fn names_below(folder: Path) -> List<Text> {
  entries = main_host().run_function(() => {
    io.walk(folder, _ => true) catch _ { panic("the disk works") }
  })

  entries.map(entry => "{entry.name}")
}

// Returns the place and the text of each of the office's files.
pub fn office_files() -> List<(Text, Text)> {
  names_below("office").filter_map(place => (copy place, try read_file("office/{place}")))
}

pub fn section_of(school: Id, student: Id) -> Int {
  register.section_of(marks.Pupil { school, student })
}

pub fn page_in(section: Int, date: Str = "2027-01-06") -> Text {
  "office/register/{section}/{date}.csv"
}

// Cuts a page short by that many bytes, and returns what's left.
pub fn cut_page(page: Str, lost: Int) -> List<u8> {
  saved = read_file_bytes(page) else panic("an import saved it")
  left = copy saved[..saved.size - lost]
  write_file(page, left)
  left
}

// Writes a record as it was saved before there was a register, with Ana in a notice that has gone.
pub fn write_old_record(household: Str, statuses: Str) {
  pupil = `{"school":"north","student":"1"}`
  child = `{"name":"Ana Old","statuses":[` + statuses + `],"since":"2027-01-06T08:19:09.810535Z"}`
  sent = `{"notice":[ANA]}` + if statuses.contains("late") { `,{"correction":ANA}` } else { "" }
  saved = `{"children":[[ANA,` + child + `]],"sent":[` + sent + `]}`
  write_file("office/households/{household}/2027-01-06.json", saved.replace("ANA", pupil))
}

// Leaves the office's records as if they had been saved before there was a register.
pub fn remove_register() {
  for (place, _) in office_files() {
    if place.starts_with("register/") { remove_file("office/{place}") }
  }
}

// Purges

// Runs a purge that's kept waiting for the Chens until a sender has posted all that's owed.
pub fn purge_beside_sender() -> Int? {
  stuck = hold(home_folder("chen"))
  purging = start_command(purge)
  wait(1s)
  _ = output(send_now)
  _ = take stuck
  purging.wait_for_exit(1s)
}

// Returns the places of the files for days before 2027, apart from letters and closed/.
pub fn old_files() -> List<Text> {
  office_files().map(((place, _)) => place).filter(place => {
    place.contains("2026-") and not place.ends_with(".txt") and not place.starts_with("closed/")
  })
}

// This also looks at what a power cut could bring back.
pub fn check_erased() {
  expect old_files() == []
  for text in ["Zoe", "7007", "Yan", "8008"] { expect scenarios.count_files_containing(text) == 0 }
}
