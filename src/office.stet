// The folder that all imports and senders share.
//
//   households/HOUSEHOLD/            is locked by whoever works on that household
//   households/HOUSEHOLD/DATE.json   is the Day
import io
import json
import system
import ./day { Day }
import ./marks { Case, Mark }

pub type Office { top: Path }

// A saved Day can't be read. It's left as it is, since starting afresh could repeat a notice.
pub data Damaged { file: Text, problem: Text }

pub Damaged is Shown {
  fn text(self) -> LogLine { "{@file} is damaged: {system.unquoted_line(@problem)}" }
}

// The folder has to exist, so that a mistyped name can't start an office that nobody watches.
pub fn Office.open(top: Path) -> Office {
  found = io.stat(top) else fail io.error(top, :missing)
  if found.kind != :folder { fail io.error(top, :not_folder) }
  Office { top }
}

// Opens the office, and makes the folders that it needs. Each has a call of its own, since
// `make_folders` syncs only the deepest of those that an interrupted run has left.
pub fn Office.prepare(top: Path) -> Office {
  opened = Office.open(top)
  io.make_folders("{top}/households")
  opened
}

fn Office.household(self, case: Case) -> Path { "{@top}/households/{case.household}/" }

fn Office.day_file(self, case: Case) -> Path {
  "{@top}/households/{case.household}/{case.date}.json"
}

// Saves a case's marks, all or none, and returns how many were new.
pub fn Office.add_marks(self, case: Case, reported: [Mark]) -> Int {
  io.make_folders(@household(case))
  _lock = io.lock(@household(case))
  var saved = load(@day_file(case)), added = 0
  now = Clock.now()
  for mark in reported {
    if saved.record(mark, now) { added += 1 }
  }

  if added > 0 {
    io.save(@day_file(case), encode(saved))
  } else {
    io.sync(@household(case))  // Whoever saved these marks may have been killed before its sync.
  }

  added
}

// Returns a case as it stands, and changes nothing.
pub fn Office.look_up(self, case: Case) -> Day {
  if not io.exists(@household(case)) { return Day.new() }
  _lock = io.lock(@household(case), shared: true)
  load(@day_file(case))
}

fn load(file: Path) -> Day {
  saved = io.read(file) catch io.Error { reason: :missing, .. } { return Day.new() }
  json.decode_saved<Day>(saved) catch e { fail Damaged { file: file.display(), problem: "{e}" } }
}

fn encode(state: Day) -> Text { json.encode(state) + "\n" }
