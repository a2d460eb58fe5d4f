// The folder that all imports, senders and purges share. This file opens it and knows its layout,
// and the parts in office/ do the work in it.
//
//   households/HOUSEHOLD/            is locked by whoever works on that household
//   households/HOUSEHOLD/DATE.json   is the Record
//   households/HOUSEHOLD/DATE.next   is the Record as it will be once a draft has gone
//   register/SECTION/                is locked by whoever works on that section's children
//   register/SECTION/DATE.csv        is a Page, which gets each row before any Record does
//   waiting/DATE.HOUSEHOLD           is an empty file, there whenever the Record owes a letter
//   closed/DATE                      is an empty file, there once a purge has begun on that day
//   TRAY/                            has the letters, until somebody takes them
//   TRAY/.DATE.HOUSEHOLD.draft       is a letter that's about to go
//
// A closed day gets no new Record, since those that it had may be gone, along with what they knew
// of its letters. It gets a new Page only while one of its Records has a child who belongs there.
// That's checked under each folder's lock, so neither can appear behind a purge.
part office/pages, office/posting, office/records, office/recovery, office/removal, office/watching

import file_watch
import io
import json
import system
import tasks
import time
import ./history { History }
import ./marks { Case, Id, Mark, Pupil, Row }
import ./record { Child, Letter, Record }
import ./register { Page }
import ./rounds { cases_at_once }
import ./stamps { Stamp }
import ./wording

pub type Office { top: Path }

// What came of work that has to claim a household or a section. It's `claimed` if another process
// has that folder, and then nothing was done.
pub type Attempt<T> = done(T) | claimed

// Claims a folder until the lock is dropped. It never waits, so that a task isn't kept from the
// free folders by a stuck one.
fn try_lock(folder: Path, shared: Bool = false) -> Attempt<io.Lock> {
  :done(io.lock("{folder}/", 0s, shared) catch io.Error { reason: :busy, .. } { return :claimed })
}

type Tray = outbox | officer

fn tray_for(letter: Letter) -> Tray {
  if letter is :notice(_) { :outbox } else { :officer }
}

// A saved Record or Page can't be read. It's left as it is, since starting afresh could repeat a
// notice or lose a child's home.
pub data Damaged { file: Text, problem: Text }

pub Damaged is Shown {
  fn text(self) -> LogLine { "{@file} is damaged: {system.unquoted_line(@problem)}" }
}

data NotAnOffice { folder: Text }

NotAnOffice is Shown {
  fn text(self) -> LogLine {
    "{@folder} is not an office, since no import or sender has been run in it"
  }
}

// The folder has to exist, so that a mistyped name can't start an office that nobody watches.
fn Office.at(top: Path) -> Office {
  found = io.stat(top) else fail io.error(top, :missing)
  if found.kind != :folder { fail io.error(top, :not_folder) }
  Office { top }
}

// Opens a folder as an office, whether or not it was one.
pub fn Office.start(top: Path) -> Office {
  opened = Office.at(top)
  opened.prepare()
  opened
}

// Opens a folder that's an office already. Any other would look like one where all is well.
pub fn Office.open(top: Path) -> Office {
  claim never uses files except [files.read]

  // Every build's imports and senders make both folders. But waiting/ is often empty, and may have
  // been tidied away.
  opened = Office.at(top)
  is_office = is_folder("{top}/households")
    and (is_folder(opened.waiting_folder())
      or opened.households().any(home => opened.has_any_record(home)))
  if not is_office { fail NotAnOffice { folder: top.display() } }
  opened
}

fn is_folder(path: Path) -> Bool { io.stat(path)?.kind == :folder }

fn Office.has_any_record(self, household: Id) -> Bool {
  folder = @household_folder(household)
  is_folder(folder) and io.list_names(folder).any(name => date_in(name) is not none)
}

// Makes the folders that the office needs. Each has a call of its own, since `make_folders` syncs
// only the deepest of those that an interrupted run has left.
pub fn Office.prepare(self) {
  for name in ["households", "register", "waiting", "closed"] { io.make_folders("{@top}/{name}") }
  for tray in Tray.all { io.make_folders(@tray_folder(tray)) }
}

fn Office.household_folder(self, household: Id) -> Path { "{@top}/households/{household}" }
fn Office.case_folder(self, case: Case) -> Path { @household_folder(case.household) }
fn Office.record_file(self, case: Case) -> Path { "{@case_folder(case)}/{case.date}.json" }
fn Office.next_file(self, case: Case) -> Path { "{@case_folder(case)}/{case.date}.next" }
fn Office.section_folder(self, section: Int) -> Path { "{@top}/register/{section}" }
fn Office.waiting_folder(self) -> Path { "{@top}/waiting" }
fn Office.flag_file(self, case: Case) -> Path { "{@waiting_folder()}/{case.date}.{case.household}" }
fn Office.closed_file(self, date: time.Date) -> Path { "{@top}/closed/{date}" }
fn Office.tray_folder(self, tray: Tray) -> Path { "{@top}/{tray.name}" }

fn Office.draft_file(self, tray: Tray, case: Case) -> Path {
  "{@tray_folder(tray)}/.{case.date}.{case.household}.draft"
}

fn Office.page_file(self, section: Int, date: time.Date) -> Path {
  "{@section_folder(section)}/{date}.csv"
}

// Returns the day that a file belongs to. A save that was killed leaves a hidden copy, whose name
// begins with a dot and then the name of the file.
fn date_in(name: Str) -> time.Date? { time.Date.read(name.trim_prefix(".").cut('.').0) }

fn flagged_case(name: Str) -> Case? {
  (date, household) = name.cut('.')
  Case { date: try time.Date.read(date), household: try Id.of(try household) }
}

fn flagged_cases(folder: Path) -> List<Case> {
  io.list_names(folder).filter_map(name => flagged_case(name))
}

pub fn Office.households(self) -> List<Id> {
  io.list_names("{@top}/households").filter_map(name => Id.of(name))
}

pub fn Office.sections(self) -> List<Int> {
  io.list_names("{@top}/register").filter_map(name => name.parse_digits(10))
}

pub fn Office.is_closed(self, date: time.Date) -> Bool { io.exists(@closed_file(date)) }
pub fn Office.has_record(self, case: Case) -> Bool { io.exists(@record_file(case)) }
fn Office.is_flagged(self, case: Case) -> Bool { io.exists(@flag_file(case)) }

// Returns the cases that may owe a letter.
pub fn Office.waiting_cases(self) -> List<Case> { flagged_cases(@waiting_folder()) }
