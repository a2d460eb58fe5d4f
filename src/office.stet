// The folder that all imports, senders and purges share.
//
//   households/HOUSEHOLD/            is locked by whoever works on that household
//   households/HOUSEHOLD/DATE.json   is the Record
//   households/HOUSEHOLD/DATE.next   is the Record as it will be once a draft has gone
//   register/SECTION/                is locked by whoever works on that section's children
//   register/SECTION/DATE.csv        is a Page, which gets each row before any Record does
//   waiting/DATE.HOUSEHOLD           is an empty file, there whenever the Record owes a letter
//   closed/DATE                      is an empty file, there once a purge has begun on that day
//   TRAY/                            has the letters, until somebody takes them
//   TRAY/.DATE.HOUSEHOLD.draft       is a letter that's about to go
//
// A letter is sealed by one rename, which gives the draft its real name. So after a crash, a
// DATE.next without its draft means that the letter went, even if it has since been taken. The
// draft has to be in the tray already, since a power cut can leave a move between folders with both
// names.
//
// A closed day gets no new Record, since those that it had may be gone, along with what they knew
// of its letters. It gets a new Page only while one of its Records has a child who belongs there.
// That's checked under each folder's lock, so neither can appear behind a purge.
part removal

import file_watch
import io
import json
import system
import tasks
import time
import ./record { Child, Record, Letter }
import ./history { History }
import ./marks { Case, Id, Mark, Pupil, Row }
import ./register { Page }
import ./rounds { cases_at_once }
import ./wording

pub type Office { top: Path }

type Tray = outbox | officer

fn tray_for(letter: Letter) -> Tray {
  if letter is :notice(_) { :outbox } else { :officer }
}

// A saved Record or Page can't be read. It's left as it is, since starting afresh could repeat a
// notice or lose a child's home.
pub data Damaged { file: Text, problem: Text }

pub Damaged is Shown {
  fn text(self) -> LogLine { "{@file} is damaged: {system.unquoted_line(@problem)}" }
}

data NotAnOffice { folder: Text }

NotAnOffice is Shown {
  fn text(self) -> LogLine {
    "{@folder} is not an office, since no import or sender has been run in it"
  }
}

// The folder has to exist, so that a mistyped name can't start an office that nobody watches.
fn Office.at(top: Path) -> Office {
  found = io.stat(top) else fail io.error(top, :missing)
  if found.kind != :folder { fail io.error(top, :not_folder) }
  Office { top }
}

// Opens a folder as an office, whether or not it was one.
pub fn Office.start(top: Path) -> Office {
  opened = Office.at(top)
  opened.prepare()
  opened
}

// Opens a folder that's an office already. Any other would look like one where all is well.
pub fn Office.open(top: Path) -> Office {
  claim never uses files except [files.read]

  // Every build's imports and senders make both folders. But waiting/ is often empty, and may have
  // been tidied away.
  opened = Office.at(top)
  is_office = is_folder("{top}/households")
    and (is_folder(opened.waiting_folder())
      or opened.households().any(home => opened.has_any_record(home)))
  if not is_office { fail NotAnOffice { folder: top.display() } }
  opened
}

fn is_folder(path: Path) -> Bool { io.stat(path)?.kind == :folder }

fn Office.has_any_record(self, household: Id) -> Bool {
  folder = @household_folder(household)
  is_folder(folder) and io.list_names(folder).any(name => date_in(name) is not none)
}

// Makes the folders that the office needs. Each has a call of its own, since `make_folders` syncs
// only the deepest of those that an interrupted run has left.
pub fn Office.prepare(self) {
  for name in ["households", "register", "waiting", "closed"] { io.make_folders("{@top}/{name}") }
  for tray in Tray.all { io.make_folders(@tray_folder(tray)) }
}

fn Office.household_folder(self, household: Id) -> Path { "{@top}/households/{household}" }
fn Office.case_folder(self, case: Case) -> Path { @household_folder(case.household) }
fn Office.record_file(self, case: Case) -> Path { "{@case_folder(case)}/{case.date}.json" }
fn Office.next_file(self, case: Case) -> Path { "{@case_folder(case)}/{case.date}.next" }
fn Office.section_folder(self, section: Int) -> Path { "{@top}/register/{section}" }
fn Office.waiting_folder(self) -> Path { "{@top}/waiting" }
fn Office.flag_file(self, case: Case) -> Path { "{@waiting_folder()}/{case.date}.{case.household}" }
fn Office.closed_file(self, date: time.Date) -> Path { "{@top}/closed/{date}" }
fn Office.tray_folder(self, tray: Tray) -> Path { "{@top}/{tray.name}" }

fn Office.draft_file(self, tray: Tray, case: Case) -> Path {
  "{@tray_folder(tray)}/.{case.date}.{case.household}.draft"
}

fn Office.page_file(self, section: Int, date: time.Date) -> Path {
  "{@section_folder(section)}/{date}.csv"
}

fn flagged_case(name: Str) -> Case? {
  (date, household) = name.cut('.')
  Case { date: try time.Date.read(date), household: try Id.of(try household) }
}

fn flagged_cases(folder: Path) -> List<Case> {
  io.list_names(folder).filter_map(name => flagged_case(name))
}

pub fn Office.households(self) -> List<Id> {
  io.list_names("{@top}/households").filter_map(name => Id.of(name))
}

pub fn Office.is_closed(self, date: time.Date) -> Bool { io.exists(@closed_file(date)) }
pub fn Office.has_record(self, case: Case) -> Bool { io.exists(@record_file(case)) }

// Returns the cases that may owe a letter.
pub fn Office.waiting_cases(self) -> List<Case> { flagged_cases(@waiting_folder()) }

// Tells a sender of the cases that imports flag. An import opens and closes the flag even if it's
// there already, since a new mark may make a letter due sooner.
pub type FlagWatch { folder: Path, changes: file_watch.TreeWatch }

pub fn Office.watch_flags(self) -> FlagWatch {
  FlagWatch { folder: @waiting_folder(), changes: file_watch.watch_tree(@waiting_folder(), []) }
}

// Waits up to `limit` for cases to be flagged. If the system has dropped some changes, it returns
// every case that has a flag.
pub fn FlagWatch.next(edit self, limit: Duration) -> List<Case> {
  changes = tasks.limit_waits(limit, () => @changes.next()) else return []
  if changes.any(change => change.kind is :watch_ended) { fail io.error(@folder, :missing) }
  if changes.any(change => change.kind is :events_lost) { return flagged_cases(@folder) }
  closed = changes.filter(change => change.kind is :closed_after_write)
  closed.filter_map(change => flagged_case(system.decode_file_name(change.name)))
}

// A section's rows for one day. `saved` has the marks that their households held already.
pub data Batch { saved: List<Row> = [], reported: List<Row> = [] }

// How many of a day's rows were new, and the histories of the children that they're about.
pub data Entered { date: time.Date, added: Int, children: Map<Pupil, History> }

// Saves one section's rows in the register, and says what came of each day's. Returns none if
// another process has claimed the section.
pub fn Office.enter(self, section: Int, days: Map<time.Date, Batch>) -> List<Entered>? {
  // A Page is read only once its section is claimed, and a power cut can't take it back.
  claim before read_page(_) {
    io.lock(shared: false) returned _ and has_synced_section(section)
  }

  io.make_folders(@section_folder(section), durable: false)
  _lock = io.lock("{@section_folder(section)}/", 0s) catch io.Error { reason: :busy, .. } {
    return none
  }

  io.sync_parent(@section_folder(section))
  io.sync(@section_folder(section))
  tasks.map(days.keys(), max_tasks: cases_at_once, date => @enter_day(section, date, days[date]))
}

spec fn has_synced_section(section: Int) -> Bool {
  any Office.section_folder(_, asked) returned folder {
    asked == section and io.sync(folder) returned _
  }
}

fn Office.enter_day(self, section: Int, date: time.Date, batch: Batch) -> Entered {
  // A mark that's counted as new has been saved.
  claim if succeeds and result.added > 0 { io.save(durable: true) returned _ }

  file = @page_file(section, date)
  saved = read_page(file)
  var page = Page.read(saved) catch e { fail Damaged { file: file.display(), problem: "{e}" } }
  for row in batch.saved { _ = page.add(row.case.household, row.mark) }
  var added = 0
  for row in batch.reported {
    invariant page.text.size >= saved.size + added

    if page.add(row.case.household, row.mark) { added += 1 }
  }

  if saved == register.blank_page.bytes
      and @is_closed(date)
      and not batch.saved.any(row => @has_record(row.case)) {
    added = 0
  } else if page.text.bytes != saved {
    io.save(file, page.text)
  }

  pupils = Set.of(batch.reported.map(row => row.mark.pupil))
  Entered { date, added, children: page.into_histories(pupils) }
}

fn read_page(file: Path) -> List<u8> {
  io.read(file) catch io.Error { reason: :missing, .. } { copy register.blank_page.bytes }
}

// Whoever last held the household may have been stopped before a sync. Nothing may be decided or
// shown from what it left until a power cut can no longer take that back.
spec fn has_synced_household(case: Case) -> Bool {
  any Office.case_folder(_, asked) returned folder { asked == case and io.sync(folder) returned _ }
}

// Saves a case's marks, all or none, and returns how many it lacked. Returns none if another
// process has claimed the household.
pub fn Office.add_marks(self, case: Case, reported: [Mark]) -> Int? {
  // The Record is read only after its household has been claimed, and a stopped sender's work
  // tidied.
  claim before Office.recover(_, _) { io.lock(shared: false) returned _ }
  claim before load(_) { Office.recover(case: case) returned _ }
  claim before load(_) { has_synced_household(case) }

  // A Record that owes a letter is never saved before its flag.
  claim before io.save(_, _, _) {
    last Record.drafts returned owed
      and (owed.is_empty() or io.open_to_write(durable: true) returned _)
  }

  // A closed day takes marks only for the children that it has, and that's asked under the lock.
  claim before Office.is_closed(_, _) { io.lock(shared: false) returned _ }
  claim before Record.add_mark(record, mark, _) {
    Office.is_closed(date: case.date) returned false or record.children.has(mark.pupil)
  }

  // What's owed is worked out from all of the marks.
  claim before Record.add_mark(_, _, _) { Record.drafts never called }

  // A mark that's counted as new has been saved, even among others that aren't.
  claim if succeeds and result is some(count) and count > 0 { io.save(durable: true) returned _ }

  // It doesn't say that the marks are in if their save or sync has failed.
  claim if succeeds and result is not none {
    io.save(durable: true) returned _ or last io.sync returned _
  }

  claim if succeeds { io.save never failed and io.open_to_write never failed }

  io.make_folders(@case_folder(case), durable: false)
  _lock = io.lock("{@case_folder(case)}/", 0s) catch io.Error { reason: :busy, .. } { return none }
  io.sync_parent(@case_folder(case))  // After the lock, so that a busy household costs no sync.
  @recover(case)
  var record = load(@record_file(case)), added = 0
  (now, is_closed) = (Clock.now(), @is_closed(case.date))
  for mark in reported {
    // A Record that outlasts a purge may owe a letter, so it still has to hear of its own children.
    if is_closed and not record.children.has(mark.pupil) { continue }
    if record.add_mark(mark, now) { added += 1 }
  }

  // The flag comes first, so that a crash can't leave a letter that no sender will look for.
  if not record.drafts().is_empty() { io.open_to_write(@flag_file(case)).close() }
  if added > 0 { io.save(@record_file(case), encode(record)) }
  added
}

pub type Outcome =
  | posted(Text)  // A letter is now at this place, and there may be more to send.
  | settling(Duration)  // Nothing will be due sooner than this, unless a mark comes in.
  | outdated(List<Mark>)  // Nothing went, since the Record lacks these marks from the register.
  | claimed(Letter)  // It didn't go, since another process has claimed a section that it needs.
  | unreadable(Letter, LogLine)  // It didn't go, since a page that it needs has this problem.
  | all_skipped  // The only letters that are owed were skipped.
  | finished
  | busy  // Another process has claimed the household.

// Claims a household, and posts the case's next letter that's due and isn't among the `skipped`.
// The lock lasts from reading the marks until the letter has gone, so no mark can come in between.
pub fn Office.post_next(self, case: Case, settle: Duration, skipped: [Letter] = []) -> Outcome {
  proved require every letter in skipped { not letter.is_good_news() }

  // No section holds up good news. Only a claim on the household itself makes a case busy.
  claim if succeeds and result is :claimed(letter) | :unreadable(letter, _) {
    not letter.is_good_news() and not skipped.has(letter)
  }

  claim if succeeds and result is :busy { Office.recover never called }
  claim if succeeds and result is :all_skipped { not skipped.is_empty() }

  // A panic would stop the sender for every household, and again each time that it was started.
  claim never panics

  // The Record is read only after its household has been claimed, and a stopped sender's work
  // tidied.
  claim before Office.recover(_, _) { io.lock(shared: false) returned _ }
  claim before load(_) { Office.recover(case: case) returned _ }
  claim before load(_) { has_synced_household(case) }

  // A case is finished only once it owes nothing.
  claim if succeeds and result is :finished { last Record.drafts returned owed and owed.is_empty() }

  // What's written is the text of the letter that the Record sealed.
  claim before io.stage(_, written, _, _) {
    last Record.seal(settle: settle) returned some(sealed)
      and last wording.letter_text(case: case, letter: sealed) returned text
      and written == text.bytes
  }

  // `recover` relies on this order: the draft, then DATE.next, and only then the renames.
  claim before io.save(_, _, _) { io.stage(durable: true) returned _ }
  claim before io.rename(_, _, _) {
    if Office.recover returned _ { io.save(durable: true) returned _ }
  }

  // Each rename is synced before the next, and before the letter is called posted.
  claim before io.rename(_, _, _) { has_synced_renames() }
  claim if succeeds { has_synced_renames() }

  // A letter goes only if the register has no mark against it.
  claim before io.rename(_, _, _) {
    if Office.recover returned _ {
      last Record.seal returned some(sealed)
        and last Office.find_missed(letter: sealed) returned some(missed)
        and missed.is_empty()
    }
  }

  // It never waits inside a lock, even a shared one.
  claim before io.lock(_, wait, _) { wait == 0s }

  _lock = io.lock("{@case_folder(case)}/", 0s) catch io.Error { reason: :busy, .. } { return :busy }
  @recover(case)
  var record = load(@record_file(case))
  now = Clock.now()
  letter = record.seal(now, settle, skipped) else {
    if not record.drafts().is_empty() {
      return :settling(record.time_to_settle(now, settle) else return :all_skipped)
    }

    io.remove(@flag_file(case), durable: false)
    return :finished
  }

  (tray, name) = (tray_for(letter), wording.file_name(case, letter))
  posted: Path = "{@tray_folder(tray)}/{name}"
  io.stage(posted, wording.letter_text(case, record, letter), at: @draft_file(tray, case))
  io.save(@next_file(case), encode(record))

  // Each section has many other families' children, so it isn't held during any of these syncs.
  var sections = Map<Int, io.Lock>()
  found = @find_missed(case, record, letter, edit sections) catch e {
    return :unreadable(letter, "{e}")
  }

  missed = found else return :claimed(letter)
  if not missed.is_empty() { return :outdated(missed) }
  io.rename(@draft_file(tray, case), posted, durable: false)
  _ = take sections
  io.sync(@tray_folder(tray))
  prove has_synced_renames()
  io.rename(@next_file(case), @record_file(case))
  :posted("{tray.name}/{name}")
}

spec fn has_synced_renames() -> Bool {
  after io.rename(_, _, durable) returned _ {
    durable or any Office.tray_folder(_, _) returned folder { io.sync(folder) returned _ }
  }
}

// Returns the register's marks that the Record lacks, for the children in a letter. An import has
// yet to bring those here, and may have been stopped. If the letter reports an absence, their
// sections are left in `held`, so that no more can come. Returns none if an import has claimed one.
fn Office.find_missed(
  self,
  case: Case,
  record: Record,
  letter: Letter,
  edit held: Map<Int, io.Lock>,
) -> List<Mark>? {
  proved require every pupil in letter.pupils() { record.children.has(pupil) }

  // It returns no marks only if it has looked for each of those children, and found nothing new.
  claim if succeeds
      and result is some(missed)
      and missed.is_empty()
      and letter is :notice(_) | :follow_up(_) | :alert(_, _) {
    every pupil in letter.pupils() {
      any register.find_stamps(_, asked, home) returned found {
        asked == pupil
          and home == case.household
          and every stamp in found { record.children[pupil].has(stamp) }
      }
    }
  }

  // An absence isn't reported from a page that has failed its check.
  claim before register.find_stamps(_, asked, _) {
    letter.is_good_news() or last register.checked_extract(pupil: asked) returned _
  }

  // Nothing that's wrong with a section holds up good news.
  claim if letter.is_good_news() { succeeds and result is not none }

  var missed = List<Mark>()
  for pupil in letter.pupils() {
    child = record.children[pupil]
    section = register.section_of(pupil)
    file = @page_file(section, case.date)
    if letter.is_good_news() {
      // It too says whether the child is away, so it counts what it can read. They can't be, once a
      // mark without a time accounts for them.
      if child.latest_reversal()?.time is none { continue }
      missed.append(@find_lacked(read_page(file), case, pupil, child) catch _ { continue })
      continue
    }

    if not held.has(section) {
      io.make_folders(@section_folder(section), durable: false)
      held[section] = io.lock(
        "{@section_folder(section)}/",
        0s,
        shared: true,
      ) catch io.Error { reason: :busy, .. } {
        return none
      }
    }

    page = read_page(file)
    theirs = register.checked_extract(page, pupil) catch e {
      fail Damaged { file: file.display(), problem: "{e}" }
    }

    missed.append(@find_lacked(theirs, case, pupil, child))
  }

  missed
}

fn Office.find_lacked(self, page: [u8], case: Case, pupil: Pupil, child: Child) -> List<Mark> {
  found = register.find_stamps(page.utf8_lossy(), pupil, case.household)
  lacked = found.filter(stamp => not child.has(stamp))

  // The import may have been stopped before its sync, and the other homes rely on the register.
  if not lacked.is_empty() { io.sync(@section_folder(register.section_of(pupil))) }
  lacked.map(stamp => Mark { pupil, name: child.name, stamp })
}

fn Office.has_draft(self, case: Case) -> Bool {
  Tray.all.any(tray => io.exists(@draft_file(tray, case)))
}

// Says whether a sender posted a letter, and was stopped before it could update the Record.
fn Office.has_unrecorded_letter(self, case: Case) -> Bool {
  io.exists(@next_file(case)) and not @has_draft(case)
}

// Makes the syncs that a stopped process may have left out. Otherwise a power cut could undo a mark
// that has been acted on, or bring back an old DATE.next, which a new draft would make look unsent.
fn Office.finish_syncs(self, case: Case) {
  io.sync(@case_folder(case))
  if @has_unrecorded_letter(case) {
    for tray in Tray.all { io.sync(@tray_folder(tray)) }
  }
}

// Tidies up after a sender that was stopped. A draft that never went is thrown away, since the
// child may turn up before the next sender comes.
fn Office.recover(self, case: Case) {
  @finish_syncs(case)
  if @has_draft(case) {
    io.remove(@next_file(case))  // In the other order, a crash would make the letter look sent.
    for tray in Tray.all { io.remove(@draft_file(tray, case)) }
  } else if io.exists(@next_file(case)) {
    io.rename(@next_file(case), @record_file(case))
  }
}

// Returns a case as it stands, and changes nothing.
pub fn Office.look_up(self, case: Case) -> Record {
  claim never uses files except [files.read, io.lock, io.sync]
  claim before load(_) { io.lock returned _ }
  claim before load(_) { has_synced_household(case) }

  if not io.exists(@case_folder(case)) { return Record.new() }
  _lock = io.lock("{@case_folder(case)}/", shared: true)
  @finish_syncs(case)
  load(if @has_unrecorded_letter(case) { @next_file(case) } else { @record_file(case) })
}

// Returns a case as it was last saved, without waiting for its household. Its letters may be out of
// date, so it's only good for finding marks.
pub fn Office.saved_children(self, case: Case) -> Map<Pupil, Child> {
  load(@record_file(case)).children
}

fn load(file: Path) -> Record {
  saved = io.read(file) catch io.Error { reason: :missing, .. } { return Record.new() }
  json.decode_saved<Record>(saved) catch e { fail Damaged { file: file.display(), problem: "{e}" } }
}

fn encode(record: Record) -> Text { json.encode(record) + "\n" }
