// Removes the files of old days. Folders stay, since other processes lock them.
part of office

// A purge removes the days before `cutoff`. `closed` has those that it has closed already, and
// `pending` has the days that each household had a flag or a draft for.
pub data Plan { cutoff: time.Date, closed: Set<time.Date>, pending: Map<Id, Set<time.Date>> }

// How many records have gone, and what went wrong.
pub data Tally { removed: Int = 0, problems: List<LogLine> = [] }

spec fn are_old(days: Map<time.Date, List<Text>>, cutoff: time.Date) -> Bool {
  every date, names in days {
    date < cutoff and every name in names { date_in(name) == date }
  }
}

// Returns the names of a folder's files for each day before the cutoff.
fn old_files(folder: Path, cutoff: time.Date) -> Map<time.Date, List<Text>> {
  claim if succeeds { are_old(result, cutoff) }

  var found = Map<time.Date, List<Text>>()
  for name in take io.list_names(folder) {
    invariant are_old(found, cutoff)

    date = date_in(name) else continue
    if date < cutoff { found.get_or_insert(date, []).push(name) }
  }

  found
}

pub fn Office.old_pages(self, section: Int, cutoff: time.Date) -> List<time.Date> {
  old_files(@section_folder(section), cutoff).keys()
}

fn drafted_case(name: Str) -> Case? {
  flagged_case(try (try name.strip_prefix(".")).strip_suffix(".draft"))
}

// Returns the cases that have a flag or a draft. Such a case may have no Record.
pub fn Office.pending_cases(self) -> List<Case> {
  names = Tray.all.flat_map(tray => io.list_names(@tray_folder(tray)))
  @waiting_cases() + names.filter_map(name => drafted_case(name))
}

pub fn Office.close(self, date: time.Date) { io.open_to_write(@closed_file(date)).close() }

// Removes a household's old records.
pub fn Office.purge_household(self, household: Id, plan: Plan, edit tally: Tally) -> Attempt<()> {
  claim never uses files except [
    files.read,
    io.make_folders,
    io.lock,
    Office.close,
    Office.remove_record,
  ]
  claim never uses Log except [io.lock]

  // It looks only once it has the lock, so it can't miss a Record that an import was saving.
  claim before old_files(_, _) { io.lock(shared: false) returned _ }

  // It removes only days before the cutoff, and files that are named for them, once they're closed.
  claim before Office.remove_record(_, case, names) {
    case.date < plan.cutoff
      and (every name in names { date_in(name) == case.date })
      and (plan.closed.has(case.date) or Office.close(date: case.date) returned _)
  }

  folder = @household_folder(household)
  if plan.pending.has(household) { io.make_folders(folder, durable: false) }
  :done(_lock) = try_lock(folder) else return :claimed
  var days = old_files(folder, plan.cutoff)
  if plan.pending.get(household) is some(dates) {
    for date in dates {
      invariant are_old(days, plan.cutoff)

      if date < plan.cutoff { _ = days.get_or_insert(date, []) }
    }
  }

  for date, names in days {
    // A day from before there was a register is only found here.
    if not plan.closed.has(date) { @close(date) }
    case = Case { date, household }
    had_record = @remove_record(case, names) catch e {
      tally.problems.push("{system.unquoted_line(household)} on {date}: {e}")
      continue
    }

    if had_record { tally.removed += 1 }
  }

  :done(())
}

data OwesLetter {}

OwesLetter is Shown {
  fn text(self) -> LogLine {
    "it still owes a letter, so run a sender and then purge again"
  }
}

// Removes a case's flag and drafts, and these files from its household. Says if it had a Record.
fn Office.remove_record(self, case: Case, names: [Text]) -> Bool {
  // Apart from recovery, nothing goes while the case has a flag and owes a letter.
  claim never uses files except [files.read, Office.recover, Office.discard]
  claim before load(_) { Office.recover(case: case) returned _ }
  claim before Office.discard(_, _, _) {
    Office.is_flagged(case: case) returned false
      or (last Record.drafts returned owed and owed.is_empty())
  }

  is_flagged = @is_flagged(case)
  if is_flagged or @has_draft(case) { @recover(case) }

  // Without a flag it owes nothing, so it needn't be read, and may be damaged.
  if is_flagged and not load(@record_file(case)).drafts().is_empty() { fail OwesLetter {} }
  had_record = @has_record(case)
  @discard(case, names)
  had_record
}

fn Office.discard(self, case: Case, names: [Text]) {
  io.remove(@flag_file(case), durable: false)
  for name in names { io.remove("{@case_folder(case)}/{name}", durable: false) }
}

// Makes it last that records, flags and drafts have gone, even if a purge that was stopped removed
// them. A sync for each household would take as long as importing did.
pub fn Office.sync_removals(self, households: [Id]) {
  folders = households.map(household => @household_folder(household))
  io.sync_all(folders + Tray.all.map(tray => @tray_folder(tray)) + [@waiting_folder()])
}

// Removes a section's pages for these old days.
pub fn Office.purge_section(
  self,
  section: Int,
  cutoff: time.Date,
  dates: Set<time.Date>,
  edit tally: Tally,
) -> Attempt<()> {
  claim never uses Log except [io.lock]
  claim before old_files(_, _) { io.lock(shared: false) returned _ }

  folder = @section_folder(section)
  :done(_lock) = try_lock(folder) else return :claimed
  for date, names in old_files(folder, cutoff) {
    if not dates.has(date) { continue }
    for name in names {
      io.remove("{folder}/{name}", durable: false) catch e { tally.problems.push("{e}") }
    }
  }

  io.sync(folder)
  :done(())
}
