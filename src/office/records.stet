// Reads households' records, and adds marks to them.
part of office

// Saves a case's marks, all or none, and returns how many it lacked.
pub fn Office.add_marks(self, case: Case, reported: [Mark]) -> Attempt<Int> {
  // The Record is read only after its household has been claimed, and a stopped sender's work
  // tidied.
  claim before Office.recover(_, _) { io.lock(shared: false) returned _ }
  claim before load(_) { Office.recover(case: case) returned _ }
  claim before load(_) { has_synced_household(case) }

  // A Record that owes a letter is never saved before its flag.
  claim before io.save(_, _, _) {
    last Record.drafts returned owed
      and (owed.is_empty() or io.open_to_write(durable: true) returned _)
  }

  // A closed day takes marks only for the children that it has, and that's asked under the lock.
  claim before Office.is_closed(_, _) { io.lock(shared: false) returned _ }
  claim before Record.add_mark(record, mark, _) {
    Office.is_closed(date: case.date) returned false or record.children.has(mark.pupil)
  }

  // What's owed is worked out from all of the marks.
  claim before Record.add_mark(_, _, _) { Record.drafts never called }

  // A mark that's counted as new has been saved, even among others that aren't.
  claim if succeeds and result is :done(count) and count > 0 { io.save(durable: true) returned _ }

  // It doesn't say that the marks are in if their save or sync has failed.
  claim if succeeds and result is :done(_) {
    io.save(durable: true) returned _ or last io.sync returned _
  }

  claim if succeeds { io.save never failed and io.open_to_write never failed }

  io.make_folders(@case_folder(case), durable: false)
  :done(_lock) = try_lock(@case_folder(case)) else return :claimed
  io.sync_parent(@case_folder(case))  // After the lock, so that a busy household costs no sync.
  @recover(case)
  var record = load(@record_file(case)), added = 0
  (now, is_closed) = (Clock.now(), @is_closed(case.date))
  for mark in reported {
    // A Record that outlasts a purge may owe a letter, so it still has to hear of its own children.
    if is_closed and not record.children.has(mark.pupil) { continue }
    if record.add_mark(mark, now) { added += 1 }
  }

  // The flag comes first, so that a crash can't leave a letter that no sender will look for.
  if not record.drafts().is_empty() { io.open_to_write(@flag_file(case)).close() }
  if added > 0 { io.save(@record_file(case), encode(record)) }
  :done(added)
}

// Returns a case as it stands, and changes nothing.
pub fn Office.look_up(self, case: Case) -> Record {
  claim never uses files except [files.read, io.lock, io.sync]
  claim before load(_) { io.lock returned _ }
  claim before load(_) { has_synced_household(case) }

  if not io.exists(@case_folder(case)) { return Record.new() }
  _lock = io.lock("{@case_folder(case)}/", shared: true)
  @finish_syncs(case)
  load(if @has_unrecorded_letter(case) { @next_file(case) } else { @record_file(case) })
}

// Returns a case as it was last saved, without waiting for its household. Its letters may be out of
// date, so it's only good for finding marks.
pub fn Office.saved_children(self, case: Case) -> Map<Pupil, Child> {
  load(@record_file(case)).children
}

fn load(file: Path) -> Record {
  saved = io.read(file) catch io.Error { reason: :missing, .. } { return Record.new() }
  json.decode_saved<Record>(saved) catch e { fail Damaged { file: file.display(), problem: "{e}" } }
}

fn encode(record: Record) -> Text { json.encode(record) + "\n" }
