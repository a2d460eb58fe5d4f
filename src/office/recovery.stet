// Tidies up after a process that was stopped in a household.
//
// A letter is sealed by one rename, which gives the draft its real name. So after a crash, a
// DATE.next without its draft means that the letter went, even if it has since been taken. The
// draft has to be in the tray already, since a power cut can leave a move between folders with both
// names.
part of office

// Whoever last held the household may have been stopped before a sync. Nothing may be decided or
// shown from what it left until a power cut can no longer take that back.
spec fn has_synced_household(case: Case) -> Bool {
  any Office.case_folder(_, asked) returned folder { asked == case and io.sync(folder) returned _ }
}

fn Office.has_draft(self, case: Case) -> Bool {
  Tray.all.any(tray => io.exists(@draft_file(tray, case)))
}

// Says whether a sender posted a letter, and was stopped before it could update the Record.
fn Office.has_unrecorded_letter(self, case: Case) -> Bool {
  io.exists(@next_file(case)) and not @has_draft(case)
}

// Makes the syncs that a stopped process may have left out. Otherwise a power cut could undo a mark
// that has been acted on, or bring back an old DATE.next, which a new draft would make look unsent.
fn Office.finish_syncs(self, case: Case) {
  io.sync(@case_folder(case))
  if @has_unrecorded_letter(case) {
    for tray in Tray.all { io.sync(@tray_folder(tray)) }
  }
}

// Tidies up after a sender that was stopped. A draft that never went is thrown away, since the
// child may turn up before the next sender comes.
fn Office.recover(self, case: Case) {
  @finish_syncs(case)
  if @has_draft(case) {
    io.remove(@next_file(case))  // In the other order, a crash would make the letter look sent.
    for tray in Tray.all { io.remove(@draft_file(tray, case)) }
  } else if io.exists(@next_file(case)) {
    io.rename(@next_file(case), @record_file(case))
  }
}
