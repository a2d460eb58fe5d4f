// Posts a household's letters, one at a time. recovery.stet says why the steps come in this order.
part of office

// What keeps a letter from going, though it's due.
pub type Obstacle = claimed_section | bad_page(LogLine)

pub type Outcome =
  | posted(Text)  // A letter is now at this place, and there may be more to send.
  | settling(Duration)  // Nothing will be due sooner than this, unless a mark comes in.
  | outdated(List<Mark>)  // Nothing went, since the Record lacks these marks from the register.
  | held_up(Letter, Obstacle)  // It didn't go, but those behind it may.
  | all_skipped  // The only letters that are owed were skipped.
  | nothing_owed
  | claimed  // Another process has claimed the household.

// Claims a household, and posts the case's next letter that's due and isn't among the `skipped`.
// The lock lasts from reading the marks until the letter has gone, so no mark can come in between.
pub fn Office.post_next(self, case: Case, settle: Duration, skipped: [Letter] = []) -> Outcome {
  proved require every letter in skipped { not letter.is_good_news() }

  // No section holds up good news. A case is `claimed` only if its household itself is.
  claim if succeeds and result is :held_up(letter, _) {
    not letter.is_good_news() and not skipped.has(letter)
  }

  claim if succeeds and result is :claimed { Office.recover never called }
  claim if succeeds and result is :all_skipped { not skipped.is_empty() }

  // A panic would stop the sender for every household, and again each time that it was started.
  claim never panics

  // The Record is read only after its household has been claimed, and a stopped sender's work
  // tidied.
  claim before Office.recover(_, _) { io.lock(shared: false) returned _ }
  claim before load(_) { Office.recover(case: case) returned _ }
  claim before load(_) { has_synced_household(case) }

  // It says that nothing is owed only if that's so.
  claim if succeeds and result is :nothing_owed {
    last Record.drafts returned owed and owed.is_empty()
  }

  // What's written is the text of the letter that the Record sealed.
  claim before io.stage(_, written, _, _) {
    last Record.seal(settle: settle) returned some(sealed)
      and last wording.letter_text(case: case, letter: sealed) returned text
      and written == text.bytes
  }

  // `recover` relies on this order: the draft, then DATE.next, and only then the renames.
  claim before io.save(_, _, _) { io.stage(durable: true) returned _ }
  claim before io.rename(_, _, _) {
    if Office.recover returned _ { io.save(durable: true) returned _ }
  }

  // Each rename is synced before the next, and before the letter is called posted.
  claim before io.rename(_, _, _) { has_synced_renames() }
  claim if succeeds { has_synced_renames() }

  // A letter goes only if the register has no mark against it.
  claim before io.rename(_, _, _) {
    if Office.recover returned _ {
      last Record.seal returned some(sealed)
        and last Office.find_missed(letter: sealed) returned :done(missed)
        and missed.is_empty()
    }
  }

  // It never waits inside a lock, even a shared one.
  claim before io.lock(_, wait, _) { wait == 0s }

  :done(_lock) = try_lock(@case_folder(case)) else return :claimed
  @recover(case)
  var record = load(@record_file(case))
  now = Clock.now()
  letter = record.seal(now, settle, skipped) else {
    if not record.drafts().is_empty() {
      return :settling(record.time_to_settle(now, settle) else return :all_skipped)
    }

    io.remove(@flag_file(case), durable: false)
    return :nothing_owed
  }

  (tray, name) = (tray_for(letter), wording.file_name(case, letter))
  posted: Path = "{@tray_folder(tray)}/{name}"
  io.stage(posted, wording.letter_text(case, record, letter), at: @draft_file(tray, case))
  io.save(@next_file(case), encode(record))

  // Each section has many other families' children, so it isn't held during any of these syncs.
  var sections = Map<Int, io.Lock>()
  found = @find_missed(case, record, letter, edit sections) catch e {
    return :held_up(letter, :bad_page("{e}"))
  }

  :done(missed) = found else return :held_up(letter, :claimed_section)
  if not missed.is_empty() { return :outdated(missed) }

  // This rename seals the letter, so the sections have to be held until it's done. Otherwise an
  // import could enter a mark after the search, for a child that the letter still calls absent.
  io.rename(@draft_file(tray, case), posted, durable: false)
  _ = take sections
  io.sync(@tray_folder(tray))
  prove has_synced_renames()  // That sync was the one for the seal.
  io.rename(@next_file(case), @record_file(case))
  :posted("{tray.name}/{name}")
}

spec fn has_synced_renames() -> Bool {
  after io.rename(_, _, durable) returned _ {
    durable or any Office.tray_folder(_, _) returned folder { io.sync(folder) returned _ }
  }
}

// Returns the register's marks that the Record lacks, for the children in a letter. An import has
// yet to bring those here, and may have been stopped. Any sections that it claims are left in
// `held`.
fn Office.find_missed(
  self,
  case: Case,
  record: Record,
  letter: Letter,
  edit held: Map<Int, io.Lock>,
) -> Attempt<List<Mark>> {
  proved require every pupil in letter.pupils() { record.children.has(pupil) }

  // It returns no marks only if it has looked for each of those children, and found nothing new.
  claim if succeeds
      and result is :done(missed)
      and missed.is_empty()
      and letter is :notice(_) | :follow_up(_) | :alert(_, _) {
    every pupil in letter.pupils() {
      any register.checked_stamps(_, asked, home) returned found {
        asked == pupil
          and home == case.household
          and every stamp in found { record.children[pupil].has(stamp) }
      }
    }
  }

  // An absence isn't reported from a page that hasn't been checked.
  claim before register.legible_stamps(_, _, _) { letter.is_good_news() }

  // Nothing that's wrong with a section holds up good news.
  claim if letter.is_good_news() { succeeds and result is :done(_) }

  if letter is :correction(pupil) | :all_clear(pupil) | :stand_down(pupil, _) {
    return :done(@missed_by_good_news(case, pupil, record.children[pupil]))
  }

  @missed_by_absences(case, record, letter.pupils(), edit held)
}

// Good news also says whether the child is away, so it counts the marks that it can read. But it
// claims no section, and goes without them if anything fails.
fn Office.missed_by_good_news(self, case: Case, pupil: Pupil, child: Child) -> List<Mark> {
  // A child can't be away once a mark without a time accounts for them.
  if child.latest_reversal()?.time is none { return [] }
  page = read_page(@page_file(register.section_of(pupil), case.date)) catch _ { return [] }
  @lacked(register.legible_stamps(page, pupil, case.household), pupil, child) catch _ { [] }
}

// An absence can't be reported while a mark against it could be hidden, or could still come. So
// each child's page has to pass its check, and their section stays in `held`.
fn Office.missed_by_absences(
  self,
  case: Case,
  record: Record,
  pupils: [Pupil],
  edit held: Map<Int, io.Lock>,
) -> Attempt<List<Mark>> {
  proved require every pupil in pupils { record.children.has(pupil) }

  var missed = List<Mark>()
  for pupil in pupils {
    section = register.section_of(pupil)
    if not held.has(section) {
      io.make_folders(@section_folder(section), durable: false)
      :done(lock) = try_lock(@section_folder(section), shared: true) else return :claimed
      held[section] = lock
    }

    file = @page_file(section, case.date)
    page = read_page(file)
    found = register.checked_stamps(page, pupil, case.household) catch e {
      fail Damaged { file: file.display(), problem: "{e}" }
    }

    missed.append(@lacked(found, pupil, record.children[pupil]))
  }

  :done(missed)
}

// Returns those of the marks that were found in the register that a child lacks.
fn Office.lacked(self, found: [Stamp], pupil: Pupil, child: Child) -> List<Mark> {
  lacked = found.filter(stamp => not child.has(stamp))

  // The import may have been stopped before its sync, and the other homes rely on the register.
  if not lacked.is_empty() { io.sync(@section_folder(register.section_of(pupil))) }
  lacked.map(stamp => Mark { pupil, name: child.name, stamp })
}
