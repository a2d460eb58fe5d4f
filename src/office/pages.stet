// Reads and saves the register's pages.
part of office

// A section's rows for one day. `saved` has the marks that their households held already.
pub data Batch { saved: List<Row> = [], reported: List<Row> = [] }

// How many of a day's rows were new, and the histories of the children that they're about.
pub data Entered { date: time.Date, added: Int, children: Map<Pupil, History> }

// Saves one section's rows in the register, and says what came of each day's.
pub fn Office.enter(self, section: Int, days: Map<time.Date, Batch>) -> Attempt<List<Entered>> {
  // A Page is read only once its section is claimed, and a power cut can't take it back.
  claim before read_page(_) {
    io.lock(shared: false) returned _ and has_synced_section(section)
  }

  io.make_folders(@section_folder(section), durable: false)
  :done(_lock) = try_lock(@section_folder(section)) else return :claimed

  io.sync_parent(@section_folder(section))
  io.sync(@section_folder(section))
  entered = tasks.map(days.keys(), max_tasks: cases_at_once, date => {
    @enter_day(section, date, days[date])
  })

  :done(entered)
}

spec fn has_synced_section(section: Int) -> Bool {
  any Office.section_folder(_, asked) returned folder {
    asked == section and io.sync(folder) returned _
  }
}

fn Office.enter_day(self, section: Int, date: time.Date, batch: Batch) -> Entered {
  // A mark that's counted as new has been saved.
  claim if succeeds and result.added > 0 { io.save(durable: true) returned _ }

  file = @page_file(section, date)
  saved = read_page(file)
  var page = Page.read(saved) catch e { fail Damaged { file: file.display(), problem: "{e}" } }
  for row in batch.saved { _ = page.add(row.case.household, row.mark) }
  var added = 0
  for row in batch.reported {
    invariant page.text.size >= saved.size + added

    if page.add(row.case.household, row.mark) { added += 1 }
  }

  if saved == register.blank_page.bytes and not @may_begin_page(date, batch) {
    added = 0  // The rows are left out, and only a saved row counts as new.
  } else if page.text.bytes != saved {
    io.save(file, page.text)
  }

  pupils = Set.of(batch.reported.map(row => row.mark.pupil))
  Entered { date, added, children: page.into_histories(pupils) }
}

// A new page for a closed day would bring back names that a purge has removed. It's only needed if
// a record that was kept has one of its children, since their marks reach that record through it.
fn Office.may_begin_page(self, date: time.Date, batch: Batch) -> Bool {
  not @is_closed(date) or batch.saved.any(row => @has_record(row.case))
}

fn read_page(file: Path) -> List<u8> {
  io.read(file) catch io.Error { reason: :missing, .. } { copy register.blank_page.bytes }
}
