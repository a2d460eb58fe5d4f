// Enters a report's rows in the register, and then takes the marks to the homes where they count.
//
// The register puts racing imports in order. Of one that reverses an absence and one that names
// another home, the later sees what the earlier did, and takes the child's marks to that home.
import time
import ./history { History }
import ./marks { Case, Mark, Pupil, Row }
import ./office { Batch, Damaged, Office }
import ./register { section_of }
import ./rounds { retry_claimed, work_on_cases }

type Import {
  unentered: Map<Int, Map<time.Date, Batch>> = Map(),  // by section
  histories: Map<(time.Date, Pupil), History> = Map(),
  // The children whose marks each case still has to get, in the order that it will list them.
  undelivered: Map<Case, List<Pupil>> = Map(),
  added: Int = 0,
  has_failed: Bool = false,
}

// Returns how many marks were new, or none if some may not have been saved. A household that fails,
// or that a stuck process has claimed, doesn't keep the others' marks out.
pub fn add_all(shared_folder: Office, report: [Row]) -> Int? {
  closed_at_first = closed_days(shared_folder, report)
  added = add_rows(shared_folder, report, closed_at_first)
  added_later = catch_up_with_purge(shared_folder, report, closed_at_first)
  (try added) + (try added_later)
}

// `closed` has those of the report's days that a purge has closed.
fn add_rows(shared_folder: Office, report: [Row], closed: [time.Date]) -> Int? {
  var job = Import {}
  for row in report {
    job.batch_for(row).reported.push(row)
    job.undelivered.get_or_insert(row.case, []).push(row.mark.pupil)
  }

  for case in job.undelivered.keys() {
    // A record that can't be read is reported when it's delivered to, and its rows still count
    // elsewhere.
    job.add_saved_marks(shared_folder, case, Set.of(job.undelivered[case])) catch _ {}
  }

  if not closed.is_empty() { job.search_kept_records(shared_folder, report, closed) }
  retry_claimed(() => {
    // One section at a time, since an import that's stopped keeps others out of those it holds.
    for section in job.unentered.keys() { job.enter(shared_folder, section) }
    job.deliver(shared_folder)
    job.undelivered.map((case, _) => case.household)
  })

  if job.has_failed { none } else { job.added }
}

fn Import.batch_for(edit self, row: Row) -> edit Batch {
  @unentered.get_or_insert(section_of(row.mark.pupil), Map()).get_or_insert(row.case.date, Batch {})
}

// A record may have marks for these children that the register lacks, as when it was saved before
// there was one. They go in ahead of the report's rows, so that they aren't counted as new.
fn Import.add_saved_marks(edit self, shared_folder: Office, case: Case, pupils: Set<Pupil>) {
  for pupil, child in shared_folder.saved_children(case) {
    if not pupils.has(pupil) { continue }
    for mark in child.marks {
      row = Row { case, mark: Mark { pupil, name: child.name, stamp: mark.stamp } }
      @batch_for(row).saved.push(row)
    }
  }
}

// Enters a section's rows, unless it's claimed, and finds the other homes that they count in.
fn Import.enter(edit self, shared_folder: Office, section: Int) {
  entered = shared_folder.enter(section, @unentered[section]) catch e {
    Log.line("absence: {e}")
    @has_failed = true
    _ = @unentered.swap_remove(section)
    return
  }

  :done(days) = take entered else return
  batches = @unentered.swap_remove(section) else panic("the section was still to be entered")
  for day in take days {
    date = day.date
    @added += day.added

    // A reversal goes round even if it isn't new, since an earlier import may have been stopped.
    var shared_children = Set<Pupil>()
    for row in batches[date].reported {
      if row.mark.stamp.status != :absent and day.children[row.mark.pupil].homes.size > 1 {
        shared_children.add(row.mark.pupil)
      }
    }

    for pupil in shared_children {
      for household, _ in day.children[pupil].homes {
        @undelivered.get_or_insert(Case { date, household }, []).push(pupil)
      }
    }

    for pupil, child in take day.children { @histories[(date, pupil)] = child }
  }
}

// Tries once to save each case's marks.
fn Import.deliver(edit self, shared_folder: Office) {
  deliveries = work_on_cases(@undelivered.keys(), (case, edit problems) => {
    @deliver_to(shared_folder, case) catch e {
      problems.push("{e}")
      Delivery.failed
    }
  })

  for (case, outcome) in deliveries.outcomes {
    if outcome is :failed { @has_failed = true }
    if outcome is not :claimed { _ = @undelivered.swap_remove(case) }
  }
}

type Delivery = saved | claimed | failed

// A case is saved whole, so it waits for all of its children's sections, and fails with any.
fn Import.deliver_to(self, shared_folder: Office, case: Case) -> Delivery {
  var counted = List<Mark>()
  for pupil in Set.of(@undelivered[case]) {
    child = @histories.get((case.date, pupil)) else {
      return if @unentered.has(section_of(pupil)) { :claimed } else { :failed }
    }

    home = child.homes[case.household]
    for stamp in home.stamps { counted.push(Mark { pupil, name: home.name, stamp }) }
  }

  if shared_folder.add_marks(case, counted) is :claimed { :claimed } else { :saved }
}

// The rest is only for days that a purge has closed.

fn closed_days(shared_folder: Office, report: [Row]) -> List<time.Date> {
  Set.of(report.map(row => row.case.date)).keys().filter(date => shared_folder.is_closed(date))
}

// A closed day keeps no row for a home to find later. So every record that it still has is searched
// for the report's children, in case the register doesn't know of that home.
fn Import.search_kept_records(
  edit self,
  shared_folder: Office,
  report: [Row],
  closed: [time.Date],
) {
  var reported = Map.of(closed, date => (date, Set<Pupil>()))
  for row in report {
    if edit reported.get(row.case.date) is some(pupils) { pupils.add(row.mark.pupil) }
  }

  for household in shared_folder.households() {
    for date, pupils in reported {
      case = Case { date, household }
      {
        if shared_folder.has_record(case) { @add_saved_marks(shared_folder, case, pupils) }
      } catch e {
        // A damaged record takes no marks, and is reported if any are delivered to it.
        if e is Damaged(_) { continue }
        Log.line("absence: {household} on {date}: {e}")
        @has_failed = true
      }
    }
  }
}

// If a purge closed a day during the import, its kept records have yet to be searched, so its rows
// are added again. Logs each closed day, and returns what `add_rows` does.
fn catch_up_with_purge(shared_folder: Office, report: [Row], closed_at_first: [time.Date]) -> Int? {
  closed = closed_days(shared_folder, report)
  overtaken = closed.filter(date => not closed_at_first.has(date))
  rows = report.filter(row => overtaken.has(row.case.date))
  added: Int? = if rows.is_empty() { 0 } else { add_rows(shared_folder, rows, overtaken) }
  for date in closed {
    Log.line("absence: {date} has been purged, so its marks count only in records that were kept")
  }

  added
}
