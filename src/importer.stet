// Enters a report's rows in the register, and then takes the marks to the homes where they count.
//
// The register puts racing imports in order. Of one that reverses an absence and one that names
// another home, the later sees what the earlier did, and takes the child's marks to that home.
import time
import ./history { History }
import ./marks { Case, Mark, Pupil, Row }
import ./office { Office, retry_claimed, work_on_cases }
import ./register { section_of }

type Import {
  unentered: Map<Int, List<Row>>,  // by section
  histories: Map<(time.Date, Pupil), History> = Map(),
  // The children whose marks each case still has to get, in the order that it will list them.
  undelivered: Map<Case, List<Pupil>> = Map(),
  added: Int = 0,
  has_failed: Bool = false,
}

// Returns how many marks were new, or none if some may not have been saved. A household that fails,
// or that a stuck process has claimed, doesn't keep the others' marks out.
pub fn add_all(shared_folder: Office, report: [Row]) -> Int? {
  var job = Import { unentered: report.group_by(row => section_of(row.mark.pupil)) }
  for row in report {
    job.undelivered.get_or_insert(row.case, []).push(row.mark.pupil)
  }

  retry_claimed(job.undelivered.keys(), _ => {
    // One section at a time, since an import that's stopped keeps others out of those it holds.
    for section in job.unentered.keys() { job.enter(shared_folder, section) }
    job.deliver(shared_folder)
    job.undelivered.keys()
  })

  if job.has_failed { none } else { job.added }
}

// Enters a section's rows, unless it's claimed, and finds the other homes that they count in.
fn Import.enter(edit self, shared_folder: Office, section: Int) {
  entered = shared_folder.enter(section, @unentered[section]) catch e {
    Log.line("absence: {e}")
    @has_failed = true
    _ = @unentered.swap_remove(section)
    return
  }

  days = take entered else return
  for day in take days {
    @added += day.added
    for pupil, child in day.children { @histories[(day.date, pupil)] = child }
  }

  // A reversal goes round even if it isn't new, since an earlier import may have been stopped.
  rows = @unentered.swap_remove(section) else panic("the section was still to be entered")
  reversals = rows.filter(row => row.mark.status != :absent)
  for (date, pupil) in Set.of(reversals.map(row => (row.case.date, row.mark.pupil))) {
    for household, _ in @histories[(date, pupil)].homes {
      @undelivered.get_or_insert(Case { date, household }, []).push(pupil)
    }
  }
}

// Tries once to save each case's marks.
fn Import.deliver(edit self, shared_folder: Office) {
  attempts = work_on_cases(@undelivered.keys(), (case, edit problems) => {
    @attempt(shared_folder, case) catch e {
      problems.push("{e}")
      Attempt.failed
    }
  })

  for (case, outcome) in attempts.outcomes {
    if outcome is :failed { @has_failed = true }
    if outcome is not :busy { _ = @undelivered.swap_remove(case) }
  }
}

type Attempt = saved | busy | failed

// A case is saved whole, so it waits for all of its children's sections, and fails with any.
fn Import.attempt(self, shared_folder: Office, case: Case) -> Attempt {
  var counted = List<Mark>()
  for pupil in Set.of(@undelivered[case]) {
    child = @histories.get((case.date, pupil)) else {
      return if @unentered.has(section_of(pupil)) { :busy } else { :failed }
    }

    home = child.homes[case.household]
    for status in home.statuses { counted.push(Mark { pupil, name: home.name, status }) }
  }

  if shared_folder.add_marks(case, counted) is none { :busy } else { :saved }
}
