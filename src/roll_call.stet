// Goes through every household, and finds the children who are missing on one day.
import time
import ./marks { Case, Id, Name, Pupil }
import ./office { Office }
import ./rounds { work_on_cases }
import ./stamps { Time }

// `away_since` is none for a child who's absent with no other kind of mark.
pub data Missing { pupil: Pupil, household: Id, name: Name, away_since: Time? }

// It isn't complete if some household couldn't be read, which has been logged.
pub data RollCall { missing: List<Missing>, is_complete: Bool }

fn missing_in(shared_folder: Office, case: Case) -> List<Missing> {
  shared_folder.saved_children(case).filter_map((pupil, child) => {
    away_since = child.away_since()
    if away_since is none and not child.is_absent() { return none }
    Missing { pupil, household: case.household, name: child.name, away_since }
  })
}

pub fn call_roll(shared_folder: Office, date: time.Date) -> RollCall {
  // It changes nothing, and takes no lock that could keep it or anyone else waiting.
  claim never uses files except [files.read]

  cases = shared_folder.households().map(household => Case { date, household })
  found = work_on_cases(cases, (case, edit problems) => {
    missing_in(shared_folder, case) catch e {
      problems.push("{e}")
      List<Missing>()
    }
  })

  var missing = found.outcomes.flat_map(((_, children)) => children)
  missing.sort_by(child => (child.pupil.school[..], child.pupil.student[..], child.household[..]))
  RollCall { missing, is_complete: not found.has_problems }
}
