// Drops a report's marks into their households' folders.
import ./marks { Case, Mark }
import ./office { Office, map_cases }

// Returns how many marks were new, or none if some may not have been saved. A household that fails,
// or that a stuck process has claimed, doesn't keep the others' marks out.
pub fn add_all(shared_folder: Office, report: Map<Case, List<Mark>>) -> Int? {
  first = add_each(shared_folder, report, report.keys(), 0s)
  second = add_each(shared_folder, report, first.claimed, forever)
  if first.has_failed or second.has_failed or not second.claimed.is_empty() { return none }
  first.added + second.added
}

// `claimed` has the cases that another process held for all of the wait.
type Tally { added: Int = 0, claimed: List<Case> = [], has_failed: Bool = false }

type Attempt = added(Int) | busy | failed

fn add_each(
  shared_folder: Office,
  report: Map<Case, List<Mark>>,
  cases: [Case],
  wait: Duration,
) -> Tally {
  attempts = map_cases(cases, case => attempt(shared_folder, case, report[case], wait))
  var tally = Tally {}
  for (case, outcome) in attempts {
    match outcome {
      :added(count) => tally.added += count
      :busy => tally.claimed.push(case)
      :failed => tally.has_failed = true
    }
  }

  tally
}

fn attempt(shared_folder: Office, case: Case, reported: [Mark], wait: Duration) -> Attempt {
  added = shared_folder.add_marks(case, reported, wait) catch e {
    Log.line("absence: {case.household} on {case.date}: {e}")
    return :failed
  }

  :added(added else return :busy)
}
