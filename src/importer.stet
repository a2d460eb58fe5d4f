// Drops a report's marks into their households' folders.
import ./marks { Case, Mark }
import ./office { Office, retry_claimed, work_on_cases }

// Returns how many marks were new, or none if some may not have been saved. A household that fails,
// or that a stuck process has claimed, doesn't keep the others' marks out.
pub fn add_all(shared_folder: Office, report: Map<Case, List<Mark>>) -> Int? {
  var added = 0, has_failed = false
  retry_claimed(report.keys(), cases => {
    attempts = work_on_cases(cases, (case, edit problems) => {
      attempt(shared_folder, case, report[case], edit problems)
    })

    var claimed = List<Case>()
    for (case, outcome) in attempts.outcomes {
      match outcome {
        :added(count) => added += count
        :busy => claimed.push(case)
        :failed => has_failed = true
      }
    }

    claimed
  })

  if has_failed { none } else { added }
}

type Attempt = added(Int) | busy | failed

fn attempt(
  shared_folder: Office,
  case: Case,
  reported: [Mark],
  edit problems: List<LogLine>,
) -> Attempt {
  added = shared_folder.add_marks(case, reported) catch e {
    problems.push("{e}")
    return :failed
  }

  :added(added else return :busy)
}
