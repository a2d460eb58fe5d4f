// Goes through the cases that are waiting, and posts the letters that are due.
import tasks
import ./marks { Case }
import ./office { Office }

// Most of the time goes in waiting for syncs, and those of different households can overlap.
pub const cases_at_once = 16

type Visit = settling | finished | busy | failed

// Posts all of a case's letters that are due, and prints where each went. A failure is only logged,
// so that one household's trouble doesn't hold up the others.
fn visit(shared_folder: Office, case: Case, settle: Duration, wait: Duration) -> Visit {
  loop {
    outcome = shared_folder.post_next(case, settle, wait) catch e {
      Log.line("absence: {case.household} on {case.date}: {e}")
      return :failed
    }

    match outcome {
      :posted(place) => Console.print(place)
      :settling => return :settling
      :finished => return :finished
      :busy => return :busy
    }
  }
}

fn visit_all(
  shared_folder: Office,
  cases: [Case],
  settle: Duration,
  wait: Duration,
) -> List<(Case, Visit)> {
  tasks.map(
    cases,
    max_tasks: cases_at_once,
    case => (copy case, visit(shared_folder, case, settle, wait)),
  )
}

// Posts every letter that's due now, and returns false if some case failed.
pub fn send_due(shared_folder: Office, settle: Duration) -> Bool {
  // Households that others have claimed are left for last, so that senders spread out.
  visits = visit_all(shared_folder, shared_folder.waiting_cases(), settle, 0s)
  claimed = visits.filter(((_, ending)) => ending is :busy).map(((case, _)) => case)
  retries = visit_all(shared_folder, claimed, settle, forever)
  not visits.any(((_, ending)) => ending is :failed)
    and not retries.any(((_, ending)) => ending is :failed | :busy)
}
