// Goes through the cases that are waiting, and posts the letters that are due.
import io
import tasks
import ./record { Letter }
import ./marks { Case }
import ./office { Obstacle, Office }
import ./rounds { Round, retry_claimed, work_on_cases }

// A watching sender also looks at every waiting case this often. That retries the ones that failed,
// and catches up after the clock has been set or the machine has slept.
const sweep_interval = 1m

// Most claims last for a few syncs.
const claimed_retry = 250ms

// A wait of no time would read no changes.
const shortest_wait = 10ms

type Visit =
  | settling(Duration)
  | idle     // No letter can go until a mark comes or a page is mended, so one may still be owed.
  | claimed  // Another process has the household, or a section that one of its letters needs.
  | failed

// Posts all of a case's letters that are due, and prints where each went. One that its section of
// the register holds up is skipped, so that those behind it still go.
fn visit(
  shared_folder: Office,
  case: Case,
  settle: Duration,
  edit problems: List<LogLine>,
) -> Visit {
  // Only the office ends a visit, by failing or by having no more to post.
  claim fails == (Office.post_next failed _ or Office.add_marks failed _)
  claim not last Office.post_next returned :posted(_) | :held_up(_, _)

  var skipped = Map<Letter, Obstacle>()
  loop {
    match shared_folder.post_next(case, settle, skipped.keys()) {
      // A plain print would stop every task for a slow reader, while they hold their households.
      :posted(place) => io.write_stdout("{place}\n") catch e {
        problems.push("posted {place}, but couldn't print that: {e}")
      }
      :outdated(missed) => if shared_folder.add_marks(case, missed) is :claimed { return :claimed }
      :held_up(letter, obstacle) => skipped[letter] = obstacle
      :settling(left) => return end_visit(:settling(left), skipped.values(), edit problems)
      :all_skipped | :nothing_owed => return end_visit(:idle, skipped.values(), edit problems)
      :claimed => return :claimed
    }
  }
}

// A claimed case is tried several times a second, so its pages' problems wait for the last try.
fn end_visit(take ending: Visit, obstacles: [Obstacle], edit problems: List<LogLine>) -> Visit {
  if obstacles.any(obstacle => obstacle is :claimed_section) { return :claimed }
  for obstacle in obstacles {
    if obstacle is :bad_page(problem) { problems.push(problem) }
  }

  ending
}

// A failure is only logged, so that one household's trouble doesn't hold up the others.
fn visit_all(shared_folder: Office, cases: [Case], settle: Duration) -> Round<Visit> {
  work_on_cases(cases, (case, edit problems) => {
    visit(shared_folder, case, settle, edit problems) catch e {
      problems.push("{e}")
      :failed
    }
  })
}

// Posts every letter that's due now, and returns false if some case had a problem.
pub fn send_due(shared_folder: Office, settle: Duration) -> Bool {
  // Households that others have claimed are left for last, so that senders spread out.
  var cases = shared_folder.waiting_cases(), has_failed = false
  retry_claimed(() => {
    visits = visit_all(shared_folder, cases, settle)
    if visits.has_problems { has_failed = true }
    cases = visits.outcomes.filter(((_, ending)) => ending is :claimed).map(((case, _)) => case)
    cases.map(case => case.household)
  })

  not has_failed
}

// Posts letters as they fall due, until the process is stopped. A kill is safe at any point, so
// signals need no handling.
pub fn watch(shared_folder: Office, settle: Duration) {
  // The watch begins before the first sweep, so that no flag can come unseen between the two.
  var flags = shared_folder.watch_flags()
  var next_visits = Map<Case, MonotonicTime>(), next_sweep = Clock.monotonic()
  while not tasks.is_canceled() {
    now = Clock.monotonic()
    if now >= next_sweep {
      for case in shared_folder.waiting_cases() { next_visits[case] = now }
      next_sweep = now + sweep_interval
    }

    due = next_visits.keys().filter(case => next_visits[case] <= now)
    for (case, ending) in visit_all(shared_folder, due, settle).outcomes {
      match ending {
        :settling(left) => next_visits[case] = now + left
        :claimed => next_visits[case] = Clock.monotonic() + claimed_retry
        :idle | :failed => next_visits.swap_remove(case)
      }
    }

    wake = min(next_visits.values().min() else next_sweep, next_sweep)
    for case in flags.next(max(wake - Clock.monotonic(), shortest_wait)) { next_visits[case] = now }
  }
}
