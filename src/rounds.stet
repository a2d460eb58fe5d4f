// Shares out a command's work among tasks, and comes back to what other processes have claimed.
import backoff
import io
import system
import tasks
import ./marks { Case }

// How many cases a process works on at once. Most of the time goes in waiting for syncs, and those
// of different households can overlap.
pub const cases_at_once = 16

// Works on several households at once, and on each one's days in turn. They share a lock, so side
// by side they'd find their own household claimed.
fn map_cases<T: Owned>(cases: [Case], work: concurrent fn(Case) -> T) -> List<(Case, T)> {
  // A log that nobody reads would stop every task, while they hold their households. `io.lock` logs
  // only when it waits, which main rules out.
  claim never uses Log except [io.lock]
  claim never uses Console except [io.write_stdout]

  households = cases.group_by(case => case.household).values()
  done = tasks.map(
    households,
    max_tasks: cases_at_once,
    days => days.map(case => (copy case, work(case))),
  )
  var results = List<(Case, T)>()
  for days in take done { results.append(days) }
  results
}

pub data Round<T> { outcomes: List<(Case, T)>, has_problems: Bool }

// Tries each case once. `work` puts any problems in a list, and they're logged afterward.
pub fn work_on_cases<T: Owned>(
  cases: [Case],
  work: concurrent fn(Case, edit List<LogLine>) -> T,
) -> Round<T> {
  done = map_cases(cases, case => {
    var problems = List<LogLine>()
    outcome = work(case, edit problems)
    (outcome, problems)
  })

  var outcomes = List<(Case, T)>(), has_problems = false
  for (case, (outcome, problems)) in take done {
    for problem in problems {
      Log.line("absence: {case.household} on {case.date}: {problem}")
    }

    if not problems.is_empty() { has_problems = true }
    outcomes.push((case, outcome))
  }

  Round { outcomes, has_problems }
}

// Most claims last for a few syncs, so one that lasts this long is worth a line in the log.
const stuck_after = 10s

// Repeats `round` until it's done. Each round tries all the work that's left, so a place that's let
// go never queues behind a stuck one. It returns the names of the places that it found claimed.
pub fn retry_claimed(round: fn() -> List<Text>) {
  var claimed = round(), rounds = 1, has_warned = false
  began = Clock.monotonic()
  while not claimed.is_empty() {
    if not has_warned and Clock.monotonic() - began >= stuck_after {
      for name in Set.of(claimed) {
        Log.line(
          "absence: waiting for {system.unquoted_line(name)}, which another process has claimed"
        )
      }

      has_warned = true
    }

    :woke = tasks.sleep(backoff.delay_after(rounds, 2ms, 100ms)) else fail NoAnswer {}
    claimed = round()
    rounds += 1
  }
}
