// Clears the days before a cutoff out of the office. It closes them first, so that no import can
// bring them back, and then goes through the households, and last the register.
import cores
import system
import time
import ./marks { Case }
import ./office { Attempt, Office, Plan, Tally }
import ./rounds { retry_claimed }

// It isn't complete if something of an old day may be left, which has been logged.
pub data Purge { removed: Int = 0, is_complete: Bool = true }

pub fn purge(shared_folder: Office, cutoff: time.Date) -> Purge {
  var job = Purge {}
  job.run(shared_folder, cutoff) catch e { job.report("{e}") }
  job
}

fn Purge.report(edit self, problem: LogLine) {
  Log.line("absence: {problem}")
  @is_complete = false
}

fn Purge.run(edit self, shared_folder: Office, cutoff: time.Date) {
  closed = registered_days(shared_folder, cutoff)
  for date in closed { shared_folder.close(date) }

  var plan = Plan { cutoff, closed, pending: Map() }
  for case in shared_folder.pending_cases() {
    plan.pending.get_or_insert(case.household, Set()).add(case.date)
  }

  households = Set.of(shared_folder.households() + plan.pending.keys()).keys()
  uncleared = @sweep(
    households,
    household => household,
    (household, edit tally) => { shared_folder.purge_household(household, plan, edit tally) },
  )

  shared_folder.sync_removals(households) catch e { @report("{e}") }

  // A record that's left needs its day's pages, even if it owes nothing by now. Marks reach it
  // through them.
  var emptied = closed
  emptied.retain(date => not uncleared.any(household => {
    shared_folder.has_record(Case { date, household }) catch _ { true }
  }))

  _ = @sweep(
    shared_folder.sections(),
    section => "section {section} of the register",
    (section, edit tally) => shared_folder.purge_section(section, cutoff, emptied, edit tally),
  )

  // This also finds a day whose first report came while the purge was running.
  for date in registered_days(shared_folder, cutoff) { @report("the register still has {date}") }
}

// Every row goes in the register first, so these are all the old days that imports have worked on.
fn registered_days(shared_folder: Office, cutoff: time.Date) -> Set<time.Date> {
  Set.of(shared_folder.sections().flat_map(section => {
    // A section that can't be listed is reported when its turn comes.
    shared_folder.old_pages(section, cutoff) catch _ { List<time.Date>() }
  }))
}

// Clears each place, and comes back to those that are claimed. Problems are logged after each
// round, when no lock is held. Returns the places that had any.
fn Purge.sweep<T: Owned + Copy, E: Shown>(
  edit self,
  places: [T],
  name: readonly fn(T) -> Text,
  clear: concurrent fn(T, edit Tally) -> Attempt<()> fails E,
) -> List<T> {
  var left = copy places, uncleared = List<T>()
  retry_claimed(() => {
    // Removing a file can wait for the disk, and no other task on that core runs meanwhile.
    attempts = cores.map(left, place => {
      var tally = Tally {}
      attempt = clear(place, edit tally) catch e {
        tally.problems.push("{system.unquoted_line(name(place))}: {e}")
        :done(())  // A place that has failed isn't tried again.
      }

      (attempt, tally)
    })

    var claimed = List<T>()
    for at, (attempt, tally) in attempts {
      if attempt is :claimed { claimed.push(left[at]) }
      if not tally.problems.is_empty() { uncleared.push(left[at]) }
      @removed += tally.removed
      for problem in tally.problems { @report(problem) }
    }

    left = claimed
    left.map(place => name(place))
  })

  uncleared
}
