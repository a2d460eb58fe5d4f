// absence import FOLDER REPORT
// absence send FOLDER [--settle DURATION] [--watch]
// absence show FOLDER HOUSEHOLD DATE
// absence missing FOLDER DATE
// absence purge FOLDER DATE
import cli
import io
import system
import time
import zone
import ./importer
import ./marks { Case, Id }
import ./office { Office }
import ./purger
import ./roll_call
import ./sender
import ./wording

// Gathers schools' attendance reports into one absence notice per household.
type Command =
  | add(folder: cli.File, report: cli.FileOrDash)  // add the marks in a school's CSV report
  | send(folder: cli.File, Sending)  // post the letters that are due
  | show(folder: cli.File, household: Id, date: time.Date)  // print a household's day
  | missing(folder: cli.File, date: time.Date)  // list the children who are away or absent
  | purge(folder: cli.File, date: time.Date)  // remove the records of every day before DATE

data Sending {
  settle: Settle = 10m,  // how long an absence waits before it's reported
  watch: Bool,           // keep running, and post letters as they fall due
}

type Settle = Duration where it >= 0s, "can't be negative"

Command is cli.Cli { add as "import" }
Sending is cli.Cli { settle as "--settle DURATION" }

// No command changes a file except through the office, which takes the locks.
claim never uses files except [
  files.read,
  Office.prepare,
  Office.enter,
  Office.add_marks,
  Office.post_next,
  Office.look_up,
  Office.close,
  Office.purge_household,
  Office.sync_removals,
  Office.purge_section,
]

// An import, a sender or a purge never waits inside a lock. It has only so many tasks, and one that
// waited for a stuck household would be kept from the free ones.
claim before io.lock(_, wait, is_shared) { is_shared or wait == 0s }

// Exit codes.
const work_failed: u8 = 1
const bad_input: u8 = 2

fn import_report(shared_folder: Office, report: cli.FileOrDash) -> u8 {
  contents = io.reader_or_stdin(report.path()).read_all() catch e {
    return io.report(bad_input, "absence: {e}")
  }

  text = contents.utf8() else return io.report(bad_input, "absence: {report} isn't UTF-8")
  rows = marks.read_report(text) catch e {
    problem = "{e}"
    return io.report(bad_input, "absence: {report}: {system.unquoted_line(problem)}")
  }

  added = importer.add_all(shared_folder, rows)
    else return io.report(work_failed, "absence: some marks may not be saved, so import this again")

  io.write_stdout("{rows.size.with_noun("mark", "marks")}, {added.with_commas()} new\n")
  0
}

fn purge_before(folder: cli.File, cutoff: time.Date) -> u8 {
  // Nothing is purged for a date that's after the local one.
  claim before purger.purge(_, asked) { last zone.Zone.to_local returned now and asked <= now.date }

  today = zone.local(system.time_zone()).to_local(Clock.now()).date
  if cutoff > today {
    return io.report(bad_input, "absence: {cutoff} is after today, {today}")
  }

  shared_folder = Office.open(folder.path())
  shared_folder.prepare()
  purged = purger.purge(shared_folder, cutoff)
  io.write_stdout("{purged.removed.with_noun("record", "records")} removed\n")
  if purged.is_complete { 0 } else { work_failed }
}

fn run(command: Command) -> u8 {
  // Only an import or a sender can make an office of a folder.
  claim before Office.prepare(_) {
    command is :add(_, _) | :send(_, _) or Office.open returned _
  }

  match command {
    :add(folder, report) => import_report(Office.start(folder.path()), report)
    :send(folder, sending) => {
      shared_folder = Office.start(folder.path())
      if sending.watch {
        sender.watch(shared_folder, sending.settle)
      } else if not sender.send_due(shared_folder, sending.settle) {
        return work_failed
      }

      0
    }
    :show(folder, household, date) => {
      io.write_stdout(wording.summary(Office.open(folder.path()).look_up(Case { date, household })))
      0
    }
    :missing(folder, date) => {
      roll = roll_call.call_roll(Office.open(folder.path()), date)
      io.write_stdout(wording.missing_list(roll))
      if roll.is_complete { 0 } else { work_failed }
    }
    :purge(folder, date) => purge_before(folder, date)
  }
}

fn main() -> u8 {
  command = cli.read<Command>("absence") catch e { return cli.report(e) }
  run(command) catch e { io.report(work_failed, "absence: {e}") }
}
