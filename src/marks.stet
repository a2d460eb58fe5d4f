// Attendance marks, and the CSV reports that schools send them in.
import csv
import time
import ./stamps { Stamp, Status, Time }

// Ids become parts of file names. So they have no dots, which separate those parts, and three of
// them fit in one name.
pub type Id = Text where is_id(it), "must be 1 to 64 letters, digits, hyphens or underscores"

// A name is printed in letters, where a line break could pass for another child.
pub type Name = Text where is_name(it), "must be one line of text, and not blank"

// Each school numbers its own students.
pub data Pupil { school: Id, student: Id }

// One household on one school day, which is what a notice covers.
pub data Case { date: time.Date, household: Id }

pub data Mark { pupil: Pupil, name: Name, stamp: Stamp }

pub data Row { case: Case, mark: Mark }

data Cells {
  date: time.Date,
  household: Id,
  school: Id,
  student: Id,
  name: Name,
  mark: Status,
  time: Time?,
}

Cells is csv.Csv

fn is_id(text: Str) -> Bool {
  1 <= text.size <= 64 and text.bytes.all(b => b.is_letter() or b.is_digit() or b is '-' | '_')
}

fn is_name(text: Str) -> Bool {
  not text.is_blank() and not text.char_list().any(c => c.is_unsafe_to_print())
}

// Ignored columns may share a name. One that's read can't, since the two could disagree.
fn read_cells(report: Str) -> List<Cells> {
  strict = csv.repair(report, ',', csv.Leniency { trim_around_quotes: true })
  var headings = csv.reader(strict, ',')
  _ = headings.next()
  for name in csv.column_names<Cells>() {
    if headings.row.count(heading => heading.trim() == name) > 1 {
      fail csv.ParseError { line: headings.line, kind: :duplicate_column }
    }
  }

  // A report may have no times, so one that misspells their heading would lose them unnoticed.
  near_time = headings.row.filter(heading => heading.trim().equals_no_case_ascii("time"))
  if not near_time.is_empty() and not near_time.any(heading => heading.trim() == "time") {
    fail csv.RecordError {
      column: "time",
      line: headings.line,
      message: "the heading has to be in lower case",
    }
  }

  options = csv.Options {
    header_rules: csv.HeaderRules { duplicate_names: :first },
    max_row_bytes: strict.size,
  }

  records = csv.RecordOptions { allow_missing: ["time"], trim_cells: true }
  csv.decode_with<Cells>(strict, options, records: records)
}

// Returns a report's rows, in order. One bad row fails the whole report, since it could be the one
// that says that a child has turned up.
pub fn read_report(report: Str) -> List<Row> {
  read_cells(report).map(cells => {
    pupil = Pupil { school: cells.school, student: cells.student }
    Row {
      case: Case { date: cells.date, household: cells.household },
      mark: Mark { pupil, name: cells.name, stamp: Stamp { status: cells.mark, time: cells.time } },
    }
  })
}
