// The register is where a child's homes are found. It's a record of the rows that added a mark or
// named a home, in the order they came. Each day has a page for each section of the children.
import crc
import csv
import ./history { History }
import ./marks { Id, Mark, Name, Pupil }
import ./stamps { Stamp }

// Each page costs an import a save, and each of a page's rows costs time to whoever reads it.
// Changing this, or `section_of`, would lose track of the children in the saved pages.
const sections = 64

pub fn section_of(pupil: Pupil) -> Int { crc.crc32(0, "{pupil.school},{pupil.student}") % sections }

data Entry { school: Id, student: Id, mark: Stamp, household: Id, name: Name }
Entry is csv.Csv { is_saved = true }

pub const blank_page = "school,student,mark,household,name\n"

// `text` is what's saved, and `children` is what its rows add up to.
pub type Page { pub readonly text: Text, pub readonly children: Map<Pupil, History> }

pub table Flaw  | message: LogLine {
  cut_short     | "it doesn't end with a line end"
  not_utf8      | "it isn't UTF-8"
  other_columns | "it doesn't have the register's columns, in their order"
  bad_row       | "it has a row that can't be read"
}

pub Flaw is Shown {
  fn text(self) -> LogLine { @message }
}

// Rows are added to a page's text, and searched for in it, so it has to be laid out as we write it.
fn checked_text(saved: [u8]) -> Str {
  claim if succeeds { saved.ends_with("\n") }

  if not saved.ends_with("\n") { fail Flaw.cut_short }
  text = saved.utf8() else fail Flaw.not_utf8
  if csv.named_reader(text, ',').names != csv.column_names<Entry>() { fail Flaw.other_columns }
  text
}

pub fn Page.read(saved: [u8]) -> Page {
  text = checked_text(saved)
  var children = Map<Pupil, History>()
  for entry in csv.decode_with<Entry>(text, csv.Options { max_row_bytes: text.size }) {
    pupil = Pupil { school: entry.school, student: entry.student }
    _ = children.get_or_insert(pupil, History.new()).add(entry.household, entry.name, entry.mark)
  }

  Page { text, children }
}

// Adds a row, and returns whether its mark was new.
pub fn Page.add(edit self, household: Id, mark: Mark) -> Bool {
  // A new mark is written down.
  claim @text.size >= (old @text).size + if result { 1 } else { 0 }

  edit child = @children.get_or_insert(mark.pupil, History.new())
  was_named = child.homes.has(household)
  is_new = child.add(household, mark.name, mark.stamp)
  if is_new or not was_named {
    cells = [mark.pupil.school, mark.pupil.student, "{mark.stamp}", household, mark.name]
    csv.add_exact_row(edit @text, cells, ',', :lf)
  }

  is_new
}

pub fn Page.into_histories(take self, pupils: Set<Pupil>) -> Map<Pupil, History> {
  var children = take @children
  children.retain((pupil, _) => pupils.has(pupil))
  children
}

// Returns a child's rows, from their marks on. A sender asks this for each child in a letter, so it
// searches for their rows and doesn't read the others.
fn rows_about(text: Str, pupil: Pupil) -> List<Str> {
  text.split_text("\n{pupil.school},{pupil.student},")[1..].map(rest => rest.cut('\n').0)
}

// Returns the marks in a child's rows that count in one of their homes, in order.
fn stamps_in(rows: [Str], household: Id) -> List<Stamp> {
  var found = List<Stamp>()
  for row in rows {
    (mark, some(rest)) = row.cut(',') else continue
    stamp = Stamp.read(mark) else continue
    if stamp.status != :absent or rest.starts_with("{household},") { found.push_unique(stamp) }
  }

  found
}

// Fails unless an import could read each of these rows.
fn check_rows(rows: [Str], pupil: Pupil) {
  lines = rows.map(row => "{pupil.school},{pupil.student},{row}\n")
  _ = csv.decode<Entry>(blank_page + lines.join(""), ',') catch _ { fail Flaw.bad_row }
}

// Returns a saved page's marks for a child in one home. It fails if the page is damaged in a way
// that could hide one.
pub fn checked_stamps(saved: [u8], pupil: Pupil, household: Id) -> List<Stamp> {
  claim if succeeds { saved.ends_with("\n") }

  rows = rows_about(checked_text(saved), pupil)
  check_rows(rows, pupil)
  stamps_in(rows, household)
}

// Returns the same marks, or in a damaged page, those that can still be made out.
pub fn legible_stamps(saved: [u8], pupil: Pupil, household: Id) -> List<Stamp> {
  stamps_in(rows_about(saved.utf8_lossy(), pupil), household)
}
