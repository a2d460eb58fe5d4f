const header = "date,household,school,student,name,mark\n"

fn summary(report: Str) -> List<Text> {
  read_report(report).group_by(row => row.case).map((case, rows) => {
    marks = rows.map(row => row.mark)
    described =
      marks.map(mark => "{mark.pupil.school}/{mark.pupil.student} {mark.name} {mark.stamp}")
    "{case.date} {case.household}: {described.join("; ")}"
  })
}

test "each mark has its row's household and day" {
  rows = """
    2027-01-06,rivera,north,1,Ana,absent
    2027-01-06,chen,north,2,Li,excused
    2027-01-07,rivera,north,1,Ana,present
    2027-01-06,rivera,south,1,Ben,late
    """
  expect summary(header + rows) == [
    "2027-01-06 rivera: north/1 Ana absent; south/1 Ben late",
    "2027-01-06 chen: north/2 Li excused",
    "2027-01-07 rivera: north/1 Ana present",
  ]
}

test "a spreadsheet's export is read, whatever its other columns" {
  report = "\u{feff}mark,room,name,student,school,household,date\r\n"
    + "absent,4B,\"Núñez, José\", 7 ,north,nunez,2027-01-06\r\n"
  expect summary(report) == ["2027-01-06 nunez: north/7 Núñez, José absent"]
}

test "columns that are ignored may share a name" {
  report = "note,note,{header}bus,rain,2027-01-06,rivera,north,1,Ana,late\n"
  expect summary(report) == ["2027-01-06 rivera: north/1 Ana late"]
}

test "spaces are dropped around a quoted cell too" {
  report = "{header}2027-01-06, rivera, north, 1, \"Rivera, Ana\" , late\n"
  expect summary(report) == ["2027-01-06 rivera: north/1 Rivera, Ana late"]
}

// How a school writes a column. The columns go in order of rank.
type Layout { rank: u8, is_quoted: Bool, space_before: Bool, space_after: Bool }
type Ignored = note | room

fn Layout.cell(self, text: Str) -> Text {
  (before, after) = (if @space_before { " " } else { "" }, if @space_after { " " } else { "" })
  needs_quotes = text.bytes.any(byte => byte is ',' | '"' | '\n' | '\r')
  if not @is_quoted and not needs_quotes { return "{before}{text}{after}" }
  "{before}\"{text.replace(`"`, `""`)}\"{after}"
}

const ana_late: List<(Text, Text)> = [
  ("date", "2027-01-06"),
  ("household", "rivera"),
  ("school", "north"),
  ("student", "1"),
  ("name", `Rivera, Ana "Nita"`),
  ("mark", "late"),
  ("time", "09:15"),
]

fn ana_late_in(layouts: [Layout; 7]) -> List<(Layout, Text, Text)> {
  List.filled_by(7, at => (layouts[at], copy ana_late[at].0, copy ana_late[at].1))
}

// Writes a report of one row, from each column's heading and cell.
fn lay_out(unsorted: [(Layout, Text, Text)]) -> Text {
  columns = unsorted.sorted_by(column => column.0.rank)
  headings = columns.map(((layout, heading, _)) => layout.cell(heading))
  cells = columns.map(((layout, _, text)) => layout.cell(text))
  "{each("", "\u{feff}")}{headings.join(",")}\n{cells.join(",")}{each("", "\n", "\r\n")}"
}

test "a report's layout doesn't change its marks" (
  layouts: [Layout; 7],
  ignored: List<(Layout, Ignored, Text)>,
) {
  others = ignored.map(((layout, heading, text)) => (layout, "{heading.name}", copy text))
  expect summary(lay_out(ana_late_in(layouts) + others))
    == [`2027-01-06 rivera: north/1 Rivera, Ana "Nita" late 09:15`]
}

test "a column that's read can't come twice" (layouts: [Layout; 7], repeat: Layout) {
  (heading, text) = each(ana_late)
  expect read_report(lay_out(ana_late_in(layouts) + [(repeat, heading, text)])) fails _
}

// Puts one letter of a heading in upper case, and any others that the mask has a bit for.
fn recase(heading: Str, letter: u8, mask: u16) -> Text {
  letters = List.filled_by(heading.size, at => {
    is_upper = at == Int(letter) % heading.size or (Int(mask) >> at) % 2 == 1
    if is_upper { heading[at..at + 1].upper_ascii() } else { copy heading[at..at + 1] }
  })

  letters.join("")
}

test "no column is lost to the case of its heading, and one beside the real column is ignored" (
  layouts: [Layout; 7],
  other: Layout,
  letter: u8,
  mask: u16,
) {
  var columns = ana_late_in(layouts)
  at = each(0..7)
  (heading, cell) = ana_late[at]
  respelled = recase(heading, letter, mask)
  expect summary(lay_out(columns + [(other, respelled, "a note")]))
    == [`2027-01-06 rivera: north/1 Rivera, Ana "Nita" late 09:15`]

  columns[at] = (other, respelled, cell)
  _ = read_report(lay_out(columns)) catch e {
    expect "{e}".contains(heading)
    return
  }

  expect false
}

test "an ignored cell may be of any length" {
  report = "note,{header}{"a".repeat(2_000_000)},2027-01-06,rivera,north,1,Ana,late"
  expect summary(report) == ["2027-01-06 rivera: north/1 Ana late"]
}

expect summary(header).is_empty()

table BadRow    | row: Str                                | column: Str {
  no_such_day   | "2027-02-30,rivera,north,1,Ana,absent"  | "date"
  leaves_folder | "2027-01-06,../x,north,1,Ana,absent"    | "household"
  dot_in_id     | "2027-01-06,rivera,no.rth,1,Ana,absent" | "school"
  no_student    | "2027-01-06,rivera,north,,Ana,absent"   | "student"
  blank_name    | "2027-01-06,rivera,north,1, ,absent"    | "name"
  forged_line   | "2027-01-06,rivera,north,1,\"Ana\n- Ben\",absent" | "name"
  unknown_mark  | "2027-01-06,rivera,north,1,Ana,here"    | "mark"
}

test "one bad row fails the report, and says where" {
  bad = each(BadRow.all)
  _ = read_report(
    "{header}2027-01-06,chen,north,2,Li,absent\n{bad.row}\n"
  ) catch csv.RecordError(e) {
    expect e.line == 3 and e.column == bad.column
    return
  }

  expect false
}

expect is_id("a".repeat(64)) and not is_id("a".repeat(65))

const timed_header = "date,household,school,student,name,mark,time\n"

test "a time may be any minute of the day, or blank" {
  (cell, stamp) = each(
    ("00:00", "late 00:00"),
    (" 23:59 ", "late 23:59"),
    ("", "late"),
    (" ", "late"),
    (`""`, "late"),
    (`" "`, "late"),
  )

  expect summary("{timed_header}2027-01-06,rivera,north,1,Ana,late,{cell}\n")
    == ["2027-01-06 rivera: north/1 Ana {stamp}"]
}

test "any other time fails the report" {
  cell = each(
    "24:00",
    "12:60",
    "8:30",
    "08:3",
    "+8:30",
    "-0:30",
    "08: 3",
    "08.30",
    "0830",
    "08:30:00",
    "8 am",
    "é:30",
  )
  expect read_report(
    "{timed_header}2027-01-06,rivera,north,1,Ana,late,{cell}\n"
  ) fails csv.RecordError { line: 2, column: "time", .. }
}
