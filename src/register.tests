const ana = Pupil { school: "north", student: "1001" }
const late = Stamp { status: :late }

test "a page has the rows that added a mark or named a home, as the first version saved them" {
  var page = Page.read(blank_page)
  expect page.add("rivera", Mark { pupil: ana, name: "Rivera, Ana", stamp: late })
  expect not page.add("rivera", Mark { pupil: ana, name: "Anna", stamp: late })
  expect not page.add("stone", Mark { pupil: ana, name: "Ana Stone", stamp: late })
  expect page.text == """
    school,student,mark,household,name
    north,1001,late,rivera,"Rivera, Ana"
    north,1001,late,stone,Ana Stone

    """
}

test "a page from before there were times takes a mark that has one" {
  saved = "{blank_page}north,1001,late,rivera,Ana\n"
  var page = Page.read(saved)
  stamp = Stamp { ..late, time: stamps.Time.read("09:15") }
  expect not page.add("rivera", Mark { pupil: ana, name: "Ana", stamp: late })
  expect page.add("rivera", Mark { pupil: ana, name: "Ana", stamp })
  expect page.text == "{saved}north,1001,late 09:15,rivera,Ana\n"
}

// Saved pages are found by these numbers, so they can never change.
expect section_of(ana) == 58
expect section_of(Pupil { school: "south", student: "2002" }) == 47

// Ids that are part of one another, or that look like other cells.
const ids: List<Id> = ["1", "11", "-1", "late"]
type Pick = Int where 0 <= it < 4
type Drawn { school: Pick, student: Pick, household: Pick, name: Name, stamp: Stamp }

fn page_of(rows: [Drawn]) -> Page {
  var page = Page.read(blank_page)
  for row in rows {
    pupil = Pupil { school: ids[row.school], student: ids[row.student] }
    _ = page.add(ids[row.household], Mark { pupil, name: row.name, stamp: row.stamp })
  }

  page
}

test "a page reads back as it was" (rows: List<Drawn>) {
  page = page_of(rows)
  expect Page.read(page.text) == page
}

test "a search of a page finds just the marks that reading it does" (rows: List<Drawn>) {
  page = page_of(rows)
  for school in ids {
    for student in ids {
      pupil = Pupil { school, student }
      child = page.children.get(pupil) else History.new()
      for home in ids {
        counted = child.homes.get(home)?.stamps else child.reversals
        expect checked_stamps(page.text, pupil, home) == counted
        expect legible_stamps(page.text, pupil, home) == counted
      }
    }
  }
}

test "a page keeps any name that a report can give" {
  name: Name = each(`"`, `=1,"2"`, "José", "a".repeat(2_000_000))
  page =
    page_of([Drawn { school: 0, student: 0, household: 0, name, stamp: Stamp { status: :absent } }])
  expect Page.read(page.text) == page
  pupil = Pupil { school: ids[0], student: ids[0] }
  expect checked_stamps(page.text, pupil, ids[0]) == [Stamp { status: :absent }]
}

test "a damaged page is refused" {
  expect Page.read(each("", "oops", "{blank_page}north,1,here,rivera,Ana\n")) fails _
}

// What a failed copy, an editor or a spreadsheet may do to a page.
type Mishap = cut(u8) | add_line_end | use_crlf | add_byte_order_mark | swap_ids | add_column

fn Mishap.apply(self, text: Str) -> Text {
  match self {
    :cut(lost) => text.first_bytes(max(text.size - Int(lost), 0))
    :add_line_end => "{text}\n"
    :use_crlf => text.replace("\n", "\r\n")
    :add_byte_order_mark => "\u{feff}{text}"
    :swap_ids => text.replace("school,student", "student,school")
    :add_column => text.replace("\n", ",note\n")
  }
}

test "whatever befell a page, it's refused or it reads back with the row that's added" (
  rows: List<Drawn>,
  mishaps: List<Mishap>,
) {
  var text = page_of(rows).text
  for mishap in mishaps { text = mishap.apply(text) }
  var page = Page.read(text) catch _ { return }
  expect page.add("rivera", Mark { pupil: ana, name: "Ana", stamp: late })
  expect Page.read(page.text) == page
}

test "a page still opens if only its line ends or its byte order mark have changed" {
  saved = "{blank_page}north,1001,late,rivera,Ana\n"
  changed = each(Mishap.add_line_end, :use_crlf, :add_byte_order_mark).apply(saved)
  expect Page.read(changed).children == Page.read(saved).children
}
