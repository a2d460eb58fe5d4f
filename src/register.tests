const ana = Pupil { school: "north", student: "1001" }

test "a page has the rows that added a mark or named a home, as the first version saved them" {
  var page = Page.read(blank_page)
  expect page.add("rivera", Mark { pupil: ana, name: "Rivera, Ana", status: :late })
  expect not page.add("rivera", Mark { pupil: ana, name: "Anna", status: :late })
  expect not page.add("stone", Mark { pupil: ana, name: "Ana Stone", status: :late })
  expect page.text == """
    school,student,mark,household,name
    north,1001,late,rivera,"Rivera, Ana"
    north,1001,late,stone,Ana Stone

    """
}

expect section_of(ana) == 58

// Ids that are part of one another, or that look like other cells.
const ids: List<Id> = ["1", "11", "-1", "late"]
type Pick = Int where 0 <= it < 4
type Drawn { school: Pick, student: Pick, household: Pick, name: Name, status: Status }

fn page_of(rows: [Drawn]) -> Page {
  var page = Page.read(blank_page)
  for row in rows {
    pupil = Pupil { school: ids[row.school], student: ids[row.student] }
    _ = page.add(ids[row.household], Mark { pupil, name: row.name, status: row.status })
  }

  page
}

test "a page reads back as it was" (rows: List<Drawn>) {
  page = page_of(rows)
  expect Page.read(page.text) == page
}

test "a search of a page finds just the reversals that reading it does" (rows: List<Drawn>) {
  page = page_of(rows)
  for school in ids {
    for student in ids {
      pupil = Pupil { school, student }
      expect find_reversals(page.text, pupil) == (page.children.get(pupil)?.reversals else [])
    }
  }
}

test "a page keeps any name that a report can give" {
  name: Name = each(`"`, `=1,"2"`, "José", "a".repeat(2_000_000))
  page = page_of([Drawn { school: 0, student: 0, household: 0, name, status: :absent }])
  expect Page.read(page.text) == page
}

test "a damaged page is refused" {
  expect Page.read(each("", "oops", "{blank_page}north,1,here,rivera,Ana\n")) fails _
}
