// A sender skips a letter that its section holds up, and posts those behind it.
import io
import system
import server/scenarios {
  CommandResult, main_host, read_file, remove_file, run_command, start_command, wait, write_file,
}
import ../main { with_office }
import ../register
import ./helpers {
  add, collect, cut_page, hold, output, page_in, section_folder, section_of, send_and_collect,
  send_now,
}
import ./samples {
  ana_alert, ana_back, ana_leaves, ana_section, ana_stand_down, ben_2002_page, ben_2002_section,
  notice,
}

const ana_1001_stand_down = "officer/2027-01-06.rivera.north.1001.stand-down-1.txt"

// Leaves the Riveras owed a notice about Ben, and then a stand-down about Ana.
fn owe_notice_and_stand_down() {
  her = "rivera,north,1001,Ana Rivera"
  add(["{her},present,08:30", "{her},absent,10:00"])
  _ = output(send_now)
  add(["{her},late,11:00", "rivera,south,2002,Ben Rivera,absent,"])
}

// What a child's marks call for, once the first two rounds of them have had their letters.
table Story  | first: Str                   | second: Str | third: Str {
  absent     | ""                           | ""          | "absent,"
  corrected  | "absent,"                    | ""          | "late,09:00"
  cleared    | ""                           | "absent,"   | "late,09:00"
  leaves     | "present,08:30"              | ""          | "absent,10:00"
  comes_back | "present,08:30 absent,10:00" | ""          | "late,11:00"
}

// Returns the round that has the child's first mark, which decides their place in the household.
fn Story.began(self) -> Int {
  if @first != "" { 1 } else if @second != "" { 2 } else { 3 }
}

type Obstacle = clear | claimed | cut_short | not_utf8 | unreadable

// Imports one round of marks for the Riveras' children, who are numbered from 0.
fn import_round(marks: [Str]) {
  var rows = List<Text>()
  for student, theirs in marks {
    for mark in theirs.words() { rows.push("rivera,north,{student},Child,{mark}") }
  }

  add(rows)
}

// Returns the letters that a sender has printed, without their trays and days.
fn letters_in(printed: Str) -> List<Text> {
  printed.lines().map(line => copy line.split_text("rivera.")[1].trim_suffix(".txt"))
}

test "an alert waits for a section that's claimed, and a stand-down doesn't" with scenarios {
  with_office(() => {
    add(ana_leaves)
    stuck = hold(section_folder(ana_section))
    sending = start_command(send_now)
    expect sending.wait_for_exit(5s) is none and collect() == []
    _ = take stuck
    expect sending.wait_for_exit(1s) == 0 and collect() == [ana_alert]
    add([ana_back])
    _stuck_again = hold(section_folder(ana_section))
    expect send_and_collect() == [ana_stand_down]
  })
}

test "a stand-down doesn't wait for the section that a brother's notice needs" with scenarios {
  with_office(() => {
    owe_notice_and_stand_down()
    stuck = hold(section_folder(ben_2002_section))
    sending = start_command(send_now)
    expect sending.wait_for_exit(5s) is none and sending.stdout() == "{ana_1001_stand_down}\n"
    _ = take stuck
    expect sending.wait_for_exit(1s) == 0 and sending.stderr() == ""
    expect sending.stdout() == "{ana_1001_stand_down}\n{notice}\n"
  })
}

test "a stand-down doesn't fail with the page that a brother's notice needs" with scenarios {
  with_office(() => {
    owe_notice_and_stand_down()
    write_file(
      ben_2002_page,
      "{register.blank_page}south,2002,absent,rivera,Ben Rivera\nsouth,2002,la",
    )
    problem = "\"{ben_2002_page}\" is damaged: it doesn't end with a line end"
    expect run_command(send_now) == CommandResult {
      exit_code: 1,
      stdout: "{ana_1001_stand_down}\n",
      stderr: "absence: rivera on 2027-01-06: {problem}\n",
    }
  })
}

test "only a letter that needs a claimed or damaged section waits, and the rest keep their order" (
  children: [(Story, Obstacle); 4],
) with scenarios {
  with_office(() => {
    for round in [children.map(child => child.0.first), children.map(child => child.0.second)] {
      import_round(round)
      _ = output(send_now)
    }

    import_round(children.map(child => child.0.third))

    // Each letter that's owed, in order, with the obstacles to it.
    had_notice = children.any(child => child.0 is :corrected | :cleared)
    had_follow_ups = children.any(child => child.0 is :corrected)
    absent = children.filter(child => child.0 is :absent)
    var owed = List<(Text, List<Obstacle>)>(), about_away = List<(Text, List<Obstacle>)>()
    if not had_notice and not absent.is_empty() {
      owed.push(("notice", absent.map(child => child.1)))
    }

    students: List<Int> = [0, 1, 2, 3]
    for student in students.sorted_by(at => children[at].0.began()) {
      (story, obstacle) = children[student]
      about = "north.{student}"
      match story {
        :absent => if had_notice { owed.push(("{about}.follow-up", [obstacle])) }
        :cleared if had_follow_ups => owed.push(("{about}.all-clear", []))
        :corrected | :cleared => owed.push(("{about}.correction", []))
        :leaves => about_away.push(("{about}.alert-1", [obstacle]))
        :comes_back => about_away.push(("{about}.stand-down-1", []))
      }
    }

    owed += about_away
    var held = List<io.Lock>(), spoiled = List<(Text, Text)>()
    for student, (_, obstacle) in children {
      section = section_of("north", "{student}")
      page = page_in(section)
      saved = read_file(page) else panic("an import saved it")
      if obstacle is not :clear | :claimed { spoiled.push((page, saved)) }
      match obstacle {
        :clear => {}
        :claimed => held.push(hold(section_folder(section)))
        :cut_short => _ = cut_page(page, 1)
        :not_utf8 => write_file(page, concat([saved, [u8(0xc3)], "\n"]))
        :unreadable => {
          remove_file(page)
          write_file("{page}/x", "")
        }
      }
    }

    free = owed.filter(letter => letter.1.all(obstacle => obstacle is :clear))
    failing = owed.filter(letter => letter.1.any(obstacle => obstacle is not :clear | :claimed))
    waiting = owed.filter(letter => not free.has(letter) and not failing.has(letter))
    is_watching = each(false, true)
    sending = start_command(if is_watching { "{send_now} --watch" } else { send_now })
    wait(3s)
    expect letters_in(sending.stdout()) == free.map(letter => letter.0)

    held.clear()
    exit_code = if failing.is_empty() { 0 } else { 1 }
    expect sending.wait_for_exit(3s) == if is_watching { none } else { exit_code }
    expect letters_in(sending.stdout()).sorted()
      == (free + waiting).map(letter => letter.0).sorted()
    expect sending.stderr().lines().size == failing.size

    if is_watching { sending.signal(:kill) }
    for (page, saved) in spoiled {
      main_host().run_function(() => {
        io.remove_tree(system.any_path(page)) catch _ { panic("the disk works") }
      })

      write_file(page, saved)
    }

    expect letters_in(output(send_now)) == failing.map(letter => letter.0)
  })
}

test "whatever stops a sender that skips a notice, each letter goes once" with scenarios {
  with_office(() => {
    owe_notice_and_stand_down()
    whole = read_file(ben_2002_page) else panic("the import saved it")
    _ = cut_page(ben_2002_page, 1)
    expect simulate(() => run_command(send_now)).exit_code != 0
    was_posted = read_file("office/{ana_1001_stand_down}") is not none
    if was_posted { remove_file("office/{ana_1001_stand_down}") }
    write_file(ben_2002_page, whole)
    expect output(send_now)
      == "{notice}\n" + if was_posted { "" } else { "{ana_1001_stand_down}\n" }
  })
}
