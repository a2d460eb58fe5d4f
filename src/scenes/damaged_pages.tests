// Pages of the register that are damaged or gone.
import server/scenarios { read_file, read_file_bytes, remove_file, run_command, write_file }
import ../main { with_office }
import ../register
import ./helpers {
  add, collect, cut_page, list_missing, output, page_in, run_import, send_and_collect, send_now,
  send_sorted, show, show_home, strand, summary, write_report,
}
import ./samples {
  ana, ana_absent_twice, ana_alert, ana_back, ana_ben_and_li, ana_correction, ana_follow_up,
  ana_leaves, ana_page, ben, ben_2002_section, notice, stone_correction, stone_notice,
}

// Expects an import and a sender to report Ana's page, and neither to change it or post anything.
fn check_page_refused() {
  damaged = read_file_bytes(ana_page)
  for command in ["import office ana-late.csv", send_now] {
    outcome = run_command(command)
    expect outcome.exit_code == 1 and outcome.stdout == ""
    expect outcome.stderr.contains("\"{ana_page}\" is damaged")
    expect read_file_bytes(ana_page) == damaged
  }
}

test "a damaged page is left alone, and fails only its children's households" with scenarios {
  with_office(() => {
    add([ana("absent")])
    shown = output(show)
    write_file(ana_page, "oops")
    write_report("all.csv", ana_ben_and_li)
    outcome = run_command("import office all.csv")
    expect outcome.exit_code == 1 and outcome.stderr.contains("\"{ana_page}\" is damaged")
    expect read_file(ana_page) == "oops"
    expect show_home("chen") == "Li (north, student 2): late\n" and output(show) == shown
  })
}

test "an import leaves a page alone that has lost its last line end" with scenarios {
  with_office(() => {
    page = page_in(ben_2002_section, "2024-03-04")
    saved = "{register.blank_page}south,2002,absent,rivera,Ben Rivera"
    write_file(page, saved)
    outcome = run_import(["2024-03-04,stone,south,2002,Ben Stone,absent"])
    expect outcome.exit_code == 1 and outcome.stdout == ""
    expect outcome.stderr.contains("\"{page}\" is damaged") and read_file(page) == saved
  })
}

test "no notice is sealed from a page that's cut inside the child's late row" with scenarios {
  with_office(() => {
    add([ana("absent")])
    strand(["stone,north,1,Ana,late,"])
    left = cut_page(ana_page, "te,stone,Ana\n".size)
    outcome = run_command(send_now)
    expect outcome.exit_code == 1 and outcome.stdout == "" and collect() == []
    expect outcome.stderr.contains("\"{ana_page}\" is damaged")
    expect read_file_bytes(ana_page) == left

    // README.md says how to recover.
    remove_file(ana_page)
    for row in [ana("absent"), "stone,north,1,Ana,late,"] { add([row]) }
    expect output(send_now) == ""
  })
}

test "wherever a page is cut within a line, no absence is reported until it's whole"
    with scenarios {
  with_office(() => {
    letter = each(notice, ana_follow_up, ana_alert)
    if letter == ana_follow_up {
      add([ben("absent")])
      _ = output(send_now)
    }

    if letter == ana_alert { add(ana_leaves[..1]) }
    add([ana_leaves[1], "stone,north,1,Aña,absent,08:00"])
    remove_file("office/waiting/2027-01-06.stone")  // So that only the Riveras' letter is due.
    whole = read_file_bytes(ana_page) else panic("the import saved it")
    for size in 0..whole.size {
      if whole[..size].ends_with("\n") { continue }
      write_file(ana_page, whole[..size])
      check_page_refused()
    }

    write_file(ana_page, whole)
    expect output(send_now) == "{letter}\n"
  })
}

test "no notice is sealed from a child's row that can't be read, though it has a line end"
    with scenarios {
  with_office(() => {
    add([ana("absent")])
    row = each("north,1,la", "north,1,absent,rivera,Ananorth,1,late,stone,Ana")
    write_file(ana_page, "{register.blank_page}{row}\n")
    check_page_refused()
  })
}

test "a page that's removed is made again by importing the day's reports" with scenarios {
  with_office(() => {
    add(ana_absent_twice)
    expect send_sorted() == [notice, stone_notice]
    remove_file(ana_page)
    expect run_import(ana_absent_twice) == summary("2 marks, 0 new")
    add([ana("late")])
    expect send_sorted() == [ana_correction, stone_correction]
  })
}

test "a stand-down counts the marks that its damaged page still shows" with scenarios {
  with_office(() => {
    add(ana_leaves)
    expect send_and_collect() == [ana_alert]
    add([ana_back])
    strand(["rivera,north,1,Ana,absent,15:00"])
    _ = cut_page(ana_page, 1)
    expect output(send_now) == "" and output(list_missing).contains("away since 15:00")
  })
}
