// Notices, corrections, follow-ups and all-clears.
import server/scenarios { read_file, start_command, wait }
import ../main { with_office }
import ./helpers {
  add, collect, listing, output, run_import, send_and_collect, send_now, show, summary,
}
import ./samples { ana, ana_correction, ben, ben_correction, notice }

const ben_follow_up = "officer/2027-01-06.rivera.south.1.follow-up.txt"
const ben_all_clear = "officer/2027-01-06.rivera.south.1.all-clear.txt"

test "siblings get one notice after ten minutes, and a late arrival one correction" with scenarios {
  with_office(() => {
    add([ana("absent")])
    add([ben("absent")])
    wait(9m)
    expect output("send office") == ""
    wait(1m)
    expect output("send office") == "{notice}\n"
    expect read_file("office/{notice}") == """
      Attendance notice
      Household: rivera
      Date: 2027-01-06

      Marked absent from school, with no excuse on record:
      - Ana (north, student 1)
      - Ben (south, student 1)

      Please contact the attendance office.

      """

    add([ana("late")])
    expect output("send office") == "{ana_correction}\n"
    expect read_file("office/{ana_correction}") == """
      Attendance correction
      Household: rivera
      Date: 2027-01-06

      Ana (north, student 1) is now marked late.
      The notice listed this child as absent. Please tell the household.

      """

    for row in [ana("absent"), ben("absent"), ana("late"), ana("present")] { add([row]) }
    expect output(send_now) == ""
    expect read_file("office/waiting/2027-01-06.rivera") is none
  })
}

test "the officer hears of an absence that missed the notice, and of its end" with scenarios {
  with_office(() => {
    add([ana("absent")])
    expect output(send_now) == "{notice}\n"
    add([ben("absent")])
    expect output(send_now) == "{ben_follow_up}\n"
    expect read_file("office/{ben_follow_up}") == """
      Attendance follow-up
      Household: rivera
      Date: 2027-01-06

      Ben (south, student 1) is marked absent.
      The notice had already gone without this child. Please tell the household.

      """

    add([ben("excused")])
    expect output("send office") == "{ben_all_clear}\n"
    expect read_file("office/{ben_all_clear}")?.contains("is now marked excused.") == true
    expect output(show)
      .ends_with("sent: notice about Ana\nsent: follow-up about Ben\nsent: all-clear about Ben\n")
  })
}

test "the officer is given the first mark that accounted for a child" with scenarios {
  with_office(() => {
    add([ana("absent")])
    expect output(send_now) == "{notice}\n"
    add([ben("absent")])
    expect output(send_now) == "{ben_follow_up}\n"
    statuses = each(
      ["present", "late", "excused"],
      ["late", "excused", "present"],
      ["excused", "present", "late"],
    )
    for status in statuses {
      add([ana(status)])
      add([ben(status)])
    }

    expect output("send office") == "{ana_correction}\n{ben_all_clear}\n"
    expect read_file("office/{ana_correction}")
        ?.contains("\nAna (north, student 1) is now marked {statuses[0]}.\n")
      == true
    expect read_file("office/{ben_all_clear}") == """
      Attendance all-clear
      Household: rivera
      Date: 2027-01-06

      Ben (south, student 1) is now marked {statuses[0]}.
      The follow-up about this child no longer stands.

      """
  })
}

test "a child keeps the day's first spelling of their name" with scenarios {
  with_office(() => {
    add([ana("absent")])
    expect run_import(["rivera,north,1,Anna,absent", ben("present")]) == summary("2 marks, 1 new")
    expect send_and_collect() == [listing(notice, "Ana")]
    add(["rivera,north,1,Annie,late"])
    expect output(send_now) == "{ana_correction}\n"
    expect read_file("office/{ana_correction}")?.contains("\nAna (north, student 1)") == true
  })
}

test "siblings at one school each get their own correction" with scenarios {
  with_office(() => {
    for status in ["absent", "late"] {
      add([ana(status)])
      add(["rivera,north,2,Eva,{status}"])
      _ = output(send_now)
    }

    expect read_file("office/{ana_correction}")?.contains("\nAna (north, student 1)") == true
    eva_correction = read_file("office/officer/2027-01-06.rivera.north.2.correction.txt")
    expect eva_correction?.contains("\nEva (north, student 2)") == true
  })
}

test "a sender whose output is lost still posts every correction, and says so" with scenarios {
  with_office(() => {
    for row in [ana("absent"), ben("absent")] { add([row]) }
    expect send_and_collect() == [listing(notice, "Ana and Ben")]
    for row in [ana("late"), ben("late")] { add([row]) }
    is_watching = each(false, true)
    sender = start_command(if is_watching { "send office --watch" } else { "send office" })
    sender.close_output()
    expect sender.wait_for_exit(2s) == if is_watching { none } else { 1 }
    expect collect() == [ana_correction, ben_correction]
    expect sender.stderr().contains(ana_correction) and sender.stderr().contains(ben_correction)
  })
}
