// Folders that were saved before there was a register, or before marks had times.
import server/scenarios { CommandResult, run_command }
import ../main { with_office }
import ./helpers {
  add, check_erased, left_out, output, purge, remove_register, run_import, send_now, show,
  show_home, summary, write_old_record,
}
import ./samples {
  ana_absent_twice, ana_correction, ana_rivera_late, stone_correction, zoe_absent, zoe_late,
}

test "an old folder's rows aren't new, and importing them brings a missed correction"
    with scenarios {
  with_office(() => {
    write_old_record("rivera", `"absent","late"`)
    write_old_record("stone", `"absent"`)
    expect output(send_now) == ""
    rows = ana_absent_twice + [each(ana_rivera_late, "stone,north,1,Ana Stone,late")]
    if each(true, false) {
      expect run_import(each(rows, rows.reversed())) == summary("3 marks, 0 new")
    } else {
      for row in rows { expect run_import([row]) == summary("1 mark, 0 new") }
    }

    expect output(send_now) == "{stone_correction}\n"
    expect show_home("stone").starts_with("Ana Old (north, student 1): absent, late\n")
    expect run_import(["stone,north,1,Ana Stone,present"]) == summary("1 mark, 1 new")
    expect output(show).starts_with("Ana Old (north, student 1): absent, late, present\n")
    expect output(send_now) == ""
  })
}

test "a record from before there were times takes a mark that has one" with scenarios {
  with_office(() => {
    write_old_record("rivera", `"absent"`)
    rows: List<Text> = ["rivera,north,1,Ana,absent,", "rivera,north,1,Ana,late,09:15"]
    expect run_import(rows) == summary("2 marks, 1 new")
    expect output(send_now) == "{ana_correction}\n"
    expect output(show).starts_with("Ana Old (north, student 1): absent, late 09:15\n")
  })
}

test "a purge closes and removes a day from before there was a register" with scenarios {
  with_office(() => {
    write_old_record("rivera", `"absent"`)
    expect output("purge office 2027-01-07") == "1 record removed\n"
    expect run_command("import office ana-absent.csv").stderr == left_out("2027-01-06")
    expect output(send_now) == "" and output(show) == "no marks\n"
  })
}

test "a kept record from before the register hears of its child's other home" with scenarios {
  with_office(() => {
    add([zoe_absent])
    remove_register()
    expect run_command(purge).exit_code == 1
    for row in each([zoe_absent, zoe_late], [zoe_late, zoe_absent]) {
      printed = "1 mark, {if row == zoe_late { 1 } else { 0 }} new\n"
      expect run_import([row]) == CommandResult { stdout: printed, stderr: left_out("2026-12-01") }
    }

    expect output(send_now) == ""
    expect output("show office rivera 2026-12-01") == "Zoe (north, student 7007): absent, late\n"
    expect output(purge) == "1 record removed\n"
    check_erased()
  })
}
