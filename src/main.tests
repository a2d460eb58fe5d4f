// These tests are about the command line and the folder that it names. Those of other subjects are
// in scenes/. All of them run the real main on a simulated machine.
import server/scenarios { CommandResult, remove_file, run_command, write_file }
import ./scenes/helpers { add, collect, header, names_below, output, write_report }
import ./scenes/samples { ana, ben }

// Runs a scene with an empty folder for the office, and reports about Ana and Ben Rivera such as
// ana-absent.csv.
pub fn with_office(scene: fn()) {
  scenarios.run(main, autostart: false, files: [("office/.keep", "")], () => {
    for status in ["absent", "present", "late", "excused"] {
      write_report("ana-{status}.csv", [ana(status)])
      write_report("ben-{status}.csv", [ben(status)])
    }

    scene()
  })
}

fn not_an_office(folder: Str) -> CommandResult {
  problem = "is not an office, since no import or sender has been run in it"
  CommandResult { exit_code: 1, stderr: "absence: \"{folder}\" {problem}\n" }
}

// What another folder may happen to have.
table Clutter    | place: Str {
  menu           | "menu.txt"
  mail           | "outbox/letter.txt"
  staff          | "officer/rota.txt"
  class_register | "register/7/2027-01-06.csv"
  holidays       | "closed/2026-12-25"
  real_office    | "office/households/rivera/2027-01-06.json"
}

test "a negative settling period is refused" with scenarios {
  with_office(() => {
    add([ana("absent")])
    problem = "--settle has to be a length of time, such as 250ms, 30s or 1h30m (see --help)"
    expect run_command("send office --settle=-10m")
      == CommandResult { exit_code: 2, stderr: "absence: {problem}\n" }
    expect collect() == []
  })
}

test "a mistyped folder isn't created" with scenarios {
  with_office(() => {
    expect run_command("import ofice ana-absent.csv")
      == CommandResult { exit_code: 1, stderr: "absence: \"ofice\": no such file or folder\n" }
  })
}

test "the wrong folder doesn't pass for an office with nobody missing" with scenarios {
  with_office(() => {
    write_file("canteen/menu.txt", "Soup\n")
    for command in [
      "purge canteen 2024-03-06",
      "missing canteen 2024-03-04",
      "show canteen rivera 2024-03-04",
    ] {
      expect run_command(command) == not_an_office("canteen")
    }

    expect run_command("purge canteen 9999-12-31").exit_code == 2
    expect run_command("missing canteen yesterday").exit_code == 2
  })
}

test "a folder is an office only once an import or a sender has been run in it" (
  clutter: Set<Clutter>,
) with scenarios {
  with_office(() => {
    write_file("other/.keep", "")
    remove_file("other/.keep")
    for item in clutter { write_file("other/{item.place}", "") }

    // With folders of both these names, it couldn't be told from an office that has had no marks.
    lookalikes: List<Str> = each(
      [],
      ["households", "waiting/2027-01-06.rivera"],
      ["households/list.csv", "households/notes", "households/rivera/address.txt", "waiting"],
    )

    for place in lookalikes { write_file("other/{place}", "") }
    names = names_below("other")
    answers = [
      ("missing other 2027-01-05", "nobody is missing\n"),
      ("show other rivera 2027-01-05", "no marks\n"),
      ("purge other 2026-01-01", "0 records removed\n"),
    ]

    for (command, _) in answers {
      expect run_command(command) == not_an_office("other") and names_below("other") == names
    }

    for place in lookalikes { remove_file("other/{place}") }
    expect run_command(each("import other -", "send other"), input: header).exit_code == 0
    for (command, answer) in answers { expect output(command) == answer }
  })
}
