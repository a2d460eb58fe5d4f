// The text that people read.
import ./record { Record, Letter }
import ./marks { Case, Name, Pupil }
import ./roll_call { RollCall }
import ./stamps { Stamp, Time }

fn kind(letter: Letter) -> Text {
  match letter {
    :notice(_) => "notice"
    :correction(_) => "correction"
    :follow_up(_) => "follow-up"
    :all_clear(_) => "all-clear"
    :alert(_, number) => "alert {number}"
    :stand_down(_, number) => "stand-down {number}"
  }
}

// No two letters have the same name.
pub fn file_name(case: Case, letter: Letter) -> Text {
  child = match letter {
    :notice(_) => ""
    :correction(pupil)
      | :follow_up(pupil)
      | :all_clear(pupil)
      | :alert(pupil, _)
      | :stand_down(pupil, _) => "{pupil.school}.{pupil.student}."
  }

  "{case.date}.{case.household}.{child}{kind(letter).replace(" ", "-")}.txt"
}

fn identify(name: Name, pupil: Pupil) -> Text { "{name} ({pupil.school}, student {pupil.student})" }

fn describe(record: Record, pupil: Pupil) -> Text { identify(record.children[pupil].name, pupil) }

fn first_reversal(record: Record, pupil: Pupil) -> Str {
  status =
    record.children[pupil].first_reversal() else panic("the letter is about a child who turned up")
  status.name
}

fn latest_reversal(record: Record, pupil: Pupil) -> Stamp {
  record.children[pupil].latest_reversal()
    else panic("the letter is about a child who had been seen")
}

fn away_since(record: Record, pupil: Pupil) -> Time {
  record.children[pupil].away_since() else panic("the letter is about a child who's away")
}

// Keeps good news from reading as if the child were in school now.
fn away_line(record: Record, pupil: Pupil) -> Text {
  since = record.children[pupil].away_since() else return ""
  "\nBut this child has been away since {since}."
}

pub fn letter_text(case: Case, record: Record, letter: Letter) -> Text {
  body = match letter {
    :notice(listed) => """
      Marked absent from school, with no excuse on record:
      {listed.map(pupil => "- {describe(record, pupil)}").join("\n")}

      Please contact the attendance office.
      """
    :correction(pupil) => """
      {describe(record, pupil)} is now marked {first_reversal(record, pupil)}.
      The notice listed this child as absent. Please tell the household.{away_line(record, pupil)}
      """
    :follow_up(pupil) => """
      {describe(record, pupil)} is marked absent.
      The notice had already gone without this child. Please tell the household.
      """
    :all_clear(pupil) => """
      {describe(record, pupil)} is now marked {first_reversal(record, pupil)}.
      The follow-up about this child no longer stands.{away_line(record, pupil)}
      """
    :alert(pupil, _) => """
      {describe(record, pupil)} has been away since {away_since(record, pupil)}.
      Before that, this child was last marked {latest_reversal(record, pupil)}.
      """
    :stand_down(pupil, number) => """
      {describe(record, pupil)} is now marked {latest_reversal(record, pupil)}.
      Alert {number} about this child no longer stands.
      """
  }

  "Attendance {kind(letter)}\nHousehold: {case.household}\nDate: {case.date}\n\n{body}\n"
}

fn headline(record: Record, letter: Letter) -> Text {
  "{kind(letter)} about {letter.pupils().map(pupil => record.children[pupil].name).join("; ")}"
}

// Returns a line for each child, and for each letter that has been sent or is owed.
pub fn summary(record: Record) -> Text {
  if record.children.is_empty() { return "no marks\n" }
  var lines = ""
  for pupil, child in record.children {
    stamps = child.marks.map(mark => "{mark.stamp}")
    lines.add("{describe(record, pupil)}: {stamps.join(", ")}\n")
  }

  for letter in record.sent { lines.add("sent: {headline(record, letter)}\n") }
  for letter in record.drafts() { lines.add("draft: {headline(record, letter)}\n") }
  lines
}

// Returns a line for each home where a child is missing.
pub fn missing_list(roll: RollCall) -> Text {
  if roll.missing.is_empty() and roll.is_complete { return "nobody is missing\n" }
  var lines = ""
  for child in roll.missing {
    status = if child.away_since is some(since) { "away since {since}" } else { "absent" }
    lines.add("{identify(child.name, child.pupil)}, household {child.household}: {status}\n")
  }

  lines
}
