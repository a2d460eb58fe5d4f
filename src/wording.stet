// The text that people read.
import ./day { Day }
import ./marks { Pupil }

fn describe(state: Day, pupil: Pupil) -> Text {
  "{state.children[pupil].name} ({pupil.school}, student {pupil.student})"
}

// Returns a line for each child.
pub fn summary(state: Day) -> Text {
  if state.children.is_empty() { return "no marks\n" }
  var lines = ""
  for pupil, child in state.children {
    lines.add("{describe(state, pupil)}: {child.statuses.map(status => status.name).join(", ")}\n")
  }

  lines
}
