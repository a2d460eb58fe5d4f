// One household's school day: the marks that have come in, and the letters that have gone out.
// This module decides what's sent. It knows nothing of files or clocks, so its rules can be proved.
import ./marks { Mark, Name, Pupil, Status }

// `statuses` has each status that was reported, once. `since` is when the first one came in.
pub data Child { name: Name, statuses: List<Status>, since: Moment }

pub type Letter = notice(List<Pupil>)

pub type Day { pub readonly children: Map<Pupil, Child>, pub readonly sent: List<Letter> }
  // A household gets at most one notice.
  claim @sent.count(letter => letter is :notice(_)) <= 1

pub fn Day.new() -> Day {
  claim result.children.is_empty() and result.sent.is_empty()

  Day { children: Map(), sent: [] }
}

// The terms that the claims use. The code has its own, so that one slip can't change both.

spec fn Day.was_marked(self, pupil: Pupil, status: Status) -> Bool {
  @children.get(pupil) is some(child) and child.statuses.has(status)
}

spec fn Day.turned_up(self, pupil: Pupil) -> Bool {
  @was_marked(pupil, :present) or @was_marked(pupil, :late) or @was_marked(pupil, :excused)
}

spec fn Day.is_missing(self, pupil: Pupil) -> Bool {
  @was_marked(pupil, :absent) and not @turned_up(pupil)
}

// Adds a mark, and returns whether it was new. No mark replaces another, so the order that reports
// arrive in can't bring back an absence.
pub fn Day.record(edit self, mark: Mark, now: Moment) -> Bool {
  // It adds this mark and no other, and forgets none.
  claim every pupil: Pupil, status: Status {
    @was_marked(pupil, status)
      == ((old self).was_marked(pupil, status) or (pupil == mark.pupil and status == mark.status))
  }

  claim @sent == old @sent

  // A mark that has come before changes nothing at all.
  claim result == not (old self).was_marked(mark.pupil, mark.status)
  claim result or identical(self, old self)

  // A child's settling period begins with their first mark, and never begins again.
  claim every pupil, child in @children {
    child.since == ((old @children).get(pupil)?.since else now)
  }

  edit child =
    @children.get_or_insert(mark.pupil, Child { name: mark.name, statuses: [], since: now })
  if child.statuses.has(mark.status) { return false }
  child.statuses.push(mark.status)
  true
}

// Returns the first status that accounts for the child.
pub fn Child.reversal(self) -> Status? { @statuses.first_where(status => status != :absent) }

fn Child.is_absent(self) -> Bool { @statuses.has(:absent) and @reversal() is none }

// The distance counts in both directions. Otherwise a mark that came in while the clock was set
// years ahead would wait for years.
fn Child.has_settled(self, now: Moment, settle: Duration) -> Bool { (now - @since).abs() >= settle }

fn Day.absent(self) -> List<Pupil> {
  @children.keys().filter(pupil => @children[pupil].is_absent())
}

// Returns the letter that's owed next, whether or not it has settled.
pub fn Day.draft(self) -> Letter? {
  absent = @absent()
  if @sent.is_empty() and not absent.is_empty() { :notice(absent) } else { none }
}

// Adds the draft to the letters that were sent and returns it, unless it's still settling.
pub fn Day.seal(edit self, now: Moment, settle: Duration) -> Letter? {
  claim identical(@children, old @children)
  claim @sent == if result is some(letter) { old @sent + [letter] } else { old @sent }

  // A notice lists the children who are missing, and so nobody who has turned up.
  claim if result is some(:notice(listed)) {
    not listed.is_empty() and every pupil: Pupil { listed.has(pupil) == @is_missing(pupil) }
  }

  letter = try @draft()
  :notice(listed) = letter
  if not listed.all(pupil => @children[pupil].has_settled(now, settle)) { return none }
  @sent.push(letter)
  letter
}
