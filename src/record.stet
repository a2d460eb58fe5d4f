// A record is one household's school day: the marks that have come in, and the letters that have
// gone out. This module decides what's sent. It knows nothing of files or clocks, so its rules can
// be proved.
part away, seal_proof

import json { Json }
import ./marks { Mark, Name, Pupil }
import ./stamps { Stamp, Status, Time }

// A mark, and when it reached this household.
pub data Received { stamp: Stamp, came: Moment }

// `marks` has each that was reported, once and in order. `since` is when the first came.
pub data Child { name: Name, marks: List<Received>, since: Moment }

pub Child is Json {
  version = 2

  // Only an absence with a time settles from when it came, so `since` will do for these.
  fn upgrade(take old: ChildV1) -> Child {
    marks = old.statuses.map(status => Received { stamp: Stamp { status }, came: old.since })
    Child { name: old.name, marks, since: old.since }
  }
}

// A child as they were saved before marks had times.
data ChildV1 { name: Name, statuses: List<Status>, since: Moment }
pub ChildV1 is Json

pub type Letter =
  | notice(List<Pupil>)     // To the household: these children are absent.
  | correction(Pupil)       // To the officer: a child in the notice has turned up.
  | follow_up(Pupil)        // To the officer: a child was marked absent too late for the notice.
  | all_clear(Pupil)        // To the officer: the child in a follow-up has turned up.
  | alert(Pupil, Int)       // To the officer: a child is away. Each child's are numbered from 1.
  | stand_down(Pupil, Int)  // To the officer: the child in that alert is no longer away.

// Returns the children that a letter is about.
pub fn Letter.pupils(self) -> List<Pupil> {
  match self {
    :notice(listed) => listed
    :correction(pupil) | :follow_up(pupil) | :all_clear(pupil) => [pupil]
    :alert(pupil, _) | :stand_down(pupil, _) => [pupil]
  }
}

pub fn Letter.is_good_news(self) -> Bool {
  self is :correction(_) | :all_clear(_) | :stand_down(_, _)
}

pub type Record { pub readonly children: Map<Pupil, Child>, pub readonly sent: List<Letter> }
  // A household gets at most one notice.
  claim @sent.count(letter => letter is :notice(_)) <= 1
  // Until that has gone, the officer gets only alerts and stand-downs.
  claim @sent.first_where(letter => letter is not :alert(_, _) | :stand_down(_, _)) is none
    | some(:notice(_))
  // No letter is sent twice.
  // allow(slow-guard): it only goes through one household's letters.
  claim every letter in @sent { @sent.count(other => other == letter) == 1 }
  // Letters are only about this household's children.
  claim every letter in @sent {
    every pupil in letter.pupils() { @children.has(pupil) }
  }
  // Whatever marks come later, each letter that has gone still has its grounds.
  // allow(slow-guard): it only goes through one household's children and letters.
  claim every letter in @sent { has_grounds(letter, @children, @sent) }

pub Record is Json { is_saved = true }

pub fn Record.new() -> Record {
  claim result.children.is_empty() and result.sent.is_empty()

  Record { children: Map(), sent: [] }
}

// The terms that the claims use. The code has its own, so that one slip can't change both.

// What stays true of a letter for the rest of the day. So no child gets both a correction and an
// all-clear, or is in both the notice and a follow-up, and only a child's last alert can be open.
// This also runs on each Record that's read.
fn has_grounds(letter: Letter, children: Map<Pupil, Child>, sent: [Letter]) -> Bool {
  match letter {
    :notice(listed) =>
      not listed.is_empty() and listed.all(pupil => has_status(children, pupil, :absent))
    :correction(pupil) => is_listed(sent, pupil) and is_accounted_for(children, pupil)
    :follow_up(pupil) => not is_listed(sent, pupil) and has_status(children, pupil, :absent)
    :all_clear(pupil) => sent.has(:follow_up(pupil)) and is_accounted_for(children, pupil)
    :alert(pupil, number) => has_status(children, pupil, :absent)
      and is_accounted_for(children, pupil)
      and 1 <= number <= count_alerts(sent, pupil)
      and (number == count_alerts(sent, pupil) or sent.has(:stand_down(pupil, number)))
    :stand_down(pupil, number) => sent.has(:alert(pupil, number))
  }
}

fn is_listed(sent: [Letter], pupil: Pupil) -> Bool {
  sent.any(letter => letter is :notice(listed) and listed.has(pupil))
}

fn count_alerts(sent: [Letter], pupil: Pupil) -> Int {
  sent.count(letter => letter is :alert(about, _) and about == pupil)
}

fn has_status(children: Map<Pupil, Child>, pupil: Pupil, status: Status) -> Bool {
  children.get(pupil) is some(child) and child.marks.any(mark => mark.stamp.status == status)
}

fn is_accounted_for(children: Map<Pupil, Child>, pupil: Pupil) -> Bool {
  has_status(children, pupil, :present)
    or has_status(children, pupil, :late)
    or has_status(children, pupil, :excused)
}

spec fn Record.was_marked(self, pupil: Pupil, status: Status) -> Bool {
  has_status(@children, pupil, status)
}

spec fn Record.has_stamp(self, pupil: Pupil, stamp: Stamp) -> Bool {
  @children.get(pupil) is some(child) and any mark in child.marks { mark.stamp == stamp }
}

spec fn Record.turned_up(self, pupil: Pupil) -> Bool { is_accounted_for(@children, pupil) }

spec fn Record.is_missing(self, pupil: Pupil) -> Bool {
  @was_marked(pupil, :absent) and not @turned_up(pupil)
}

spec fn Record.was_announced(self, pupil: Pupil) -> Bool {
  any letter in @sent { letter is :notice(listed) and listed.has(pupil) }
}

spec fn Record.is_away(self, pupil: Pupil) -> Bool {
  @children.get(pupil) is some(child) and child.is_away()
}

spec fn Record.is_open(self, pupil: Pupil, number: Int) -> Bool {
  @sent.has(:alert(pupil, number)) and not @sent.has(:stand_down(pupil, number))
}

spec fn Record.has_open_alert(self, pupil: Pupil) -> Bool {
  any letter in @sent {
    letter is :alert(about, number) and about == pupil and @is_open(pupil, number)
  }
}

// No child has two alerts open at once.
pub proof fn one_open_alert(record: Record, pupil: Pupil, first: Int, second: Int) {
  claim if record.is_open(pupil, first) and record.is_open(pupil, second) { first == second }
}

// What the letter says is true, and its reader has reason to hear it.
spec fn Record.is_warranted(self, letter: Letter) -> Bool {
  match letter {
    // A notice lists each child who is missing once, and so nobody who has turned up.
    :notice(listed) => not listed.is_empty()
      and listed.all_distinct(pupil => pupil)
      and every pupil: Pupil { listed.has(pupil) == @is_missing(pupil) }
    :correction(pupil) => @was_announced(pupil) and @turned_up(pupil)
    :follow_up(pupil) => @is_missing(pupil) and not @was_announced(pupil)
    :all_clear(pupil) => @sent.has(:follow_up(pupil)) and @turned_up(pupil)
    :alert(pupil, number) =>
      @is_away(pupil) and not @has_open_alert(pupil) and number == count_alerts(@sent, pupil) + 1
    :stand_down(pupil, number) =>
      @is_open(pupil, number) and @turned_up(pupil) and not @is_away(pupil)
  }
}

// Nothing is left to say about this child, apart from alerts and stand-downs.
spec fn Record.is_dealt_with(self, pupil: Pupil) -> Bool {
  if @is_missing(pupil) { return @was_announced(pupil) or @sent.has(:follow_up(pupil)) }
  if not @turned_up(pupil) { return true }
  if @was_announced(pupil) { return @sent.has(:correction(pupil)) }
  @sent.has(:all_clear(pupil)) or not @sent.has(:follow_up(pupil))
}

spec fn is_about(letters: [Letter], pupil: Pupil) -> Bool {
  any letter in letters { letter.pupils().has(pupil) }
}

// The clock is less than the settling period from when a mark came.
spec fn is_fresh(came: Moment, now: Moment, settle: Duration) -> Bool {
  now - came < settle and came - now < settle
}

// A settling period begins with each child's first mark, and with each absence that has a time.
spec fn Child.began_period(self, start: Moment) -> Bool {
  @since == start or any mark in @marks {
    mark.came == start and mark.stamp.status == :absent and mark.stamp.time is not none
  }
}

spec fn Record.began_period(self, start: Moment) -> Bool {
  any _, child in @children { child.began_period(start) }
}

// One of the absences that make the child away has been here for the settling period.
spec fn Child.is_overdue(self, now: Moment, settle: Duration) -> Bool {
  any mark in @marks {
    @makes_away(mark.stamp) and not is_fresh(mark.came, now, settle)
  }
}

// The notice hasn't gone, and has to wait for an absence that would be in it.
spec fn Record.notice_must_wait(self, now: Moment, settle: Duration) -> Bool {
  (every letter in @sent { letter is not :notice(_) })
    and any pupil, child in @children { @is_missing(pupil) and is_fresh(child.since, now, settle) }
}

// Each absence that the letter reports has had its settling period.
spec fn Record.has_waited(self, letter: Letter, now: Moment, settle: Duration) -> Bool {
  every pupil, child in @children {
    match letter {
      :notice(listed) if listed.has(pupil) => not is_fresh(child.since, now, settle)
      :follow_up(about) if about == pupil => not is_fresh(child.since, now, settle)
      :alert(about, _) if about == pupil => child.is_overdue(now, settle)
      else => true
    }
  }
}

// A stand-down never waits, and nor does an alert that has settled, unless it's skipped.
spec fn Record.has_no_alert_or_stand_down_due(
  self,
  now: Moment,
  settle: Duration,
  skipped: [Letter],
) -> Bool {
  every pupil, child in @children {
    if @has_open_alert(pupil) {
      child.is_away()
    } else {
      not child.is_overdue(now, settle) or is_about(skipped, pupil)
    }
  }
}

// These never wait.
spec fn Record.has_no_correction_or_all_clear_due(self) -> Bool {
  every pupil: Pupil {
    if @turned_up(pupil) { @is_dealt_with(pupil) }
  }
}

// An absence that has settled waits only to share the notice with one that hasn't, or because its
// own letter is skipped.
spec fn Record.has_no_notice_or_follow_up_due(
  self,
  now: Moment,
  settle: Duration,
  skipped: [Letter],
) -> Bool {
  @notice_must_wait(now, settle) or every pupil, child in @children {
    is_fresh(child.since, now, settle) or @is_dealt_with(pupil) or is_about(skipped, pupil)
  }
}

// Adds a mark, and returns whether it was new. No mark replaces another, so the order that reports
// arrive in can't bring back an absence.
pub fn Record.add_mark(edit self, mark: Mark, now: Moment) -> Bool {
  // It adds this mark and no other, and forgets none.
  claim every pupil: Pupil, stamp: Stamp {
    @has_stamp(pupil, stamp)
      == ((old self).has_stamp(pupil, stamp) or (pupil == mark.pupil and stamp == mark.stamp))
  }

  // It goes after the child's others, with the time that it came. They keep theirs.
  claim every pupil, child in @children {
    earlier = (old @children).get(pupil)?.marks else []
    child.marks
      == if result and pupil == mark.pupil {
        earlier + [Received { stamp: mark.stamp, came: now }]
      } else {
        earlier
      }
  }

  claim @sent == old @sent

  // A mark that has come before changes nothing at all.
  claim result == not (old self).has_stamp(mark.pupil, mark.stamp)
  claim result or identical(self, old self)

  // A child's settling period begins with their first mark, and never begins again.
  claim every pupil, child in @children {
    child.since == ((old @children).get(pupil)?.since else now)
  }

  // The first spelling of a name is kept.
  claim every pupil, child in @children {
    child.name == ((old @children).get(pupil)?.name else mark.name)
  }

  // So is the first mark that accounted for a child.
  claim every pupil, child in old @children {
    child.first_reversal() is none or @children[pupil].first_reversal() == child.first_reversal()
  }

  edit child = @children.get_or_insert(mark.pupil, Child { name: mark.name, marks: [], since: now })
  if child.has(mark.stamp) { return false }
  child.marks.push(Received { stamp: mark.stamp, came: now })
  true
}

pub fn Child.has(self, stamp: Stamp) -> Bool {
  claim result == any mark in @marks { mark.stamp == stamp }

  @marks.any(mark => mark.stamp == stamp)
}

// Returns the first status that accounts for the child.
pub fn Child.first_reversal(self) -> Status? {
  claim (result is none) == every mark in @marks { mark.stamp.status == :absent }
  claim every at, mark in @marks {
    if mark.stamp.status != :absent
        and (every earlier in 0..at { @marks[earlier].stamp.status == :absent }) {
      result == mark.stamp.status
    }
  }

  @marks.first_where(mark => mark.stamp.status != :absent)?.stamp.status
}

pub fn Child.is_absent(self) -> Bool {
  claim result == (not @marks.is_empty() and every mark in @marks { mark.stamp.status == :absent })

  not @marks.is_empty() and @first_reversal() is none
}

// The distance counts in both directions. Otherwise a mark that came in while the clock was set
// years ahead would wait for years.
fn has_settled(came: Moment, now: Moment, settle: Duration) -> Bool { (now - came).abs() >= settle }

fn Child.period_starts(self) -> List<Moment> {
  claim every start: Moment { result.has(start) == @began_period(start) }

  timed = @marks.filter(mark => mark.stamp.status == :absent and mark.stamp.time is not none)
  timed.map(mark => mark.came) + [@since]
}

fn Record.period_starts(self) -> List<Moment> {
  claim every start: Moment { result.has(start) == @began_period(start) }

  @children.values().flat_map(child => child.period_starts())
}

// Returns how long it is until another settling period ends, or none if they all have.
pub fn Record.time_to_settle(self, now: Moment, settle: Duration) -> Duration? {
  claim (result is none)
    == every start: Moment { not (@began_period(start) and is_fresh(start, now, settle)) }

  // A sender that sleeps for this long doesn't spin, and wakes just as a period ends.
  claim if result is some(left) {
    left > 0s and any start: Moment {
      @began_period(start) and is_fresh(start, now, settle) and left == (start - now) + settle
    }
  }

  // No period ends while it sleeps.
  claim every start: Moment, later: Moment {
    if result is some(left) and 0s <= later - now < left {
      if @began_period(start) and is_fresh(start, now, settle) { is_fresh(start, later, settle) }
    }
  }

  unsettled = @period_starts().filter(start => not has_settled(start, now, settle))
  unsettled.map(start => settle - (now - start)).min()
}

fn Child.has_settled_away(self, now: Moment, settle: Duration) -> Bool {
  claim result == @is_overdue(now, settle)

  // Until then, a child who's away has a period running, which a sender can wait for.
  claim if @is_away() and not result {
    any mark in @marks {
      @began_period(mark.came) and is_fresh(mark.came, now, settle)
    }
  }

  @absences_since_seen().any(mark => has_settled(mark.came, now, settle))
}

// Says whether the letter has to wait. Good news never does.
fn Record.is_settling(self, letter: Letter, now: Moment, settle: Duration) -> Bool {
  // A letter that waits has a period to wait for.
  claim if result and @is_warranted(letter) {
    any start: Moment { @began_period(start) and is_fresh(start, now, settle) }
  }

  match letter {
    :notice(listed) => listed.any(pupil => not has_settled(@children[pupil].since, now, settle))
    :follow_up(pupil) => not has_settled(@children[pupil].since, now, settle)
    :alert(pupil, _) => not @children[pupil].has_settled_away(now, settle)
    :correction(_) | :all_clear(_) | :stand_down(_, _) => false
  }
}

fn Record.has_notice(self) -> Bool { @sent.any(letter => letter is :notice(_)) }

fn Record.is_in_notice(self, pupil: Pupil) -> Bool {
  @sent.any(letter => letter is :notice(listed) and listed.has(pupil))
}

// Returns what the officer has yet to be told about a child, now that the notice has gone.
fn Record.officer_draft(self, pupil: Pupil) -> Letter? {
  claim if result is some(letter) {
    @is_warranted(letter) and not @sent.has(letter)
  } else {
    @is_dealt_with(pupil)
  }

  claim if result is some(letter) {
    letter is :correction(about) | :follow_up(about) | :all_clear(about) and about == pupil
  }

  child = try @children.get(pupil)
  letter: Letter = if child.is_absent() {
    if @is_in_notice(pupil) { return none }
    :follow_up(pupil)
  } else if child.first_reversal() is none {
    return none
  } else if @is_in_notice(pupil) {
    :correction(pupil)
  } else if @sent.has(:follow_up(pupil)) {
    :all_clear(pupil)
  } else {
    return none
  }

  if @sent.has(letter) { none } else { letter }
}

// Returns the alert or the stand-down that's owed about a child.
fn Record.away_draft(self, pupil: Pupil) -> Letter? {
  claim if result is some(letter) { @is_warranted(letter) and not @sent.has(letter) }
  claim if result is some(letter) {
    letter is :alert(about, _) | :stand_down(about, _) and about == pupil
  }

  claim (result is none) == (@is_away(pupil) == @has_open_alert(pupil))

  child = try @children.get(pupil)
  alerts = @sent.count(letter => letter is :alert(about, _) and about == pupil)
  is_open = @sent.has(:alert(pupil, alerts)) and not @sent.has(:stand_down(pupil, alerts))
  match (child.away_since(), is_open) {
    (some(_), false) => :alert(pupil, alerts + 1)
    (none, true) => :stand_down(pupil, alerts)
    else => none
  }
}

// Returns the notice that's owed, or else the letters that come after it.
fn Record.absence_drafts(self) -> List<Letter> {
  claim every letter in result {
    @is_warranted(letter)
      and not @sent.has(letter)
      and letter is not :alert(_, _) | :stand_down(_, _)
  }

  claim if result.is_empty() {
    every pupil: Pupil { @is_dealt_with(pupil) }
  }

  claim every letter in result { (letter is :notice(_)) != @has_notice() }
  claim if @has_notice() {
    every pupil, _ in @children {
      if @officer_draft(pupil) is some(letter) { result.has(letter) }
    }
  }

  pupils = @children.keys()
  if @has_notice() { return pupils.filter_map(pupil => @officer_draft(pupil)) }
  absent = pupils.filter(pupil => @children[pupil].is_absent())
  if absent.is_empty() { [] } else { [:notice(absent)] }
}

// Returns the letters that are owed, whether or not they've settled.
pub fn Record.drafts(self) -> List<Letter> {
  claim every letter in result { @is_warranted(letter) and not @sent.has(letter) }

  // When there are none, every absence has been reported, and every reversal corrected. The open
  // alerts are for just the children who are away.
  claim if result.is_empty() {
    every pupil: Pupil {
      @is_dealt_with(pupil) and @is_away(pupil) == @has_open_alert(pupil)
    }
  }

  // Neither kind of draft is left out, and the notice comes once, before the letters that follow
  // it.
  claim every letter in @absence_drafts() { result.has(letter) }
  claim every pupil, _ in @children {
    if @away_draft(pupil) is some(letter) { result.has(letter) }
  }

  claim every letter in result {
    letter is :alert(_, _) | :stand_down(_, _) or (letter is :notice(_)) != @has_notice()
  }

  @absence_drafts() + @children.keys().filter_map(pupil => @away_draft(pupil))
}

// Adds a draft to the letters that were sent and returns it, unless they're all still settling. It
// passes over the `skipped` letters, which report absences and can't go just now.
pub fn Record.seal(edit self, now: Moment, settle: Duration, skipped: [Letter] = []) -> Letter? {
  proved require every letter in skipped { letter is :notice(_) | :follow_up(_) | :alert(_, _) }

  claim identical(@children, old @children)
  claim @sent == if result is some(letter) { old @sent + [letter] } else { old @sent }
  claim if result is some(letter) { (old self).is_warranted(letter) and not skipped.has(letter) }

  // No absence is reported before it has settled.
  claim if result is some(letter) { @has_waited(letter, now, settle) }

  // Nothing that's due is held back.
  claim if result is none { @has_no_alert_or_stand_down_due(now, settle, skipped) }
  claim if result is none { @has_no_correction_or_all_clear_due() }
  claim if result is none { @has_no_notice_or_follow_up_due(now, settle, skipped) }

  // A draft that's held back, and isn't skipped, has a time to be tried again.
  claim if result is none {
    (every draft in @drafts() { skipped.has(draft) }) or @time_to_settle(now, settle) is not none
  }

  letter = @drafts()
      .first_where(draft => not skipped.has(draft) and not @is_settling(draft, now, settle)) else {
    proof nothing_is_due(self, now, settle, skipped)
    return none
  }

  @sent.push(letter)
  proof letters_keep_their_grounds(old self, letter, @sent)
  letter
}
