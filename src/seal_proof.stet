// Why the claims of `Record.seal` hold. None of this is built into the program.
part of record

// If every draft is skipped or settling, then no child has a letter due.
proof fn nothing_is_due(record: Record, now: Moment, settle: Duration, skipped: [Letter]) {
  require every letter in skipped { letter is :notice(_) | :follow_up(_) | :alert(_, _) }
  require every draft in record.drafts() {
    skipped.has(draft) or record.is_settling(draft, now, settle)
  }

  claim record.has_no_alert_or_stand_down_due(now, settle, skipped)
  claim record.has_no_correction_or_all_clear_due()
  claim record.has_no_notice_or_follow_up_due(now, settle, skipped)

  // The drafts are of two kinds. Each child's alert or stand-down is among them, so it's waiting.
  prove every pupil, _ in record.children {
    if record.away_draft(pupil) is some(draft) {
      is_about(skipped, pupil) or record.is_settling(draft, now, settle)
    }
  }

  // So is each of the other kind.
  prove every draft in record.absence_drafts() {
    skipped.has(draft) or record.is_settling(draft, now, settle)
  }

  // Until the notice has gone, it's the only one of those, and it lists every missing child.
  prove every pupil, _ in record.children {
    if not record.has_notice() and record.is_missing(pupil) {
      is_about(skipped, pupil) or record.notice_must_wait(now, settle)
    }
  }

  // Nobody has been reported absent by then, so there's nothing to take back.
  prove if not record.has_notice() { record.has_no_correction_or_all_clear_due() }

  // After the notice, each child has a draft of their own, and only a follow-up can wait.
  prove every pupil, child in record.children {
    if record.has_notice() {
      record.is_dealt_with(pupil)
        or (record.is_missing(pupil)
          and (is_fresh(child.since, now, settle) or is_about(skipped, pupil)))
    }
  }
}

// Adding one of its drafts to a record's letters leaves them all with their grounds, as Record's
// own claims require.
proof fn letters_keep_their_grounds(record: Record, letter: Letter, sent: [Letter]) {
  require record.drafts().has(letter) and sent == record.sent + [letter]

  claim has_grounds(letter, record.children, sent)
  claim every earlier in record.sent { has_grounds(earlier, record.children, sent) }

  // A child who's away has both kinds of mark, which are an alert's grounds.
  prove if letter is :alert(pupil, _) {
    record.was_marked(pupil, :absent) and record.turned_up(pupil)
  }

  // An alert's grounds also depend on how many its child has had, and only a new one changes that.
  prove every pupil: Pupil {
    count_alerts(sent, pupil)
      == count_alerts(record.sent, pupil)
        + if letter is :alert(about, _) and about == pupil { 1 } else { 0 }
  }
}
