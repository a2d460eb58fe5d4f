// Whether a child has gone missing during the day, going by the times on their marks.
part of record

// The terms that the claims use.

// The child was in school at this time, and that's the last word on them: each of their other marks
// of present, late or excused has a time, none is later, and an excuse is earlier.
spec fn Child.was_last_seen(self, seen: Time) -> Bool {
  (any mark in @marks {
    mark.stamp.status is :present | :late and mark.stamp.time == seen
  })
    and every mark in @marks {
      match mark.stamp.status {
        :absent => true
        :present | :late => mark.stamp.time is some(made) and made <= seen
        :excused => mark.stamp.time is some(made) and made < seen
      }
    }
}

spec fn Child.makes_away(self, absence: Stamp) -> Bool {
  opaque

  absence.status == :absent and absence.time is some(gone) and any mark in @marks {
    mark.stamp.time is some(seen) and seen < gone and @was_last_seen(seen)
  }
}

spec fn Child.is_away(self) -> Bool {
  any mark in @marks { @makes_away(mark.stamp) }
}

// A mark without a time covers the whole day. Ties go by status, where excused is last.
fn lateness(stamp: Stamp) -> (Int, Int) {
  minute = if stamp.time is some(made) { made.hour * 60 + made.minute } else { 24 * 60 }
  (minute, Int(stamp.status))
}

// Returns the latest mark of present, late or excused, whatever order they came in.
pub fn Child.latest_reversal(self) -> Stamp? {
  claim (result is none) == every mark in @marks { mark.stamp.status == :absent }
  claim if result is some(latest) {
    latest.status != :absent
      and (any mark in @marks { mark.stamp == latest })
      and every mark in @marks {
        mark.stamp.status == :absent or is_no_later(mark.stamp, latest)
      }
  }

  @marks
    .map(mark => mark.stamp)
    .filter(stamp => stamp.status != :absent)
    .max_by(stamp => lateness(stamp))
}

spec fn is_no_later(stamp: Stamp, other: Stamp) -> Bool {
  if stamp.time == other.time { return stamp.status != :excused or other.status == :excused }
  other.time is none or (stamp.time is some(made) and other.time is some(later) and made < later)
}

// Returns the absences that make the child away.
fn Child.absences_since_seen(self) -> List<Received> {
  claim every mark: Received {
    result.has(mark) == (@marks.has(mark) and @makes_away(mark.stamp))
  }

  latest = @latest_reversal() else return []
  if latest.status == :excused { return [] }
  seen = latest.time else return []
  @marks.filter(
    mark => mark.stamp.status == :absent and mark.stamp.time is some(gone) and gone > seen
  )
}

// Returns none if the child isn't away.
pub fn Child.away_since(self) -> Time? {
  claim (result is not none) == @is_away()

  // It's the earliest of the absences that make them away.
  claim if result is some(since) {
    (any mark in @marks { @makes_away(mark.stamp) and mark.stamp.time == since })
      and every mark in @marks {
        if @makes_away(mark.stamp) { mark.stamp.time is some(gone) and since <= gone }
      }
  }

  // Whoever was marked absent after every mark that accounts for them isn't overlooked, unless
  // they had an excuse.
  claim every gone: Time {
    if @has(Stamp { status: :absent, time: gone })
        and (every mark in @marks {
          mark.stamp.status == :absent
            or (mark.stamp.status != :excused and mark.stamp.time is some(made) and made < gone)
        }) {
      result is not none or @is_absent()
    }
  }

  @absences_since_seen().filter_map(mark => mark.stamp.time).min()
}
