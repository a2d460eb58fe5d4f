// What a mark says, and when in the school day it was made.
import time

pub type Status = absent | present | late | excused

pub data Time { hour: time.Hour, minute: time.MinuteOrSecond }

pub Time is Ordered

pub Time is Shown {
  fn text(self) -> Text { "{@hour.zero_pad(2)}:{@minute.zero_pad(2)}" }
}

pub Time is FromText {
  misfit = "must be HH:MM, from 00:00 to 23:59"

  fn read(text: Str) -> Time? {
    if text.size != "HH:MM".size { return none }
    parsed = try time.TimeOfDay.parse(text)
    Time { hour: parsed.hour, minute: parsed.minute }
  }
}

// Two of a child's marks are the same mark if they have the same stamp.
pub data Stamp { status: Status, time: Time? = none }

// `show` prints this text, and records and pages are saved with it.
pub Stamp is Shown {
  fn text(self) -> Text {
    if @time is some(made) { "{@status.name} {made}" } else { "{@status.name}" }
  }
}

pub Stamp is FromText {
  misfit = "must be absent, present, late or excused, with or without a time"

  fn read(text: Str) -> Stamp? {
    (word, rest) = text.cut(' ')
    status = try Status.from_name(word)
    made = rest else return Stamp { status }
    Stamp { status, time: try Time.read(made) }
  }
}
