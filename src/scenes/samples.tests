// The children that the tests share, with their rows and the places of their letters.
import ./helpers { listing, page_in, section_of }

// Ana and Ben Rivera are student 1 at two schools.
pub fn ana(status: Str) -> Text { "rivera,north,1,Ana,{status}" }
pub fn ben(status: Str) -> Text { "rivera,south,1,Ben,{status}" }
pub const notice = "outbox/2027-01-06.rivera.notice.txt"
pub const ana_correction = "officer/2027-01-06.rivera.north.1.correction.txt"
pub const ana_follow_up = "officer/2027-01-06.rivera.north.1.follow-up.txt"
pub const ana_all_clear = "officer/2027-01-06.rivera.north.1.all-clear.txt"
pub const ben_correction = "officer/2027-01-06.rivera.south.1.correction.txt"
pub const ana_section = section_of("north", "1")
pub const ana_page = page_in(ana_section)

// Ana's other home is the Stones', and each home has its own name for her.

pub const ana_absent_twice: List<Text> = [
  "rivera,north,1,Ana Rivera,absent",
  "stone,north,1,Ana Stone,absent",
]

pub const ana_rivera_late = "rivera,north,1,Ana Rivera,late"
pub const stone_notice = "outbox/2027-01-06.stone.notice.txt"
pub const stone_correction = "officer/2027-01-06.stone.north.1.correction.txt"

pub const ana_ben_and_li: List<Text> = [
  ana_rivera_late,
  "rivera,south,1,Ben,absent",
  "chen,north,2,Li,late",
]

// A case here is a date and a household.
pub fn ana_in(case: (Text, Text), status: Str) -> Text { "{case.0},{case.1},north,1,Ana,{status}" }

pub fn notice_in(case: (Text, Text)) -> Text {
  listing("outbox/{case.0}.{case.1}.notice.txt", "Ana")
}

pub const two_days: List<(Text, Text)> = [("2027-01-06", "rivera"), ("2027-01-07", "rivera")]

// Ana goes missing during the day, and comes back.

pub const ana_leaves: List<Text> = [
  "rivera,north,1,Ana,present,08:30", "rivera,north,1,Ana,absent,13:00",
]

pub const ana_back = "stone,north,1,Ana,late,14:00"
pub const ana_alert = "officer/2027-01-06.rivera.north.1.alert-1.txt"
pub const ana_stand_down = "officer/2027-01-06.rivera.north.1.stand-down-1.txt"

// In some tests, Ben has another number, and so another section.
pub const ben_2002_section = section_of("south", "2002")
pub const ben_2002_page = page_in(ben_2002_section)

// Zoe and Yan's day is old enough to be purged.
pub const zoe_absent = "2026-12-01,rivera,north,7007,Zoe,absent,"
pub const zoe_late = "2026-12-01,stone,north,7007,Zoe,late,"
pub const yan_present = "2026-12-01,chen,north,8008,Yan,present,"
pub const zoe_notice = "outbox/2026-12-01.rivera.notice.txt"
