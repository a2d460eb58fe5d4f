# Notes

## Open questions about the spec
- **A child is marked present, and then absent.** The spec says that a child who was marked present is never listed, so the earlier mark wins. The cost is that a mistaken "present", or a child who leaves at noon, sends nothing home.
- **A brother or sister is marked absent after the notice has gone.** The spec allows one notice, but a missing child mustn't go unreported. So the attendance officer gets a *follow-up*, and an *all-clear* if that child then turns up. Neither is a correction, since the household was told nothing.
- **How long does "one notice per household" last?** It's taken to mean one for each school day.
- **Do schools share student numbers?** They're taken not to. A child is known by school and student number within a household, so one school's mark never cancels another's.
- **Can the mailer be asked to sync?** A letter can be seen just before its sender syncs the folder. If it's mailed then and the power fails, the disk can't show that it went. It's then taken as unsent, since a repeat is safer than a lost absence, though a child who turns up meanwhile gets no correction. README.md asks the mailer to sync first, which closes the gap, and rule 6 relies on that. The alternative is to seal a letter in the household's folder first. A repeat would then be identical and get its correction, but after a crash a notice could go out for a child who has since turned up.
- **Will the mailer leave the trays in place?** It's taken to. If it renames outbox/ or officer/ while a draft is there, that letter counts as sent and never appears. The alternative is to post again whenever in doubt, which repeats letters after a kill.
- **Should a mark reach both of a child's homes?** It reaches only the household in its row, so a child with two homes needs a row for each, for every mark. Otherwise the other home is told of an absence that has been reversed. The alternative is an index of each child's households.

## Rules that must always hold
1. We get at most one notice a day, and it names all of our children who are missing when it's sealed.
2. A child who was marked present, late or excused before the notice was sealed is never listed as absent.
3. A child who turns up after being listed gets exactly one correction. No other child gets one.
4. Importing the same marks again sends nothing new.
5. No absence is reported before it has had time to settle, and none that still stands goes unreported.
6. All of that holds however many imports and senders run at once, and if any is killed or the power fails.

## Other rules
- A notice waits until the latest absence in it has settled. Each child's period begins when their first mark of the day is imported, and repeats don't restart it.
- A follow-up settles as a notice does. Corrections and all-clears go at once, and give the first mark that accounted for the child.
- Each sender applies its own `--settle`, so the shortest one wins.
- If the clock is set back by more than the settling period, marks from before that count as settled.
- A report's date only names the school day. It's never compared with the clock, so an old or a future absence is reported like any other.
- A report is UTF-8. Its columns may be in any order, others are ignored, and spaces around a cell are dropped. One bad row refuses all of it, and so does a repeat of one of its six columns.
- Household, school and student ids are 1 to 64 ASCII letters, digits, hyphens or underscores, and are compared exactly, so `North` isn't `north`. A name is one line, with no tabs or marks of text direction, and the day's first spelling is kept.
- An import saves each household's day whole, but one that's interrupted may have reached only some households.
- An import, or a sender without `--watch`, does the free households first, and then keeps trying those that another process has claimed. After 10 s it logs which they are.
- A sender that can't print a letter's place logs it instead, and carries on. Without `--watch` it then exits with 1. If a pipe for its output or its log is full, it waits, and holds no household meanwhile.
- A watching sender logs a household that fails, and tries it again within a minute. It exits with 1 if it can't read waiting/.
- A draft that a crash left unsealed is thrown away and made afresh, so it takes in any marks that came meanwhile.
- The office folder has to exist already. New files follow the umask, so that folder's permissions decide who can read about the children.
- Nothing in households/ is ever purged. If a day's file is removed and its marks are imported again, they're sent again.
