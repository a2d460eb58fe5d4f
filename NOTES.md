# Notes

## Open questions about the spec
There are none.

## Rules that must always hold
1. A household gets at most one notice for each school day, and it names all of its children who are absent, and haven't turned up, when it's sealed.
2. Every mark that's imported before a letter is sealed counts, under any household. So no notice or follow-up lists a child who has turned up, and no alert is sealed for one who isn't away.
3. A child who turns up later gets exactly one correction for each notice that listed them, and no other. This stops at a purged record, which gets no more letters.
4. Importing the same marks again sends nothing new.
5. No absence is reported in a notice, a follow-up or an alert before it has had time to settle, and none that still stands goes unreported. This too stops at a purged record, or one that its day was closed without.
6. A child who stays away gets exactly one open alert in that home, and one who's no longer away gets exactly one stand-down for it.
7. All of that holds when reports race, repeat or come out of order, however many imports, senders and purges run at once, and if any is killed or the power fails. It relies on the mailer's keeping to README.md.
8. When a purge exits with 0, no child's name, number or marks from a day before its DATE are left anywhere in the folder, apart from posted letters and copies that were made by hand.
9. A purge changes nothing about its DATE or any later day, and never stops a mark from reaching a record that still has that child.
10. No import that succeeds leaves the register unreadable.
11. No claimed or damaged section holds up good news that's owed. It's owed once its mark has reached the home.

## Other rules
These are the ones that neither SPEC.md nor README.md gives.

### Reports
- A report is UTF-8. Its columns may be in any order, others are ignored, and spaces around a cell are dropped. One bad row refuses all of it, and so does a repeat of one of its seven columns. A heading that differs from `time` only in case is ignored beside a real `time` column, and refused without one.
- Household, school and student ids are 1 to 64 ASCII letters, digits, hyphens or underscores, and are compared exactly, so `North` isn't `north`. A name is one line, with no tabs or marks of text direction.
- A time is from `00:00` to `23:59`. A mark with another time, or none, is another mark. So importing a report from before there were times again adds its marks with their times, and the old ones still have none.
- A report's date only names the school day, and is never compared with the clock.

### Imports
- An import's summary counts rows. A row that's in the register isn't new, even if the import that put it there was interrupted or failed.
- When an import exits with 0, its marks for days that aren't closed count in every home, even one that another import was naming at the same moment. So it waits for a child's other home if that's claimed, and fails if that's damaged.
- A household's rows for a day wait or fail together. So a claimed section or a damaged page holds up all the rows of its children's households, even a sister's good news.
- Until an interrupted import is run again, a correction, an alert or a stand-down may be missing. Once a row is in the register, a sender counts it before it seals a letter about that child. `show` and `missing` go only by the marks that have reached each home.

### Letters
- A child's settling period begins when their first mark of the day reaches that household. For an alert, each absence's begins when it reaches that home. Each sender applies its own `--settle`, so the shortest one wins.
- A correction or an all-clear gives the first mark that accounted for the child. If they're away when it's sealed, it ends by saying since when. That absence needn't have settled, and no letter has to follow it.
- An alert or a stand-down gives the latest mark that accounted for the child. Latest goes by time, and a mark without one is later than any. In a tie, `excused` is latest, and then `late`.
- A sender goes by the marks as it finds them. So a child who comes back and goes missing again between two of its visits keeps the one open alert, and a draft that a crash left unsealed is made afresh.
- Of a record's letters, alerts and stand-downs go after the other kinds, in the order that `show` lists the children.
- No letter, and nothing that `show` prints, names a child's other home.
- If a record's file is removed by hand and its marks are imported again, they're sent again, unless the register has the child as having turned up. Its alerts start again from 1.

### Waiting and failures
- An import, a purge, or a sender without `--watch`, does the free households first, and then keeps trying those that are claimed. After 10 s it logs which they are. A household also counts as claimed while its import, or one of its letters, waits for a section.
- Good news counts the marks that can still be made out in a damaged page, and doesn't log the damage. For other letters it's logged, but only once none of that record's is waiting for a claimed section.
- A sender that can't print a letter's place logs it instead, and carries on. Without `--watch` it then exits with 1. If a pipe for its output or its log is full, it waits, and holds no household meanwhile.
- A watching sender logs a household that fails, and tries it again within a minute. It exits with 1 if it can't read waiting/.
- `missing` logs a household that it can't read, prints the rest and exits with 1, and then never says that nobody is missing.

### The office
- The folder has to exist already. New files follow the umask, so that folder's permissions decide who can read about the children.
- An office is known by its households/ folder, along with waiting/ or any day's file in a household. Even an import whose report is refused makes one. Any other folder is refused with nothing printed, but a bad command line, or a purge's DATE after today, exits with 2 first.

### Purges
- A purge closes each day before its DATE that has had a report, before it removes anything of that day's. A day that had no report stays open. If one gets its first report during the purge, the purge logs that day and exits with 1.
- A purge removes a record with its drafts, and any other file of that household's or of the register's whose name begins with `DATE.` or `.DATE.`, such as a save that was cut short. It counts only records, and removes a damaged one too, unless that has a flag.
- If a purge leaves any record of a day, for whatever reason, the register keeps that whole day, since marks reach the record through it.
- A purge claims every household in turn, and then every section, so it waits even for one that has no old records.
- An import of a closed day still exits with 0. It looks for its children in every record that's left, so it links even a home from before the register. A mark that only a purged record had is gone, until its row is imported again.
- Once a closed day's page has gone, none of its rows is new, unless a kept record has one of the report's children from that page. The page is then made again.
