# Notes

## Open questions about the spec
There are none.

## Rules that must always hold
1. We get at most one notice for each school day, and it names all of our children who are missing when it's sealed.
2. A child who was marked present, late or excused, under any household, before a notice was sealed is never listed in it.
3. A child who turns up later gets exactly one correction for each notice that listed them, and no other. This stops at a purged record, which gets no more letters.
4. Importing the same marks again sends nothing new.
5. No absence is reported in a notice, a follow-up or an alert before it has had time to settle, and none that still stands goes unreported. This too stops at a purged record, or one that its day was closed without.
6. A child who stays away gets exactly one open alert in that home, and one who's no longer away gets exactly one stand-down for it.
7. No alert is sealed for a child who isn't away, counting every mark imported by then under any household.
8. All of that holds when reports race, repeat or come out of order, however many imports, senders and purges run at once, and if any is killed or the power fails.
9. When a purge exits with 0, no child's name, number or marks from a day before its DATE are left anywhere in the folder, apart from posted letters.
10. A purge changes nothing about its DATE or any later day.
11. No purge stops a mark from reaching a record that still has that child.
12. No import that succeeds leaves the register unreadable.
13. No claimed or damaged section holds up a correction, an all-clear or a stand-down that's owed. Such good news is owed once its mark has reached the home.

## Other rules
- A child is known by school and student number, across households, and names aren't compared. Their homes for a day are all the households that their rows for that date name.
- A `present`, `late` or `excused` mark counts in each of those homes. A home that's named later starts with those that the child already has, in their order, ahead of its own row. An `absent` mark counts only in the household of its row.
- A mark with another time, or none, is another mark. A time is `HH:MM`, from `00:00` to `23:59`.
- A child is *away* in a home when the latest of their `present`, `late` and `excused` marks isn't `excused`, and that home has an `absent` with a later time. They're away *since* the earliest such absence. An `absent` without a time makes nobody away.
- Latest goes by time, never by arrival, and a mark without a time covers the whole day, so it's later than any. In a tie, `excused` is latest, and then `late`. That's the mark that an alert or a stand-down gives.
- An alert goes to the officer when a child is away and has no open alert in that home, once any one of the absences that make them away has been in that home for the settling period. Its stand-down goes at once when they're no longer away. Both are numbered from 1, for each child, home and day.
- A sender goes by the marks as it finds them. So a child who comes back and goes missing again between two of its visits keeps the one open alert.
- Notices, corrections, follow-ups and all-clears ignore times. But a correction or an all-clear that's sealed while the child is away ends by saying since when. That absence needn't have settled, and no letter has to follow it.
- Of a household's letters for one day, those four kinds go first, and then alerts and stand-downs, in the order that `show` lists the children. But a notice, a follow-up or an alert that needs a claimed section or a damaged page is skipped, and those behind it still go.
- A correction, an all-clear or a stand-down needs no section. It counts the marks that can still be made out in a damaged page, and doesn't log the damage.
- If one of a household's letters waits for a claimed section and another's page is damaged, the damage is logged once the wait is over.
- `missing` goes by the marks that have reached each home, as `show` does, and waits for no household that's claimed. It logs one that it can't read, prints the rest and exits with 1, and then never says that nobody is missing.
- No letter, and nothing that `show` prints, names a child's other home.
- An import's summary counts rows. A `present`, `late` or `excused` row isn't new if the child already had that mark, with that time, that day under any household. Nor is any row that's in the register, so one that an interrupted or failed import got that far with isn't new the second time.
- A child who's marked present, late or excused, and then absent, is never listed in a notice or a follow-up.
- An absence that misses the notice brings the officer a *follow-up*, and then an *all-clear* if the child turns up. Neither is a correction, since the household was told nothing.
- Schools don't share student numbers, so one school's mark never cancels another's.
- The mailer has to sync a tray before it sends, and has to leave the trays in place. Rule 8 relies on both.
- A notice waits until the latest absence in it has settled. Each child's period begins when their first mark of the day reaches that household, and repeats don't restart it.
- A follow-up settles as a notice does. Corrections and all-clears go at once, and give the first mark that accounted for the child.
- Each sender applies its own `--settle`, so the shortest one wins.
- If the clock is set back by more than the settling period, marks from before that count as settled.
- A report's date only names the school day. It's never compared with the clock, so an old or a future absence is reported like any other, unless a purge has closed that day.
- A report is UTF-8. Its columns may be in any order, others are ignored, and spaces around a cell are dropped. One bad row refuses all of it, and so does a repeat of one of its seven columns.
- A report with no `time` column is refused if it has a heading that differs from `time` only in case. Beside a real `time` column, such a heading is ignored.
- Household, school and student ids are 1 to 64 ASCII letters, digits, hyphens or underscores, and are compared exactly, so `North` isn't `north`. A name is one line, with no tabs or marks of text direction, and each home keeps the day's first spelling from its own rows.
- When an import exits with 0, its marks for days that aren't closed count in every home, even one that another import was naming at the same moment. So it waits for a child's other home if that's claimed, and fails if that's damaged.
- A household's rows for a day wait or fail together, even if one of them is good news and only a brother's section is claimed or damaged. An import that's interrupted may have reached only some households, and running it again finishes the job. Until then a correction, an alert or a stand-down may be missing. Once its row is in the register, a sender counts it before it seals a letter about that child, though `show` and `missing` may not.
- A mark that was saved before there were times has none, even if its report had a `time` column. Importing that report again adds its marks with their times, and one without still covers the whole day.
- A day that was saved before there was a register is linked to its children's other homes once all of its reports have been imported again. With only some, a correction can be missed.
- An import, a purge, or a sender without `--watch`, does the free households first, and then keeps trying those that another process has claimed. After 10 s it logs which they are. A household also counts as claimed while its import, or one of its letters, waits for a section of the register, each of which has about one child in 64.
- A sender that can't print a letter's place logs it instead, and carries on. Without `--watch` it then exits with 1. If a pipe for its output or its log is full, it waits, and holds no household meanwhile.
- A watching sender logs a household that fails, and tries it again within a minute. It exits with 1 if it can't read waiting/.
- A draft that a crash left unsealed is thrown away and made afresh, so it takes in any marks that came meanwhile.
- A folder is an office once an import or a sender has been run in it, even an older build's, or an import whose report was refused. In any other, `missing`, `show` and `purge` print nothing, change nothing, log that it's `not an office` and exit with 1. A bad command line, or a purge's DATE after today, exits with 2 first.
- An office is known by its households/ folder, along with waiting/ or any day's file in a household.
- The office folder has to exist already. New files follow the umask, so that folder's permissions decide who can read about the children.
- A purge keeps a record that owes a letter, logs it and exits with 1. A purge after the letter has gone removes it.
- A purge *closes* each day before its DATE that has had a report, for good, before it removes anything of that day's. It keeps only the date. A day that had no report stays open.
- On a closed day, a mark counts only for a child in a record that's still there. An import leaves its other rows out, logs each closed day in its report, and still exits with 0. Once the register's page has gone, none of its rows is new, unless a kept record has one of the report's children from that page. The page is then made again.
- An import of a closed day looks for its children in every record that's left, so it links even a home from before the register. A mark that only a purged record had is gone, until its row is imported again.
- A purge removes a record with its drafts, and any other file of that household's or of the register's whose name begins with `DATE.` or `.DATE.`, such as a save that was cut short. It counts only records.
- A purge doesn't finish an interrupted import. Rows that reached only the register go with their day, so run that import again first.
- A purge removes a damaged record too, unless waiting/ says that it may owe a letter. If a purge leaves any record of a day, for whatever reason, the register keeps that whole day, since marks reach the record through it.
- A purge claims every household in turn, and then every section of the register, so it waits even for one that has no old records. If an old day gets its first report meanwhile, it logs that day and exits with 1.
- If a day's file is removed by hand and its marks are imported again, they're sent again, unless the register has the child as having turned up. Its alerts start again from 1.
- A page of the register is damaged if it doesn't end with a line end, isn't UTF-8, has other columns or has a row that can't be read. It's logged and left alone, and fails an import for the households of that page's children.
- A sender seals no notice, follow-up or alert about a damaged page's children, and fails. But of the page's rows it reads only those about the children in the letter, so it doesn't notice another child's bad row.
