# Reviews

## 2027-01-07, of c185cd9
I found three bugs, each of which needs an unusual situation. I found none in ordinary importing, sending or purging.

### What I tried
All of it was on the built program.
- About 70 odd reports: byte order marks, line ends, stray quotes, short rows, a repeated header, edge dates and times, names in several scripts, and the longest ids.
- An office, its folders and a day reached through links, stray files, days and pages cut short, pipes as reports, time zones, a group umask, and odd settling periods.
- A kill or a disk error at 871 system calls of imports, senders and a purge, each followed by the same command again. The letters were always the same, and nothing of the purged day was left. I didn't cut the power.
- Folders written by the builds at 88f2c91, before the register, and be60838, before purging.
- 100,000 marks for 50,000 households, which took 15 s to import. Two purges removed them in 4 s, beside two imports and two watching senders. One household of 400 children got its 400 alerts in 7 s.

### Bugs
The inputs use this function. Each starts with a new, empty `office`, and `old-absence` is the build at 88f2c91.

```sh
rows() { echo date,household,school,student,name,mark; printf '2027-01-05,%s\n' "$@"; }
```

**1. A record that a purge kept can miss a mark made under the child's other home.** It happens when a sender posts the owed letters while the purge is still running. Here `flock` only makes the purge last as long as a large one does.

```sh
rows a,n,1,Ana,absent b,n,1,Ana,absent z,n,9,Zed,present | absence import office -
flock office/households/z sleep 2 & sleep 0.2
absence purge office 2027-01-06 & sleep 0.5   # keeps a and b, and exits with 1
absence send office --settle 0s; wait         # both get their notice
rows a,n,1,Ana,late | absence import office -
absence send office --settle 0s
absence missing office 2027-01-05
```

- Right: a correction for each home, and `nobody is missing`. Both records are still there, README.md says that a kept record "still takes marks for its own children", and rules 3 and 8 ask for it. Both corrections do go if the first `send` runs after the purge has ended.
- Seen: only a's correction, and `Ana (n, student 1), household b: absent`. The import exits with 0, and logs that its marks count in the records that were kept. In the same state, an `excused` under a, and then `late` at 09:00 and `absent` at 13:00 under b, brought a false alert, against rule 7.

In a folder from before the register it needs no race, and a notice goes out wrong:

```sh
rows b,n,1,Ana,absent | old-absence import office -
absence purge office 2027-01-06                 # keeps b, and exits with 1
rows b,n,1,Ana,absent | absence import office - # to link the homes, as README.md says
rows a,n,1,Ana,late | absence import office -
absence send office --settle 0s
```

- Right: no notice, by rule 2.
- Seen: b gets a notice that lists Ana.

**2. Linking an older folder's homes loses a correction, depending on the order of the reports.**

```sh
rows a,n,1,Ana,absent b,n,1,Ana,absent | old-absence import office -
old-absence send office --settle 0s
rows a,n,1,Ana,late | old-absence import office -
old-absence send office --settle 0s             # a's correction
rows b,n,1,Ana,absent | absence import office -
rows a,n,1,Ana,absent | absence import office -
absence send office --settle 0s
absence missing office 2027-01-05
```

- Right: b's correction, and `nobody is missing`. NOTES.md says that such a day is linked to a child's other homes when *one* of that child's rows for it is imported again. That's what happens if the last two imports change places, or are one report.
- Seen: every command exits with 0, no correction goes, and `missing` prints `Ana (n, student 1), household b: absent`. Someone who imports the `late` row again too isn't affected.

**3. An import ruins a page of the register that has lost its last newline, and reports success.** It takes damage from outside, such as an edit or a copy that was cut short.

```sh
rows a,n,1,Ana,absent | absence import office -
truncate -s -1 office/register/44/2027-01-05.csv
rows b,n,1,Ana,absent | absence import office -
rows a,n,1,Ana,late | absence import office -
absence send office --settle 0s
```

- Right: the second import either adds a row of its own, or reports the page and leaves it alone, as README.md says of one that fails its check.
- Seen: it prints `1 mark, 1 new`, exits with 0 and saves the line `n,1,absent,a,Anan,1,absent,b,Ana`. The third import is then refused because the page is damaged, and both homes get a notice that lists Ana.

### For the owner to decide
I saw each of these. They look deliberate, or README.md or NOTES.md names them, but they could hurt someone.
1. **A purge can drop a mark that came before it began.** A notice has gone, and the import of the child's `late` is killed while it waits for the household. `send` and `purge` both exit with 0 and log nothing, and importing again is too late, so the correction never goes. If the import is only slow, it prints `1 mark, 1 new` and exits with 0, with the same loss and a line in the log. Should a purge keep a record that's behind the register?
2. **A report for a purged day exits with 0, though its marks are dropped.** With a nightly purge up to today, an excuse that comes the next morning brings no correction. A brother's absence is left out of a notice that's still to go. While the register keeps that day, a dropped row can even be counted as new. Only the log tells. Should it exit with 1?
3. **One damaged record that may owe a letter keeps every child's name and marks for that day.** They stay in the register, and both `send` and `purge` exit with 1, until somebody deals with that file by hand. The purge's log and README.md don't say how.
4. **A column headed `Time` is ignored without a word.** `present` at 08:30 and `absent` at 13:00 are then saved without times, so no alert goes. Importing a mended report doesn't help, since a `present` without a time covers the whole day. Should a heading that differs only in case be refused?
5. **Some children who go missing bring no letter, and `missing` prints `nobody is missing`.** That's so for `present` with no time and `absent` at 13:00, for `present` at 08:30 and `absent` with no time, and for `excused` at 08:30 and `absent` at 13:00.
6. **A page of the register that was cut short can let a wrong notice go.** One that's cut between rows passes the import's check, so a home that's named later gets a notice about a child who was late. A sender checks no page: with one cut inside a `late` row that hadn't reached the home, it sent the notice and exited with 0.
7. **`missing` prints `nobody is missing` for any folder that exists,** even one that was never an office.
8. **A purge exits with 0 and leaves copies that were made by hand,** such as households/a.bak/, or the target of a day's file that's a link. Rule 9 says "anywhere in the folder".
9. **Purging a small day takes longer than importing it did,** against the ticket. Among 50,000 households, a day of 50 records took 0.8 s to purge and 0.14 s to import.

## 2027-01-07, of bfffa6b
A second look at the same code, in places that the review above left. I found one small bug, which delays a letter and loses nothing. The three above are still open.

### What I tried
All of it was on the built program. I didn't cut the power, set the clock or run as a second user.
- 278 drawn mornings, each with four imports, two senders, a purge, `show` and a mailer all running at once, and about 9,000 signals (KILL, TERM, INT and HUP) at random moments. After the stopped imports were run again, all 20,635 letters and the `missing` lists agreed with a separate model. No letter came twice, and nothing of the purged days was left.
- 40 schools importing at once, for 25,000 households, beside three watching senders. Each of the 5,389 children listed in a notice got one correction.
- Every printable character in names, through the register and into letters. Names such as `NULL` and `=1+1`, ids such as `--help`, and 18 ways to write the office's path.
- Closed standard streams, a report that paused for 70 s, syncs and renames that took 12 to 35 s, and an office replaced under a watching sender, which caught up in a minute.
- Folders from the build at 8c90861, which has a register but no times, including ones left by a killed sender.
- A report of 60 days and 180,000 marks, which took 18 s to import and 4 s to purge. One household's 1,000 corrections took 13 s. With a hard limit of 1,024 open files, 32 households of 200 absent children were too many for a sender, which logged the one notice that it couldn't post.

### Bug
**A stand-down waits for a section of the register, when a brother's notice is due.** Here `flock` stands in for an import that's stuck in Ben's section, which could be one about any other family.

```sh
rows() { echo date,household,school,student,name,mark,time; printf '2027-01-05,%s\n' "$@"; }
mkdir office
rows a,n,1,Ana,present,08:30 a,n,1,Ana,absent,10:00 | absence import office -
absence send office --settle 0s                 # Ana's alert
rows a,n,1,Ana,late,11:00 a,n,2,Ben,absent, | absence import office -
flock office/register/22 sleep 20 & sleep 0.2
timeout 15 absence send office --settle 0s
```

- Right: Ana's stand-down goes, and only Ben's notice waits. NOTES.md says that a stand-down "goes at once" and "waits for no section". It also puts a notice before a stand-down, but `--settle 1h` in the same state does post the stand-down ahead of the notice.
- Seen: nothing is posted, with or without `--watch`, so the officer goes on looking for a child who's back. If Ben's page isn't UTF-8, as when it's cut inside a name, the sender exits with 1 and doesn't post the stand-down either.

### For the owner to decide
I saw each of these, and none is in the list above. They look deliberate, or README.md or NOTES.md names them, but they could hurt someone.
1. **Tidying up with `find office -empty -delete` loses and repeats notices.** It's tempting after a purge, which leaves empty folders, but the files in waiting/ and closed/ are empty too. A notice that was owed then never goes: `send` exits with 0, and the next purge removes its record. A purged day's report, imported again, sends its notice a second time. README.md says that closed/ has to stay, but not waiting/.
2. **A wrong student number cancels another family's notice, without a word.** After `a,n,1,Ana,absent` and `b,n,1,Bob,present`, no notice goes and `missing` prints `nobody is missing`. No mark can be taken back. Should an import log a number that comes with two different names?
3. **An id that's spelled two ways is two children, or two homes.** A spreadsheet that turns student `007` into `7` leaves a notice going out about a child who was late. Households `b` and `B` get a notice each.
4. **A report that's cut short in its last cell is taken as whole,** as from a download that failed or a file that's still being written. `present,08:30` cut to `present,` covers the whole day for good, so that child's later absence brings no alert. If `student` is the last column, `1001` cut to `10` accounts for another child. Should a last row with no line end be refused?
5. **Ditto marks in a notes column hide rows.** A lone `"` on two rows makes one quoted cell, as CSV has it, so the second row and any between them are dropped. One was a `late`, and the notice listed that child. The import exits with 0, and only its count of marks tells.
6. **A mailer that takes the whole outbox can lose a notice.** After `mv office/outbox batch`, the next command makes a new outbox without a word. A draft that a stopped sender had left is then shown as `sent`, and never goes. README.md forbids this, but nothing notices it.
7. **Good news waits behind a watching sender's backlog.** With 50,000 notices due, as on a snow day, a correction and a stand-down that came a second later went after all of them, 34 s late. On a disk with slower syncs it would be longer.
8. **A mistyped year can keep a child's record for decades.** A row for `2072-01-05` is accepted and its notice goes, and a purge refuses any DATE that would remove it.
9. **A purge of the wrong folder succeeds.** In any folder that exists, it makes the office's six folders, prints `0 records removed` and exits with 0. So a nightly job with a wrong path looks healthy while the records pile up.
