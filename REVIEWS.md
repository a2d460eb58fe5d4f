# Reviews

## 2027-01-07, of c185cd9
I found three bugs, each of which needs an unusual situation. I found none in ordinary importing, sending or purging.

### What I tried
All of it was on the built program.
- About 70 odd reports: byte order marks, line ends, stray quotes, short rows, a repeated header, edge dates and times, names in several scripts, and the longest ids.
- An office, its folders and a day reached through links, stray files, days and pages cut short, pipes as reports, time zones, a group umask, and odd settling periods.
- A kill or a disk error at 871 system calls of imports, senders and a purge, each followed by the same command again. The letters were always the same, and nothing of the purged day was left. I didn't cut the power.
- Folders written by the builds at 88f2c91, before the register, and be60838, before purging.
- 100,000 marks for 50,000 households, which took 15 s to import. Two purges removed them in 4 s, beside two imports and two watching senders. One household of 400 children got its 400 alerts in 7 s.

### Bugs
The inputs use this function. Each starts with a new, empty `office`, and `old-absence` is the build at 88f2c91.

```sh
rows() { echo date,household,school,student,name,mark; printf '2027-01-05,%s\n' "$@"; }
```

**1. A record that a purge kept can miss a mark made under the child's other home.** It happens when a sender posts the owed letters while the purge is still running. Here `flock` only makes the purge last as long as a large one does.

```sh
rows a,n,1,Ana,absent b,n,1,Ana,absent z,n,9,Zed,present | absence import office -
flock office/households/z sleep 2 & sleep 0.2
absence purge office 2027-01-06 & sleep 0.5   # keeps a and b, and exits with 1
absence send office --settle 0s; wait         # both get their notice
rows a,n,1,Ana,late | absence import office -
absence send office --settle 0s
absence missing office 2027-01-05
```

- Right: a correction for each home, and `nobody is missing`. Both records are still there, README.md says that a kept record "still takes marks for its own children", and rules 3 and 8 ask for it. Both corrections do go if the first `send` runs after the purge has ended.
- Seen: only a's correction, and `Ana (n, student 1), household b: absent`. The import exits with 0, and logs that its marks count in the records that were kept. In the same state, an `excused` under a, and then `late` at 09:00 and `absent` at 13:00 under b, brought a false alert, against rule 7.

In a folder from before the register it needs no race, and a notice goes out wrong:

```sh
rows b,n,1,Ana,absent | old-absence import office -
absence purge office 2027-01-06                 # keeps b, and exits with 1
rows b,n,1,Ana,absent | absence import office - # to link the homes, as README.md says
rows a,n,1,Ana,late | absence import office -
absence send office --settle 0s
```

- Right: no notice, by rule 2.
- Seen: b gets a notice that lists Ana.

**2. Linking an older folder's homes loses a correction, depending on the order of the reports.**

```sh
rows a,n,1,Ana,absent b,n,1,Ana,absent | old-absence import office -
old-absence send office --settle 0s
rows a,n,1,Ana,late | old-absence import office -
old-absence send office --settle 0s             # a's correction
rows b,n,1,Ana,absent | absence import office -
rows a,n,1,Ana,absent | absence import office -
absence send office --settle 0s
absence missing office 2027-01-05
```

- Right: b's correction, and `nobody is missing`. NOTES.md says that such a day is linked to a child's other homes when *one* of that child's rows for it is imported again. That's what happens if the last two imports change places, or are one report.
- Seen: every command exits with 0, no correction goes, and `missing` prints `Ana (n, student 1), household b: absent`. Someone who imports the `late` row again too isn't affected.

**3. An import ruins a page of the register that has lost its last newline, and reports success.** It takes damage from outside, such as an edit or a copy that was cut short.

```sh
rows a,n,1,Ana,absent | absence import office -
truncate -s -1 office/register/44/2027-01-05.csv
rows b,n,1,Ana,absent | absence import office -
rows a,n,1,Ana,late | absence import office -
absence send office --settle 0s
```

- Right: the second import either adds a row of its own, or reports the page and leaves it alone, as README.md says of one that fails its check.
- Seen: it prints `1 mark, 1 new`, exits with 0 and saves the line `n,1,absent,a,Anan,1,absent,b,Ana`. The third import is then refused because the page is damaged, and both homes get a notice that lists Ana.

### For the owner to decide
I saw each of these. They look deliberate, or README.md or NOTES.md names them, but they could hurt someone.
1. **A purge can drop a mark that came before it began.** A notice has gone, and the import of the child's `late` is killed while it waits for the household. `send` and `purge` both exit with 0 and log nothing, and importing again is too late, so the correction never goes. If the import is only slow, it prints `1 mark, 1 new` and exits with 0, with the same loss and a line in the log. Should a purge keep a record that's behind the register?
2. **A report for a purged day exits with 0, though its marks are dropped.** With a nightly purge up to today, an excuse that comes the next morning brings no correction. A brother's absence is left out of a notice that's still to go. While the register keeps that day, a dropped row can even be counted as new. Only the log tells. Should it exit with 1?
3. **One damaged record that may owe a letter keeps every child's name and marks for that day.** They stay in the register, and both `send` and `purge` exit with 1, until somebody deals with that file by hand. The purge's log and README.md don't say how.
4. **A column headed `Time` is ignored without a word.** `present` at 08:30 and `absent` at 13:00 are then saved without times, so no alert goes. Importing a mended report doesn't help, since a `present` without a time covers the whole day. Should a heading that differs only in case be refused?
5. **Some children who go missing bring no letter, and `missing` prints `nobody is missing`.** That's so for `present` with no time and `absent` at 13:00, for `present` at 08:30 and `absent` with no time, and for `excused` at 08:30 and `absent` at 13:00.
6. **A page of the register that was cut short can let a wrong notice go.** One that's cut between rows passes the import's check, so a home that's named later gets a notice about a child who was late. A sender checks no page: with one cut inside a `late` row that hadn't reached the home, it sent the notice and exited with 0.
7. **`missing` prints `nobody is missing` for any folder that exists,** even one that was never an office.
8. **A purge exits with 0 and leaves copies that were made by hand,** such as households/a.bak/, or the target of a day's file that's a link. Rule 9 says "anywhere in the folder".
9. **Purging a small day takes longer than importing it did,** against the ticket. Among 50,000 households, a day of 50 records took 0.8 s to purge and 0.14 s to import.
