# Reviews

## 2027-01-09, of 69dd652
I found no wrong map, report or plan, and no panic. The one bug is in the memory that README.md gives.

### What I tried
- 4,000 drawn surveys against a model of my own, written from README.md and the tickets. It compares
  each square millimeter of the map, every patch, area and job, and the scope's three areas. It checks
  a padded plan against rules 9 and 12. The pipes were 1 to 40 mm around, with all directions, scans of
  several turns, ties, origins at both ends of their range, and scopes across the top.
- The edges of `--thin-below` and `--scope`, and 47 odd scan names.
- Scans that were cut short, doubled or piped in, and a map given as a scan.
- `--map` as a link, a folder, a pipe, a device and the report's file. A closed or full output, four
  runs that save one map at once, and a kill during the save.
- 12 m of pipe at 1 mm, 20,000 scan files, and the largest reach, scope, margin and pad.
- Scanning a plan's jobs and planning again, with the scans on their marks and off them.

### Bugs
1. **A wall with many patches takes several times the memory that README.md gives.** It's minor, since
   the runs finish, but that figure is what the owner has in place of a cap on a survey's size.
   - Input: one scan of a pipe 1018 mm around, with 12,000 lines of 1,018 samples at 1 by 1 mm, and
     `--thin-below 8`. Its readings are normally distributed about 8.50 mm with a deviation of 0.45,
     and 2% are lost at random. That's a wall worn nearly to the limit, with 870,000 patches.
   - Right answer: about 430 MB, at README.md's 30 bytes a cell and 65 for the 15% that are thin or
     lost. It gives 800 MB as the most for this length.
   - What it did: it took 1.1 GB. With 5.00 at every second sample of every second line, and 12.70
     elsewhere, it took 2.9 GB where README.md gives 470 MB.

### For the owner to decide
These follow the rules as they're written, but could hurt a crew.
1. **With `--pad` and no `--scope`, the work may never end.** The pad crosses the map's end, so the next
   map is longer, and the rest of the new ring is due. Take README.md's three scans with
   `--plan 200x400 --pad 5`, scan each job exactly, add those scans, and plan again. The next four plans
   have two jobs each, and their scopes end at 305, 310, 315 and 320. Without the pad, or with
   `--scope 0:300`, the second plan has no jobs. Should `--pad` need `--scope`, or README.md warn of this?
2. **The pad does little for a large due area, and the plan doesn't say so.** This is both of NOTES.md's
   open questions. Take a pipe 1018 mm around that's scanned from 0 to 10, with
   `--plan 200x400 --scope 0:1000`, and scan its 15 jobs up to 3 mm off their marks. With `--pad 5` the
   next plans had 13, 7, 1 and 1 jobs, and without it 13, 10, 10 and 9. Should a cut pad at least be marked?
3. **`--tolerate` can leave the middle of a pit unscanned.** Take a wall of 12.70 with a pit whose rim
   reads 8.10, and whose middle gives no echo over 10 by 10 mm. With `--thin-below 8 --tolerate 100`,
   the report lists the lost contact, but there's no patch and the plan says `Jobs: 0`. Should lost
   contact beside a wall that's nearly thin be tolerated?
4. **A file that takes the map's name during the save is lost,** as README.md says. I moved a text file
   there while a large map was being written. The run replaced it and exited with 0, against rule 6.
5. **A very wide margin is slow,** as README.md says. With 218,000 patches, a run takes 2 seconds at
   `--margin 200`, and 32 at `--margin 99999` with the largest reach. One with `--plan 300x300` and the
   largest margin takes 33 seconds to be refused.

## 2027-01-09, second review, of 7a53b5d
The code is the same as in the review above, so I looked where that one didn't, and its findings stand.
I found no wrong thickness, patch, area or job, and no panic. There are two minor bugs.

### What I tried
- 400 drawn surveys of pipes 188 to 1018 mm around. Each kept its patches' and areas' sizes and the
  scope's three areas when it was mirrored, turned, moved, swept on the other axis, reordered or doubled.
- The exact pad of 1,978 jobs, most of them cut short, against a model written from NOTES.md.
- Names that differ only in odd bytes, very long paths, and other ways to write the options.
- Ctrl-C, SIGTERM and SIGHUP all through a run, and a save that hits a limit on file size or open files.
  The map was always the old one or the new one, and an exit of 0 always had the whole report.
- A scan that's rewritten while it's read, a scan and a reader that each stall for 70 seconds, and a
  report that goes to a socket, a terminal or a deleted file.
- Time for scans swept along the pipe, 100 m of tiles that are off their marks, a file for each line,
  and very narrow reaches.
- Scanning a plan's jobs in whole readings at their `Spacing`, and planning again.

### Bugs
1. **A scan whose name isn't UTF-8 is given a wrong name, without warning.** Such names can come from
   an old archive or a disk that uses Latin-1.
   - Input: two scans of a pipe 10 mm around, named `sjø.pws` and `sjå.pws` in Latin-1, which the shell
     writes as `$'sj\xf8.pws'` and `$'sj\xe5.pws'`. Each has one reading of 1 along by 10 around. The
     first is 4.00 at 0 along, and the second 5.00 at 2. The limit is 8.
   - Right answer: names that lead back to the two files, by rule 3, or else a refusal.
   - What it did: it exited with 0. The map has the bytes `F4 8F BB B8` in place of `F8`, and
     `F4 8F BB A5` in place of `E5`, so it names two files that don't exist. The report gives both P1 and
     P2 the same scan, `sj�.pws`.
2. **A long scan that's swept along the pipe takes up to four times as long as README.md allows.** The
   runs do finish, and I saw no such delay at 4 mm, or with the same wall in tiles 200 mm long.
   - Input: one scan of a pipe 1018 mm around at 1 by 1 mm, with 1,018 lines clockwise, each of 12,000
     samples downstream. Every reading is 12.70, and the limit is 8.
   - Right answer: README.md gives 5 seconds as the most for this size. The same wall takes 2 when its
     samples run clockwise.
   - What it did: five of six runs took 10 to 18 seconds, and the other 5. With every reading 4.00, three
     took 15 to 19, against 4 when the samples run clockwise.

### For the owner to decide
These follow the rules as they're written, but could hurt a crew.
1. **Without `--scope`, the work may never end even with no pad.** This widens the first question above,
   so making `--pad` need `--scope` wouldn't settle it. Take two sound scans at 4 by 4 mm of a pipe 1018
   around, each with 75 lines downstream. One has 150 samples clockwise from 0, 0, and the other 105 from
   2, 600. `--plan 200x400` gives four jobs that are 2 mm long, at 4x4. Scan each from its corner in whole
   readings, and the map grows by 2 mm. The next eleven plans had two or three jobs each, and the scope
   crept from 302 to 324. With `--scope 0:302`, the second plan has none. Should README.md say to keep
   the first plan's scope?
2. **A job that fills the reach may not fit it at its own spacing.** README.md's three scans with
   `--plan 200x400 --scope 0:1000` give jobs 400 wide at 10x6. That takes 67 readings, or 402 mm. A crew
   that stops at 66 leaves 4 mm strips, and 8 of the 13 jobs come back. Should blocks or spacings be
   chosen so that whole readings fit, as rule 9 suggests?
3. **A reach as wide as the pipe turns a speck at the top into a whole ring.** NOTES.md names this edge.
   Lost contact of 10 by 12 mm across the top of a pipe 1018 around, with `--plan 200x1018`, gives one
   job that goes `all the way`. That's 10,180 mm2 of scanning for 120 that are due.
4. **A map that someone has added to is replaced like any other.** I gave a map a column of remarks.
   It still began with `along_from_mm,`, so the next run exited with 0 and the remarks were gone. Should
   the whole first line have to match?
