# Reviews

## 2027-01-09, of 69dd652
I found no wrong map, report or plan, and no panic. The one bug is in the memory that README.md gives.

### What I tried
- 4,000 drawn surveys against a model of my own, written from README.md and the tickets. It compares
  each square millimeter of the map, every patch, area and job, and the scope's three areas. It checks
  a padded plan against rules 9 and 12. The pipes were 1 to 40 mm around, with all directions, scans of
  several turns, ties, origins at both ends of their range, and scopes across the top.
- The edges of `--thin-below` and `--scope`, and 47 odd scan names.
- Scans that were cut short, doubled or piped in, and a map given as a scan.
- `--map` as a link, a folder, a pipe, a device and the report's file. A closed or full output, four
  runs that save one map at once, and a kill during the save.
- 12 m of pipe at 1 mm, 20,000 scan files, and the largest reach, scope, margin and pad.
- Scanning a plan's jobs and planning again, with the scans on their marks and off them.

### Bugs
1. **A wall with many patches takes several times the memory that README.md gives.** It's minor, since
   the runs finish, but that figure is what the owner has in place of a cap on a survey's size.
   - Input: one scan of a pipe 1018 mm around, with 12,000 lines of 1,018 samples at 1 by 1 mm, and
     `--thin-below 8`. Its readings are normally distributed about 8.50 mm with a deviation of 0.45,
     and 2% are lost at random. That's a wall worn nearly to the limit, with 870,000 patches.
   - Right answer: about 430 MB, at README.md's 30 bytes a cell and 65 for the 15% that are thin or
     lost. It gives 800 MB as the most for this length.
   - What it did: it took 1.1 GB. With 5.00 at every second sample of every second line, and 12.70
     elsewhere, it took 2.9 GB where README.md gives 470 MB.

### For the owner to decide
These follow the rules as they're written, but could hurt a crew.
1. **With `--pad` and no `--scope`, the work may never end.** The pad crosses the map's end, so the next
   map is longer, and the rest of the new ring is due. Take README.md's three scans with
   `--plan 200x400 --pad 5`, scan each job exactly, add those scans, and plan again. The next four plans
   have two jobs each, and their scopes end at 305, 310, 315 and 320. Without the pad, or with
   `--scope 0:300`, the second plan has no jobs. Should `--pad` need `--scope`, or README.md warn of this?
2. **The pad does little for a large due area, and the plan doesn't say so.** This is both of NOTES.md's
   open questions. Take a pipe 1018 mm around that's scanned from 0 to 10, with
   `--plan 200x400 --scope 0:1000`, and scan its 15 jobs up to 3 mm off their marks. With `--pad 5` the
   next plans had 13, 7, 1 and 1 jobs, and without it 13, 10, 10 and 9. Should a cut pad at least be marked?
3. **`--tolerate` can leave the middle of a pit unscanned.** Take a wall of 12.70 with a pit whose rim
   reads 8.10, and whose middle gives no echo over 10 by 10 mm. With `--thin-below 8 --tolerate 100`,
   the report lists the lost contact, but there's no patch and the plan says `Jobs: 0`. Should lost
   contact beside a wall that's nearly thin be tolerated?
4. **A file that takes the map's name during the save is lost,** as README.md says. I moved a text file
   there while a large map was being written. The run replaced it and exited with 0, against rule 6.
5. **A very wide margin is slow,** as README.md says. With 218,000 patches, a run takes 2 seconds at
   `--margin 200`, and 32 at `--margin 99999` with the largest reach. One with `--plan 300x300` and the
   largest margin takes 33 seconds to be refused.
