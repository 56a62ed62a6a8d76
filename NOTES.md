# Notes

## Open questions about the spec
None.

## Rules that must always hold
1. Where valid readings overlap, the map shows the thinnest. Lost contact never takes a thin reading
   out of a patch.
2. Lost contact is never shown as a thickness or as healthy metal. It stays listed for another scan
   until a valid reading at least as fine covers it, and until then the map never calls that place
   `valid`. Every place without a valid reading is listed too.
3. Every reading on the map names its source, and that scan really took it at that place.
4. Every thin cell is in exactly one patch. A patch that crosses a scan's edge or the top of the pipe
   is counted once, and patches that don't touch are counted apart.
5. A damaged scan is refused, and no map is made from the others.
6. A run never replaces a file whose first line isn't the map's header, unless it's empty. It never
   leaves half a map under the map's name.
7. A run that exits with 0 has written both the map and the report.
8. A scan adds cells only to the length of pipe that it reaches.
9. In a plan, every due place is in exactly one job. Whatever the pad, whole readings at a job's
   spacing cover it within the scanner's reach, and with good contact they confirm everything in it
   that was due.
10. Confirmed, due and tolerated metal add up to the scope. Metal that's unscanned, or near an open
    patch, is never tolerated. Nor is an area of lost contact that holds or touches a wall under the
    limit plus 1.00 mm.
11. Asking for a plan changes nothing in the map or the rest of the report. A run whose plan is
    refused prints no report and changes no file.
12. A padded job holds all of the metal that it held without the pad. The pad changes nothing in the
    map, the report or the plan, except the jobs' `Along`, `Around`, `Length` and `Width`. A pad of 0
    changes nothing at all.

## Other rules
- Each run states its limit, and a wall that's exactly at it isn't thin.
- Cells end wherever a reading's edge falls, so they vary in size.
- Cells that meet only at a corner touch, so a diagonal groove is one patch.
- The whole ring should have been scanned, from the first scanned position along the pipe to the
  last. Any gap in that stretch is listed for another scan, whatever a plan's scope is.
- There's no cap on a survey's size. README.md gives the memory that one takes.
- When valid readings tie, or lost ones have the same size, the source is the scan that was named
  first, and within a scan the earlier reading.
- A reading of 0 is a hole through the wall, and not lost contact.
- Lost contact between two thin cells doesn't join them. They're two patches, and both are open.
- A patch at either end of the map is open.
- A patch's scans are those whose readings the map kept there.
- Neighboring cells of a ring share a line of the map if they would read the same, even where
  different lost readings leave them unconfirmed.
- Lost contact and metal that wasn't scanned are listed as separate areas, even where they touch.
- `--thin-below` has at most two decimals. More are refused, and not rounded.
- A file that holds just the header, with no line ending, counts as a map. One with a byte-order mark
  before the header, or a lone carriage return after it, doesn't.
- `--map` can't be a pipe. If it names a file that can't be read, nothing is replaced, and the exit
  code is 3.
- A run that's stopped while it saves leaves a hidden `.NAME.….saving~` file beside the map. The next
  save removes it.
- If an option is given twice, the last one counts. A scan that's named twice is counted twice in the
  report's first line, and changes nothing else.
- A scan's whole name has to be UTF-8, folders and all, but the map's needn't be. The names are checked
  before any scan is read, and the message shows the first bad one with its bytes as in `sj\x{f8}.pws`.
- In the report, a character of a name that isn't safe to print, such as a line break, is shown as `�`.
  The map keeps it.
- In the map, a scan's name gets a `'` in front if a spreadsheet would run it as a formula. So does
  such a part of a name after a comma, a semicolon, a tab or a line break.
- A number in a plan's options has no `+`, and a `-` only along the pipe. Leading zeros count toward
  its nine digits. The map's stretch is the default scope even if it needs more digits.
- The scope's arc and the number of jobs are checked after the scans are read, so a damaged scan is
  reported first.
- A reach as wide as the pipe still has a block's edge at the scope's FROM around, and no job crosses
  that.
- When jobs are put in order, a start around is measured from the top, as it's printed, and not from
  the scope's FROM.
- A job's spacing may be larger than the job.
- Whole readings that go more than once around the pipe count in full against the reach.
- A pad stops short of another job's due metal. So where due metal runs across a block's edge, neither
  job has a pad at that seam.
- Blocks don't shrink to leave room for a pad, so a job gets none in a direction where it fills the
  reach.
- A job that can't have its whole pad gets as much as rule 9 allows, first along the pipe and then
  around it. So another job's due metal that's only off a corner cuts the pad around, and not along.
- Where the reach cuts a pad, opposite sides share what's left evenly, and one takes what the other
  can't use. An odd millimeter goes downstream, or clockwise.
