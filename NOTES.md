# Notes

## Open questions about the spec
None.

## Rules that must always hold
1. Where valid readings overlap, the map shows the thinnest. Lost contact never takes a thin reading
   out of a patch.
2. Lost contact is never shown as a thickness or as healthy metal. It stays listed for another scan
   until a valid reading at least as fine covers it, and until then the map never calls that place
   `valid`. Every place without a valid reading is listed too.
3. Every reading on the map names its source, and that scan really took it at that place.
4. Every thin cell is in exactly one patch. A patch that crosses a scan's edge or the top of the pipe
   is counted once, and patches that don't touch are counted apart.
5. A damaged scan is refused, and no map is made from the others.
6. A run never replaces a file whose first line isn't the map's header, unless it's empty. It never
   leaves half a map under the map's name.
7. A run that exits with 0 has written both the map and the report.
8. A scan adds cells only to the length of pipe that it reaches.
9. In a plan, every due place is in exactly one job. Whole readings at a job's spacing cover it within
   the scanner's reach, and with good contact they confirm everything in it that was due.
10. Confirmed, due and tolerated metal add up to the scope. Metal that's unscanned, or near an open
    patch, is never tolerated. Nor is an area of lost contact that holds or touches a wall under the
    limit plus 1.00 mm.
11. Asking for a plan changes nothing in the map or the rest of the report. A run whose plan is
    refused prints no report and changes no file.
12. A pad only grows the jobs' rectangles, and never so far as to break rule 9. Each job keeps all of
    its metal, nothing else in the output changes, and a pad of 0 is the same as none.

## Other rules
These are the ones that neither SPEC.md nor README.md gives.

### The command line
- `--thin-below` is a whole number of hundredths, above 0. So `5.120` is accepted, and `5.125` is
  refused and not rounded.
- If an option is given twice, the last one counts. A scan that's named twice is counted twice in the
  report's first line, and changes nothing else.
- A number in a plan's options has no `+`, and a `-` only along the pipe. Leading zeros count toward
  its nine digits. The map's stretch is the default scope even if it needs more digits.
- A scan's name has to be UTF-8 in its folders too, but the map's name needn't be. The message shows
  the first bad name with its bytes, as in `sj\x{f8}.pws`.
- The scans' names are checked before any scan is read. The scope's arc and the number of jobs are
  checked after the scans are read, so a damaged scan is reported before those.

### The map file
- When valid readings tie, or lost ones have the same size, the source is the scan that was named
  first, and within a scan the earlier reading.
- Neighboring cells of a ring share a line of the map if they would read the same, even where
  different lost readings leave them unconfirmed.
- A scan's name gets a `'` in front if a spreadsheet would run it as a formula. So does such a part of
  a name after a comma, a semicolon, a tab or a line break.
- A file that holds just the header, with no line ending, counts as a map. One with a byte-order mark
  before the header, or a lone carriage return after it, doesn't.
- `--map` can't be a pipe. If it names a file that can't be read, nothing is replaced, and the exit
  code is 3.
- A run that's stopped while it saves leaves a hidden `.NAME.….saving~` file beside the map. The next
  save removes it.

### The report
- A wall that's exactly at the limit isn't thin. A reading of 0 is a hole through the wall, and not
  lost contact.
- Cells that meet only at a corner touch, so a diagonal groove is one patch. Lost contact between two
  thin cells doesn't join them.
- The whole ring should have been scanned, from the first scanned position along the pipe to the
  last, so any gap in that stretch is listed for another scan. What's past either end isn't listed,
  but a patch at an end is open.
- Lost contact and metal that wasn't scanned are listed as separate areas, even where they touch.
- A character of a name that isn't safe to print, such as a line break, is shown as `�`. The map keeps
  it.

### The plan
- When jobs are put in order, a start around is measured from the top, as it's printed, and not from
  the scope's FROM.
- A job's spacing may be larger than the job. Whole readings that go more than once around the pipe
  count in full against the reach.
- A job that can't have its whole pad gets as much as rule 9 allows, first along the pipe and then
  around it, so another job's due metal that's only off a corner cuts the pad around. Blocks don't
  shrink to make room. Where the reach cuts the pad, opposite sides share what's left evenly, one takes
  what the other can't use, and an odd millimeter goes downstream or clockwise.
