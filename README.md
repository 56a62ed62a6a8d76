# Pipe Wall Scan Mosaic

`mosaic` is a command for a crew that measures the thickness of a pipe's wall in overlapping
rectangular scans. It joins the scans into one map that wraps around the pipe, and keeps the thinnest
reading wherever they overlap. It then lists the thin patches, and the areas that need another scan
because the probe lost contact or never got there. It can also plan the next shift's scans.

## Joining scans
Give the command the thickness below which a wall is thin, a name for the map, and the scan files.
These lines, run from the project's top, build the program, write four made-up scans and join three
of them. They need Stet and Python 3.

```sh
stet build
cd tmp
python3 ../examples/make_scans.py
./main --thin-below 8 --map map.csv right.pws bottom.pws left.pws
```

The last line prints this report:

```text
Joined 3 scans of a pipe 1018 mm around, from 0 to 300 mm along.
Lengths are in mm and areas in mm2. Around runs clockwise from the top.

Patches thinner than 8.00 mm: 2
Patch  Thinnest  At       Along       Around              Length  Width  Area  Edge    Scans
P1         5.54  145, 0   120 to 180  998 over top to 30      60     50  2170  closed  right.pws, left.pws
P2         7.11  88, 516  68 to 100   496 to 544              32     48  1344  open    bottom.pws
An open patch touches metal that wasn't measured, so it may be larger.

Areas that need another scan: 2
Rescan  Reason        Along       Around       Length  Width  Area  Scans
R1      lost contact  100 to 140  500 to 560       40     60  2400  bottom.pws
R2      not scanned   280 to 300  660 to 1018      20    358  7160
```

*Along* runs downstream from the crew's datum. *Around* runs clockwise from the top of the pipe,
looking downstream. P1 crosses both the top and the edge between two scans, and is counted once.

Patches are listed thinnest first. `At` is where the thinnest reading is, along and then around.
`Length` and `Width` are those of the box around a patch, and `Area` counts only its own cells. A
patch's `Scans` are those whose readings the map kept there.

P2 is open because it touches R1, where the probe lost contact. If you add rescan.pws to the command,
R1 is cleared and P2 is measured whole.

The command also writes map.csv, in which each line is a rectangle of wall and the source of its
reading. It begins like this:

```text
along_from_mm,along_to_mm,around_from_mm,around_to_mm,state,thickness_mm,scan,line,sample
0,4,0,5,valid,12.70,right.pws,1,1
0,4,5,10,valid,12.70,right.pws,1,2
```

## Planning the next shift
`--plan` takes the scanner's reach in millimeters, along and then around.

```sh
./main --thin-below 8 --map map.csv --plan 200x400 right.pws bottom.pws left.pws
```

The same report is now followed by jobs that fit the scanner, with the most urgent first:

```text
Scope: 0 to 300 along, all the way around.
In scope: 295840 confirmed, 9560 due, 0 tolerated.
Jobs: 3
Job  Along       Around       Length  Width   Due  Spacing  Patches
J1   100 to 140  500 to 560       40     60  2400  4x4      P2
J2   280 to 300  800 to 1018      20    218  4360  10x6     none
J3   280 to 300  660 to 800       20    140  2800  10x6     none
```

The *scope* is the metal that was meant to be scanned, and *due* metal still needs a scan. Each job is
a rectangle to scan at the `Spacing` that it gives. Once the crew has done that, add the new files to
the command and run it again.

**Keep the first plan's scope when you plan again,** which here is `--scope 0:300`. Without `--scope`,
the scope grows with the map, so the work may never end, with or without a pad. A scan that goes a
little past the map's end makes the rest of that new ring due. With `--plan 200x400 --pad 5`, these
scans still had jobs in the sixth plan. With `--scope 0:300` too, the second plan had none.

| Option | Meaning | Default |
|-|-|-|
| `--plan LENGTHxWIDTH` | the scanner's reach, along and around, each at least 1 | no plan |
| `--scope FROM:TO[,FROM:TO]` | the metal that was meant to be scanned: along, then clockwise around | the map's stretch, and the whole ring from the top |
| `--margin MM` | how far around an open patch to scan, at least 1 | 25 |
| `--tolerate MM2` | the largest area of lost contact that may be left | 0 |
| `--pad MM` | how much to grow each job on all four sides, at least 0 | 0 |

[How a plan is made](#how-a-plan-is-made) has the exact rules.

## What's proved, and what's tested
The compiler proves the main rules for every input: how scans are read, which reading the map keeps,
what makes up each patch and area, and that a plan's jobs cover all that's due. Tests check the rest.
`stet prove --thorough` and `stet test --thorough --scripts` run them all.

The proofs say what's true of a run that finishes, and not that good input always gets through. Only
the scan reader is proved never to panic, and nothing is proved about time or memory.

The proofs are about the values that the program works out. Reading the options is only tested, and
so is turning those values into the map file and the text of the report and the plan.

**Proved of reading the scans:**
- The reader accepts a file if it has the layout in [Scan files](#scan-files) and the right
  checksum, and refuses any other.
- A scan has its file's header, and each reading is the word at its line and sample. So a code is
  never taken for a thickness.
- The map is made of every file that was named, each under its own name, byte for byte. If one can't be
  read, is refused, has another circumference or has a name that isn't UTF-8, no file is changed and no
  report is made.

**Proved of the map:**
- Every reading lies on the grid, and covers all of a cell or none of it.
- A cell that any valid reading covers holds the thinnest of them. It shows a lost reading only if
  no valid one covers it, and is blank only if no reading does.
- A cell has lost contact if a lost reading covers it and no valid one at least as fine does, and
  not otherwise. The scan that's named for it lost contact there, and none that's finer did.
- A cell's source is a reading that was taken at that place and has that value.
- The map's lines cover the grid once, and each is made from what every cell under it holds.
- A run never succeeds if the save failed. That every line reaches the file, with the right word for
  its state, is only tested.

**Proved of the patches and the areas to scan again:**
- Every thin cell is in exactly one patch, and no other cell is in any. Thin cells that touch are in
  the same patch, even across the top, and each patch is in one piece.
- Every cell that's blank or has lost contact is in exactly one area, under the right reason, and no
  other cell is in any. Cells that touch and have the same reason are in the same area, even across
  the top, and each area is in one piece.
- A patch's thinnest reading is that of the cell at `At`, and none of its cells is thinner. Patches
  are in order, thinnest first.
- A patch is closed if its own cells, and those on every side and corner, have a valid reading and
  no lost contact. Otherwise it's open.
- The box of a patch or an area holds all of its cells and is no larger than it has to be, even
  across the top. Its `Area` is the sum of those cells. A patch's scans are their sources, and an
  area's are those named for its lost contact.
- The report is made from this run's map, at the limit that was given. A run that succeeds has printed
  all of it.

**Proved of a plan,** for whatever scope it has. That this is the scope that you gave, or else the
default, is only tested.
- The metal that's found to be due is just what [its rule](#which-metal-is-due) says, for the report's
  patches and areas.
- Whatever the pad, every due place is in exactly one job, whole readings at a job's spacing cover it
  within the reach, and there are at most 10,000 jobs. Without a pad, no two overlap at all.
- Padding a job keeps all of its metal, its `Due`, spacing and patches, and its place in the order.
  No side grows by more than the pad, and a pad of 0 changes nothing. The job gets the whole pad if
  that fits the reach in whole readings, and takes in no more due metal. It's only tested that a plan's
  jobs are padded by your `--pad`, and that nothing else in the plan depends on it.
- A job's spacing is fine enough to clear the lost contact in all of its due metal.
- Whatever `--tolerate` is, the jobs hold all of the scope that wasn't scanned, and all metal near an
  open patch that isn't confirmed. If a lost-contact area holds or touches a worn place, they hold all
  of it that's in the scope.
- Confirmed, due and tolerated add up to the scope. That's because tolerated is worked out as the rest,
  and the areas themselves are only tested.
- The plan is for this run's map, with the limit, reach, margin and tolerance that were given. One
  that's refused changes no file.
- The map and the report are made as they are without a plan, and a run that succeeds prints the plan
  after the report.

**Only tested:**
- A slow model checks a plan's text, the scope's three areas and the order of the jobs, on drawn scans
  and requests, and again scaled up. It checks each job's `Due` and `Patches`, which scan gives its
  spacing, and that the spacing is lowered no further than it has to be. It also checks that unpadded
  jobs follow the blocks and are no larger than they have to be.
- The same model checks how much pad a job gets when it can't have all of it, but not scaled up.
- Examples check how the scope is read, and that a plan of up to 10,000 jobs isn't refused as too large.
  test/plan.py runs the built program on large plans.
- Each line of the map and of the report is compared with a slow model that works a square millimeter
  at a time. That's done on drawn scans, and again with those scaled up to the largest spacings and
  origins. test/limits.py runs the built program on the largest counts.
- That model also checks which reading is named on a tie, the order of areas and of a row's scans, and
  that the map goes no further along than the scans do.
- A test checks that a ring's cells are limited by the readings in that ring, whatever was scanned
  elsewhere.
- test/sweeps.py checks that a large scan takes about as long in each of the eight ways of sweeping it.
- Examples check the options, the messages and the exit codes.
- A simulation checks that a kill, a power loss or a failing disk leaves the old map or the new one.

**Checked on every run:** A run looks at the file that `--map` names just before it saves. It's proved
that the map is the only file that a run saves, and that a file is replaced only if it was found to be
empty or to have the header as its whole first line. It's also proved that the check for the report's
file has passed first. Recognizing that file is only tested, and so is that an earlier map is accepted.

## Limits
- **A file that takes the map's name during the save is lost.** The run has already looked at that name
  by then, so it replaces the file and exits with 0.
- **Edits below a map's header aren't noticed,** and are lost when the map is replaced. Keep an edited
  map under another name.
- **A pad is cut without a mark.** The plan doesn't say which jobs got less than [the whole pad](#the-pad).
- **A reach as wide as the pipe can turn a speck at the top into a job all the way around.** There's
  still a block's edge at the scope's FROM around, which is the top by default, and only a pad crosses it.
- **A pit with a thick rim can be tolerated,** however deep its middle is. `--tolerate` can only judge
  lost contact by the wall that was read there and beside it.
- **A very wide margin is slow** if there are tens of thousands of open patches. A wall with 780,000
  patches at 1 mm takes 7 seconds with the default margin, and a minute with one of 1,000 mm.

### Time and memory
There's no cap on a survey's size, and the map is all held in memory. That takes about 30 bytes for
each cell, or 65 if it's thin or needs another scan. Each patch and each area takes memory as well, so
a wall with very many of them takes far more. These figures were measured for 12 m of 12-inch pipe:

| Spacing | Wall | Time | Memory |
|-|-|-|-|
| 4 mm | in 48 scans that don't line up | under a second | 120 MB |
| 1 mm | sound | 2 seconds | 380 MB |
| 1 mm | all thin, or all lost | 5 seconds | 800 MB |
| 1 mm | 865,000 patches and 225,000 areas | 4 seconds | 1.1 GB |
| 1 mm | 3,054,000 patches | 5 seconds | 2.9 GB |

The direction in which a scan was swept makes little difference. A plan takes up to about as long again
as the map and the report, and little more memory, however long the scope is. For 12 m at 4 mm with
7,000 patches and as many specks, the whole run takes a quarter of a second.

## Exit codes
| Code | Meaning |
|-|-|
| 0 | The map and the report were written, whatever they show. |
| 1 | A scan is damaged, or has another circumference than the first. |
| 2 | An option is wrong, a scan can't be read or has a name that isn't valid UTF-8, `--map` names a file that mustn't be replaced, or the plan has over 10,000 jobs. |
| 3 | The map or the report couldn't be written. |

If the report's reader stops early, as `head` does, the code may be 141.

## The map file
The lines together cover the scanned stretch once. `state` is `valid`, `unconfirmed`, `no_coupling`,
`no_echo`, `probe_lifted` or `not_scanned`, and only the first two have a thickness. `scan`, `line` and
`sample` say which reading it is, counting from 1. Only a scan's name is ever in quotes, and only if it
holds a comma, a quote or a line break.

The pipe is cut into rings wherever a reading begins or ends along it, and each ring into cells at
the edges of the readings in that ring. So nothing is averaged or resampled, and unscanned metal
costs almost nothing. Scans that overlap without lining up make more cells, and at worst one for each
square millimeter.

`--map` takes a new name, /dev/null, or a file that's empty or whose whole first line is exactly the
map's header, with or without a Windows line ending. For any other ordinary file, or the one that the
report goes to, the run exits with 2 and changes nothing.

## Lost contact
A reading's *size* is its spacing along times its spacing around. Where they overlap, a valid reading
clears a lost one only if its size is the same or smaller. It needn't be the one that the map keeps.

A place with a valid reading, and also a lost one that nothing clears, is `unconfirmed`. The map
shows its thinnest valid reading, and if that's thin, it's part of a patch. A patch that holds or
touches such a place is open. The place is also listed as lost contact, in one area with any other
that it touches.

Of several lost readings at a place, the smallest counts. An area's `Scans` names that reading's
scan, which says how fine the next one has to be. Where there's no valid reading, the map shows it.

## How a plan is made
The numbers in a plan's options are whole, with nine digits at most, and the other four options need
`--plan`. In a scope's part along, FROM is less than TO, and either may be negative or beyond the map.
Around, FROM is from 0 to under the circumference, TO is from 1 to the circumference, and they differ. A
smaller TO crosses the top. A run with a wrong value, or with over 10,000 jobs, prints no report and
changes no file.

### Which metal is due
Metal is *confirmed* where the map says `valid`. Any other metal, even past the map's ends, is *due* if:
- it's *near* an open patch, which is within the patch's box grown by the margin on every side, even
  across the top or outside the scope, or
- it's in the scope, and isn't part of a lost-contact area that may be left.

An area may be left if its whole `Area` is at most `--tolerate`, and it neither holds nor touches a
*worn* place, whose thickness on the map is under the limit plus 1.00 mm. Thin and unconfirmed places
count, and so does touching at a corner, across the top or outside the scope.

The rest of the scope is *tolerated*. The report lists lost contact whether or not it's tolerated.

### The jobs
Blocks the size of the reach are marked from the corner at the scope's two FROMs: along in both
directions, and clockwise once around, so a ring's last block may be narrower. Each block with due
metal gives one job, the smallest rectangle that holds that metal without crossing the block's edges.
- `Due` is the area of that metal, and `Patches` lists the open patches that any of it is near.
- `Spacing`, along by around, is that of the finest scan among those patches' `Scans` and the scans
  whose lost readings count at the job's due places. If there are none, it's that of the coarsest scan.
  Scans compare by reading size, and a tie goes to the one named first. Then, along and around
  separately, if covering the unpadded job with whole readings would exceed the reach, that spacing is
  lowered to the largest whole number at which it wouldn't. So with a reach of 400, a job that's 400 wide
  gets 5 in place of 6.
- Jobs with patches come first, in order of their first patch. Ties, and the other jobs, go by larger
  `Due`, then the smaller start along, then the smaller start around.

### The pad
`--pad` allows for a scanner that's set down a little off its mark. `Along`, `Around`, `Length` and
`Width` then give the padded rectangle, which is the one to scan, and nothing else changes. The pad may
cross the top, a block's edge, the scope's edge or the map's ends, and a job whose sides would meet
around the pipe goes `all the way`. With `--pad 5`, the example's jobs become:

```text
Job  Along       Around             Length  Width   Due  Spacing  Patches
J1   95 to 145   495 to 565             50     70  2400  4x4      P2
J2   275 to 305  800 over top to 5      30    223  4360  10x6     none
J3   275 to 305  655 to 800             30    145  2800  10x6     none
```

A job may get less than the whole pad, for two reasons:
- A pad stops at as many whole readings as fit the scanner's reach, which is 396 mm for a reach of 400 at a
  spacing of 6. So a job whose `Length` or `Width` is at that limit may have less pad in that direction,
  or none.
- A pad stops short of another job's due metal, so that each due place stays in exactly one job. That's
  why J2 and J3 still meet at 800, and scans that are off their marks could leave a sliver there. Pads
  may overlap on metal that isn't due.

## Scan files
A scan is a number of lines, each with the same number of samples, and every line is swept in the same
direction. Positions are whole millimeters, and numbers are little-endian. examples/make_scans.py
shows how to write such a file.

| Offset | Type | Field |
|-|-|-|
| 0 | 4 bytes | `PWS1` |
| 4 | u16 | circumference |
| 6 | i32 | origin along |
| 10 | u16 | origin around, less than the circumference |
| 12 | u8, u16, u16 | the samples in a line: direction, spacing, count |
| 17 | u8, u16, u16 | the lines: direction, spacing, count |
| 22 | u16 each | the readings, one line after another |
| end | u32 | CRC-32 of all the bytes before it, as in gzip |

- A direction is 0 for downstream, 1 for upstream, 2 for clockwise or 3 for counterclockwise. One of
  the two runs along the pipe, and the other around it.
- Spacings and counts are at least 1. The spacing around is at most the circumference.
- A reading below 0xFF00 is a thickness in hundredths of a millimeter. 0xFFFF means no coupling,
  0xFFFE no echo and 0xFFFD probe lifted. A file with any other code is refused.
- The origin is the corner at which the first reading begins. Each reading stands for a rectangle of
  one spacing by the other. A scan may cross the top, and may go more than once around.
