// The command. Only this module reads or writes files.
import cli
import io
import ./blocks
import ./findings { Limit }
import ./layout
import ./map_file
import ./mosaic { Mosaic }
import ./plan { Plan }
import ./report
import ./request { Margin, Pad, Reach, Request, Scope, Tolerance }
import ./scan { Scan, Spacing }
import ./scan_file

// A run writes no file but the map, and writes that only after every scan has been accepted.
claim never uses files except [files.read, save_map]
claim before save_map(_, _, _) { read_scans returned _ and not read_scans failed _ }

// Joins thickness scans of a pipe wall into one map, and lists its thin patches and the areas that
// need another scan.
data Options {
  scans: ScanFiles,
  thin_below: Limit,  // a wall under this many millimeters is thin
  map: cli.File,      // where to write the combined map, as CSV
  plan: Reach?,       // plan the next scans, for a scanner that reaches this far along and around
  // the metal to plan for, along and then clockwise around (default: all of the map)
  scope: Scope?,
  margin: Margin?,  // how far around an open patch to scan (default: 25)
  // leave an area of lost contact that's no larger than this, unless it holds or touches a wall
  // under the limit plus 1 mm (default: 0)
  tolerate: Tolerance?,
  // grow each job by this much on all four sides, but not past the scanner's reach or onto another
  // job's due metal (default: 0)
  pad: Pad?,
}
  where plan is not none or (scope is none and margin is none and tolerate is none),
    "--scope, --margin and --tolerate need --plan",
    plan is not none or pad is none, "--pad needs --plan"

Options is cli.Cli {
  scans as "SCAN",
  thin_below as "--thin-below MM",
  map as "--map FILE",
  plan as "--plan LENGTHxWIDTH",
  scope as "--scope FROM:TO[,FROM:TO]",
  margin as "--margin MM",
  tolerate as "--tolerate MM2",
  pad as "--pad MM"
}

type ScanFiles = List<cli.File> where it.size > 0, "name at least one scan"

// Each case holds the message for the user.
type Failure = bad_scan(LogLine) | unusable_file(LogLine) | no_plan(LogLine) | output_lost(LogLine)

table exit_code(failure: Failure) -> u8 {
  :bad_scan(_)      => 1
  :unusable_file(_) => 2
  :no_plan(_)       => 2
  :output_lost(_)   => 3
}

// A file's `text` won't do, since that has stand-ins for some bytes, and would name another file.
fn name_of(file: cli.File) -> Text {
  claim if succeeds { result.bytes == file.setting().exact_bytes() }

  bytes = file.setting().exact_bytes()
  bytes.into_text() else fail Failure.unusable_file("{file}: its name isn't valid UTF-8")
}

fn read_scans(files: [cli.File]) -> List<Scan> {
  // No file is skipped, none is damaged, and each scan is what its own file held.
  claim if succeeds {
    result.size == files.size and every at, file in files {
      any io.read(path, _) returned bytes {
        path == file.path() and layout.is_sound(bytes) and layout.spells(bytes, result[at])
      }
    }
  }

  claim if succeeds {
    every source in result { source.circumference == result[0].circumference }
  }

  var scans = List<Scan>()
  for file in files {
    bytes = io.read(file.path()) catch e { fail Failure.unusable_file("{e}") }
    next = scan_file.decode(bytes) catch e { fail Failure.bad_scan("{file}: {e.message}") }
    if scans.first() is some(first) and first.circumference != next.circumference {
      fail Failure.bad_scan(
        "{file}: its circumference is {next.circumference} mm, but that of {files[0]} is {first.circumference} mm"
      )
    }

    scans.push(next)
  }

  scans
}

fn has_at(file: io.File, offset: Size, text: Str) -> Bool {
  file.read_exact(offset, text.size) is some(found) and found == text.bytes
}

// The line may end with LF, with CR LF or with the file.
fn has_first_line(file: io.File, line: Str) -> Bool {
  has_at(file, 0, line)
    and (file.size() == line.size
      or has_at(file, line.size, "\n")
      or has_at(file, line.size, "\r\n"))
}

fn holds_a_scan(path: Path) -> Bool {
  io.stat(path)?.kind == :file and has_at(io.open(path), 0, scan_file.magic)
}

fn holds_anything_but_a_map(path: Path) -> Bool {
  if io.stat(path)?.kind != :file { return false }
  file = io.open(path)
  file.size() > 0 and not has_first_line(file, map_file.header)
}

// Saving replaces a file, so whatever was printed to it afterward would be lost. A device such as
// /dev/null isn't replaced.
fn receives_the_report(path: Path) -> Bool {
  io.stat(path)?.kind == :file and io.is_same_file(path, "/dev/stdout")
}

// This looks at what the file holds, and not at the inputs' names, since `--map *.pws` would
// overwrite a scan that isn't among them.
fn save_map(path: Path, map: Mosaic, names: [Text]) {
  claim before io.save_with(saved) { saved == path and holds_a_scan(saved) returned false }
  claim before io.save_with(saved) { receives_the_report(saved) returned false }
  claim never uses files except [files.read, io.save_with]
  claim before map_file.write(written, given, _) { written == map and given == names }

  // An ordinary file is replaced only if it was found to be empty, or its first line is a map's.
  claim before io.save_with(saved) {
    any io.stat(asked) returned found {
      asked == saved
        and (found?.kind != :file or every contents: List<u8> {
          if io.holds(saved.display(), contents) {
            contents.is_empty() or has_a_maps_first_line(contents)
          }
        })
    }
  }

  // A save that failed is never passed off as done.
  claim if succeeds {
    any io.save_with(saved) returned _ { saved == path }
  }

  {
    if holds_a_scan(path) {
      fail Failure.unusable_file("--map names a scan, which would be overwritten")
    }

    if receives_the_report(path) {
      fail Failure.unusable_file("--map names the file where the report goes")
    }

    if holds_anything_but_a_map(path) {
      fail Failure.unusable_file(
        "--map names a file that isn't an earlier map, and would be overwritten"
      )
    }

    io.save_with(path, add => map_file.write(map, names, add))
  } catch io.Error(e) {
    fail Failure.output_lost("couldn't save the map: {e}")
  }
}

// The header is spelled out again here, so that this shares no slip with the code.
spec fn has_a_maps_first_line(contents: [u8]) -> Bool {
  header =
    "along_from_mm,along_to_mm,around_from_mm,around_to_mm,state,thickness_mm,scan,line,sample"
  contents.starts_with(header) and {
    rest = contents[header.size..]
    rest.is_empty() or rest.starts_with("\n") or rest.starts_with("\r\n")
  }
}

// Returns none if no plan was asked for.
fn make_plan(options: Options, map: Mosaic, spacings: [Spacing]) -> Plan? {
  proved require plan.are_spacings_of(spacings, map)

  // The plan is for this map, and for what the options ask.
  claim if succeeds {
    if result is some(made) {
      any plan.make(planned, limit, _, asked) returned returned_plan {
        made == returned_plan
          and planned == map
          and limit == options.thin_below
          and asked.reach == options.plan
          and asked.margin == (options.margin?.millimeters else 25)
          and asked.tolerance == (options.tolerate?.area else 0)
          and asked.pad == (options.pad?.millimeters else 0)
      }
    } else {
      options.plan is none
    }
  }

  reach = try options.plan
  circumference = map.grid.circumference
  scope = (options.scope else request.all_of(map.grid.along.whole())).region(circumference)
    else fail Failure.no_plan(
      "--scope needs a FROM from 0 to {circumference - 1} around this pipe, and a different TO from 1 to {circumference}"
    )

  margin = options.margin?.millimeters else request.default_margin
  (tolerance, pad) = (options.tolerate?.area else 0, options.pad?.millimeters else 0)
  asked = Request { reach, scope, margin, tolerance, pad }
  plan.make(map, options.thin_below, spacings, asked) catch blocks.TooManyJobs {} {
    fail Failure.no_plan(
      "the plan has over {blocks.most_jobs} jobs, so give a larger reach or a smaller scope"
    )
  }
}

fn run(options: Options) {
  // The map is made of all the scans that were named, and gives each its own name, byte for byte.
  claim before save_map(path, saved, names) {
    path == options.map.path()
      and names.size == options.scans.size
      and (every at, file in options.scans { names[at].bytes == file.setting().exact_bytes() })
      and any read_scans(files) returned scans { files == options.scans and saved == Mosaic(scans) }
  }

  // A plan that's refused leaves the map as it was, and one that's printed is for the saved map.
  claim before save_map(_, saved, _) {
    any make_plan(given, planned, _) returned _ { given == options and planned == saved }
  }

  claim before report.plan_text(shown, circumference) {
    any make_plan(_, planned, _) returned made {
      made == shown and circumference == planned.grid.circumference
    }
  }

  // The report is about the map that was saved.
  claim before report.text(reported, limit, names) {
    limit == options.thin_below and save_map(map: reported, names: names) returned _
  }

  claim if succeeds {
    any report.text(_, _, _) returned text {
      if options.plan is none {
        io.printed() == text.bytes
      } else {
        any report.plan_text(_, _) returned added { io.printed() == text.bytes + added.bytes }
      }
    }
  }

  names = options.scans.map(file => name_of(file))
  (map, spacings) = {
    scans = read_scans(options.scans)
    (Mosaic(scans), scans.map(source => source.spacing()))
  }

  next_shift = make_plan(options, map, spacings)
  save_map(options.map.path(), map, names)
  io.with_stdout(add => {
    add(report.text(map, options.thin_below, names))
    if next_shift is some(jobs) { add(report.plan_text(jobs, map.grid.circumference)) }
  }) catch e {
    fail Failure.output_lost("the report is incomplete: {e}")
  }
}

fn main() -> u8 {
  options = cli.read<Options>("mosaic") catch e { return cli.report(e) }
  run(options) catch failure {
    message = match failure {
      :bad_scan(line) | :unusable_file(line) | :no_plan(line) | :output_lost(line) => line
    }

    return io.report(exit_code(failure), "mosaic: {message}")
  }

  0
}
