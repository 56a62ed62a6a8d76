// The command. Only this module reads or writes files.
import cli
import io
import ./scan { Scan }
import ./scan_file

// Joins thickness scans of a pipe wall into one map.
data Options { scans: ScanFiles }

Options is cli.Cli { scans as "SCAN" }

type ScanFiles = List<cli.File> where it.size > 0, "name at least one scan"

// Each case holds the message for the user.
type Failure = bad_scan(LogLine) | unusable_file(LogLine)

table exit_code(failure: Failure) -> u8 {
  :bad_scan(_)      => 1
  :unusable_file(_) => 2
}

fn read_scans(files: [cli.File]) -> List<Scan> {
  var scans = List<Scan>()
  for file in files {
    bytes = io.read(file.path()) catch e { fail Failure.unusable_file("{e}") }
    next = scan_file.decode(bytes) catch e { fail Failure.bad_scan("{file}: {e.message}") }
    if scans.first() is some(first) and first.circumference != next.circumference {
      fail Failure.bad_scan(
        "{file}: its circumference is {next.circumference} mm, but that of {files[0]} is {first.circumference} mm"
      )
    }

    scans.push(next)
  }

  scans
}

fn run(options: Options) {
  scans = read_scans(options.scans)
  Console.print("{scans.size.with_noun("scan", "scans")}")
}

fn main() -> u8 {
  options = cli.read<Options>("mosaic") catch e { return cli.report(e) }
  run(options) catch failure {
    message = match failure {
      :bad_scan(line) | :unusable_file(line) => line
    }

    return io.report(exit_code(failure), "mosaic: {message}")
  }

  0
}
