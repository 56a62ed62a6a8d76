// Plans the next shift's scans.
import ./blocks { Share }
import ./coverage { can_be_scanned }
import ./due { Band, Tally, are_in_order }
import ./findings { Limit, Patch }
import ./fineness { finer, is_fine_enough, size_of }
import ./inspection { Inspection }
import ./mosaic { Mosaic }
import ./padding
import ./region { Region }
import ./request { Reach, Request }
import ./scan { Length, Spacing }

// `box` is the rectangle to scan, pad and all, and `due` is the area of the due metal in it.
// `patches` are positions in the report's list.
pub data Job { box: Region, due: Int, spacing: Spacing, patches: List<Size> }

// The most urgent job comes first.
pub data Plan { scope: Region, tally: Tally, jobs: List<Job> }

// `spacings` has one for each scan.
pub fn make(map: Mosaic, limit: Limit, spacings: [Spacing], request: Request) -> Plan {
  proved require request.scope.fits(map.grid.circumference), are_spacings_of(spacings, map)
  claim if succeeds { result.scope == request.scope and result.adds_up() }
  claim if succeeds { result.fits_the_scanner(request.reach) }
  claim if succeeds and request.pad == 0 { result.has_no_overlap(map.grid.circumference) }
  claim if succeeds {
    result.has_each_due_place_once(Inspection(map, limit), request)
  }

  // Whatever is tolerated, the crew is sent to all that's unknown, and all that may hide a pit.
  claim if succeeds { result.covers_the_unknown(Inspection(map, limit), request) }
  claim if succeeds { result.covers_every_pit(Inspection(map, limit), request) } by {
    inspection.a_pit_is_due(Inspection(map, limit), request)
  }

  (scope, circumference) = (request.scope, map.grid.circumference)
  found = Inspection(map, limit)
  bands = found.due_metal(request)
  shares = blocks.shares(bands, scope, request.reach, circumference, spacings)
    .sorted_by(share => share.box.along.from)
  near = patches_near(shares, bands, found, request)
  jobs =
    jobs_for(shares, near, found.patches, spacings, request.reach).sorted_by(job => urgency(job))
  prove every along: Int {
    every around: Int {
      if found.is_due(request, along, around) {
        0 <= around < circumference
          and due.in_bands(bands, along, around, map.entry_at(along, around)?.finest.scan)
          and due.has_square(bands, along, around)
          and is_in_one_at_most(jobs, along, around, circumference)
          and is_confirmed_by(jobs, map, along, around)
      }
    }
  }

  Plan {
    scope,
    tally: due.tally(map, scope, bands),
    jobs: with_pads(jobs, bands, request, circumference),
  }
}

// This comes last, so that the pad has no say in a job's patches, its spacing or its place in line.
fn with_pads(jobs: [Job], bands: [Band], request: Request, circumference: Length) -> List<Job> {
  proved require are_in_order(bands)
  proved require every job in jobs {
    job.box.is_rectangle(circumference) and can_be_scanned(job.box, job.spacing, request.reach)
  }

  claim result.size == jobs.size and every at, job in jobs {
    result[at].box == padding.padded(
      job.box,
      request.pad,
      coverage.usable(request.reach, job.spacing),
      bands,
      circumference,
    )
      and result[at].spacing == job.spacing
      and result[at].patches == job.patches
      and result[at].due == job.due
      and can_be_scanned(result[at].box, job.spacing, request.reach)
      and padding.adds_nothing_due(result[at].box, job.box, bands, circumference)
  }

  claim if request.pad == 0 { result == jobs }
  claim every along: Int {
    every around: Int {
      if due.has_square(bands, along, around)
          and is_in_one_at_most(jobs, along, around, circumference) {
        is_in_one_at_most(result, along, around, circumference)
      }
    }
  }

  jobs.map(job => Job {
    ..job,
    box: padding.padded(
      job.box,
      request.pad,
      coverage.usable(request.reach, job.spacing),
      bands,
      circumference,
    ),
  })
}

// `near` has the patches for each share.
fn jobs_for(
  shares: [Share],
  near: [List<Size>],
  patches: [Patch],
  spacings: [Spacing],
  reach: Reach,
) -> List<Job> {
  proved require every share in shares {
    share.box.along.from < share.box.along.to
      and share.box.width > 0
      and coverage.is_within(share.box, reach)
  }

  claim result.size == shares.size and every at, share in shares {
    result[at].box == share.box
      and result[at].due == share.due
      and can_be_scanned(share.box, result[at].spacing, reach)
      and if share.lost_by is some(scan) { result[at].reading_size() <= size_of(scan, spacings) }
  }

  List.filled_by(shares.size, at => Job {
    box: shares[at].box,
    due: shares[at].due,
    spacing: coverage.lowered(
      spacing_for(shares[at].lost_by, near[at], patches, spacings),
      shares[at].box,
      reach,
    ),
    patches: near[at],
  })
}

// For each share, the open patches that any of its due metal is near. The shares have to be in
// order along the pipe.
fn patches_near(
  shares: [Share],
  bands: [Band],
  found: Inspection,
  request: Request,
) -> List<List<Size>> {
  proved require are_in_order(bands)
  claim result.size == shares.size

  circumference = found.map.grid.circumference
  var near = List.filled(shares.size, List<Size>())
  for number, patch in found.patches {
    zone = inspection.zone_of(patch, request.margin, circumference) else continue

    // No share is longer than the reach, so those that begin further upstream miss the zone.
    upstream = zone.along.from - request.reach.length
    first = shares.partition_point(share => share.box.along.from <= upstream)
    end = shares.partition_point(share => share.box.along.from < zone.along.to)
    for at in first..end {
      if share_is_near(shares[at].box, zone, bands, circumference) { near[at].push(number) }
    }
  }

  near
}

// It isn't enough for the boxes to overlap, since they may do so only on metal that isn't due.
fn share_is_near(share: Region, zone: Region, bands: [Band], circumference: Length) -> Bool {
  proved require are_in_order(bands)

  along = share.along.common(zone.along)
  (own, near) = (share.arc(circumference).spans(), zone.arc(circumference).spans())
  own.any(span => near.any(other => due.is_any_in(bands, along, span.common(other))))
}

fn spacing_for(lost_by: u32?, near: [Size], patches: [Patch], spacings: [Spacing]) -> Spacing {
  claim if lost_by is some(scan) { result.along * result.around <= size_of(scan, spacings) }

  var finest = lost_by
  for number in near {
    invariant is_fine_enough(finest, lost_by, spacings)

    for scan in patches[number].scans { finest = finer(finest, scan, spacings) }
  }

  if finest is some(scan) { return spacings[scan] }
  spacings.min_by(spacing => -Int(spacing.size())) else panic("a survey has a scan")
}

// A job with a lower one comes first.
fn urgency(job: Job) -> (Bool, Int, Int, Int, Int) {
  box = job.box
  (job.patches.is_empty(), job.patches.first() else 0, -job.due, box.along.from, box.around_from)
}

// The confirmed, due and tolerated metal make up the scope.
pub spec fn Plan.adds_up(self) -> Bool {
  @tally.confirmed + @tally.due + @tally.tolerated
    == (@scope.along.to - @scope.along.from) * @scope.width
}

// There aren't too many jobs, and whole readings cover each within the reach, pad and all.
pub spec fn Plan.fits_the_scanner(self, reach: Reach) -> Bool {
  @jobs.size <= 10_000 and every job in @jobs { can_be_scanned(job.box, job.spacing, reach) }
}

pub spec fn Plan.has_no_overlap(self, circumference: Int) -> Bool {
  every i in 0..@jobs.size {
    every j in 0..i { @jobs[i].box.is_apart_from(@jobs[j].box, circumference) }
  }
}

// Every due place is in exactly one job, whose readings will confirm it.
pub spec fn Plan.has_each_due_place_once(self, found: Inspection, request: Request) -> Bool {
  every along: Int {
    every around: Int {
      if found.is_due(request, along, around) {
        is_confirmed_by(@jobs, found.map, along, around)
          and is_in_one_at_most(@jobs, along, around, found.map.grid.circumference)
      }
    }
  }
}

pub spec fn Plan.covers_the_unknown(self, found: Inspection, request: Request) -> Bool {
  every along: Int {
    every around: Int {
      if found.is_unknown(request, along, around) {
        is_confirmed_by(@jobs, found.map, along, around)
      }
    }
  }
}

pub spec fn Plan.covers_every_pit(self, found: Inspection, request: Request) -> Bool {
  every along: Int {
    every around: Int {
      if found.may_be_in_a_pit(request, along, around) {
        is_confirmed_by(@jobs, found.map, along, around)
      }
    }
  }
}

// A job holds the square, and a valid reading at its spacing clears any lost contact there.
spec fn is_confirmed_by(jobs: [Job], map: Mosaic, along: Int, around: Int) -> Bool {
  any job in jobs {
    job.box.has(along, around, map.grid.circumference)
      and if map.entry_at(along, around) is some(entry) { job.reading_size() <= entry.finest.size }
  }
}

spec fn is_in_one_at_most(jobs: [Job], along: Int, around: Int, circumference: Int) -> Bool {
  every i in 0..jobs.size {
    every j in 0..i {
      not (jobs[i].box.has(along, around, circumference)
        and jobs[j].box.has(along, around, circumference))
    }
  }
}

spec fn Job.reading_size(self) -> Int { @spacing.along * @spacing.around }

// Each cell's finest reading has the size that's listed for its scan.
pub spec fn are_spacings_of(spacings: [Spacing], map: Mosaic) -> Bool {
  every row in 0..map.cells.size {
    every column in 0..map.cells[row].size {
      if map.cells[row][column] is some(entry) {
        size_of(entry.finest.scan, spacings) == entry.finest.size
      }
    }
  }
}
