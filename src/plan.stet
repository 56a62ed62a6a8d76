// Plans the next shift's scans.
import ./blocks { Share }
import ./coverage { can_be_scanned, is_within }
import ./due { Band, Tally, are_in_order }
import ./findings { Limit, Patch, Rescans }
import ./fineness { finer, is_fine_enough, size_of }
import ./grid { Place }
import ./mosaic { Mosaic }
import ./padding
import ./region { Region }
import ./request { Positive, Reach, Request }
import ./scan { Length, Spacing }

// `box` is the rectangle to scan, pad and all, and `due` is the area of the due metal in it.
// `patches` are positions in the report's list.
pub data Job { box: Region, due: Int, spacing: Spacing, patches: List<Size> }

// The most urgent job comes first.
pub data Plan { scope: Region, tally: Tally, jobs: List<Job> }

// `spacings` has one for each scan.
pub fn make(map: Mosaic, limit: Limit, spacings: [Spacing], request: Request) -> Plan {
  proved require request.scope.fits(map.grid.circumference), are_spacings_of(spacings, map)

  // No job exceeds the reach.
  claim if succeeds {
    result.jobs.size <= 10_000 and every job in result.jobs { is_within(job.box, request.reach) }
  }

  // Whatever the pad, nor do the whole readings that it takes to cover one.
  claim if succeeds {
    every job in result.jobs { can_be_scanned(job.box, job.spacing, request.reach) }
  }

  // Without a pad, no two jobs overlap.
  claim if succeeds and request.pad == 0 {
    every i in 0..result.jobs.size {
      every j in 0..i {
        result.jobs[i].box.is_apart_from(result.jobs[j].box, map.grid.circumference)
      }
    }
  }

  // Whatever the pad, no due place is in two jobs.
  claim if succeeds {
    every along: Int {
      every around: Int {
        if is_due(
          map,
          findings.patches(map, limit),
          findings.rescans(map),
          limit,
          request,
          along,
          around,
        ) {
          is_in_one_at_most(result.jobs, along, around, map.grid.circumference)
        }
      }
    }
  }

  // Every due place is in a job whose readings will confirm it.
  claim if succeeds {
    every along: Int {
      every around: Int {
        if is_due(
          map,
          findings.patches(map, limit),
          findings.rescans(map),
          limit,
          request,
          along,
          around,
        ) {
          any job in result.jobs { job.confirms(map, along, around) }
        }
      }
    }
  }

  // Whatever is tolerated, the crew is sent to all of the scope that was never scanned, and to all
  // doubtful metal beside a patch that may be larger.
  claim if succeeds {
    every along: Int {
      every around: Int {
        if (request.scope.has(along, around, map.grid.circumference)
              and map.entry_at(along, around) is none)
            or (not is_valid_at(map, along, around)
              and is_near_an_open_patch(
                findings.patches(map, limit),
                request.margin,
                along,
                around,
                map.grid.circumference,
              )) {
          any job in result.jobs { job.confirms(map, along, around) }
        }
      }
    }
  }

  // Whatever is tolerated, the crew is sent to all lost contact in the scope that may hide a pit.
  claim if succeeds {
    every along: Int {
      every around: Int {
        if request.scope.has(along, around, map.grid.circumference)
            and may_be_in_a_pit(map, findings.rescans(map), limit, along, around) {
          any job in result.jobs { job.confirms(map, along, around) }
        }
      }
    }
  } by {
    a_pit_is_due(
      map,
      findings.patches(map, limit),
      findings.rescans(map),
      limit,
      request,
      along,
      around,
    )
  }

  claim if succeeds {
    result.scope == request.scope
      and result.tally.confirmed + result.tally.due + result.tally.tolerated
        == (request.scope.along.to - request.scope.along.from) * request.scope.width
  }

  (scope, circumference) = (request.scope, map.grid.circumference)
  patches = findings.patches(map, limit)
  bands = due_metal(map, patches, findings.rescans(map), limit, request)
  shares = blocks.shares(bands, scope, request.reach, circumference, spacings)
    .sorted_by(share => share.box.along.from)
  near = patches_near(shares, bands, patches, request, circumference)
  jobs = jobs_for(shares, near, patches, spacings, request.reach).sorted_by(job => urgency(job))
  prove every along: Int {
    every around: Int {
      if is_due(map, patches, findings.rescans(map), limit, request, along, around) {
        0 <= around < circumference
          and due.in_bands(bands, along, around, map.entry_at(along, around)?.finest.scan)
          and due.has_square(bands, along, around)
          and is_in_one_at_most(jobs, along, around, circumference)
          and any job in jobs { job.confirms(map, along, around) }
      }
    }
  }

  Plan {
    scope,
    tally: due.tally(map, scope, bands),
    jobs: with_pads(jobs, bands, request, circumference),
  }
}

// This comes last, so that the pad has no say in a job's patches, its spacing or its place in line.
fn with_pads(jobs: [Job], bands: [Band], request: Request, circumference: Length) -> List<Job> {
  proved require are_in_order(bands)
  proved require every job in jobs {
    job.box.is_rectangle(circumference) and can_be_scanned(job.box, job.spacing, request.reach)
  }

  claim result.size == jobs.size and every at, job in jobs {
    result[at].box == padding.padded(
      job.box,
      request.pad,
      coverage.usable(request.reach, job.spacing),
      bands,
      circumference,
    )
      and result[at].spacing == job.spacing
      and result[at].patches == job.patches
      and result[at].due == job.due
      and is_within(result[at].box, request.reach)
      and can_be_scanned(result[at].box, job.spacing, request.reach)
      and padding.adds_nothing_due(result[at].box, job.box, bands, circumference)
  }

  claim if request.pad == 0 { result == jobs }
  claim every along: Int {
    every around: Int {
      if due.has_square(bands, along, around)
          and is_in_one_at_most(jobs, along, around, circumference) {
        is_in_one_at_most(result, along, around, circumference)
      }
    }
  }

  jobs.map(job => Job {
    ..job,
    box: padding.padded(
      job.box,
      request.pad,
      coverage.usable(request.reach, job.spacing),
      bands,
      circumference,
    ),
  })
}

// `near` has the patches for each share.
fn jobs_for(
  shares: [Share],
  near: [List<Size>],
  patches: [Patch],
  spacings: [Spacing],
  reach: Reach,
) -> List<Job> {
  proved require every share in shares {
    share.box.along.from < share.box.along.to
      and share.box.width > 0
      and is_within(share.box, reach)
  }

  claim result.size == shares.size and every at, share in shares {
    result[at].box == share.box
      and result[at].due == share.due
      and can_be_scanned(share.box, result[at].spacing, reach)
      and if share.lost_by is some(scan) { result[at].reading_size() <= size_of(scan, spacings) }
  }

  List.filled_by(shares.size, at => Job {
    box: shares[at].box,
    due: shares[at].due,
    spacing: coverage.lowered(
      spacing_for(shares[at].lost_by, near[at], patches, spacings),
      shares[at].box,
      reach,
    ),
    patches: near[at],
  })
}

fn due_metal(
  map: Mosaic,
  patches: [Patch],
  rescans: Rescans,
  limit: Limit,
  request: Request,
) -> List<Band> {
  proved require rescans.are_on(map)
  proved require request.scope.fits(map.grid.circumference)
  proved require every patch in patches { patch.extent.box.width > 0 }
  claim are_in_order(result)
  claim every along: Int {
    every around: Int {
      every lost_by: u32? {
        due.in_bands(result, along, around, lost_by)
          == (is_due(map, patches, rescans, limit, request, along, around)
            and lost_by == map.entry_at(along, around)?.finest.scan)
      }
    }
  }

  zones = zones_of(patches, request.margin, map.grid.circumference)

  due.find(map, request.scope, zones, due.tolerable_cells(map, rescans, limit, request.tolerance))
}

fn zones_of(patches: [Patch], margin: Positive, circumference: Length) -> List<Region> {
  proved require every patch in patches { patch.extent.box.width > 0 }
  claim every zone in result { zone.fits(circumference) }
  claim every along: Int {
    every around: Int {
      (any zone in result { zone.has(along, around, circumference) })
        == is_near_an_open_patch(patches, margin, along, around, circumference)
    }
  }

  var zones = List<Region>()
  for patch in patches {
    if zone_of(patch, margin, circumference) is some(zone) { zones.push(zone) }
  }

  zones
}

// The places near a patch, if it's open.
fn zone_of(patch: Patch, margin: Positive, circumference: Length) -> Region? {
  proved require patch.extent.box.width > 0

  if patch.may_be_larger { patch.extent.box.grown(margin, circumference) } else { none }
}

// For each share, the open patches that any of its due metal is near. The shares have to be in
// order along the pipe.
fn patches_near(
  shares: [Share],
  bands: [Band],
  patches: [Patch],
  request: Request,
  circumference: Length,
) -> List<List<Size>> {
  proved require every patch in patches { patch.extent.box.width > 0 }
  proved require are_in_order(bands)
  claim result.size == shares.size

  var near = List.filled(shares.size, List<Size>())
  for number, patch in patches {
    zone = zone_of(patch, request.margin, circumference) else continue

    // No share is longer than the reach, so those that begin further upstream miss the zone.
    upstream = zone.along.from - request.reach.length
    first = shares.partition_point(share => share.box.along.from <= upstream)
    end = shares.partition_point(share => share.box.along.from < zone.along.to)
    for at in first..end {
      if share_is_near(shares[at].box, zone, bands, circumference) { near[at].push(number) }
    }
  }

  near
}

// It isn't enough for the boxes to overlap, since they may do so only on metal that isn't due.
fn share_is_near(share: Region, zone: Region, bands: [Band], circumference: Length) -> Bool {
  proved require are_in_order(bands)

  along = share.along.common(zone.along)
  (own, near) = (share.arc(circumference).spans(), zone.arc(circumference).spans())
  own.any(span => near.any(other => due.is_any_in(bands, along, span.common(other))))
}

fn spacing_for(lost_by: u32?, near: [Size], patches: [Patch], spacings: [Spacing]) -> Spacing {
  claim if lost_by is some(scan) { result.along * result.around <= size_of(scan, spacings) }

  var finest = lost_by
  for number in near {
    invariant is_fine_enough(finest, lost_by, spacings)

    for scan in patches[number].scans { finest = finer(finest, scan, spacings) }
  }

  if finest is some(scan) { return spacings[scan] }
  spacings.min_by(spacing => -Int(spacing.size())) else panic("a survey has a scan")
}

// A job with a lower one comes first.
fn urgency(job: Job) -> (Bool, Int, Int, Int, Int) {
  box = job.box
  (job.patches.is_empty(), job.patches.first() else 0, -job.due, box.along.from, box.around_from)
}

// The rule for the square millimeter whose lower corner is at (along, around).
pub spec fn is_due(
  map: Mosaic,
  patches: [Patch],
  rescans: Rescans,
  limit: Limit,
  request: Request,
  along: Int,
  around: Int,
) -> Bool {
  is_tolerable = map.grid.place_at(along, around) is some(place)
    and any gap in rescans.lost_contact {
      gap.is_tolerable(map, limit, request.tolerance) and gap.cells.has(place)
    }

  not is_valid_at(map, along, around)
    and (is_near_an_open_patch(patches, request.margin, along, around, map.grid.circumference)
      or (request.scope.has(along, around, map.grid.circumference) and not is_tolerable))
}

// The square is in an area of lost contact that holds or touches a worn wall.
spec fn may_be_in_a_pit(
  map: Mosaic,
  rescans: Rescans,
  limit: Limit,
  along: Int,
  around: Int,
) -> Bool {
  map.grid.place_at(along, around) is some(place) and any gap in rescans.lost_contact {
    gap.cells.has(place) and any worn: Place { gap.has_worn_wall_at(map, worn, limit) }
  }
}

// The map says `valid` there.
pub spec fn is_valid_at(map: Mosaic, along: Int, around: Int) -> Bool {
  map.grid.place_at(along, around) is some(place) and findings.is_confirmed(map, place)
}

pub spec fn is_near_an_open_patch(
  patches: [Patch],
  margin: Int,
  along: Int,
  around: Int,
  circumference: Length,
) -> Bool {
  0 <= around < circumference and any patch in patches {
    patch.may_be_larger and patch.extent.box.is_near(margin, along, around, circumference)
  }
}

// The job holds the square, and a valid reading at its spacing clears any lost contact there.
pub spec fn Job.confirms(self, map: Mosaic, along: Int, around: Int) -> Bool {
  @box.has(along, around, map.grid.circumference)
    and if map.entry_at(along, around) is some(entry) { @reading_size() <= entry.finest.size }
}

spec fn is_in_one_at_most(jobs: [Job], along: Int, around: Int, circumference: Int) -> Bool {
  every i in 0..jobs.size {
    every j in 0..i {
      not (jobs[i].box.has(along, around, circumference)
        and jobs[j].box.has(along, around, circumference))
    }
  }
}

spec fn Job.reading_size(self) -> Int { @spacing.along * @spacing.around }

// Each cell's finest reading has the size that's listed for its scan.
pub spec fn are_spacings_of(spacings: [Spacing], map: Mosaic) -> Bool {
  every row in 0..map.cells.size {
    every column in 0..map.cells[row].size {
      if map.cells[row][column] is some(entry) {
        size_of(entry.finest.scan, spacings) == entry.finest.size
      }
    }
  }
}

// A cell is in only one area, so it can't be tolerated as part of another.
proof fn a_pit_is_due(
  map: Mosaic,
  patches: [Patch],
  rescans: Rescans,
  limit: Limit,
  request: Request,
  along: Int,
  around: Int,
) {
  require every place: Place {
    rescans.lost_contact.count(gap => gap.cells.has(place))
      == if findings.is_lost(map, place) { 1 } else { 0 }
  }

  claim if request.scope.has(along, around, map.grid.circumference)
      and may_be_in_a_pit(map, rescans, limit, along, around) {
    is_due(map, patches, rescans, limit, request, along, around)
  }
}
