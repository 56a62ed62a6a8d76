// Plans the next shift's scans.
import ./blocks { Share }
import ./due { Band, Tally }
import ./extent { Extent }
import ./findings { Limit, Patch }
import ./mosaic { Mosaic }
import ./region { Region }
import ./request { Request }
import ./scan { Length, Spacing }

// The extent's area is that of the due metal. `patches` are positions in the report's list.
pub data Job { extent: Extent, spacing: Spacing, patches: List<Size> }

// The most urgent job comes first.
pub data Plan { scope: Region, tally: Tally, jobs: List<Job> }

// `spacings` has one for each scan.
pub fn make(map: Mosaic, limit: Limit, spacings: [Spacing], request: Request) -> Plan {
  (scope, turn) = (request.scope, map.grid.circumference)
  tolerable = due.tolerable_cells(map, findings.rescans(map), request.tolerance)
  patches = findings.patches(map, limit)
  zones = patches.filter_map(patch => zone_of(patch, request.margin, turn))
  bands = due.find(map, scope, zones, tolerable)
  shares = blocks.shares(bands, scope, request.reach, turn, spacings)
    .sorted_by(share => share.extent.along.from)

  var jobs = List<Job>()
  for at, near in take patches_near(shares, bands, patches, request, turn) {
    spacing = spacing_for(shares[at].lost_by, near, patches, spacings)
    jobs.push(Job { extent: shares[at].extent, spacing, patches: near })
  }

  jobs.sort_by(job => urgency(job))
  Plan { scope, tally: due.tally(map, scope, bands), jobs }
}

// The places near a patch, if it's open.
fn zone_of(patch: Patch, margin: Int, turn: Length) -> Region? {
  if patch.may_be_larger { region.around_patch(patch.extent, margin, turn) } else { none }
}

// For each share, the open patches that any of its due metal is near. The shares have to be in
// order along the pipe.
fn patches_near(
  shares: [Share],
  bands: [Band],
  patches: [Patch],
  request: Request,
  turn: Length,
) -> List<List<Size>> {
  var near = List.filled(shares.size, List<Size>())
  for number, patch in patches {
    zone = zone_of(patch, request.margin, turn) else continue

    // No share is longer than the reach, so those that begin further upstream miss the zone.
    upstream = zone.along.from - request.reach.length
    first = shares.partition_point(share => share.extent.along.from <= upstream)
    end = shares.partition_point(share => share.extent.along.from < zone.along.to)
    for at in first..end {
      if share_is_near(shares[at].extent, zone, bands, turn) { near[at].push(number) }
    }
  }

  near
}

// It isn't enough for the boxes to overlap, since they may do so only on metal that isn't due.
fn share_is_near(share: Extent, zone: Region, bands: [Band], turn: Length) -> Bool {
  along = share.along.common(zone.along)
  region.box(share)
    .arcs(turn)
    .any(arc => zone.arcs(turn).any(other => due.is_any_in(bands, along, arc.common(other))))
}

fn spacing_for(lost_by: u32?, near: [Size], patches: [Patch], spacings: [Spacing]) -> Spacing {
  var finest = lost_by
  for number in near {
    for scan in patches[number].scans { finest = blocks.finer(finest, scan, spacings) }
  }

  if finest is some(scan) { return spacings[scan] }
  spacings.min_by(spacing => -Int(spacing.size())) else panic("a survey has a scan")
}

// A job with a lower one comes first.
fn urgency(job: Job) -> (Bool, Int, Int, Int, Int) {
  box = job.extent
  (job.patches.is_empty(), job.patches.first() else 0, -box.area, box.along.from, box.around_from)
}
