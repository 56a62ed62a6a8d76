// A slow model of a plan, which follows the rules' words a square millimeter at a time. It uses the
// program's types, but none of its functions.
import ./due { Tally }
import ./findings { Patch }
import ./model { Square, Wall }
import ./plan { Job, Plan }
import ./region { Region }
import ./request { Request }
import ./scan { Length, Scan, Spacing, Span }

// A square that's due. `patches` are the positions of the open ones that it's near.
pub data Due { square: Square, patches: List<Int>, lost_by: Int? }

// `due` has one ring after another.
pub data Verdicts { due: List<Due>, tally: Tally }

pub fn verdicts(wall: Wall, limit: Int, request: Request) -> Verdicts {
  (patches, scope, squares) = (wall.patches(limit), request.scope, wall.squares())
  small = Set.of(
    wall
      .groups(square => wall.lost(square) is not none)
      .filter(area => area.size <= request.tolerance and not is_by_a_worn_wall(wall, area, limit))
      .flat_map(area => area)
  )

  first = min(scope.along.from, squares[0].along - request.margin)
  last = max(scope.along.to, squares[squares.size - 1].along + request.margin)
  var due = List<Due>(), tally = Tally { confirmed: 0, due: 0, tolerated: 0 }
  for along in first..=last {
    for around in 0..wall.circumference {
      square = Square { along, around }
      is_in_scope = scope.along.from <= along < scope.along.to
        and (around - scope.around_from).floor_mod(wall.circumference) < scope.width
      near = List
        .filled_by(patches.size, at => Int(at))
        .filter(
          at => patches[at].may_be_larger and is_near(wall, square, patches[at], request.margin)
        )
      if wall.thickness(square) is not none and wall.lost(square) is none {
        if is_in_scope { tally.confirmed += 1 }
      } else if near.size > 0 or (is_in_scope and not small.has(square)) {
        due.push(Due { square, patches: near, lost_by: wall.lost(square)?.scan })
        if is_in_scope { tally.due += 1 }
      } else if is_in_scope {
        tally.tolerated += 1
      }
    }
  }

  Verdicts { due, tally }
}

// A square is among its own neighbors.
fn is_by_a_worn_wall(wall: Wall, area: [Square], limit: Int) -> Bool {
  area
    .flat_map(square => wall.neighbors(square))
    .any(square => wall.thickness(square) is some(thickness) and thickness < limit + 100)
}

fn is_near(wall: Wall, square: Square, patch: Patch, margin: Int) -> Bool {
  box = patch.extent.box
  if not (box.along.from - margin <= square.along < box.along.to + margin) { return false }
  for around in box.around_from - margin..box.around_from + box.width + margin {
    if around.floor_mod(wall.circumference) == square.around { return true }
  }

  false
}

// How far clockwise a square is from the scope's corner.
fn past_corner(wall: Wall, request: Request, square: Square) -> Int {
  (square.around - request.scope.around_from).floor_mod(wall.circumference)
}

// The due squares of each block that has any.
pub fn by_block(wall: Wall, request: Request, due: [Due]) -> List<List<Due>> {
  due
    .group_by(
      one => (
        (one.square.along - request.scope.along.from).floor_div(request.reach.length),
        past_corner(wall, request, one.square) / request.reach.width,
      )
    )
    .values()
}

pub fn box_of(wall: Wall, request: Request, block: [Due]) -> Region {
  clockwise = block.map(due => due.square).sorted_by(square => past_corner(wall, request, square))
  (first, last) = (clockwise[0], clockwise[clockwise.size - 1])
  Region {
    along: Span { from: block[0].square.along, to: block[block.size - 1].square.along + 1 },
    around_from: first.around,
    width: (last.around - first.around).floor_mod(wall.circumference) + 1,
  }
}

pub fn plan_for(scans: [Scan], limit: Int, request: Request) -> Plan {
  (draft, wall) = (draft_for(scans, limit, request), Wall(scans))
  due = verdicts(wall, limit, request).due
  Plan {
    ..draft,
    jobs: draft.jobs.map(job => {
      spacing = Spacing {
        along: lowered(
          job.spacing.along,
          job.box.along.to - job.box.along.from,
          request.reach.length,
        ),
        around: lowered(job.spacing.around, job.box.width, request.reach.width),
      }

      Job { ..job, spacing, box: padded(job, spacing, request, due, wall.circumference) }
    }),
  }
}

// The plan before any spacing is lowered or any job padded.
pub fn draft_for(scans: [Scan], limit: Int, request: Request) -> Plan {
  wall = Wall(scans)
  (found, patches) = (verdicts(wall, limit, request), wall.patches(limit))
  jobs = by_block(wall, request, found.due).map(block => {
    near = Set.of(block.flat_map(due => due.patches)).keys().sorted()
    named = near.flat_map(at => patches[at].scans.map(scan => Int(scan)))
      + block.filter_map(due => due.lost_by)
    chosen = named.sorted_by(scan => (wall.sizes[scan], scan)).first()
      else (wall.sizes.find_where(size => wall.sizes.all(other => other <= size))
        else panic("one is largest"))
    Job {
      box: box_of(wall, request, block),
      due: block.size,
      spacing: spacing_of(scans[chosen]),
      patches: near.map(at => Size(at)),
    }
  })

  // Each sort keeps the order of its ties, so the last one matters most.
  ordered = jobs
    .sorted_by(job => job.box.around_from)
    .sorted_by(job => job.box.along.from)
    .sorted_by(job => -job.due)
  with_patches = ordered.filter(job => job.patches.size > 0).sorted_by(job => job.patches[0])
  Plan {
    scope: request.scope,
    tally: found.tally,
    jobs: with_patches + ordered.filter(job => job.patches.size == 0),
  }
}

fn whole_readings_fit(distance: Int, spacing: Int, reach: Int) -> Bool {
  (distance + spacing - 1) / spacing * spacing <= reach
}

// Tries each whole number in turn.
pub fn lowered(chosen: Length, distance: Int, reach: Int) -> Length {
  var spacing = chosen
  while not whole_readings_fit(distance, spacing, reach) { spacing -= 1 }
  spacing
}

pub fn holds(box: Region, square: Square, circumference: Int) -> Bool {
  box.along.from <= square.along < box.along.to
    and (square.around - box.around_from).floor_mod(circumference) < box.width
}

// Opposite sides take turns to move out by a millimeter, unless that would break a rule.
fn padded(job: Job, spacing: Spacing, request: Request, due: [Due], circumference: Int) -> Region {
  var box = job.box
  for sides in [[(0, 1, 0, 0), (1, 0, 0, 0)], [(0, 0, 0, 1), (0, 0, 1, 0)]] {
    for _ in 0..request.pad {
      for (upstream, downstream, counterclockwise, clockwise) in sides {
        larger = Region {
          ..box,
          along: Span { from: box.along.from - upstream, to: box.along.to + downstream },
          around_from: (box.around_from - counterclockwise).floor_mod(circumference),
          width: box.width + counterclockwise + clockwise,
        }

        if whole_readings_fit(
          larger.along.to - larger.along.from,
          spacing.along,
          request.reach.length,
        )
            and whole_readings_fit(larger.width, spacing.around, request.reach.width)
            and larger.width <= circumference
            and due.count(one => holds(larger, one.square, circumference)) == job.due {
          box = larger
        }
      }
    }
  }

  box
}

fn spacing_of(source: Scan) -> Spacing {
  if source.lines.direction is :downstream | :upstream {
    Spacing { along: source.lines.spacing, around: source.samples.spacing }
  } else {
    Spacing { along: source.samples.spacing, around: source.lines.spacing }
  }
}
