import ./helpers { AroundZoom, Shift, Survey, Zoom, columns, drawn, drawn_request, pitted }
import ./model { Wall }
import ./plan as planner
import ./plan_model
import ./request { Reach, Request }
import ./scan { Scan, Span }

test "an arc says when it goes over the top" {
  expect arc_text(40, 20, 60) == "40 to 60"
  expect arc_text(40, 21, 60) == "40 over top to 1"
  expect arc_text(0, 60, 60) == "all the way"
}

test "a healthy pipe has nothing to list" {
  expect text(Mosaic([drawn(["999999"], along: -4)]), 5.00, ["a"]) == """
    Joined 1 scan of a pipe 60 mm around, from -4 to 6 mm along.
    Lengths are in mm and areas in mm2. Around runs clockwise from the top.

    Patches thinner than 5.00 mm: 0

    Areas that need another scan: 0

    """
}

test "a scan that never made contact isn't reported as healthy" {
  expect text(Mosaic([drawn(["xxxxxx"])]), 5.00, ["a"]).ends_with("""
    Areas that need another scan: 1
    Rescan  Reason        Along    Around       Length  Width  Area  Scans
    R1      lost contact  0 to 10  all the way      10     60   600  a

    """)
}

test "the thinnest patch comes first" {
  expect text(Mosaic([drawn(["999999", "949399", "999999"])]), 5.00, ["a"]).contains("""
    Patch  Thinnest  At      Along     Around    Length  Width  Area  Edge    Scans
    P1         3.00  10, 30  10 to 20  30 to 40      10     10   100  closed  a
    P2         4.00  10, 10  10 to 20  10 to 20      10     10   100  closed  a

    Areas
    """)
}

// The report without its padding, which the fixed cases check.
fn printed(scans: [Scan], limit: Int) -> List<Text> {
  names = List.filled_by(scans.size, at => "scan{at}")
  text(Mosaic(scans), Limit.units(limit), names).lines().map(line => columns(line))
}

// What `printed` should give, from the model and with none of the report's code.
fn expected(wall: Wall, limit: Int, scan_count: Int, zoom: Zoom = Zoom {}) -> List<Text> {
  (patches, rescans, squares) = (wall.patches(limit), wall.rescans(), wall.squares())
  circumference = wall.circumference * zoom.around
  (from, to) = (squares[0].along, squares[squares.size - 1].along + 1)
  var lines: List<Text> = [
    "Joined {scan_count} {if scan_count == 1 { "scan" } else { "scans" }} of a pipe "
      + "{circumference} mm around, "
      + "from {zoom.position(from)} to {zoom.position(to)} mm along.",
    "Lengths are in mm and areas in mm2. Around runs clockwise from the top.",
    "",
    "Patches thinner than {hundredths(limit)} mm: {patches.size}",
  ]

  if patches.size > 0 {
    lines.push("Patch|Thinnest|At|Along|Around|Length|Width|Area|Edge|Scans")
  }

  for at, patch in patches {
    (spot, edge) = (patch.thinnest, if patch.may_be_larger { "open" } else { "closed" })
    lines.push(
      "P{at + 1}|{hundredths(spot.thickness)}|"
        + "{zoom.position(spot.along)}, {spot.around * zoom.around}|"
        + "{box_words(patch.extent.box, patch.extent.area, zoom, circumference)}|{edge}{sources(patch.scans)}"
    )
  }

  if patches.any(patch => patch.may_be_larger) {
    lines.push("An open patch touches metal that wasn't measured, so it may be larger.")
  }

  gaps = rescans.lost_contact + rescans.not_scanned
  lines += ["", "Areas that need another scan: {gaps.size}"]
  if gaps.size > 0 {
    lines.push("Rescan|Reason|Along|Around|Length|Width|Area|Scans")
  }

  for at, gap in gaps {
    reason = if at < rescans.lost_contact.size { "lost contact" } else { "not scanned" }
    lines.push(
      "R{at + 1}|{reason}|{box_words(gap.extent.box, gap.extent.area, zoom, circumference)}{sources(gap.scans)}"
    )
  }

  lines
}

fn hundredths(count: Int) -> Text { "{count / 100}.{(count % 100).zero_pad(2)}" }

fn box_words(box: Region, area: Int, zoom: Zoom, circumference: Int) -> Text {
  (from, to) = (zoom.position(box.along.from), zoom.position(box.along.to))
  (around_from, width) = (box.around_from * zoom.around, box.width * zoom.around)
  around = arc_words(around_from, width, circumference)
  "{from} to {to}|{around}|{to - from}|{width}|{area * zoom.along * zoom.around}"
}

fn arc_words(from: Int, width: Int, circumference: Int) -> Text {
  end = (from + width - 1) % circumference + 1
  if width == circumference {
    "all the way"
  } else if end > from {
    "{from} to {end}"
  } else {
    "{from} over top to {end}"
  }
}

fn sources(scans: [u32]) -> Text {
  if scans.is_empty() { "" } else { "|" + scans.map(at => "scan{at}").join(", ") }
}

type LimitInHundredths = Int where 1 <= it <= 1000

test "the report has just the model's patches and areas" (survey: Survey) {
  scans = survey.scans()
  expect printed(scans, 500) == expected(Wall(scans), 500, scans.size)
}

test "the report of a pitted wall has just the model's patches and areas, at any limit" (
  seed: u64,
  limit: LimitInHundredths,
) {
  scans = pitted(seed)
  expect printed(scans, limit) == expected(Wall(scans), limit, scans.size)
}

test "a huge pipe far from the datum has a small one's report, to scale" (
  survey: Survey,
  drawn_zoom: Zoom,
) {
  (scans, wall) = (survey.scans(), Wall(survey.scans()))
  for zoom in drawn_zoom.with_extremes() {
    expect printed(zoom.scans(scans), 500) == expected(wall, 500, scans.size, zoom)
  }
}

test "a long report leaves nothing out" {
  var lines = List<Text>()
  for at in 0..120 { lines += ["9{at % 5}99x9", "999999"] }
  scans = [drawn(lines.map(line => line[..]), spacing: 1, circumference: 6)]
  report = printed(scans, 500)
  expect report == expected(Wall(scans), 500, 1)
  expect report.has("P120|4.00|238, 1|238 to 239|1 to 2|1|1|1|closed|scan0")
  expect report.has("R120|lost contact|238 to 239|4 to 5|1|1|1|scan0")
}

// A margin is the same both ways, so these zooms have to be too.
fn zoomed(small: Request, zoom: Zoom) -> Request {
  (scope, factor) = (small.scope, zoom.around)
  Request {
    reach: Reach { length: small.reach.length * factor, width: small.reach.width * factor },
    scope: Region {
      along: Span { from: zoom.position(scope.along.from), to: zoom.position(scope.along.to) },
      around_from: scope.around_from * factor,
      width: scope.width * factor,
    },
    margin: small.margin * factor,
    tolerance: small.tolerance * factor * factor,
  }
}

// The lines of a zoomed plan, from the model's small draft and with none of the report's code. A
// spacing is lowered only after the zoom, since there are more whole numbers to choose from then.
fn expected_plan(small: Plan, request: Request, zoom: Zoom, circumference: Int) -> List<Text> {
  (scope, tally, factor) = (request.scope, small.tally, zoom.around)
  square = factor * factor
  var lines: List<Text> = [
    "",
    "Scope: {scope.along.from} to {scope.along.to} along, "
      + "{arc_words(scope.around_from, scope.width, circumference)} around.",
    "In scope: {tally.confirmed * square} confirmed, {tally.due * square} due, "
      + "{tally.tolerated * square} tolerated.",
    "Jobs: {small.jobs.size}",
  ]

  if small.jobs.size > 0 {
    lines.push("Job|Along|Around|Length|Width|Due|Spacing|Patches")
  }

  for at, job in small.jobs {
    patches = job.patches.map(number => "P{number + 1}").join(", ")
    (length, width) = (job.box.along.size() * factor, job.box.width * factor)
    along = plan_model.lowered(job.spacing.along * factor, length, request.reach.length)
    around = plan_model.lowered(job.spacing.around * factor, width, request.reach.width)
    lines.push(
      "J{at + 1}|{box_words(job.box, job.due, zoom, circumference)}|{along}x{around}|"
        + if patches == "" { "none" } else { patches }
    )
  }

  lines
}

test "a plan reads as the model's does, at any scale and distance from the datum" (
  survey: Survey,
  seed: u64,
  factor: AroundZoom,
  shift: Shift,
) {
  small = drawn_request(seed, survey.circumference)
  modeled = plan_model.draft_for(survey.scans(), 500, small)
  for zoom in [Zoom {}, Zoom { along: factor, around: factor, shift }] {
    (scans, request) = (zoom.scans(survey.scans()), zoomed(small, zoom))
    circumference = scans[0].circumference
    made = planner.make(Mosaic(scans), 5.00, scans.map(source => source.spacing()), request)
    expect plan_text(made, circumference).lines().map(line => columns(line))
      == expected_plan(modeled, request, zoom, circumference)
  }
}
