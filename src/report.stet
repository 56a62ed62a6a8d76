// Words the findings for the crew.
import unicode
import ./findings { Gap, Limit, Patch, Rescans }
import ./mosaic { Mosaic }
import ./plan { Plan }
import ./region { Region }
import ./scan { millimeters }

// `names` has a name for each scan.
pub fn text(map: Mosaic, limit: Limit, names: [Text]) -> Text {
  // What's worded is all that was found on this map, at the limit that was asked for.
  claim before patch_section(patches, shown_limit, _, given) {
    shown_limit == limit
      and given == names
      and any findings.patches(searched, used) returned found {
        searched == map and used == limit and found == patches
      }
  }

  claim before rescan_section(rescans, _, given) {
    given == names
      and any findings.rescans(searched) returned found { searched == map and found == rescans }
  }

  claim patch_section returned _ and rescan_section returned _

  (along, circumference) = (map.grid.along.whole(), map.grid.circumference)
  var report =
    "Joined {names.size.with_noun("scan", "scans")} of a pipe {circumference} mm around, "
  report += "from {along.from} to {along.to} mm along.\n"
  report += "Lengths are in mm and areas in mm2. Around runs clockwise from the top.\n\n"
  report += patch_section(findings.patches(map, limit), limit, circumference, names)
  report += "\n"
  report += rescan_section(findings.rescans(map), circumference, names)
  report
}

fn patch_section(patches: [Patch], limit: Limit, circumference: Int, names: [Text]) -> Text {
  title = "Patches thinner than {limit.text()} mm: {patches.size}\n"
  if patches.is_empty() { return title }

  var rows: List<List<Text>> = [["Patch", "Thinnest", "At"] + box_headings + ["Edge", "Scans"]]
  for at, patch in patches {
    spot = patch.thinnest
    var row: List<Text> = [
      "P{at + 1}",
      millimeters(spot.thickness).text(),
      "{spot.along}, {spot.around}",
    ]
    row += box_cells(patch.extent.box, patch.extent.area, circumference)
    row += [if patch.may_be_larger { "open" } else { "closed" }, scan_names(patch.scans, names)]
    rows.push(row)
  }

  var section = title + unicode.format_table(rows, [:left, :right, :left] + box_alignments)
  if patches.any(patch => patch.may_be_larger) {
    section += "An open patch touches metal that wasn't measured, so it may be larger.\n"
  }

  section
}

fn rescan_section(rescans: Rescans, circumference: Int, names: [Text]) -> Text {
  count = rescans.lost_contact.size + rescans.not_scanned.size
  title = "Areas that need another scan: {count}\n"
  if count == 0 { return title }

  var rows: List<List<Text>> = [["Rescan", "Reason"] + box_headings + ["Scans"]]
  add_gaps(edit rows, "lost contact", rescans.lost_contact, circumference, names)
  add_gaps(edit rows, "not scanned", rescans.not_scanned, circumference, names)
  title + unicode.format_table(rows, [:left, :left] + box_alignments)
}

fn add_gaps(
  edit rows: List<List<Text>>,
  reason: Str,
  gaps: [Gap],
  circumference: Int,
  names: [Text],
) {
  for gap in gaps {
    var row: List<Text> = ["R{rows.size}", reason]
    row += box_cells(gap.extent.box, gap.extent.area, circumference)
    if not gap.scans.is_empty() { row.push(scan_names(gap.scans, names)) }
    rows.push(row)
  }
}

// This follows the report, so it begins with a blank line.
pub fn plan_text(plan: Plan, circumference: Int) -> Text {
  Plan { scope, tally, jobs } = plan
  arc = arc_text(scope.around_from, scope.width, circumference)
  var section = "\nScope: {scope.along.from} to {scope.along.to} along, {arc} around.\n"
  section += "In scope: {tally.confirmed} confirmed, {tally.due} due, {tally.tolerated} tolerated.\n"
  section += "Jobs: {jobs.size}\n"
  if jobs.is_empty() { return section }

  var rows: List<List<Text>> = [
    ["Job", "Along", "Around", "Length", "Width", "Due", "Spacing", "Patches"],
  ]
  for at, job in jobs {
    var row: List<Text> = ["J{at + 1}"]
    row += box_cells(job.box, job.due, circumference)
    row += ["{job.spacing.along}x{job.spacing.around}", patch_names(job.patches)]
    rows.push(row)
  }

  section + unicode.format_table(rows, [:left] + box_alignments)
}

fn patch_names(patches: [Size]) -> Text {
  if patches.is_empty() { "none" } else { patches.map(at => "P{at + 1}").join(", ") }
}

const box_headings: List<Text> = ["Along", "Around", "Length", "Width", "Area"]
const box_alignments: List<unicode.Align> = [:left, :left, :right, :right, :right]

fn box_cells(box: Region, area: Int, circumference: Int) -> List<Text> {
  [
    "{box.along.from} to {box.along.to}",
    arc_text(box.around_from, box.width, circumference),
    "{box.along.size()}",
    "{box.width}",
    "{area}",
  ]
}

fn arc_text(from: Int, width: Int, circumference: Int) -> Text {
  if width == circumference { return "all the way" }
  to = from + width
  if to > circumference { "{from} over top to {to - circumference}" } else { "{from} to {to}" }
}

fn scan_names(scans: [u32], names: [Text]) -> Text { scans.map(at => names[at]).join(", ") }
