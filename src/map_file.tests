import ./helpers { Survey, Zoom, drawn, pitted }
import ./model { Square, Wall }
import ./scan { Scan }

fn text_of(scans: [Scan], names: [Text]) -> Text {
  var file = List<u8>()
  write(Mosaic(scans), names, piece => file.extend(piece))
  file.utf8_lossy()
}

test "a line gives a place, what was read there and its source" {
  expect text_of(
    [drawn(["9x"], along: 100), drawn(["4"], along: 100, around: 3, spacing: 5)],
    ["a", "b"],
  ) == """
    along_from_mm,along_to_mm,around_from_mm,around_to_mm,state,thickness_mm,scan,line,sample
    100,105,0,3,valid,9.00,a,1,1
    100,105,3,8,valid,4.00,b,1,1
    100,105,8,10,valid,9.00,a,1,1
    100,105,10,20,no_coupling,,a,1,2
    100,105,20,60,not_scanned,,,,
    105,110,0,10,valid,9.00,a,1,1
    105,110,10,20,no_coupling,,a,1,2
    105,110,20,60,not_scanned,,,,

    """
}

test "a reading keeps one line over finer ones, except where they lost contact" {
  fine = [drawn(["x"], spacing: 5), drawn(["x99"], around: 5, spacing: 5)]
  expect text_of([drawn(["4"], spacing: 30)] + fine, ["a", "b", "c"]).lines()[1..4] == [
    "0,5,0,10,unconfirmed,4.00,a,1,1", "0,5,10,30,valid,4.00,a,1,1", "0,5,30,60,not_scanned,,,,",
  ]
}

test "a line upstream of the datum has no quotes" {
  source = Scan { ..drawn(["9"], along: -10), readings: [:valid(1270)] }
  expect text_of([source], ["neg.pws"]).lines()[1..]
    == ["-10,0,0,10,valid,12.70,neg.pws,1,1", "-10,0,10,60,not_scanned,,,,"]
}

test "a scan's name can't add a column, or run as a formula" {
  expect csv.rows(text_of([drawn(["9"])], ["a,\"b\""]), ',')[1][6] == "a,\"b\""
  expect csv.rows(text_of([drawn(["9"])], ["=1+1"]), ',')[1][6] == "'=1+1"
}

// What CSV or a spreadsheet gives a meaning to, and a few that are plain.
const name_parts: List<Text> = [
  "a",
  "5",
  ".pws",
  "é",
  " ",
  "/",
  ",",
  "\"",
  "\n",
  "\r",
  ";",
  "\t",
  "=",
  "+",
  "-",
  "@",
  "'",
  "\u{feff}",
]

type NamePart = Int where 0 <= it < 18

test "only a name is ever in quotes, and only for a comma, a quote or a line break" (
  first: NamePart,
  rest: List<NamePart>,
  along: i32,
) {
  name = name_parts[first] + rest.map(at => name_parts[at]).join("")
  source = drawn(["9"], along: along, spacing: 60)
  file = text_of([source], [name])
  marked = csv.rows(file, ',')[1][6]
  expect csv.unescape_formula(marked) == name
  if name[0] is '=' | '@' or name.starts_with("+a") or name.starts_with("-a") {
    expect marked.starts_with("'")
  }

  needs_quotes = name.bytes.any(byte => byte is ',' | '"' | '\n' | '\r')
  field = if needs_quotes { "\"" + marked.replace("\"", "\"\"") + "\"" } else { copy marked }
  expect file.cut('\n').1 == "{along},{Int(along) + 60},0,60,valid,9.00,{field},1,1\n"
}

fn expected_fields(wall: Wall, square: Square) -> Text {
  kept = wall.kept(square) else return "not_scanned,,,,"
  source = "scan{kept.scan},{kept.line + 1},{kept.sample + 1}"
  match kept.reading {
    :valid(thickness) => {
      state = if wall.lost(square) is none { "valid" } else { "unconfirmed" }
      "{state},{thickness / 100}.{Int(thickness % 100).zero_pad(2)},{source}"
    }
    :lost(loss) => "{loss.name},,{source}"
  }
}

fn unscaled(distance: Int, factor: Int) -> Int {
  expect distance % factor == 0
  distance / factor
}

fn expect_model(scans: [Scan], zoom: Zoom = Zoom {}) {
  wall = Wall(scans)
  names = List.filled_by(scans.size, at => "scan{at}")
  var seen = Set<Square>()
  for line in text_of(zoom.scans(scans), names).lines()[1..] {
    fields = line.split(',').list()  // As the crew's scripts do, so quotes would show.
    bounds = fields[..4].map(field => field.to_int() else panic("a bound is a number"))
    rings = bounds[..2].map(bound => unscaled(bound - zoom.shift, zoom.along))
    arc = bounds[2..].map(bound => unscaled(bound, zoom.around))
    for along in rings[0]..rings[1] {
      for around in arc[0]..arc[1] {
        square = Square { along, around }
        expect fields[4..].join(",") == expected_fields(wall, square)
        expect not seen.has(square)
        seen.add(square)
      }
    }
  }

  expect seen == Set.of(wall.squares())
}

test "the map file has each square millimeter once, as the model does" (survey: Survey) {
  expect_model(survey.scans())
}

test "the map file of a pitted wall has each square millimeter once, as the model does" (
  seed: u64,
) {
  expect_model(pitted(seed))
}

test "a huge pipe far from the datum has a small one's map, to scale" (
  survey: Survey,
  drawn_zoom: Zoom,
) {
  for zoom in drawn_zoom.with_extremes() { expect_model(survey.scans(), zoom) }
}
