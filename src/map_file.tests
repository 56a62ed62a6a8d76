import ./helpers { Survey, drawn }
import ./model { Square, Wall }
import ./scan { Scan }

fn text_of(scans: [Scan], names: [Text]) -> Text {
  var file = List<u8>()
  write(Mosaic(scans), names, piece => file.extend(piece))
  file.utf8_lossy()
}

test "a line gives a place, what was read there and its source" {
  expect text_of(
    [drawn(["9x"], along: 100), drawn(["4"], along: 100, around: 3, spacing: 5)],
    ["a", "b"],
  ) == """
    along_from_mm,along_to_mm,around_from_mm,around_to_mm,state,thickness_mm,scan,line,sample
    100,105,0,3,valid,9.00,a,1,1
    100,105,3,8,valid,4.00,b,1,1
    100,105,8,10,valid,9.00,a,1,1
    100,105,10,20,no_coupling,,a,1,2
    100,105,20,60,not_scanned,,,,
    105,110,0,10,valid,9.00,a,1,1
    105,110,10,20,no_coupling,,a,1,2
    105,110,20,60,not_scanned,,,,

    """
}

test "a scan's name can't add a column, or run as a formula" {
  expect csv.rows(text_of([drawn(["9"])], ["a,\"b\""]), ',')[1][6] == "a,\"b\""
  expect csv.rows(text_of([drawn(["9"])], ["=1+1"]), ',')[1][6] == "'=1+1"
}

fn expected_fields(wall: Wall, square: Square) -> Text {
  kept = wall.kept(square) else return "not_scanned,,,,"
  source = "scan{kept.scan},{kept.line + 1},{kept.sample + 1}"
  match kept.reading {
    :valid(thickness) => "valid,{thickness / 100}.{Int(thickness % 100).zero_pad(2)},{source}"
    :lost(loss) => "{loss.name},,{source}"
  }
}

test "the file has each square millimeter once, as the model does" (survey: Survey) {
  wall = Wall(survey.scans())
  var seen = Set<Square>()
  for fields in csv.rows(text_of(survey.scans(), ["scan0", "scan1", "scan2", "scan3"]), ',')[1..] {
    bounds = fields[..4].map(field => field.to_int() else panic("a bound is a number"))
    for along in bounds[0]..bounds[1] {
      for around in bounds[2]..bounds[3] {
        square = Square { along, around }
        expect fields[4..].join(",") == expected_fields(wall, square)
        expect not seen.has(square)
        seen.add(square)
      }
    }
  }

  expect seen == Set.of(wall.squares())
}
