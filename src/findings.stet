// Finds and measures the thin patches on a map.
import ./extent { Extent }
import ./groups { Mask, Place, is_one_piece, touches }
import ./mosaic { Entry, Mosaic, Source }
import ./scan { Millimeters, Thickness, millimeters }

// A wall is thin if it's below this.
pub type Limit = Millimeters where it > 0, "has to be above 0"

type Condition = healthy | thin | lost_contact | not_scanned

fn condition(cell: Entry?, limit: Limit) -> Condition {
  // Nothing but a valid reading can show that metal is healthy.
  claim (result == :healthy)
    == (cell?.reading is some(:valid(thickness)) and thickness >= limit.units)

  match cell?.reading {
    some(:valid(thickness)) => if millimeters(thickness) < limit { :thin } else { :healthy }
    some(:lost(_)) => :lost_contact
    none => :not_scanned
  }
}

fn cells_that_are(wanted: Condition, map: Mosaic, limit: Limit) -> Mask {
  claim result.columns == map.grid.around.cell_count()
  claim every place: Place {
    result.has(place)
      == (is_on(map, place) and condition(map.cells[place.row][place.column], limit) == wanted)
  }

  Mask {
    columns: map.grid.around.cell_count(),
    rows: map.cells.map(row => row.map(cell => condition(cell, limit) == wanted)),
  }
}

// A valid reading, and the lower corner of its cell.
pub data Spot { thickness: Thickness, along: Int, around: Int, source: Source }

pub data Patch {
  cells: List<Place>,
  extent: Extent,
  thinnest: Spot,
  scans: List<u32>,     // The sources of its readings, in order.
  may_be_larger: Bool,  // It touches metal that wasn't measured.
}

// Returns the patches with the thinnest first.
pub fn patches(map: Mosaic, limit: Limit) -> List<Patch> {
  claim every place: Place {
    result.count(patch => patch.cells.has(place)) == if is_thin(map, place, limit) { 1 } else { 0 }
  }

  claim every patch in result { is_one_piece(patch.cells, map.grid.around.cell_count()) }
  claim every patch in result {
    every member in patch.cells {
      every other: Place {
        if is_thin(map, other, limit) and touches(member, other, map.grid.around.cell_count()) {
          patch.cells.has(other)
        }
      }
    }
  }

  thin = groups.find(cells_that_are(:thin, map, limit))
  measured = thin.map(cells => measure_patch(map, cells))
  prove every place: Place {
    measured.count(patch => patch.cells.has(place)) == thin.count(cells => cells.has(place))
  }

  measured.sorted_by(patch => patch.thinnest.thickness)
}

fn measure_patch(map: Mosaic, cells: [Place]) -> Patch {
  claim result.cells == cells

  thinnest = cells.min_by(place => (spot(map, place).thickness, place.row, place.column))
    else panic("a patch has a cell")
  Patch {
    cells,
    extent: extent.measure(map.grid, cells),
    thinnest: spot(map, thinnest),
    scans: source_scans(map, cells),
    may_be_larger: cells.any(place => borders_the_unknown(map, place)),
  }
}

fn spot(map: Mosaic, place: Place) -> Spot {
  some(Entry { reading: :valid(thickness), source }) =
    map.cells[place.row][place.column] else panic("a thin cell has a valid reading")
  Spot {
    thickness,
    along: map.grid.along.edges[place.row],
    around: map.grid.around.edges[place.column],
    source,
  }
}

fn source_scans(map: Mosaic, cells: [Place]) -> List<u32> {
  Set.of(cells.filter_map(place => map.cells[place.row][place.column]?.source.scan)).keys().sorted()
}

fn borders_the_unknown(map: Mosaic, place: Place) -> Bool {
  groups.surroundings(place, map.grid.around.cell_count()).any(other => {
    row = map.cells.get(other.row) else return true  // It's past an end of the map.
    row[other.column]?.reading is not some(:valid(_))
  })
}

pub spec fn is_on(map: Mosaic, place: Place) -> Bool {
  0 <= place.row < map.cells.size and 0 <= place.column < map.cells[place.row].size
}

pub spec fn is_thin(map: Mosaic, place: Place, limit: Limit) -> Bool {
  is_on(map, place)
    and map.cells[place.row][place.column]?.reading is some(:valid(thickness))
    and thickness < limit.units
}
