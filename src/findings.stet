// Finds and measures a map's thin patches, and the areas that need another scan.
import ./extent { Extent }
import ./grid { Place }
import ./groups { Mask, is_one_piece, is_whole }
import ./mosaic { Entry, Mosaic, state_of }
import ./scan { Millimeters, Thickness, millimeters }

// A wall is thin if it's below this.
pub type Limit = Millimeters where it > 0, "has to be above 0"

fn cells_where(map: Mosaic, is_wanted: fn(Entry?) -> Bool) -> Mask {
  Mask { rows: map.cells.map(row => row.map(cell => is_wanted(cell))) }
}

// A valid reading, and the lower corner of its cell.
pub data Spot { thickness: Thickness, along: Int, around: Int }

pub data Patch {
  cells: List<Place>,
  extent: Extent,
  thinnest: Spot,
  scans: List<u32>,     // The sources of its readings, in order.
  may_be_larger: Bool,  // It holds or touches metal that needs another scan.
}

// Returns the patches with the thinnest first.
pub fn patches(map: Mosaic, limit: Limit) -> List<Patch> {
  // No thin cell is missed, and none is counted twice.
  claim every place: Place {
    result.count(patch => patch.cells.has(place)) == if is_thin(map, place, limit) { 1 } else { 0 }
  }

  // Separate patches aren't lumped together, and one isn't split, even at the top of the pipe.
  claim every patch in result { is_one_piece(map.grid, patch.cells) }
  claim every patch in result {
    every member in patch.cells {
      every other: Place {
        if is_thin(map, other, limit) and map.grid.touches(member, other) { patch.cells.has(other) }
      }
    }
  }

  // What the report says of each patch is true of its cells.
  claim every patch in result { patch.extent.describes(map.grid, patch.cells) }
  claim every patch in result { is_thinnest_of(patch.thinnest, map, patch.cells) }
  claim every patch in result { patch.may_be_larger == not is_enclosed(map, patch.cells) }
  claim every patch in result { are_sources_of(patch.scans, map, patch.cells) }

  // The thinnest comes first.
  claim every i in 1..result.size {
    result[i - 1].thinnest.thickness <= result[i].thinnest.thickness
  }

  mask = cells_where(
    map,
    cell => cell?.reading is some(:valid(thickness)) and millimeters(thickness) < limit,
  )
  thin = groups.find(map.grid, mask)
  measured = thin.map(cells => measure_patch(map, cells))
  prove every place: Place {
    measured.count(patch => patch.cells.has(place)) == thin.count(cells => cells.has(place))
  }

  measured.sorted_by(patch => patch.thinnest.thickness)
}

fn measure_patch(map: Mosaic, cells: [Place]) -> Patch {
  proved require extent.is_piece_of(map.grid, cells)
  claim result.cells == cells and result.extent.describes(map.grid, cells)
  claim is_thinnest_of(result.thinnest, map, cells)
  claim result.may_be_larger == not is_enclosed(map, cells)
  claim are_sources_of(result.scans, map, cells)

  thinnest = cells.min_by(place => (spot(map, place).thickness, place.row, place.column))
    else panic("a patch has a cell")
  Patch {
    cells,
    extent: extent.measure(map.grid, cells),
    thinnest: spot(map, thinnest),
    scans: scans_in(map, cells, entry => entry.source.scan),
    may_be_larger: cells.any(place => borders_the_unknown(map, place)),
  }
}

fn spot(map: Mosaic, place: Place) -> Spot {
  some(:valid(thickness)) =
    map.cells[place.row][place.column]?.reading else panic("a thin cell has a valid reading")
  Spot {
    thickness,
    along: map.grid.along.edges[place.row],
    around: map.grid.rings[place.row].edges[place.column],
  }
}

fn borders_the_unknown(map: Mosaic, place: Place) -> Bool {
  proved require map.grid.has(place)
  claim result == not is_surrounded(map, place)

  if place.row == 0 or place.row == map.cells.size - 1 { return true }  // The map ends here.
  map.grid.surroundings(place)
    .any(other => state_of(map.cells[other.row][other.column]) != :confirmed)
}

// An area that needs another scan. `scans` are the sources of its cells' smallest lost readings.
pub data Gap { cells: List<Place>, extent: Extent, scans: List<u32> }

// The two kinds are kept apart, since lost contact may mean that the surface needs cleaning first.
pub data Rescans { lost_contact: List<Gap>, not_scanned: List<Gap> }

pub fn rescans(map: Mosaic) -> Rescans {
  claim result.are_on(map)

  // Only a valid reading that's confirmed keeps a cell off the list.
  claim every place: Place {
    result.lost_contact.count(gap => gap.cells.has(place))
        + result.not_scanned.count(gap => gap.cells.has(place))
      == if is_on(map, place) and not is_confirmed(map, place) { 1 } else { 0 }
  }

  // Each cell is listed under its own reason.
  claim every place: Place {
    result.lost_contact.count(gap => gap.cells.has(place))
      == if is_lost(map, place) { 1 } else { 0 }
  }

  claim every place: Place {
    result.not_scanned.count(gap => gap.cells.has(place))
      == if is_blank(map, place) { 1 } else { 0 }
  }

  // Separate areas aren't lumped together, and one isn't split, even at the top of the pipe.
  claim every gap in result.lost_contact {
    is_one_piece(map.grid, gap.cells) and every member in gap.cells {
      every other: Place {
        if is_lost(map, other) and map.grid.touches(member, other) { gap.cells.has(other) }
      }
    }
  }

  claim every gap in result.not_scanned {
    is_one_piece(map.grid, gap.cells) and every member in gap.cells {
      every other: Place {
        if is_blank(map, other) and map.grid.touches(member, other) { gap.cells.has(other) }
      }
    }
  }

  // What the report says of each area is true of its cells.
  claim every gap in result.lost_contact + result.not_scanned {
    gap.extent.describes(map.grid, gap.cells) and are_finest_in(gap.scans, map, gap.cells)
  }

  Rescans {
    lost_contact: gaps(map, cells_where(map, cell => state_of(cell) == :lost_contact)),
    not_scanned: gaps(map, cells_where(map, cell => cell is none)),
  }
}

fn gaps(map: Mosaic, mask: Mask) -> List<Gap> {
  proved require mask.is_on(map.grid)
  claim every place: Place {
    result.count(gap => gap.cells.has(place)) == if mask.has(place) { 1 } else { 0 }
  }

  claim every gap in result {
    is_one_piece(map.grid, gap.cells) and is_whole(map.grid, gap.cells, mask)
  }

  groups.find(map.grid, mask).map(cells => Gap {
    cells,
    extent: extent.measure(map.grid, cells),
    scans: scans_in(map, cells, entry => entry.finest.scan),
  })
}

// A wall is worn if it's less than this above the limit, or is thin.
const worn_within: Millimeters = 1.00

// Whether an area holds or touches a worn wall, which could be the rim of a pit.
pub fn Gap.may_hide_a_pit(self, map: Mosaic, limit: Limit) -> Bool {
  proved require every place in @cells { map.grid.has(place) }
  claim result == any place: Place { @has_worn_wall_at(map, place, limit) }

  @cells.any(member => map.grid.surroundings(member).any(place => is_worn(map, place, limit)))
}

fn is_worn(map: Mosaic, place: Place, limit: Limit) -> Bool {
  // The limit may be too large to add to.
  map.cells[place.row][place.column]?.reading is some(:valid(thickness))
    and millimeters(thickness) - worn_within < limit
}

fn scans_in(map: Mosaic, cells: [Place], scan_of: fn(Entry) -> u32) -> List<u32> {
  claim every scan: u32 {
    result.has(scan) == any place in cells {
      is_on(map, place) and map.cells[place.row][place.column].map(scan_of) == scan
    }
  }

  scans = cells.filter_map(place => map.cells[place.row][place.column].map(scan_of))
  Set.of(scans).keys().sorted()
}

pub spec fn is_on(map: Mosaic, place: Place) -> Bool {
  0 <= place.row < map.cells.size and 0 <= place.column < map.cells[place.row].size
}

pub spec fn is_thin(map: Mosaic, place: Place, limit: Limit) -> Bool {
  is_on(map, place)
    and map.cells[place.row][place.column]?.reading is some(:valid(thickness))
    and thickness < limit.units
}

pub spec fn Rescans.are_on(self, map: Mosaic) -> Bool {
  every gap in @lost_contact {
    every place in gap.cells { map.grid.has(place) }
  }
}

pub spec fn Gap.is_tolerable(self, map: Mosaic, limit: Limit, tolerance: Int) -> Bool {
  @extent.area <= tolerance and every place: Place { not @has_worn_wall_at(map, place, limit) }
}

// The cell is one of the area's or touches one, and its wall is under the limit plus 1.00 mm.
pub spec fn Gap.has_worn_wall_at(self, map: Mosaic, place: Place, limit: Limit) -> Bool {
  thickness_in(map, place) is some(thickness)
    and thickness < limit.units + 100
    and any member in @cells { member == place or map.grid.touches(member, place) }
}

// The cell has a valid reading, and no lost contact.
pub spec fn is_confirmed(map: Mosaic, place: Place) -> Bool {
  thickness_in(map, place) is not none and not is_lost(map, place)
}

// The cell has lost contact that nothing has cleared, with or without a valid reading.
pub spec fn is_lost(map: Mosaic, place: Place) -> Bool {
  is_on(map, place) and map.cells[place.row][place.column] is some(entry) and entry.finest.is_lost
}

pub spec fn is_blank(map: Mosaic, place: Place) -> Bool {
  is_on(map, place) and map.cells[place.row][place.column] is none
}

// The thickness of a cell's valid reading. It's none for a place that's off the map.
pub spec fn thickness_in(map: Mosaic, place: Place) -> Thickness? {
  if is_on(map, place) and map.cells[place.row][place.column]?.reading is some(:valid(thickness)) {
    thickness
  } else {
    none
  }
}

// The spot is the corner of one of the cells and has its thickness, and none of them is thinner.
pub spec fn is_thinnest_of(thinnest: Spot, map: Mosaic, cells: [Place]) -> Bool {
  (every place in cells {
    thickness_in(map, place) is some(other) and thinnest.thickness <= other
  })
    and any place in cells {
      thickness_in(map, place) == thinnest.thickness
        and thinnest.along == map.grid.along.edges[place.row]
        and thinnest.around == map.grid.rings[place.row].edges[place.column]
    }
}

// The cells are confirmed, and so is what's on every side of them and at every corner.
pub spec fn is_enclosed(map: Mosaic, cells: [Place]) -> Bool {
  every place in cells { is_surrounded(map, place) }
}

spec fn is_surrounded(map: Mosaic, place: Place) -> Bool {
  0 < place.row < map.cells.size - 1 and every other: Place {
    if map.grid.touches(place, other) { is_confirmed(map, other) }
  }
}

// The list has just the scans whose readings the cells hold.
pub spec fn are_sources_of(scans: [u32], map: Mosaic, cells: [Place]) -> Bool {
  every scan: u32 {
    scans.has(scan) == any place in cells {
      is_on(map, place) and map.cells[place.row][place.column]?.source.scan == scan
    }
  }
}

// The list has just the scans that took the cells' finest readings.
pub spec fn are_finest_in(scans: [u32], map: Mosaic, cells: [Place]) -> Bool {
  every scan: u32 {
    scans.has(scan) == any place in cells {
      is_on(map, place) and map.cells[place.row][place.column]?.finest.scan == scan
    }
  }
}
