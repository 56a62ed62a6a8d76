// A map together with its patches and areas, and the rule for which of its metal is due.
import ./due { Band, are_in_order }
import ./findings { Limit, Patch, Rescans }
import ./grid { Place }
import ./mosaic { Mosaic }
import ./region { Region }
import ./request { Positive, Request }
import ./scan { Length }

pub type Inspection {
  pub readonly map: read Mosaic,
  pub readonly limit: Limit,
  pub readonly patches: List<Patch>,
  pub readonly rescans: Rescans,
}
  claim @rescans.are_on(@map)
  claim every patch in @patches { patch.extent.box.width > 0 }

  // Each cell with lost contact is in one such area, and no other cell is in any.
  claim every place: Place {
    @rescans.lost_contact.count(gap => gap.cells.has(place))
      == if findings.is_lost(@map, place) { 1 } else { 0 }
  }

pub fn Inspection.new(map: Mosaic, limit: Limit) -> Inspection {
  // The patches and the areas are the report's.
  claim result.map == map and result.limit == limit
  claim result.patches == findings.patches(map, limit) and result.rescans == findings.rescans(map)

  Inspection { map, limit, patches: findings.patches(map, limit), rescans: findings.rescans(map) }
}

pub fn Inspection.due_metal(self, request: Request) -> List<Band> {
  proved require request.scope.fits(@map.grid.circumference)
  claim are_in_order(result)
  claim every along: Int {
    every around: Int {
      every lost_by: u32? {
        due.in_bands(result, along, around, lost_by)
          == (@is_due(request, along, around)
            and lost_by == @map.entry_at(along, around)?.finest.scan)
      }
    }
  }

  zones = zones_of(@patches, request.margin, @map.grid.circumference)
  tolerable = due.tolerable_cells(@map, @rescans, @limit, request.tolerance)
  due.find(@map, request.scope, zones, tolerable)
}

fn zones_of(patches: [Patch], margin: Positive, circumference: Length) -> List<Region> {
  proved require every patch in patches { patch.extent.box.width > 0 }
  claim every zone in result { zone.fits(circumference) }
  claim every along: Int {
    every around: Int {
      (any zone in result { zone.has(along, around, circumference) })
        == is_near_an_open_patch(patches, margin, along, around, circumference)
    }
  }

  var zones = List<Region>()
  for patch in patches {
    if zone_of(patch, margin, circumference) is some(zone) { zones.push(zone) }
  }

  zones
}

// A patch's zone is the places near it. A closed patch has none.
pub fn zone_of(patch: Patch, margin: Positive, circumference: Length) -> Region? {
  proved require patch.extent.box.width > 0

  if patch.may_be_larger { patch.extent.box.grown(margin, circumference) } else { none }
}

// The rule for the square millimeter whose lower corner is at (along, around).
pub spec fn Inspection.is_due(self, request: Request, along: Int, around: Int) -> Bool {
  is_tolerable = @map.grid.place_at(along, around) is some(place)
    and any gap in @rescans.lost_contact {
      gap.is_tolerable(@map, @limit, request.tolerance) and gap.cells.has(place)
    }

  not @is_valid_at(along, around)
    and (@is_in_a_zone(request, along, around)
      or (@is_in_scope(request, along, around) and not is_tolerable))
}

// The square is in the scope and was never scanned, or it's doubtful metal beside a patch that may
// be larger.
pub spec fn Inspection.is_unknown(self, request: Request, along: Int, around: Int) -> Bool {
  (@is_in_scope(request, along, around) and @map.entry_at(along, around) is none)
    or (not @is_valid_at(along, around) and @is_in_a_zone(request, along, around))
}

// The square is in the scope, and in an area of lost contact that holds or touches a worn wall.
pub spec fn Inspection.may_be_in_a_pit(self, request: Request, along: Int, around: Int) -> Bool {
  @is_in_scope(request, along, around)
    and @map.grid.place_at(along, around) is some(place)
    and any gap in @rescans.lost_contact {
      gap.cells.has(place) and any worn: Place { gap.has_worn_wall_at(@map, worn, @limit) }
    }
}

spec fn Inspection.is_in_scope(self, request: Request, along: Int, around: Int) -> Bool {
  request.scope.has(along, around, @map.grid.circumference)
}

// The map says `valid` there.
spec fn Inspection.is_valid_at(self, along: Int, around: Int) -> Bool {
  @map.grid.place_at(along, around) is some(place) and findings.is_confirmed(@map, place)
}

spec fn Inspection.is_in_a_zone(self, request: Request, along: Int, around: Int) -> Bool {
  is_near_an_open_patch(@patches, request.margin, along, around, @map.grid.circumference)
}

spec fn is_near_an_open_patch(
  patches: [Patch],
  margin: Int,
  along: Int,
  around: Int,
  circumference: Length,
) -> Bool {
  0 <= around < circumference and any patch in patches {
    patch.may_be_larger and patch.extent.box.is_near(margin, along, around, circumference)
  }
}

// A cell is in only one area, so it can't be tolerated as part of another.
pub proof fn a_pit_is_due(found: Inspection, request: Request) {
  claim every along: Int {
    every around: Int {
      if found.may_be_in_a_pit(request, along, around) { found.is_due(request, along, around) }
    }
  }
}
