// A rectangle of wall, which needn't be on the map.
import ./extent { Extent }
import ./scan { Length, Span }

// It runs clockwise for `width` from `around_from`, which may take it over the top.
pub data Region { along: Span, around_from: Int, width: Int }

pub fn box(extent: Extent) -> Region {
  Region { along: extent.along, around_from: extent.around_from, width: extent.width }
}

// The box around a patch, grown by `margin` on every side.
pub fn around_patch(patch: Extent, margin: Int, turn: Length) -> Region {
  Region {
    along: Span { from: patch.along.from - margin, to: patch.along.to + margin },
    around_from: (patch.around_from - margin).floor_mod(turn),
    width: min(patch.width + 2 * margin, turn),
  }
}

// Its stretches around the pipe, before the top and past it. The second may be empty.
pub fn Region.arcs(self, turn: Length) -> [Span; 2] {
  to = @around_from + @width
  [Span { from: @around_from, to: min(to, turn) }, Span { from: 0, to: max(to - turn, 0) }]
}

// How much of a rectangle that doesn't cross the top is in the region.
pub fn Region.area_in(self, along: Span, around: Span, turn: Length) -> Int {
  @along.common(along).size() * @arcs(turn).sum(arc => arc.common(around).size())
}
