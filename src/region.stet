// A rectangle of wall, which needn't be on the map.
import ./scan { Arc, Length, Span }

// It runs clockwise for `width` from `around_from`, which may take it over the top.
pub data Region { along: Span, around_from: Int, width: Int }

// The region with `margin` added on every side.
pub fn Region.grown(self, margin: Int, turn: Length) -> Region {
  proved require margin >= 0, @width > 0
  claim result.fits(turn)
  claim every along: Int {
    every around in 0..turn {
      result.has(along, around, turn) == @is_near(margin, along, around, turn)
    }
  }

  Region {
    along: Span { from: @along.from - margin, to: @along.to + margin },
    around_from: (@around_from - margin).floor_mod(turn),
    width: min(@width + 2 * margin, turn),
  }
}

// Where it lies around the pipe.
pub fn Region.arc(self, turn: Length) -> Arc {
  claim every around: Int {
    if @fits(turn) { result.has(around) == @passes(around, turn) }
  }

  Arc(@around_from, @width, turn)
}

// How much of a rectangle that doesn't cross the top is in the region.
pub fn Region.area_in(self, along: Span, around: Span, turn: Length) -> Int {
  @along.common(along).size() * @arc(turn).spans().sum(span => span.common(around).size())
}

pub spec fn Region.fits(self, turn: Int) -> Bool { 0 <= @around_from < turn and 0 < @width <= turn }

// Whether it holds the square millimeter whose lower corner is at (along, around).
pub spec fn Region.has(self, along: Int, around: Int, turn: Int) -> Bool {
  @along.from <= along < @along.to and @passes(around, turn)
}

pub spec fn Region.passes(self, around: Int, turn: Int) -> Bool {
  0 <= around < turn
    and (@around_from <= around < @around_from + @width or around < @around_from + @width - turn)
}

// The square is within the margin of the region, going either way around the pipe.
pub spec fn Region.is_near(self, margin: Int, along: Int, around: Int, turn: Length) -> Bool {
  @along.from - margin <= along < @along.to + margin
    and (around - (@around_from - margin)).floor_mod(turn) < @width + 2 * margin
}
