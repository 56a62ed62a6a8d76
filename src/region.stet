// A rectangle of wall, which needn't be on the map.
import ./scan { Arc, Length, Span }

// It runs clockwise for `width` from `around_from`, which may take it over the top.
pub data Region { along: Span, around_from: Int, width: Int }

// The region with `margin` added on every side.
pub fn Region.grown(self, margin: Int, circumference: Length) -> Region {
  proved require margin >= 0, @width > 0
  claim result.fits(circumference)
  claim every along: Int {
    every around in 0..circumference {
      result.has(along, around, circumference) == @is_near(margin, along, around, circumference)
    }
  }

  Region {
    along: Span { from: @along.from - margin, to: @along.to + margin },
    around_from: (@around_from - margin).floor_mod(circumference),
    width: min(@width + 2 * margin, circumference),
  }
}

// Where it lies around the pipe.
pub fn Region.arc(self, circumference: Length) -> Arc {
  claim every around: Int {
    if @fits(circumference) { result.has(around) == @passes(around, circumference) }
  }

  Arc(@around_from, @width, circumference)
}

// How much of a rectangle that doesn't cross the top is in the region.
pub fn Region.area_in(self, along: Span, around: Span, circumference: Length) -> Int {
  @along.common(along).size() * @arc(circumference).spans().sum(span => span.common(around).size())
}

// It has some width, and goes at most once around.
pub spec fn Region.fits(self, circumference: Int) -> Bool {
  0 <= @around_from < circumference and 0 < @width <= circumference
}

// It also has some length.
pub spec fn Region.is_rectangle(self, circumference: Int) -> Bool {
  @fits(circumference) and @along.from < @along.to
}

// Whether it holds the square millimeter whose lower corner is at (along, around).
pub spec fn Region.has(self, along: Int, around: Int, circumference: Int) -> Bool {
  @along.from <= along < @along.to and @passes(around, circumference)
}

pub spec fn Region.passes(self, around: Int, circumference: Int) -> Bool {
  0 <= around < circumference
    and (@around_from <= around < @around_from + @width
      or around < @around_from + @width - circumference)
}

// No square is in both.
pub spec fn Region.is_apart_from(self, other: Region, circumference: Int) -> Bool {
  every along: Int {
    every around: Int {
      not (@has(along, around, circumference) and other.has(along, around, circumference))
    }
  }
}

// The square is within the margin of the region, going either way around the pipe.
pub spec fn Region.is_near(
  self,
  margin: Int,
  along: Int,
  around: Int,
  circumference: Length,
) -> Bool {
  @along.from - margin <= along < @along.to + margin
    and (around - (@around_from - margin)).floor_mod(circumference) < @width + 2 * margin
}
