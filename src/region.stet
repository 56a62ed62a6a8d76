// A rectangle of wall, which needn't be on the map.
import ./scan { Span }

// It runs clockwise for `width` from `around_from`, which may take it over the top.
pub data Region { along: Span, around_from: Int, width: Int }
