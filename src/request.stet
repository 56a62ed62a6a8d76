// What the crew asks of a plan, and how that's written on the command line.
import ./region { Region }
import ./scan { Length, Span }

const most_digits = 9

pub type Positive = Int where 1 <= it <= 999_999_999

pub data Request { reach: Reach, scope: Region, margin: Positive, tolerance: Int, pad: Size = 0 }

pub const default_margin = 25

// The largest rectangle that the scanner covers in one job.
pub data Reach { length: Positive, width: Positive }

pub Reach is Shown {
  fn text(self) -> Text { "{@length}x{@width}" }
}

pub Reach is FromText {
  misfit = "has to be LENGTHxWIDTH, each from 1 to 999999999"

  fn read(text: Str) -> Reach? {
    (length, width) = text.cut('x')
    Reach { length: try positive(length), width: try positive(try width) }
  }
}

pub data Margin { millimeters: Positive }

pub Margin is Shown {
  fn text(self) -> Text { "{@millimeters}" }
}

pub Margin is FromText {
  misfit = "has to be a whole number from 1 to 999999999"

  fn read(text: Str) -> Margin? { Margin { millimeters: try positive(text) } }
}

pub data Tolerance { area: Int }

pub Tolerance is Shown {
  fn text(self) -> Text { "{@area}" }
}

pub Tolerance is FromText {
  misfit = "has to be a whole number from 0 to 999999999"

  fn read(text: Str) -> Tolerance? { Tolerance { area: try unsigned(text) } }
}

pub data Pad { millimeters: Size }

pub Pad is Shown {
  fn text(self) -> Text { "{@millimeters}" }
}

pub Pad is FromText {
  misfit = "has to be a whole number from 0 to 999999999"

  fn read(text: Str) -> Pad? { Pad { millimeters: try unsigned(text) } }
}

// The metal that was meant to be scanned. Whether `around` fits the pipe isn't known until the
// scans have been read.
pub data Scope { along: Ends, around: Ends? } where along.from < along.to

pub data Ends { from: Int, to: Int }

pub Scope is Shown {
  fn text(self) -> Text {
    along = "{@along.from}:{@along.to}"
    if @around is some(arc) { "{along},{arc.from}:{arc.to}" } else { along }
  }
}

pub Scope is FromText {
  misfit = "has to be FROM:TO[,FROM:TO] in whole numbers of at most nine digits, with FROM less than TO along and neither negative around"

  fn read(text: Str) -> Scope? {
    (first, second) = text.cut(',')
    along = try ends(first, signed)
    if along.from >= along.to { return none }
    arc = second else return Scope { along, around: none }
    Scope { along, around: try ends(arc, unsigned) }
  }
}

// The whole ring, for a length of pipe.
pub fn all_of(stretch: Span) -> Scope {
  Scope { along: Ends { from: stretch.from, to: stretch.to }, around: none }
}

// Returns none if the arc doesn't fit the pipe.
pub fn Scope.region(self, circumference: Length) -> Region? {
  claim if result is some(scope) { scope.fits(circumference) }

  Ends { from, to } = (@around else Ends { from: 0, to: circumference })
  if not (0 <= from < circumference and 1 <= to <= circumference and from != to) { return none }
  Region {
    along: Span { from: @along.from, to: @along.to },
    around_from: from,
    width: if from < to { to - from } else { to + circumference - from },
  }
}

fn ends(text: Str, number: fn(Str) -> Int?) -> Ends? {
  (from, to) = text.cut(':')
  Ends { from: try number(from), to: try number(try to) }
}

fn unsigned(text: Str) -> Int? {
  if text.size <= most_digits { text.parse_digits(10) } else { none }
}

fn signed(text: Str) -> Int? {
  if text.strip_prefix("-") is some(digits) { -(try unsigned(digits)) } else { unsigned(text) }
}

fn positive(text: Str) -> Positive? { Positive.of(try unsigned(text)) }
