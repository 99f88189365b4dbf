// A range of ratings or strengths.

// Both ends are included.
pub data Span { low: Int, high: Int }

pub fn Span.unbounded() -> Span { Span { low: Int.min_value(), high: Int.max_value() } }

// It has no values, so joining it to a span gives that span.
pub fn Span.empty() -> Span { Span { low: Int.max_value(), high: Int.min_value() } }

pub fn Span.just(value: Int) -> Span { Span { low: value, high: value } }

pub fn Span.has(self, value: Int) -> Bool { @low <= value <= @high }

pub fn Span.meets(self, other: Span) -> Bool { @low <= other.high and other.low <= @high }

pub fn Span.middle(self) -> Int { (@low + @high) / 2 }

pub fn Span.nearest(self, value: Int) -> Int { value.clamp(@low, @high) }

pub fn Span.within(self, other: Span) -> Span {
  Span { low: max(@low, other.low), high: min(@high, other.high) }
}

// Returns the part that's within `distance` of `center`.
pub fn Span.near(self, center: Int, distance: Int) -> Span {
  @within(Span { low: center - distance, high: center + distance })
}

// Returns the smallest span that has both.
pub fn Span.joined(self, other: Span) -> Span {
  Span { low: min(@low, other.low), high: max(@high, other.high) }
}

// Returns the span of the sums of a value from each.
pub fn Span.plus(self, other: Span) -> Span {
  Span { low: @low + other.low, high: @high + other.high }
}
