// The box of sources that the user allows.
import ./model { Source }

// Both ends are allowed. If they're equal, the parameter is fixed.
pub data Interval { low: F64, high: F64 } where low <= high and (high - low).is_finite()

pub Interval is Shown {
  fn text(self) -> Text { "{@low}:{@high}" }
}

pub Interval is FromText {
  misfit = "must be LOW:HIGH, two numbers with the lower first"

  fn read(text: Str) -> Interval? {
    (before, after) = text.cut(':')
    (low, high) = (try before.to_float(), try (try after).to_float())
    if low <= high and (high - low).is_finite() { Interval { low, high } } else { none }
  }
}

pub fn Interval.has(self, value: F64) -> Bool { @low <= value <= @high }

pub fn Interval.is_fixed(self) -> Bool { @low == @high }

pub fn Interval.nearest(self, value: F64) -> F64 { value.clamp(@low, @high) }

pub data Bounds { east: Interval, north: Interval, depth: Interval, volume: Interval }
  where depth.low > 0.0

pub fn Bounds.intervals(self) -> [Interval; 4] { [@east, @north, @depth, @volume] }

pub fn Bounds.has(self, source: Source) -> Bool {
  @east.has(source.east)
    and @north.has(source.north)
    and @depth.has(source.depth)
    and @volume.has(source.volume)
}

pub fn Bounds.nearest(self, source: Source) -> Source {
  Source {
    east: @east.nearest(source.east),
    north: @north.nearest(source.north),
    depth: @depth.nearest(source.depth),
    volume: @volume.nearest(source.volume),
  }
}
