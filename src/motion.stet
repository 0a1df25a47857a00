// Predicts where a character is going, from the positions that its owner reports.
import ./geometry { Coordinate, Point }

const lookahead = 1s

// Reports are timed as they arrive, and those in a burst would suggest a huge speed.
const min_interval = 100ms

data Sample { position: Point, time: MonotonicTime }

pub type Motion { sample: Sample? = none, heading_for: Point? = none }

pub fn Motion.new() -> Motion { Motion {} }

pub fn Motion.record(edit self, position: Point, now: MonotonicTime) {
  if @sample is some(earlier) {
    if now - earlier.time < min_interval { return }
    @heading_for = extrapolate(earlier.position, position, now - earlier.time)
  }

  @sample = Sample { position, time: now }
}

// Returns where the character will be a second after it was last seen, unless that time has passed.
pub fn Motion.forecast(self, now: MonotonicTime) -> Point? {
  if now < (try @sample).time + lookahead { @heading_for } else { none }
}

// Returns none if that's beyond any map.
fn extrapolate(from: Point, to: Point, elapsed: Duration) -> Point? {
  require elapsed >= min_interval

  Point {
    x: try Coordinate.of(to.x + (to.x - from.x) * lookahead.ms() / elapsed.ms()),
    y: try Coordinate.of(to.y + (to.y - from.y) * lookahead.ms() / elapsed.ms()),
  }
}
