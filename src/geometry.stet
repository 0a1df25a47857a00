// Points and rectangles on the map, in whole units of the game's choosing.

pub type Coordinate = Int where -1_000_000_000 <= it <= 1_000_000_000

pub type Distance = Int where 0 <= it <= 1_000_000_000

pub type Axis = x | y

pub data Point { x: Coordinate, y: Coordinate }

// It includes its low edges and not its high ones, so that neighbors share no point.
pub data Rectangle { low: Point, high: Point } where low.x < high.x and low.y < high.y

pub fn Point.words(self) -> Text { "{@x} {@y}" }

pub fn Rectangle.words(self) -> Text { "{@low.words()} {@high.words()}" }

// Returns none if the rectangle would be empty.
pub fn Rectangle.between(low: Point, high: Point) -> Rectangle? {
  if low.x < high.x and low.y < high.y { Rectangle { low, high } } else { none }
}

pub fn Rectangle.has(self, point: Point) -> Bool {
  @low.x <= point.x < @high.x and @low.y <= point.y < @high.y
}

// Whether the point is inside, or no more than `margin` past any edge.
pub fn Rectangle.is_near(self, point: Point, margin: Distance) -> Bool {
  @low.x - margin <= point.x <= @high.x + margin and @low.y - margin <= point.y <= @high.y + margin
}

// How many steps it takes to get inside, going along the axes.
pub fn Rectangle.steps_from(self, point: Point) -> Int {
  claim every inside: Point {
    if @has(inside) {
      result <= (inside.x - point.x).abs() + (inside.y - point.y).abs()
    }
  }

  claim result
    == (point.x.clamp(@low.x, @high.x - 1) - point.x).abs()
      + (point.y.clamp(@low.y, @high.y - 1) - point.y).abs()

  across = max(@low.x - point.x, point.x - (@high.x - 1))
  along = max(@low.y - point.y, point.y - (@high.y - 1))
  max(across, 0) + max(along, 0)
}

pub fn Rectangle.overlaps(self, other: Rectangle) -> Bool {
  @low.x < other.high.x
    and other.low.x < @high.x
    and @low.y < other.high.y
    and other.low.y < @high.y
}

// Returns the parts below and above the line, or none if the line doesn't pass through it.
pub fn Rectangle.cut(self, axis: Axis, line: Coordinate) -> (Rectangle, Rectangle)? {
  claim (result is not none) == match axis {
    :x => @low.x < line < @high.x
    :y => @low.y < line < @high.y
  }

  (lower_end, upper_start) = match axis {
    :x => (Point { ..@high, x: line }, Point { ..@low, x: line })
    :y => (Point { ..@high, y: line }, Point { ..@low, y: line })
  }

  (try Rectangle.between(@low, lower_end), try Rectangle.between(upper_start, @high))
}

// Returns the rectangle that the two make, or none unless they share the whole of a side.
pub fn Rectangle.join(self, other: Rectangle) -> Rectangle? {
  claim if result is some(whole) {
    every point: Point { whole.has(point) == (@has(point) or other.has(point)) }
  }

  // Any cut can be undone, in either order.
  claim every whole: Rectangle {
    every axis: Axis {
      every line: Coordinate {
        if whole.cut(axis, line) is some(parts)
            and (parts == (self, other) or parts == (other, self)) {
          result == whole
        }
      }
    }
  }

  if @leads_into(other) { return Rectangle { low: @low, high: other.high } }
  if other.leads_into(self) { Rectangle { low: other.low, high: @high } } else { none }
}

// Whether one of its high sides is exactly a low side of the next.
fn Rectangle.leads_into(self, next: Rectangle) -> Bool {
  (@high.x == next.low.x and @low.y == next.low.y and @high.y == next.high.y)
    or (@high.y == next.low.y and @low.x == next.low.x and @high.x == next.high.x)
}
