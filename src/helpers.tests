import ./geometry { Coordinate, Point, Rectangle }

pub fn at(x: Coordinate, y: Coordinate) -> Point { Point { x, y } }

pub fn rectangle(x0: Coordinate, y0: Coordinate, x1: Coordinate, y1: Coordinate) -> Rectangle {
  Rectangle { low: at(x0, y0), high: at(x1, y1) }
}
