import codec
import sha256
import ./atlas { Atlas }
import ./geometry { Coordinate, Point, Rectangle }

pub const ticket_key = "a-key-for-the-tests"

pub fn sign(text: Str) -> Text {
  "{text}.{codec.hex(sha256.hmac(ticket_key, text).to_send())}"
}

pub fn at(x: Coordinate, y: Coordinate) -> Point { Point { x, y } }

pub fn rectangle(x0: Coordinate, y0: Coordinate, x1: Coordinate, y1: Coordinate) -> Rectangle {
  Rectangle { low: at(x0, y0), high: at(x1, y1) }
}

// Two servers, whose border is at x = 100.
pub fn west_and_east() -> Atlas {
  var atlas = Atlas()
  atlas.connect("west")
  atlas.connect("east")
  _ = atlas.claim_area("west", rectangle(0, 0, 100, 100))
  _ = atlas.claim_area("east", rectangle(100, 0, 200, 100))
  atlas
}
