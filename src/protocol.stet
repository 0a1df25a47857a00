// Parses the lines that arrive. README.md describes them.
import ./geometry { Coordinate, Point, Rectangle }

const max_name_size = 32

pub type ZoneMessage = ping | claim_area(Rectangle)

// Returns none if the line has a control character, since with a CR, say, a part of it could pass
// for a line of the gateway's own when it's passed on.
pub fn printable_text(line: [u8]) -> Str? {
  if line.any(byte => byte < ' ') { none } else { line.utf8() }
}

// Whether this can name a character or a server.
pub fn is_name(word: Str) -> Bool {
  1 <= word.size <= max_name_size
    and word.bytes.all(byte => byte is 'a'..='z' | 'A'..='Z' | '0'..='9' | '_' | '-')
}

pub fn parse_zone_message(line: Str) -> ZoneMessage? {
  match line.split(' ').list() {
    ["ping"] => :ping
    ["claim", x0, y0, x1, y1] =>
      :claim_area(try Rectangle.between(try parse_point(x0, y0), try parse_point(x1, y1)))
    else => none
  }
}

fn parse_coordinate(word: Str) -> Coordinate? { Coordinate.of(try word.to_int()) }

fn parse_point(x: Str, y: Str) -> Point? {
  Point { x: try parse_coordinate(x), y: try parse_coordinate(y) }
}
