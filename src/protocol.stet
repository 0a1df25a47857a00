// The lines that zone servers and operators send and get. The pages in docs/ describe them.
import ./character { Action, Order, Report }
import ./geometry { Axis, Coordinate, Point, Rectangle }
import ./window { WindowSize }

const max_name_size = 32

pub data ZoneSignIn { token: Str, window_size: WindowSize? = none }

pub type ZoneMessage =
  | ping
  | done(count: Int)
  | claim_area(Rectangle)
  | report(name: Text, report: Report)
  | tell(name: Text, event: Text)

pub type OperatorRequest =
  | status
  | locate(name: Text)
  | split(area: Size, axis: Axis, line: Coordinate, server: Text)
  | move(area: Size, server: Text)
  | merge(area: Size, other: Size)
  | drain(server: Text, to: Text)
  | undrain(server: Text)
  | watch

// Returns none if the line has a control character, since with a CR, say, a part of it could pass
// for a line of the gateway's own when it's passed on.
pub fn printable_text(line: [u8]) -> Str? {
  if line.any(byte => byte < ' ') { none } else { line.utf8() }
}

// Whether this can name a character or a server.
pub fn is_name(word: Str) -> Bool {
  1 <= word.size <= max_name_size
    and word.bytes.all(byte => byte is 'a'..='z' | 'A'..='Z' | '0'..='9' | '_' | '-')
}

// Reads what follows `zone` on a server's first line. A token may have spaces in it.
pub fn parse_zone_sign_in(text: Str) -> ZoneSignIn? {
  if text.ends_with(" window") { return none }
  match text.cut_text(" window ") {
    (token, none) => ZoneSignIn { token }
    (token, some(size)) => ZoneSignIn { token, window_size: try WindowSize.of(try size.to_int()) }
  }
}

pub fn parse_zone_message(line: Str) -> ZoneMessage? {
  match line.split(' ').list() {
    ["ping"] => :ping
    ["done", count] => :done(try count.to_int())
    ["claim", x0, y0, x1, y1] =>
      :claim_area(try Rectangle.between(try parse_point(x0, y0), try parse_point(x1, y1)))
    ["at", name, x, y] => :report(name, :position(try parse_point(x, y)))
    ["frozen", name, id, x, y, _, ..] =>
      :report(name, :frozen(try id.to_int(), try parse_point(x, y), try after_words(line, 5)))
    ["ready", name, id] => :report(name, :ready(try id.to_int()))
    ["refuse", name, id] => :report(name, :refused(try id.to_int()))
    ["left", name] => :report(name, :left)
    ["tell", name, _, ..] => :tell(name, try after_words(line, 2))
    else => none
  }
}

pub fn parse_operator_request(line: Str) -> OperatorRequest? {
  match line.words().list() {
    ["status"] => :status
    ["where", name] => :locate(name)
    ["split", area, axis, at, server] =>
      :split(try parse_area_id(area), try Axis.from_name(axis), try parse_coordinate(at), server)
    ["move", area, server] => :move(try parse_area_id(area), server)
    ["merge", area, other] => :merge(try parse_area_id(area), try parse_area_id(other))
    ["drain", server, to] => :drain(server, to)
    ["undrain", server] => :undrain(server)
    ["watch"] => :watch
    else => none
  }
}

pub fn order_line(name: Str, action: Action) -> Text {
  match action {
    :enter(position, none) => "enter {name} {position.words()}"
    :enter(position, some(state)) => "enter {name} {position.words()} {state}"
    :leave => "leave {name}"
    :warn(position) => "expect {name} {position.words()}"
    :freeze(id) => "freeze {name} {id}"
    :offer(id, position, state) => "offer {name} {id} {position.words()} {state}"
    :own(_) => "own {name}"
    :drop => "drop {name}"
    :resume(_, _) => "resume {name}"
    :forget => "forget {name}"
  }
}

// What an operator who is watching is told of an order, if anything.
pub fn news_line(name: Str, order: Order) -> Text? {
  match order.action {
    :enter(_, _) => "entered {name} {order.server}"
    :leave => "leaving {name} {order.server}"
    :own(from) => "moved {name} {from} {order.server}"
    :resume(to, setback) => "stayed {name} {order.server} {to} {setback.name}"
    :warn(_) | :freeze(_) | :offer(_, _, _) | :drop | :forget => none
  }
}

// Returns the rest of the line exactly as it is, spaces and all.
fn after_words(line: Str, count: Size) -> Str? {
  var rest = line
  for _ in 0..count { rest = try rest.cut(' ').1 }
  rest
}

fn parse_area_id(word: Str) -> Size? { Size.of(try word.to_int()) }

fn parse_coordinate(word: Str) -> Coordinate? { Coordinate.of(try word.to_int()) }

fn parse_point(x: Str, y: Str) -> Point? {
  Point { x: try parse_coordinate(x), y: try parse_coordinate(y) }
}
