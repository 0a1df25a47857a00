// Which zone server holds each part of the map.
import ./geometry { Axis, Coordinate, Distance, Point, Rectangle }

pub const max_areas = 1000

pub data Area { bounds: Rectangle, server: Text }

// An area's id is its place in `areas`. None is ever removed, so a server that reconnects finds its
// areas as it left them, even if they came from a split.
pub type Atlas { pub readonly areas: List<Area> = [], pub readonly online: Set<Text> = Set() }
  // No two areas overlap.
  claim every i, a in @areas {
    every j, b in @areas { i == j or not a.bounds.overlaps(b.bounds) }
  }

pub table Refusal | words: Str {
  overlap         | "overlaps another area"
  too_many_areas  | "too many areas"
  no_such_area    | "no such area"
  no_such_server  | "no such server"
  misses_area     | "the line misses the area"
}

pub fn Atlas.new() -> Atlas { Atlas {} }

pub fn Atlas.connect(edit self, server: Str) { @online.add(server) }

pub fn Atlas.disconnect(edit self, server: Str) { @online.swap_remove(server) }

// Returns the connected server whose area has this point.
pub fn Atlas.server_at(self, point: Point) -> Text? {
  area = try @areas.first_where(area => area.bounds.has(point))
  if @online.has(area.server) { area.server } else { none }
}

// Returns the server that a character at `point` should be handed to, or none if it should stay
// with `owner`. It stays while it's within the margin of any of its owner's areas, and also where
// there's nobody to take it.
pub fn Atlas.next_owner(self, owner: Str, point: Point, margin: Distance) -> Text? {
  if @areas.any(area => area.bounds.is_near(point, margin) and area.server == owner) { return none }
  @server_at(point)
}

// Gives `server` a new area, and returns its id. A server may also repeat a claim of its own, or
// stand in for one that's offline by claiming exactly that server's area.
pub fn Atlas.claim_area(edit self, server: Str, bounds: Rectangle) -> Size fails Refusal {
  if @areas.find_where(area => area.bounds.overlaps(bounds)) is some(id) {
    Area { bounds: taken, server: holder } = @areas[id]
    if taken != bounds or (holder != server and @online.has(holder)) { fail :overlap }
    @areas[id].server = server
    return id
  }

  if @areas.size >= max_areas { fail :too_many_areas }
  @areas.push(Area { bounds, server })
  @areas.size - 1
}

// Cuts an area in two and gives the part above the line to `server`. Returns that part's id.
pub fn Atlas.split(edit self, id: Size, axis: Axis, line: Coordinate, server: Str) -> Size
    fails Refusal {
  area = @areas.get(id) else fail :no_such_area
  (lower, upper) = area.bounds.cut(axis, line) else fail :misses_area
  if not @online.has(server) { fail :no_such_server }
  if @areas.size >= max_areas { fail :too_many_areas }
  @areas[id].bounds = lower
  @areas.push(Area { bounds: upper, server })
  @areas.size - 1
}
