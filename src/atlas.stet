// Which zone server holds each part of the map.
import ./geometry { Axis, Coordinate, Distance, Point, Rectangle }

pub const max_areas = 1000

pub data Area { bounds: Rectangle, server: Text }

// A server keeps its areas while it's offline, so it finds them again when it reconnects, even if
// they came from a split.
pub type Atlas {
  pub readonly areas: Map<Size, Area> = Map(),  // by id, and in order of id
  pub readonly next_id: Size = 0,
  pub readonly online: Set<Text> = Set(),
  pub readonly draining: Set<Text> = Set(),
}
  // No two areas overlap.
  claim every i, a in @areas {
    every j, b in @areas { i == j or not a.bounds.overlaps(b.bounds) }
  }
  claim every method except [connect, disconnect] { identical(@online, old @online) }

  // A draining server holds no ground, and is draining only until its connection ends.
  claim every _, area in @areas { not @draining.has(area.server) }
  claim every server: Text { @online.has(server) or not @draining.has(server) }
  claim every method except [drain, undrain, disconnect] { identical(@draining, old @draining) }

  // No id is used twice.
  claim every id, _ in @areas { id < @next_id }
  claim every method {
    @next_id >= old @next_id
      and every id, _ in @areas { (old @areas).has(id) or id >= old @next_id }
  }

pub table Refusal | words: Str {
  overlap         | "overlaps another area"
  too_many_areas  | "too many areas"
  no_such_area    | "no such area"
  no_such_server  | "no such server"
  misses_area     | "the line misses the area"
  not_a_rectangle | "not a rectangle"
  same_server     | "same server"
  draining        | "draining"
  not_draining    | "not draining"
}

// How far the point is from the area, along the axis on which it's farther.
pub spec fn distance(area: Area, point: Point) -> Int {
  Rectangle { low, high } = area.bounds
  max(max(max(low.x - point.x, point.x - high.x), max(low.y - point.y, point.y - high.y)), 0)
}

// The area's server is connected, and no other such area is nearer, or as near with a lower id.
pub spec fn Atlas.is_nearest_served(self, id: Int, area: Area, point: Point) -> Bool {
  steps = area.bounds.steps_from(point)
  @online.has(area.server) and every other_id, other in @areas {
    other_steps = other.bounds.steps_from(point)
    not @online.has(other.server)
      or steps < other_steps
      or (steps == other_steps and id <= other_id)
  }
}

pub spec fn Atlas.is_within_margin(self, server: Str, point: Point, margin: Int) -> Bool {
  any _, area in @areas { area.server == server and distance(area, point) <= margin }
}

pub spec fn Atlas.serves(self, server: Str, point: Point) -> Bool {
  @online.has(server) and any _, area in @areas { area.server == server and area.bounds.has(point) }
}

pub spec fn Atlas.has_ground(self, server: Str) -> Bool {
  any _, area in @areas { area.server == server }
}

pub spec fn Atlas.can_take_ground(self, server: Str) -> Bool {
  @online.has(server) and not @draining.has(server)
}

spec fn Atlas.is_claimed(self, point: Point) -> Bool {
  any _, area in @areas { area.bounds.has(point) }
}

pub spec fn Atlas.has_same_ground(self, other: Atlas) -> Bool {
  every point: Point { @is_claimed(point) == other.is_claimed(point) }
}

// No point is in two areas.
pub proof fn areas_share_no_point(atlas: Atlas, i: Size, j: Size, point: Point) {
  require i != j and atlas.areas.has(i) and atlas.areas.has(j)

  claim not (atlas.areas[i].bounds.has(point) and atlas.areas[j].bounds.has(point))
}

// Whoever paces along a border between two areas, within the margin of it, stays with whichever of
// the two servers has them.
pub proof fn pacing_stays_put(
  atlas: Atlas,
  i: Size,
  j: Size,
  border: Point,
  point: Point,
  margin: Distance,
) {
  require atlas.areas.has(i) and atlas.areas.has(j)
  require distance(atlas.areas[i], border) == 0 and distance(atlas.areas[j], border) == 0
  require (point.x - border.x).abs() <= margin and (point.y - border.y).abs() <= margin

  claim atlas.next_owner(atlas.areas[i].server, point, margin) is none
  claim atlas.next_owner(atlas.areas[j].server, point, margin) is none
}

pub fn Atlas.new() -> Atlas { Atlas {} }

pub fn Atlas.connect(edit self, server: Str) {
  claim identical(@areas, old @areas)
  claim every name: Text {
    @online.has(name) == ((old @online).has(name) or name == server)
  }

  @online.add(server)
}

pub fn Atlas.disconnect(edit self, server: Str) {
  claim identical(@areas, old @areas)
  claim every name: Text {
    @online.has(name) == ((old @online).has(name) and name != server)
  }

  claim every name: Text {
    @draining.has(name) == ((old @draining).has(name) and name != server)
  }

  @draining.swap_remove(server)
  @online.swap_remove(server)
}

// Returns the connected server whose area has this point.
pub fn Atlas.server_at(self, point: Point) -> Text? {
  claim if result is some(server) { @serves(server, point) }
  claim every _, area in @areas {
    if area.bounds.has(point) and @online.has(area.server) { result == area.server }
  }

  for _, area in @areas {
    if area.bounds.has(point) {
      return if @online.has(area.server) { area.server } else { none }
    }
  }

  none
}

// Returns the server for a character that has no owner. Nobody may ever serve the ground that it's
// on, so this goes by the nearest area whose server is connected.
pub fn Atlas.first_owner(self, point: Point) -> Text? {
  // Nobody is left waiting while any area's server is connected.
  claim (result is not none) == any _, area in @areas { @online.has(area.server) }
  claim if result is some(server) {
    any id, area in @areas {
      area.server == server and @is_nearest_served(id, area, point)
    }
  }

  // On a connected server's ground, it's that server.
  claim every _, area in @areas {
    if area.bounds.has(point) and @online.has(area.server) { result == area.server }
  }

  var nearest: (Int, Size)? = none  // its steps and its id
  for id, area in @areas {
    invariant if nearest is some((steps, best)) {
      @areas.get(best) is some(found)
        and @online.has(found.server)
        and steps == found.bounds.steps_from(point)
    }

    invariant every seen, other in @areas {
      if not _rest.has(seen) and @online.has(other.server) {
        nearest is some(best) and best <= (other.bounds.steps_from(point), seen)
      }
    }

    rank = (area.bounds.steps_from(point), id)
    if (nearest is not some(best) or rank < best) and @online.has(area.server) { nearest = rank }
  }

  (_, id) = try nearest
  @areas[id].server
}

// Returns the server that a character at `point` should be handed to, or none if it should stay
// with `owner`. It stays while it's within the margin of any of its owner's areas, and also where
// there's nobody to take it. But if the owner has no areas, it goes wherever it would enter.
pub fn Atlas.next_owner(self, owner: Str, point: Point, margin: Distance) -> Text? {
  claim result
    == if @is_within_margin(owner, point, margin) {
      none
    } else if @has_ground(owner) {
      @server_at(point)
    } else {
      @first_owner(point)
    }

  claim result != owner
  claim if result is some(server) { @online.has(server) and @has_ground(server) }

  // Nobody is left behind on a server with no areas while any area's server is connected.
  claim if result is none and not @has_ground(owner) {
    every _, area in @areas { not @online.has(area.server) }
  }

  if @areas.any((_, area) => area.bounds.is_near(point, margin) and area.server == owner) {
    return none
  }

  if @server_at(point) is some(server) { return server }
  if @areas.any((_, area) => area.server == owner) { none } else { @first_owner(point) }
}

// Gives `server` a new area, and returns its id. A server may also repeat a claim of its own, or
// stand in for one that's offline by claiming exactly that server's area.
pub fn Atlas.claim_area(edit self, server: Str, bounds: Rectangle) -> Size fails Refusal {
  claim if succeeds { @areas.get(result) == Area { bounds, server } }

  // Nothing is taken from a server that's connected.
  claim every id, area in old @areas {
    @areas.get(id)?.bounds == area.bounds and if @online.has(area.server) { @areas.get(id) == area }
  }

  if @draining.has(server) { fail :draining }
  if @find_overlap(bounds) is some(id) {
    Area { bounds: taken, server: holder } = @areas[id]
    if taken != bounds or (holder != server and @online.has(holder)) { fail :overlap }
    @areas[id].server = server
    return id
  }

  if @areas.size >= max_areas { fail :too_many_areas }
  @add(Area { bounds, server })
}

fn Atlas.find_overlap(self, bounds: Rectangle) -> Size? {
  for id, area in @areas {
    if area.bounds.overlaps(bounds) { return id }
  }

  none
}

// Returns the new area's id.
fn Atlas.add(edit self, take area: Area) -> Size {
  proved require every _, other in @areas { not other.bounds.overlaps(area.bounds) }
  proved require not @draining.has(area.server)

  id = @next_id
  @next_id += 1
  @areas[id] = area
  id
}

// Fails unless an operator may give this server ground.
fn Atlas.check_taker(self, server: Str) fails Refusal {
  if not @online.has(server) { fail :no_such_server }
  if @draining.has(server) { fail :draining }
}

// Cuts an area in two and gives the part above the line to `server`. Returns that part's id.
pub fn Atlas.split(edit self, id: Size, axis: Axis, line: Coordinate, server: Str) -> Size
    fails Refusal {
  claim if fails { identical(self, old self) }
  claim if succeeds {
    result == old @next_id
      and @areas.size == old @areas.size + 1
      and @areas[result].server == server
  }

  // The part below the line keeps its server.
  claim if succeeds {
    @areas[id].server == (old @areas)[id].server and match axis {
      :x => @areas[id].bounds.high.x == line and @areas[result].bounds.low.x == line
      :y => @areas[id].bounds.high.y == line and @areas[result].bounds.low.y == line
    }
  }

  // It's refused only for one of these reasons.
  claim succeeds
    == ((old @areas).has(id)
      and (old @areas)[id].bounds.cut(axis, line) is not none
      and @can_take_ground(server)
      and old @areas.size < max_areas)

  // The two parts cover just what the area did, and no other area changes.
  claim if succeeds {
    every point: Point {
      (old @areas)[id].bounds.has(point)
        == (@areas[id].bounds.has(point) or @areas[result].bounds.has(point))
    }
  }

  claim every other, area in old @areas { other == id or @areas.get(other) == area }
  claim @has_same_ground(old self)

  area = @areas.get(id) else fail :no_such_area
  (lower, upper) = area.bounds.cut(axis, line) else fail :misses_area
  @check_taker(server)
  if @areas.size >= max_areas { fail :too_many_areas }
  @areas[id].bounds = lower
  @add(Area { bounds: upper, server })
}

// Gives a whole area to `server`. Returns the server that had it, which may be the same one.
pub fn Atlas.move(edit self, id: Size, server: Str) -> Text fails Refusal {
  claim succeeds == ((old @areas).has(id) and @can_take_ground(server))
  claim if fails { identical(self, old self) }
  claim if succeeds {
    result == (old @areas)[id].server and @areas.get(id) == Area { ..(old @areas)[id], server }
  }

  claim every other: Size { other == id or @areas.get(other) == (old @areas).get(other) }
  claim @has_same_ground(old self)

  if not @areas.has(id) { fail :no_such_area }
  @check_taker(server)
  replace(edit @areas[id].server, server)
}

// Adds the area `other` to the area `id`, which keeps its server. Returns the server that had
// `other`.
pub fn Atlas.merge(edit self, id: Size, other: Size) -> Text fails Refusal {
  claim succeeds
    == ((old @areas).get(id) is some(kept)
      and (old @areas).get(other) is some(added)
      and kept.bounds.join(added.bounds) is not none
      and @online.has(kept.server))

  claim if fails { identical(self, old self) }
  claim if succeeds {
    result == (old @areas)[other].server
      and not @areas.has(other)
      and @areas.get(id)?.server == (old @areas)[id].server
  }

  claim every third: Size {
    third == id or third == other or @areas.get(third) == (old @areas).get(third)
  }

  claim @has_same_ground(old self)

  kept = copy @areas.get(id) else fail :no_such_area
  added = copy @areas.get(other) else fail :no_such_area
  whole = kept.bounds.join(added.bounds) else fail :not_a_rectangle
  if not @online.has(kept.server) { fail :no_such_server }
  @areas.retain((each, _) => each != other)
  @areas[id].bounds = whole
  added.server
}

// Gives all of a server's areas to another, and keeps it from getting more. Returns their ids.
pub fn Atlas.drain(edit self, server: Str, to: Str) -> List<Size> fails Refusal {
  claim succeeds == (server != to and @online.has(server) and (old self).can_take_ground(to))
  claim if fails { identical(self, old self) }
  claim if succeeds {
    every name: Text {
      @draining.has(name) == ((old @draining).has(name) or name == server)
    }
  }

  // Just that server's areas move.
  claim if succeeds {
    every id, area in old @areas {
      @areas.get(id) == if area.server == server { Area { ..area, server: to } } else { area }
    }
  }

  claim if succeeds {
    every id: Size { result.has(id) == ((old @areas).get(id)?.server == server) }
  }

  claim @has_same_ground(old self)

  if server == to { fail :same_server }
  if not @online.has(server) { fail :no_such_server }
  @check_taker(to)
  ids = @areas.keys().filter(id => @areas[id].server == server)
  for done, id in ids {
    invariant every each: Size {
      @areas.get(each)
        == if ids[..done].has(each) {
          Area { ..(old @areas)[each], server: to }
        } else {
          (old @areas).get(each)
        }
    }

    @areas[id].server = to
  }

  @draining.add(server)
  ids
}

pub fn Atlas.undrain(edit self, server: Str) fails Refusal {
  claim succeeds == (old @draining).has(server) and identical(@areas, old @areas)
  claim every name: Text {
    @draining.has(name) == ((old @draining).has(name) and name != server)
  }

  if not @draining.has(server) { fail :not_draining }
  @draining.swap_remove(server)
}
