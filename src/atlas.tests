import ./helpers { at, rectangle, west_and_east }

test "a border belongs to the area on its high side" {
  atlas = west_and_east()
  expect atlas.server_at(at(99, 0)) == "west"
  expect atlas.server_at(at(100, 0)) == "east"
  expect atlas.server_at(at(200, 0)) is none
  expect atlas.server_at(at(0, 100)) is none
}

test "a claim may not overlap an area, though its holder may repeat it" {
  var atlas = west_and_east()
  expect atlas.claim_area("east", rectangle(99, 99, 100, 101)) fails :overlap
  expect atlas.claim_area("east", rectangle(0, 0, 100, 100)) fails :overlap
  expect atlas.claim_area("west", rectangle(0, 0, 50, 100)) fails :overlap
  expect atlas.claim_area("west", rectangle(0, 0, 100, 100)) == 0
  expect atlas.areas.size == 2
}

test "another server can take over exactly the area of one that's offline" {
  var atlas = west_and_east()
  atlas.disconnect("west")
  expect atlas.server_at(at(5, 5)) is none
  expect atlas.claim_area("east", rectangle(0, 0, 50, 100)) fails :overlap
  expect atlas.claim_area("east", rectangle(0, 0, 100, 100)) == 0
  expect atlas.server_at(at(5, 5)) == "east"
}

test "the number of areas is limited" {
  var atlas = Atlas()
  for x in 0..max_areas {
    expect atlas.claim_area("west", rectangle(x, 0, x + 1, 2)) == x
  }

  expect atlas.claim_area("west", rectangle(0, 2, 1, 3)) fails :too_many_areas
  atlas.connect("west")
  expect atlas.split(0, :y, 1, "west") fails :too_many_areas
}

test "a character changes hands only once it's past the margin" {
  atlas = west_and_east()
  expect atlas.next_owner("west", at(110, 50), 10) is none
  expect atlas.next_owner("west", at(111, 50), 10) == "east"
  expect atlas.next_owner("east", at(90, 50), 10) is none
  expect atlas.next_owner("east", at(89, 50), 10) == "west"
}

test "a character stays with its owner where there's nobody to take it" {
  var atlas = west_and_east()
  expect atlas.next_owner("west", at(500, 500), 10) is none
  atlas.disconnect("east")
  expect atlas.next_owner("west", at(150, 50), 10) is none
}

test "a split gives away the part above the line" {
  var atlas = west_and_east()
  expect atlas.split(0, :y, 30, "east") == 2
  expect atlas.split(0, :x, 99, "east") == 3
  expect atlas.areas[0] == Area { bounds: rectangle(0, 0, 99, 30), server: "west" }
  expect atlas.areas[2] == Area { bounds: rectangle(0, 30, 100, 100), server: "east" }
  expect atlas.areas[3] == Area { bounds: rectangle(99, 0, 100, 30), server: "east" }
}

test "a split needs an area, a line through it and a connected server" {
  var atlas = west_and_east()
  expect atlas.split(2, :x, 50, "east") fails :no_such_area
  expect atlas.split(0, each(Axis.all), each(-1, 0, 100, 101), "east") fails :misses_area
  expect atlas.split(0, :x, 50, "north") fails :no_such_server
  expect atlas.areas == west_and_east().areas
}

test "a character with no owner goes to the nearest area whose server is connected" {
  var atlas = west_and_east()
  expect atlas.first_owner(at(99, 0)) == "west" and atlas.first_owner(at(100, 0)) == "east"
  expect atlas.first_owner(at(-5, 50)) == "west" and atlas.first_owner(at(150, 900)) == "east"
  atlas.disconnect("east")
  expect atlas.first_owner(at(100, 0)) == "west"
  atlas.disconnect("west")
  expect atlas.first_owner(at(100, 0)) is none
  expect Atlas().first_owner(at(0, 0)) is none
}

test "a character whose owner has no areas goes where it would enter, if there's anywhere" {
  var atlas = west_and_east()
  atlas.connect("spare")
  expect atlas.next_owner("spare", at(105, 5), 10) == "east"
  expect atlas.next_owner("spare", at(-30, 150), 10) == "west"
  atlas.disconnect("east")
  expect atlas.next_owner("spare", at(150, 5), 10) == "west"
  atlas.disconnect("west")
  expect atlas.next_owner("spare", at(150, 5), 10) is none
}

// Every rectangle that fits in a square of three by three.
fn each_small_rectangle() -> Rectangle {
  (x, y) = (each(0..3), each(0..3))
  rectangle(x, y, each(x + 1..4), each(y + 1..4))
}

fn cells(bounds: Rectangle) -> Int {
  (bounds.high.x - bounds.low.x) * (bounds.high.y - bounds.low.y)
}

test "two areas merge just when they fill the rectangle around them" {
  (a, b) = (each_small_rectangle(), each_small_rectangle())
  var atlas = Atlas()
  atlas.connect("west")
  _ = atlas.claim_area("west", a)
  other = if a.overlaps(b) { 0 } else { atlas.claim_area("east", b) }
  around = Rectangle {
    low: at(min(a.low.x, b.low.x), min(a.low.y, b.low.y)),
    high: at(max(a.high.x, b.high.x), max(a.high.y, b.high.y)),
  }

  if other == 1 and cells(a) + cells(b) == cells(around) {
    expect atlas.merge(0, other) == "east"
    expect atlas.areas.values() == [Area { bounds: around, server: "west" }]
  } else {
    expect atlas.merge(0, other) fails :not_a_rectangle
  }
}

test "a merge on a full map makes room for one area, with a new id, and keeps the others in order" {
  var atlas = Atlas()
  atlas.connect("west")
  for x in 0..max_areas { _ = atlas.claim_area("west", rectangle(x, 0, x + 1, 2)) }
  expect atlas.merge(1, 0) == "west"
  expect atlas.split(5, :y, 1, "west") == 1000
  expect atlas.split(6, :y, 1, "west") fails :too_many_areas
  expect atlas.areas.keys() == List.filled_by(max_areas, index => index + 1)
}
