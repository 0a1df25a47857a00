import ./helpers { at, rectangle, west_and_east }

test "a border belongs to the area on its high side" {
  atlas = west_and_east()
  expect atlas.server_at(at(99, 0)) == "west"
  expect atlas.server_at(at(100, 0)) == "east"
  expect atlas.server_at(at(200, 0)) is none
  expect atlas.server_at(at(0, 100)) is none
}

test "a claim may not overlap an area, though its holder may repeat it" {
  var atlas = west_and_east()
  expect atlas.claim_area("east", rectangle(99, 99, 100, 101)) fails :overlap
  expect atlas.claim_area("east", rectangle(0, 0, 100, 100)) fails :overlap
  expect atlas.claim_area("west", rectangle(0, 0, 50, 100)) fails :overlap
  expect atlas.claim_area("west", rectangle(0, 0, 100, 100)) == 0
  expect atlas.areas.size == 2
}

test "another server can take over exactly the area of one that's offline" {
  var atlas = west_and_east()
  atlas.disconnect("west")
  expect atlas.server_at(at(5, 5)) is none
  expect atlas.claim_area("east", rectangle(0, 0, 50, 100)) fails :overlap
  expect atlas.claim_area("east", rectangle(0, 0, 100, 100)) == 0
  expect atlas.server_at(at(5, 5)) == "east"
}

test "the number of areas is limited" {
  var atlas = Atlas()
  for x in 0..max_areas {
    expect atlas.claim_area("west", rectangle(x, 0, x + 1, 1)) == x
  }

  expect atlas.claim_area("west", rectangle(0, 1, 1, 2)) fails :too_many_areas
}

test "a character changes hands only once it's past the margin" {
  atlas = west_and_east()
  expect atlas.next_owner("west", at(110, 50), 10) is none
  expect atlas.next_owner("west", at(111, 50), 10) == "east"
  expect atlas.next_owner("east", at(90, 50), 10) is none
  expect atlas.next_owner("east", at(89, 50), 10) == "west"
}

test "a character stays with its owner where there's nobody to take it" {
  var atlas = west_and_east()
  expect atlas.next_owner("west", at(500, 500), 10) is none
  atlas.disconnect("east")
  expect atlas.next_owner("west", at(150, 50), 10) is none
}
