test "lines are collected once and in order, and the first wakes the connection" {
  var mailroom = Mailroom()
  link = mailroom.open(100)
  mailroom.post(link, "one")
  mailroom.post(link, "two")
  expect mailroom.take_links_to_wake() == [link]
  expect mailroom.collect(link) == Mail { text: "one\ntwo\n", is_last: false }
  expect mailroom.collect(link) == Mail { text: "", is_last: false }
}

test "a connection that falls too far behind is ended, and never gets lines with a gap" {
  var mailroom = Mailroom()
  link = mailroom.open(8)
  for line in ["one", "far too long", "two"] { mailroom.post(link, line) }
  expect mailroom.collect(link) == Mail { text: "one\nbye too slow\n", is_last: true }
}
