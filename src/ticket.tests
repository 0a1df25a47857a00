import ./helpers { sign, ticket_key }

// This came from `openssl dgst -sha256 -hmac`.
const signature = "4e5e8901528322a08828f24e5e37ed00b937546952199a4a08ca22ff1d3044f9"

fn check(ticket: Str, seconds: Int = 1000) -> Text? {
  verify(ticket, ticket_key, Moment.from_seconds(seconds))
}

test "a ticket is good until it expires" {
  expect check("ann.2000.{signature}", 1999) == "ann"
  expect check("ann.2000.{signature}", 2000) is none
}

test "a ticket that has been altered, or signed with another key, is refused" {
  expect check("bob.2000.{signature}") is none
  expect check("ann.3000.{signature}") is none
  expect check("ann.2000.{signature[..62]}") is none
  expect check(each("ann.2000.", "ann.2000", "ann", "")) is none
  expect verify("ann.2000.{signature}", "another key", Moment.epoch()) is none
}

test "a signature doesn't excuse a bad name or expiry" {
  expect check(sign(each("a b.2000", ".2000", "ann", "ann.soon", "ann.9000000000000000000")))
    is none
}
