// A ticket lets its holder play one character until it expires. The game's login service makes it,
// with a key that it shares with the gateway.
import codec
import sha256
import ./protocol

// A ticket is `NAME.EXPIRY.SIGNATURE`. The expiry is in Unix seconds, and the signature is the
// HMAC-SHA-256 of `NAME.EXPIRY`, in hex. Returns the name, if the ticket is good.
pub fn verify(ticket: Str, key: [u8], now: Moment) -> Text? {
  require key.size > 0

  // The signature covers the very name that's returned, and an expiry that hasn't come.
  claim if result is some(name) {
    ticket.cut_last('.') is (signed, some(signature))
      and codec.from_hex(signature) is some(given)
      and sha256.hmac(key, signed).matches(given)
      and signed.cut('.') is (signed_name, some(expiry))
      and name == signed_name
      and protocol.is_name(name)
      and expiry.to_int() is some(seconds)
      and now.ms() < seconds * 1000
  }

  (signed, signature) = ticket.cut_last('.')
  if not sha256.hmac(key, signed).matches(try codec.from_hex(try signature)) { return none }

  (name, expiry) = signed.cut('.')
  expires_at = try Moment.checked_from_seconds(try (try expiry).to_int())
  if protocol.is_name(name) and now < expires_at { name } else { none }
}
