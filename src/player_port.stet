// Handles one player's connection.
import settings
import shared_state
import tasks
import server/config
import server/listener
import server/rate
import ./gateway { Gateway }
import ./hub { Hub }
import ./inbox { Inbox }
import ./mailroom { Link }
import ./protocol
import ./ticket

const max_line_size = 1024

// A player who sends faster than this is slowed down, so that they can't crowd out the others.
// It's counted by name, so it outlasts a connection, and the character too.
const pace = rate.Rate { name: "commands", n: 100, per: 1s, burst: 200 }

pub const options: listener.Options = listener.Options {
  idle_timeout: 10s,
  shutdown_timeout: 4s,
  files_per_connection: 0,
}

// However the connection ends, even in a panic, the hub hears of it.
unique type PlayerSession { name: Text, link: Link } cleanup disconnect_player(name, link)

fn disconnect_player(name: Str, link: Link) {
  gateway.change((hub, now) => hub.disconnect_player(name, link, now))
}

// The character is let go as soon as its commands end, though its player may have mail yet to read.
unique type Playing { name: Text, link: Link } cleanup sign_out(name, link)

fn sign_out(name: Str, link: Link) { gateway.change((hub, now) => hub.sign_out(name, link, now)) }

spec fn has_signed_in(name: Str, link: Link) -> Bool {
  any Hub.connect_player(_, signed_in, _) returned given { signed_in == name and given == link }
}

pub fn handle_connection(edit connection: listener.Connection, ticket_key: settings.Secret) {
  // A player signs in under the name on a good ticket, and then commands just that character.
  claim before Hub.connect_player(_, name, _) { ticket.verify returned some(name) }
  claim before Hub.hear_player(_, name, link, _, _) { has_signed_in(name, link) }
  claim before ticket.verify(_, key, now) { key == ticket_key.expose() and Clock.now returned now }

  // It collects and ends only its own mail.
  claim before Hub.collect_mail(_, link, _) { Hub.connect_player returned link }
  claim before Hub.end_mail(_, link) { Hub.connect_player returned link }
  claim before Hub.reject_line(_, link) { Hub.connect_player returned link }

  // Until it has signed in, a refusal gives nothing away.
  claim before listener.Connection.send(_, line) {
    Hub.connect_player called or line == "bye bad line\n" or line == "bye bad ticket\n"
  }

  connection.mark_idle()
  greeting = connection.read_line(max_line_size).utf8_lossy()
  given = greeting.strip_prefix("play ") else return connection.send("bye bad line\n")
  name = ticket.verify(given, ticket_key.expose(), Clock.now())
    else return connection.send("bye bad ticket\n")
  if not config.has_memory_for_growth() { fail listener.EndReason.full }

  link = gateway.change((hub, now) => hub.connect_player(name, now))
  session = PlayerSession { name, link }
  connection.idle_timeout = forever  // A player may only listen. TCP keepalive drops a dead one.
  socket = connection.socket
  gateway.while_sending_mail(
    link,
    text => gateway.write(socket, text, options.write_timeout),
    () => take_commands(edit connection, session.name, link),
  )
}

fn take_commands(edit connection: listener.Connection, name: Str, link: Link) {
  _playing = Playing { name, link }
  var inbox = Inbox(link, max_line_size)
  while inbox.next_line(edit connection, hub => hub.intake(name, link)) is some(line) {
    command =
      protocol.printable_text(line) else return gateway.change((hub, _) => hub.reject_line(link))
    if not keep_to_pace(name, link) { return }
    gateway.change((hub, now) => hub.hear_player(name, link, command, now))
  }
}

// Waits until the player's pace allows another command. Returns false if the connection is replaced
// first, which leaves that allowance to the new one.
fn keep_to_pace(name: Str, link: Link) -> Bool {
  while not rate.spend(pace, name, 1) {
    if tasks.sleep(pace.per / pace.n) is not :woke { fail listener.EndReason.draining }
    if shared_state.read(Gateway, hub => hub.intake(name, link)) is :closed { return false }
  }

  true
}
