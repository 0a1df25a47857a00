// Handles one player's connection.
import settings
import shared_state
import tasks
import server/config
import server/listener
import server/rate
import ./gateway { Gateway }
import ./hub { Hub }
import ./inbox { Inbox }
import ./mailroom { Link }
import ./protocol
import ./ticket

const max_line_size = 1024

// A player who sends faster than this is slowed down, so that they can't crowd out the others.
// It's counted by name, so it outlasts a connection, and the character too.
const pace = rate.Rate { name: "commands", n: 100, per: 1s, burst: 200 }

pub const options: listener.Options = listener.Options {
  idle_timeout: 10s,
  shutdown_timeout: 4s,
  files_per_connection: 0,
}

spec fn has_signed_in(name: Str, link: Link) -> Bool {
  any Hub.connect_player(_, signed_in, _) returned given { signed_in == name and given == link }
}

pub fn handle_connection(edit connection: listener.Connection, ticket_key: settings.Secret) {
  // A player signs in under the name on a good ticket, and then commands just that character.
  claim before Hub.connect_player(_, name, _) { ticket.verify returned some(name) }
  claim before Hub.hear_player(_, name, link, _, _) { has_signed_in(name, link) }
  claim before ticket.verify(_, key, now) { key == ticket_key.expose() and Clock.now returned now }

  // It collects and ends only its own mail.
  claim before Hub.collect_mail(_, link, _) { Hub.connect_player returned link }
  claim before Hub.end_mail(_, link) { Hub.connect_player returned link }
  claim before Hub.reject_line(_, link) { Hub.connect_player returned link }

  // Until it has signed in, a refusal gives nothing away.
  claim before listener.Connection.send(_, line) {
    Hub.connect_player called or line == "bye bad line\n" or line == "bye bad ticket\n"
  }

  connection.mark_idle()
  greeting = connection.read_line(max_line_size).utf8_lossy()
  given = greeting.strip_prefix("play ") else return connection.send("bye bad line\n")
  name = ticket.verify(given, ticket_key.expose(), Clock.now())
    else return connection.send("bye bad ticket\n")
  if not config.has_memory_for_growth() { fail listener.EndReason.full }
  serve_player(edit connection, name)
}

// A player's part ends in two stages, and the hub hears of each, even in a panic. The session ends
// when their commands do, which lets their character be put away. The connection lasts until the
// mail that was waiting has gone.
unique type PlayerSession { name: Text, link: Link } cleanup sign_out(name, link)
unique type PlayerConnection { name: Text, link: Link } cleanup disconnect(name, link)

fn sign_out(name: Str, link: Link) { gateway.change((hub, now) => hub.sign_out(name, link, now)) }

fn disconnect(name: Str, link: Link) {
  gateway.change((hub, now) => hub.disconnect_player(name, link, now))
}

fn serve_player(edit connection: listener.Connection, name: Str) {
  link = gateway.change((hub, now) => hub.connect_player(name, now))
  _connected = PlayerConnection { name, link }
  connection.idle_timeout = forever  // A player may only listen. TCP keepalive drops a dead one.
  socket = connection.socket
  gateway.while_sending_mail(
    link,
    text => gateway.write(socket, text, options.write_timeout),
    () => run_session(edit connection, name, link),
  )
}

// Every way for a session to end is here. If the hub ended it, the mail has its `bye replaced` or
// `bye too slow`. A failed read or a shutdown gets its `bye` from `gateway.send_goodbye`.
fn run_session(edit connection: listener.Connection, name: Str, link: Link) {
  _session = PlayerSession { name, link }
  var inbox = Inbox(link, max_line_size)
  while inbox.next_line(edit connection, hub => hub.intake(name, link)) is some(line) {
    command =
      protocol.printable_text(line) else return gateway.change((hub, _) => hub.reject_line(link))
    match keep_to_pace(name, link) {
      :allowed => gateway.change((hub, now) => hub.hear_player(name, link, command, now))
      :replaced => return
      :shutting_down => fail gateway.shutdown
    }
  }
}

type PaceOutcome = allowed | replaced | shutting_down

// Waits until the player's pace allows another command. A connection that's replaced first leaves
// that allowance to the new one.
fn keep_to_pace(name: Str, link: Link) -> PaceOutcome {
  while not rate.spend(pace, name, 1) {
    if tasks.sleep(pace.per / pace.n) is not :woke { return :shutting_down }
    if shared_state.read(Gateway, hub => hub.intake(name, link)) is :closed { return :replaced }
  }

  :allowed
}
