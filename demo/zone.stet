// A toy zone server, to try the gateway with. Its token is in ZONE_TOKEN.

import cli
import net
import settings
import server/listener
import ./zone_link

data Options is cli.Cli {
  gateway: settings.Peer,  // the gateway's control port
  area: Text?,             // the area to claim, as "X0 Y0 X1 Y1"
}

fn main() {
  Options { gateway, area } = cli.read<Options>("zone")
  token = settings.secret("ZONE_TOKEN") else fail settings.invalid("ZONE_TOKEN", "is required")
  socket = net.connect(gateway.host, gateway.port)
  var connection = listener.wrap_outgoing(socket.id(), 3s)
  zone_link.serve(edit connection, token.expose(), if area is some(bounds) { [bounds] } else { [] })
}
