# Operating the gateway
This page is for whoever runs the gateway and its zone servers. [PROTOCOL.md](PROTOCOL.md) says what holds for every connection, and [NOTES.md](../NOTES.md) has some finer rules.

## Settings
| Setting | Meaning |
|-|-|
| `--listen HOST:PORT` | Where players connect. |
| `--control HOST:PORT` | Where zone servers and operators connect. |
| `--margin 10` | How far a character may stray from its owner's areas before it's handed over. |
| `--max-hold 500ms` | How long a handover may take before it's called off. It's checked every 50 ms. |
| `--spawn-x 0`, `--spawn-y 0` | Where a character enters. |
| `TICKET_KEY` | The key that signs players' tickets, of at least 16 bytes. |
| `ZONE_TOKENS`, `OPERATOR_TOKENS` | `name:token` pairs, separated by commas. A server goes by its token's name. |

A token has to fit in a sign-in of 512 bytes, which leaves 507 for a server's, less its ` window SIZE`, and 503 for an operator's. A server's token can't contain ` window `, or end in ` window`. The gateway starts with such a token, but nobody can sign in with it.

The control port takes 1,100 connections, from servers and operators together, and then says `bye full`. A replaced connection counts until it closes, so if hundreds of servers are restarted at once, some may have to dial in again.

Nothing is encrypted, so keep the control port on a private network, and put a TLS proxy in front of the players' port.

## An operator's requests
An operator connects to the control port, and their first line is `operator TOKEN`. Each reply ends with a line that begins with `ok` or `error`. Requests that have arrived are carried out even if the operator hangs up.

| Request | Reply |
|-|-|
| `status` | `server NAME CHARACTERS` for each connected server, `area ID X0 Y0 X1 Y1 SERVER CHARACTERS` for each area, `draining SERVER` for each that's draining, sorted by name, and then `stuck NAME SERVER`, sorted by name, for each character whose `leave` has gone unanswered for 5 seconds. |
| `where NAME` | `ok X Y SERVER`, with `(none)` if it has no owner. |
| `split ID x LINE SERVER`, or with `y` | `ok ID`, for the new area. It's the part from the line upward, and goes to that server. |
| `move ID SERVER` | `ok`. The whole area goes to that server, even from one that's offline. |
| `merge ID OTHER` | `ok`, or `error not a rectangle` unless the two make exactly one. ID grows and keeps its server, which has to be connected. OTHER's id is never used again. |
| `drain SERVER TO` | `ok`, or `error same server`. All of SERVER's areas go to TO, and both have to be connected. SERVER is then draining. |
| `undrain SERVER` | `ok`, or `error not draining`. The areas don't come back by themselves. |
| `watch` | `ok`, and from then on `up SERVER`, `replaced SERVER`, `drained SERVER`, `down SERVER`, `entered NAME SERVER`, `leaving NAME SERVER`, `moved NAME FROM TO` and `stayed NAME FROM TO WHY`. A server that's replaced gets no `down` or `up`. |

`status` gives no sign of a server that pings but never sends `done`. It's listed like any other, while its window stays full and its players' commands are held.

A request is checked for `error no such area`, then for its shape, then for `error no such server`, and then for `error draining`. One that's refused changes nothing. After one that's accepted, characters follow by ordinary handovers. A server with no areas hands over all of its characters, wherever they stand, each to the server at which it would enter.

**A draining server can't be given ground,** by its own `claim` or by an operator. It runs each of its characters until that one is handed over or put away, however long that takes. Once it owns none and has no part in a handover, it gets `bye drained`, and watchers see `drained` and then `down`. If it's lost first, that's a loss like any other. It isn't draining when it next signs in.

## Upgrade a server
Drain it to a spare server, and wait for `down`. It's then safe to stop, and the toy server ends by itself. Start the new version, with no claim, and move each of its areas back. This goes on from the example in [README.md](../README.md), in place of its last step:

```bash
echo "drain east spare" >&4
head -4 <&4
# ok
# moved ann east spare
# drained east
# down east
ZONE_TOKEN=token-of-the-east tmp/zone --gateway 127.0.0.1:7001 &
head -1 <&4
# up east
echo "move 1 east" >&4
head -2 <&4
# ok
# moved ann spare east
```

`drain spare east` would give all the areas back at once, and retire the spare. If a drain doesn't finish, `status` shows what the server still owns and any `stuck` character, and `watch` shows why handovers fail. To back out of one, send `undrain east` and then `drain spare east`.

## Restart a hung server
Start a fresh one with the same token. It's let in at once, and replaces the old one, which gets `bye replaced`. Its players are back about 4 seconds after the old one's last ping. Going on from above:

```bash
ZONE_TOKEN=token-of-the-east tmp/zone --gateway 127.0.0.1:7001 &
head -1 <&3
# interrupted
echo "go 0 0" >&3
head -1 <&3  # The toy server saves nothing, so it counts from 1 again.
# event step 1 at 180 0 on east
head -2 <&4
# replaced east
# entered ann east
kill $gateway  # The toy servers end with it.
```

**Start the fresh server before you stop the hung one.** If the old connection closes first, that's a loss, and the players wait 4 seconds from the closing and not from the last ping.

**Then make sure that the hung one is stopped.** If it wakes and dials in again, it replaces its replacement, and the players are interrupted a second time.
