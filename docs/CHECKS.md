# What's proved and tested
[README.md](../README.md) has a summary, and this page has the full lists.

## What's proved
These hold for every input, within one run of the gateway. In them:
- "Sent" means queued for that connection. That it reaches the socket is only tested.
- A character's position is the last one that its owner reported.
- The gateway "checks" a character after each message about it, and when it's due in a "tick", which comes every 50 ms.

**The map** (src/atlas.stet)
- No two areas overlap, and no area's id is used twice. A server's `claim` takes nothing from another that's connected.
- A split's two parts cover just what the area did, and the lower keeps its server. A merge can undo any split, if the kept area's server is connected.
- A split, move, merge or drain leaves just the same ground claimed, and changes only the areas that it's about. If it's refused, the map doesn't change.
- A draining server holds no area, and an offline server isn't draining.
- A character with no owner enters at the server of the nearest area whose server is connected, and the lowest id wins a tie. There's always a server for it, unless no area's server is connected.

**Who runs a character** (src/character.stet, and src/hub.stet with its parts)
- A server is told to run a character only once the last one has said that it stopped, or its lease is over. That's 4 seconds after it was lost or, if it was replaced, after its last ping or its sign-in.
- No character enters in the gateway's first 4 seconds.
- Only its owner can move a character. Another server can only accept or refuse an offer that it was made.
- A tick gives an owner to each character that's due one, if any area's server is connected.
- A running character's owner is sent `leave` at the first check at which it has no player and no held commands, and at no other. That's at once, if the player's session ends with none held. How soon the hub hears that it has ended is only tested.
- A check forgets a character only when it has no owner, no player and no commands.
- Each order about a character is sent once and in order, to the server that it's for, which is connected.

**Handovers**
- No handover begins or completes while the character is within the margin of one of its owner's areas. So pacing within the margin of a border causes none, whichever side has the character.
- If its owner has no areas and any area's server is connected, a check begins a handover for a running character. The exceptions are one that's being put away, or is waiting for a retry or for its turn.
- A server never has more than 64 handovers under way. A check makes a character wait for a handover only when its server has 64, or another character's turn is first. The server's turns have just the characters that are waiting, and nobody begins a handover before the first of them. That they keep their order, and so that every turn comes, is only tested.
- The offer carries the position and state that the owner froze. No handover's id is used twice.
- The character stays with its old owner until the next server accepts that very handover, unless the old owner is lost or replaced.
- An offer that's accepted in time completes the handover if it's still due, and otherwise calls it off. It's due if the character is past the margin and on the next server's ground, or if its owner has no areas and it would enter at that server.
- A handover's deadline is never put off. A tick calls off each one whose time is up, and gives the character back to its old owner. A retry is never set more than 2 seconds ahead.
- However a handover ends, the server that doesn't get the character is told to `drop` or `forget` it.

**Commands and events** (src/hub.stet and its parts)
- Only a player's current connection can command their character.
- Commands are sent only to the server that's running the character, in order and numbered without a gap. None is kept to be sent again, and no handover, failed or not, drops or reorders them.
- After a tick, a running character that still has commands held is waiting for a turn to send them. A check leaves them held only if that server has a window or is 256 KB behind.
- When a server's connection collects its mail, turns for commands are given until nobody is next, the server is 256 KB behind again or its window is full. That doesn't cover a connection that has been ended.
- A server with a window never has more commands outstanding than it asked for, and only its own `done` makes room. Its `pong` is sent at once, however many commands are held.
- A player is sent an event just when it comes from their character's owner.
- When a server is lost or replaced, each connected player whose character it owned is sent `interrupted`, once. No other player is sent anything.
- An event or `interrupted` ends a player's connection only if it's 256 KB behind. No handover, operator's request or tick sends a player anything, or ends their connection.
- An operator's request doesn't itself change a character or its commands.

**Draining and replacing a server**
- A drained server that has been let go owns no character, has no part in a handover and can't be given ground. A tick ends the connection of each draining server that no character depends on.
- Only a server's newest connection is heard, and the end of an older one changes nothing else.
- A sign-in ends the connection that it replaces. The server then isn't draining, has the window that it asked for, and counts `done` from 0.
- A sign-in changes no area, and no character finds the server offline meanwhile. It takes no character from any other server.

**Signing in** (src/player_port.stet, src/control_port.stet and src/ticket.stet)
- A player gets in only with an unexpired ticket that's signed with the gateway's key, and commands only the character that it names.
- A zone server or an operator gets in only after Stet's library has accepted a token for that role. A server speaks only under that token's name, and for its own connection.
- A connection is handed only the lines that were queued for it. One with no good ticket or token is refused in fixed words.
- Once a shutdown has begun, no `ping` is answered, so none renews a lease after another gateway could have started. That doesn't cover a sign-in, which may still be welcomed just before its `bye`.

The proofs cover calls that return. They don't rule out a panic, which would undo that one change and end the connection or the tick that made it. `stet prove --list-claims` has the claims themselves.

## What's checked at run time
When any connection ends, or an operator makes a request, the hub checks that the link is their own. When a server is replaced, it checks that the last ping isn't in the future. At a character's turn for a handover, it checks that the character is waiting for one.

## What's only tested
- That posted lines come out of the mailroom whole and in order and reach the socket, the wording of orders, and parsing.
- That every line with a newline is whole however a connection ends, that a peer that's keeping up gets its `bye`, and that an operator may pause.
- That the hub starts with the flags' settings and the clock's time, and passes each `claim` and operator's request to the map as it was given.
- That a tick comes every 50 ms with the clock's time, and looks at every character after the map has changed.
- That a place among the 64 that comes free goes to whoever has waited longest: at once if an answer freed it, and otherwise by the next tick.
- That the hub hears of each connection's end, that a good ticket or token is accepted, and that nothing outside the hub closes a player's connection without cause.
- That servers are told of the map's changes, by `area` and `vacate`, that `bye drained` goes just to a server that's let go and is its last line, that a merge is refused only when the two areas make no rectangle, and which error a refused request gets.
- That `bye replaced` is an old connection's last line, that the new one gets its areas and `welcome` before any order, and that other servers' connections stay open.
- That the characters that wait to send commands take fair turns, get all the room that comes free, and don't delay a handover.
- Prediction, flow control, what operators see, and that hanging up loses no commands. That includes keeping the player until their last command has been read.

That a real zone server keeps to its lease is up to that server. The limits in package.stet keep the gateway from saving anything.

## How it's tested
**Scenes,** in src/scenes/, run the whole gateway on a simulated network and clock. There's a file for each subject. Some draw their inputs, such as how a player hangs up, what's under way at a shutdown, or how long an operator pauses.

**The chaos test,** src/chaos.tests, runs the hub against toy servers over wires that lag and get cut, with a few players or with a crowd that reaches the limit on handovers. Its runs add windows, changes to the map, replaced servers and handovers that keep failing. It judges ownership and commands by what the servers see, and expects each player's mail exactly. A referee that shares no code with the gateway checks each line to a server against the protocol's rules.

**Scripts** run the built gateway on real sockets, for load and for what a simulated network can't show.

| Script | What it expects |
|-|-|
| test/demo.sh | The examples in README.md and OPERATING.md print what they show. |
| test/hang_up.stet | No command is lost when a player hangs up. This needs a system that keeps what had arrived before a reset, as Linux does. |
| test/unread_events.stet | `leave` doesn't wait for events that a player hasn't read. |
| test/torn_lines.stet | A peer that's behind when its connection ends gets no torn line. No other test can show one. |
| test/busy_server.stet | A server that's behind in reading is still heard, and is dropped if it falls silent. |
| test/paused_operator.stet | An operator who stops reading for 8 seconds misses nothing. |
| slow/long_pause.stet | The same holds for 7 minutes. It's run by hand. |
| test/refused_crowd.stet | 20 characters cross a border while 600 are being refused. |
| test/overload.stet | A server with a window keeps its lease when it's sent 3,000 commands a second and applies 2,500, and a split relieves it within 2 seconds. At half that load, a drain ends within 3 seconds. |
| test/crowd.stet | A crowd crosses a border, and follows a split, a merge, a move and a drain, on a map of 1,000 areas. Each player sends five 1 KB commands a second. |
| test/held_commands.stet | 64 KB of commands for each player go to a server as fast as it reads them. |
| test/restart.stet | The players of a hung server with 1,000 areas are back soon after it's replaced. |

The last three have 900 players, or as many as `PLAYERS` says. These are the times that were measured with them:

| | 900 players | 5,000 | 10,000 |
|-|-|-|-|
| A crowd's slowest round trip | 4 ms | 80 ms | 0.4 s |
| Each change to the map under it | | up to 0.5 s | up to 12 s |
| Held commands, with no window | 0.05 s | 0.2 s | 0.4 s |
| Held commands, with a window | 0.4 s | 2.5 s | 5 s |
| From a hung server's last ping until all are back | 4.0 s | 4.1 s | 4.4 s |

A crowd of 10,000 overloads the gateway's one core.
