# The protocol
This page is for whoever writes a game client or a zone server. An operator's requests are in [OPERATING.md](OPERATING.md), and some finer rules are in [NOTES.md](../NOTES.md).

## Every connection
Each message is a line of UTF-8 over TCP, with no byte below 0x20. A name is 1 to 32 letters, digits, `_` or `-`. Coordinates are whole numbers within a billion of 0, and an area `X0 Y0 X1 Y1` includes its low edges but not its high ones. The gateway answers a good first line with `welcome NAME`, and sends `bye REASON` before it ends a connection. A peer that sends nothing gets `bye silent too long`, after about 10 seconds on the players' port or 5 on the control port. Once signed in, a player or an operator may be silent for any time.

**Discard a last line that has no newline.** A peer that's behind in reading when its connection ends may be cut off partway through a line, or reset, and may get no `bye`. Every line that has its newline is whole.

A peer is dropped for not reading when it's too far behind, or when lines are waiting for it and its socket has taken nothing for too long:

| Peer | Too far behind | Too long |
|-|-|-|
| A player | 256 KB | About 60 seconds |
| A zone server | 64 MB | About 5 seconds, even if it's pinging |
| An operator | 16 MB | No limit, even after they have shut down their sending side |

## Players
The first line is `play NAME.EXPIRY.SIGNATURE`, where the expiry is in Unix seconds and the signature is the HMAC-SHA-256 of `NAME.EXPIRY`, in hex. Every later line, of up to 1,024 bytes, is a command for the game.

The player gets `event TEXT` from the game, and sees nothing of a handover. `interrupted` means that their server was lost or replaced, so their latest commands may not have taken effect. The connection stays open, and later commands wait for the next owner.

**A player may hang up at any time.** Every whole command that has reached the gateway's machine by then goes to the owner, once and in order, and `leave` follows the last. They're still paced and held as usual, so the character stays for as long as that takes. Events for the player are discarded, and an unfinished last line isn't a command. What the player's own machine hadn't yet sent may never arrive.

**Where the gateway itself ends a connection, it may leave later commands untaken.** It does that for a bad or overlong line, a slow reader, a second sign-in or a shutdown. All of those but slow reading also cut short the commands of a player who has already hung up. Those that are delivered have no gap, and come before any from a newer connection. A player who signs in again is welcomed at once.

**However a session ends, `leave` follows the last command within a second,** whatever the player has left unread, unless they have signed in again. The connection stays open for the events that were already waiting.

## Zone servers
The first line is `zone TOKEN window SIZE`, with a size from 1 to 100,000, or just `zone TOKEN` for no window. It may have 512 bytes, and the token can't contain ` window `. A later line may have 8,192 bytes, and a bad or longer one ends the connection. If the control port already has 1,100 connections, the answer is `bye full`.

| The server sends | Meaning |
|-|-|
| `ping` | Answered by `pong`. Send one every second. |
| `done COUNT` | How many commands it has applied on this connection, in all. There's no answer. It's a bad line if the count is below its last or above what it was sent, or if it has no window. |
| `claim X0 Y0 X1 Y1` | Answered by `area …` or `error REASON`. |
| `at NAME X Y` | A character's position. |
| `tell NAME TEXT` | An event for its player. |

| The gateway sends | The server has to |
|-|-|
| `area ID X0 Y0 X1 Y1` | Note that it holds this area. A split may shrink it, and a merge may grow it. |
| `vacate ID` | Note that it no longer holds this area. It goes on running each character until that one is handed over. |
| `enter NAME X Y [STATE]` | Run the character. With no state, load it from the game's own storage, and report its position if it differs. The position may be outside this server's areas, as when another server is offline. |
| `command NAME NUMBER TEXT` | Apply the command. Numbers count up from 1, across handovers. |
| `leave NAME` | Stop running it, save it and answer `left NAME`. |
| `expect NAME X Y` | Get ready, if it likes. The character is likely to arrive within a second. |
| `freeze NAME ID` | Stop running it, but keep it, and answer `frozen NAME ID X Y STATE`. The state is any text. |
| `offer NAME ID X Y STATE` | Answer `refuse NAME ID`, or load it without running it and answer `ready NAME ID`. |
| `own NAME` | Run the character that it was offered. |
| `drop NAME` | Discard the frozen character, which has a new owner. |
| `resume NAME` | Run the frozen character again. The handover was called off. |
| `forget NAME` | Discard the warning or the offer. |
| `bye drained` | Stop, if it likes. It has no characters left, and the connection ends. |
| `bye replaced` | Stop running its characters. A newer connection has signed in as this server, and this one ends. |

So a handover is `expect`, `freeze`, `offer`, and then either `drop` and `own`, or `forget` and `resume`. The held commands follow `own` or `resume`.

**Keep a character's state small enough for its `frozen` line.** One that's too long gets `bye line too long`, which ends the server's connection and interrupts all of its players.

**A server that signs in again is told which areas it still holds,** before its `welcome`. If one was split meanwhile, repeating the first `claim` gets `error overlaps another area`, but the server keeps its part.

**A server runs characters on a lease.** It has to stop running them all, and close its connection, once 3 seconds have passed since it sent the latest ping that has been answered. Its sign-in counts as the first ping. It also has to stop when the connection ends. A `pong` comes after the lines that were sent before it, so a server that falls seconds behind in reading loses its lease. The gateway drops a server that's silent for 5 seconds, and gives a lost server's characters to nobody for another 4, apart from one whose `frozen` state it has already offered. The rest then come back from the game's storage, so a server should save now and then, and on `freeze`. No character enters in a gateway's first 4 seconds, since an earlier gateway's leases may still be running.

**A good sign-in replaces any connection that the server already has,** however recently that was heard from. One with a bad token or a bad line replaces nothing.
- The new connection gets its `area` lines and then `welcome`, as after any absence. It has the window that it asked for, or none, its `done` counts from 0, and it isn't draining. The areas never go offline.
- The old connection gets `bye replaced` and is closed. Its lines that haven't been taken by then are ignored.
- The server starts with no characters, and a handover to it is called off as `server_lost`. The players whose characters it owned get `interrupted`, and their commands are held.
- The old server may only be cut off, and still running those characters. So they enter again, from the game's storage, 4 seconds after its last `ping` or its sign-in: 3 for its lease, and 1 for it to save them. If that's past, or a character's `frozen` state has already been offered, there's no wait.
- The old server shouldn't dial in again, since it would replace its replacement. That goes too for one that hung, and wakes to find its lease over before it has read its `bye`.

**A window keeps an overloaded server within reach.** The server is sent no command while SIZE commands are not yet done. The rest are held, which slows their players and drops nothing. As room comes free, the characters that are waiting take turns, one command each. No other line waits for the window, except that `leave` follows the last command. So the server keeps its lease, and a split can move its characters, whose held commands go to their next owner. With no window, a server that can't keep up falls ever further behind, until its handovers time out and its lease ends.

**To choose a window's size,** take what the server applies in a tenth of a second when it's busy, such as 250 for 2,500 commands a second.
- A `freeze` can be behind one full window, and its `offer` behind another at the next server. Both have to be worked through well within `--max-hold`, so too large a window brings the timeouts back.
- Too small a window leaves the server idle. It has to cover what's applied between two `done` lines, plus a round trip to the gateway. So send `done` several times in each window, say every 20 ms. The toy server sends one for each quarter of its window.
