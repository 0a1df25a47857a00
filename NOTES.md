# Notes

## Open questions about the spec
None.

## Rules that must always hold
1. My character is never run by two servers at once, and a handover never leaves it with none.
2. Each of my commands reaches only the server that owns my character, once and in order, even if a handover fails.
3. If I pace along a border within the margin, I'm never passed back and forth.
4. No handover, change to the map or failed server closes my connection.
5. A handover holds my commands only briefly.
6. No part of the map belongs to two areas, and a split, move, merge or drain leaves just the same ground claimed.
7. Nobody else can command my character, and only its owner can speak for it.
8. Hanging up loses none of my commands that reached the gateway, whatever the game is sending me.
9. Once my session is over and my last command is delivered, my character is put away, whether or not I was reading.
10. Commands that were sent to an owner which then crashed or was replaced are never sent again, and I'm told `interrupted` if I'm connected at the time. My character has no owner until that server's lease has run out and a connected server can take it, and my later commands are held meanwhile. But if its frozen state was already offered, it enters again at once, with that state.
11. The zone servers keep my character between visits. The gateway saves nothing, and forgets it once its owner has put it away.
12. A zone server or an operator connects only with a token, and a player only with a ticket that the game's login service has signed.
13. The margin is measured along each axis, from the nearest of all the areas that the owner holds. It applies to a split, move or merge too, so if I stand within the margin of an area that the old server still holds, I stay with it.
14. Once the wait for a lease is over, my character has an owner if any area's server is connected.
15. A server with a window never has more commands outstanding than it asked for, and mine still arrive once and in order.
16. However many commands wait for such a server, they don't hold up its `pong` or my handover.
17. A draining server holds no ground, and is let go only when no character depends on it.
18. A move, merge or drain never interrupts me or loses a command of mine, even if a handover fails.
19. My character isn't left on a server that holds no area, unless no area has a connected server.
20. Once a server has been replaced, only its newest connection speaks for it, and the end of an older one doesn't disturb it.
21. Replacing a server changes no area, and doesn't interrupt me if my character is on another server.
22. Every whole line that I get from the gateway is just as it was meant, even as my connection ends.
23. If my character is due a handover, it gets its turn, however many others keep failing. While it's kept waiting by the limit of 64, no other character on its server begins two handovers.

## Other rules
- A restart of the gateway ends every connection, and forgets the map and any held commands. No character enters in its first 4 seconds, since an earlier gateway's leases may still be running.
- A server keeps its areas while it's offline, and is told those that it still holds before its welcome. Another server can take one over meanwhile by claiming exactly that rectangle.
- There can be 1,000 areas at a time. The id of one that's merged away is never used again.
- A second connection for a player replaces the first, and the owner isn't told.
- A second connection for a server replaces the first, until the gateway has seen that one end. So if it comes just after `bye drained`, watchers may see `replaced` in place of `down` and `up`.
- A replaced server's characters wait until 4 seconds after the last `ping` that the gateway took from the old connection, or its sign-in. Its other lines don't count, and nor does its closing afterward.
- A replaced connection's warnings end with it. The new one is warned afresh, and gets no `forget` for what the old one was told.
- A server is lost as soon as its connection fails, and any of its lines that haven't been taken by then are ignored.
- A character that walks onto unclaimed ground, or into an offline server's area, stays with its owner, if that holds any area. If not, it's handed to the server at which it would enter.
- A character that's due an owner enters at the server of the nearest area whose server is connected, counting steps along the axes. The lowest id wins a tie. When its own area is served again, it goes there by an ordinary handover.
- A server isn't dropped for not answering `leave`. The character stays with it, and its player's new commands are held, until `left` comes or the server is lost.
- A failed handover is tried again after 2 seconds. A handover is also called off, as `turned_back`, if it's no longer due when `frozen` or `ready` comes, because the character has stepped back or the map has changed.
- A draining server is let go at the first tick, within 50 ms, at which it owns no character and has no part in a handover. A mere warning doesn't keep it. Once it has been sent `bye drained`, `undrain` gets `error not draining`.
- A draining server's `claim` gets `error draining` even if it overlaps an area, and a split to it does even on a full map.
- A server hands over at most 64 characters at a time. The rest play on until their turn, which comes in the order in which they became due. One that steps back, or whose handover fails, goes to the end of the line when it's next due.
- A character whose commands are waiting keeps its place in line during a handover. If its turn comes meanwhile, the others go on, and it goes first if the handover is called off. At a new owner it joins the end of the line.
- Commands also wait while their server is 256 KB behind in reading, with or without a window, and go on as soon as it has read that. With no window, the characters then take turns too, and each sends all that it has.
- A warning is withdrawn 2 seconds after the last prediction that supported it.
- A player may send 100 commands a second, or 200 in a burst, however often they sign in, and have 64 held. Beyond that their connection is read more slowly, and nothing is dropped.
- Commands' numbers start again from 1 once the character has left and been forgotten.
- A ticket can be used again until it expires, and a session outlasts its ticket.
- How far a connection is behind in reading leaves out what its socket has taken, and the batch of lines that's being written to it.
- Once an operator is 16 MB behind, or at a shutdown, a batch that has waited 5 seconds for them is given up, and the connection ends.
