# Notes

## Open questions about the spec
None.

## Rules that must always hold
1. **One owner.** My character is never run by two servers at once, and a handover never leaves it with none.
2. **Commands.** Each whole command of mine that reaches the gateway goes only to the server that owns my character, once and in order. No handover, failed or not, no change to the map and no window loses one. Nor does hanging up, whatever the game is sending me. There are two exceptions:
   - Commands that were sent to an owner which then crashed or was replaced are never sent again.
   - The gateway may leave my later commands untaken when it ends my connection, for a bad or overlong line, slow reading, a second sign-in or a shutdown. All of those but slow reading can also cut my commands short after I've hung up. The ones that are delivered have no gap.
3. **Interruptions.** No handover, change to the map or failed server closes my connection. I'm told `interrupted` just when my own character's owner is lost or replaced while I'm connected.
4. **The margin.** If I pace along a border within the margin, I'm never passed back and forth. The margin is measured along each axis, from the nearest of all the areas that the owner holds. So after a split, move or merge too, I stay with the old server if I'm within the margin of an area that it still holds.
5. **Handovers.** A handover holds my commands only briefly. If my character is due one, it gets its turn, however many others keep failing. While it's kept waiting by the limit of 64, no other character on its server begins two handovers.
6. **Losing an owner.** If my character's owner is lost or replaced, it has none until that server's lease has run out, and my later commands are held. But if its frozen state was already offered, it enters again at once, with that state.
7. **Finding an owner.** While any area's server is connected, my character has an owner as soon as any wait for a lease is over, and isn't left on a server that holds no area.
8. **Leaving.** Once my session is over and my last command is delivered, my character is put away, whether or not I was reading. The zone servers keep it between visits. The gateway saves nothing, and forgets it once its owner has put it away.
9. **The map.** No part of it belongs to two areas. A split, move, merge or drain leaves just the same ground claimed, and replacing a server changes no area.
10. **Draining.** A draining server holds no ground, and is let go only when no character depends on it.
11. **Windows.** A server with a window never has more commands outstanding than it asked for. However many wait for it, they don't hold up its `pong` or my handover.
12. **Signing in.** A zone server or an operator connects only with a token, and a player only with a ticket that the game's login service has signed.
13. **Who may speak.** Nobody else can command my character, and only its owner can speak for it. Only a server's newest connection speaks for that server, and the end of an older one doesn't disturb it.
14. **Whole lines.** Every whole line that I get from the gateway is just as it was meant, even as my connection ends.

## Other rules
### The map
- A restart of the gateway ends every connection, and forgets the map and any held commands.
- There can be 1,000 areas at a time.
- A server keeps its areas while it's offline. Another server can take one over meanwhile by claiming exactly that rectangle.
- A character that walks onto unclaimed ground, or into an offline server's area, stays with its owner, if that holds any area.
- The nearest area, at whose server a character enters, is found by counting steps along the axes, and the lowest id wins a tie. When its own area is served again, it goes there by an ordinary handover.

### Handovers
- A failed handover is tried again after 2 seconds. One that's no longer due when `frozen` or `ready` comes is called off as `turned_back`.
- A server hands over at most 64 characters at a time. The rest play on, and take their turns in the order in which they became due. One that steps back, or whose handover fails, goes to the back when it's next due.
- A warning is withdrawn 2 seconds after the last prediction that supported it.

### Players and their commands
- A second connection for a player replaces the first, and the owner isn't told.
- A ticket can be used again until it expires, and a session outlasts its ticket.
- A player may send 100 commands a second, or 200 in a burst, however often they sign in, and have 64 held. Beyond that their connection is read more slowly, and nothing is dropped.
- Commands also wait while their server is 256 KB behind in reading, with or without a window, and go on as soon as it has read that. With no window, the characters then take turns too, and each sends all that it has.
- A character that's waiting to send commands keeps its place during a handover. If its turn comes meanwhile, the others go on, and it goes first if the handover is called off. At a new owner it goes to the back.
- Commands' numbers start again from 1 once the character has left and been forgotten.

### Servers
- A server is lost as soon as its connection fails, and any of its lines that haven't been taken by then are ignored.
- A server isn't dropped for not answering `leave`. The character stays with it, and its player's new commands are held, until `left` comes or the server is lost.
- A sign-in replaces a server's connection until the gateway has seen that one end. So if it comes just after `bye drained`, watchers may see `replaced` in place of `down` and `up`.
- A replaced server's lease is counted from the last `ping` that the gateway took from the old connection. Its other lines don't count, and nor does its closing afterward.
- A replaced connection's warnings end with it. The new one is warned afresh, and gets no `forget` for what the old one was told.
- A draining server is let go at the first tick at which it may be, and a mere warning doesn't keep it. Once it has been sent `bye drained`, `undrain` gets `error not draining`.
- A draining server's `claim` gets `error draining` even if it overlaps an area, and a split to it does even on a full map.

### Slow readers
- How far a connection is behind in reading leaves out what its socket has taken, and the batch of lines that's being written to it.
- Once an operator is 16 MB behind, or at a shutdown, a batch that has waited 5 seconds for them is given up, and the connection ends.
