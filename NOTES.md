# Notes

## Open questions about the spec
- **What happens when a character's owner crashes?** The spec asks for each command once, and for one owner at any moment. Nobody can tell which commands a dead server had applied, so the gateway never sends those again, and tells the player `interrupted`. The character has no owner until the dead server's lease has run out and a connected server holds its position. Its commands are held meanwhile.
- **Who keeps a character between visits?** The zone servers do. The gateway saves nothing, and forgets a character once its owner has put it away.
- **Who may connect?** The spec doesn't say. Zone servers and operators have tokens, and a player has a ticket that the game's login service has signed.
- **How is the margin measured?** Along each axis, from the nearest of all the areas that the owner holds. It applies to a split too, so a player who stands within the margin of the new border stays with the old server.

## Rules that must always hold
1. My character is never run by two servers at once, and a handover never leaves it with none.
2. Each of my commands reaches only the server that owns my character, once and in order, even if a handover fails.
3. If I pace along a border within the margin, I'm never passed back and forth.
4. No handover, split or failed server closes my connection.
5. A handover holds my commands only briefly.
6. No part of the map belongs to two areas, and a split loses none of it.
7. Nobody else can command my character, and only its owner can speak for it.
