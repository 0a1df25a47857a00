# Gateway across zone borders

A game gateway that keeps each player's one connection open while it hands their character between the zone servers that own neighboring parts of the map.
