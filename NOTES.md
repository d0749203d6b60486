# Notes

## Open questions about the spec

- **Must there be a way to walk from the door to each standing space?** The spec lists what has to
  stay clear, and a route isn't among them, so none is required. A plan can therefore put a standing
  space behind a bed. If a route is wanted, the owner needs to say how wide.
- **Which set is the most demanding?** We take the one that asks for the most floor: its furniture
  and each of its standing spaces, added up. Of two that tie, it's the one listed first.
- **What is tall, and when does it block a window?** An item is tall if it's higher than that
  window's sill. It blocks the window if any of it stands on the floor straight in front of it,
  within the window's clearance.
- **What does a door that opens outward or slides need?** It has no swing in the room, but furniture
  mustn't bar it, so a landing as wide as the door and 600 mm deep stays clear.

## Rules that must always hold

1. No piece of furniture overlaps another, a radiator or a door's swing.
2. Every item has all the standing space that it needs, with no furniture or radiator in it.
3. Furniture and standing space are inside the room.
4. A tall item never blocks a window.
5. A room earns a description only when every item of that set has a place, and it earns the most
   demanding one that was placed.
6. A search that runs out of steps is reported as undecided. "Does not fit" means that no
   arrangement along the walls exists on that grid.

## Other rules

- Things may touch. Only sharing some floor counts as overlapping.
