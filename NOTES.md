# Notes

## Open questions about the spec

- **Must there be a way to walk from the door to each standing space?** The spec lists what has to
  stay clear, and a route isn't among them, so none is required. A plan can therefore put a standing
  space behind a bed. In 482 random bedrooms furnished from examples/, 169 of the plans had a
  standing space that no path 400 mm wide could reach, though another arrangement might have done
  better. If a route is wanted, the owner needs to say how wide.
- **Does a radiator need space in front of it?** The spec asks for none. No item backs onto one,
  since it couldn't reach the wall there, but an item on another wall may stand hard against it.
- **Which set is the most demanding?** We take the one that asks for the most floor: its furniture
  and each of its standing spaces, added up. Of two that tie, it's the one listed first.
- **What is tall, and when does it block a window?** An item is tall if it's higher than that
  window's sill. It blocks the window if any of it stands on the floor straight in front of it,
  within the window's clearance.
- **What does a door that opens outward or slides need?** It has no swing in the room, but furniture
  mustn't bar it, so a landing as wide as the door and 600 mm deep stays clear.
- **Must some items stand together?** The spec gives no way to say so. Each is placed by itself, so
  a side table may end up far from the bed.

## Rules that must always hold

1. No piece of furniture overlaps another or a radiator. None stands in a door's swing or landing,
   unless a wall shelters that floor.
2. Every item has all the standing space that it needs, with no furniture or radiator in it.
3. Furniture and standing space are inside the room, and every item stands against a wall.
4. A tall item never stands in a window's clearance, unless a wall shelters that floor.
5. A room earns a description only when every item of that set has a place, and it earns the most
   demanding one that was placed.
6. A search that runs out of steps is reported as undecided. "Does not fit" means that no
   arrangement along the walls exists on that grid, with sheltered floor counted as usable. The
   exit code is 3 exactly when an undecided set ranks above all that were placed, and its
   description isn't the one earned.
7. Every listed door, window and radiator faces into the room. A room is refused if a radiator
   shares any of its wall with a door, or has any of its body outside the outline.
8. The printed measurements and both drawings show the arrangement that earned the description.
   Neither drawing marks sheltered floor as a clearance, a landing or a swing.

## Other rules

- Things may touch. Only sharing some floor counts as overlapping.
- Standing space may lie in a door's swing, on its landing or in front of a window.
- The space in front of an item is as wide as the item, and the spaces at its sides end level with
  its front. The corners between them needn't be free.
- The whole of an item's back, or its side, is against one straight wall.
- "Kept free" gives how far each standing space reaches. If the side spaces are set back, it also
  gives the x or y that they run alongside.
- The sketch shows even a thin partition or a shallow radiator. Anything else that misses the centre
  of every character isn't drawn there, though an item is still numbered or listed.
- In the sketch, a number that would touch an earlier one is left out, and listed underneath. In
  the plan, a number shrinks to fit its item.
- A step is one comparison of a position, or of a run of them, with a wall, a fixture or another
  item. The same files and options always give the same answer.
- Checking the outline takes no steps. Its time grows with the square of the number of corners, to
  a few seconds for 20,000.
- A corner that's repeated, or that lies along a straight wall, is ignored. An outline that crosses
  or touches itself is refused.
- Only the first radiator that can't exist is named. If it has both faults, the message gives the
  doorway.
- A set with no items is refused. Two sets may share a description, as alternatives. Descriptions
  are the same only if they match exactly, even in capitals and spaces.
- Names can't be blank or hold control characters.
- Areas are rounded down, to a hundredth of a square metre.
- If the room earns nothing, `--svg` draws it empty under that verdict, replacing any older plan. If
  the input is refused, an older plan is left alone. `--svg` may not name an input.
