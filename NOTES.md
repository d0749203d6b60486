# Notes

## Rules that must always hold

1. Every item stands inside the room and against a wall, and overlaps no other item or radiator.
2. Every item has all the standing space that it needs, inside the room, with no furniture or
   radiator in it.
3. No furniture stands in a door's swing or landing, and nothing tall in a window's clearance, unless
   a wall shelters that floor. A door or window in a partition is kept clear on both sides.
4. A set with a route fits only if one walker can reach every door and every standing space, without
   leaving the room or overlapping furniture or a radiator. The route that's drawn is such a walk.
5. A room earns a description only when every item of that set has a place, and it earns the most
   demanding one that was placed. Of two that ask for the same floor, that's the one with the wider
   route.
6. "Does not fit" means that no arrangement along the walls keeps all the rules on that grid, the
   route included, with sheltered floor counted as usable.
7. A search that runs out of steps is reported as undecided. The exit code is 3 exactly when an
   undecided set ranks above all that were placed, and its description isn't the one earned.
8. Every listed door, window and radiator faces into the room. A room is refused if a radiator
   shares any of its wall with a door, or has any of its body outside the outline.
9. A valid `beside` never affects a set's result, the description earned, the exit code or the place
   of an item that has none.
10. The printed measurements, the sketch and the saved plan all show the arrangement that earned the
    description, after any moves for `beside`.
11. Neither drawing marks sheltered floor as a clearance, a landing or a swing, and the sketch never
    draws an item's box over a radiator.
12. Every wall's length and every standing space's reach can be read on the saved plan, in the
    drawing or under it.

## Other rules

### The two files

- Names can't be blank or hold control characters.
- An outline may have any number of corners. One that's repeated, or that lies along a straight
  wall, is ignored. An outline that crosses or touches itself is refused.
- Radiators may overlap each other.
- A set with no items is refused.
- Two sets may share a description, as alternatives. Descriptions are the same only if they match
  exactly, even in capitals and spaces.
- Only the first radiator that can't exist is named. If it has both faults, the message gives the
  doorway.
- A refusal for a partition comes after every other, including those of the sets and of `--svg`. It
  names only the first door that lacks its other face, or else the first window.

### Placing furniture

- Things may touch. Only sharing some floor counts as overlapping.
- The whole of an item's back, or its side, is against one straight wall.
- A radiator needs no space in front, so an item on another wall may stand hard against it.
- Standing space may lie in a door's swing, on its landing or in front of a window.
- The space in front of an item is as wide as the item, and the spaces at its sides end level with
  its front. The corners between them needn't be free.
- A walker can't pass through a doorway to get from one part of the room to another, and has to reach
  a door in a partition from both sides.
- An item that can't move beside its host doesn't try the host's other side, and the report doesn't
  remark on it.
- Items with `beside` that are in each other's way move together, so two may swap places. Of two
  whose new places clash, the earlier in the set moves.
- If the moves together leave no route, they're made in the set's order, each along with any that
  are in its way, for as long as one of them leaves a route.

### Steps

- A step is one comparison of a position, or of a run of them, with a wall, a fixture or another
  item. In looking for a route, it's one comparison of a rectangle of the walker's positions with
  another. The same files and options always give the same answer.
- Checking the outline and finding the sheltered floor take no steps. Their time grows with the
  square of the number of corners, to a few seconds for 20,000.
- Moving items for `beside` takes no steps, so `--steps` never decides whether a placed item moves.

### The report and its sketch

- "More steps are needed" is printed once for each description, in the place of its highest ranked
  set that's in doubt.
- The first table has a row for each set. Its result gives the set's route, unless it's undecided.
- Areas are rounded down, to a hundredth of a square metre.
- "Kept free" gives how far each standing space reaches. If the side spaces are set back, it also
  gives the x or y that they run alongside.
- The sketch shows even a thin partition or a shallow radiator. Anything else that misses the centre
  of every character isn't drawn there, though an item is still numbered or listed.
- Where an item would cover any of a radiator's characters, it's drawn a row or column shorter on
  that side, which may leave it no box.
- An item's number is at its true centre, even on a radiator. One that would touch an earlier number
  is left out, and listed underneath.

### The saved plan

- If the room earns nothing, `--svg` draws it empty under that verdict, replacing any older plan. If
  the input is refused, nothing is written.
- An item's number shrinks to fit the item.
- The drawn route needn't be the shortest. It stops where the walker's centre does, which is half its
  width short of a door.
- A measurement's number keeps off furniture and radiators. It moves along its line to keep clear of
  the route, and where it can't, the route passes behind it. It's above its line or to the left,
  unless only the other side is clear.
- A standing space's line may move anywhere across that space. A wall's stays close to it, outside
  the room if it can and otherwise inside, and is never nearer to a wall straight across from it. No
  line crosses an item's label, runs along another line, or is too short to draw.
