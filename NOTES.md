# Notes

## Open questions about the spec

None.

## Rules that must always hold

1. No piece of furniture overlaps another or a radiator. None stands in a door's swing or landing,
   unless a wall shelters that floor.
2. Every item has all the standing space that it needs, with no furniture or radiator in it.
3. Furniture and standing space are inside the room, and every item stands against a wall.
4. A tall item never stands in a window's clearance, unless a wall shelters that floor.
5. A room earns a description only when every item of that set has a place, and it earns the most
   demanding one that was placed. Of two that ask for the same floor, that's the one with the wider
   route.
6. A search that runs out of steps is reported as undecided. "Does not fit" means that no
   arrangement along the walls keeps all the rules on that grid, the route included, with sheltered
   floor counted as usable. The exit code is 3 exactly when an undecided set ranks above all that
   were placed, and its description isn't the one earned.
7. Every listed door, window and radiator faces into the room. A room is refused if a radiator
   shares any of its wall with a door, or has any of its body outside the outline.
8. The printed measurements and both drawings show the arrangement that earned the description.
   Neither drawing marks sheltered floor as a clearance, a landing or a swing.
9. A set with a route never fits unless one walker can reach every door and every standing space in
   its arrangement. If any set has a route, a room with no door is refused.
10. A walker that follows the drawn route stays in the room, and overlaps no furniture or radiator.
11. Adding a valid `beside` never changes any set's result, the description earned or the exit code.
    Items without it stay just where they'd be if no item had it.
12. The measurements, the sketch and the saved plan all show a moved item in the same place.
13. No furniture blocks a door in a partition, and nothing tall blocks a window in one, from either
    side.
14. The sketch never draws an item's box over a radiator.
15. Every wall's length and every standing space's reach can be read on the saved plan, in the
    drawing or under it.

## Other rules

- Things may touch. Only sharing some floor counts as overlapping.
- Standing space may lie in a door's swing, on its landing or in front of a window.
- A radiator needs no space in front, so an item on another wall may stand hard against it.
- The space in front of an item is as wide as the item, and the spaces at its sides end level with
  its front. The corners between them needn't be free.
- The whole of an item's back, or its side, is against one straight wall.
- "Kept free" gives how far each standing space reaches. If the side spaces are set back, it also
  gives the x or y that they run alongside.
- The sketch shows even a thin partition or a shallow radiator. Anything else that misses the centre
  of every character isn't drawn there, though an item is still numbered or listed.
- Where an item would cover any of a radiator's characters, it's drawn a row or column shorter on
  that side, which may leave it no box. Its number stays at its true centre, even on a radiator.
- In the sketch, a number that would touch an earlier one is left out, and listed underneath. In
  the plan, a number shrinks to fit its item.
- A step is one comparison of a position, or of a run of them, with a wall, a fixture or another
  item. In looking for a route, it's one comparison of a rectangle of the walker's positions with
  another. The same files and options always give the same answer.
- There's no limit on corners. Checking the outline and finding the sheltered floor take no steps.
  Their time grows with the square of the number of corners, to a few seconds for 20,000.
- A corner that's repeated, or that lies along a straight wall, is ignored. An outline that crosses
  or touches itself is refused.
- Radiators that overlap each other are accepted, and both are kept clear.
- Only the first radiator that can't exist is named. If it has both faults, the message gives the
  doorway.
- A refusal for a partition comes after every other, including those of the sets and of `--svg`. It
  names only the first door that lacks its other face, or else the first window.
- A partition's other face is where the floor first begins again. So a door or window that's only
  partly in a partition, or has a step in the face behind it, is always refused.
- A route has to reach a door in a partition from both sides.
- A set with no items is refused. Two sets may share a description, as alternatives. Descriptions
  are the same only if they match exactly, even in capitals and spaces.
- "More steps are needed" is printed once for each description, in the place of its highest ranked
  set that's in doubt. The table has a row for each set.
- `"route": null` is the same as no route. An undecided set's result doesn't give its route.
- A walker can't pass through a doorway to get from one part of the room to another.
- The drawn route is one that works, and needn't be the shortest. It stops where the walker's centre
  does, which is half its width short of a door.
- In the plan, a measurement's number moves along its line to keep clear of the route. Where it
  can't, the route passes behind it. It also keeps off furniture and radiators. It's above its line
  or to the left, unless only the other side is clear.
- A standing space's line may move anywhere across that space. A wall's stays close to it, outside
  the room if it can and otherwise inside, and is never nearer to a wall straight across from it. No
  line crosses an item's label, runs along another line, or is too short to draw.
- An item whose move would break a rule stays where the search put it. It doesn't try its host's
  other side, and the report doesn't remark on it.
- Items with `beside` that are in each other's way move together, so two may swap places. Of two
  whose new places clash, the earlier in the set moves.
- If the moves together leave no route, they're made in the set's order, each along with any that
  are in its way, for as long as one of them leaves a route. The plan draws the route after the moves.
- Moving items takes no steps, so `--steps` never decides whether a placed item moves.
- Names can't be blank or hold control characters.
- Areas are rounded down, to a hundredth of a square metre.
- If the room earns nothing, `--svg` draws it empty under that verdict, replacing any older plan. If
  the input is refused, an older plan is left alone. `--svg` may not name an input.
