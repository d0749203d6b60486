# Will the Bed Fit

`bedfit` tests a room against sets of furniture, leaving door swings, windows and standing space
clear, with a walking route if the set asks for one. It reports the most demanding set that it could
place, and draws the arrangement as evidence.

    stet build -o tmp/bedfit
    tmp/bedfit examples/back-bedroom.json examples/bedrooms.json --svg tmp/plan.svg

The report begins like this, and goes on to a sketch and a table of measurements
([all of it](test/expected/back-bedroom.txt)):

    Back bedroom: double bedroom

    The floor is 10.18 m².
    Set                   Asks for  Result
    large double bedroom  10.63 m²  does not fit on a 50 mm grid with a 450 mm route
    double bedroom         7.91 m²  fits with a 450 mm route
    single bedroom         4.63 m²  fits with a 450 mm route

| Option | Meaning |
|-|-|
| `--svg FILE` | Also save a plan to scale, with measurements and any route |
| `--grid MM` | The distance between the positions tried along a wall, from either end. 50 by default |
| `--steps N` | The most steps to spend on each set, its route included. 100 million by default, which takes a few seconds |

| Exit code | Meaning |
|-|-|
| 0 | The room earned a description, and no more demanding set with another description fits on this grid |
| 1 | No set fits on this grid |
| 2 | An option or a file is wrong |
| 3 | Undecided: a set that could change the description ran out of steps. A lesser one may still be earned |
| 4 | The report or the plan couldn't be written |

Two things are **not checked**:

- **A walking route, for a set that has no `route`.** Its plan may shut a standing space in behind a
  bed.
- **Items that stand together.** [`beside`](#items-that-stand-together) is only a preference, so a
  set still fits if a side table has to stay far from the bed.

On the saved plan, no measurement's number overlaps other text, a wall, another measurement's line
or a route's dot. A number and its line move to make way, and a measurement with no clear place is
left off the drawing. A wall's is then listed under the plan, with its two ends and its length. A
standing space's is always in the table there.

## The two files

Both are JSON, in whole millimetres. x runs right and y runs up. Coordinates go from -500,000 to
500,000, and lengths up to 1,000,000. An unknown field is an error.

```json
{
  "name": "Spare room",
  "outline": [[0, 0], [3000, 0], [3000, 2400], [0, 2400]],
  "doors": [{"hinge": [100, 0], "latch": [860, 0], "opens": "inward"}],
  "windows": [{"from": [900, 2400], "to": [2100, 2400], "sill": 900, "clearance": 600}],
  "radiators": [{"from": [0, 1200], "to": [0, 2000], "depth": 100}]
}
```

- `outline` lists the corners in order, either way round. Every wall runs along x or y.
- Each door, window and radiator has both ends on one wall. All three lists are required, and may
  be empty.
- A door `opens` `inward`, `outward` or `sliding`. An inward one keeps a quarter circle clear of
  furniture, and the others a landing as wide as the door and 600 mm deep.
- Nothing higher than a window's `sill` may stand within its `clearance`, which is 600 by default.
- A swing, a landing or a clearance stops at a wall. Floor counts only if a straight line reaches it
  from the doorway or the window, at right angles to it, without crossing a wall. So a partition
  *shelters* just the floor straight behind it. Radiators and furniture shelter nothing, and a door
  that can't open fully is accepted.
- A door or window is *in a partition* if, straight behind any length of it, the room's floor begins
  again within 300 mm. The room is refused unless it's listed on the partition's other face too,
  straight opposite. Each listing then keeps its own side clear.
  - A door has hinge opposite hinge, and latch opposite latch. Either one listing is `inward` and
    the other `outward`, or both are `sliding`.
  - A window has its ends opposite, in either order, with any `sill` and `clearance`.
  - **Anything thicker than 300 mm isn't taken for a partition.** A door or window in it keeps clear
    only the side on which it's listed.
- A room is refused if a radiator shares any length of its wall with a door, or reaches outside the
  outline. It may end where a door begins, touch the wall opposite, sit under a window, or stand in
  the swing of a door on another wall.

```json
{"sets": [
  {"description": "single bedroom", "route": 450, "items": [
    {"name": "Bed", "width": 900, "depth": 1900, "height": 550, "sideways": true,
     "space": {"one_side": 750, "setback": 400}},
    {"name": "Side table", "width": 400, "depth": 400, "height": 550, "beside": 1},
    {"name": "Wardrobe", "width": 600, "depth": 600, "height": 2000, "space": {"front": 700}}
  ]}
]}
```

- An item's `width` runs along its back, which stands against a wall. With `sideways`, one of its
  sides may be against the wall instead. To have two of an item, list it twice.
- `space` is the standing space that it needs: `front`, `one_side` and `other_side`, each 0 by
  default. The sides are tried both ways round, and begin `setback` from the item's back.
- `beside` is optional, and is the number of an earlier item in the set, counting from 1, that this
  one should [stand next to](#items-that-stand-together). `null` is the same as leaving it out.
- `route` is optional, and is the width of a [walking route](#walking-routes), from 1 to 1,000,000.
- The most demanding set is the one whose furniture and standing spaces add up to the most floor. A
  route adds nothing to that. Of two that tie, it's the one with the wider route, and no route is the
  narrowest. If they still tie, it's the one listed first.

The sizes in examples/ are illustrations, and not any official standard.

## Items that stand together

Once a set has been placed, an item with `beside` is moved next to the one that it names, its *host*:
side touching side, backs in line and facing the same way, whatever `--grid` is. Its own `one_side`
is the side away from the host.

- The first item to name a host takes the side where the host's standing space reaches further, or
  the one at the lower x or y if they're the same. A second takes the other side.
- A file is refused if the number isn't an earlier item's, if the host has a `beside` of its own, or
  if three items name one host.
- It adds nothing to "Asks for", and changes no result, description or exit code. Items without it
  never move to make way.

**An item stays where the search put it if the move would break a rule,** the route included. Its
place by the bed may be in a wardrobe's standing space or a door's swing, for example, or have no
wall behind it. If the host has standing space on that side, give it a `setback` of at least the
item's depth, or the item can never move there.

## Walking routes

A set with a `route` fits only if one *walker*, without leaving the room, can reach every door and
every standing space. If one arrangement has no route, the search goes on to the others. A room with
no door is refused if any set has a route.

- The walker is a square of that width, with its sides along x and y. It slides along x or y by any
  distance, whatever `--grid` is.
- It stays inside the outline, and may touch furniture and radiators but not overlap them. It may
  cross swings, landings, clearances and standing spaces.
- It reaches a standing space when it overlaps it as fully as their sizes allow: along x, the shorter
  of the two lies within the longer, and likewise along y. Each of an item's spaces counts separately.
- It reaches a door when it stands against that wall, and the shorter of walker and doorway lies
  within the longer. So a door that's narrower than the route is no obstacle.
- Furniture may not part two doors. Windows, and items with no standing space, needn't be reached.

**A square is stricter than a person at a diagonal gap.** Two corners that are 400 mm apart along
both x and y leave 565 mm between them. A person could turn and walk through, but a 450 mm square
can't. So a set may not fit where someone could in fact get round it.

The plan draws the line that the walker's centre follows, with a dot where it reaches each door and
standing space, and the key gives its width. The sketch in the report doesn't show it.

## What's proved and what's tested

The proofs begin once the JSON has been decoded and the corners joined into walls. They're about
runs that finish without a panic. src/rules.stet states the rules, for each square millimetre.

**The room.** That every wall has floor on its inner side and none just behind it is **checked on
every call**. From there it's **proved** that every listed door, window and radiator is kept, with
its listed ends and sizes, and faces into the room. It's also **proved** that each swing, landing and
clearance stops at walls just as described above, and that no room is accepted with a radiator that
overlaps a doorway or reaches outside the outline.

**Partitions.** It's **proved** that the check on partitions passes exactly when every door and
window in one is listed on both faces as described above, and that no set is tried in any other
room. So, as is also **proved**, no furniture stands against either side of such a doorway, and
nothing against such a window is higher than the sill that's listed on its side.

**"Fits".** The search only proposes places, and a walk if the set has a route. They're checked on
every call before they can be reported or drawn, and it's **proved** that the check passes exactly
when these rules hold:

- Every item of the set has a place, with its back against a wall, or a side if it may stand sideways.
- No furniture overlaps other furniture or another item's standing space.
- No furniture stands in a door's swing or landing, except on sheltered floor.
- Furniture and standing space are inside the outline, and clear of the radiators.
- Nothing higher than a window's sill stands within its clearance, except on sheltered floor.
- If the set has a route, the walk reaches every door and every standing space. It only slides along
  x or y, and all the way the walker is inside the outline and off the furniture and the radiators.

**"Does not fit".** It's **proved** that a search ends this way only if no arrangement keeps those
rules with each item a whole number of grid steps from one end of its wall. That says nothing of
places between the steps. Sheltered floor counts as usable. The route is one of those rules, and the
proof covers every walk that stops on whole millimetres. Since all sizes are whole, stopping between
them gains nothing, though that isn't proved.

**`beside`.** Items are moved in a step after the search. If anything moves, the arrangement and its
new walk go through the same check. Of that step, it's **proved** that:

- Moving items changes no set's outcome, and an item without `beside` stays where the search put it.
- An item with `beside` either stays there too, or stands next to its host as described above, on
  the side that the rule gives it.
- If moving them all keeps every rule and leaves a route, they're all moved.

Adding `beside` must never change a result, but that also needs the search to ignore it, which is
only **tested**. So is that every placed set goes through this step.

**The verdict.** It's **proved** that:

- Every set that was read is tried, in the room that was read. If any set fits, the room earns the
  description of one whose arrangement passed the check, and no set that was placed is more demanding.
- No set with a route is tried in a room with no door.
- A set is undecided exactly when its search asks for more steps than `--steps` gives.
- The report begins with the verdict. It says that more steps are needed for just the undecided sets
  that could change the description: they rank above all that were placed, and their description
  isn't the one earned. It says so once for each description.
- Once the report is printed, the exit code is 3 if there's such a set, 1 if every set's result is
  "does not fit", and otherwise 0.
- Each set's row gives its own result, with the right grid and route, and each item's row gives the x
  and y that it covers. Printing those rows as tables is only tested.
- The report, the plan and the exit code come from the same searches and moves. What the plan draws
  from them is only tested.

These are only **tested**, mostly against a model that tries every arrangement in small random
rooms. Those have tiles of 1 mm to 600 mm, up to three corners, notches or partitions cut out, and
up to three each of doors, windows and radiators. Those in partitions are listed on both faces.

- That the search ends, and proposes only places that are on the grid and pass the check (6,000
  rooms, and 2,400 with routes). If the check refused one, the command would panic and report nothing.
- That a walk is found exactly when there's one, and passes the check (2,000 rooms).
- That the search itself ignores `beside`, that the moves pass the check, and which items move when
  not all of them can (2,000 rooms, half with routes).
- That the example sets are decided in ordinary bedrooms, 2.2 to 4.2 m each way, within a tenth of
  the default steps (500 rooms).
- Decoding the files, and joining the corners into walls. That no outline fails the check on its
  walls is tried on every loop of up to eight corners on a 4 by 4 grid.
- That a room isn't refused for a radiator that can exist, and that a refusal gives the radiator's
  ends and its fault (1,000 rooms).
- That a refusal for a partition gives the ends of the right door or window (4,000 rooms).
- The rest of the printed report, including the areas, which way each item faces and what's kept
  free. Read back by itself, it has to describe an arrangement that the model allows (1,600 rooms,
  half with routes).
- Both drawings. The plan is read back and compared to the pixel with the listed room and the printed
  measurements (3,200 rooms, half with routes), and the sketch a character at a time (those of 800
  that earn anything). Half of each have `beside`. A swing that a wall cuts short is compared at
  every ninth pixel. Other random rooms test that crowded items' numbers stay apart, that the
  sketch shows a thin partition, and that it draws no item's box over a radiator (400 rooms).
- That the drawn route is one that a walker can follow to every door and standing space. It's read
  back from those plans to the half millimetre, and may not run over a measurement's number.
- That the plan's measurements are clear and on the page, and that each wall's is either drawn by
  that wall or listed. They're read back from those plans, and from 400 rooms of up to 25 m with
  bays, steps and thin partitions. Text sizes are estimates, since the viewer chooses the font.
- On fixed examples only: that a tie goes to the set listed first, how many steps a search takes,
  the other error messages, which refusal comes first, and saving the plan.
