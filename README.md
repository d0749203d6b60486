# Will the Bed Fit

`bedfit` gives a property listing evidence for the way that it describes a room. Before a website
calls a room a double bedroom, it can check that a double bedroom's furniture really fits there.

You give it the room's measurements, and a set of furniture for each description. It tries to place
each set along the walls, leaving door swings, windows and standing space clear. The room earns the
description of the most demanding set that could be placed, and the evidence is that arrangement,
drawn and measured.

## Checking a room

Run these two commands in this folder. The first builds the program, and the second tests the example
room against three sets of bedroom furniture.

```sh
stet build -o tmp/bedfit
tmp/bedfit examples/back-bedroom.json examples/bedrooms.json --svg tmp/plan.svg
```

It saves a plan to scale in tmp/plan.svg, which a browser can open, and prints this report:

```text
Back bedroom: double bedroom

The floor is 10.18 m².
Set                   Asks for  Result
large double bedroom  10.63 m²  does not fit on a 50 mm grid with a 450 mm route
double bedroom         7.91 m²  fits with a 450 mm route
single bedroom         4.63 m²  fits with a 450 mm route

 ←────────────────────────────── 3400 ──────────────────────────────→
███████████████████════════════════════════███████████████████
█         ┌──────┐┌─────────────────────────┐┌──────┐        █
█         │      ││                         ││      │        █
█         │   3  ││                         ││   2  │        █
█         └──────┘│                         │└──────┘        █
█        ·········│                         │··············· █
█        ·········│                         │··············· █
█        ·········│                         │··············· █
█        ·········│                         │··············· █
█        ·········│                         │··············· █████████
█░░      ·········│            1            │···············         █
█░░      ·········│                         │···············         █
█░░      ·········│                         │···············         █
█░░      ·········│                         │···············         █
█░░      ·········│                         │···············         █
█░░      ·········│                         │···············         █
█░░      ·········│                         │···············         █ ↕ 3100
█░░      ·········│                         │···············         █
█        ·········│                         │···············         █
█        ·········└─────────────────────────┘························█
█                 ···················································█
█                 ···················································█
█                 ···················································█
█                 ···················································█
█  //             ···················································█
█  ////////       ···················································█
█  //////////      ···············           ┌──────────────────────┐█
█  ////////////    ···············           │                      │█
█  /////////////   ┌─────────────┐           │                      │█
█  //////////////  │      5      │           │           4          │█
█  /////////////// │             │           │                      │█
█  /////////////// └─────────────┘           └──────────────────────┘█
███               ████████████████████████████████████████████████████
· standing space   / door   ░ radiator   ═ window

Measurements are in millimetres. On the plan, x runs right and y runs up.
No.  Item        W x D x H          x             y             Faces  Kept free
1    Double bed  1350 x 1900 x 550  850 to 2200   1200 to 3100  down   600 below, 750 to the right, 450 to the left (alongside y 1200 to 2700)
2    Side table  400 x 400 x 550    2200 to 2600  2700 to 3100  down   -
3    Side table  400 x 400 x 550    450 to 850    2700 to 3100  down   -
4    Wardrobe    1200 x 600 x 2000  2200 to 3400  0 to 600      up     700 above
5    Drawers     750 x 450 x 800    900 to 1650   0 to 450      up     700 above
```

The first line is the verdict. "Asks for" is the floor that a set's furniture and standing spaces add
up to. Positions are tried on a grid, so a finer grid may find a place for a set that doesn't fit on
this one. A set whose search runs out of steps is reported as undecided, and needs more steps.

| Option | Meaning |
|-|-|
| `--svg FILE` | Also save a plan to scale, with measurements and any route. The file can't be one of the inputs. |
| `--grid MM` | Try positions this far apart, measured from either end of each wall. The default is 50. |
| `--steps N` | Spend at most this many steps on each set, its route included. The default is 100 million, which takes a few seconds. |

| Exit code | Meaning |
|-|-|
| 0 | The room earned a description, and no more demanding set with another description fits on this grid. |
| 1 | No set fits on this grid. |
| 2 | An option or a file is wrong. |
| 3 | A set that could change the description is undecided. A lesser description may still be earned. |
| 4 | The report or the plan couldn't be written. |

## Writing the two files

Both files are JSON, and every size is in whole millimetres. x runs right and y runs up. Coordinates
go from -500,000 to 500,000, and lengths up to 1,000,000. An unknown field is an error.

### The room

```json
{
  "name": "Spare room",
  "outline": [[0, 0], [3000, 0], [3000, 2400], [0, 2400]],
  "doors": [{"hinge": [100, 0], "latch": [860, 0], "opens": "inward"}],
  "windows": [{"from": [900, 2400], "to": [2100, 2400], "sill": 900, "clearance": 600}],
  "radiators": [{"from": [0, 1200], "to": [0, 2000], "depth": 100}]
}
```

- `outline` lists the corners in order, either way round. Every wall runs along x or y.
- Each door, window and radiator has both ends on one wall. All three lists are required, and may
  be empty.
- A door `opens` `inward`, `outward` or `sliding`. An inward one keeps a quarter circle clear of
  furniture, and the others a landing as wide as the door and 600 mm deep.
- Nothing higher than a window's `sill` may stand within its `clearance`, which is 600 by default.
- A radiator stands out from its wall by its `depth`.

### The furniture

Each set has a `description` that the room can earn, and the `items` that all have to fit for that.

```json
{"sets": [
  {"description": "single bedroom", "route": 450, "items": [
    {"name": "Bed", "width": 900, "depth": 1900, "height": 550, "sideways": true,
     "space": {"one_side": 750, "setback": 400}},
    {"name": "Side table", "width": 400, "depth": 400, "height": 550, "beside": 1},
    {"name": "Wardrobe", "width": 600, "depth": 600, "height": 2000, "space": {"front": 700}}
  ]}
]}
```

- An item's `width` runs along its back, which stands against a wall. With `sideways`, one of its
  sides may be against the wall instead. To have two of an item, list it twice.
- `space` is the standing space that it needs: `front`, `one_side` and `other_side`, each 0 by
  default. The sides are tried both ways round, and begin `setback` from the item's back.
- `beside` is optional, and is the number of an earlier item in the set, counting from 1, that this
  one should [stand next to](#items-that-stand-together). **It's only a preference,** so a set still
  fits if a side table has to stay far from the bed.
- `route` is optional, and is the width of a [walking route](#walking-routes) that has to join every
  door and standing space. **Without it no route is checked,** so the plan may shut a standing space
  in behind a bed.
- For `beside` and `route`, `null` is the same as leaving the field out.

The most demanding set is the one that asks for the most floor, and a route adds nothing to that. Of
two that tie, it's the one with the wider route, and having no route counts as the narrowest. If they
still tie, it's the one listed first.

The sizes in examples/ are illustrations, and not any official standard.

## Fine points

[NOTES.md](NOTES.md) has the smaller rules that aren't given here.

### Walking routes

A set with a `route` fits only if one *walker*, without leaving the room, can reach every door and
every standing space. If one arrangement has no route, the search goes on to the others. A room with
no door is refused if any set has a route.

- The walker is a square of that width, with its sides along x and y. It slides along x or y by any
  distance, whatever `--grid` is.
- It stays inside the outline, and may touch furniture and radiators but not overlap them. It may
  cross swings, landings, clearances and standing spaces.
- It reaches a standing space when it overlaps it as fully as their sizes allow: along x, the shorter
  of the two lies within the longer, and likewise along y. Each of an item's spaces counts separately.
- It reaches a door when it stands against that wall, and the shorter of walker and doorway lies
  within the longer. So a door that's narrower than the route is no obstacle.
- Furniture may not part two doors. Windows, and items with no standing space, needn't be reached.

**A square is stricter than a person at a diagonal gap.** Two corners that are 400 mm apart along
both x and y leave 565 mm between them. A person could turn and walk through, but a 450 mm square
can't. So a set may not fit where someone could in fact get round it.

The plan draws the line that the walker's centre follows, with a dot where it reaches each door and
standing space, and the key gives its width. The sketch in the report doesn't show it.

### Items that stand together

Once a set has been placed, an item with `beside` is moved next to the one that it names, its *host*:
side touching side, backs in line and facing the same way, whatever `--grid` is. Its own `one_side`
is the side away from the host.

- The first item to name a host takes the side where the host's standing space reaches further, or
  the one at the lower x or y if they're the same. A second takes the other side.
- A file is refused if the number isn't an earlier item's, if the host has a `beside` of its own, or
  if three items name one host.
- It adds nothing to "Asks for", and changes no result, description or exit code. Items without it
  never move to make way.

**An item stays where the search put it if the move would break a rule,** the route included. Its
place by the bed may be in a wardrobe's standing space or a door's swing, for example, or have no
wall behind it. If the host has standing space on that side, give it a `setback` of at least the
item's depth, or the item can never move there.

### Sheltered floor

A swing, a landing or a clearance stops at a wall. Floor counts only if a straight line reaches it
from the doorway or the window, at right angles to it, without crossing a wall. So a partition
*shelters* just the floor straight behind it. Radiators and furniture shelter nothing, and a door
that can't open fully is accepted.

### Doors and windows in partitions

A door or window is *in a partition* if, straight behind any length of it, the room's floor begins
again within 300 mm. The room is refused unless it's listed on the partition's other face too,
straight opposite. Each listing then keeps its own side clear.

- A door has hinge opposite hinge, and latch opposite latch. Either one listing is `inward` and the
  other `outward`, or both are `sliding`.
- A window has its ends opposite, in either order, with any `sill` and `clearance`.
- **A door or window that's only partly in a partition is always refused,** and so is one that has a
  step in the face behind it. The other face is where the floor first begins again, so there's no one
  stretch of wall to list it on.
- **Anything thicker than 300 mm isn't taken for a partition.** A door or window in it keeps clear
  only the side on which it's listed.

### Radiators

A room is refused if a radiator shares any length of its wall with a door, or reaches outside the
outline. A radiator may end where a door begins, touch the wall opposite, sit under a window, or stand
in the swing of a door on another wall.

### Numbers on the saved plan

No measurement's number overlaps other text, a wall, another measurement's line or a route's dot. A
number and its line move to make way, and a measurement with no clear place is left off the drawing.
A wall's is then listed under the plan, with its two ends and its length. A standing space's is
always in the table there.

## What's proved and what's only tested

The proofs begin once the JSON has been decoded and the corners joined into walls, and they're about
runs that finish without a panic. src/rules.stet states their rules for each square millimetre.

Two things are **checked on every run,** and the command would panic and report nothing if either
failed. Each wall has to have floor on its inner side and none just behind it, and each arrangement
has to pass a check before it can be reported or drawn.

These things are **proved:**

- **The room is as listed.** Every door, window and radiator is kept, with its listed ends and sizes,
  and faces into the room. Swings, landings and clearances stop at walls as described above. No room
  is accepted with a radiator that overlaps a doorway or reaches outside the outline.
- **"Fits" keeps the rules.** An arrangement passes its check exactly when all of these hold:
  - Every item has a place, with its back against a wall, or a side if it may stand sideways.
  - Furniture and standing space are inside the outline, and clear of radiators and other furniture.
  - Except on sheltered floor, no furniture is in a door's swing or landing, and nothing higher than
    a window's sill is within its clearance.
  - If the set has a route, the walker reaches every door and standing space as described above.
- **"Does not fit" misses nothing on the grid.** A search ends that way only if no arrangement keeps
  those rules with each item a whole number of grid steps from one end of its wall. The proof covers
  walks that stop on whole millimetres, and says nothing of places between the grid's steps.
- **Partitions are clear on both sides.** Their check passes exactly when every door and window in
  one is rightly listed on both faces, and no set is tried otherwise. So no furniture stands against
  either side of such a doorway, and nothing against such a window is higher than that side's sill.
- **Moving items for `beside` changes no set's result.** Only an item with `beside` moves, and only to
  its place by its host. If moving them all keeps every rule, the route included, they all move.
- **The verdict follows from the searches.** Every set is tried, though none with a route is tried in
  a room with no door. If any fits, the room earns the description of one that passed the check, and
  no placed set is more demanding. A set is undecided exactly when its search asks for more steps
  than `--steps` gives.
- **The report and the exit code give that verdict,** and the plan is drawn from the same results.
  The report begins with it, and says once for each description in doubt that more steps are needed.
  Once the report is printed, the exit code is 0, 1 or 3 as in the table above. Each set's row has its
  own result, grid and route, and each item's row has the x and y that it covers.

These things are **only tested,** mostly on thousands of small random rooms, against a slow model
that tries every arrangement:

- The files are decoded and the corners joined into walls correctly, and those walls pass their
  check. A radiator that can exist is accepted, and a refusal names the right radiator, door or window.
- The search ends, and its places are on the grid. Its places and its walk pass the check. The example
  sets are decided in ordinary bedrooms, 2.2 to 4.2 m each way, within a tenth of the default steps.
- The search itself ignores `beside`, every placed set then has its moves made, and they pass the
  check. The right items move when not all of them can.
- The rest of the report is right, including its tables as printed, the areas, which way each item
  faces and what's kept free.
- Both drawings show the listed room and the printed measurements, and a walker can follow the drawn
  route. The tests read the plan back to the pixel, and the sketch a character at a time. A swing
  that a wall cuts short is compared at every ninth pixel.
- The plan's numbers can be read, and each wall's length is either drawn or listed. Text sizes are
  estimates, since the viewer chooses the font.

Only fixed examples test that a tie goes to the set listed first, how many steps a search takes, the
other error messages, which refusal comes first, and saving the plan.

## Working on the code

A change has to pass `stet prove --thorough`, and then `stet test --thorough --scripts`.

| Where | What it does |
|-|-|
| src/main.stet | It runs the command. room.stet and furniture.stet read the two files. |
| src/search.stet | It proposes places for one set, and arrangement.stet checks them against rules.stet. |
| src/assessment.stet | It tries every set, and decides what the room earns. |
| src/report.stet | It writes the report, with the sketch from sketch.stet. |
| src/plan.stet | It writes the SVG. The modules in plan/ say where things go, and the .tests files there read a plan back and check it. |
| src/proofs/ | It holds the lemmas, and the terms that the search's proofs use. None of it runs. |
| src/model/ | It holds the tests' slow model. Start with world.tests, and then rules.tests. |
| src/samples.tests | It has the rooms and helpers that tests share. listings.tests writes their JSON, and printed.tests reads a report back. |
| test/ | It has scripts that run the built program, and the expected output in expected/. |
