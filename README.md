# Will the Bed Fit

`bedfit` tests a room against sets of furniture, leaving door swings, windows and standing space
clear. It reports the most demanding set that it could place, and draws the arrangement as evidence.

    stet build -o tmp/bedfit
    tmp/bedfit examples/back-bedroom.json examples/bedrooms.json --svg tmp/plan.svg

The report begins like this, and goes on to a sketch and a table of measurements
([all of it](test/back-bedroom.txt)):

    Back bedroom: double bedroom

    The floor is 10.18 m².
    Set                   Asks for  Result
    large double bedroom  10.63 m²  does not fit on a 50 mm grid
    double bedroom         7.91 m²  fits
    single bedroom         4.63 m²  fits

| Option | Meaning |
|-|-|
| `--svg FILE` | Also save a plan to scale, with measurements |
| `--grid MM` | The distance between the positions tried along a wall, from either end. 50 by default |
| `--steps N` | The most steps to spend on each set. 100 million by default, which takes a few seconds |

| Exit code | Meaning |
|-|-|
| 0 | The room earned a description, and no more demanding set with another description fits on this grid |
| 1 | No set fits on this grid |
| 2 | An option or a file is wrong |
| 3 | Undecided: a set that could change the description ran out of steps. A lesser one may still be earned |
| 4 | The report or the plan couldn't be written |

Two things are **not checked**:

- **A walking route.** Nothing says that you can get from the door to each standing space, so a plan
  may put one behind a bed.
- **Items that stand together.** Each is placed by itself, so a side table may end up far from the
  bed.

## The two files

Both are JSON, in whole millimetres. x runs right and y runs up. Coordinates go from -500,000 to
500,000, and lengths up to 1,000,000. An unknown field is an error.

```json
{
  "name": "Spare room",
  "outline": [[0, 0], [3000, 0], [3000, 2400], [0, 2400]],
  "doors": [{"hinge": [100, 0], "latch": [860, 0], "opens": "inward"}],
  "windows": [{"from": [900, 2400], "to": [2100, 2400], "sill": 900, "clearance": 600}],
  "radiators": [{"from": [0, 1200], "to": [0, 2000], "depth": 100}]
}
```

- `outline` lists the corners in order, either way round. Every wall runs along x or y.
- Each door, window and radiator has both ends on one wall. All three lists are required, and may
  be empty.
- A door `opens` `inward`, `outward` or `sliding`. An inward one keeps a quarter circle clear of
  furniture, and the others a landing as wide as the door and 600 mm deep.
- Nothing higher than a window's `sill` may stand within its `clearance`, which is 600 by default.
- A swing, a landing or a clearance stops at a wall. Floor counts only if a straight line reaches it
  from the doorway or the window, at right angles to it, without crossing a wall. So a partition
  *shelters* just the floor straight behind it. Radiators and furniture shelter nothing, and a door
  that can't open fully is accepted.
- A room is refused if a radiator shares any length of its wall with a door, or reaches outside the
  outline. It may end where a door begins, touch the wall opposite, sit under a window, or stand in
  the swing of a door on another wall.

```json
{"sets": [
  {"description": "single bedroom", "items": [
    {"name": "Bed", "width": 900, "depth": 1900, "height": 550, "sideways": true,
     "space": {"one_side": 750, "setback": 400}},
    {"name": "Wardrobe", "width": 600, "depth": 600, "height": 2000, "space": {"front": 700}}
  ]}
]}
```

- An item's `width` runs along its back, which stands against a wall. With `sideways`, one of its
  sides may be against the wall instead. To have two of an item, list it twice.
- `space` is the standing space that it needs: `front`, `one_side` and `other_side`, each 0 by
  default. The sides are tried both ways round, and begin `setback` from the item's back.
- The most demanding set is the one whose furniture and standing spaces add up to the most floor.
  Of two that tie, it's the one listed first.

The sizes in examples/ are illustrations, and not any official standard.

## What's proved and what's tested

The proofs begin once the JSON has been decoded and the corners joined into walls. They're about
runs that finish without a panic. src/rules.stet states the rules, for each square millimetre.

**The room.** That every wall has floor on its inner side and none just behind it is **checked on
every call**. From there it's **proved** that every listed door, window and radiator is kept, with
its listed ends and sizes, and faces into the room. It's also **proved** that each door and window
leaves out exactly the floor that a wall shelters, and that no room is accepted with a radiator that
overlaps a doorway or reaches outside the outline.

**"Fits".** The search only proposes places. They're checked on every call before they can be
reported or drawn, and it's **proved** that the check passes exactly when these rules hold:

- Every item of the set has a place, with its back against a wall, or a side if it may stand sideways.
- No furniture overlaps other furniture or another item's standing space.
- No furniture stands in a door's swing or landing, except on sheltered floor.
- Furniture and standing space are inside the outline, and clear of the radiators.
- Nothing higher than a window's sill stands within its clearance, except on sheltered floor.

**"Does not fit".** It's **proved** that a search ends this way only if no arrangement keeps those
rules with each item a whole number of grid steps from one end of its wall. That says nothing of
places between the steps. Sheltered floor counts as usable.

**The verdict.** It's **proved** that:

- Every set that was read is tried, in the room that was read. The one that's awarded has such an
  arrangement, and no other set that was placed is more demanding. If any set was placed, one is
  awarded.
- A search starts with the steps that `--steps` gives, and ends as undecided exactly when it asks
  for more than it has left.
- The printed report begins with the verdict, which names just the undecided sets that rank above
  all that were placed, and whose description isn't the one earned. Once the report is printed, the
  exit code is 3 exactly when there's such a set, 1 exactly when every set does not fit, and
  otherwise 0.
- The rows that are made for the report's tables give each set's own outcome, the grid on which it
  doesn't fit, and the x and y that each item covers. The report, the plan and the exit code come
  from the same searches.

These are only **tested**, mostly against a model that tries every arrangement in small random
rooms. Those have tiles of 1 mm to 600 mm, up to three corners, notches or partitions cut out, and
up to three each of doors, windows and radiators.

- That the search ends, and proposes only places that are on the grid and pass the check (6,000
  rooms). If the check refused one, the command would panic and report nothing.
- Decoding the files, and joining the corners into walls. That no outline fails the check on its
  walls is tried on every loop of up to eight corners on a 4 by 4 grid.
- That a room isn't refused for a radiator that can exist, and that a refusal gives the radiator's
  ends and its fault (1,000 rooms).
- The rest of the printed report, including the areas, which way each item faces and what's kept
  free. Read back by itself, it has to describe an arrangement that the model allows (800 rooms).
- Both drawings. The plan is read back and compared to the pixel with the listed room and the printed
  measurements (800 rooms), and the sketch a character at a time (those of 400 that earn anything).
  A swing that a wall cuts short is compared at every ninth pixel. Other random rooms test that
  crowded items' numbers stay apart, and that the sketch shows a thin partition.
- On fixed examples only: that a tie goes to the set listed first, how many steps a search takes,
  the other error messages, and saving the plan.
