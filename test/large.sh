#!/bin/sh
# Runs the built program, $PROGRAM, at the ends of its ranges. It runs in an empty folder.
set -eu

bedrooms=$(dirname "$0")/../examples/bedrooms.json

# Takes the exit code, the report's first line, and then the arguments.
expect_verdict() {
  expected_code=$1
  expected_line=$2
  shift 2
  code=0
  "$PROGRAM" "$@" --svg plan.svg > out || code=$?
  if [ "$code" != "$expected_code" ] || [ "$(head -n 1 out)" != "$expected_line" ]; then
    echo "$*: expected $expected_code and '$expected_line', but got $code and '$(head -n 1 out)'"
    exit 1
  fi
  grep -qF ">$expected_line<" plan.svg
}

# Prints a bare square room between two coordinates.
square_room() {
  echo "{\"name\": \"Room\", \"outline\": [[$1, $1], [$2, $1], [$2, $2], [$1, $2]],"
  echo ' "doors": [], "windows": [], "radiators": []}'
}

# Gives a room that starts at this coordinate a door in that corner.
with_door() {
  door="{\"hinge\": [$1, $1], \"latch\": [$(($1 + 760)), $1], \"opens\": \"inward\"}"
  sed "s/\"doors\": \[/&$door/"
}

with_route() {
  sed "s/\"items\"/\"route\": $1, &/"
}

# Prints a set of this many crates, each a little wider than the last.
crates() {
  printf '{"sets": [{"description": "store", "items": ['
  for i in $(seq "$1"); do
    [ "$i" = 1 ] || printf ','
    printf '{"name": "Crate", "width": %d, "depth": 500, "height": 500}' $((700 + 7 * i))
  done
  echo ']}]}'
}

# The largest room, and the largest item.
square_room -500000 500000 > largest.json
with_door -500000 < largest.json > entered.json
expect_verdict 0 'Room: large double bedroom' entered.json "$bedrooms"
echo '{"sets": [{"description": "hangar", "items": [
  {"name": "Slab", "width": 1000000, "depth": 1000000, "height": 1000000}]}]}' > slab.json
expect_verdict 0 'Room: hangar' largest.json slab.json

# The widest walker fills the largest room, and the narrowest leaves space.
crates 1 | with_route 1000000 > widest.json
expect_verdict 1 'Room: no description earned' entered.json widest.json
crates 1 | with_route 1 > narrowest.json
expect_verdict 0 'Room: store' entered.json narrowest.json

# A real room is decided on the finest grid.
expect_verdict 0 'Back bedroom: double bedroom' \
  "$(dirname "$0")/../examples/back-bedroom.json" "$bedrooms" --grid 1

# Many items.
square_room 0 50000 > hall.json
crates 100 > hundred.json
expect_verdict 0 'Room: store' hall.json hundred.json
with_door 0 < hall.json > entered.json
sed 's/"height"/"space": {"front": 600}, &/g' hundred.json | with_route 450 > reached.json
expect_verdict 0 'Room: store' entered.json reached.json

# Many beds, each with two side tables. The door's swing keeps the first table from moving.
{
  printf '{"sets": [{"description": "dormitory", "route": 450, "items": ['
  for i in $(seq 1 3 150); do
    [ "$i" = 1 ] || printf ','
    printf '{"name": "Bed", "width": 900, "depth": 1900, "height": 550,
      "space": {"one_side": 800, "other_side": 800, "setback": 400}}'
    printf ', {"name": "Table", "width": 400, "depth": 400, "height": 550, "beside": %d}' $i $i
  done
  echo ']}]}'
} > dormitory.json
expect_verdict 0 'Room: dormitory' entered.json dormitory.json --steps 1000000000
grep -qE '^2 +Table .* 1700 to 2100 +0 to 400 ' out
grep -qE '^148 +Bed .* 48100 to 50000 +37600 to 38500 ' out
grep -qE '^149 +Table .* 49600 to 50000 +37200 to 37600 ' out
grep -qE '^150 +Table .* 49600 to 50000 +38500 to 38900 ' out

# One window faces 5,000 partitions of different lengths, so the room has 20,004 corners.
{
  printf '{"name": "Comb", "outline": [[0, 5000], '
  for i in $(seq 5000); do
    x=$((40 * i))
    y=$((1000 + i * 7919 % 3000))
    printf '[%d, 5000], [%d, %d], [%d, %d], [%d, 5000], ' $x $x $y $((x + 20)) $y $((x + 20))
  done
  echo '[202000, 5000], [202000, 0], [0, 0]], "radiators": [],
    "doors": [{"hinge": [0, 0], "latch": [4000, 0], "opens": "inward"}],
    "windows": [{"from": [0, 0], "to": [201000, 0], "sill": 0, "clearance": 1000000}]}'
} > comb.json
crates 1 > one.json
expect_verdict 0 'Comb: store' comb.json one.json --grid 10000 --steps 1000000000
expect_verdict 0 'Comb: store' comb.json narrowest.json --grid 10000 --steps 1000000000

# Each of its walls is measured in the drawing, or listed under it.
[ "$(grep -cE '^<g transform|>Wall from' plan.svg)" = 20004 ]

# Each partition has a window, which is listed on both faces.
{
  sed '$d' comb.json
  printf '"windows": ['
  for x in $(seq 40 20 200020); do
    [ "$x" = 40 ] || printf ','
    printf '{"from": [%d, 4500], "to": [%d, 4900], "sill": 900}' $x $x
  done
  echo ']}'
} > glazed.json
expect_verdict 0 'Comb: store' glazed.json one.json --grid 10000 --steps 1000000000

# A hard search stops when it has used the default number of steps.
square_room 0 3000 > small.json
crates 14 > fourteen.json
expect_verdict 3 'Room: undecided' small.json fourteen.json
