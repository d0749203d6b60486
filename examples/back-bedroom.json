{
  "name": "Back bedroom",
  "outline": [[0, 0], [3400, 0], [3400, 2200], [3000, 2200], [3000, 3100], [0, 3100]],
  "doors": [{"hinge": [100, 0], "latch": [860, 0], "opens": "inward"}],
  "windows": [{"from": [900, 3100], "to": [2100, 3100], "sill": 900}],
  "radiators": [{"from": [0, 1400], "to": [0, 2200], "depth": 100}]
}
