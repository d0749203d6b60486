{
  "name": "Box room",
  "outline": [[0, 0], [2100, 0], [2100, 1950], [0, 1950]],
  "doors": [{"hinge": [50, 0], "latch": [810, 0], "opens": "inward"}],
  "windows": [{"from": [600, 1950], "to": [1500, 1950], "sill": 900}],
  "radiators": [{"from": [2100, 600], "to": [2100, 1200], "depth": 100}]
}
