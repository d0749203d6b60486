{
  "sets": [
    {
      "description": "single bedroom",
      "route": 450,
      "items": [
        {"name": "Single bed", "width": 900, "depth": 1900, "height": 550, "sideways": true,
         "space": {"one_side": 750, "setback": 400}},
        {"name": "Side table", "width": 400, "depth": 400, "height": 550, "beside": 1},
        {"name": "Wardrobe", "width": 600, "depth": 600, "height": 2000, "space": {"front": 700}},
        {"name": "Drawers", "width": 750, "depth": 450, "height": 800, "space": {"front": 700}}
      ]
    },
    {
      "description": "double bedroom",
      "route": 450,
      "items": [
        {"name": "Double bed", "width": 1350, "depth": 1900, "height": 550,
         "space": {"front": 600, "one_side": 750, "other_side": 450, "setback": 400}},
        {"name": "Side table", "width": 400, "depth": 400, "height": 550, "beside": 1},
        {"name": "Side table", "width": 400, "depth": 400, "height": 550, "beside": 1},
        {"name": "Wardrobe", "width": 1200, "depth": 600, "height": 2000, "space": {"front": 700}},
        {"name": "Drawers", "width": 750, "depth": 450, "height": 800, "space": {"front": 700}}
      ]
    },
    {
      "description": "large double bedroom",
      "route": 450,
      "items": [
        {"name": "King-size bed", "width": 1500, "depth": 2000, "height": 550,
         "space": {"front": 750, "one_side": 750, "other_side": 750, "setback": 400}},
        {"name": "Side table", "width": 400, "depth": 400, "height": 550, "beside": 1},
        {"name": "Side table", "width": 400, "depth": 400, "height": 550, "beside": 1},
        {"name": "Wardrobe", "width": 1200, "depth": 600, "height": 2000, "space": {"front": 700}},
        {"name": "Drawers", "width": 750, "depth": 450, "height": 800, "space": {"front": 700}},
        {"name": "Desk", "width": 1050, "depth": 500, "height": 750, "space": {"front": 800}}
      ]
    }
  ]
}
