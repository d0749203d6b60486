Bedroom: large double bedroom

The floor is 15.14 m².
Set                   Asks for  Result
large double bedroom  10.63 m²  fits with a 450 mm route
double bedroom         7.91 m²  fits with a 450 mm route
single bedroom         4.63 m²  fits with a 450 mm route

 ←────────────────────────── 4500 ──────────────────────────→
██████████████████████████████████████████████████████████████
█                   ┌────────────┐                 ┌────────┐█
█                   │      6     │                 │    5   │█
█                   └────────────┘                 └────────┘█
█                   ·········································█
█                   ·········································█
█                   ·········································█
█                   ·········································█
█                   ·········································█
█                   ··············┌─────────────────────────┐█
█                       ··········│                         │█
█                 ████  ··········│                         │█
█                 █  █  ··········│                         │█
█·········┌──────┐█   ////////····│                         │█ ↕ 3500
█·········│      │█   ////////····│            1            │█
█·········│      │█   ////////····│                         │█
█·········│      │█   ////////····│                         │█
█·········│   4  │█   ////////····│                         │█
█·········│      │█  █  ··········└─────────────────────────┘█
█·///·····│      │█  █┌────┐      ······················┌───┐█
█·///////·└──────┘█  █│  3 │      ······················│ 2 │█
█ /////////       █  █└────┘      ······················└───┘█
█ //////////      █  █            ······················     █
█ //////////      █  █            ······················     █
██          ███████  █████████████████████████████████████████

· standing space   / door   ░ radiator   ═ window

Measurements are in millimetres. On the plan, x runs right and y runs up.
No.  Item           W x D x H          x             y             Faces  Kept free
1    King-size bed  1500 x 2000 x 550  2500 to 4500  750 to 2250   left   750 to the left, 750 below, 750 above (alongside x 2500 to 4100)
2    Side table     400 x 400 x 550    4100 to 4500  350 to 750    left   -
3    Side table     400 x 400 x 550    1601 to 2001  350 to 750    right  -
4    Wardrobe       1200 x 600 x 2000  700 to 1300   500 to 1700   left   700 to the left
5    Drawers        750 x 450 x 800    3750 to 4500  3050 to 3500  down   700 below
6    Desk           1050 x 500 x 750   1450 to 2500  3000 to 3500  down   800 below
