Bedroom: large double bedroom

The floor is 15.55 m².
Set                   Asks for  Result
large double bedroom  10.63 m²  fits with a 450 mm route
double bedroom         7.91 m²  fits with a 450 mm route
single bedroom         4.63 m²  fits with a 450 mm route

 ←────────────────────────── 4500 ──────────────────────────→
██████████████████████████████████████████████████████████████
█                              ┌────────────┐┌──────────────┐█
█                              │      6     ││              │█
█                              └────────────┘│       4      │█
█                              ··············└──────────────┘█
█                              ······························█
█                             ·······························█
█                             ·······························█
█                             ·······························█
█                             ·······························█
█                             ····················           █
█                 ██··········┌──────────────────┐·········· █
█                 ██··········│                  │·········· █
█              ///  ////////··│                  │·········· █ ↕ 3500
█           //////  ////////··│                  │·········· █
█         ////////  ////////··│                  │·········· █
█        /////////  ////////··│                  │·········· █
█       //////////  ////////··│        1         │·········· █
█  ·········┌────┐██··········│                  │·········· █
█ ///·······│    │██··········│                  │·········· █
█ ///////···│  5 │██··········│                  │·········· █
█ /////////·│    │██··········│                  │·········· █
█ //////////└────┘██    ┌────┐│                  │┌───┐      █
█ //////////      ██    └──2─┘└──────────────────┘└─3─┘      █
██          ██████████████████████████████████████████████████

· standing space   / door   ░ radiator   ═ window

Measurements are in millimetres. On the plan, x runs right and y runs up.
No.  Item           W x D x H          x             y             Faces  Kept free
1    King-size bed  1500 x 2000 x 550  2150 to 3650  0 to 2000     up     750 above, 750 to the left, 750 to the right (alongside y 400 to 2000)
2    Side table     400 x 400 x 550    1750 to 2150  0 to 400      up     -
3    Side table     400 x 400 x 550    3650 to 4050  0 to 400      up     -
4    Wardrobe       1200 x 600 x 2000  3300 to 4500  2900 to 3500  down   700 below
5    Drawers        750 x 450 x 800    850 to 1300   150 to 900    left   700 to the left
6    Desk           1050 x 500 x 750   2250 to 3300  3000 to 3500  down   800 below
