Spare room: single bedroom

The floor is 5.94 m².
Set             Asks for  Result
single bedroom   4.90 m²  fits with a 450 mm route

 ←──────── 1800 ────────→
███████════════════███████
█┌───────────┐┌───┐····  █
█│           ││ 3 │····  █
█│           │└───┘····  █
█│           │·········· █
█│           │·········· █
█│           │·········· █
█│     2     │·········· █
█│           │·········· █
█│           │·········· █
█│           │·········· █
█│           │·········· █
█│           │·········· █ ↕ 3300
█└───────────┘·········· █
█························█
█························█
█························█
█            ············█
█ /////      ············█
█ ////////   ┌──────────┐█
█ /////////  │          │█
█ ////////// │     1    │█
█ ////////// └──────────┘█
██          ██████████████
· standing space   / door   ░ radiator   ═ window

Measurements are in millimetres. On the plan, x runs right and y runs up.
No.  Item      W x D x H         x            y             Faces  Kept free
1    Wardrobe  900 x 600 x 2000  900 to 1800  0 to 600      up     700 above
2    Bed       915 x 1900 x 550  35 to 950    1400 to 3300  down   450 below, 750 to the right (alongside y 1400 to 2900)
3    Cabinet   380 x 400 x 600   950 to 1330  2900 to 3300  down   500 below, 300 to the right
