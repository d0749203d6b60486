Bedroom: single bedroom

The floor is 7.24 m².
Set                   Asks for  Result
large double bedroom  10.63 m²  does not fit on a 50 mm grid with a 450 mm route
double bedroom         7.91 m²  does not fit on a 50 mm grid with a 450 mm route
single bedroom         4.63 m²  fits with a 450 mm route

 ←─────────── 2250 ───────────→
████████████████████████████████
█                              █
█             ·········┌──────┐█
 /            ·········│   3  │█
 //////       ·········│      │█
 ////////     ·········└──────┘█
 /////////      ·········┌────┐█
 //////////     ·········│    │█
 //////////     ·········│  4 │█
█               ·········│    │█
█               ·········└────┘█
█     ····················     █
║     ····················     █ ↕ 3220
║     ····················┌───┐█
║     ····················│ 2 │█
║     ····················└───┘█
║     ┌───────────────────────┐█
║     │                       │█
║     │           1           │█
║     │                       │█
█     └───────────────────────┘█
█         ░░░░░░░░░░░          █
████████████████████████████████

· standing space   / door   ░ radiator   ═ window

Measurements are in millimetres. On the plan, x runs right and y runs up.
No.  Item        W x D x H         x             y             Faces  Kept free
1    Single bed  900 x 1900 x 550  350 to 2250   100 to 1000   left   750 above (alongside x 350 to 1850)
2    Side table  400 x 400 x 550   1850 to 2250  1000 to 1400  left   -
3    Wardrobe    600 x 600 x 2000  1650 to 2250  2500 to 3100  left   700 to the left
4    Drawers     750 x 450 x 800   1800 to 2250  1750 to 2500  left   700 to the left
