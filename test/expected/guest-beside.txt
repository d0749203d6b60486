Guest room: double bedroom

The floor is 7.75 m².
Set             Asks for  Result
double bedroom   5.17 m²  fits with a 450 mm route

 ←───────────────────────────── 3300 ─────────────────────────────→
████████████████████████████████████████████████████████████████████
█        ······························                            █
█        ······························                            █
█┌─────┐ ······························                            █
█│  3  │ ······························                            █
█└─────┘ ······························                            █
█┌────────────────────────────────────┐············                █
█│                                    │············                █
█│                                    │············                █
█│                                    │············                █
█│                                    │············                █
█│                                    │············                █
█│                  1                 │············                █
█│                                    │············                █ ↕ 2350
█│                                    │············                █
█│                                    │············                █
█│                                    │············          //////
█│                                    │············       /////////
█│                                    │············     ///////////
█└────────────────────────────────────┘············   /////////////
█┌──────┐······························              //////////////
█│   2  │······························             ///////////////
█│      │······························             ///////////////
█└──────┘······························             ///////////////
█        ······························                            █
████████████████████████████████████████████████████████████████████
· standing space   / door   ░ radiator   ═ window

Measurements are in millimetres. On the plan, x runs right and y runs up.
No.  Item        W x D x H          x          y             Faces  Kept free
1    Bed         1350 x 1900 x 550  0 to 1900  500 to 1850   right  600 to the right, 500 above, 500 below (alongside x 400 to 1900)
2    Cabinet     450 x 400 x 600    0 to 400   50 to 500     right  -
3    Side table  350 x 350 x 550    0 to 350   1850 to 2200  right  -
