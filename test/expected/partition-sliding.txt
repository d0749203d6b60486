Divided room: single bedroom

The floor is 10.96 m².
Set             Asks for  Result
single bedroom   4.63 m²  fits with a 450 mm route

 ←─────────────────────────────── 3500 ───────────────────────────────→
████████████████████████████████████████████████████████████████████████
█                                                                      █
█                                                                      █
█                                                                      █
█                                            ··············┌──────────┐█
█                                            ··············│          │█
█                                            ··············│          │█
█                                            ··············│     3    │█
█                                            ··············│          │█
█                          ██                ··············└──────────┘█
█              ////////////  ////////////                              █
█              ////////////  ////////////··························    █
█              ////////////  ////////////··························    █
█              ////////////  ////////////··························    █
█              ////////////  ////////////··························    █
█              ////////////  ////////////··························    █
█              ////////////  ////////////··························    █
█              ////////////  ////////////··························    █ ↕ 3200
█                          ██┌────────────────────────────────────┐    █
█                  ┌──────┐██│                                    │    █
█                  │      │██│                                    │    █
█                  │   2  │██│                                    │    █
█                  └──────┘██│                  1                 │    █
█                          ║║│                                    │    █
█   ··············┌───────┐║║│                                    │    █
█  //·············│       │║║│                                    │    █
█  ////////·······│       │║║└────────────────────────────────────┘    █
█  //////////·····│   4   │║║                                          █
█  ////////////···│       │║║                                          █
█  /////////////··│       │║║                                          █
█  //////////////·└───────┘║║                                          █
█  ///////////////         ██                                          █
█  ///////////////         ██                                          █
███               ██████████████████████████████████████████████████████
· standing space   / door   ░ radiator   ═ window

Measurements are in millimetres. On the plan, x runs right and y runs up.
No.  Item        W x D x H         x             y             Faces  Kept free
1    Single bed  900 x 1900 x 550  1400 to 3300  600 to 1500   right  750 above (alongside x 1800 to 3300)
2    Side table  400 x 400 x 550   900 to 1300   1000 to 1400  left   -
3    Wardrobe    600 x 600 x 2000  2900 to 3500  2300 to 2900  left   700 to the left
4    Drawers     750 x 450 x 800   850 to 1300   200 to 950    left   700 to the left
