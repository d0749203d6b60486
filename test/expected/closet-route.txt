Closet: dressing room

The floor is 1.80 m².
Set                  Asks for  Result
large dressing room   1.44 m²  does not fit on a 50 mm grid with a 901 mm route
dressing room         1.44 m²  fits with a 900 mm route

 ←───────────────────── 1200 ─────────────────────→
████████████████████████████████████████████████████
█┌────────────────────────────────────────────────┐█
█│                                                │█
█│                                                │█
█│                                                │█
█│                                                │█
█│                                                │█
█│                        1                       │█
█│                                                │█
█│                                                │█
█│                                                │█
█│                                                │█
█│                                                │█
█└────────────────────────────────────────────────┘█
█··················································█
█··················································█
█··················································█
█··················································█ ↕ 1500
█··········////////································█
█··········/////////////···························█
█··········/////////////////·······················█
█··········///////////////////·····················█
█··········/////////////////////···················█
█··········///////////////////////·················█
█··········////////////////////////················█
█··········//////////////////////////··············█
█          ///////////////////////////             █
█          ///////////////////////////             █
█          ////////////////////////////            █
█          ////////////////////////////            █
█          /////////////////////////////           █
█          /////////////////////////////           █
███████████                             ████████████

· standing space   / door   ░ radiator   ═ window

Measurements are in millimetres. On the plan, x runs right and y runs up.
No.  Item      W x D x H          x          y            Faces  Kept free
1    Wardrobe  1200 x 600 x 2000  0 to 1200  900 to 1500  down   600 below
