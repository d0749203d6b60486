Nook: linen room

The floor is 1.80 m².
Set            Asks for  Result
store           1.44 m²  does not fit on a 50 mm grid
linen room      1.44 m²  fits
dressing room   1.44 m²  fits

 ←───────────────────── 1200 ─────────────────────→
█████████████═════════════════════════██████████████
█┌────────────────────────────────────────────────┐█
█│                                                │█
█│                                                │█
█│                                                │█
█│                                                │█
█│                                                │█
█│                        1                       │█
█│                                                │█
█│                                                │█
█│                                                │█
█│                                                │█
█│                                                │█
█└────────────────────────────────────────────────┘█
█··················································█
█··················································█
█··················································█
█··················································█ ↕ 1500
█··········////////································█
█··········/////////////···························█
█··········/////////////////·······················█
█··········///////////////////·····················█
█··········/////////////////////···················█
█··········///////////////////////·················█
█··········////////////////////////················█
█··········//////////////////////////··············█
█          ///////////////////////////             █
█          ///////////////////////////             █
█          ////////////////////////////            █
█          ////////////////////////////            █
█          /////////////////////////////           █
█          /////////////////////////////           █
███████████                             ████████████

· standing space   / door   ░ radiator   ═ window

Measurements are in millimetres. On the plan, x runs right and y runs up.
No.  Item   W x D x H         x          y            Faces  Kept free
1    Chest  1200 x 600 x 900  0 to 1200  900 to 1500  down   600 below
