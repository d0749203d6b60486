Lobby: dressing room

The floor is 1.92 m².
Set                  Asks for  Result
large dressing room   0.96 m²  does not fit on a 50 mm grid with a 801 mm route
dressing room         0.96 m²  fits with a 800 mm route

 ←──────── 1200 ────────→
    ██████████████████
    █┌──────────────┐█
    █│              │█
    █│              │█
    █│       1      │█
    █│              │█
    █└──────────────┘█
    █················█
    █················█
█████················█████
█    ················    █ ↕ 1900
█    ················    █
█    //////··········    █
█    /////////           █
█    ////////////        █
█    /////////////       █
█    //////////////      █
█    ///////////////     █
█    ////////////////    █
█    ////////////////    █
█████                █████
· standing space   / door   ░ radiator   ═ window

Measurements are in millimetres. On the plan, x runs right and y runs up.
No.  Item      W x D x H         x            y             Faces  Kept free
1    Wardrobe  800 x 600 x 2000  200 to 1000  1300 to 1900  down   600 below
