Back bedroom: double bedroom

The floor is 10.18 m².
Set                   Asks for  Result
large double bedroom  10.63 m²  does not fit on a 50 mm grid with a 450 mm route
double bedroom         7.91 m²  fits with a 450 mm route
single bedroom         4.63 m²  fits with a 450 mm route

 ←────────────────────────────── 3400 ──────────────────────────────→
███████████████████════════════════════════███████████████████
█         ┌──────┐┌─────────────────────────┐┌──────┐        █
█         │      ││                         ││      │        █
█         │   3  ││                         ││   2  │        █
█         └──────┘│                         │└──────┘        █
█        ·········│                         │··············· █
█        ·········│                         │··············· █
█        ·········│                         │··············· █
█        ·········│                         │··············· █
█        ·········│                         │··············· █████████
█░░      ·········│            1            │···············         █
█░░      ·········│                         │···············         █
█░░      ·········│                         │···············         █
█░░      ·········│                         │···············         █
█░░      ·········│                         │···············         █
█░░      ·········│                         │···············         █
█░░      ·········│                         │···············         █ ↕ 3100
█░░      ·········│                         │···············         █
█        ·········│                         │···············         █
█        ·········└─────────────────────────┘························█
█                 ···················································█
█                 ···················································█
█                 ···················································█
█                 ···················································█
█  //             ···················································█
█  ////////       ···················································█
█  //////////      ···············           ┌──────────────────────┐█
█  ////////////    ···············           │                      │█
█  /////////////   ┌─────────────┐           │                      │█
█  //////////////  │      5      │           │           4          │█
█  /////////////// │             │           │                      │█
█  /////////////// └─────────────┘           └──────────────────────┘█
███               ████████████████████████████████████████████████████
· standing space   / door   ░ radiator   ═ window

Measurements are in millimetres. On the plan, x runs right and y runs up.
No.  Item        W x D x H          x             y             Faces  Kept free
1    Double bed  1350 x 1900 x 550  850 to 2200   1200 to 3100  down   600 below, 750 to the right, 450 to the left (alongside y 1200 to 2700)
2    Side table  400 x 400 x 550    2200 to 2600  2700 to 3100  down   -
3    Side table  400 x 400 x 550    450 to 850    2700 to 3100  down   -
4    Wardrobe    1200 x 600 x 2000  2200 to 3400  0 to 600      up     700 above
5    Drawers     750 x 450 x 800    900 to 1650   0 to 450      up     700 above
