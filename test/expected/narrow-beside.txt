Narrow room: single bedroom

The floor is 4.48 m².
Set             Asks for  Result
single bedroom   2.79 m²  fits

 ←──────────── 1600 ────────────→
██████████████████████████████████
█      ┌──────┐┌────────────────┐█
█      │      ││                │█
█      │  2   ││                │█
█      └──────┘│                │█
█  ············│                │█
█  ············│                │█
█  ············│                │█
█  ············│                │█
█  ············│                │█
█  ············│       1        │█
█░░············│                │█
█░░············│                │█
█░░············│                │█
█░░············│                │█
█░░············│                │█ ↕ 2800
█░░············│                │█
█  ············│                │█
█  ············│                │█
█  ············└────────────────┘█
█                                █
█  //                            █
█  ////////                      █
█  //////////                    █
█  ////////////                  █
█  /////////////                 █
█  //////////////                █
█  ///////////////               █
█  ///////////////               █
███               ████████████████
· standing space   / door   ░ radiator   ═ window

Measurements are in millimetres. On the plan, x runs right and y runs up.
No.  Item        W x D x H         x            y             Faces  Kept free
1    Bed         915 x 1900 x 550  685 to 1600  900 to 2800   down   600 to the left (alongside y 900 to 2400)
2    Side table  400 x 400 x 550   285 to 685   2400 to 2800  down   -
