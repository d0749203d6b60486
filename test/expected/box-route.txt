Box room: single bedroom

The floor is 6.51 m².
Set             Asks for  Result
single bedroom   4.17 m²  fits with a 500 mm route

 ←───────────────── 2100 ─────────────────→
███████████████████══════════════════███████
█┌──────────┐··············                █
█│          │··············                █
█│          │··············                █
█│          │··············                █
█│          │··············                █
█│          │··············                █
█│     2    │··············                █
█│          │··············                █
█│          │··············                █
█│          │··············                █
█│          │··············                █
█└──────────┘··············                █
█          ············┌────────────────┐  █
█          ············│                │  █
█          ············│                │  █
█          ············│                │  █ ↕ 3100
█          ············│                │  █
█          ············│                │░░█
█          ············│                │░░█
█          ············│                │░░█
█          ············│                │░░█
█          ············│        1       │░░█
█          ············│                │░░█
█          ··//////····│                │  █
█         /////////····│                │  █
█      ////////////····│                │  █
█     /////////////····│                │  █
█    //////////////    │                │  █
█   ///////////////    │                │  █
█  ////////////////    │                │  █
█  ////////////////    └────────────────┘  █
███                █████████████████████████
· standing space   / door   ░ radiator   ═ window

Measurements are in millimetres. On the plan, x runs right and y runs up.
No.  Item      W x D x H          x             y             Faces  Kept free
1    Bed       900 x 1900 x 550   1100 to 2000  0 to 1900     up     600 to the left (alongside y 400 to 1900)
2    Wardrobe  1200 x 600 x 2000  0 to 600      1900 to 3100  right  700 to the right
