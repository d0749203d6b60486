Attic: bunk room
More steps are needed to decide on "locker room".

The floor is 3.90 m².
Set          Asks for  Result
locker room   2.60 m²  undecided after 100,000 steps
bunk room     1.71 m²  fits

 ←─────────── 1500 ───────────→
████████████████████████████████
█          ██┌────────────────┐█
█          ██│                │█
█          ██│                │█
█          ██│                │█
█          ██│                │█
█          ██│                │█
█          ██│                │█
█          ██│                │█
█          ██│                │█
█          ██│        1       │█
█          ██│                │█
█          ██│                │█
█          ██│                │█
█          ██│                │█ ↕ 2700
█          ██│                │█
█            │                │█
█            │                │█
█            │                │█
█            └────────────────┘█
█                           // █
█                     //////// █
█                   ////////// █
█                 //////////// █
█                ///////////// █
█               ////////////// █
█              /////////////// █
█              /////////////// █
███████████████               ██
· standing space   / door   ░ radiator   ═ window

Measurements are in millimetres. On the plan, x runs right and y runs up.
No.  Item      W x D x H          x            y            Faces  Kept free
1    Bunk bed  900 x 1900 x 1600  600 to 1500  800 to 2700  down   -
