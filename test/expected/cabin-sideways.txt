Cabin: single bedroom

The floor is 4.16 m².
Set             Asks for  Result
single bedroom   2.76 m²  fits

 ←──────────── 1600 ────────────→
██████████████████████████████████
█░░░░░░░░░░░░░░░░░░░░░░░░░░░░░░░░█
█┌────────────────┐            ░░█
█│                │            ░░█
█│                │            ░░█
█│                │              █
█│                │··············█
█│                │··············█
█│                │··············█
█│                │··············█
█│                │··············█
█│        1       │··············█
█│                │··············█
█│                │··············█
█│                │··············█ ↕ 2605
█│                │··············█
█│                │··············█
█│                │··············█
█│                │··············█
█│                │··············█
█└────────────────┘··············█
█        ///////////////         █
█        ///////////////         █
█        ///////////////         █
█        ///////////////         █
█        ///////////////         █
█        ///////////////         █
█████████               ██████████

· standing space   / door   ░ radiator   ═ window

Measurements are in millimetres. On the plan, x runs right and y runs up.
No.  Item  W x D x H         x            y             Faces  Kept free
1    Bed   900 x 1900 x 550  -800 to 100  -700 to 1200  down   700 to the right (alongside y -700 to 800)
