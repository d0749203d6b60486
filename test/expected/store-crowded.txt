Store: store

The floor is 2.00 m².
Set    Asks for  Result
store   0.10 m²  fits

 ←──────────────── 2000 ────────────────→
██████████████████████████████████████████
█                                        █
█                                        █
█                                        █
█                                        █
█                                        █
█                                        █ ↕ 1000
█▒▒┌┐▒                                   █
█1▒│3▒                                   █
█▒▒││▒                                   █
█▒▒└┘▒                                   █
██████████████████████████████████████████
· standing space   / door   ░ radiator   ═ window
There's no room to number these items: 2, 4

Measurements are in millimetres. On the plan, x runs right and y runs up.
No.  Item          W x D x H       x           y         Faces  Kept free
1    Folded chair  60 x 450 x 900  0 to 60     0 to 450  up     -
2    Folded chair  60 x 450 x 900  60 to 120   0 to 450  up     -
3    Folded chair  60 x 450 x 900  120 to 180  0 to 450  up     -
4    Folded chair  60 x 450 x 900  180 to 240  0 to 450  up     -
