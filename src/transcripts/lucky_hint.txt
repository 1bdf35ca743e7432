FIND THE HIDDEN PLUG: case 31, easy

"It runs forever," says the inventor, "on nothing at all!" Yet by the posted
figures it loses 43 W. One part is wired to the wall, and every other passes
on what it receives, less its loss. Your meter is good for 7 readings, and
can't reach a caged belt. Find the cheat, and prove it.

+- A -------+         +- B -------+         +- C -------+
| Axle      |<###(1)##| Bellows   |---(3)-->| Cam       |
| loses 5 W |  caged  | loses 2 W |         | loses 1 W |
+-----------+         +-----------+         +-----------+
   |                     ^                     |
  (2)                   (4)                   (5)
   v                     |                     v
+- D -------+         +- E -------+         +- F -------+
| Drum      |---(6)-->| Eccentric |<---(8)--| Flywheel  |
| loses 9 W |         | loses 4 W |         | loses 7 W |
+-----------+         +-----------+         +-----------+
   |                                           ^
  (7)                                         (9)
   v                                           |
+- G -------+         +- H -------+         +- I -------+
| Governor  |--(10)-->| Hub       |--(11)-->| Idler     |
| loses 2 W |         | loses 5 W |         | loses 8 W |
+-----------+         +-----------+         +-----------+

read 3 7         meter these belts, for one reading each
boundary A B E   total the power around these parts, for free
accuse E 3 7     name the cheat and cite your readings (or: accuse E all)
rehearse E 3 7   try out an accusation, once a case, and play on
map, notes       look at the machine, or at your readings and boundaries
score            see your points: spare readings add, and hints take away
hint, help, quit

Readings left: 7 of 7. Suspects: A B C D E F G H I

Meter on belt 2, A to D: 94 W
Meter on belt 3, B to C: 33 W
Meter on belt 5, C to F: 32 W
Meter on belt 8, F to E: 65 W
Meter on belt 9, I to F: 40 W
Meter on belt 10, G to H: 53 W
Readings left: 1 of 7. Suspects: A B C D E F G H I

Boundary around A B D E G
  in    belt 8, F to E       65 W
  out   belt 3, B to C       33 W
  out   belt 10, G to H      53 W
  lost  as posted            22 W
  out + lost - in            43 W
43 W come from nowhere. The plug is inside.
Readings left: 1 of 7. Suspects: A B D E G

Only luck can prove it now. Try:
  read 7

Meter on belt 7, D to G: 55 W
Readings left: 0 of 7. Suspects: A B D E G

Boundary around G
  in    belt 7, D to G       55 W
  out   belt 10, G to H      53 W
  lost  as posted             2 W
  out + lost - in             0 W
The books balance. The plug is outside.
Readings left: 0 of 7. Suspects: A B D E

Boundary around A B D E
  in    belt 8, F to E       65 W
  out   belt 3, B to C       33 W
  out   belt 7, D to G       55 W
  lost  as posted            20 W
  out + lost - in            43 W
43 W come from nowhere. The plug is inside.
Readings left: 0 of 7. Suspects: A B D E

This case can't be proved now.

Hints taken: 2. A proof now would score 30 at most.

To play this case again: --level easy --case 31
