FIND THE HIDDEN PLUG: case 6, easy

"It runs forever," says the inventor, "on nothing at all!" Yet by the posted
figures it loses 45 W. One part is wired to the wall, and every other passes
on what it receives, less its loss. Your meter is good for 7 readings, and
can't reach a caged belt. Find the cheat, and prove it.

+- A -------+         +- B -------+         +- C -------+
| Axle      |---(1)-->| Bellows   |---(3)-->| Cam       |
| loses 8 W |         | loses 4 W |         | loses 3 W |
+-----------+         +-----------+         +-----------+
   ^                                           |
  (2) caged                                   (4)
   #                                           v
+- D -------+         +- E -------+         +- F -------+
| Drum      |---(5)-->| Eccentric |<---(7)--| Flywheel  |
| loses 3 W |         | loses 8 W |         | loses 6 W |
+-----------+         +-----------+         +-----------+
   ^                     |                     ^
  (6)                   (8)                   (9)
   |                     v                     |
+- G -------+         +- H -------+         +- I -------+
| Governor  |<--(10)--| Hub       |--(11)-->| Idler     |
| loses 3 W |         | loses 1 W |         | loses 9 W |
+-----------+         +-----------+         +-----------+

read 3 7         meter these belts, for one reading each
boundary A B E   total the power around these parts, for free
accuse E 3 7     name the cheat and cite your readings (or: accuse E all)
rehearse E 3 7   try out an accusation, once a case, and play on
map, notes       look at the machine, or at your readings and boundaries
score            see your points: spare readings add, and hints take away
hint, help, quit

Readings left: 7 of 7. Suspects: A B C D E F G H I

Boundary around F G H I
  in    belt 4, C to F     unread
  in    belt 8, E to H     unread
  out   belt 6, G to D     unread
  out   belt 7, F to E     unread
  lost  as posted            19 W
  out + lost - in, so far    19 W
Undecided. To close the books: read 4 6 7 8
Readings left: 7 of 7. Suspects: A B C D E F G H I

Meter on belt 4, C to F: 25 W
Meter on belt 6, G to D: 65 W
Meter on belt 7, F to E: 25 W
Meter on belt 8, E to H: 84 W
Boundary around F G H I
  in    belt 4, C to F       25 W
  in    belt 8, E to H       84 W
  out   belt 6, G to D       65 W
  out   belt 7, F to E       25 W
  lost  as posted            19 W
  out + lost - in             0 W
The books balance. The plug is outside.
Readings left: 3 of 7. Suspects: A B C D E

Meter on belt 5, D to E: 22 W
Readings left: 2 of 7. Suspects: A B C D E

Boundary around E
  in    belt 5, D to E       22 W
  in    belt 7, F to E       25 W
  out   belt 8, E to H       84 W
  lost  as posted             8 W
  out + lost - in            45 W
45 W come from nowhere. The plug is inside.
Readings left: 2 of 7. Only E is left to accuse.

You accuse the Eccentric, citing belts 5 7 8.

Boundary around E
  in    belt 5, D to E       22 W
  in    belt 7, F to E       25 W
  out   belt 8, E to H       84 W
  lost  as posted             8 W
  out + lost - in            45 W
45 W come from nowhere. The plug is inside.

+- A -------+         +- B -------+         +- C -------+
| Axle      |---(1)-->| Bellows   |---(3)-->| Cam       |
| loses 8 W |   32 W  | loses 4 W |   28 W  | loses 3 W |
+-----------+         +-----------+         +-----------+
   ^                                           |
  (2) 40 W                                    (4) 25 W
   #                                           v
+- D -------+         +- E -------+         +- F -------+
| Drum      |---(5)-->| Eccentric |<---(7)--| Flywheel  |
| loses 3 W |   22 W  | loses 8 W |   25 W  | loses 6 W |
+-----------+         +- PLUGGED -+         +-----------+
   ^                     |                     ^
  (6) 65 W              (8) 84 W              (9) 6 W
   |                     v                     |
+- G -------+         +- H -------+         +- I -------+
| Governor  |<--(10)--| Hub       |--(11)-->| Idler     |
| loses 3 W |   68 W  | loses 1 W |   15 W  | loses 9 W |
+-----------+         +-----------+         +-----------+

PROVED. You reach behind the Eccentric and pull out a cord that carries 45 W.
The wheels slow, and stop. The inventor asks for a lawyer.
You used 5 of your 7 readings.

  proof              50
  spare readings     20
  extra citations     0
  hints               0
Score: 70

To play this case again: --level easy --case 6
