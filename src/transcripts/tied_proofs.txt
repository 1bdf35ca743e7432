FIND THE HIDDEN PLUG: case 4, easy

"It runs forever," says the inventor, "on nothing at all!" Yet by the posted
figures it loses 48 W. One part is wired to the wall, and every other passes
on what it receives, less its loss. Your meter is good for 7 readings, and
can't reach a caged belt. Find the cheat, and prove it.

+- A -------+         +- B -------+         +- C -------+
| Axle      |---(1)-->| Bellows   |<---(3)--| Cam       |
| loses 7 W |         | loses 9 W |         | loses 3 W |
+-----------+         +-----------+         +-----------+
   ^                     |                     ^
  (2)                   (4)                   (5)
   |                     v                     |
+- D -------+         +- E -------+         +- F -------+
| Drum      |         | Eccentric |---(7)-->| Flywheel  |
| loses 4 W |         | loses 1 W |         | loses 5 W |
+-----------+         +-----------+         +-----------+
   ^                     #                     |
  (6)                   (8) caged             (9)
   |                     v                     v
+- G -------+         +- H -------+         +- I -------+
| Governor  |<--(10)--| Hub       |<--(11)--| Idler     |
| loses 7 W |         | loses 6 W |         | loses 6 W |
+-----------+         +-----------+         +-----------+

read 3 7         meter these belts, for one reading each
boundary A B E   total the power around these parts, for free
accuse E 3 7     name the cheat and cite your readings (or: accuse E all)
rehearse E 3 7   try out an accusation, once a case, and play on
map, notes       look at the machine, or at your readings and boundaries
score            see your points: spare readings add, and hints take away
hint, help, quit

Readings left: 7 of 7. Suspects: A B C D E F G H I

Meter on belt 4, B to E: 44 W
Meter on belt 5, F to C: 47 W
Meter on belt 6, G to D: 20 W
Meter on belt 7, E to F: 34 W
Meter on belt 9, F to I: 30 W
Readings left: 2 of 7. Suspects: A B C D E F G H I

You accuse the Flywheel, citing belts 4 7 9.

Boundary around F
  in    belt 7, E to F       34 W
  out   belt 5, F to C     unread
  out   belt 9, F to I       30 W
  lost  as posted             5 W
  out + lost - in, so far     1 W
At least 1 W come from nowhere, whatever else goes out. The plug is inside.

+- A -------+         +- B -------+         +- C -------+
| Axle      |---(1)-->| Bellows   |<---(3)--| Cam       |
| loses 7 W |   9 W   | loses 9 W |   44 W  | loses 3 W |
+-----------+         +-----------+         +-----------+
   ^                     |                     ^
  (2) 16 W              (4) 44 W              (5) 47 W
   |                     v                     |
+- D -------+         +- E -------+         +- F -------+
| Drum      |         | Eccentric |---(7)-->| Flywheel  |
| loses 4 W |         | loses 1 W |   34 W  | loses 5 W |
+-----------+         +-----------+         +- PLUGGED -+
   ^                     #                     |
  (6) 20 W              (8) 9 W               (9) 30 W
   |                     v                     v
+- G -------+         +- H -------+         +- I -------+
| Governor  |<--(10)--| Hub       |<--(11)--| Idler     |
| loses 7 W |   27 W  | loses 6 W |   24 W  | loses 6 W |
+-----------+         +-----------+         +-----------+

PROVED. You reach behind the Flywheel and pull out a cord that carries 48 W.
The wheels slow, and stop. The inventor asks for a lawyer.
You used 5 of your 7 readings.

Citing 5 7 would have been enough.
  proof              50
  spare readings     20
  extra citations    -5
  hints               0
Score: 65

To play this case again: --level easy --case 4
