FIND THE HIDDEN PLUG: case 1354, easy

"It runs forever," says the inventor, "on nothing at all!" Yet by the posted
figures it loses 37 W. One part is wired to the wall, and every other passes
on what it receives, less its loss. Your meter is good for 7 readings, and
can't reach a caged belt. Find the cheat, and prove it.

+- A -------+         +- B -------+         +- C -------+
| Axle      |<---(1)--| Bellows   |<---(3)--| Cam       |
| loses 2 W |         | loses 1 W |         | loses 8 W |
+-----------+         +-----------+         +-----------+
   |                                           ^
  (2)                                         (4)
   v                                           |
+- D -------+         +- E -------+         +- F -------+
| Drum      |---(5)-->| Eccentric |---(7)-->| Flywheel  |
| loses 2 W |         | loses 2 W |         | loses 8 W |
+-----------+         +-----------+         +-----------+
   ^                     ^                     #
  (6)                   (8)                   (9) caged
   |                     |                     v
+- G -------+         +- H -------+         +- I -------+
| Governor  |<--(10)--| Hub       |<--(11)--| Idler     |
| loses 1 W |         | loses 4 W |         | loses 9 W |
+-----------+         +-----------+         +-----------+

read 3 7         meter these belts, for one reading each
boundary A B E   total the power around these parts, for free
accuse E 3 7     name the cheat and cite your readings (or: accuse E all)
rehearse E 3 7   try out an accusation, once a case, and play on
map, notes       look at the machine, or at your readings and boundaries
score            see your points: spare readings add, and hints take away
hint, help, quit

Readings left: 7 of 7. Suspects: A B C D E F G H I

Meter on belt 1, B to A: 20 W
Meter on belt 3, C to B: 21 W
Meter on belt 6, G to D: 2 W
Meter on belt 7, E to F: 84 W
Meter on belt 8, H to E: 68 W
Meter on belt 10, H to G: 3 W
Readings left: 1 of 7. Suspects: A B C D E F G H I

Boundary around F H I
  in    belt 7, E to F       84 W
  out   belt 4, F to C     unread
  out   belt 8, H to E       68 W
  out   belt 10, H to G       3 W
  lost  as posted            21 W
  out + lost - in, so far     8 W
At least 8 W come from nowhere, whatever else goes out. The plug is inside.
Readings left: 1 of 7. Suspects: F H I

One reading will settle it. Try:
  read 11

You pack up your meter. The wheels keep turning.

To play this case again: --level easy --case 1354
