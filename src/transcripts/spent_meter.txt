FIND THE HIDDEN PLUG: case 7, normal

"It runs forever," says the inventor, "on nothing at all!" Yet by the posted
figures it loses 55 W. One part is wired to the wall, and every other passes
on what it receives, less its loss. Your meter is good for 8 readings, and
can't reach a caged belt. Find the cheat, and prove it.

+- A -------+         +- B -------+         +- C -------+         +- D -------+
| Axle      |<---(1)--| Bellows   |<---(3)--| Cam       |<---(4)--| Drum      |
| loses 7 W |         | loses 5 W |         | loses 5 W |         | loses 5 W |
+-----------+         +-----------+         +-----------+         +-----------+
   |                                           ^                     ^
  (2)                                         (5)                   (6)
   v                                           |                     |
+- E -------+         +- F -------+         +- G -------+         +- H -------+
| Eccentric |<---(7)--| Flywheel  |<###(9)##| Governor  |--(10)-->| Hub       |
| loses 2 W |         | loses 3 W |  caged  | loses 3 W |         | loses 8 W |
+-----------+         +-----------+         +-----------+         +-----------+
   |                                           ^                     #
  (8)                                         (11)                  (12) caged
   v                                           |                     v
+- I -------+         +- J -------+         +- K -------+         +- L -------+
| Idler     |--(13)-->| Jackshaft |--(14)-->| Kicker    |<--(15)--| Lantern   |
| loses 2 W |         | loses 1 W |         | loses 7 W |         | loses 7 W |
+-----------+         +-----------+         +-----------+         +-----------+

read 3 7         meter these belts, for one reading each
boundary A B E   total the power around these parts, for free
accuse E 3 7     name the cheat and cite your readings (or: accuse E all)
rehearse E 3 7   try out an accusation, once a case, and play on
map, notes       look at the machine, or at your readings and boundaries
score            see your points: spare readings add, and hints take away
hint, help, quit

Readings left: 8 of 8. Suspects: A B C D E F G H I J K L

Meter on belt 4, D to C: 71 W
Readings left: 7 of 8. Suspects: A B C D E F G H I J K L

Meter on belt 4, D to C: 71 W (already read)
Readings left: 7 of 8. Suspects: A B C D E F G H I J K L

That takes 8 readings, and you have 7. Nothing was read.

Meter on belt 1, B to A: 67 W
Meter on belt 2, A to E: 60 W
Meter on belt 3, C to B: 72 W
Meter on belt 5, G to C: 6 W
Meter on belt 6, H to D: 21 W
Meter on belt 7, F to E: 22 W
Meter on belt 8, E to I: 80 W
Readings left: 0 of 8. Suspects: A B C D E F G H I J K L

Your meter is spent. You can still draw boundaries, and accuse.

Meter on belt 6, H to D: 21 W (already read)
Readings left: 0 of 8. Suspects: A B C D E F G H I J K L

Write it like this: quit

You pack up your meter. The wheels keep turning.

To play this case again: --level normal --case 7
