FIND THE HIDDEN PLUG: case 28, hard

"It runs forever," says the inventor, "on nothing at all!" Yet by the posted
figures it loses 90 W. One part is wired to the wall, and every other passes
on what it receives, less its loss. Your meter is good for 9 readings, and
can't reach a caged belt. Find the cheat, and prove it.

+- A -------+         +- B -------+         +- C -------+         +- D -------+
| Axle      |<---(1)--| Bellows   |<---(3)--| Cam       |<---(5)--| Drum      |
| loses 9 W |         | loses 8 W |         | loses 2 W |         | loses 8 W |
+-----------+         +-----------+         +-----------+         +-----------+
   |                     ^                     #                     ^
  (2)                   (4)                   (6) caged             (7)
   v                     |                     v                     |
+- E -------+         +- F -------+         +- G -------+         +- H -------+
| Eccentric |###(8)##>| Flywheel  |--(10)-->| Governor  |         | Hub       |
| loses 1 W |  caged  | loses 5 W |         | loses 7 W |         | loses 5 W |
+-----------+         +-----------+         +-----------+         +-----------+
   |                     |                     |                     ^
  (9)                   (11)                  (12)                  (13)
   v                     v                     v                     |
+- I -------+         +- J -------+         +- K -------+         +- L -------+
| Idler     |         | Jackshaft |<--(15)--| Kicker    |         | Lantern   |
| loses 7 W |         | loses 8 W |         | loses 5 W |         | loses 8 W |
+-----------+         +-----------+         +-----------+         +-----------+
   |                     |                     #                     ^
  (14)                  (16)                  (17) caged            (18)
   v                     v                     v                     |
+- M -------+         +- N -------+         +- O -------+         +- P -------+
| Mangle    |--(19)-->| Noria     |--(20)-->| Orrery    |--(21)-->| Pulley    |
| loses 2 W |         | loses 4 W |         | loses 5 W |         | loses 6 W |
+-----------+         +-----------+         +-----------+         +-----------+

read 3 7         meter these belts, for one reading each
boundary A B E   total the power around these parts, for free
accuse E 3 7     name the cheat and cite your readings (or: accuse E all)
rehearse E 3 7   try out an accusation, once a case, and play on
map, notes       look at the machine, or at your readings and boundaries
score            see your points: spare readings add, and hints take away
hint, help, quit

Readings left: 9 of 9. Suspects: A B C D E F G H I J K L M N O P

Meter on belt 3, C to B: 50 W
Meter on belt 10, F to G: 82 W
Meter on belt 14, I to M: 16 W
Meter on belt 15, K to J: 33 W
Meter on belt 18, P to L: 113 W
Meter on belt 19, M to N: 14 W
Meter on belt 20, N to O: 47 W
Meter on belt 21, O to P: 119 W
Readings left: 1 of 9. Suspects: A B C D E F G H I J K L M N O P

Boundary around A B E F
  in    belt 3, C to B       50 W
  out   belt 9, E to I     unread
  out   belt 10, F to G      82 W
  out   belt 11, F to J    unread
  lost  as posted            23 W
  out + lost - in, so far    55 W
At least 55 W come from nowhere, whatever else goes out. The plug is inside.
Readings left: 1 of 9. Suspects: A B E F

This case can't be proved now.

You pack up your meter. The wheels keep turning.

To play this case again: --level hard --case 28
