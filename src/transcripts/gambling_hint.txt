FIND THE HIDDEN PLUG: case 61, normal

"It runs forever," says the inventor, "on nothing at all!" Yet by the posted
figures it loses 61 W. One part is wired to the wall, and every other passes
on what it receives, less its loss. Your meter is good for 8 readings, and
can't reach a caged belt. Find the cheat, and prove it.

+- A -------+         +- B -------+         +- C -------+         +- D -------+
| Axle      |<---(1)--| Bellows   |<###(3)##| Cam       |<---(4)--| Drum      |
| loses 5 W |         | loses 1 W |  caged  | loses 5 W |         | loses 3 W |
+-----------+         +-----------+         +-----------+         +-----------+
   |                                           |                     ^
  (2)                                         (5)                   (6)
   v                                           v                     |
+- E -------+         +- F -------+         +- G -------+         +- H -------+
| Eccentric |---(7)-->| Flywheel  |---(9)-->| Governor  |--(11)-->| Hub       |
| loses 9 W |         | loses 1 W |         | loses 9 W |         | loses 2 W |
+-----------+         +-----------+         +-----------+         +-----------+
   |                     ^                                           #
  (8)                   (10)                                        (12) caged
   v                     |                                           v
+- I -------+         +- J -------+         +- K -------+         +- L -------+
| Idler     |--(13)-->| Jackshaft |<--(14)--| Kicker    |<--(15)--| Lantern   |
| loses 2 W |         | loses 7 W |         | loses 9 W |         | loses 8 W |
+-----------+         +-----------+         +-----------+         +-----------+

read 3 7         meter these belts, for one reading each
boundary A B E   total the power around these parts, for free
accuse E 3 7     name the cheat and cite your readings (or: accuse E all)
rehearse E 3 7   try out an accusation, once a case, and play on
map, notes       look at the machine, or at your readings and boundaries
score            see your points: spare readings add, and hints take away
hint, help, quit

Readings left: 8 of 8. Suspects: A B C D E F G H I J K L

Meter on belt 1, B to A: 69 W
Meter on belt 7, E to F: 23 W
Meter on belt 9, F to G: 53 W
Meter on belt 10, J to F: 31 W
Meter on belt 14, K to J: 8 W
Meter on belt 15, L to K: 17 W
Readings left: 2 of 8. Suspects: A B C D E F G H I J K L

Boundary around B C D G H
  in    belt 9, F to G       53 W
  out   belt 1, B to A       69 W
  out   belt 12, H to L     caged
  lost  as posted            20 W
  out + lost - in, so far    36 W
At least 36 W come from nowhere, whatever else goes out. The plug is inside.
Readings left: 2 of 8. Suspects: B C D G H

My plan may take 3 readings, and you have 2. With luck:
  boundary C
  read 4 5

Hints taken: 1. A proof now would score 60 at most.

To play this case again: --level normal --case 61
