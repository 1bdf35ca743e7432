FIND THE HIDDEN PLUG: case 21, normal

"It runs forever," says the inventor, "on nothing at all!" Yet by the posted
figures it loses 62 W. One part is wired to the wall, and every other passes
on what it receives, less its loss. Your meter is good for 8 readings, and
can't reach a caged belt. Find the cheat, and prove it.

+- A -------+         +- B -------+         +- C -------+         +- D -------+
| Axle      |<---(1)--| Bellows   |<###(3)##| Cam       |---(5)-->| Drum      |
| loses 4 W |         | loses 3 W |  caged  | loses 2 W |         | loses 1 W |
+-----------+         +-----------+         +-----------+         +-----------+
   |                     |                     ^                     |
  (2)                   (4)                   (6)                   (7)
   v                     v                     |                     v
+- E -------+         +- F -------+         +- G -------+         +- H -------+
| Eccentric |<---(8)--| Flywheel  |         | Governor  |<--(11)--| Hub       |
| loses 6 W |         | loses 9 W |         | loses 3 W |         | loses 6 W |
+-----------+         +-----------+         +-----------+         +-----------+
   |                     ^                                           ^
  (9)                   (10) caged                                  (12)
   v                     #                                           |
+- I -------+         +- J -------+         +- K -------+         +- L -------+
| Idler     |--(13)-->| Jackshaft |--(14)-->| Kicker    |--(15)-->| Lantern   |
| loses 8 W |         | loses 7 W |         | loses 8 W |         | loses 5 W |
+-----------+         +-----------+         +-----------+         +-----------+

read 3 7         meter these belts, for one reading each
boundary A B E   total the power around these parts, for free
accuse E 3 7     name the cheat and cite your readings (or: accuse E all)
rehearse E 3 7   try out an accusation, once a case, and play on
map, notes       look at the machine, or at your readings and boundaries
score            see your points: spare readings add, and hints take away
hint, help, quit

Readings left: 8 of 8. Suspects: A B C D E F G H I J K L

Meter on belt 2, A to E: 95 W
Meter on belt 5, C to D: 9 W
Meter on belt 7, D to H: 8 W
Meter on belt 11, H to G: 74 W
Meter on belt 12, L to H: 72 W
Meter on belt 14, J to K: 85 W
Readings left: 2 of 8. Suspects: A B C D E F G H I J K L

Boundary around A B C G
  in    belt 11, H to G      74 W
  out   belt 2, A to E       95 W
  out   belt 4, B to F     unread
  out   belt 5, C to D        9 W
  lost  as posted            12 W
  out + lost - in, so far    42 W
At least 42 W come from nowhere, whatever else goes out. The plug is inside.
Readings left: 2 of 8. Suspects: A B C G

You still have enough readings to check each suspect in turn. Try:
  boundary A
  read 1

Boundary around A
  in    belt 1, B to A     unread
  out   belt 2, A to E       95 W
  lost  as posted             4 W
  out + lost - in, so far    99 W
Undecided. To close the books: read 1
Readings left: 2 of 8. Suspects: A B C G

Meter on belt 1, B to A: 37 W
Boundary around A
  in    belt 1, B to A       37 W
  out   belt 2, A to E       95 W
  lost  as posted             4 W
  out + lost - in            62 W
62 W come from nowhere. The plug is inside.
Readings left: 1 of 8. Only A is left to accuse.

You have all that you need:
  accuse A all

To play this case again: --level normal --case 21
