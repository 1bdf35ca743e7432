FIND THE HIDDEN PLUG: case 56, hard

"It runs forever," says the inventor, "on nothing at all!" Yet by the posted
figures it loses 79 W. One part is wired to the wall, and every other passes
on what it receives, less its loss. Your meter is good for 8 readings, and
can't reach a caged belt. Find the cheat, and prove it.

+- A -------+         +- B -------+         +- C -------+         +- D -------+
| Axle      |---(1)-->| Bellows   |---(3)-->| Cam       |<---(5)--| Drum      |
| loses 4 W |         | loses 4 W |         | loses 8 W |         | loses 6 W |
+-----------+         +-----------+         +-----------+         +-----------+
   ^                     ^                     |                     ^
  (2)                   (4) caged             (6)                   (7)
   |                     #                     v                     |
+- E -------+         +- F -------+         +- G -------+         +- H -------+
| Eccentric |<---(8)--| Flywheel  |--(10)-->| Governor  |--(12)-->| Hub       |
| loses 1 W |         | loses 2 W |         | loses 1 W |         | loses 2 W |
+-----------+         +-----------+         +-----------+         +-----------+
   |                     ^                                           #
  (9)                   (11)                                        (13) caged
   v                     |                                           v
+- I -------+         +- J -------+         +- K -------+         +- L -------+
| Idler     |         | Jackshaft |         | Kicker    |--(16)-->| Lantern   |
| loses 7 W |         | loses 7 W |         | loses 3 W |         | loses 4 W |
+-----------+         +-----------+         +-----------+         +-----------+
   |                     ^                     ^                     |
  (14)                  (15)                  (17) caged            (18)
   v                     |                     #                     v
+- M -------+         +- N -------+         +- O -------+         +- P -------+
| Mangle    |--(19)-->| Noria     |<--(20)--| Orrery    |<--(21)--| Pulley    |
| loses 4 W |         | loses 9 W |         | loses 9 W |         | loses 8 W |
+-----------+         +-----------+         +-----------+         +-----------+

read 3 7         meter these belts, for one reading each
boundary A B E   total the power around these parts, for free
accuse E 3 7     name the cheat and cite your readings (or: accuse E all)
rehearse E 3 7   try out an accusation, once a case, and play on
map, notes       look at the machine, or at your readings and boundaries
score            see your points: spare readings add, and hints take away
hint, help, quit

Readings left: 8 of 8. Suspects: A B C D E F G H I J K L M N O P

Meter on belt 5, D to C: 17 W
Meter on belt 9, E to I: 27 W
Meter on belt 11, J to F: 22 W
Meter on belt 12, G to H: 71 W
Meter on belt 15, N to J: 29 W
Meter on belt 16, K to L: 27 W
Meter on belt 21, P to O: 61 W
Readings left: 1 of 8. Suspects: A B C D E F G H I J K L M N O P

Boundary around E F
  in    belt 11, J to F      22 W
  out   belt 2, E to A     unread
  out   belt 4, F to B      caged
  out   belt 9, E to I       27 W
  out   belt 10, F to G    unread
  lost  as posted             3 W
  out + lost - in, so far     8 W
At least 8 W come from nowhere, whatever else goes out. The plug is inside.
Readings left: 1 of 8. Suspects: E F

One reading will settle it. Try:
  read 8

Meter on belt 8, F to E: 54 W
Readings left: 0 of 8. Suspects: E F

You accuse the Flywheel, citing belts 5 8 9 11 12 15 16 21.

Boundary around F
  in    belt 11, J to F      22 W
  out   belt 4, F to B      caged
  out   belt 8, F to E       54 W
  out   belt 10, F to G    unread
  lost  as posted             2 W
  out + lost - in, so far    34 W
At least 34 W come from nowhere, whatever else goes out. The plug is inside.

+- A -------+         +- B -------+         +- C -------+         +- D -------+
| Axle      |---(1)-->| Bellows   |---(3)-->| Cam       |<---(5)--| Drum      |
| loses 4 W |   22 W  | loses 4 W |   30 W  | loses 8 W |   17 W  | loses 6 W |
+-----------+         +-----------+         +-----------+         +-----------+
   ^                     ^                     |                     ^
  (2) 26 W              (4) 12 W              (6) 39 W              (7) 23 W
   |                     #                     v                     |
+- E -------+         +- F -------+         +- G -------+         +- H -------+
| Eccentric |<---(8)--| Flywheel  |--(10)-->| Governor  |--(12)-->| Hub       |
| loses 1 W |   54 W  | loses 2 W |   33 W  | loses 1 W |   71 W  | loses 2 W |
+-----------+         +- PLUGGED -+         +-----------+         +-----------+
   |                     ^                                           #
  (9) 27 W              (11) 22 W                                   (13) 46 W
   v                     |                                           v
+- I -------+         +- J -------+         +- K -------+         +- L -------+
| Idler     |         | Jackshaft |         | Kicker    |--(16)-->| Lantern   |
| loses 7 W |         | loses 7 W |         | loses 3 W |   27 W  | loses 4 W |
+-----------+         +-----------+         +-----------+         +-----------+
   |                     ^                     ^                     |
  (14) 20 W             (15) 29 W             (17) 30 W             (18) 69 W
   v                     |                     #                     v
+- M -------+         +- N -------+         +- O -------+         +- P -------+
| Mangle    |--(19)-->| Noria     |<--(20)--| Orrery    |<--(21)--| Pulley    |
| loses 4 W |   16 W  | loses 9 W |   22 W  | loses 9 W |   61 W  | loses 8 W |
+-----------+         +-----------+         +-----------+         +-----------+

PROVED. You reach behind the Flywheel and pull out a cord that carries 79 W.
The wheels slow, and stop. The inventor asks for a lawyer.
You used 8 of your 8 readings.

Citing 8 11 would have been enough.
  proof              50
  spare readings      0
  extra citations   -30
  hints             -10
Score: 10

To play this case again: --level hard --case 56
