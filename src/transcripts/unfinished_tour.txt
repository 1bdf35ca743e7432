FIND THE HIDDEN PLUG: case 6, easy (1 of 3)

"It runs forever," says the inventor, "on nothing at all!" Yet by the posted
figures it loses 45 W. One part is wired to the wall, and every other passes
on what it receives, less its loss. Your meter is good for 7 readings, and
can't reach a caged belt. Find the cheat, and prove it.

+- A -------+         +- B -------+         +- C -------+
| Axle      |---(1)-->| Bellows   |---(3)-->| Cam       |
| loses 8 W |         | loses 4 W |         | loses 3 W |
+-----------+         +-----------+         +-----------+
   ^                                           |
  (2) caged                                   (4)
   #                                           v
+- D -------+         +- E -------+         +- F -------+
| Drum      |---(5)-->| Eccentric |<---(7)--| Flywheel  |
| loses 3 W |         | loses 8 W |         | loses 6 W |
+-----------+         +-----------+         +-----------+
   ^                     |                     ^
  (6)                   (8)                   (9)
   |                     v                     |
+- G -------+         +- H -------+         +- I -------+
| Governor  |<--(10)--| Hub       |--(11)-->| Idler     |
| loses 3 W |         | loses 1 W |         | loses 9 W |
+-----------+         +-----------+         +-----------+

read 3 7         meter these belts, for one reading each
boundary A B E   total the power around these parts, for free
accuse E 3 7     name the cheat and cite your readings (or: accuse E all)
rehearse E 3 7   try out an accusation, once a case, and play on
map, notes       look at the machine, or at your readings and boundaries
score            see your points: spare readings add, and hints take away
hint, help, quit

Readings left: 7 of 7. Suspects: A B C D E F G H I

Meter on belt 4, C to F: 25 W
Meter on belt 5, D to E: 22 W
Meter on belt 6, G to D: 65 W
Meter on belt 7, F to E: 25 W
Meter on belt 8, E to H: 84 W
Readings left: 2 of 7. Suspects: A B C D E F G H I

You accuse the Eccentric, citing belts 5 7 8.

Boundary around E
  in    belt 5, D to E       22 W
  in    belt 7, F to E       25 W
  out   belt 8, E to H       84 W
  lost  as posted             8 W
  out + lost - in            45 W
45 W come from nowhere. The plug is inside.

+- A -------+         +- B -------+         +- C -------+
| Axle      |---(1)-->| Bellows   |---(3)-->| Cam       |
| loses 8 W |   32 W  | loses 4 W |   28 W  | loses 3 W |
+-----------+         +-----------+         +-----------+
   ^                                           |
  (2) 40 W                                    (4) 25 W
   #                                           v
+- D -------+         +- E -------+         +- F -------+
| Drum      |---(5)-->| Eccentric |<---(7)--| Flywheel  |
| loses 3 W |   22 W  | loses 8 W |   25 W  | loses 6 W |
+-----------+         +- PLUGGED -+         +-----------+
   ^                     |                     ^
  (6) 65 W              (8) 84 W              (9) 6 W
   |                     v                     |
+- G -------+         +- H -------+         +- I -------+
| Governor  |<--(10)--| Hub       |--(11)-->| Idler     |
| loses 3 W |   68 W  | loses 1 W |   15 W  | loses 9 W |
+-----------+         +-----------+         +-----------+

PROVED. You reach behind the Eccentric and pull out a cord that carries 45 W.
The wheels slow, and stop. The inventor asks for a lawyer.
You used 5 of your 7 readings.

  proof              50
  spare readings     20
  extra citations     0
  hints               0
Score: 70

Type next for case 2 of 3.

FIND THE HIDDEN PLUG: case 7, normal (2 of 3)

"It runs forever," says the inventor, "on nothing at all!" Yet by the posted
figures it loses 55 W. One part is wired to the wall, and every other passes
on what it receives, less its loss. Your meter is good for 8 readings, and
can't reach a caged belt. Find the cheat, and prove it.

+- A -------+         +- B -------+         +- C -------+         +- D -------+
| Axle      |<---(1)--| Bellows   |<---(3)--| Cam       |<---(4)--| Drum      |
| loses 7 W |         | loses 5 W |         | loses 5 W |         | loses 5 W |
+-----------+         +-----------+         +-----------+         +-----------+
   |                                           ^                     ^
  (2)                                         (5)                   (6)
   v                                           |                     |
+- E -------+         +- F -------+         +- G -------+         +- H -------+
| Eccentric |<---(7)--| Flywheel  |<###(9)##| Governor  |--(10)-->| Hub       |
| loses 2 W |         | loses 3 W |  caged  | loses 3 W |         | loses 8 W |
+-----------+         +-----------+         +-----------+         +-----------+
   |                                           ^                     #
  (8)                                         (11)                  (12) caged
   v                                           |                     v
+- I -------+         +- J -------+         +- K -------+         +- L -------+
| Idler     |--(13)-->| Jackshaft |--(14)-->| Kicker    |<--(15)--| Lantern   |
| loses 2 W |         | loses 1 W |         | loses 7 W |         | loses 7 W |
+-----------+         +-----------+         +-----------+         +-----------+

read 3 7         meter these belts, for one reading each
boundary A B E   total the power around these parts, for free
accuse E 3 7     name the cheat and cite your readings (or: accuse E all)
rehearse E 3 7   try out an accusation, once a case, and play on
map, notes       look at the machine, or at your readings and boundaries
score            see your points: spare readings add, and hints take away
hint, help, quit

Readings left: 8 of 8. Suspects: A B C D E F G H I J K L

Meter on belt 4, D to C: 71 W
Meter on belt 5, G to C: 6 W
Meter on belt 6, H to D: 21 W
Readings left: 5 of 8. Suspects: A B C D E F G H I J K L

You accuse the Drum, citing belts 4 6.

Boundary around D
  in    belt 6, H to D       21 W
  out   belt 4, D to C       71 W
  lost  as posted             5 W
  out + lost - in            55 W
55 W come from nowhere. The plug is inside.

+- A -------+         +- B -------+         +- C -------+         +- D -------+
| Axle      |<---(1)--| Bellows   |<---(3)--| Cam       |<---(4)--| Drum      |
| loses 7 W |   67 W  | loses 5 W |   72 W  | loses 5 W |   71 W  | loses 5 W |
+-----------+         +-----------+         +-----------+         +- PLUGGED -+
   |                                           ^                     ^
  (2) 60 W                                    (5) 6 W               (6) 21 W
   v                                           |                     |
+- E -------+         +- F -------+         +- G -------+         +- H -------+
| Eccentric |<---(7)--| Flywheel  |<###(9)##| Governor  |--(10)-->| Hub       |
| loses 2 W |   22 W  | loses 3 W |   25 W  | loses 3 W |   54 W  | loses 8 W |
+-----------+         +-----------+         +-----------+         +-----------+
   |                                           ^                     #
  (8) 80 W                                    (11) 88 W             (12) 25 W
   v                                           |                     v
+- I -------+         +- J -------+         +- K -------+         +- L -------+
| Idler     |--(13)-->| Jackshaft |--(14)-->| Kicker    |<--(15)--| Lantern   |
| loses 2 W |   78 W  | loses 1 W |   77 W  | loses 7 W |   18 W  | loses 7 W |
+-----------+         +-----------+         +-----------+         +-----------+

PROVED. You reach behind the Drum and pull out a cord that carries 55 W.
The wheels slow, and stop. The inventor asks for a lawyer.
You used 3 of your 8 readings.

  proof              50
  spare readings     50
  extra citations     0
  hints               0
Score: 100

Type next for case 3 of 3.

Case 6, easy: PROVED, 70
Case 7, normal: PROVED, 100
Tour total: 170
Rank: Chief Inspector

To play this tour again: --tour --case 6
