FIND THE HIDDEN PLUG: case 7, normal

"It runs forever," says the inventor, "on nothing at all!" Yet by the posted
figures it loses 55 W. One part is wired to the wall, and every other passes
on what it receives, less its loss. Your meter is good for 8 readings, and
can't reach a caged belt. Find the cheat, and prove it.

+- A -------+         +- B -------+         +- C -------+         +- D -------+
| Axle      |<---(1)--| Bellows   |<---(3)--| Cam       |<---(4)--| Drum      |
| loses 7 W |         | loses 5 W |         | loses 5 W |         | loses 5 W |
+-----------+         +-----------+         +-----------+         +-----------+
   |                                           ^                     ^
  (2)                                         (5)                   (6)
   v                                           |                     |
+- E -------+         +- F -------+         +- G -------+         +- H -------+
| Eccentric |<---(7)--| Flywheel  |<###(9)##| Governor  |--(10)-->| Hub       |
| loses 2 W |         | loses 3 W |  caged  | loses 3 W |         | loses 8 W |
+-----------+         +-----------+         +-----------+         +-----------+
   |                                           ^                     #
  (8)                                         (11)                  (12) caged
   v                                           |                     v
+- I -------+         +- J -------+         +- K -------+         +- L -------+
| Idler     |--(13)-->| Jackshaft |--(14)-->| Kicker    |<--(15)--| Lantern   |
| loses 2 W |         | loses 1 W |         | loses 7 W |         | loses 7 W |
+-----------+         +-----------+         +-----------+         +-----------+

read 3 7         meter these belts, for one reading each
boundary A B E   total the power around these parts, for free
accuse E 3 7     name the cheat and cite your readings (or: accuse E all)
rehearse E 3 7   try out an accusation, once a case, and play on
map, notes       look at the machine, or at your readings and boundaries
score            see your points: spare readings add, and hints take away
hint, help, quit

Readings left: 8 of 8. Suspects: A B C D E F G H I J K L

Meter on belt 4, D to C: 71 W
Meter on belt 6, H to D: 21 W
Readings left: 6 of 8. Suspects: A B C D E F G H I J K L

Boundary around H
  in    belt 10, G to H    unread
  out   belt 6, H to D       21 W
  out   belt 12, H to L     caged
  lost  as posted             8 W
  out + lost - in, so far    29 W
Undecided. A cage keeps the books open, but you could: read 10
Readings left: 6 of 8. Suspects: A B C D E F G H I J K L

Boundary around D
  in    belt 6, H to D       21 W
  out   belt 4, D to C       71 W
  lost  as posted             5 W
  out + lost - in            55 W
55 W come from nowhere. The plug is inside.
Readings left: 6 of 8. Only D is left to accuse.

Boundary around H
  in    belt 10, G to H    unread
  out   belt 6, H to D       21 W
  out   belt 12, H to L     caged
  lost  as posted             8 W
  out + lost - in, so far    29 W
Undecided, but your other boundaries show that the plug is outside.
Readings left: 6 of 8. Only D is left to accuse.

Boundary around D H
  in    belt 10, G to H    unread
  out   belt 4, D to C       71 W
  out   belt 12, H to L     caged
  lost  as posted            13 W
  out + lost - in, so far    84 W
Undecided, but your other boundaries show that the plug is inside.
Readings left: 6 of 8. Only D is left to accuse.

Boundary around A B C E F G H I J K L
  in    belt 4, D to C       71 W
  out   belt 6, H to D       21 W
  lost  as posted            50 W
  out + lost - in             0 W
The books balance. The plug is outside.
Readings left: 6 of 8. Only D is left to accuse.

Meter on belt 4, D to C: 71 W
Meter on belt 6, H to D: 21 W
Boundary around H: undecided
Boundary around D: holds the plug
Boundary around D H: undecided
Boundary around A B C E F G H I J K L: clear
Readings left: 6 of 8. Only D is left to accuse.

Rehearsal: NOT PROVED. That doesn't mean that you have the right part.

You accuse the Drum, citing belts 4 6.

Boundary around D
  in    belt 6, H to D       21 W
  out   belt 4, D to C       71 W
  lost  as posted             5 W
  out + lost - in            55 W
55 W come from nowhere. The plug is inside.

+- A -------+         +- B -------+         +- C -------+         +- D -------+
| Axle      |<---(1)--| Bellows   |<---(3)--| Cam       |<---(4)--| Drum      |
| loses 7 W |   67 W  | loses 5 W |   72 W  | loses 5 W |   71 W  | loses 5 W |
+-----------+         +-----------+         +-----------+         +- PLUGGED -+
   |                                           ^                     ^
  (2) 60 W                                    (5) 6 W               (6) 21 W
   v                                           |                     |
+- E -------+         +- F -------+         +- G -------+         +- H -------+
| Eccentric |<---(7)--| Flywheel  |<###(9)##| Governor  |--(10)-->| Hub       |
| loses 2 W |   22 W  | loses 3 W |   25 W  | loses 3 W |   54 W  | loses 8 W |
+-----------+         +-----------+         +-----------+         +-----------+
   |                                           ^                     #
  (8) 80 W                                    (11) 88 W             (12) 25 W
   v                                           |                     v
+- I -------+         +- J -------+         +- K -------+         +- L -------+
| Idler     |--(13)-->| Jackshaft |--(14)-->| Kicker    |<--(15)--| Lantern   |
| loses 2 W |   78 W  | loses 1 W |   77 W  | loses 7 W |   18 W  | loses 7 W |
+-----------+         +-----------+         +-----------+         +-----------+

PROVED. You reach behind the Drum and pull out a cord that carries 55 W.
The wheels slow, and stop. The inventor asks for a lawyer.
You used 2 of your 8 readings.

  proof              50
  spare readings     60
  extra citations     0
  hints               0
Score: 110

To play this case again: --level normal --case 7
