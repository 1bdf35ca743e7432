FIND THE HIDDEN PLUG: case 1496, normal

"It runs forever," says the inventor, "on nothing at all!" Yet by the posted
figures it loses 46 W. One part is wired to the wall, and every other passes
on what it receives, less its loss. Your meter is good for 8 readings, and
can't reach a caged belt. Find the cheat, and prove it.

+- A -------+         +- B -------+         +- C -------+         +- D -------+
| Axle      |<---(1)--| Bellows   |###(3)##>| Cam       |---(5)-->| Drum      |
| loses 2 W |         | loses 7 W |  caged  | loses 4 W |         | loses 2 W |
+-----------+         +-----------+         +-----------+         +-----------+
   |                     ^                                           |
  (2)                   (4)                                         (6)
   v                     |                                           v
+- E -------+         +- F -------+         +- G -------+         +- H -------+
| Eccentric |---(7)-->| Flywheel  |<---(9)--| Governor  |<--(10)--| Hub       |
| loses 6 W |         | loses 1 W |         | loses 1 W |         | loses 9 W |
+-----------+         +-----------+         +-----------+         +-----------+
   ^                                           |                     ^
  (8)                                         (11)                  (12)
   |                                           v                     |
+- I -------+         +- J -------+         +- K -------+         +- L -------+
| Idler     |<--(13)--| Jackshaft |<--(14)--| Kicker    |##(15)##>| Lantern   |
| loses 3 W |         | loses 8 W |         | loses 1 W |  caged  | loses 2 W |
+-----------+         +-----------+         +-----------+         +-----------+

read 3 7         meter these belts, for one reading each
boundary A B E   total the power around these parts, for free
accuse E 3 7     name the cheat and cite your readings (or: accuse E all)
rehearse E 3 7   try out an accusation, once a case, and play on
map, notes       look at the machine, or at your readings and boundaries
score            see your points: spare readings add, and hints take away
hint, help, quit

Readings left: 8 of 8. Suspects: A B C D E F G H I J K L

Meter on belt 2, A to E: 42 W
Meter on belt 4, F to B: 93 W
Meter on belt 6, D to H: 82 W
Meter on belt 7, E to F: 54 W
Meter on belt 9, G to F: 40 W
Meter on belt 10, H to G: 81 W
Meter on belt 11, G to K: 40 W
Readings left: 1 of 8. Suspects: A B C D E F G H I J K L

Boundary around B C D
  in    belt 4, F to B       93 W
  out   belt 1, B to A     unread
  out   belt 6, D to H       82 W
  lost  as posted            13 W
  out + lost - in, so far     2 W
At least 2 W come from nowhere, whatever else goes out. The plug is inside.
Readings left: 1 of 8. Suspects: B C D

One reading will settle it. Try:
  read 5

One reading will settle it. Try:
  read 5

Meter on belt 5, C to D: 38 W
Readings left: 0 of 8. Suspects: B C D

You accuse the Drum, citing belts 5 6.

Boundary around D
  in    belt 5, C to D       38 W
  out   belt 6, D to H       82 W
  lost  as posted             2 W
  out + lost - in            46 W
46 W come from nowhere. The plug is inside.

+- A -------+         +- B -------+         +- C -------+         +- D -------+
| Axle      |<---(1)--| Bellows   |###(3)##>| Cam       |---(5)-->| Drum      |
| loses 2 W |   44 W  | loses 7 W |   42 W  | loses 4 W |   38 W  | loses 2 W |
+-----------+         +-----------+         +-----------+         +- PLUGGED -+
   |                     ^                                           |
  (2) 42 W              (4) 93 W                                    (6) 82 W
   v                     |                                           v
+- E -------+         +- F -------+         +- G -------+         +- H -------+
| Eccentric |---(7)-->| Flywheel  |<---(9)--| Governor  |<--(10)--| Hub       |
| loses 6 W |   54 W  | loses 1 W |   40 W  | loses 1 W |   81 W  | loses 9 W |
+-----------+         +-----------+         +-----------+         +-----------+
   ^                                           |                     ^
  (8) 18 W                                    (11) 40 W             (12) 8 W
   |                                           v                     |
+- I -------+         +- J -------+         +- K -------+         +- L -------+
| Idler     |<--(13)--| Jackshaft |<--(14)--| Kicker    |##(15)##>| Lantern   |
| loses 3 W |   21 W  | loses 8 W |   29 W  | loses 1 W |   10 W  | loses 2 W |
+-----------+         +-----------+         +-----------+         +-----------+

PROVED. You reach behind the Drum and pull out a cord that carries 46 W.
The wheels slow, and stop. The inventor asks for a lawyer.
You used 8 of your 8 readings.

  proof              50
  spare readings      0
  extra citations     0
  hints             -10
Score: 40

To play this case again: --level normal --case 1496
