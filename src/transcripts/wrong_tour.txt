FIND THE HIDDEN PLUG: case 4294967295, easy (1 of 3)

"It runs forever," says the inventor, "on nothing at all!" Yet by the posted
figures it loses 49 W. One part is wired to the wall, and every other passes
on what it receives, less its loss. Your meter is good for 7 readings, and
can't reach a caged belt. Find the cheat, and prove it.

+- A -------+         +- B -------+         +- C -------+
| Axle      |<---(1)--| Bellows   |<---(3)--| Cam       |
| loses 5 W |         | loses 6 W |         | loses 9 W |
+-----------+         +-----------+         +-----------+
   |                                           ^
  (2)                                         (4)
   v                                           |
+- D -------+         +- E -------+         +- F -------+
| Drum      |---(5)-->| Eccentric |---(7)-->| Flywheel  |
| loses 3 W |         | loses 5 W |         | loses 9 W |
+-----------+         +-----------+         +-----------+
   ^                     ^                     #
  (6)                   (8)                   (9) caged
   |                     |                     v
+- G -------+         +- H -------+         +- I -------+
| Governor  |<--(10)--| Hub       |<--(11)--| Idler     |
| loses 1 W |         | loses 4 W |         | loses 7 W |
+-----------+         +-----------+         +-----------+

read 3 7         meter these belts, for one reading each
boundary A B E   total the power around these parts, for free
accuse E 3 7     name the cheat and cite your readings (or: accuse E all)
rehearse E 3 7   try out an accusation, once a case, and play on
map, notes       look at the machine, or at your readings and boundaries
score            see your points: spare readings add, and hints take away
hint, help, quit

Readings left: 7 of 7. Suspects: A B C D E F G H I

Meter on belt 4, F to C: 52 W
Readings left: 6 of 7. Suspects: A B C D E F G H I

You accuse the Governor, citing belt 4.

+- A -------+         +- B -------+         +- C -------+
| Axle      |<---(1)--| Bellows   |<---(3)--| Cam       |
| loses 5 W |   37 W  | loses 6 W |   43 W  | loses 9 W |
+-----------+         +-----------+         +-----------+
   |                                           ^
  (2) 32 W                                    (4) 52 W
   v                                           |
+- D -------+         +- E -------+         +- F -------+
| Drum      |---(5)-->| Eccentric |---(7)-->| Flywheel  |
| loses 3 W |  103 W  | loses 5 W |  114 W  | loses 9 W |
+-----------+         +-----------+         +-----------+
   ^                     ^                     #
  (6) 74 W              (8) 16 W              (9) 53 W
   |                     |                     v
+- G -------+         +- H -------+         +- I -------+
| Governor  |<--(10)--| Hub       |<--(11)--| Idler     |
| loses 1 W |   26 W  | loses 4 W |   46 W  | loses 7 W |
+- PLUGGED -+         +-----------+         +-----------+

NOT PROVED. It was the Governor, but the inventor talks the crowd around.
Your evidence doesn't clear: A B C D E F H I
One way to prove it: read 4 5 6 8 11 10

Score: 0

Type next for case 2 of 3.

FIND THE HIDDEN PLUG: case 0, normal (2 of 3)

"It runs forever," says the inventor, "on nothing at all!" Yet by the posted
figures it loses 51 W. One part is wired to the wall, and every other passes
on what it receives, less its loss. Your meter is good for 8 readings, and
can't reach a caged belt. Find the cheat, and prove it.

+- A -------+         +- B -------+         +- C -------+         +- D -------+
| Axle      |---(1)-->| Bellows   |<---(3)--| Cam       |###(5)##>| Drum      |
| loses 6 W |         | loses 3 W |         | loses 5 W |  caged  | loses 1 W |
+-----------+         +-----------+         +-----------+         +-----------+
   ^                     |                     ^                     |
  (2)                   (4)                   (6)                   (7)
   |                     v                     |                     v
+- E -------+         +- F -------+         +- G -------+         +- H -------+
| Eccentric |         | Flywheel  |---(9)-->| Governor  |         | Hub       |
| loses 8 W |         | loses 1 W |         | loses 5 W |         | loses 4 W |
+-----------+         +-----------+         +-----------+         +-----------+
   ^                     ^                     ^                     |
  (8)                   (10)                  (11)                  (12)
   |                     |                     |                     v
+- I -------+         +- J -------+         +- K -------+         +- L -------+
| Idler     |<--(13)--| Jackshaft |<##(14)##| Kicker    |<--(15)--| Lantern   |
| loses 3 W |         | loses 5 W |  caged  | loses 4 W |         | loses 6 W |
+-----------+         +-----------+         +-----------+         +-----------+

read 3 7         meter these belts, for one reading each
boundary A B E   total the power around these parts, for free
accuse E 3 7     name the cheat and cite your readings (or: accuse E all)
rehearse E 3 7   try out an accusation, once a case, and play on
map, notes       look at the machine, or at your readings and boundaries
score            see your points: spare readings add, and hints take away
hint, help, quit

Readings left: 8 of 8. Suspects: A B C D E F G H I J K L

You accuse the Cam, citing no readings.

+- A -------+         +- B -------+         +- C -------+         +- D -------+
| Axle      |---(1)-->| Bellows   |<---(3)--| Cam       |###(5)##>| Drum      |
| loses 6 W |   7 W   | loses 3 W |   25 W  | loses 5 W |   64 W  | loses 1 W |
+-----------+         +- PLUGGED -+         +-----------+         +-----------+
   ^                     |                     ^                     |
  (2) 13 W              (4) 80 W              (6) 94 W              (7) 63 W
   |                     v                     |                     v
+- E -------+         +- F -------+         +- G -------+         +- H -------+
| Eccentric |         | Flywheel  |---(9)-->| Governor  |         | Hub       |
| loses 8 W |         | loses 1 W |   93 W  | loses 5 W |         | loses 4 W |
+-----------+         +-----------+         +-----------+         +-----------+
   ^                     ^                     ^                     |
  (8) 21 W              (10) 14 W             (11) 6 W              (12) 59 W
   |                     |                     |                     v
+- I -------+         +- J -------+         +- K -------+         +- L -------+
| Idler     |<--(13)--| Jackshaft |<##(14)##| Kicker    |<--(15)--| Lantern   |
| loses 3 W |   24 W  | loses 5 W |   43 W  | loses 4 W |   53 W  | loses 6 W |
+-----------+         +-----------+         +-----------+         +-----------+

WRONG. The Cam is taken to pieces, and found honest. The inventor bows.
The plug was in the Bellows.
One way to prove it: read 1 7 10 11 4 6 3

Score: 0

Case 4294967295, easy: NOT PROVED, 0
Case 0, normal: WRONG, 0
Tour total: 0
Rank: Apprentice

To play this tour again: --tour --case 4294967295
