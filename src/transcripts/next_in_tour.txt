FIND THE HIDDEN PLUG: case 6, easy (1 of 3)

"It runs forever," says the inventor, "on nothing at all!" Yet by the posted
figures it loses 45 W. One part is wired to the wall, and every other passes
on what it receives, less its loss. Your meter is good for 7 readings, and
can't reach a caged belt. Find the cheat, and prove it.

+- A -------+         +- B -------+         +- C -------+
| Axle      |---(1)-->| Bellows   |---(3)-->| Cam       |
| loses 8 W |         | loses 4 W |         | loses 3 W |
+-----------+         +-----------+         +-----------+
   ^                                           |
  (2) caged                                   (4)
   #                                           v
+- D -------+         +- E -------+         +- F -------+
| Drum      |---(5)-->| Eccentric |<---(7)--| Flywheel  |
| loses 3 W |         | loses 8 W |         | loses 6 W |
+-----------+         +-----------+         +-----------+
   ^                     |                     ^
  (6)                   (8)                   (9)
   |                     v                     |
+- G -------+         +- H -------+         +- I -------+
| Governor  |<--(10)--| Hub       |--(11)-->| Idler     |
| loses 3 W |         | loses 1 W |         | loses 9 W |
+-----------+         +-----------+         +-----------+

read 3 7         meter these belts, for one reading each
boundary A B E   total the power around these parts, for free
accuse E 3 7     name the cheat and cite your readings (or: accuse E all)
rehearse E 3 7   try out an accusation, once a case, and play on
map, notes       look at the machine, or at your readings and boundaries
score            see your points: spare readings add, and hints take away
hint, help, quit

Readings left: 7 of 7. Suspects: A B C D E F G H I

read 3 7         meter these belts, for one reading each
boundary A B E   total the power around these parts, for free
accuse E 3 7     name the cheat and cite your readings (or: accuse E all)
rehearse E 3 7   try out an accusation, once a case, and play on
map, notes       look at the machine, or at your readings and boundaries
score            see your points: spare readings add, and hints take away
hint, help, quit

Belts carry power the way that they point, and never backward. An honest part
gives out exactly what it takes in, less its posted loss. So does a group of
honest parts, and only the belts that cross its boundary matter:

  out + lost - in = 0

If that comes to more than 0, the plug is inside. Look for a boundary that few
belts cross, read them, and then split whichever side holds the plug. You can
draw a boundary first, to see which belts it needs.

You get one accusation. It's proved only if the readings that you cite clear
every other part. You always start with enough readings to do that.

A proof scores 50 points, and 10 more for each reading that you didn't spend.
Each belt that you cite beyond the fewest of your readings that would prove it
costs 5. Each hint costs 10, unless you've had the same one in this case. A
proof never scores under 10, and any other accusation scores 0.

For short, type r, b, m or n, and run letters together: b abe

This tour has three cases, and their scores add up. After an accusation, type
next to go on. If you accuse an honest part, the tour ends there.

That's not a command. Try: help

Accuse a part first.

Meter on belt 5, D to E: 22 W
Meter on belt 7, F to E: 25 W
Meter on belt 8, E to H: 84 W
Readings left: 4 of 7. Suspects: A B C D E F G H I

You accuse the Eccentric, citing belts 5 7 8.

Boundary around E
  in    belt 5, D to E       22 W
  in    belt 7, F to E       25 W
  out   belt 8, E to H       84 W
  lost  as posted             8 W
  out + lost - in            45 W
45 W come from nowhere. The plug is inside.

+- A -------+         +- B -------+         +- C -------+
| Axle      |---(1)-->| Bellows   |---(3)-->| Cam       |
| loses 8 W |   32 W  | loses 4 W |   28 W  | loses 3 W |
+-----------+         +-----------+         +-----------+
   ^                                           |
  (2) 40 W                                    (4) 25 W
   #                                           v
+- D -------+         +- E -------+         +- F -------+
| Drum      |---(5)-->| Eccentric |<---(7)--| Flywheel  |
| loses 3 W |   22 W  | loses 8 W |   25 W  | loses 6 W |
+-----------+         +- PLUGGED -+         +-----------+
   ^                     |                     ^
  (6) 65 W              (8) 84 W              (9) 6 W
   |                     v                     |
+- G -------+         +- H -------+         +- I -------+
| Governor  |<--(10)--| Hub       |--(11)-->| Idler     |
| loses 3 W |   68 W  | loses 1 W |   15 W  | loses 9 W |
+-----------+         +-----------+         +-----------+

PROVED. You reach behind the Eccentric and pull out a cord that carries 45 W.
The wheels slow, and stop. The inventor asks for a lawyer.
You used 3 of your 7 readings.

  proof              50
  spare readings     40
  extra citations     0
  hints               0
Score: 90

Type next for case 2 of 3.

This case is closed. Type next, score or quit.

This case is closed. Type next, score or quit.

This case is closed. Type next, score or quit.

This case is closed. Type next, score or quit.

read 3 7         meter these belts, for one reading each
boundary A B E   total the power around these parts, for free
accuse E 3 7     name the cheat and cite your readings (or: accuse E all)
rehearse E 3 7   try out an accusation, once a case, and play on
map, notes       look at the machine, or at your readings and boundaries
score            see your points: spare readings add, and hints take away
hint, help, quit

Belts carry power the way that they point, and never backward. An honest part
gives out exactly what it takes in, less its posted loss. So does a group of
honest parts, and only the belts that cross its boundary matter:

  out + lost - in = 0

If that comes to more than 0, the plug is inside. Look for a boundary that few
belts cross, read them, and then split whichever side holds the plug. You can
draw a boundary first, to see which belts it needs.

You get one accusation. It's proved only if the readings that you cite clear
every other part. You always start with enough readings to do that.

A proof scores 50 points, and 10 more for each reading that you didn't spend.
Each belt that you cite beyond the fewest of your readings that would prove it
costs 5. Each hint costs 10, unless you've had the same one in this case. A
proof never scores under 10, and any other accusation scores 0.

For short, type r, b, m or n, and run letters together: b abe

This tour has three cases, and their scores add up. After an accusation, type
next to go on. If you accuse an honest part, the tour ends there.

FIND THE HIDDEN PLUG: case 7, normal (2 of 3)

"It runs forever," says the inventor, "on nothing at all!" Yet by the posted
figures it loses 55 W. One part is wired to the wall, and every other passes
on what it receives, less its loss. Your meter is good for 8 readings, and
can't reach a caged belt. Find the cheat, and prove it.

+- A -------+         +- B -------+         +- C -------+         +- D -------+
| Axle      |<---(1)--| Bellows   |<---(3)--| Cam       |<---(4)--| Drum      |
| loses 7 W |         | loses 5 W |         | loses 5 W |         | loses 5 W |
+-----------+         +-----------+         +-----------+         +-----------+
   |                                           ^                     ^
  (2)                                         (5)                   (6)
   v                                           |                     |
+- E -------+         +- F -------+         +- G -------+         +- H -------+
| Eccentric |<---(7)--| Flywheel  |<###(9)##| Governor  |--(10)-->| Hub       |
| loses 2 W |         | loses 3 W |  caged  | loses 3 W |         | loses 8 W |
+-----------+         +-----------+         +-----------+         +-----------+
   |                                           ^                     #
  (8)                                         (11)                  (12) caged
   v                                           |                     v
+- I -------+         +- J -------+         +- K -------+         +- L -------+
| Idler     |--(13)-->| Jackshaft |--(14)-->| Kicker    |<--(15)--| Lantern   |
| loses 2 W |         | loses 1 W |         | loses 7 W |         | loses 7 W |
+-----------+         +-----------+         +-----------+         +-----------+

read 3 7         meter these belts, for one reading each
boundary A B E   total the power around these parts, for free
accuse E 3 7     name the cheat and cite your readings (or: accuse E all)
rehearse E 3 7   try out an accusation, once a case, and play on
map, notes       look at the machine, or at your readings and boundaries
score            see your points: spare readings add, and hints take away
hint, help, quit

Readings left: 8 of 8. Suspects: A B C D E F G H I J K L

You pack up your meter. The wheels keep turning.

Case 6, easy: PROVED, 90
Tour total: 90
Rank: Apprentice

To play this tour again: --tour --case 6
