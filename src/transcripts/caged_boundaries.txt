FIND THE HIDDEN PLUG: case 7, normal

"It runs forever," says the inventor, "on nothing at all!" Yet by the posted
figures it loses 55 W. One part is wired to the wall, and every other passes
on what it receives, less its loss. Your meter is good for 8 readings, and
can't reach a caged belt. Find the cheat, and prove it.

+- A -------+         +- B -------+         +- C -------+         +- D -------+
| Axle      |<---(1)--| Bellows   |<---(3)--| Cam       |<---(4)--| Drum      |
| loses 7 W |         | loses 5 W |         | loses 5 W |         | loses 5 W |
+-----------+         +-----------+         +-----------+         +-----------+
   |                                           ^                     ^
  (2)                                         (5)                   (6)
   v                                           |                     |
+- E -------+         +- F -------+         +- G -------+         +- H -------+
| Eccentric |<---(7)--| Flywheel  |<###(9)##| Governor  |--(10)-->| Hub       |
| loses 2 W |         | loses 3 W |  caged  | loses 3 W |         | loses 8 W |
+-----------+         +-----------+         +-----------+         +-----------+
   |                                           ^                     #
  (8)                                         (11)                  (12) caged
   v                                           |                     v
+- I -------+         +- J -------+         +- K -------+         +- L -------+
| Idler     |--(13)-->| Jackshaft |--(14)-->| Kicker    |<--(15)--| Lantern   |
| loses 2 W |         | loses 1 W |         | loses 7 W |         | loses 7 W |
+-----------+         +-----------+         +-----------+         +-----------+

read 3 7         meter these belts, for one reading each
boundary A B E   total the power around these parts, for free
accuse E 3 7     name the cheat and cite your readings (or: accuse E all)
rehearse E 3 7   try out an accusation, once a case, and play on
map, notes       look at the machine, or at your readings and boundaries
score            see your points: spare readings add, and hints take away
hint, help, quit

Readings left: 8 of 8. Suspects: A B C D E F G H I J K L

Boundary around G K L
  in    belt 12, H to L     caged
  in    belt 14, J to K    unread
  out   belt 5, G to C     unread
  out   belt 9, G to F      caged
  out   belt 10, G to H    unread
  lost  as posted            17 W
  out + lost - in, so far    17 W
Undecided, and caged belts will keep it so. Try another boundary.
Readings left: 8 of 8. Suspects: A B C D E F G H I J K L

Meter on belt 7, F to E: 22 W
Readings left: 7 of 8. Suspects: A B C D E F G H I J K L

Boundary around F
  in    belt 9, G to F      caged
  out   belt 7, F to E       22 W
  lost  as posted             3 W
  out + lost - in, so far    25 W
At most 25 W come from nowhere, but the plug supplies 55 W. It's outside.
Readings left: 7 of 8. Suspects: A B C D E G H I J K L

Meter on belt 15, L to K: 18 W
Readings left: 6 of 8. Suspects: A B C D E G H I J K L

Boundary around L
  in    belt 12, H to L     caged
  out   belt 15, L to K      18 W
  lost  as posted             7 W
  out + lost - in, so far    25 W
At most 25 W come from nowhere, but the plug supplies 55 W. It's outside.
Readings left: 6 of 8. Suspects: A B C D E G H I J K

Boundary around A B C D E F G H I J K L
  lost  as posted            55 W
  out + lost - in            55 W
55 W come from nowhere. The plug is inside.
Readings left: 6 of 8. Suspects: A B C D E G H I J K

To play this case again: --level normal --case 7
