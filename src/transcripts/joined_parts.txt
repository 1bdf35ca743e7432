FIND THE HIDDEN PLUG: case 3, hard

"It runs forever," says the inventor, "on nothing at all!" Yet by the posted
figures it loses 97 W. One part is wired to the wall, and every other passes
on what it receives, less its loss. Your meter is good for 8 readings, and
can't reach a caged belt. Find the cheat, and prove it.

+- A -------+         +- B -------+         +- C -------+         +- D -------+
| Axle      |<---(1)--| Bellows   |<---(3)--| Cam       |###(5)##>| Drum      |
| loses 7 W |         | loses 1 W |         | loses 2 W |  caged  | loses 6 W |
+-----------+         +-----------+         +-----------+         +-----------+
   |                     |                     ^                     |
  (2)                   (4)                   (6)                   (7)
   v                     v                     |                     v
+- E -------+         +- F -------+         +- G -------+         +- H -------+
| Eccentric |###(8)##>| Flywheel  |--(10)-->| Governor  |<--(11)--| Hub       |
| loses 7 W |  caged  | loses 2 W |         | loses 9 W |         | loses 7 W |
+-----------+         +-----------+         +-----------+         +-----------+
   |                                           ^                     |
  (9)                                         (12)                  (13)
   v                                           |                     v
+- I -------+         +- J -------+         +- K -------+         +- L -------+
| Idler     |         | Jackshaft |--(15)-->| Kicker    |         | Lantern   |
| loses 7 W |         | loses 2 W |         | loses 7 W |         | loses 8 W |
+-----------+         +-----------+         +-----------+         +-----------+
   |                     ^                     #                     |
  (14)                  (16)                  (17) caged            (18)
   v                     |                     v                     v
+- M -------+         +- N -------+         +- O -------+         +- P -------+
| Mangle    |--(19)-->| Noria     |<--(20)--| Orrery    |<--(21)--| Pulley    |
| loses 9 W |         | loses 7 W |         | loses 8 W |         | loses 8 W |
+-----------+         +-----------+         +-----------+         +-----------+

read 3 7         meter these belts, for one reading each
boundary A B E   total the power around these parts, for free
accuse E 3 7     name the cheat and cite your readings (or: accuse E all)
rehearse E 3 7   try out an accusation, once a case, and play on
map, notes       look at the machine, or at your readings and boundaries
score            see your points: spare readings add, and hints take away
hint, help, quit

Readings left: 8 of 8. Suspects: A B C D E F G H I J K L M N O P

Boundary around A B
  in    belt 3, C to B     unread
  out   belt 2, A to E     unread
  out   belt 4, B to F     unread
  lost  as posted             8 W
  out + lost - in, so far     8 W
Undecided. To close the books: read 2 3 4
Readings left: 8 of 8. Suspects: A B C D E F G H I J K L M N O P

Boundary around A B C
  in    belt 6, G to C     unread
  out   belt 2, A to E     unread
  out   belt 4, B to F     unread
  out   belt 5, C to D      caged
  lost  as posted            10 W
  out + lost - in, so far    10 W
Undecided. A cage keeps the books open, but you could: read 2 4 6
Readings left: 8 of 8. Suspects: A B C D E F G H I J K L M N O P

Write it like this: boundary PART...

Boundary around A D N
  in    belt 1, B to A     unread
  in    belt 5, C to D      caged
  in    belt 19, M to N    unread
  in    belt 20, O to N    unread
  out   belt 2, A to E     unread
  out   belt 7, D to H     unread
  out   belt 16, N to J    unread
  lost  as posted            20 W
  out + lost - in, so far    20 W
Undecided. A cage keeps the books open, but you could: read 1 2 7 16 19 20
Readings left: 8 of 8. Suspects: A B C D E F G H I J K L M N O P

To play this case again: --level hard --case 3
