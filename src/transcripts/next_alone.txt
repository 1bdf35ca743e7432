FIND THE HIDDEN PLUG: case 6, easy

"It runs forever," says the inventor, "on nothing at all!" Yet by the posted
figures it loses 45 W. One part is wired to the wall, and every other passes
on what it receives, less its loss. Your meter is good for 7 readings, and
can't reach a caged belt. Find the cheat, and prove it.

+- A -------+         +- B -------+         +- C -------+
| Axle      |---(1)-->| Bellows   |---(3)-->| Cam       |
| loses 8 W |         | loses 4 W |         | loses 3 W |
+-----------+         +-----------+         +-----------+
   ^                                           |
  (2) caged                                   (4)
   #                                           v
+- D -------+         +- E -------+         +- F -------+
| Drum      |---(5)-->| Eccentric |<---(7)--| Flywheel  |
| loses 3 W |         | loses 8 W |         | loses 6 W |
+-----------+         +-----------+         +-----------+
   ^                     |                     ^
  (6)                   (8)                   (9)
   |                     v                     |
+- G -------+         +- H -------+         +- I -------+
| Governor  |<--(10)--| Hub       |--(11)-->| Idler     |
| loses 3 W |         | loses 1 W |         | loses 9 W |
+-----------+         +-----------+         +-----------+

read 3 7         meter these belts, for one reading each
boundary A B E   total the power around these parts, for free
accuse E 3 7     name the cheat and cite your readings (or: accuse E all)
rehearse E 3 7   try out an accusation, once a case, and play on
map, notes       look at the machine, or at your readings and boundaries
score            see your points: spare readings add, and hints take away
hint, help, quit

Readings left: 7 of 7. Suspects: A B C D E F G H I

read 3 7         meter these belts, for one reading each
boundary A B E   total the power around these parts, for free
accuse E 3 7     name the cheat and cite your readings (or: accuse E all)
rehearse E 3 7   try out an accusation, once a case, and play on
map, notes       look at the machine, or at your readings and boundaries
score            see your points: spare readings add, and hints take away
hint, help, quit

Belts carry power the way that they point, and never backward. An honest part
gives out exactly what it takes in, less its posted loss. So does a group of
honest parts, and only the belts that cross its boundary matter:

  out + lost - in = 0

If that comes to more than 0, the plug is inside. Look for a boundary that few
belts cross, read them, and then split whichever side holds the plug. You can
draw a boundary first, to see which belts it needs.

You get one accusation. It's proved only if the readings that you cite clear
every other part. You always start with enough readings to do that.

A proof scores 50 points, and 10 more for each reading that you didn't spend.
Each belt that you cite beyond the fewest of your readings that would prove it
costs 5. Each hint costs 10, unless you've had the same one in this case. A
proof never scores under 10, and any other accusation scores 0.

For short, type r, b, m or n, and run letters together: b abe

That's not a command. Try: help

That's not a command. Try: help

To play this case again: --level easy --case 6
