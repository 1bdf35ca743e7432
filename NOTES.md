# Notes

## Open questions about the spec
- **When do readings "clear" a part?** Taken to mean: when no machine with its plug in that part could
  give those readings. Belts never run backward, so a group that gives out more than it gets holds
  the plug even if some belts that leave it are unread.
- **What is "always enough"?** Taken in the strong sense: enough for a player who doesn't know where
  the plug is and has no luck. It isn't a promise that a player who wastes readings can still win.
- **Is the promise itself evidence?** No. A part that's driven by a caged belt could never be told
  from the part that drives it, so the plug is never there. A player may use that to choose
  readings, but only readings clear a part.
- **Does the case number give the plug away?** Only to a player who has played that case before, or
  runs it again to see. Rule 6 is taken to allow printing it.

## Rules that must always hold
1. Power balances exactly at every part except the plugged one.
2. A meter tells the truth, and a boundary never clears the cheat or blames a group of honest parts.
3. My accusation is proved exactly when the readings that I took and cited clear every other part.
   An honest part is never convicted.
4. I can always prove the case with the belts that I can reach and the readings that I'm given,
   without a lucky guess.
5. I never get more readings than my allowance, or one from a caged belt. A mistyped or repeated
   request costs me nothing.
6. Until I accuse, nothing that I'm shown depends on where the plug is, apart from my readings.

## Other rules
- A run plays one case. A level and a case number, from 0 to 4,294,967,295, always give the same one.
- The allowance is the worst case of the best plan that halves the floor by closed boundaries, plus one
  spare reading on easy and normal. It depends on the map alone. A clever player can need fewer.
- The plug is drawn at random, and drawn again if the cages would hide it. After 100 such draws it goes
  in the first part that no cage touches.
- Every belt carries some power, but the verdict allows that an unread one might carry 0 W.
- A request for several belts is granted whole or not at all. A belt that was read is free to read again.
- The map and the list of suspects only cross off what the player's own boundaries clear. The verdict
  tries every boundary, drawn or not.
- A boundary is kept, and is written up again when a reading decides it.
- An undecided boundary asks for readings only if some result of theirs would decide it. That goes by
  its own figures, and not by what other boundaries have shown or how many readings are left.
- An accusation that cites an unread belt, or has nothing after the part, is refused, and play goes on.
- Hints are free, and use only what the player knows, which includes that the case can be proved.
- A hint follows the plan while all of it fits. After that it checks each suspect in turn if that fits,
  by reading the suspect's own belts. Otherwise it gambles, but always leaves enough to check one.
- A part can be named by its letter or its name, in either case. In a boundary, letters can be run
  together, but a name comes first, so `cam` is the Cam. `boundary all` is the whole machine.
- Any accusation reveals the plug and every belt's power. `quit` and the end of input reveal nothing.
- The exit code is 0 whatever the verdict, 1 if input can't be read and 2 for a wrong option.
