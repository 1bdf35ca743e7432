# Notes

## Open questions about the spec
- **When do readings "clear" a part?** Taken to mean: when no machine with its plug in that part could
  give those readings. Belts never run backward, so a group that gives out more than it gets holds
  the plug even if some belts that leave it are unread.
- **What is "always enough"?** Taken in the strong sense: enough for a player who doesn't know where
  the plug is and has no luck. It isn't a promise that a player who wastes readings can still win.
- **Is the promise itself evidence?** No. A part that's driven by a caged belt could never be told
  from the part that drives it, so the plug is never there. A player may use that to choose
  readings, but only readings clear a part.

## Rules that must always hold
1. Power balances exactly at every part except the plugged one.
2. A meter tells the truth, and a boundary never clears the cheat or blames a group of honest parts.
3. My accusation is proved exactly when the readings that I took and cited clear every other part.
   An honest part is never convicted.
4. I can always prove the case with the belts that I can reach and the readings that I'm given,
   without a lucky guess.
5. I never get more readings than my allowance, or one from a caged belt. A mistyped or repeated
   request costs me nothing.
6. Until I accuse, only my readings tell me where the plug is.
