# Notes

## Rules that must always hold
1. Power balances exactly at every part except the plugged one.
2. A meter tells the truth, and a boundary never clears the cheat or blames a group of honest parts.
3. My accusation is proved exactly when the readings that I took and cited clear every other part.
   An honest part is never convicted.
4. I can always prove the case with the belts that I can reach and the readings that I'm given,
   without a lucky guess.
5. I never get more readings than my allowance, or one from a caged belt. A mistyped or repeated
   request costs me nothing.
6. Until I accuse, nothing that I'm shown depends on where the plug is, apart from my readings.
7. A proof always scores more than any accusation that isn't proved. Once my evidence proves the case,
   another reading, hint or citation never raises my score.
8. My tour's total is exactly the sum of its scorecards. No case is scored twice or skipped, and none
   can be played on once its plug is shown.
9. A case in a tour plays and scores just as it does alone.
10. A rehearsal says PROVED exactly when the same accusation would be proved.
11. A rehearsal never ends a case or a tour, and never changes my readings, boundaries, hints or score.
12. With one reading left or none, a hint never spends my last reading where no luck could help, passes
    over a sure last reading, or calls a case lost that I could still prove.

## Other rules

### What the spec's words mean
- Readings "clear" a part when no machine with its plug in that part could give those readings. Belts
  never run backward, so a group that gives out more than it gets holds the plug even if some belts
  that leave it are unread.
- Only readings clear a part, in a rehearsal as in an accusation. Knowing how cases are set can help a
  player to choose readings, but it isn't evidence:
  - Every belt carries at least 1 W, yet an unread one may be idle. So `read 2 12` and `accuse H all` in
    normal case 58 is not proved, as D could be the cheat if belt 7 were idle.
  - The plug is never in a part that a caged belt drives, as that could never be told from the part that
    drives it. Such a part still has to be cleared.
- "Always enough" means enough for a player who doesn't know where the plug is, has no luck and wastes no
  readings. So the allowance is the worst case of the best plan that halves the floor by closed
  boundaries, plus one spare reading on easy and normal. It depends on the map alone.
- "A few" readings can therefore be half or more of the belts in reach: about 7 of 10 on easy, 7 to 9 of
  13 on normal and 7 to 10 of 18 on hard.

### Setting and ending a case
- Case numbers go from 0 to 4,294,967,295, and in a tour 0 follows the highest. Rule 6 allows printing
  the number, which only gives the plug away to someone who plays the case twice.
- The map is settled first. The plug is then drawn at random, and drawn again if the cages would hide it.
  After 100 such draws it goes in the first part that no cage touches.
- `quit` and the end of input end a case or a tour. An unfinished case scores and reveals nothing.
- The exit code is 0 whatever the verdict, 1 if input can't be read and 2 for a wrong option, such as
  `--tour` with any `--level`. It's 101 if output couldn't be written, which is reported only at the end,
  and 141 for a closed pipe.

### Typing
- Upper and lower case are the same, and a comma counts as a space. A blank line gets no reply.
- In a boundary, a part's name comes before a run of letters, so `cam` is the Cam. `boundary all` is the
  whole machine, but beside other parts, `all` is the letters A and L.
- Only `read`, `boundary`, `map`, `notes` and `help` have short forms: `r`, `b`, `m`, `n` and `?`.
- A request for several belts is granted whole or not at all.
- An accusation or a rehearsal that's mistyped, cites an unread belt or has nothing after the part is
  refused, and isn't used up. That comes before the refusal of a second rehearsal, which is refused even
  if it's the same as the first.

### Boundaries
- The map and the list of suspects only cross off what the player's own boundaries clear.
- A boundary is kept, and is written up again when a reading decides it. Until then `notes` lists it as
  undecided, even if other boundaries show which side has the plug.
- An undecided boundary asks for readings only if some result of theirs would decide it, however few
  readings are left.

### Hints
- Hints cost no readings, and use only what the player knows, which includes that the case can be proved.
- A hint first points out a boundary that would clear more, or says to accuse, or follows the plan if all
  of it fits.
- Otherwise, with two or more readings left, it checks each suspect in turn if that fits, by reading the
  suspect's own belts. If not, it gambles, but always leaves enough to check one. If it can't check any,
  it says that it sees no sure way.
- A last reading is sure if every possible figure on its belt would prove the case, and lucky if only some
  would. Of several such belts, a hint names the lowest, whatever the odds. A figure is possible if some
  machine on the map gives it and the readings taken, and reading all of that machine's reachable belts
  would prove its case.

### Scores
- A belt that's cited twice counts once. If there are extra citations, the scorecard lists the fewest of
  the readings taken, cited or not, that prove the case, in rising order. On a tie, the lowest first belt
  wins, then the lowest second, and so on.
- A hint costs points even if it has nothing to suggest.
- `score` counts the hints that cost points, and supposes a proof with no extra citations, whether or not
  the readings prove anything yet.

### The tour
- After the first or second accusation the case is closed, and only `next`, `score`, `help` and `quit`
  work. `quit` then says only "You pack up your meter.", whatever the verdict was.
- `next` is only a command in a tour, and only on a line by itself. `help` only mentions it in a tour.
- The tally has a line for each case that reached an accusation, and then the total. `score` prints it,
  and then its usual line if a case is open.
- However a tour ends, it prints the tally, a rank and how to play the tour again.
