# Notes

## Open questions about the spec
- Should a hint with two readings left get the same care as one with a single reading? It can spend both
  where no luck could help: in normal case 61, after `read 1 7 9 10 14 15` and `boundary B C D G H`, it
  says `read 4 5`. The owner asked that such hints stay as they are, so rule 12 leaves them out.

## Rules that must always hold
1. Power balances exactly at every part except the plugged one.
2. A meter tells the truth, and a boundary never clears the cheat or blames a group of honest parts.
3. My accusation is proved exactly when the readings that I took and cited clear every other part.
   An honest part is never convicted.
4. I can always prove the case with the belts that I can reach and the readings that I'm given,
   without a lucky guess.
5. I never get more readings than my allowance, or one from a caged belt. A mistyped or repeated
   request costs me nothing.
6. Until I accuse, nothing that I'm shown depends on where the plug is, apart from my readings.
7. A proof always scores more than any accusation that isn't proved. Once my evidence proves the case,
   another reading, hint or citation never raises my score.
8. My tour's total is exactly the sum of its scorecards. No case is scored twice or skipped, and none
   can be played on once its plug is shown.
9. A case in a tour plays and scores just as it does alone.
10. A rehearsal says PROVED exactly when the same accusation would be proved.
11. A rehearsal never ends a case or a tour, and never changes my readings, boundaries, hints or score.
12. With one reading left or none, a hint never spends my last reading where no luck could help, passes
    over a sure last reading, or calls a case lost that I could still prove.

## Other rules

### What the spec's words mean
- Readings "clear" a part when no machine with its plug in that part could give those readings. Belts
  never run backward, so a group that gives out more than it gets holds the plug even if some belts
  that leave it are unread.
- An unread belt may be idle, though every belt that the game sets carries at least 1 W. So `read 2 12`
  and `accuse H all` in normal case 58 is not proved, as D could be the cheat if belt 7 were idle.
- "A few" readings are as many as a player with no luck needs, which is often half or more of the belts
  in reach: about 7 of 10 on easy, 7 to 9 of 13 on normal and 7 to 10 of 18 on hard.
- "Always enough" means enough for a player who doesn't know where the plug is and has no luck. It
  isn't a promise that a player who wastes readings can still win.
- That promise isn't evidence. A part that's driven by a caged belt could never be told from the part
  that drives it, so the plug is never there. A player may use that to choose readings, but only
  readings clear a part.
- Rule 6 allows printing the case number. It only gives the plug away to a player who has played that
  case before, or runs it again to see.

### A case
- A run plays one case, or a tour of three. A level and a case number, from 0 to 4,294,967,295, always
  give the same case.
- The allowance is the worst case of the best plan that halves the floor by closed boundaries, plus one
  spare reading on easy and normal. It depends on the map alone. A clever player can need fewer.
- The plug is drawn at random, and drawn again if the cages would hide it. After 100 such draws it goes
  in the first part that no cage touches.
- A request for several belts is granted whole or not at all. A belt that was read is free to read again.
- The map and the list of suspects only cross off what the player's own boundaries clear. The verdict
  tries every boundary, drawn or not.
- A boundary is kept, and is written up again when a reading decides it.
- An undecided boundary that holds none of the listed suspects, or all of them, says that other boundaries
  show the plug to be outside, or inside, cage or no cage. `notes` still lists it as undecided.
- Any other undecided boundary asks for readings only if some result of theirs would decide it. That goes
  by its own figures, and not by what other boundaries have shown or how many readings are left.
- An accusation that cites an unread belt, or has nothing after the part, is refused, and play goes on.
- Hints cost no readings, and use only what the player knows, which includes that the case can be proved.
- A hint first points out a boundary that would clear more, or says to accuse, or follows the plan if all
  of it fits.
- Otherwise, with two or more readings left, it checks each suspect in turn if that fits, by reading the
  suspect's own belts. If not, it gambles, but always leaves enough to check one. That gamble may have
  poor odds, or none.
- With one reading left or none, it names the lowest belt whose every possible figure would prove the
  case, or else the lowest where some would, whatever the odds, or else says that the case can't be
  proved. A figure is possible if some machine on the map gives it and the readings taken, and reading
  all of that machine's reachable belts would prove its case.
- A part can be named by its letter or its name, in either case. In a boundary, letters can be run
  together, but a name comes first, so `cam` is the Cam. `boundary all` is the whole machine, but
  beside other parts, `all` is the letters A and L.
- `boundary`, and no other command, skips the word `and`, in either case, as if it hadn't been typed.
- Any accusation reveals the plug and every belt's power. `quit` and the end of input reveal nothing.
- The exit code is 0 whatever the verdict, 1 if input can't be read and 2 for a wrong option. It's
  101 if output couldn't be written, which is reported only at the end, and 141 for a closed pipe.

### Rehearsals
- `rehearse` takes a part and citations as `accuse` does, has no short form, and prints only a verdict.
  NOT PROVED always adds "That doesn't mean that you have the right part."
- It's free, isn't a hint and never enters a tour's tally. Any accusation can follow it.
- It says WRONG just when the readings taken, cited or not, clear the part, by any boundary, drawn or
  not. Anything else short of a proof is NOT PROVED, though accusing that part may still be WRONG. Only
  readings clear a part here too, even one that's driven by a caged belt.
- Each case has one, also in a tour. A mistyped line or an unread belt is refused first, as with `accuse`,
  and doesn't use it up. A second is refused even if it's the same as the first.

### Scores
- An accusation that isn't proved scores 0. A proof earns 50, and 10 for each unspent reading. It loses
  5 for each extra citation and 10 for each hint, but never scores under 10.
- Extra citations are the belts cited beyond the fewest of the readings taken, cited or not, that prove
  the case. If there are any, the scorecard lists that set in rising order. On a tie, the lowest first
  belt wins, then the lowest second, and so on. A belt that's cited twice counts once.
- A hint is free if it's word for word one already given in this case. Any other costs points, even one
  that has nothing to suggest.
- `score` counts the hints that cost points, and says what a proof would score now with no extra
  citations, whether or not the readings prove anything yet. That's never under 10 either.

### The tour
- `--tour` plays case N on easy, N+1 on normal and N+2 on hard, each afresh. After 4,294,967,295 comes
  0. `--tour` with any `--level` is a wrong option.
- After the first or second accusation the case is closed, and only `next`, `score`, `help` and `quit`
  work. A line of nothing but spaces and commas is blank, there as in play.
- On a closed case, whatever its verdict, `quit` says only "You pack up your meter." before the tally.
- `next` is refused before the accusation. It's only a command in a tour, and only on a line by itself,
  and `help` only mentions it in a tour.
- The tally has a line for each case that reached an accusation, and then the total. In a tour, `score`
  prints the tally, and then its usual line if a case is open.
- A WRONG verdict, the third accusation, `quit` and the end of input end the tour. An unfinished case
  scores nothing and reveals nothing.
- A tour ends with the tally, a rank and how to play the tour again. The ranks are Apprentice, Inspector
  from 100, Chief Inspector from 170 and Debunker from 220.
