# Reviews

## 2027-01-08, at b39a6ee
No bug found.

### Tried, on the built program
- 1,500 random games and 500 tours of them, against a separate model that clears parts by maximum flow.
  Verdicts, rehearsals, fewest citations, scores, tallies and ranks all agreed, also where a tour's
  numbers wrap to 0.
- 12,000 cases, audited from the final picture. Only the plugged part is out of balance, every belt
  carries power, and the allowance never covers every belt in reach. The slowest took 0.05 s.
- Following the hints after random readings, 4,000 times. They never went in circles, suggested a
  refused reading, or promised a proof and then missed it.
- The 20 given cases. They match, apart from the line for `rehearse` that the ticket adds to the old ones.
- Odd text (tabs, commas, CR LF, a byte-order mark, bad UTF-8, escapes, huge numbers), wrong options,
  repeated commands, lines sent to a closed case, a terminal with Ctrl-D, unreadable input, a full
  output device, and the game piped into itself.
- A line of 10 million belts, and 10,000 different boundaries on hard. Each took under a second.

### Gaps for the owner to decide
NOTES.md allows each of these, but they can cost a player something. The worst is first.

1. **A rehearsal doesn't always warn of a wrong accusation.** With `--tour --case 6`, `rehearse A all`
   says NOT PROVED. Then `accuse A all` is WRONG, which ends the tour, as NOT PROVED wouldn't have.
   The ticket asks for the accusation's own verdict, but that would give the plug away (the open
   question in NOTES.md). README.md warns of this, and nothing in the game does.
2. **A hint can give up on a sure win.** With `--level hard --case 56`, type `read 5 9 11 12 15 16 21`,
   `boundary E F` and `hint`. It costs 10 points, and says "I see no sure way with so few readings. You
   may need luck, or a fresh start." Yet `read 8` wins whatever it shows: over 20 W convicts F, and under
   28 W convicts E. This came up in 11 of 12,000 random games with one reading left.
3. **A boundary can suggest a reading that can't help.** With `--case 7`, type `read 4 6`, `boundary D`
   and `boundary H`. It says "you could: read 10". But the plug is known to be in D, so nothing that
   belt 10 could really show would decide that boundary. Reading it costs 10 points.
4. **A hint costs points even when it says nothing new.** With `--case 7`, `read 4 6` and `boundary D`
   end with "Only D is left to accuse." Then `hint` suggests `accuse D all`, and the best score drops
   from 110 to 100. The ticket on scores does charge for every new hint.

The idle belt in normal case 58 plays as NOTES.md says, and the owner has settled that rule.
