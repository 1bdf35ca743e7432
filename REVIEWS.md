# Reviews

## 2027-01-08, at b39a6ee
No bug found.

### Tried, on the built program
- 1,500 random games and 500 tours of them, against a separate model that clears parts by maximum flow.
  Verdicts, rehearsals, fewest citations, scores, tallies and ranks all agreed, also where a tour's
  numbers wrap to 0.
- 12,000 cases, audited from the final picture. Only the plugged part is out of balance, every belt
  carries power, and the allowance never covers every belt in reach. The slowest took 0.05 s.
- Following the hints after random readings, 4,000 times. They never went in circles, suggested a
  refused reading, or promised a proof and then missed it.
- The 20 given cases. They match, apart from the line for `rehearse` that the ticket adds to the old ones.
- Odd text (tabs, commas, CR LF, a byte-order mark, bad UTF-8, escapes, huge numbers), wrong options,
  repeated commands, lines sent to a closed case, a terminal with Ctrl-D, unreadable input, a full
  output device, and the game piped into itself.
- A line of 10 million belts, and 10,000 different boundaries on hard. Each took under a second.

### Gaps for the owner to decide
NOTES.md allows each of these, but they can cost a player something. The worst is first.

1. **A rehearsal doesn't always warn of a wrong accusation.** With `--tour --case 6`, `rehearse A all`
   says NOT PROVED. Then `accuse A all` is WRONG, which ends the tour, as NOT PROVED wouldn't have.
   The ticket asks for the accusation's own verdict, but that would give the plug away (the open
   question in NOTES.md). README.md warns of this, and nothing in the game does.
2. **A hint can give up on a sure win.** With `--level hard --case 56`, type `read 5 9 11 12 15 16 21`,
   `boundary E F` and `hint`. It costs 10 points, and says "I see no sure way with so few readings. You
   may need luck, or a fresh start." Yet `read 8` wins whatever it shows: over 20 W convicts F, and under
   28 W convicts E. This came up in 11 of 12,000 random games with one reading left.
3. **A boundary can suggest a reading that can't help.** With `--case 7`, type `read 4 6`, `boundary D`
   and `boundary H`. It says "you could: read 10". But the plug is known to be in D, so nothing that
   belt 10 could really show would decide that boundary. Reading it costs 10 points.
4. **A hint costs points even when it says nothing new.** With `--case 7`, `read 4 6` and `boundary D`
   end with "Only D is left to accuse." Then `hint` suggests `accuse D all`, and the best score drops
   from 110 to 100. The ticket on scores does charge for every new hint.

The idle belt in normal case 58 plays as NOTES.md says, and the owner has settled that rule.

## 2027-01-08, a second review, at 2bf75b7
One bug found.

### Bug: a hint spends the last reading where no luck could help, and loses a sure win

    printf 'read 2 4 6 7 9 10 11\nboundary B C D\nhint\nboundary A\nread 1\naccuse D all\n' | tmp/main --case 1496

**What it did.** With B, C and D left as suspects, the hint says:

    My plan may take 2 readings, and you have 1. With luck:
      boundary A
      read 1

Belt 1 shows 44 W and clears nobody. The meter is spent, and the accusation is NOT PROVED, for 0 points.

**The right answer** is `read 5`, or at least not to offer `read 1` as a chance. A is already cleared, loses
2 W and gives out 42 W, so the player's own readings fix belt 1 at 44 W, wherever the plug is. After
`read 5`, `accuse D 5 6` is PROVED, for 40 points. That takes no luck: the only other figure that belt 5
could show is 84 W, which would leave B and C impossible to tell apart, and NOTES.md says that hints know
that the case can be proved. NOTES.md also lets a gamble have less than the best odds, but this one has no
chance at all. Unlike gaps 2 and 3 above, it's advice that the player pays for, and taking it loses the case.

**More inputs.**
- `--level easy --case 1354`, with `read 1 3 6 7 8 10`, `boundary F H I` and `hint`. It says `read 4`, which
  can only show 29 W. `read 11` wins for certain.
- `--level hard --case 401`, with `read 16 17`, and then only what the hints say. The fourth says `read 21`,
  which can't win. `read 19` wins for certain.

**How often.** After random readings, with one left, 2,740 of 29,133 "With luck" hints named a belt on which
no figure could prove the case, and 228 of those passed over a sure win. With just 2 or 3 random readings
and then only hints, it was 64 and 11 of 8,716 games. These counts tried each figure under 700 W.

### Tried, on the built program, with nothing else found
- The printed text of 6,000 games of 40 commands, against a separate model: maps during play, notes,
  suspects, refused readings, `score`, every kind of boundary sheet, and which sheets a reading brings back.
- Their endings. The boundaries that a proof shows clear every other part, the "doesn't clear" list is
  exact, and "One way to prove it" wins when it's typed in.
- 900 games on the builds from before scores and before rehearsals. Apart from what the tickets added, the
  text is the same, hints and verdicts included. The cases are also the same as at 8a8971c.
- Other spellings of numbers and options, sentences as commands, NUL, and Unicode spaces and controls.
- All 65,535 boundaries in one hard game, which took 16 s in all.

### A gap for the owner to decide
**An ordinary word in a boundary can be taken as parts.** On hard, `boundary A and B` draws A B D N, since
NOTES.md lets letters run together. The sheet's heading shows that, but a player who misses it is told to
read belts for a boundary that they didn't mean.
