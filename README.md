# Find the Hidden Plug

This is a bookkeeping mystery that you play in a terminal. An inventor's machine of wheels and belts runs
forever, because one of its parts is secretly wired to the wall. Every honest part passes on the power
that it receives, less its posted loss. Your job is to meter a few belts, find where power comes from
nowhere, and prove which part is the cheat.

## Starting a game

Build the game with `stet build`, and then start it in one of these ways:

    tmp/main                          # a random case on normal
    tmp/main --level hard --case 3    # easy, normal and hard have 9, 12 and 16 parts
    tmp/main --tour --case 20         # case 20 on easy, then 21 on normal and 22 on hard

The same level and number always give the same case.

## Your first case

Run `tmp/main --level easy --case 6`. You get seven meter readings and this map. Each numbered arrow is a
belt, which carries power the way that it points. Your meter can't reach a caged belt.

    +- A -------+         +- B -------+         +- C -------+
    | Axle      |---(1)-->| Bellows   |---(3)-->| Cam       |
    | loses 8 W |         | loses 4 W |         | loses 3 W |
    +-----------+         +-----------+         +-----------+
       ^                                           |
      (2) caged                                   (4)
       #                                           v
    +- D -------+         +- E -------+         +- F -------+
    | Drum      |---(5)-->| Eccentric |<---(7)--| Flywheel  |
    | loses 3 W |         | loses 8 W |         | loses 6 W |
    +-----------+         +-----------+         +-----------+
       ^                     |                     ^
      (6)                   (8)                   (9)
       |                     v                     |
    +- G -------+         +- H -------+         +- I -------+
    | Governor  |<--(10)--| Hub       |--(11)-->| Idler     |
    | loses 3 W |         | loses 1 W |         | loses 9 W |
    +-----------+         +-----------+         +-----------+

Begin by cutting the machine in two. Type `boundary F G H I`, and the game tells you which belts cross
that boundary. Type `read 4 6 7 8` to meter them. The reply ends like this:

    Boundary around F G H I
      in    belt 4, C to F       25 W
      in    belt 8, E to H       84 W
      out   belt 6, G to D       65 W
      out   belt 7, F to E       25 W
      lost  as posted            19 W
      out + lost - in             0 W
    The books balance. The plug is outside.
    Readings left: 3 of 7. Suspects: A B C D E

Those four parts give out and lose just what they take in, so they are cleared. Of the suspects, E has
only one belt that you haven't read. Type `read 5`, and then `boundary E`:

    Boundary around E
      in    belt 5, D to E       22 W
      in    belt 7, F to E       25 W
      out   belt 8, E to H       84 W
      lost  as posted             8 W
      out + lost - in            45 W
    45 W come from nowhere. The plug is inside.
    Readings left: 2 of 7. Only E is left to accuse.

Type `accuse E 5 7 8` to name the cheat and cite those three readings:

    PROVED. You reach behind the Eccentric and pull out a cord that carries 45 W.
    The wheels slow, and stop. The inventor asks for a lawyer.
    You used 5 of your 7 readings.

      proof              50
      spare readings     20
      extra citations     0
      hints               0
    Score: 70

You get one accusation a case, and it reveals the plug and every belt's power. The verdict is PROVED if
the readings that you cite clear every other part, whether or not you drew the boundaries that show it.
It is NOT PROVED if you name the cheat without that evidence, and WRONG if you name an honest part.

## Commands

| Type | What happens |
|-|-|
| `read 3 7` | You meter those belts. Each costs a reading, unless you've read it before. |
| `boundary A B E` | You total the power around those parts, for free. |
| `accuse E 3 7` | You name the cheat and cite readings. `accuse E all` cites all that you took. |
| `rehearse E 3 7` | You try out an accusation for free, once a case, and play on. |
| `map`, `notes` | You see the machine, or your readings and boundaries. |
| `score` | You see what a proof would score now, and in a tour, the tally. |
| `hint` | The game suggests a move, which costs points. |
| `next` | You go on to a tour's next case, after an accusation. |
| `help`, `quit` | You see the rules, or leave the game. |

You can give a part by its letter or its name.

## What to watch out for

**A word can count as letters.** In a boundary you can run letters together, as in `boundary abe`. That
command skips `and`, but not other words. On hard, `of` adds the parts O and F.

**A boundary's advice can waste a reading.** If an undecided boundary holds none of the listed suspects,
or all of them, it says which side has the plug. Otherwise its advice goes by its own figures alone, so a
reading that it suggests may tell you nothing new.

**A rehearsal that's NOT PROVED doesn't confirm the part.** A rehearsal says PROVED if the accusation
would be proved, WRONG if your readings, cited or not, clear that part, and otherwise NOT PROVED. It never
gives the plug away, so after NOT PROVED it warns you that the real accusation could still be WRONG.

**Hints can't always make up for wasted readings.** Once you've totaled all that your readings show, a
hint for your last reading names a belt that's sure to settle the case if there is one, or else one that
could with luck, or else says that the case can't be proved now. Only the last reading gets this care.
With two or more left, a hint may miss a sure win, or spend them where no luck could help.

## Scores and the tour

A proof earns 50 points, and 10 for each reading that you didn't spend. Each belt that you cite beyond
the fewest of your readings that would prove it costs 5. Each hint costs 10, unless you've had it word for
word in that case. A proof never scores under 10, and any other accusation scores 0.

A tour adds up three cases, and ends early if you accuse an honest part. You finish as an Apprentice, an
Inspector from 100 points, a Chief Inspector from 170 or a Debunker from 220.

## What is proved

Stet's prover checks these promises for every case, and for anything that you type.

- **The books are honest.** Power balances at every part but the cheat, and your readings are true. A
  boundary never clears the cheat or blames a group of honest parts.
- **You can win without luck.** From the start of any case, a plan that sees only the map and its own
  readings proves it, within your allowance and without a caged belt.
- **The verdict is fair.** Your verdict, a rehearsal's and your points are worked out by the rules above.
  An honest part is never convicted. A line that isn't understood costs you nothing.
- **The plug stays secret.** Until you accuse, a case's replies depend on where the plug is only through
  your readings. This doesn't cover how long a reply takes, or the text that a tour adds.
- **Two hints are certain.** After "One reading will settle it", that reading proves the case. After
  "This case can't be proved now", nothing that you have left would prove it.
- **A tour adds up.** Each case plays and scores as it would alone, and counts exactly once.
- **Nothing that you type can crash or hang a case or a tour.**

The proofs take Stet's own libraries as correct, and suppose that memory doesn't run out.

## What is only tested

- Tests check how your typing is understood, and the wording and drawing of what's printed, including
  that it shows the figures, verdicts and scores that were worked out, and nothing more.
- Two slow, separate models check that a part that isn't cleared really could hold the plug, and that a
  hint never misses a sure last reading or calls a hopeless one lucky.
- The other hints, a boundary's advice, the boundaries in the ending, the figures that `score` gives for
  an open case and a tour's rank are only tested.
- So is the variety of the cases: that belts join neighbors and all carry power, that you can't afford
  to read every belt, and that any part can be the cheat. Tests also check that a number keeps its case,
  and that a tour plays the cases that its headings name.

## Working on the program

`stet prove --thorough` checks the proofs, and `stet test --thorough --scripts` runs the tests. Start
reading at src/session.stet, which obeys the player's commands. What each command must do is stated in
src/session_rules.stet, and the longer proofs are in src/proofs/.
