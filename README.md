# Find the Hidden Plug

A bookkeeping mystery for the terminal. An inventor's machine of wheels and belts runs forever,
because one part is secretly wired to the wall. Every other part passes on what it receives, less
its posted loss. Meter a few belts, total the power around groups of parts, and name the cheat.

    stet build
    tmp/main                          # a random case
    tmp/main --level hard --case 3    # easy, normal or hard: 9, 12 or 16 parts
    tmp/main --tour --case 6          # case 6 on easy, 7 on normal and 8 on hard

## Playing

| Type | To |
|-|-|
| `read 3 7` | meter those belts, for one reading each. A caged belt is out of reach |
| `boundary A B E` | total the power around those parts, for free |
| `accuse E 3 7` | name the cheat and cite readings. `accuse E all` cites every one that you took |
| `rehearse E 3 7` | try out an accusation for free, once a case, and play on |
| `map`, `notes` | see the machine, or your readings and boundaries |
| `score` | see what a proof would score now, and in a tour, the tally |
| `next` | go on to a tour's next case, after an accusation |
| `hint`, `help`, `quit` | |

`boundary` skips the word `and`, so `boundary A and B` draws A B. But letters can be run together, so
beware that a word like `of` counts as letters: on hard, it adds O and F.

You get one accusation a case, and it's proved only if the readings that you cite clear every other part.
This spoils case 7, with a lucky guess:

    printf 'read 4 6\nboundary D\naccuse D 4 6\n' | tmp/main --case 7

The boundary comes out like this:

    Boundary around D
      in    belt 6, H to D       21 W
      out   belt 4, D to C       71 W
      lost  as posted             5 W
      out + lost - in            55 W
    55 W come from nowhere. The plug is inside.

If a boundary is undecided, but holds none of the listed suspects or all of them, its sheet says which
side has the plug, and asks for no reading. Other advice goes by that boundary's figures alone, so a
reading that it suggests may tell you nothing new.

A rehearsal says PROVED if the accusation would be proved, WRONG if your readings, cited or not, clear
that part, and otherwise NOT PROVED. It never gives the plug away, so NOT PROVED doesn't mean that you
have the right part: accusing it could still be WRONG.

Once you've totaled all that your readings show, a hint for your last reading names a belt that's sure
to settle the case if there is one, or else one that could with luck, or else says that the case can't
be proved now. Only the last reading gets this care. With two or more left, a hint may miss a sure win,
or spend them where no luck could help.

## Scores and the tour

A proof earns 50 points, and 10 for each reading that you didn't spend. Each belt that you cite beyond
the fewest of your readings that would prove it costs 5. Each hint costs 10, unless you've had the same
one in that case. A proof never scores under 10, and any other accusation scores 0.

    Citing 4 6 would have been enough.
      proof              50
      spare readings     50
      extra citations    -5
      hints             -20
    Score: 75

A tour adds up three cases, and ends early if you accuse an honest part. Its total earns a rank:
Apprentice, Inspector from 100, Chief Inspector from 170 or Debunker from 220.

## How sure it is

**Proved, about the books:**
- Power balances exactly at every part but the plugged one, which makes up all of the losses.
- Your readings are true. They never exceed the allowance or include a caged belt.
- A request for readings is granted exactly when its belts can be reached and the allowance covers
  the new ones. One that's refused, or a line that isn't understood, changes nothing.
- Once every belt across a boundary is read, its total is exactly 0 W, or the plug's whole power if
  the plug is inside, and it says which side has the plug. It also decides sooner, whenever one side
  is known to give more than it gets. It never blames a group of honest parts or clears the cheat.
- The game knows whether any figures on a boundary's unread, uncaged belts would decide it. That
  includes figures that your other readings rule out, so a reading that it suggests may be wasted.
- Every boundary that you draw is kept. The suspects are just the parts that those haven't cleared, and
  the cheat stays among them.
- You can cite just the readings that you took. An accusation is proved exactly when those that you
  cite clear every other part. A part is cleared if they show that some group without it gives more
  than it gets, whether or not you drew that boundary.
- The ruling that's announced is on the part that you named and the readings that you cited. An honest
  part is never convicted, and an accusation of the cheat is never ruled wrong.

**Proved, about winning:**
- Setting a case always ends, and never crashes, for every level and case number. Nor can the opening,
  or the reply to any line, crash or hang.
- Every case has a solution whose readings the meter grants, and which gets the verdict "proved".
- It takes no luck. The game has a plan that goes by the map and the readings alone, and proves the case
  within the allowance, wherever on that map the plug could be set. It's never set where cages would
  make a proof impossible, as in a part that a caged belt drives.
- The plan can take over after any readings of yours, and needs no more readings than it says, though
  you may not have that many left.
- When you're short of readings, a hint may check one suspect from a list. The cheat is always on that
  list, and the belts that are listed for it would convict it.
- When a hint says that one reading will settle it, you can read that belt, and it proves the case. When
  a hint says that the case can't be proved now, it isn't proved yet, and no reading that you have left
  would prove it.

**Proved, about scores:**
- A proof's points are as given above, so it always scores more than an accusation that isn't proved.
- The belts that "would have been enough" are ones that you read, and prove the case. No smaller set of
  your readings does. On a tie, it's the set with the lowest belts first.
- You're only charged for a hint that you asked for, and never twice in a case for the same words.
- Once your evidence proves the case, more readings, hints or citations never raise your score.

**Proved, about rehearsals:**
- You get one a case, and can cite just the readings that you took. One that's refused doesn't use it up.
- It says PROVED exactly when the same accusation would be proved, and WRONG exactly when your readings
  clear that part. It never calls the cheat honest.
- If the accusation would be WRONG, it either says so or warns that you may not have the right part.
- It never ends a case or a tour, enters the tally, or changes your readings, boundaries or hints. Any
  accusation gets the same ruling and score after it as before.

**Proved, about the tour:**
- Each case that's behind you has exactly one ruling, made on that case, and no later line changes it.
  The total starts at 0, and each ruling adds exactly its own points.
- Once a case has its ruling, no line changes anything but `next`, which starts the following case afresh.
- A case plays and scores in a tour just as it does on its own. The replies are the same too, apart from
  those to `next`, `score`, `help` and the accusation.
- A wrong accusation, the third accusation or `quit` ends the tour, and no other line does. No line can
  crash or hang it.

**Proved, about the secret:**
- The map is settled before the plug is placed, and the allowance goes by the level and the map alone.
- Two games that look the same give the same reply to any line, wherever their plugs are, unless the
  meter shows different readings or the line is an accusation that ends them. The opening is made
  only from what you may know. The proof says nothing about how long a reply takes, or about the text
  that a tour adds.

**Only tested:**
- That the program prints nothing but the case's number, the opening and those replies, and stops at
  the accusation. The same goes for a tour, with its headings, prompts, tally and rank.
- That a tour's second and third cases are the ones that their headings name: N+1 on normal and N+2 on
  hard.
- The figures that `score` gives for an open case.
- That boundaries miss nothing: a part that isn't cleared really could hold the plug. This is
  compared with a model that searches for power on the unread belts.
- That a hint never passes over a sure last reading, only calls one lucky if it could win, and names the
  lowest belt on a tie. This is compared with a model that goes through the machines that fit.
- Understanding what you type, choosing any other hint or a boundary's advice, and choosing the boundaries
  that the ending shows.
- The wording and drawing of all that's printed, including that its figures, verdict and scores are
  the ones that were worked out.
- That belts join neighbors and all carry power, that the allowance is too small to read every belt,
  and that a case number keeps its case.
- That every part is the cheat in some case.

The proofs take Stet's own libraries as correct, and suppose that memory doesn't run out. The longer
ones are in src/proofs/.
