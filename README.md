# Find the Hidden Plug

A bookkeeping mystery for the terminal. An inventor's machine of wheels and belts runs forever,
because one part is secretly wired to the wall. Every other part passes on what it receives, less
its posted loss. Meter a few belts, total the power around groups of parts, and name the cheat.

    stet build
    tmp/main                          # a random case
    tmp/main --level hard --case 3    # easy, normal or hard: 9, 12 or 16 parts

## Playing

| Type | To |
|-|-|
| `read 3 7` | meter those belts, for one reading each. A caged belt is out of reach |
| `boundary A B E` | total the power around those parts, for free |
| `accuse E 3 7` | name the cheat and cite readings. `accuse E all` cites every one that you took |
| `map`, `notes` | see the machine, or your readings and boundaries |
| `hint`, `help`, `quit` | |

You get one accusation, and it's proved only if the readings that you cite clear every other part.
This spoils case 7, with a lucky guess:

    printf 'read 4 6\nboundary D\naccuse D 4 6\n' | tmp/main --case 7

The boundary comes out like this:

    Boundary around D
      in    belt 6, H to D       21 W
      out   belt 4, D to C       71 W
      lost  as posted             5 W
      out + lost - in            55 W
    55 W come from nowhere. The plug is inside.

## How sure it is

**Proved:**
- Power balances exactly at every part but the plugged one, which makes up all of the losses.
- The readings in your notebook are true. They never exceed the allowance or include a caged belt,
  and a request for readings that's refused changes nothing.
- Once every belt across a boundary is read, its total is exactly 0 W, or the plug's whole power if
  the plug is inside. Read or not, a boundary never blames a group of honest parts or clears the cheat.
- You can cite just the readings that you took. An accusation is proved exactly when those that you
  cite clear every other part, by some boundary that leaves the part out and gives more than it gets.
- An honest part is never convicted, and an accusation of the cheat is never called wrong.

**Checked each time a case is set:** a detective who sees only the map and its own readings proves
the case within the allowance, from reachable belts.

**Only tested:**
- That this check never fails, and that the detective would win wherever else a plug could be set.
- That boundaries miss nothing: a part that isn't cleared really could hold the plug. This is
  compared with a model that searches for power on the unread belts.
- That a request for readings within the rules is granted, and a boundary that can decide does.
- Reading commands, crossing off suspects, the hints, and all that's printed.

Nothing that's printed before the accusation can give the plug away, as it's all made from the
notebook in src/notebook.stet. That's a matter of design, with no proof.
