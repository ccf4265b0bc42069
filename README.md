# Forever Just Missing Each Other

`farce` choreographs a silent comedy. Draw a floor plan and give two neighbors their errands, and it
finds routes, pauses and turns of the head with which they never see each other, as narrowly as it
can. It writes an animated SVG, which any browser plays, and a list of the closest calls.

    stet build
    tmp/main examples/wash-day.farce --cones -o wash-day.svg

| Option | What it does |
|-|-|
| `-o FILE` | Saves the SVG and prints the list. Without it, the SVG is printed and the list goes to standard error. |
| `--cones` | Draws what each neighbor can see. |
| `--fidget` | Has a waiting neighbor look about now and then, as under "Waiting" below. |
| `--script` | Adds a table of every tick to the list. A square is a column and a row, counted from 1. |
| `--seed N` | May give another choreography, though two seeds can give the same one. The same seed always gives the same one. |
| `--effort N` | Searches N times as hard, up to 255. That takes about N times as long at most, whatever the cues, and a very hard or very long scene can use N times several hundred MB. |

It exits with 1 if it has no choreography, 2 for a bad scene or option, and 3 if it can't write.
The example takes about a second, and a building of 200 by 150 squares about half a minute.

## A scene

    // A line like this is a comment.
    title The Morning Post

    plan
      #############
      #A.#..M..#.B#
      #..+..o..+..#
      #..#.....#..#
      #############

    neighbor Ada at A facing south
      check the post at M for 4 facing north
      go home at A

    neighbor Bert at B
      check the post at M
      go home at B

    meet at M

In the plan, `#` is a wall, `+` a door, `o` a pillar and `.` floor. Any other letter or digit marks a
place, and a space is outside the building. An errand takes 3 ticks unless it has a `for`. The title,
each `facing` (north, northeast and so on) and the meeting are optional. Give `-` as the scene to
read it from standard input.

Words shrink to fit their space in the picture, however small that makes them. An SVG can't measure
its text, so they're only sure to fit if they're ASCII and the viewer uses Liberation Serif. The
picture asks for Georgia first, which is a little wider. Any other character is allowed 1.1 times the
lettering's size, which is enough for Russian capitals, but may not be for emoji or a very wide sign.

## Cues

A cue times an errand by one of the other neighbor's. It goes at the end of the errand's line, after
any `for` and `facing`, and an errand can have one.

| Cue | What it means |
|-|-|
| `after "leave a note"` | The errand begins later than that errand's last tick. |
| `after "leave a note" within 4` | It begins 1 to 4 ticks after that last tick. The number has the same limits as in `for`. |
| `during "search the flat"` | Each of its ticks is also a tick of that errand. |

The quotes hold the whole words of just one of the other's errands, with no double quote among them.
Capitals matter, and extra spaces don't. Cues may run both ways, and several may name one errand.
This is examples/the-note.farce:

    title The Note

    plan
      ###################
      #A..#....M....#..B#
      #...+..o...o..+...#
      #K..#.........#..P#
      ##+###+#####+###+##
      #.................#
      ###################

    neighbor Ada at A
      leave a note at M facing north
      hunt for her glasses at K for 12
      find his answer at M facing north after "write an answer"

    neighbor Bert at B
      read the note at M for 2 facing north after "leave a note" within 4
      write an answer at M for 2 during "hunt for her glasses"
      feed the parrot at P

    meet at M

Either neighbor may wait so that a cue is kept, even the one whose errand is named. Here Ada can't
write her note until Bert is near enough to read it in time. The list gives each cue's tick, after
the close calls:

    Cues
    Tick 17: Bert begins "read the note", 4 ticks after Ada finishes "leave a note".
    Tick 31: Bert begins "write an answer", during Ada's "hunt for her glasses".
    Tick 67: Ada begins "find his answer", 35 ticks after Bert finishes "write an answer".

The film shows each cue beneath its errand, marks it with a green diamond on the timeline, and
freezes on it. If some cues couldn't all be kept even if walking took no time and nobody could see,
the command exits with 1 and gives their lines. So it does for a `during` at the named errand's own
place, since both would have to stand there.

Loosening a `within` shouldn't stop a plot from playing, but the search has only so much room, and
gives up when that's used. It may still do so on a plot that can be played, if many cues are pending
at once or the building is large. More often the plot is impossible, and there are too many ways to
rule out. A higher `--effort` can settle which it is.

## Waiting

A wait is an unbroken run of ticks on which a neighbor ties a shoelace while facing one way. An errand
isn't one, and neither is "all done". With `--fidget`, the neighbor looks 90 degrees to their own left
on a wait's 4th tick, to their right on its 8th, to the left on its 12th, and so on. A look lasts one
tick, and the script calls it "look left" or "look right". There's none on a wait's last tick, and
one that would show them the other neighbor is left out. The count goes on as if it had been made.

Everyone's squares and errands are the same as without `--fidget`. The list and the film are of the
show with its looks in it, so the close calls may differ.

## How they move and see

On each tick, a neighbor may step north, south, east or west, and turn their head by up to 90
degrees. They can walk while looking to the side, but not backward. They see 45 degrees to each side
of the nose, as far as a wall, a pillar or a shut door. A door is open while someone stands in it.
These rules are about ticks. The film glides between them, and may show one neighbor facing the other
on the way.

A near miss is a tick that would have been a sighting if one neighbor had been running 1 to 3 ticks
late. It's only about that tick, so the same delay may have given them away sooner. A long chain of
near misses may give several close calls, at least 6 ticks apart.

The film freezes on each call, and shows a ghost where the late one would have been, with a dotted
glance from the watcher to a part of the other that would have been in view. A card says "Only a
pillar" or "Only a corner" just when taking away one such square would let the watcher see. A label
that would cover a neighbor or the ghost moves aside for the freeze, or steps out if there's no room.

## How sure it is

The proofs say nothing of a run that crashes or never ends. They also leave three jobs to tests, so
a mistake in one of these could break any rule below:
- **Reading the scene,** with its errands and cues. It's only proved that a plan's tiles and places are where its rows have them.
- **Deciding what a wall, a pillar or a door hides.** Wherever a rule says "sees", it takes the program's word for that.
- **Writing the list and the script, and drawing the picture.** The proofs are about the choreography, near misses and cues that those are made from.

**Checked on every run.** The search only proposes a choreography, and a check has to accept it
before anything is written. With `--fidget`, it has to accept the show with its looks in it too. It's
proved that whatever passes that check keeps these rules:
- Neither neighbor sees the other before the meeting, or at all if there's none.
- Both begin where the scene says, and facing as it says.
- Both spend each errand's full time at its place, facing as it says, in order, before any meeting. An errand begins no sooner than the tick after arriving.
- Every cue is kept.
- Each moves at most one square in a tick, never backward, and only over floors and doors. A head turns at most 90 degrees in a tick.
- They never share a square or pass through each other.
- A meeting is the last tick. One of them is on its place and the other is on the next square, and each faces and sees the other.

Before cues are said to clash, a second check has to confirm it. It's proved that a scene which is
refused that way can't be played by the rules above. Which lines are blamed is only tested.

**Proved.**
- With nothing but floor in the rectangle between them, a neighbor sees the other exactly when they're within 45 degrees of the nose, however far away.
- Each listed near miss comes before any meeting. With its delay, its watcher would see the other from the stated distance. No shorter delay of either neighbor would be a sighting on that tick.
- Listed near misses are at least 6 ticks apart, and are ranked by delay and then by distance. If the show has any, at least one is listed. Which ones, and how many, is only tested.
- If a card says that a door shuts, the late neighbor would have been in a doorway that's now empty. The rest of choosing a card is only tested, including "just as another opens".
- A square is found to be all that hides a neighbor only if they'd be seen with floor there. That a card says "Only" just when there's such a square of its kind is only tested.
- The line for a dotted glance leads to the other's body, and crosses nothing but floor between their squares. Where it ends, and that it doesn't squeeze between two corners that touch, are only tested.
- Every cue is listed with its errand's true first tick, and nothing else is. They're in order of tick, with the first neighbor's first on a tie. That none comes twice is only tested.
- `--fidget` changes nobody's square and no errand's ticks. A wait has just the looks that "Waiting" describes, and no other facing changes. Which ticks count as tying a shoelace is only tested.
- A cue is refused because both would have to stand on one square only if the scene can't be played. That every such scene is refused, with the right line and place, is only tested.
- A neighbor is said to have no way to get somewhere only if the scene can't be played. Who and where, and the other reasons for calling a scene impossible, are only tested.

**Only tested.**
- The search finds a choreography that passes the check, and calls a scene impossible only if it is. That's compared with trying everything on tiny plans, with cues and without.
- A plot still plays when a `within` is loosened. That's tried on wash day's plan, with random plots in which one errand holds up another.
- `--effort 5` takes about 5 times as long. slow/effort.sh times that on one hard scene with cues.
- Cues that clash are always found, and none that's listed could be left out. That's compared with trying every timing of a few errands.
- Sight past walls, pillars and doors is compared with a separate slow model, in src/sight_model.tests, on random plans and for every two pillars in a small room.
- Looks never fail the check, so a scene plays with `--fidget` if it plays without. For random shows, the script with looks is compared with one that's worked out from the script without.
- The words are true. For the examples and for random scenes, src/proofreader.tests holds the printed script to the scene, and replays each listed call from it with the delay that's printed. It works out each cue's line from the script. It checks each "Only", or the lack of one, by rubbing out each square of the card's kind in turn.
- The picture shows the same choreography. For such scenes, src/picture/continuity.tests plays the whole SVG, and compares the building, figures, postures, doors, ghosts, glances, labels, cards, cues and cones with the printout on every tick. It uses a small player of its own, and not a browser.
- A label points at its neighbor, stays in the picture and covers no other lettering around the stage, in those pictures and on plans of up to 60 by 60 squares.
- The title, names, errands, cues, cards, calls and labels each stay in their own space, by Liberation Serif's own widths. That's tried with runs of each ASCII character and Russian capital, and with random words.
- In every freeze of those pictures, no label covers any part of a neighbor or the ghost.
- Random scenes are read as they were meant, and a plan's rows line up as they do in an editor.

The search is a heuristic, so there may be a funnier show than the one that it finds.
