# Forever Just Missing Each Other

`farce` choreographs a silent comedy. You draw a floor plan and give two neighbors their errands. It
finds routes, pauses and turns of the head with which they never see each other, as narrowly as it
can. It writes an animated SVG, which any browser plays, and a list of the closest calls.

## Running it

From the top of this project, build the program and give it a scene. In this one, two neighbors
have to pass in a narrow corridor that has one broom cupboard.

    stet build
    tmp/main examples/corridor.farce --cones -o corridor.svg

It saves the film as corridor.svg, which you can open in a browser, and prints this list. A tick is
the time that one step takes.

    The Broom Cupboard
    53 ticks unseen, with 6 close calls. They never meet.

     1. Tick 33: They miss each other by a whisker.
        Had Mr. Quill been 1 tick late, they would have bumped into each other.

     2. Tick 40: A door is shut just in time.
        Had Mr. Quill been 1 tick late, Mr. Quill would have seen Mrs. Plum, 1 step away.

     3. Tick 12: A corner hides Mr. Quill.
        Had Mr. Quill been 1 tick late, Mrs. Plum would have seen Mr. Quill, 2 steps away.

     4. Tick 6: One door closes just as another opens.
        Had Mr. Quill been 1 tick late, Mrs. Plum would have seen Mr. Quill, 6 steps away.

     5. Tick 23: One door closes just as another opens.
        Had Mr. Quill been 1 tick late, Mrs. Plum would have seen Mr. Quill, 6 steps away.

     6. Tick 46: One door closes just as another opens.
        Had Mr. Quill been 1 tick late, Mrs. Plum would have seen Mr. Quill, 6 steps away.

| Option | What it does |
|-|-|
| `-o FILE` | Saves the SVG and prints the list. Without it, the SVG is printed and the list goes to standard error. |
| `--cones` | Draws what each neighbor can see. |
| `--fidget` | Has a waiting neighbor look about now and then, as under "Waiting" below. |
| `--script` | Adds a table of every tick to the list. A square is a column and a row, counted from 1. |
| `--seed N` | May give another choreography, though two seeds can give the same one. The same seed always gives the same one. |
| `--effort N` | Searches N times as hard, up to 255. That takes about N times as long at most, whatever the cues, and a very hard or very long scene can use N times several hundred MB. |

It exits with 1 if it has no choreography, 2 for a bad scene or option, and 3 if it can't write.
Each scene in examples/ takes a second or so, and a building of 200 by 150 squares takes about
half a minute. The search is a heuristic, so there may be a funnier show than the one that it finds.

## A scene

    // A line like this is a comment.
    title The Morning Post

    plan
      #############
      #A.#..M..#.B#
      #..+..o..+..#
      #..#.....#..#
      #############

    neighbor Ada at A facing south
      check the post at M for 4 facing north
      go home at A

    neighbor Bert at B
      check the post at M
      go home at B

    meet at M

In the plan, `#` is a wall, `+` a door, `o` a pillar and `.` floor. Any other letter or digit marks a
place, and a space is outside the building. An errand takes 3 ticks unless it has a `for`. The title,
each `facing` (north, northeast and so on) and the meeting are optional. Give `-` as the scene to
read it from standard input.

Words shrink to fit their space in the picture, however small that makes them. An SVG can't measure
its text, so they're only sure to fit if they're ASCII and the viewer uses Liberation Serif. The
picture asks for Georgia first, which is a little wider. Any other character is allowed 1.1 times the
lettering's size, which is enough for Russian capitals, but may not be for emoji or a very wide sign.

## Cues

A cue times an errand by one of the other neighbor's. It goes at the end of the errand's line, after
any `for` and `facing`, and an errand can have one.

| Cue | What it means |
|-|-|
| `after "leave a note"` | The errand begins later than that errand's last tick. |
| `after "leave a note" within 4` | It begins 1 to 4 ticks after that last tick. The number has the same limits as in `for`. |
| `during "search the flat"` | Each of its ticks is also a tick of that errand. |

The quotes hold the whole words of just one of the other's errands, with no double quote among them.
Capitals matter, and extra spaces don't. Cues may run both ways, and several may name one errand.
This is examples/the-note.farce:

    title The Note

    plan
      ###################
      #A..#....M....#..B#
      #...+..o...o..+...#
      #K..#.........#..P#
      ##+###+#####+###+##
      #.................#
      ###################

    neighbor Ada at A
      leave a note at M facing north
      hunt for her glasses at K for 12
      find his answer at M facing north after "write an answer"

    neighbor Bert at B
      read the note at M for 2 facing north after "leave a note" within 4
      write an answer at M for 2 during "hunt for her glasses"
      feed the parrot at P

    meet at M

Either neighbor may wait so that a cue is kept, even the one whose errand is named. Here Ada can't
write her note until Bert is near enough to read it in time. If a scene has cues, the list gives
them after the close calls, in order of tick, with the first neighbor's first on a tie:

    Cues
    Tick 17: Bert begins "read the note", 4 ticks after Ada finishes "leave a note".
    Tick 31: Bert begins "write an answer", during Ada's "hunt for her glasses".
    Tick 67: Ada begins "find his answer", 35 ticks after Bert finishes "write an answer".

The film shows each cue beneath its errand, marks it with a green diamond on the timeline, and
freezes on it. If some cues couldn't all be kept even if walking took no time and nobody could see,
the command exits with 1 and gives their lines. They wouldn't clash if any one of them were left out.
It also gives the line of a `during` at the named errand's own place, since both would have to stand
there.

An `after … within 1` at the named errand's own place can never be played either, since the second
neighbor would have to arrive while the first is still there. The command doesn't give that cue's
line, and may even say that there may be a way.

Loosening a `within` shouldn't stop a plot from playing, but the search has only so much room, and
when that's used it says that it gave up. It may do so on a plot that can be played, if many cues are
pending at once or the building is large. More often the plot is impossible, and there are too many
ways to rule out. A higher `--effort` can settle which it is.

## Waiting

A wait is an unbroken run of ticks on which a neighbor ties a shoelace while facing one way. An errand
isn't one, and neither is "all done". With `--fidget`, the neighbor looks 90 degrees to their own left
on a wait's 4th tick, to their right on its 8th, to the left on its 12th, and so on. A look lasts one
tick, and the script calls it "look left" or "look right". There's none on a wait's last tick, and
one that would show them the other neighbor is left out. The count goes on as if it had been made.

Everyone's squares and errands are the same as without `--fidget`. The list and the film are of the
show with its looks in it, so the close calls may differ.

## How they move and see

On each tick, a neighbor may step north, south, east or west, and turn their head by up to 90
degrees. They can walk while looking to the side, but not backward. They see 45 degrees to each side
of the nose, at any distance, as far as a wall, a pillar or a shut door. A door is open while someone
stands in it. An errand begins no sooner than the tick after arriving at its place. These rules are
about ticks. The film glides between them, and may show one neighbor facing the other on the way.

A near miss is a tick that would have been a sighting if one neighbor had been running 1 to 3 ticks
late. It's only about that tick, so the same delay may have given them away sooner. A long chain of
near misses may give several close calls, at least 6 ticks apart. The list ranks them by delay, and
then by distance.

The film freezes on each call, and shows a ghost where the late one would have been, with a dotted
glance from the watcher to a part of the other that would have been in view. A card says "Only a
pillar" or "Only a corner" just when taking away one such square would let the watcher see. A label
that would cover a neighbor or the ghost moves aside for the freeze, or steps out if there's no room.

## How sure it is

### What is proved

The proofs are about the choreography, near misses and cues that the output is made from. They say
nothing of a run that crashes or never ends. They take the scene as it was read, and "sees" as the
program works it out, so a mistake in either could break any of these rules.

- **Every show is checked before anything is written,** with any looks in it, and it's proved that a
  show which passes keeps the rules. Neither neighbor sees the other before the meeting, or at all if
  there's none. Both start as the scene says, do each errand in order at its place, with its full
  time and its facing, and keep every cue. They step and turn only as described above, keep to floors
  and doors, and never share a square or pass through each other. A meeting is the last tick, after
  all the errands, with one of them on its place and the two face to face.
- **Each close call is real.** It comes before any meeting, its watcher would see the other from the
  stated distance with the stated delay, and no shorter delay would do on that tick. Calls are at
  least 6 ticks apart and are ranked as described, and a show with any near miss has at least one.
- **Every cue is listed** in order, with its errand's true first tick, and nothing else is.
- **`--fidget` changes nobody's square and no errand's ticks.** A wait gets just the looks that
  "Waiting" describes, and no other facing changes.
- **Three refusals are only given if the scene can't be played.** They are a `during` at the named
  errand's place, a neighbor with no way to get somewhere, and cues that clash. A clash is confirmed
  by a proved check on every run that reports one.
- **Parts of the plan and of sight are right.** A plan's tiles and places are where its rows have
  them. With only floor in the rectangle between them, a neighbor sees the other exactly when they're
  within 45 degrees of the nose. A glance's line leads to the other's body, over nothing but floor.
- **The facts behind two cards hold.** If a door is found to shut, the late neighbor would have been
  in a doorway that's now empty. If one square is found to be all that hides a neighbor, they'd be
  seen with floor there.

### What is only tested

- **Reading the scene** is tested on random scenes, with their errands and cues.
- **What a wall, a pillar or a door hides** is compared with a separate slow model.
- **The search** is compared with trying everything on tiny plans, to see that it finds a show that
  passes the check, and calls a scene impossible only if it is. Loosening a `within` is tried on wash
  day's plan, and the time that `--effort` takes on one hard scene.
- **The rest of each refusal** is tested: that it's given whenever it should be, and names the right
  lines, neighbor and place. Clashes are compared with trying every timing of a few errands.
- **The list and the script** are read back for the examples and random scenes, and each call is
  replayed. Which near misses are listed, each card's words and its "Only", that no cue comes twice,
  which ticks are a shoelace, and that looks never fail the check are only tested too.
- **The picture** is played by the tests' own small player, and not by a browser, and compared with
  the script on every tick. That includes where a glance ends, and that it doesn't squeeze between
  two corners. Labels are tried on plans of up to 60 by 60 squares, and lettering in ASCII and
  Russian capitals, by Liberation Serif's widths.

`stet prove` checks the proofs, and `stet test --scripts` runs the tests. The two scripts in slow/
take longer, and each says how to run it.
