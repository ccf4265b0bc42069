# Reviews

## 2027-01-09, at 2b5ce60

I found three bugs, and no wrong choreography, false verdict, panic or lost file.

### What I tried
- About 10,000 random scenes with cues and meetings. The 6,200 that played were held to a separate
  model of sight, steps, errands, cues, close calls, "Only" and looks, with and without `--fidget`.
  A separate exhaustive search agreed with 3,100 refusals of tiny scenes, and ran out of room on 17.
- 1,700 random plots on wash day's plan and in blocks of up to 36 rooms. Halls of 200 by 150 squares,
  200 errands each, and errands of up to 2,147,483,647 ticks (a million needs a higher `--effort`).
- Markup, emoji and other scripts in the words, errands that resemble cues, CR LF, a scene given
  twice or cut short, and the film piped back in. `--out` to the scene by a link, to a folder and to
  a full disk.
- Frames of the film in Chromium, with the lettering in Liberation Serif.

### Bugs
**1. Loosening a `within` gets a small scene refused that played before.**
- Input: the plan of examples/wash-day.farce, with no meeting and these five errands:

      neighbor Ada at A
        fetch the coal at C
        water the fern at F for 20 after "feed the parrot" within 20
      neighbor Bert at B
        peg out the socks at L for 40
        feed the parrot at P for 40
        read the paper at F for 40 after "fetch the coal" within 100

- Right answer: a show, in seconds. With `within 60` on the last line it plays in 8 s, and Bert begins
  50 ticks after the coal, so that very show keeps `within 100` too. NOTES.md lets the search give up,
  but this is an ordinary plot in the example's own building, and loosening a cue is what the command
  itself advises for an impossible scene.
- What it did: exit 1 and "the search gave up", for `within` 80, 100 and 120, though 60, 70 and 200
  play. With 100 it gave up at `--effort 2` and `3` too, after 22 s and 40 s, and played at
  `--effort 5`, after 45 s. One of my random plots, which has two such cues, was refused like this too.

**2. In capitals, a title is cut off, and an errand is printed over its place's letter.**
- Input: examples/the-note.farce, with the title
  `THE MAN WHO WOULD NOT SAY GOOD MORNING TO MRS. MUMM`, and `MOW THE COMMON MEADOW` in place of
  `feed the parrot`.
- Right answer: all of it can be read. Capitals are ordinary in a silent film, and the same errand
  does fit its label on the stage.
- What it did: the title runs from x = -11 to 1291 in a picture that's 1280 wide, so it crosses the
  sprocket holes and loses part of its first and last letters. In Bert's list the errand runs to 286,
  over the "P" at 257 to 267, which can't be read.

**3. With a `within`, `--effort 5` can take 18 times as long.**
- Input: examples/wash-day.farce, with `for 40` on "start the wash", `after "check the post" within 60`
  added to "peg out the socks", and `watch the kettle at K during "put the kettle on"` in place of
  `feed the parrot at P`. It's impossible, since both would have to stand on K at once.
- Right answer: a refusal in about 20 s or less. README.md says that `--effort N` "takes N times as
  long", and the usual effort takes 3.8 s.
- What it did: it gave up and advised a higher `--effort`. `--effort 5` then took 69 s to refuse the
  scene. A plot of three errands each took 6 s to give up, and 105 s to be refused at `--effort 10`.

### For the owner to decide
- **Should a `during` at the named errand's own place be refused at once, with its line?** It's an
  easy slip, and can never be played. With just the last change in bug 3, the command says "there may
  be a way. Try a higher --effort". A higher one suggests "loosening a cue", but not which. Nine of
  the ten random plots on which the search gave up had such a cue.
- **Is a long chain of near misses one call or several?** NOTES.md says that those fewer than 6 ticks
  apart "count as one, even in a long chain". examples/the-note.farce has near misses on ticks 7 to 11,
  14 to 16, 21 and 22, and lists three of them: 9, 15 and 21. Over a third of the random shows split
  a chain like that. The list looks right to me, so it may be the note that should change.
- **Is it all right that many looks are left out?** That's the open question in NOTES.md. On random
  plans of up to 16 by 9 squares, a quarter of the looks that were due would have seen the other.
- **Should a label fit words that aren't ASCII?** README.md names the gap. The errand
  `ПОКОРМИТЬ ШУМНУЮ МЫШЬ` is 226 wide in a label of 186, so it runs out at both ends. It fits in
  lower case.

## 2027-01-09, a second look, at 4067b7c

I found one more bug, in the film, and no panic or lost file. The code is the same as in the review
above, so its three bugs still stand. I didn't repeat its checks of the choreography.

### What I tried
- 600 random plots on the examples' plans, and the examples with 30 seeds each, for what the labels
  cover in each freeze. For the plots, also what happens between ticks, and each listed delay
  replayed from the start. I looked at the frames that are named below in Chromium.
- 200 of those plots against a build of 9aba9d1, from before `--fidget`. Without the option, the list,
  the script and the film are the same to the byte. So are the examples on one core and on four.
- 3,000 tiny scenes, with plans one square wide, no outer wall, runs of doors, no errands, or errands
  called "tie a shoelace" and "look left". Each film was sound XML, with its key times in order.
- Rooms of up to 45 by 45 squares joined by one corridor, a nap that blocks that corridor with each
  kind of cue, and `--cones` among 1,800 pillars. All played, the last in 56 s.
- No-break and other odd spaces, joiners, curly quotes, UTF-16, odd numbers and the extreme seeds.
  Each played or was refused with exit 2. `--out` through a link, from four runs at once, and with a
  refusal or an interrupt, which both leave the old picture alone.

### Bugs
**1. A label can hide the other neighbor, or the ghost, for the whole freeze on a close call.**
- Input: the plan of examples/the-note.farce, with no meeting and these errands:

      neighbor Ada at A
        feed the parrot at A
        hunt for her glasses at P for 10
      neighbor Bert at B
        fetch the coal at B for 10 facing northeast

- Right answer: in the freeze on tick 28, which is the closest call, Bert can be seen on 17,3, just
  behind Ada on 18,4. The film stops so that the audience can see how near he is.
- What it did: Ada's label, "hunt for her glasses", is drawn over him, and little but the tip of his
  nose shows. The card talks of Bert, and the stage seems to hold only Ada and a ghost.
- A second input: `examples/wash-day.farce --seed 26`, unchanged. README.md says that a freeze "shows
  a ghost where the late one would have been". On tick 119, Ada's "shoelace" covers all of Bert's
  ghost but a few dashes at its edge.
- Of the 600 plots, 34 had a freeze with a label over the middle of the other neighbor, usually on
  the first or second call in the list, and 11 had one over the ghost's.

### For the owner to decide
- **Should one neighbor look straight at the other between ticks?** NOTES.md says that a cone "may
  brush" the other, but it's often more. In examples/the-note.farce with `--cones`, halfway from tick
  14 to 15, Bert's nose is on Ada's hat and she's in the middle of his cone. That leads into the
  closest call, and wash day's closest has the same move. In 227 of the 600 plots, there's a step
  halfway through which one is within 3 squares of the other and 30 degrees of their nose, with no
  wall or pillar between.
- **Should a call be listed if its delay would have ended the farce long before?** NOTES.md allows it,
  but README.md doesn't mention it, and it's the usual case. Wash day's second call says that with Ada
  1 tick late, she'd have seen Bert on tick 118. With that delay they'd have been found out by tick 31.
  At least 2,417 of the plots' 3,901 calls would have had a sighting 6 or more ticks sooner.
- **Should the picture grow for a big scene?** With 12 errands each on the plan of
  examples/the-note.farce, the errand lists are lettered under 7 high in a picture that's 1280 wide,
  and with 20 each about 4. On a plan of 200 by 150 squares a neighbor is under 4 across. In that
  show of 1,000 ticks, three of the timeline's six numbers were hidden under the others.
- **Should the ghost leave before "The End"?** After a close call on the last tick, the ghost and its
  glance stay up through "And they never knew." That happened in 30 of the 2,240 tiny shows, and in
  none of the 600 plots.
