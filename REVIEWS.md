# Reviews

## 2027-01-09, at 2b5ce60

I found three bugs, and no wrong choreography, false verdict, panic or lost file.

### What I tried
- About 10,000 random scenes with cues and meetings. The 6,200 that played were held to a separate
  model of sight, steps, errands, cues, close calls, "Only" and looks, with and without `--fidget`.
  A separate exhaustive search agreed with 3,100 refusals of tiny scenes, and ran out of room on 17.
- 1,700 random plots on wash day's plan and in blocks of up to 36 rooms. Halls of 200 by 150 squares,
  200 errands each, and errands of up to 2,147,483,647 ticks (a million needs a higher `--effort`).
- Markup, emoji and other scripts in the words, errands that resemble cues, CR LF, a scene given
  twice or cut short, and the film piped back in. `--out` to the scene by a link, to a folder and to
  a full disk.
- Frames of the film in Chromium, with the lettering in Liberation Serif.

### Bugs
**1. Loosening a `within` gets a small scene refused that played before.**
- Input: the plan of examples/wash-day.farce, with no meeting and these five errands:

      neighbor Ada at A
        fetch the coal at C
        water the fern at F for 20 after "feed the parrot" within 20
      neighbor Bert at B
        peg out the socks at L for 40
        feed the parrot at P for 40
        read the paper at F for 40 after "fetch the coal" within 100

- Right answer: a show, in seconds. With `within 60` on the last line it plays in 8 s, and Bert begins
  50 ticks after the coal, so that very show keeps `within 100` too. NOTES.md lets the search give up,
  but this is an ordinary plot in the example's own building, and loosening a cue is what the command
  itself advises for an impossible scene.
- What it did: exit 1 and "the search gave up", for `within` 80, 100 and 120, though 60, 70 and 200
  play. With 100 it gave up at `--effort 2` and `3` too, after 22 s and 40 s, and played at
  `--effort 5`, after 45 s. One of my random plots, which has two such cues, was refused like this too.

**2. In capitals, a title is cut off, and an errand is printed over its place's letter.**
- Input: examples/the-note.farce, with the title
  `THE MAN WHO WOULD NOT SAY GOOD MORNING TO MRS. MUMM`, and `MOW THE COMMON MEADOW` in place of
  `feed the parrot`.
- Right answer: all of it can be read. Capitals are ordinary in a silent film, and the same errand
  does fit its label on the stage.
- What it did: the title runs from x = -11 to 1291 in a picture that's 1280 wide, so it crosses the
  sprocket holes and loses part of its first and last letters. In Bert's list the errand runs to 286,
  over the "P" at 257 to 267, which can't be read.

**3. With a `within`, `--effort 5` can take 18 times as long.**
- Input: examples/wash-day.farce, with `for 40` on "start the wash", `after "check the post" within 60`
  added to "peg out the socks", and `watch the kettle at K during "put the kettle on"` in place of
  `feed the parrot at P`. It's impossible, since both would have to stand on K at once.
- Right answer: a refusal in about 20 s or less. README.md says that `--effort N` "takes N times as
  long", and the usual effort takes 3.8 s.
- What it did: it gave up and advised a higher `--effort`. `--effort 5` then took 69 s to refuse the
  scene. A plot of three errands each took 6 s to give up, and 105 s to be refused at `--effort 10`.

### For the owner to decide
- **Should a `during` at the named errand's own place be refused at once, with its line?** It's an
  easy slip, and can never be played. With just the last change in bug 3, the command says "there may
  be a way. Try a higher --effort". A higher one suggests "loosening a cue", but not which. Nine of
  the ten random plots on which the search gave up had such a cue.
- **Is a long chain of near misses one call or several?** NOTES.md says that those fewer than 6 ticks
  apart "count as one, even in a long chain". examples/the-note.farce has near misses on ticks 7 to 11,
  14 to 16, 21 and 22, and lists three of them: 9, 15 and 21. Over a third of the random shows split
  a chain like that. The list looks right to me, so it may be the note that should change.
- **Is it all right that many looks are left out?** That's the open question in NOTES.md. On random
  plans of up to 16 by 9 squares, a quarter of the looks that were due would have seen the other.
- **Should a label fit words that aren't ASCII?** README.md names the gap. The errand
  `ПОКОРМИТЬ ШУМНУЮ МЫШЬ` is 226 wide in a label of 186, so it runs out at both ends. It fits in
  lower case.
