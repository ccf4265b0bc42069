# Notes

## Open questions
None.

## Rules that must always hold
1. Neither neighbor sees the other on any tick before the final meeting, or at all if there's no meeting.
2. Both neighbors finish all of their errands, in the order that I wrote them.
3. Nobody moves more than one square in a tick, or goes through a wall, a pillar or the other neighbor.
4. Every near miss on the list really would be a sighting with the delay that it states.
5. If I ask for a meeting, it's the last tick, after all the errands, and they're face to face.
6. The picture shows the same choreography that was checked.
7. I'm only told that my scene is impossible, or that a cue can't be kept, if the scene can't be played.
8. A card says "Only" exactly when one square of the kind that it names is all that keeps the watcher from seeing the other.
9. A dotted glance never passes through a wall, a pillar or a door that would have been shut.
10. Every show keeps all of its cues, and the list and the film give their true ticks.
11. With the same scene, seed and effort, `--fidget` changes nobody's square on any tick, and no errand's ticks.
12. A scene plays with `--fidget` exactly when it plays without, and a refusal reads the same.
13. Without `--fidget`, nobody looks about: the option leaves no trace in the list or the film.
14. In a freeze, on a close call or a cue, no label covers a neighbor or the ghost.

## Other rules
- Sight is 45 degrees to each side, at any range. A body fills the middle half of its square each way, and any glimpse of it counts, however thin. The figures are drawn a little wider, so a cone may touch a shoulder's tip.
- A pillar or a shut door blocks its whole square. A line of sight may graze a corner, but not squeeze between two that touch.
- A late neighbor waits 1 to 3 ticks at the start, and then plays the same part. The other doesn't wait for them, so the delay may break a cue.
- A meeting is never the first tick, so two who start face to face are refused.
- An errand begins no sooner than the tick after arriving at its place, and can't be interrupted.
- A neighbor who has finished stays in the building, and still mustn't see or be seen.
- Standing still is shown as tying a shoelace, unless it's an errand, a turn of one or two ticks, a look, or the rest at the end of a show with no meeting. Someone tying a shoelace can still see.
- A wait may be there only for a gag. Either neighbor may wait for a cue, even the one whose errand it names.
- A late neighbor makes the same looks, but late. A look can make a close call or spoil one. One that it makes is listed and frozen on like any other.
- In the film, a look turns only the head and its cone. The body keeps facing as it did, and the hands rest.
- A cue is read only at the very end of an errand's line. So `look after "Tiddles" at A` has none, and a title that ends like a cue is just a title.
- Cues that clash, given just the errands' order and lengths, are reported before any other reason for exit 1. One set is listed, in order of line, and it wouldn't clash if any of its cues were left out.
- A `during` at the named errand's own place is reported next, before any other reason. If there are several, it's the scene's first.
- Cues that only fail because walking or turning takes time are refused like any other impossible scene. Its "At best" counts only attempts that could still have kept every cue, so it may be 0 errands each.
- The list's cues are in order of tick, with the scene's first neighbor first on a tie. A scene with no cues has no "Cues" heading.
- Each cue has its own freeze, as long as a close call's and with no ghost. On a shared tick the close call comes first, then the cues as listed, and then any closing card. A cue's card is up only during its freeze.
- Of near misses fewer than 6 ticks apart, the funniest is listed, though another may be nearer. A long chain of them may give several calls, at least 6 ticks apart.
- For "Only", turning one square of the card's kind into floor has to let the watcher see the other, as both really stand and face. A corner's kind is a wall or the outside, and a bump's watcher is the one on time. Otherwise the card begins "A pillar" or "A corner".
- A bump with nothing between them reads "They miss each other by a whisker.", and never that someone is looking the other way.
- A card says that a door shuts only if the late neighbor has left it in the last 3 ticks, and nobody is in it now.
- A dotted glance runs straight from the middle of the watcher's square to a part of the other's body that would have been in view, with both placed as they'd be with the delay. It ends at the body's middle if that's in view, and may graze a corner.
- The list is ordered by delay, and then by distance. The picture lists the first 6, and the printed list has them all.
- A label stays inside the picture, points at its neighbor, and covers none of the title, the card or the errand lists. If one on the plan's top or bottom row needs more room for that, the picture grows taller.
- A label that would cover someone in a freeze moves for just that freeze, and keeps off the other label. It slides aside, or else goes to its neighbor's other side, or else steps out. The tip of its tail may still touch its own neighbor.
- For the sake of near misses, a show may run a quarter longer than the first way that's found, plus 12 ticks.
- A show of more than about 1,600 ticks gets a narrower search for near misses, so one of tens of thousands may have few.
- If the search for a first way outgrows its `--effort`, the command says that it gave up, and not that the scene is impossible.
- A plan whose rows are indented with different mixes of tabs and spaces is refused.
- `--out` refuses to replace the scene's own file, even if that's given as standard input.
