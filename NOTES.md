# Notes

## Open questions
None.

## Rules that must always hold
1. Neither neighbor sees the other on any tick before the final meeting, or at all if there's no meeting.
2. Both neighbors finish all of their errands, in the order that I wrote them.
3. Nobody moves more than one square in a tick, or goes through a wall, a pillar or the other neighbor.
4. Every near miss on the list really would be a sighting with the delay that it states.
5. If I ask for a meeting, it's the last tick, after all the errands, and they're face to face.
6. The picture shows the same choreography that was checked.
7. I'm only told that my scene is impossible, or that a cue can't be kept, if the scene can't be played.
8. A card says "Only" exactly when one square of the kind that it names is all that keeps the watcher from seeing the other.
9. A dotted glance never passes through a wall, a pillar or a door that would have been shut.
10. Every show keeps all of its cues, and the list and the film give their true ticks.
11. Nobody looks about without `--fidget`, and it only adds looks. With the same scene, seed and effort, it changes nobody's square on any tick, no errand's ticks, and neither whether a scene is refused nor how that reads.
12. In a freeze, on a close call or a cue, no label covers a neighbor or the ghost.

## Other rules
### Scenes and refusals
- A cue is read only at the very end of an errand's line. So `look after "Tiddles" at A` has none, and a title that ends like a cue is just a title.
- A plan whose rows are indented with different mixes of tabs and spaces is refused.
- `--out` refuses to replace the scene's own file, even if that's given as standard input.
- Of the reasons for exit 1, cues that clash come first. One set is listed, in order of line. Next comes a `during` at the named errand's own place, and it's the scene's first if there are several.
- A refusal's "At best" counts only attempts that could still have kept every cue. So it may be 0 errands each, as when a cue leaves no time to walk or turn.

### The show
- A body fills the middle half of its square each way, and any glimpse of it counts, however thin. The figures are drawn a little wider, so a cone may touch a shoulder's tip.
- A pillar or a shut door blocks its whole square. A line of sight may graze a corner, but not squeeze between two that touch.
- A meeting is never the first tick, so two who start face to face are refused.
- An errand can't be interrupted. A neighbor who has finished them all stays in the building, and still mustn't see or be seen.
- Standing still is shown as tying a shoelace, unless it's an errand, a turn of one or two ticks, a look, or the rest at the end of a show with no meeting. Someone tying a shoelace can still see.
- For the sake of near misses, a neighbor may wait, and a show may run a quarter longer than the first way that's found, plus 12 ticks.
- A show of more than about 1,600 ticks gets a narrower search for near misses, so one of tens of thousands may have few.

### Close calls
- A late neighbor waits at the start, and then plays the same part, with the same looks. The other doesn't wait for them, so the delay may break a cue.
- Of near misses fewer than 6 ticks apart, the funniest is listed, though another may be nearer. The picture lists the first 6 calls, and the printed list has them all.
- "Only" is judged as both really stand and face, with the one square turned into floor. A corner's kind is a wall or the outside, and a bump's watcher is the one on time. Without it, the card begins "A pillar" or "A corner".
- A bump with nothing between them reads "They miss each other by a whisker.", and never that someone is looking the other way.
- A card says that a door shuts only if the late neighbor has left it in the last 3 ticks, and nobody is in it now.

### The film
- A cue's freeze is as long as a close call's, and has no ghost. Its card is up only during that freeze. On a shared tick the close call comes first, then the cues as listed, and then any closing card.
- A dotted glance runs straight from the middle of the watcher's square, with both placed as they'd be with the delay. It ends at the middle of the other's body if that's in view, and may graze a corner.
- A look turns only the head and its cone. The body keeps facing as it did, and the hands rest.
- A label points at its neighbor, stays inside the picture, and covers none of the title, the card or the errand lists. The picture grows taller if a label on the plan's top or bottom row needs the room. To keep rule 12, a label slides aside, or else goes to its neighbor's other side, or else steps out. It then keeps off the other label too, though the tip of its tail may still touch its own neighbor.
