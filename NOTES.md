# Notes

## Open questions
- The spec doesn't say what "seeing" is. Here a neighbor sees 45 degrees to each side of the nose, as far as the first wall, pillar or shut door. A body fills the middle half of its square each way, and a glimpse of any of it counts, however thin. The figures are drawn a little wider than that, so a cone can touch the tip of a shoulder on a tick that's unseen. Should they be drawn smaller, or count as wider?
- It doesn't say how small a "small delay" is. Here it's 1 to 3 ticks, by which one neighbor runs late while the other keeps time. A near miss is about its own tick, and most often the same delay would have given them away sooner too. Should the delay be a pause just before that tick?
- It doesn't say whether a wait may be there only for the sake of a near miss. Here it may, and it's disguised like any other.
- It doesn't say how literal a title card has to be. "Only a pillar" and "Only a corner" name the first thing in the line of sight, though something else may stand behind it, or the watcher may also be facing away. Should those cards drop the "Only"?
- It asks for the closest calls, and also favors gags. Of near misses that count as one, the funniest is listed here, and a nearer one may be left out. Should it be the nearest?

## Rules that must always hold
1. Neither neighbor sees the other on any tick before the final meeting, or at all if there's no meeting.
2. Both neighbors finish all of their errands, in the order that I wrote them.
3. Nobody moves more than one square in a tick, or goes through a wall, a pillar or the other neighbor.
4. Every near miss on the list really would be a sighting with the delay that it states.
5. If I ask for a meeting, it's the last tick, after all the errands, and they're face to face.
6. The picture shows the same choreography that was checked.
7. I'm only told that my scene is impossible if it is.

## Other rules
- The rules are about ticks. The film glides between them, and a cone may brush the other neighbor on the way.
- A pillar or a shut door blocks its whole square. A line of sight may graze a corner, but not squeeze between two that touch.
- A late neighbor waits at the start, and then plays the same part.
- A meeting is never the first tick, so two who start face to face are refused.
- An errand begins no sooner than the tick after arriving at its place, and can't be interrupted.
- A neighbor who has finished stays in the building, and still mustn't see or be seen.
- Standing still is shown as tying a shoelace, unless it's an errand, a turn of one or two ticks, or the rest at the end of a show with no meeting. Someone tying a shoelace can still see.
- Near misses fewer than 6 ticks apart count as one, even in a long chain.
- A card says that a door shuts only if the late neighbor has left it in the last 3 ticks, and nobody is in it now.
- The list is ordered by delay, and then by distance. The picture lists the first 6, and the printed list has them all.
- For the sake of near misses, a show may run a quarter longer than the first way that's found, plus 12 ticks.
- A show of more than about 1,600 ticks gets a narrower search for near misses, so one of tens of thousands may have few.
- If the search for a first way outgrows its `--effort`, the command says that it gave up, and not that the scene is impossible.
- A plan whose rows are indented with different mixes of tabs and spaces is refused.
- `--out` refuses to replace the scene's own file, even if that's given as standard input.
