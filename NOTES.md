# Notes

## Open questions
- The spec doesn't say what "seeing" is. Here a neighbor sees 45 degrees to each side of the nose, as far as the first wall, pillar or shut door. A glimpse of a shoulder counts.
- It doesn't say how small a "small delay" is. Here it's 1 to 3 ticks, by which one neighbor runs late while the other keeps time.
- It doesn't say whether a wait may be there only for the sake of a near miss. Here it may, and it's disguised like any other.

## Rules that must always hold
1. Neither neighbor sees the other on any tick before the final meeting, or at all if there's no meeting.
2. Both neighbors finish all of their errands, in the order that I wrote them.
3. Nobody moves more than one square in a tick, or goes through a wall, a pillar or the other neighbor.
4. Every near miss on the list really would be a sighting with the delay that it states.
5. If I ask for a meeting, it's the last tick, after all the errands, and they're face to face.
6. The picture shows the same choreography that was checked.
7. I'm only told that my scene is impossible if it is.
