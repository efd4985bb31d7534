# Notes

## Open questions
- **Do players follow the conductor, or their ears?** The spec doesn't say. Everyone plays exactly on
  the count, as if watching the drum major. A band that listens back to its drums would sound different.
- **Does a fast tempo shorten the longest stride?** The spec only names the instrument, so tempo and
  direction (backward, sideways) play no part. Everyone takes one step a count.
- **What are the limits?** The spec gives no longest strides, clearance or spread. The defaults are
  estimates that a drill writer should look over, and the editor can replace each one.
- **What if a follower's written spot isn't on the shared path, or is ahead of the performer in
  front?** They can't both reach it and follow in order, so the show is refused.
- **May a follower who holds be written a hair backward?** A chart's rounding could do that. A spot
  may be a quarter step to the side of the path, but any move backward along it refuses the show.
- **Which pass is meant, where a path comes by a follower's spot twice?** They take the last, even if
  an earlier one is nearer, so that a lap is marched in full. In a turn of over 165° or a small loop,
  that can send them further than was meant. The alternative is the pass that best keeps their interval.
- **Should a file remember a corner from the move before?** If a formation catches a file partway
  around one, the next path runs directly from each follower to the one in front, and so cuts it.
- **Are two meetings in one step, or in two steps running, one near collision?** They're listed as
  one, with every count and the nearer moment, even if the pair part in between.
- **How near do two points of a curve have to be to count as one?** It's a millionth of a yard. Two
  that are a little further apart, as a double click might leave, put a tight bend in the curve.

## Rules that must always hold
1. Everyone is on their written spot on exactly its count, whatever the tempo does, and marches there
   without a jump.
2. A follower stays on the shared path, and never passes the performer in front.
3. Every stride that's too long for the performer's instrument is flagged, and no other.
4. Every pair who come too close is flagged, even if it's only between two counts, and no other.
5. A note is heard as long after it's played as sound takes from where its player then stands, and a
   chord's spread leaves out none of its notes.
6. A show that can't be marched as written is refused with the reason, and never quietly changed.

## Other rules
- A step belongs to the count that it lands on, so count 5 covers the movement from 4 to 5. A chord
  between two counts is listed under the earlier one, as a musician would name it.
- A stride is the distance along the route during one count, so a corner doesn't shorten it.
- A stride, an interval or a spread that's exactly at its limit is allowed.
- Clearance is from center to center, and is the same for every instrument.
- After the last formation the band stands still and may play on. Collisions are listed only up to
  that formation's count.
- A curve is a centripetal Catmull-Rom spline, marched as short lines within 0.005 yards of it.
- A route's point that repeats the one before it is ignored.
- Followers each keep an even pace, so their gaps may open or close. None may go backward along the
  path, or start or end level with the one in front.
- If the path passes a follower's spot more than once, they stop on the last pass that's behind the
  one in front. A pass lasts until the path is a full step from the spot, so beside a sharp turn they
  stop on the nearer side. If the spot is slightly off the path, they drift to it evenly over the move.
- That drift counts toward the order. The show is refused if the whole drift would take a follower
  backward, or level with the one in front, in any direction that the path heads where they march. So
  on a path that turns, two who end within half a step of each other may be refused though they'd
  just have missed. On a corner, the path heads halfway through the turn.
- Tempo changes and formations fall on whole counts. A gradual change adds the same tempo on each count.
- Notes that begin within a millionth of a count are one chord. A section's lateness is measured from
  the first note of the chord to be heard.
- Sound goes straight through still, dry air. Wind, echoes, loudness and facing are left out.
- To keep rounding errors small, coordinates are within 10,000 yards of the origin, counts are at most
  a million, and a tempo is from 1 to 10,000 counts a minute.
