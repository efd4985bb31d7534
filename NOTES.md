# Notes

## Rules that must always hold
1. Everyone is on their written spot on exactly its count, whatever the tempo does, and marches there
   without a jump.
2. A wait only changes when that performer marches that move. They're exactly on their old spot until
   they step off, and a wait of 0 changes nothing. No wait changes anyone's line or which pass of their
   spot they stop on, even if an earlier pass would have kept them in order.
3. A follower stays on the shared path, which goes through every point that's given for it, in order.
   They never go backward, draw level with the performer in front or pass them, whoever waits or drifts.
4. Every stride that's too long for the performer's instrument is flagged, and no other.
5. Every pair who come too close is flagged, even if it's only between two counts, and no other. On each
   troublesome count, the pairs that are listed and the number left out add up to all of them.
6. A note is heard as long after it's played as sound takes from where its player stands on its written
   count.
7. Each note is in just one chord, whose spread leaves out none of its notes. Two notes within a
   thousandth of a count are in the same chord, whatever other notes there are.
8. In an accepted show, everyone's beat on every count leads back to the conductor. Someone who follows
   another performer with no lead is never heard ahead of that performer's beat, from any seat, beyond
   rounding.
9. Cues change no position, stride or near collision. Without them, everyone plays exactly on the count.
10. A show that can't be marched as written is refused with the reason, and never quietly changed.
11. A drill that's exactly at a limit of a route is accepted and marched the same wherever it is on the
    field.

## Other rules
### Ranges and rounding
- Coordinates are within 10,000 yards of the origin, counts are at most a million, and a tempo is from 1
  to 10,000 counts a minute. That keeps rounding errors small.
- Tempo changes and formations fall on whole counts. A gradual change adds the same tempo on each count.
- A stride, an interval, a spread or a spot's distance from its path is allowed if it's exactly at its
  limit, or past it by up to a millionth of a yard or a second. A thousandth of a count allows a
  billionth more.

### Routes and waits
- A curve is a centripetal Catmull-Rom spline, marched as short lines within 0.005 yards of it.
- On a route of either shape, a point is ignored if it repeats the one before it, to within a millionth
  of a yard. Two that are further apart, by over 1e-11 yards, are both kept.
- An `inside` point is marched by its follower and those behind, and nobody in front turns back for it.
  If it's for anyone but one of that route's followers, the refusal names who it's for. If it's out of
  range, the refusal names the leader, as it does for a point in `via`.
- Followers each keep an even pace, so their gaps may open or close. A show that would break rule 3 by
  even a hair, or at either end of a move, is refused, and the first such follower from the front is
  named. Each drift counts, as much of it as has been marched, in every direction that the path heads:
  from the follower's start to their own spot for going backward, and to the spot of the one in front
  for drawing level. On a corner, the path heads halfway through the turn. So on a path that turns, two
  who come within half a step of each other may be refused though they'd just have missed.
- A formation's waits are checked before its routes. Of several bad waits, the first in the earliest
  formation is named. A wait of 0 is refused for the same reasons as any other.

### Strides and near collisions
- A step belongs to the count that it lands on, so count 5 covers the movement from 4 to 5. Everyone
  takes one step a count, and its limit depends on neither tempo nor direction.
- Clearance is from center to center, and is the same for every instrument.
- Two meetings in one step, or in two steps running, are one near collision, with every count and the
  nearer moment, even if the pair part in between.
- After the last formation the band stands still and may play on. Collisions are listed only up to that
  formation's count.

### Sound, cues and advice
- Sound goes straight through still, dry air. Wind, echoes, loudness and facing are left out.
- Sound between two players goes level across the field, whatever the seat's height. It goes through the
  seat's air, so each seat of an advice has beats of its own.
- In a chord, a section's lateness is measured from the first note to be heard.
- A cue or a passage goes by each note's own count, so it may take in only part of a chord. A note takes
  the cues that are up to a thousandth after it all along its chain.
- A cue replaces both whom the performer follows and their lead. Nothing carries over from the one
  before.
- Of several bad cues, the first in the list is named. Of two for one performer and count, the later in
  the list is the bad one, even if they're the same.
- Circles are only looked for once every cue is good. Someone who only follows into a circle isn't in
  it. A circle is refused even if nobody has a note while it lasts.
- A passage's ends needn't be whole counts. It's refused if its last count is before its first by any
  amount, since the thousandth is only for notes.
- Advice is refused for the first of these that's wrong: no seat, the anchor, the passage, a seat, a
  note.
- Advice covers the anchor's section if others in it have notes. A section's place in the list comes
  from its first performer, even if that's the anchor or someone with no note.
- Advice isn't cut down to the range of a lead.
