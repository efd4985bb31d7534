# Notes

## Rules that must always hold
1. Everyone is on their written spot on exactly its count, whatever the tempo does, and marches there
   without a jump. Someone who waits is exactly on their old spot until they step off.
2. A follower stays on the shared path, and never draws level with the performer in front or passes them,
   whoever waits. That path goes through every point that's given for it, in order.
3. Every stride that's too long for the performer's instrument is flagged, and no other.
4. Every pair who come too close is flagged, even if it's only between two counts, and no other. On each
   troublesome count, the pairs that are listed and the number left out add up to all of them.
5. A note is heard as long after it's played as sound takes from where its player stands on its
   written count, and a chord's spread leaves out none of its notes.
6. A show that can't be marched as written is refused with the reason, and never quietly changed.
7. Someone who follows another performer with no lead is never heard ahead of that performer's beat,
   from any seat, beyond rounding.
8. In an accepted show, everyone's beat on every count leads back to the conductor.
9. Cues change no position, stride or near collision. Without them, everyone plays exactly on the count.
10. A wait only changes when that performer marches that move, and never their line. A wait of 0 changes
    nothing about a move.
11. Two notes within a thousandth of a count are in the same chord, whatever other notes there are, and
    each note is in just one chord.
12. A drill that's exactly at a limit of a route is accepted and marched the same wherever it is on the
    field.

## Other rules
- A wait of 0 is still a wait, so it's refused in the opening formation, for someone who isn't in the
  band, or as a performer's second.
- Of several bad waits, the first in the earliest formation is named. A formation's waits are checked
  before its routes.
- Followers don't take on the wait of the one in front. If they'd catch that performer, the refusal is
  the one for a follower who's out of order, and names the first such follower from the front. Their
  drifts so far count toward that, in any direction that the path heads from the follower's start to
  the other's spot. So on a path that turns, two who'd come within half a step may be refused though
  they'd just have missed.
- Waits never change which pass of their spot a follower stops on, even if an earlier pass would have
  kept them in order.
- A cue replaces both whom the performer follows and their lead. Nothing carries over from the one before.
- A note within a thousandth of a count before a cue takes that cue, all along its chain. The conductor's
  time and everyone's places are still those of the count as it's written.
- Sound between two players goes level across the field, whatever the seat's height. It goes through the
  seat's air, so each seat of an advice has beats of its own.
- Of several bad cues, the first in the list is named. Of two for one performer and count, the later in
  the list is the bad one, even if they're the same. Circles are only looked for once every cue is good.
- Following oneself is refused as a circle of one. Someone who only follows into a circle isn't in it.
  A circle is refused even if nobody has a note while it lasts.
- A passage's ends needn't be whole counts. It's refused if its last count is before its first by any
  amount, since the thousandth is only for notes.
- Advice covers the anchor's section if others in it have notes. A section's place in the list comes from
  its first performer, even if that's the anchor or someone with no note.
- Advice gives the first of these that's wrong: no seat, the anchor, the passage, a seat, a note.
- Advice isn't cut down to the range of a lead.
- A step belongs to the count that it lands on, so count 5 covers the movement from 4 to 5. A chord
  between two counts is listed under the earlier one, as a musician would name it.
- A stride is the distance along the route during one count, so a corner doesn't shorten it. Everyone
  takes one step a count, and its limit depends on neither tempo nor direction.
- The default longest strides, clearance and spread are settled. The editor can replace each one.
- A stride, an interval, a spread or a spot's distance from its path is allowed if it's exactly at its
  limit, or past it by up to a millionth of a yard or a second.
- Clearance is from center to center, and is the same for every instrument.
- After the last formation the band stands still and may play on. Collisions are listed only up to
  that formation's count.
- Two meetings in one step, or in two steps running, are one near collision, with every count and the
  nearer moment, even if the pair part in between.
- A troublesome count lists the first 100 pairs that are close on it, in the order of `near_collisions`,
  which lists them all. If there are more, one trouble right after those pairs says how many were left
  out. Long strides and ragged chords are never left out, and don't count toward the 100.
- A curve is a centripetal Catmull-Rom spline, marched as short lines within 0.005 yards of it.
- A route's point is ignored if it repeats the one before it, to within a millionth of a yard. Two that
  are further apart, by over 1e-11 yards, are both kept.
- A route may give any number of points between a follower and the performer in front, in the order
  that they're marched. The path goes through them as it does through `via`. That follower and those
  behind march by way of them, and nobody in front turns back for them.
- Such a point refuses the show if it's for anyone but one of that route's followers, and the refusal
  names who it's for. One that's out of range names the leader, as one in `via` does.
- Nothing is remembered or guessed from the move before. Where no point is given, the path runs
  directly from a follower to the one in front.
- Followers each keep an even pace, so their gaps may open or close. The show is refused if a
  follower's spot is off the path, out of order or even a hair backward along it, or if they start or
  end level with the one in front.
- If the path passes a follower's spot more than once, they stop on the last pass that's behind the
  one in front, even if an earlier one is nearer. A pass lasts until the path is more than a step from
  the spot, by over a millionth of a yard. So beside a sharp turn they stop on the nearer side, or the
  later if both are as near. If the spot is slightly off the path, they drift to it evenly over the move.
- That drift counts toward the order. The show is refused if the whole drift would take a follower
  backward, or level with the one in front, in any direction that the path heads where they march. So
  on a path that turns, two who end within half a step of each other may be refused though they'd
  just have missed. On a corner, the path heads halfway through the turn.
- Tempo changes and formations fall on whole counts. A gradual change adds the same tempo on each count.
- A thousandth of a count allows a billionth more, so that exactly a thousandth is always within it.
- A cue or a passage goes by each note's own count, so it may take in only part of a chord.
- A section's lateness is measured from the first note of the chord to be heard.
- Sound goes straight through still, dry air. Wind, echoes, loudness and facing are left out.
- To keep rounding errors small, coordinates are within 10,000 yards of the origin, counts are at most
  a million, and a tempo is from 1 to 10,000 counts a minute.
