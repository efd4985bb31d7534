# Notes

## Open questions
- **Do players follow the conductor, or their ears?** The spec doesn't say. Everyone plays exactly on
  the count, as if watching the drum major. A band that listens back to its drums would sound different.
- **Does a fast tempo shorten the longest stride?** The spec only names the instrument, so tempo and
  direction (backward, sideways) play no part. Everyone takes one step a count.
- **What are the limits?** The spec gives no longest strides, clearance or spread. The defaults are
  estimates that a drill writer should look over, and the editor can replace each one.
- **What if a follower's written spot isn't on the shared path, or is ahead of the performer in
  front?** They can't both reach it and follow in order, so the show is refused.

## Rules that must always hold
1. Everyone is on their written spot on exactly its count, whatever the tempo does, and marches there
   without a jump.
2. A follower stays on the shared path, and never passes the performer in front.
3. Every stride that's too long for the performer's instrument is flagged, and no other.
4. Every pair who come too close is flagged, even if it's only between two counts, and no other.
5. A note is heard as long after it's played as sound takes from where its player then stands, and a
   chord's spread leaves out none of its notes.
6. A show that can't be marched as written is refused with the reason, and never quietly changed.
