# Reviews

## 2027-01-07, after waits were added (3c1dde6)
Two small bugs. No wrong position, stride, near collision or time was found in an accepted show.

### Bugs
1. **A piled-up band with many notes takes well over 200 MB.**
   - Input: 400 trumpets, all on (0, 0) in a formation every 16 counts from 0 to 1,600, at tempo 120.
     Each plays on every quarter of a count, which is 2.56 million notes, given a part at a time. Call
     `troublesome_counts` with a seat at (0, -20), height 5, and the default tolerances.
   - Right: under 200 MB at the peak. NOTES.md promises that for 400 performers who stay piled up for
     1,600 counts, and sets no limit on their notes.
   - Seen: the Rust caller peaked at 294 MB (`VmHWM`), of which its own notes are 41 MB. It was 224 MB
     with three notes a count, 154 MB with two and 32 MB with none. It takes a very busy score.
2. **A follower's spot that's exactly a quarter step from the path is refused in some places.**
   - Input: performer 0 leads 1 on a straight route with no `via`. They go from (2, 3.9) and (0, 3.9) to
     (10, 3.9) and (8, 4.05625) in 16 counts.
   - Right: accepted. README.md allows a spot within a quarter step, which is 0.15625 yards. The same
     drill is accepted with the spot as far to the other side, at (8, 3.74375), or with the file on y = 0.
   - Seen: `BadRoute { formation: 1, fault: OffPath(1) }`. It's rare: of the files on each tenth of a yard
     from y = 0 to 53.2, only this one was refused.

### For the owner to decide
README.md or NOTES.md gives each of these, so they aren't counted as bugs.
- **A wait can refuse a show for a reason that its ticket doesn't list.** A leader goes from (2, 0) to
  (10, 0) in 16 counts, and a follower from (0, 0) to (8, 0). If the leader waits 3 counts, it's a near
  collision. If they wait 4, the show is refused with `OutOfOrder`, which doesn't mention the wait, and
  the arranger gets no positions to look at. This is the open question in NOTES.md.
- **Notes that are rounded differently can hide a ragged chord.** Two players forty yards apart play on
  count 100⅓, which one part holds as an `f64` and the other as an `f32`. Those are over a millionth of a
  count apart, so they're two chords with no spread, in place of one that's spread over 107 ms. README.md
  doesn't warn the editor of that.
- **A new lead can play a performer's notes out of order, with no warning.** At tempo 120, with a lead of
  0.15 s from count 16, their note on 15.75 is played at 7.875 s and the one on 16 at 7.85 s. The ticket
  for cues has such a case.

Two gaps that the owner has already settled are as README.md says. In a hairpin, a follower was sent around
the turn, past a spot that they were exactly on. A second point 0.01 yards from the first moved a curve by
over a yard.

### What was tried
All of it went through the built crate, from a Rust caller with models of its own.
- 4,000 shows with corners, curves, waits, gradual tempos, cues, ties and odd section names. Positions,
  times, strides, near collisions, arrivals, chords and advice all matched.
- 60,000 files whose spots were taken from their own path, exactly or rounded to a quarter step, and about
  200,000 that cross themselves and double back, with points inside them. All had waits drawn at random.
  None was wrongly accepted, refused or placed. Nor were 592 rings that turn by up to two laps.
- The ends of the ranges of waits and tempos, a lead of NaN, an empty band, four threads on one show, and
  a show with cues after the one that it came from was dropped.
- 400 performers in a pile for 1,600 counts, standing, marching and on curves. None took over 9 s.
