# Reviews
The bugs and questions in both of these reviews have since been fixed, or settled by the owner.

## 2027-01-07, after waits were added (3c1dde6)
Two small bugs. No wrong position, stride, near collision or time was found in an accepted show.

### Bugs
1. **A piled-up band with many notes takes well over 200 MB.**
   - Input: 400 trumpets, all on (0, 0) in a formation every 16 counts from 0 to 1,600, at tempo 120.
     Each plays on every quarter of a count, which is 2.56 million notes, given a part at a time. Call
     `troublesome_counts` with a seat at (0, -20), height 5, and the default tolerances.
   - Right: under 200 MB at the peak. NOTES.md promises that for 400 performers who stay piled up for
     1,600 counts, and sets no limit on their notes.
   - Seen: the Rust caller peaked at 294 MB (`VmHWM`), of which its own notes are 41 MB. It was 224 MB
     with three notes a count, 154 MB with two and 32 MB with none. It takes a very busy score.
2. **A follower's spot that's exactly a quarter step from the path is refused in some places.**
   - Input: performer 0 leads 1 on a straight route with no `via`. They go from (2, 3.9) and (0, 3.9) to
     (10, 3.9) and (8, 4.05625) in 16 counts.
   - Right: accepted. README.md allows a spot within a quarter step, which is 0.15625 yards. The same
     drill is accepted with the spot as far to the other side, at (8, 3.74375), or with the file on y = 0.
   - Seen: `BadRoute { formation: 1, fault: OffPath(1) }`. It's rare: of the files on each tenth of a yard
     from y = 0 to 53.2, only this one was refused.

### For the owner to decide
README.md or NOTES.md gives each of these, so they aren't counted as bugs.
- **A wait can refuse a show for a reason that its ticket doesn't list.** A leader goes from (2, 0) to
  (10, 0) in 16 counts, and a follower from (0, 0) to (8, 0). If the leader waits 3 counts, it's a near
  collision. If they wait 4, the show is refused with `OutOfOrder`, which doesn't mention the wait, and
  the arranger gets no positions to look at. This is the open question in NOTES.md.
- **Notes that are rounded differently can hide a ragged chord.** Two players forty yards apart play on
  count 100⅓, which one part holds as an `f64` and the other as an `f32`. Those are over a millionth of a
  count apart, so they're two chords with no spread, in place of one that's spread over 107 ms. README.md
  doesn't warn the editor of that.
- **A new lead can play a performer's notes out of order, with no warning.** At tempo 120, with a lead of
  0.15 s from count 16, their note on 15.75 is played at 7.875 s and the one on 16 at 7.85 s. The ticket
  for cues has such a case.

Two gaps that the owner has already settled are as README.md says. In a hairpin, a follower was sent around
the turn, past a spot that they were exactly on. A second point 0.01 yards from the first moved a curve by
over a yard.

### What was tried
All of it went through the built crate, from a Rust caller with models of its own.
- 4,000 shows with corners, curves, waits, gradual tempos, cues, ties and odd section names. Positions,
  times, strides, near collisions, arrivals, chords and advice all matched.
- 60,000 files whose spots were taken from their own path, exactly or rounded to a quarter step, and about
  200,000 that cross themselves and double back, with points inside them. All had waits drawn at random.
  None was wrongly accepted, refused or placed. Nor were 592 rings that turn by up to two laps.
- The ends of the ranges of waits and tempos, a lead of NaN, an empty band, four threads on one show, and
  a show with cues after the one that it came from was dropped.
- 400 performers in a pile for 1,600 counts, standing, marching and on curves. None took over 9 s.

## 2027-01-07, a second look at the same code (4194967)
Three more small bugs, each at the edge of a rule. The two above are still open.

### Bugs
1. **A third note can split two that are one chord, and hide that it's ragged.**
   - Input: performers 0, 1 and 2 stand at (0, 10), (0, 50) and (2, 10), at tempo 120. They play one
     triplet on counts `8.0 + 2.0 / 3.0`, 8.666667 and 8.666666. Call `troublesome_counts` with a seat at
     (0, -20), height 0, and the default tolerances.
   - Right: a ragged chord on count 8, spread over 107 ms. NOTES.md says that notes within a millionth of
     a count are one chord, and the first two are a third of that apart. It's what the library gives
     without performer 2's note, or with all three a count earlier.
   - Seen: no troublesome count. `chords` gives two, spread over 0.2 ms and 0. Of counts 1 to 1,600, this
     happens on 8 to 15. Notes on 16, 16.0000006 and 15.9999994 are split in the same way.
2. **A follower whose spot is exactly a step before a hairpin goes around it in some places only.**
   - Input: trumpet 0 leads trumpet 1 with a sharp corner at (8.3, 0) in `via`. They go from (3.3, 0) and
     (0.8, 0) to (5.8, 0.5) and (7.675, 0) in 8 counts. Then take 0.1 from every x.
   - Right: the same march in both. Whichever way NOTES.md's "until the path is a full step from the spot"
     is read, it doesn't depend on the place on the field.
   - Seen: in the first, the follower goes around the corner, with eight long strides of 1.011 yards. In
     the second they stop before it, with none. With the corner on each tenth of a yard from -50 to 50,
     15 of the 1,001 went around.
3. **A piled-up band with many formations takes over 200 MB, even with no notes.**
   - Input: 400 trumpets, all on (0, 0) in a formation on every count from 0 to 1,600, at tempo 120. Call
     `troublesome_counts` with no notes, and the seat and tolerances above.
   - Right: under 200 MB at the peak. NOTES.md's promise sets no limit on formations.
   - Seen: the Rust caller peaked at 208 MB (`VmHWM`). It was at 13 MB before `Show::new`, and 190 MB
     after. With a formation every two counts and two notes a count, it went from 27 to 233 MB. Few shows
     have so many formations: with one every four counts and those notes, it was 186 MB.

### For the owner to decide
These follow the rules in NOTES.md, but README.md's warnings don't cover them.
- **A turn of less than 165° can send a follower around it too,** if their spot is a little off the path.
  Two trumpets go from (-6, 0) and (-8, 0), by a corner of 162° at (0, 0), to (-1.2, 0.4) and (-0.75, 0.1)
  in 8 counts. The follower has eight long strides, and none if their spot is (-0.75, 0). With spots
  rounded to a quarter step, it was seen from 158°.
- **So can a large loop.** A leader goes from (2, 0) by corners at (10, 0), (10, 10) and (0, 10) to
  (0, -2) in 64 counts. A follower who's on (0, 0) in both formations marches all forty yards, and no count
  is troublesome. That's right for a lap, but someone who's meant to hold has to be left off the route.
- **A curve can't be charted across two moves as a corner is.** A file of four stands two yards apart from
  (0, 0) back to (-6, 0), and curves by (10, 6) and (20, 0) to (30, 6) in 64 counts. A formation was put on
  each count in turn, with the curve's remaining points given again in `inside` and `via`. The second move
  was refused for 21 of the 63, first on count 30 with `OffPath`, and the rest strayed from the curve by
  up to 0.82 yards. All 63 kept to it when the corners from `path_through` were given as a straight route,
  which README.md could suggest.

### What was tried
All of it went through a `stet release` of the crate, from a Rust caller.
- 150,000 files on a grid of whole steps, each also moved, turned or mirrored, and renumbered. The answers
  differed for 98, of which one was accepted one way and refused the other. All 98 had a corner exactly a
  step from a follower's spot, as in bug 2.
- 3,000 curves of every scale, drawn both ways and against a second formula. All kept within 0.005 yards.
- Notes exactly a millionth from a cue, a passage's end or a note on the count, on each of 1,600 counts.
  `count_at` just either side of each count, in 3,000 runs of tempos with sudden, gradual and tiny changes.
- 1.3 million cued notes in five orders, and given twice. The chords were the same, in under 2 s.
- Bad numbers and huge indexes, which were refused by name. A 64 KB stack, and a call that's stopped at a
  memory limit and then made again. README.md's examples, which print what they say.
- 120,000 rounds of making, refusing and dropping shows, 20,000 on threads of their own. Memory didn't grow.
- A band of 4,000 for 1,600 counts, which took 1.2 s in a block and 13 s in one line along y. A file of
  400 on a curve of about 100,000 points took 4 s at most.
