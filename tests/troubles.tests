// What each troublesome count lists, however crowded it is.

import /band { Show }
import /src/collisions { NearCollision }
import /src/sound { Note }
import /src/trouble { Tolerances, Trouble, TroublesomeCount }
import ./helpers/drills { Counts }
import ./helpers/shows { one_move, trumpets }
import ./helpers/sketch { are_ms, formation, player, seat, steady }

expect Tolerances {} == Tolerances { clearance: 1.0, spread: 0.05 }

test "troublesome counts gather every kind of trouble, and leave out the clean counts" {
  formations = [
    formation(0, [(0.0, 0.0), (2.0, 0.0), (0.0, 30.0)]),
    formation(3, [(2.0, 0.0), (0.0, 0.0), (0.0, 30.0)]),
    formation(4, [(3.0, 0.0), (0.0, 0.0), (0.0, 30.0)]),
  ]

  show = Show.new([player(:snare), player(:flute), player(:trumpet)], formations, steady)
  notes = [(0, 0.0), (1, 0.0), (1, 2.75), (2, 2.75), (1, 9.0), (2, 9.0 - 1e-12)].map(
    ((performer, count)) => Note { performer, count }
  )
  [_, early, late] = show.chords(notes, seat) else panic("there are three chords")
  crossing = trouble.Trouble.near_collision(0, 1)
  expect show.troublesome_counts(notes, seat, Tolerances {}) == [
    TroublesomeCount { count: 1, troubles: [crossing] },
    TroublesomeCount { count: 2, troubles: [crossing, :ragged_chord(2.75, early.spread)] },
    TroublesomeCount { count: 3, troubles: [crossing] },
    TroublesomeCount { count: 4, troubles: [:long_stride(0)] },
    TroublesomeCount { count: 9, troubles: [:ragged_chord(late.count, late.spread)] },
  ]

  lenient = Tolerances { clearance: 0.5, spread: late.spread }
  expect show.troublesome_counts(notes, seat, lenient) == [
    TroublesomeCount { count: 2, troubles: [crossing] },
    TroublesomeCount { count: 4, troubles: [:long_stride(0)] },
  ]
}

test "after the last formation, a ragged chord is still listed but a close pair isn't" {
  spots = [(0.0, 0.0), (0.5, 0.0), (0.0, 40.0)]
  show = one_move(spots, spots, counts: 4)
  notes = [0, 2].map(performer => Note { performer, count: 10.0 })
  listed = show.troublesome_counts(notes, seat, Tolerances {})
  expect listed.map(entry => entry.count) == [0, 1, 2, 3, 4, 10]
  expect listed[..5].all(entry => entry.troubles == [:near_collision(0, 1)])
  expect listed[5].troubles is [:ragged_chord(count, spread)]
    and count == 10.0
    and are_ms([spread], [106.6])
}

// Returns the spots of piles of these sizes, which are ten yards apart.
fn piles(sizes: [Size]) -> List<(F64, F64)> {
  var spots = List<(F64, F64)>()
  for index, size in sizes { spots.grow_by(size, (10.0 * F64(index), 0.0)) }
  spots
}

fn as_troubles(found: [NearCollision]) -> List<Trouble> {
  found.map(near => Trouble.near_collision(near.performers.0, near.performers.1))
}

test "a count lists its first hundred close pairs, and then how many were left out" {
  show = trumpets([formation(0, piles([16])), formation(4, piles([16]))])
  pairs = as_troubles(show.near_collisions(1.0))
  expect pairs.size == 120
  expect pairs[0] == :near_collision(0, 1) and pairs[99] == :near_collision(9, 10)

  troubles = pairs[..100] + [Trouble.more_near_collisions(20)]
  expect show.troublesome_counts([], seat, Tolerances {})
    == List.filled_by(5, count => TroublesomeCount { count, troubles })
}

test "nothing is left out of a hundred close pairs, and one is of a hundred and one" {
  has_extra = each(false, true)
  spots = piles([14, 4, 3, if has_extra { 2 } else { 0 }])
  show = trumpets([formation(0, spots), formation(4, spots)])
  var troubles = as_troubles(show.near_collisions(1.0)[..100])
  if has_extra { troubles.push(:more_near_collisions(1)) }
  expect show.troublesome_counts([], seat, Tolerances {})
    == List.filled_by(5, count => TroublesomeCount { count, troubles })
}

test "a pile crowds out the pairs who meet later, but not a long stride or a ragged chord" {
  pile = piles([16])
  show = trumpets([
    formation(0, [(0.0, 40.0), (2.0, 40.0)] + pile),
    formation(1, [(0.0, 40.0), (0.0, 40.0)] + pile),
  ])

  notes = [0, 2].map(performer => Note { performer, count: 1.0 })
  troubles = show.troublesome_counts(notes, seat, Tolerances {})[1].troubles
  expect troubles[..2] == [:long_stride(1), :near_collision(2, 3)]
  expect troubles[100..] == [
    :near_collision(11, 12),
    :more_near_collisions(21),
    :ragged_chord(1.0, show.chords(notes, seat)[0].spread),
  ]
}

type Pile = Int where 0 <= it <= 2

// Twenty-four performers in three piles make from 84 to 276 close pairs.
test "the pairs that are listed and left out are all of them, as performers move between piles" (
  places: [[Pile; 24]; 3],
  counts: Counts,
) {
  show = trumpets(List.filled_by(3, index => {
    formation(index * counts, places[index].map(pile => (3.0 * F64(pile), 0.0)))
  }))

  (strides, found) = (show.long_strides(), show.near_collisions(1.0))
  listed = show.troublesome_counts([], seat, Tolerances {})
  expect listed.size == 2 * counts + 1
  for count, entry in listed {
    close = found.filter(near => near.first_count <= count <= near.last_count)
    long = strides.filter(stride => stride.count == count)
    var troubles = long.map(stride => Trouble.long_stride(stride.performer))
    troubles += as_troubles(close.first_items(100))
    pairs = Set.of(close.map(near => near.performers)).size
    if pairs > 100 { troubles.push(:more_near_collisions(pairs - 100)) }
    expect entry == TroublesomeCount { count, troubles }
  }
}
