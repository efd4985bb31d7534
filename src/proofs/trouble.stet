// Shows that a count's list of pairs stays short, and still accounts for every pair.

part of trouble

// At most 100 pairs are listed, and with the number that's said to be left out they make `pairs`.
pub spec fn accounts_for(troubles: [Trouble], pairs: Int) -> Bool {
  troubles.count(each => each is :near_collision(_, _)) <= 100
    and troubles.sum(each => pairs_meant_by(each)) == pairs
}

spec fn pairs_meant_by(trouble: Trouble) -> Int {
  match trouble {
    :near_collision(_, _) => 1
    :more_near_collisions(more) => more
    :long_stride(_) | :ragged_chord(_, _) => 0
  }
}

proof fn pairs_add_up(
  count: Int,
  strides: [LongStride],
  collisions: [NearCollision],
  chords: [Chord],
  widest_spread: F64,
) {
  require collisions.size <= Int.max_value()

  claim accounts_for(
    troubles_on(count, strides, collisions, chords, widest_spread),
    collisions.count(near => covers(near, count)),
  )

  pairs = pairs_on(count, collisions)
  prove pairs.size == collisions.count(near => covers(near, count))
  prove strides_on(count, strides).sum(each => pairs_meant_by(each)) == 0
  prove first_hundred(pairs).sum(each => pairs_meant_by(each)) == min(pairs.size, 100)
  prove left_out(pairs.size).sum(each => pairs_meant_by(each)) == max(pairs.size - 100, 0)
  prove ragged_on(count, chords, widest_spread).sum(each => pairs_meant_by(each)) == 0
}
