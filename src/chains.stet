// Who follows whom on one count, and whether every chain leads back to the conductor.

// The conductor is seen at once, but another performer's beat has to arrive as sound.
pub type Timekeeper = conductor | performer(Size)

// Given whom each performer follows, returns the lowest-numbered one who's in a circle.
pub fn first_in_circle(follows: [Timekeeper]) -> Size? {
  var followers = List.filled(follows.size, 0)
  for timekeeper in follows {
    if timekeeper is :performer(other) { followers[other] += 1 }
  }

  // Someone with no followers isn't in a circle, so their link is cut. Only circles survive that.
  var left = copy follows
  for start in 0..left.size {
    var who = start
    while followers[who] == 0 and left[who] is :performer(other) {
      left[who] = :conductor
      followers[other] -= 1
      who = other
    }
  }

  left.find_where(timekeeper => timekeeper is :performer(_))
}
