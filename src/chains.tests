fn comes_back(follows: [Timekeeper], start: Int) -> Bool {
  var who = start
  for _ in follows {
    :performer(other) = follows[who] else return false
    if other == start { return true }
    who = other
  }

  false
}

test "the lowest performer in a circle is found, in every way that five can follow each other" {
  for way in 0..6.pow(5) {
    follows = List.filled_by(5, who => {
      other = way / 6.pow(who) % 6
      if other == 5 { Timekeeper.conductor } else { Timekeeper.performer(other) }
    })

    expect first_in_circle(follows) == [0, 1, 2, 3, 4].find_where(who => comes_back(follows, who))
  }
}

test "a chain or a circle can be very long" {
  var follows = List.filled_by(100_000, who => Timekeeper.performer(who + 1))
  follows.push(:conductor)
  expect first_in_circle(follows) is none

  follows[100_000] = :performer(7)
  expect first_in_circle(follows) == 7
}
