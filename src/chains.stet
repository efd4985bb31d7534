// Who follows whom on one count, and whether every chain leads back to the conductor.

part proofs/chains

// The conductor is seen at once, but another performer's beat has to arrive as sound.
pub type Timekeeper = conductor | performer(Size)

// Everyone's chain ends at the conductor. None needs more links than there are performers.
pub spec fn all_lead_back(follows: [Timekeeper]) -> Bool {
  every who in 0..follows.size { leads_back(follows, who, follows.size) }
}

pub spec fn leads_back(follows: [Timekeeper], who: Int, links: Int) -> Bool {
  decreases links

  0 <= who < follows.size and match follows[who] {
    :conductor => true
    :performer(other) => links > 0 and leads_back(follows, other, links - 1)
  }
}

// Given whom each performer follows, returns the lowest-numbered one who's in a circle.
pub fn first_in_circle(follows: [Timekeeper]) -> Size? {
  claim (result is none) == all_lead_back(follows)

  var followers = count_followers(follows)

  // Someone with no followers isn't in a circle, so their link is cut. Only circles survive that.
  var left = copy follows
  spec var ranks = follows.map(_ => 0)
  for start in 0..left.size {
    var who = start
    while followers[who] == 0 and left[who] is :performer(other) {
      invariant are_followers(followers, left) and is_trimmed(left, follows, ranks)
      invariant every i in 0..start + 1 { i == who or left[i] is :conductor or followers[i] > 0 }

      proof cut_keeps_ranks(left, follows, ranks, who)
      spec ranks = ranks.with_item_at(who, links_in(left))
      left[who] = :conductor
      followers[other] -= 1
      who = other
    }
  }

  proof only_circles_are_left(left, follows, ranks)
  left.find_where(timekeeper => timekeeper is :performer(_))
}

fn count_followers(follows: [Timekeeper]) -> List<Int> {
  claim are_followers(result, follows) and stays_in_band(follows)

  var followers = List.filled(follows.size, 0)
  for timekeeper in follows {
    if timekeeper is :performer(other) { followers[other] += 1 }
  }

  followers
}
