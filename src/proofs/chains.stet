// Shows that every link gets cut if all the chains lead back to the conductor, and only then.

part of chains

spec fn stays_in_band(follows: [Timekeeper]) -> Bool {
  every each in follows {
    if each is :performer(other) { other < follows.size }
  }
}

spec fn followers_of(who: Int, follows: [Timekeeper]) -> Int {
  follows.count(each => each is :performer(other) and other == who)
}

spec fn are_followers(followers: [Int], follows: [Timekeeper]) -> Bool {
  followers.size == follows.size
    and every who in 0..follows.size { followers[who] == followers_of(who, follows) }
}

spec fn links_in(follows: [Timekeeper]) -> Int { follows.count(each => each is :performer(_)) }

// A performer's rank is how many links were left as theirs was cut, or 0 if it hasn't been. So
// ranks fall along a chain.
spec fn is_trimmed(left: [Timekeeper], follows: [Timekeeper], ranks: [Int]) -> Bool {
  left.size == follows.size
    and ranks.size == follows.size
    and every who in 0..follows.size {
      if ranks[who] == 0 {
        left[who] == follows[who]
      } else {
        left[who] is :conductor
          and links_in(left) < ranks[who] <= follows.size
          and follows[who] is :performer(other)
          and other < follows.size
          and ranks[other] < ranks[who]
      }
    }
    and every each in left {
      if each is :performer(other) { other < ranks.size and ranks[other] == 0 }
    }
}

proof fn cut_keeps_ranks(left: [Timekeeper], follows: [Timekeeper], ranks: [Int], who: Int) {
  require is_trimmed(left, follows, ranks), 0 <= who < left.size
  require left[who] is :performer(_), followers_of(who, left) == 0

  claim is_trimmed(
    left.with_item_at(who, :conductor),
    follows,
    ranks.with_item_at(who, links_in(left)),
  )
}

proof fn only_circles_are_left(left: [Timekeeper], follows: [Timekeeper], ranks: [Int]) {
  require is_trimmed(left, follows, ranks), has_no_loose_end(left)

  claim (every each in left { each is :conductor }) == all_lead_back(follows)

  if every each in left { each is :conductor } {
    prove every who in 0..follows.size { leads_back(follows, who, follows.size) } by {
      rank_is_enough(left, follows, ranks, who, follows.size)
    }
  } else {
    someone_is_further(left, follows, ranks, follows.size)
  }
}

spec fn has_no_loose_end(left: [Timekeeper]) -> Bool {
  every who in 0..left.size { left[who] is :conductor or followers_of(who, left) > 0 }
}

proof fn rank_is_enough(
  left: [Timekeeper],
  follows: [Timekeeper],
  ranks: [Int],
  who: Int,
  links: Int,
) {
  require is_trimmed(left, follows, ranks), every each in left { each is :conductor }
  require 0 <= who < follows.size, ranks[who] <= links
  decreases links

  claim leads_back(follows, who, links)

  if follows[who] is :performer(other) { rank_is_enough(left, follows, ranks, other, links - 1) }
}

// Everyone who's left has a follower who's left, and who is one link further from the conductor.
proof fn someone_is_further(left: [Timekeeper], follows: [Timekeeper], ranks: [Int], links: Int) {
  require is_trimmed(left, follows, ranks), has_no_loose_end(left), links >= 0
  require any each in left { each is :performer(_) }
  decreases links

  claim any who in 0..left.size {
    left[who] is :performer(_) and not leads_back(follows, who, links)
  }

  if links > 0 { someone_is_further(left, follows, ranks, links - 1) }
}
