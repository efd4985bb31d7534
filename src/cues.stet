// Whom each performer takes their beat from on any count, and how far ahead of it they play.

part proofs/cues

import ./allowances { whole_count_of }
import ./chains { Timekeeper, all_lead_back, first_in_circle }
import ./problem { CueFault, Problem }
import ./units { Count, max_count }

// How a performer keeps time, from `count` until their next cue. The numbers' ranges are checked by
// `with_cues` and not by their types, so that a refusal can say which cue is wrong.
pub data Cue {
  performer: Size,
  // From 0 to a million.
  count: Int,
  follows: Timekeeper,
  // How early they play, from -1 to 1 seconds.
  lead: F64 = 0.0,
}

const longest_lead = 1.0

// A show's cues, once they've been checked.
pub type CueSheet {
  // Each performer's own cues, in order of count.
  by_performer: List<List<Cue>>,
  pub readonly is_empty: Bool,
  pub readonly given: ProofOnly<List<Cue>>,
}
  claim is_filed(@by_performer, @given) and @is_empty == (@given.size == 0)
  claim are_valid(@given, @by_performer.size)
  // Everyone's beat on every count leads back to the conductor.
  claim have_no_circle(@given, @by_performer.size)

pub spec fn CueSheet.band_size(self) -> Int { @by_performer.size }

// Each cue names only members of the band, is in range, and isn't a performer's second on a count.
pub spec fn are_valid(cues: [Cue], band_size: Int) -> Bool {
  every i, cue in cues {
    cue.performer < band_size
      and (if cue.follows is :performer(other) { other < band_size })
      and 0 <= cue.count <= 1_000_000
      and -1.0 <= cue.lead <= 1.0
      and every j in 0..i {
        cues[j].performer != cue.performer or cues[j].count != cue.count
      }
  }
}

pub spec fn have_no_circle(cues: [Cue], band_size: Int) -> Bool {
  every count: Int { all_lead_back(timekeepers(cues, band_size, count)) }
}

pub spec fn timekeepers(cues: [Cue], band_size: Int, count: Int) -> [Timekeeper] {
  range_list(0, band_size).map(who => timing(cues, who, count).0)
}

// Whom a performer follows on a count, and with what lead.
pub spec fn timing(cues: [Cue], who: Int, count: Int) -> (Timekeeper, F64) {
  opaque

  cue = cues.first_where(each => holds(each, cues, who, count)) else return (:conductor, 0.0)
  (cue.follows, cue.lead)
}

spec fn holds(cue: Cue, cues: [Cue], who: Int, count: Int) -> Bool {
  cue.performer == who and cue.count <= count and every other in cues {
    not (other.performer == who and cue.count < other.count <= count)
  }
}

// The whole count whose cues hold for a written one.
pub spec fn cued_count(count: Count) -> Int { Int((count + 0.001_000_001).floor()) }

pub fn CueSheet.new(cues: [Cue], band_size: Size) -> CueSheet fails Problem {
  claim succeeds == (are_valid(cues, band_size) and have_no_circle(cues, band_size))
  claim if succeeds {
    identical(result.given[..], cues) and result.band_size() == band_size
  }

  check_cues(cues, band_size)
  by_performer = file_cues(cues, band_size)
  check_chains(by_performer, cues)
  CueSheet { by_performer, is_empty: cues.is_empty(), given: proof_only(cues) }
}

fn check_cues(cues: [Cue], band_size: Size) fails Problem {
  claim succeeds == are_valid(cues, band_size)

  var seen = Set<(Size, Int)>()
  for index, cue in cues {
    invariant every key: (Size, Int) {
      seen.has(key) == any i in 0..index { (cues[i].performer, cues[i].count) == key }
    }

    if cue.fault(band_size) is some(fault) { fail :bad_cue(index, fault) }
    if seen.has((cue.performer, cue.count)) { fail :bad_cue(index, :cued_twice) }
    seen.add((cue.performer, cue.count))
  }
}

fn Cue.fault(self, band_size: Size) -> CueFault? {
  if @performer >= band_size { return :unknown_performer(@performer) }
  if @follows is :performer(other) and other >= band_size { return :unknown_performer(other) }
  if not (0 <= @count <= max_count) { return :count_out_of_range }
  if not (@lead.abs() <= longest_lead) { return :lead_out_of_range }
  none
}

fn file_cues(cues: [Cue], band_size: Size) -> List<List<Cue>> {
  claim result.size == band_size and is_filed(result, cues)

  by_count = cues.sorted_by(cue => cue.count)
  var by_performer = List.filled(band_size, List<Cue>())
  for done, cue in by_count {
    invariant by_performer.size == band_size and is_filed(by_performer, by_count[..done])

    by_performer[cue.performer].push(cue)
  }

  by_performer
}

// Nobody changes whom they follow between cues, so only the cues' counts have to be looked at.
fn check_chains(by_performer: [List<Cue>], cues: [Cue]) fails Problem {
  proved require is_filed(by_performer, cues) and are_valid(cues, by_performer.size)

  claim succeeds == have_no_circle(cues, by_performer.size)

  counts = Set.of(cues.map(cue => cue.count)).keys().sorted()
  for done, count in counts {
    invariant every i in 0..done {
      all_lead_back(timekeepers(cues, by_performer.size, counts[i]))
    }

    follows = List.filled_by(by_performer.size, who => latest_cue(by_performer, who, count).follows)
    prove every who in 0..follows.size { follows[who] == timing(cues, who, count).0 } by {
      latest_cue_holds(by_performer, cues, who, count)
    }

    prove follows[..] == timekeepers(cues, by_performer.size, count)
    if first_in_circle(follows) is some(who) { fail :circle_of_cues(count, who) }
  }

  prove every count: Int { all_lead_back(timekeepers(cues, by_performer.size, count)) } by {
    cued_counts_are_enough(cues, by_performer.size, count)
  }
}

// Returns the cue that holds for a performer on a written count.
pub fn CueSheet.cue_on(self, who: Size, count: Count) -> Cue {
  require who < @by_performer.size

  claim result.performer == who
    and identical((result.follows, result.lead), timing(@given, who, cued_count(count)))

  latest_cue(@by_performer, who, whole_count_of(count))
}

fn latest_cue(by_performer: [List<Cue>], who: Size, count: Int) -> Cue {
  own = by_performer[who]
  next = own.partition_point(cue => cue.count <= count)
  if next == 0 { Cue { performer: who, count: 0, follows: :conductor } } else { own[next - 1] }
}
