// Whom each performer takes their beat from on any count, and how far ahead of it they play.

import ./chains { Timekeeper, first_in_circle }
import ./problem { CueFault, Problem }
import ./units { Count, max_count, rounding }

// How a performer keeps time, from `count` until their next cue. The numbers' ranges are checked by
// `with_cues` and not by their types, so that a refusal can say which cue is wrong.
pub data Cue {
  performer: Size,
  // From 0 to a million.
  count: Int,
  follows: Timekeeper,
  // How early they play, from -1 to 1 seconds.
  lead: F64 = 0.0,
}

const longest_lead = 1.0

// A show's cues, once they've been checked.
pub type CueSheet {
  // Each performer's own cues, in order of count.
  by_performer: List<List<Cue>>,
  pub readonly is_empty: Bool,
}

pub fn CueSheet.new(cues: [Cue], band_size: Size) -> CueSheet fails Problem {
  check_cues(cues, band_size)

  var by_performer = List.filled(band_size, List<Cue>())
  for cue in cues.sorted_by(each => each.count) { by_performer[cue.performer].push(cue) }
  check_chains(by_performer, Set.of(cues.map(cue => cue.count)).keys().sorted())

  CueSheet { by_performer, is_empty: cues.is_empty() }
}

fn check_cues(cues: [Cue], band_size: Size) fails Problem {
  var seen = Set<(Size, Int)>()
  for index, cue in cues {
    if cue.fault(band_size) is some(fault) { fail :bad_cue(index, fault) }
    if seen.has((cue.performer, cue.count)) { fail :bad_cue(index, :cued_twice) }
    seen.add((cue.performer, cue.count))
  }
}

fn Cue.fault(self, band_size: Size) -> CueFault? {
  if @performer >= band_size { return :unknown_performer(@performer) }
  if @follows is :performer(other) and other >= band_size { return :unknown_performer(other) }
  if not (0 <= @count <= max_count) { return :count_out_of_range }
  if not (@lead.abs() <= longest_lead) { return :lead_out_of_range }
  none
}

// Nobody changes whom they follow between cues, so only the cues' `counts` have to be looked at.
fn check_chains(by_performer: [List<Cue>], counts: [Int]) fails Problem {
  for count in counts {
    follows = List.filled_by(by_performer.size, who => latest_cue(by_performer, who, count).follows)
    if first_in_circle(follows) is some(who) { fail :circle_of_cues(count, who) }
  }
}

// Returns the cue that holds for a performer on a written count.
pub fn CueSheet.cue_on(self, who: Size, count: Count) -> Cue {
  latest_cue(@by_performer, who, Int((count + rounding).floor()))
}

fn latest_cue(by_performer: [List<Cue>], who: Size, count: Int) -> Cue {
  own = by_performer[who]
  next = own.partition_point(cue => cue.count <= count)
  if next == 0 { Cue { performer: who, count: 0, follows: :conductor } } else { own[next - 1] }
}
