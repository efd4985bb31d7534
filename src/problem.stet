// Why something was refused. It names things by their indexes in the caller's lists, from 0.
pub type Problem =
  | no_opening_tempo
  | tempo_out_of_order(change: Size)
  | no_opening_formation
  | formation_out_of_order(formation: Size)
  | wrong_band_size(performers: Size, spots: Size)
  | wrong_number_of_spots(formation: Size)
  | spot_out_of_range(formation: Size, performer: Size)
  | route_into_opening
  | bad_route(formation: Size, fault: RouteFault)
  | bad_path
  | listener_out_of_range
  | note_without_performer(note: Size)
  | bad_cue(cue: Size, fault: CueFault)
  | circle_of_cues(count: Int, performer: Size)
  | no_seat
  | unknown_anchor(performer: Size)
  | backward_passage
  | bad_wait(formation: Size, performer: Size, fault: WaitFault)

pub Problem is Shown {
  fn text(self) -> Text {
    match self {
      :no_opening_tempo => "the show needs a tempo on count 0"
      :tempo_out_of_order(change) => "tempo change {change} isn't after the one before it"
      :no_opening_formation => "the show needs a formation on count 0"
      :formation_out_of_order(formation) => "formation {formation} isn't after the one before it"
      :wrong_band_size(performers, spots) => "there are {performers} performers for {spots} spots"
      :wrong_number_of_spots(formation) =>
        "formation {formation} doesn't have as many spots as the first"
      :spot_out_of_range(formation, performer) =>
        "performer {performer}'s spot in formation {formation} is out of range"
      :route_into_opening =>
        "the opening formation can't have routes, since nothing comes before it"
      :bad_route(formation, fault) => "on the way to formation {formation}, {fault}"
      :bad_path => "a path needs at least one point, and all of them in range"
      :listener_out_of_range => "the listener's point is out of range"
      :note_without_performer(note) => "note {note} is for a performer who isn't in the band"
      :bad_cue(cue, fault) => "in cue {cue}, {fault}"
      :circle_of_cues(count, performer) =>
        "on count {count}, the cues have performer {performer} following their own beat"
      :no_seat => "advice needs at least one seat"
      :unknown_anchor(performer) => "the anchor, performer {performer}, isn't in the band"
      :backward_passage => "the passage ends before it begins"
      :bad_wait(formation, performer, fault) =>
        "performer {performer}'s wait in formation {formation} {fault}"
    }
  }
}

// What's wrong with a route, and for which performer.
pub type RouteFault =
  | unknown_performer(Size)
  | routed_twice(Size)
  | point_out_of_range(Size)
  | off_path(Size)
  | out_of_order(Size)
  | not_a_follower(Size)

pub RouteFault is Shown {
  fn text(self) -> Text {
    match self {
      :unknown_performer(who) => "performer {who} has a route but isn't in the band"
      :routed_twice(who) => "performer {who} is routed twice"
      :point_out_of_range(who) => "performer {who}'s route has a point that's out of range"
      :off_path(who) => "follower {who}'s spot isn't on the path"
      :out_of_order(who) => "follower {who} would have to go backward or catch the one in front"
      :not_a_follower(who) =>
        "a route has a point for performer {who}, who isn't one of its followers"
    }
  }
}

// What's wrong with a cue.
pub type CueFault = unknown_performer(Size) | count_out_of_range | lead_out_of_range | cued_twice

pub CueFault is Shown {
  fn text(self) -> Text {
    match self {
      :unknown_performer(who) => "performer {who} isn't in the band"
      :count_out_of_range => "the count isn't from 0 to a million"
      :lead_out_of_range => "the lead isn't from -1 to 1 seconds"
      :cued_twice => "the performer already has a cue on that count"
    }
  }
}

// Whose wait is wrong in a move, and how.
pub data BadWait { performer: Size, fault: WaitFault }

// What's wrong with a wait.
pub type WaitFault = unknown_performer | negative | too_long | given_twice | into_opening

pub WaitFault is Shown {
  fn text(self) -> Text {
    match self {
      :unknown_performer => "is for someone who isn't in the band"
      :negative => "is negative"
      :too_long => "leaves no count to march in"
      :given_twice => "is their second there"
      :into_opening => "has no move, since nothing comes before the opening formation"
    }
  }
}
