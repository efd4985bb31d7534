// Why something was refused. Its numbers are indexes into the caller's lists, starting at 0.
pub type Problem = no_opening_tempo | tempo_out_of_order(change: Size)

pub Problem is Shown {
  fn text(self) -> Text {
    match self {
      :no_opening_tempo => "the show needs a tempo on count 0"
      :tempo_out_of_order(change) => "tempo change {change} isn't after the one before it"
    }
  }
}
