// The reasons for refusing marks, and their words.

// One end of the take, or both.
pub type Ends = start | end | both

// Why no alignment could be made.
pub type BadMarks =
  // There aren't marks at two moments that are more than twice the tolerance apart.
  | too_few
  // Each of these marks, given by its index, could be a slip, so none can be blamed. The rest would
  // agree without it, or without it and others of the same moment.
  | ambiguous(List<Size>)
  // The marks disagree whichever one is left out.
  | inconsistent
  // The marks that are kept leave more of the take beyond them than they span, so another is needed
  // nearer these ends. `set_aside` is the index of the mark that was set aside, if one was.
  | uncovered(nearer: Ends, set_aside: Size?)

BadMarks is Shown {
  fn text(self) -> Text {
    match self {
      :too_few => "it takes good marks at two or more moments to measure the drift"
      :ambiguous(suspects) => "the marks at indexes {suspects} may be wrong: {what_to_check}"
      :inconsistent => "the marks disagree: {what_to_check}"
      :uncovered(ends, none) => "the marks don't cover the take: {advice(ends)}"
      :uncovered(ends, some(index)) =>
        "the mark at index {index} was set aside, and the rest don't cover the take: {advice(ends)}"
    }
  }
}

// Good marks disagree too, if the setup is wrong.
const what_to_check = "check them, the sample rates, the tolerance and the wander"

table advice(ends: Ends) -> Str {
  :start => "add one nearer the start"
  :end   => "add one nearer the end"
  :both  => "add one nearer the start and one nearer the end"
}
