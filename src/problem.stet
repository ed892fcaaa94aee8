// The reasons for which the package refuses its input.

pub type Problem = not_a_rate(Int, Int) | backward_interval

Problem is Shown {
  fn text(self) -> Text {
    match self {
      :not_a_rate(numerator, denominator) =>
        "{numerator}/{denominator} isn't a rate: it needs a numerator of 0 or more, over 1 or more"
      :backward_interval => "the interval's low rate is above its high rate"
    }
  }
}
