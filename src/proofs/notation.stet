// That a swapped range is refused, and a step in the proof of how a frame is shown.
part of notation

// A recording of up to 12 hours, at any time of day, is refused if its two points are swapped. It
// would otherwise stand for the rest of the day, which wasn't recorded.
pub proof fn a_swapped_range_is_refused(rate: Rate, recorded: Span) {
  require 2 * recorded.size() <= rate.per_day()
  claim span_between(rate, rate.label_of(recorded.end), rate.label_of(recorded.start)) is none
}

proof fn padding_gives_two_digits(number: Int) {
  require 0 <= number < 100
  claim zero_padded(number, 2).size == 2 and has_two_digits(zero_padded(number, 2), 0, number)
}
