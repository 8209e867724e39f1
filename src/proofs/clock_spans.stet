// Why a span on the clock has the same times of day as it has on the line of frames.
part of clock_spans

proof fn covers_every_day_alike(rate: Rate, spans: [Span], frame: Int) {
  claim covers_daily(rate, spans, frame)
    == covers_daily(rate, spans, frame.floor_mod(rate.per_day()))
}

pub proof fn covering_daily_is_covering_once(rate: Rate, spans: [Span], frame: Int) {
  claim covers_daily(rate, spans, frame)
    == any other: Int { covers(spans, other) and is_same_time(rate, other, frame) }

  prove every span in spans {
    is_daily_in(rate, span, frame)
      == any other: Int { span.has(other) and is_same_time(rate, other, frame) }
  } by {
    a_daily_span_has_it_once(rate, span, frame)
  }
}

proof fn a_daily_span_has_it_once(rate: Rate, span: Span, frame: Int) {
  claim is_daily_in(rate, span, frame)
    == any other: Int { span.has(other) and is_same_time(rate, other, frame) }

  spec first = span.start + (frame - span.start).floor_mod(rate.per_day())
  prove is_same_time(rate, first, frame)
}
