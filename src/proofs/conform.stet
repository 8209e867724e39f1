// What verdicts and logs say about a time of day, for the proofs about the report by reel.
part of conform

pub proof fn lacking_daily_is_lacking_once(verdict: Verdict, rate: Rate, frame: Int) {
  claim verdict.lacks_daily(rate, frame)
    == any other: Int { verdict.lacks(other) and is_same_time(rate, other, frame) }

  clock_spans.covering_daily_is_covering_once(rate, verdict.head_handle, frame)
  clock_spans.covering_daily_is_covering_once(rate, verdict.shot, frame)
  clock_spans.covering_daily_is_covering_once(rate, verdict.tail_handle, frame)
}

pub proof fn logs_repeat_daily(logs: [CameraLog], rate: Rate, reel: Str, frame: Int) {
  claim is_logged(logs, rate, reel, frame)
    == is_logged(logs, rate, reel, frame.floor_mod(rate.per_day()))

  prove every log in logs {
    was_recorded(rate, log.recordings, reel, frame)
      == was_recorded(rate, log.recordings, reel, frame.floor_mod(rate.per_day()))
  } by {
    footage.only_time_of_day_matters(rate, log.recordings, reel, frame)
  }
}
