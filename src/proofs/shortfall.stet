// What someone who orders footage from the report by reel can rely on.
part of shortfall

// The report asks the lab for this reel's frame at this time of day.
spec fn asks_for(rate: Rate, shortfalls: [Shortfall], reel: Str, frame: Int) -> Bool {
  any short in shortfalls { short.reel == reel and covers_daily(rate, short.gaps, frame) }
}

// A reel is listed exactly when one of its clips needs a frame that no log has.
pub proof fn a_reel_is_listed_if_it_lacks_footage(
  list: Timeline,
  logs: [CameraLog],
  verdicts: [Verdict],
  shortfalls: [Shortfall],
  reel: Text,
) {
  require are_verdicts_on(list, logs, verdicts), are_shortfalls_of(list, verdicts, shortfalls)
  claim (any short in shortfalls { short.reel == reel }) == any clip in list.clips {
    clip.reel == reel and any frame: Int {
      clip.needs(frame) and not is_logged(logs, list.rate, reel, frame)
    }
  }

  prove (any short in shortfalls { short.reel == reel }) == lacks_footage(list, verdicts, reel)
}

// Once the lab has sent what it's asked for, no clip lacks anything.
pub proof fn one_order_is_enough(
  list: Timeline,
  logs: [CameraLog],
  verdicts: [Verdict],
  shortfalls: [Shortfall],
  at: Int,
  frame: Int,
) {
  require are_verdicts_on(list, logs, verdicts), are_shortfalls_of(list, verdicts, shortfalls)
  require 0 <= at < list.clips.size and list.clips[at].needs(frame)
  claim is_logged(logs, list.rate, list.clips[at].reel, frame)
    or asks_for(list.rate, shortfalls, list.clips[at].reel, frame)

  conform.lacking_daily_is_lacking_once(verdicts[at], list.rate, frame)
  prove if verdicts[at].lacks(frame) { lacks_footage(list, verdicts, list.clips[at].reel) }
}

// The lab is never asked for a frame that was logged, or that no clip needs.
pub proof fn nothing_is_ordered_in_vain(
  list: Timeline,
  logs: [CameraLog],
  verdicts: [Verdict],
  shortfalls: [Shortfall],
  reel: Text,
  frame: Int,
) {
  require are_verdicts_on(list, logs, verdicts), are_shortfalls_of(list, verdicts, shortfalls)
  require 0 <= frame < list.rate.per_day() and asks_for(list.rate, shortfalls, reel, frame)
  claim not is_logged(logs, list.rate, reel, frame)
  claim any clip in list.clips {
    clip.reel == reel and any needed: Int {
      clip.needs(needed) and is_same_time(list.rate, needed, frame)
    }
  }

  prove lacks_daily(list, verdicts, reel, frame)
  prove every verdict in verdicts {
    verdict.lacks_daily(list.rate, frame) == any other: Int {
      verdict.lacks(other) and is_same_time(list.rate, other, frame)
    }
  } by {
    conform.lacking_daily_is_lacking_once(verdict, list.rate, frame)
  }

  prove every other: Int {
    if is_same_time(list.rate, other, frame) {
      is_logged(logs, list.rate, reel, other) == is_logged(logs, list.rate, reel, frame)
    }
  } by {
    conform.logs_repeat_daily(logs, list.rate, reel, other)
  }
}
