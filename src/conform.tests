import ./edit_list

fn verdicts(list: Str, logs: [Str]) -> List<Verdict> {
  check(edit_list.parse(list).timeline(), logs.map(log => camera_log.parse(log)))
}

test "an edit may run from one log's entry into another's, over skipped labels" {
  logs = ["rate 29.97df\nA 00:01:00;02 00:01:05;00", "rate 29.97df\nA 00:00:55;00 00:01:00;02"]
  list = "rate 29.97df\n1 A 00:00:55;00 00:01:05;00\n2 A 00:00:55;00 00:01:05;01"
  expect verdicts(list, logs).map(verdict => verdict.passes()) == [true, false]
}

test "a reel that isn't logged lacks everything" {
  [verdict] = verdicts("rate 25\n1 a 00:00:00:00 00:00:01:00", [
    "rate 25\nA 00:00:00:00 00:00:01:00",
  ]) else panic("one edit")
  expect not verdict.is_reel_logged
  expect verdict.shot == [Span { start: 0, end: 25 }]
}

test "a log at another rate is refused only if the list uses one of its reels" {
  logs = ["rate 29.97df\nA 00:00:00;00 00:00:09;00", "rate 29.97\nB 00:00:00:00 00:00:09:00"]
  expect verdicts("rate 29.97df\n1 A 00:00:01;00 00:00:02;00", logs)[0].passes()
  expect verdicts("rate 29.97df\n1 B 00:00:01;00 00:00:02;00", logs) fails WrongRate {
    log: 1,
    reel: "B",
  }
}
