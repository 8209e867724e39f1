import ./camera_log
import ./conform
import ./edit_list
import ./spans { span }

fn shortfalls(edits: [Str], recordings: [Str]) -> List<Shortfall> {
  list = edit_list.parse("rate 25\n{edits.join("\n")}").timeline()
  by_reel(list, conform.check(list, [camera_log.parse("rate 25\n{recordings.join("\n")}")]))
}

const second = "00:00:01:00 00:00:02:00"

test "only a reel that lacks footage has a shortfall" {
  edits = ["1 A {second}", "2 B {second}", "3 C {second}", "4 B 00:00:01:00 00:00:01:05"]
  expect shortfalls(edits, ["A {second}", "B 00:00:01:00 00:00:01:20", "D {second}"]) == [
    Shortfall { reel: "B", is_reel_logged: true, gaps: [span(45, 50)] },
    Shortfall { reel: "C", is_reel_logged: false, gaps: [span(25, 50)] },
  ]
}

test "handles join their shot, and footage that's used twice counts once" {
  edits = ["1 B {second}", "2 A {second} dissolve 10", "3 B {second} wipe 4", "4 A {second}"]
  found = shortfalls(edits, [])
  expect found.map(short => short.gaps) == [[span(20, 52)], [span(23, 55)]]
  expect found.map(short => short.frame_count()) == [32, 32]
}

test "reels come in byte order" {
  reels: List<Text> = ["A", "A1", "B10", "B9", "Z", "a", "z", "é", "\u{ff21}", "\u{1f39e}"]
  edits = reels.reversed().map(reel => "1 {reel} {second}")
  expect shortfalls(edits.map(edit_row => edit_row[..]), []).map(short => short.reel) == reels
}
