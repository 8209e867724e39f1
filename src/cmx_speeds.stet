// Matches the M2 lines of a CMX list with the event lines that they give a speed to.
import ./cmx_line { Line }
import ./motion { Speed }
import ./rows { Mistake }

// There's an event line at `index`, and every one from there up to `end` shares its number.
spec fn is_in_latest_run(lines: [Line], index: Int, end: Int) -> Bool {
  0 <= index < end <= lines.size and lines[index] is :event(event) and every later in index..end {
    if lines[later] is :event(other) { other.bare_number() == event.bare_number() }
  }
}

spec fn starts_at(line: Line, reel: [u8], source_in: Int) -> Bool {
  line is :event(event) and event.reel == reel and event.source_in == source_in
}

// There's an M2 line at `from`, and it gives its speed to the event line at `to`.
spec fn gives_speed(lines: [Line], from: Int, to: Int) -> Bool {
  lines.get(from) is some(:speed(change))
    and is_in_latest_run(lines, to, from)
    and starts_at(lines[to], change.reel, change.source_in)
}

// Each M2 line before `end` reaches an event line, and none that another reaches.
pub spec fn follows_speed_rules(lines: [Line], end: Int) -> Bool {
  (every from in 0..end {
    if lines.get(from) is some(:speed(_)) {
      any to: Int { gives_speed(lines, from, to) }
    }
  })
    and every from in 0..end {
      every other in 0..from {
        every to: Int {
          not (gives_speed(lines, from, to) and gives_speed(lines, other, to))
        }
      }
    }
}

// These are the speeds that the M2 lines before `end` give, and no others.
pub spec fn are_speeds_of(speeds: Map<Int, Speed>, lines: [Line], end: Int) -> Bool {
  (every from in 0..end {
    every to: Int {
      if gives_speed(lines, from, to) {
        lines[from] is :speed(change) and speeds.get(to + 1) == change.speed
      }
    }
  })
    and every line: Int {
      if speeds.has(line) {
        any from in 0..end { gives_speed(lines, from, line - 1) }
      }
    }
}

// The speed of each event line that has one, by its line number.
pub fn find_speeds(lines: [Line]) -> Map<Int, Speed> {
  claim succeeds == follows_speed_rules(lines, lines.size)
  claim if succeeds { are_speeds_of(result, lines, lines.size) }
  claim if succeeds {
    every other: Map<Int, Speed>, line: Int {
      if are_speeds_of(other, lines, lines.size) { other.get(line) == result.get(line) }
    }
  }

  // The latest run of event lines is kept by reel and SOURCE-IN, since it may be the whole list.
  var speeds = Map<Int, Speed>(), run = Map<(Text, Int), List<Int>>(), number = ""
  for index, line in lines {
    invariant follows_speed_rules(lines, index) and are_speeds_of(speeds, lines, index)
    invariant every at: Int {
      if is_in_latest_run(lines, at, index) {
        lines[at] is :event(event) and event.bare_number() == number
      }
    }

    invariant every key: (Text, Int), target: Int {
      (run.get(key) is some(targets) and targets.has(target))
        == (is_in_latest_run(lines, target - 1, index)
          and starts_at(lines[target - 1], key.0, key.1))
    }

    invariant every _, targets in run {
      targets.size > 0
        and (every target in targets { target <= index })
        and every j in 0..targets.size {
          every i in 0..j { targets[i] < targets[j] }
        }
    }

    match line {
      :note => {}
      :event(event) => {
        if event.bare_number() != number { (run, number) = (Map(), event.bare_number()) }
        run.get_or_insert((event.reel, event.source_in), []).push(index + 1)
      }
      :speed(change) => {
        targets = run.get((change.reel, change.source_in)) else fail Mistake {
          line: index + 1,
          message: "no line of the latest number has this reel and SOURCE-IN",
        }

        spec before = speeds
        for done, target in targets {
          invariant every other: Int {
            if targets[..done].has(other) {
              speeds.get(other) == change.speed and not before.has(other)
            } else {
              speeds.get(other) == before.get(other)
            }
          }

          if speeds.has(target) {
            fail Mistake { line: index + 1, message: "line {target} has a speed already" }
          }

          speeds[target] = change.speed
        }
      }
    }
  }

  speeds
}
