// Matches the M2 lines of a CMX list with the event lines that they give a speed to.
part proofs/cmx_speeds

import ./cmx_line { Line }
import ./motion { Speed }
import ./text_file { Mistake }

// There's an event line at `index`, and every one from there up to `end` shares its number.
spec fn is_in_latest_run(lines: [Line], index: Int, end: Int) -> Bool {
  0 <= index < end <= lines.size and lines[index] is :event(event) and every later in index..end {
    if lines[later] is :event(other) { other.bare_number() == event.bare_number() }
  }
}

spec fn starts_at(line: Line, reel: [u8], source_in: Int) -> Bool {
  line is :event(event) and event.reel == reel and event.source_in == source_in
}

// There's an M2 line at `from`, and it matches the event line at `to`.
spec fn matches(lines: [Line], from: Int, to: Int) -> Bool {
  lines.get(from) is some(:speed(change))
    and is_in_latest_run(lines, to, from)
    and starts_at(lines[to], change.reel, change.source_in)
}

// These two M2 lines are for one run, reel and SOURCE-IN.
spec fn share_a_match(lines: [Line], from: Int, other: Int) -> Bool {
  any to: Int { matches(lines, from, to) and matches(lines, other, to) }
}

spec fn is_lone(lines: [Line], from: Int) -> Bool {
  every other: Int {
    if share_a_match(lines, from, other) { other == from }
  }
}

// A lone M2 line serves each line that it matches. Several go to their lines in order, one each.
spec fn gives_speed(lines: [Line], from: Int, to: Int) -> Bool {
  m2_lines_above = range_list(0, from).count(other => share_a_match(lines, from, other))
  matches_above = range_list(0, to).count(other => matches(lines, from, other))
  matches(lines, from, to) and (is_lone(lines, from) or m2_lines_above == matches_above)
}

spec fn have_same_timecodes(line: Line, other: Line) -> Bool {
  line is :event(first)
    and other is :event(second)
    and first.source_in == second.source_in
    and first.source_out == second.source_out
    and first.record_in == second.record_in
    and first.record_out == second.record_out
}

// Each M2 line serves a line above it, and each line that an M2 matches is served. Lines that one
// M2 serves have the same timecodes.
pub spec fn follows_speed_rules(lines: [Line]) -> Bool {
  (every from, line in lines {
    if line is :speed(_) {
      any to: Int { gives_speed(lines, from, to) }
    }
  })
    and every from: Int, to: Int {
      if matches(lines, from, to) {
        any other: Int { gives_speed(lines, other, to) }
      }
    }
    and every from: Int, to: Int, other: Int {
      if gives_speed(lines, from, to) and gives_speed(lines, from, other) {
        have_same_timecodes(lines[to], lines[other])
      }
    }
}

// These are the speeds that the M2 lines give, and no others.
pub spec fn are_speeds_of(speeds: Map<Int, Speed>, lines: [Line]) -> Bool {
  (every from: Int, to: Int {
    if gives_speed(lines, from, to) {
      lines[from] is :speed(change) and speeds.get(to + 1) == change.speed
    }
  })
    and every line: Int {
      if speeds.has(line) {
        any from: Int { gives_speed(lines, from, line - 1) }
      }
    }
}

// The M2 lines for one run, reel and SOURCE-IN, and the event lines that the last of them matches.
// Both lists hold indexes, in order.
data Group { m2_lines: List<Int> = [], events: List<Int> = [] }

// Each group, by its first event line. Refuses an M2 that has no line left above it to serve.
fn find_groups(lines: [Line]) -> Map<Int, Group> {
  claim if succeeds { are_groups_of(result, lines, lines.size) }
  claim if fails { not follows_speed_rules(lines) }

  // The latest run of event lines is kept by reel and SOURCE-IN, since it may be the whole list.
  var groups = Map<Int, Group>(), run = Map<(Text, Int), List<Int>>(), number = ""
  for index, line in lines {
    invariant are_groups_of(groups, lines, index)
    invariant every at: Int {
      if is_in_latest_run(lines, at, index) {
        lines[at] is :event(event) and event.bare_number() == number
      }
    }

    invariant every key: (Text, Int), at: Int {
      (run.get(key) is some(matched) and matched.has(at))
        == (is_in_latest_run(lines, at, index) and starts_at(lines[at], key.0, key.1))
    }

    invariant every _, matched in run {
      matched.size > 0 and is_ascending(matched) and every at in matched { 0 <= at < index }
    }

    invariant every _, matched in run {
      if groups.get(matched[0]) is some(group) {
        group.events.size <= matched.size
          and every at, event in group.events { event == matched[at] }
      }
    }

    match line {
      :note => {}
      :event(event) => {
        if event.bare_number() != number { (run, number) = (Map(), event.bare_number()) }
        run.get_or_insert((event.reel, event.source_in), []).push(index)
      }
      :speed(change) => {
        matched = run.get((change.reel, change.source_in)) else fail Mistake {
          line: index + 1,
          message: "no line of the latest number has this reel and SOURCE-IN",
        }

        prove every to: Int { matched.has(to) == matches(lines, index, to) }
        prove every from in 0..index {
          if matches(lines, from, matched[0]) { groups.has(matched[0]) }
        }

        prove every first, _ in groups {
          if matches(lines, index, first) { first == matched[0] }
        }

        edit group = groups.get_or_insert(matched[0], Group {})
        if group.m2_lines.size == matched.size {
          proof group.leaves_none_for(lines, index)
          last = matched[matched.size - 1]
          fail Mistake { line: index + 1, message: "line {last + 1} has a speed already" }
        }

        group.m2_lines.push(index)
        group.events.extend(matched[group.events.size..])
        prove group.events == matched
      }
    }
  }

  groups
}

fn timecodes(line: Line) -> (Int, Int, Int, Int)? {
  :event(event) = line else return none
  (event.source_in, event.source_out, event.record_in, event.record_out)
}

// Refuses a group whose lines need more M2 lines than it has.
fn Group.check(self, lines: [Line]) {
  proved require @is_among(lines, lines.size)
  claim if succeeds { @has_enough(lines) }
  claim if fails { not follows_speed_rules(lines) }

  count = @m2_lines.size
  if count == @events.size { return }
  line = @m2_lines[count - 1] + 1
  cure = "each line needs its own M2"
  if count > 1 {
    proof @has_one_server(lines, count)
    has = "{@events.size.with_commas()} lines, which have only {count.with_commas()} between them"
    fail Mistake { line, message: "this M2 matches {has}: {cure}" }
  }

  first = @events[0]
  for at, other in @events {
    if timecodes(lines[other]) != timecodes(lines[first]) {
      proof @serves_in_order(lines, 0, 0)
      proof @serves_in_order(lines, 0, at)
      both = "lines {first + 1} and {other + 1} both match"
      fail Mistake { line, message: "{both}, and their timecodes differ: {cure}" }
    }
  }
}

// The M2 line that serves the event line at this position in the group.
fn Group.m2_line_for(self, at: Size) -> Int {
  proved require @m2_lines.size == 1 or at < @m2_lines.size

  @m2_lines[if @m2_lines.size == 1 { 0 } else { at }]
}

// The speed of each event line that has one, by its line number.
pub fn find_speeds(lines: [Line]) -> Map<Int, Speed> {
  claim succeeds == follows_speed_rules(lines)
  claim if succeeds { are_speeds_of(result, lines) }
  claim if succeeds {
    every other: Map<Int, Speed>, line: Int {
      if are_speeds_of(other, lines) { other.get(line) == result.get(line) }
    }
  }

  // One M2 never gives its speed to two lines whose timecodes differ.
  claim if succeeds {
    every from: Int, to: Int, other: Int {
      if gives_speed(lines, from, to) and gives_speed(lines, from, other) {
        have_same_timecodes(lines[to], lines[other])
      }
    }
  }

  groups = find_groups(lines)
  var speeds = Map<Int, Speed>()
  for _, group in groups {
    // No speed is wrong, and each group that's done has all of its speeds.
    invariant are_given(speeds, lines) and every first, done in groups {
      if not _rest.has(first) { done.is_served(lines, speeds) }
    }

    group.check(lines)
    spec before = speeds
    for at, event in group.events {
      invariant are_given(speeds, lines)
      invariant every line: Int {
        if before.has(line) { speeds.has(line) }
      }

      invariant every done in group.events[..at] { speeds.has(done + 1) }

      proof group.has_one_server(lines, at)
      :speed(change) = lines[group.m2_line_for(at)] else panic("a group's M2 lines are M2 lines")
      speeds[event + 1] = change.speed
    }
  }

  proof served_groups_follow_the_rules(groups, lines, speeds)
  speeds
}
