// Matches the M2 lines of a CMX list with the event lines that they give a speed to.
//
// A line is known by its line number, in the rules and in the code.
part proofs/cmx_speeds

import ./cmx_line { EventLine, Line, SpeedLine }
import ./motion { Speed }
import ./text_file { Mistake }

spec fn line_at(lines: [Line], line: Int) -> Line? { lines.get(line - 1) }

spec fn event_at(lines: [Line], line: Int) -> EventLine? {
  if line_at(lines, line) is some(:event(event)) { event } else { none }
}

spec fn m2_at(lines: [Line], line: Int) -> SpeedLine? {
  if line_at(lines, line) is some(:speed(m2)) { m2 } else { none }
}

// Each event line and M2 has its own line number.
spec fn are_numbered(lines: [Line]) -> Bool {
  every line: Int {
    (if event_at(lines, line) is some(event) { event.line == line })
      and if m2_at(lines, line) is some(m2) { m2.line == line }
  }
}

// There's an event on `event_line`, and every one from there to `last_line` shares its number.
spec fn is_in_latest_run(lines: [Line], event_line: Int, last_line: Int) -> Bool {
  event_line <= last_line
    and event_at(lines, event_line) is some(event)
    and every later in event_line..=last_line {
      if event_at(lines, later) is some(other) { other.bare_number() == event.bare_number() }
    }
}

spec fn starts_at(lines: [Line], event_line: Int, reel: [u8], source_in: Int) -> Bool {
  event_at(lines, event_line) is some(event) and event.reel == reel and event.source_in == source_in
}

// There's an M2 on `m2_line`, and it matches the event on `event_line`.
spec fn matches(lines: [Line], m2_line: Int, event_line: Int) -> Bool {
  m2_at(lines, m2_line) is some(m2)
    and is_in_latest_run(lines, event_line, m2_line)
    and starts_at(lines, event_line, m2.reel, m2.source_in)
}

// These two M2 lines are for one run, reel and SOURCE-IN.
spec fn share_a_match(lines: [Line], m2_line: Int, other_m2_line: Int) -> Bool {
  any event_line: Int {
    matches(lines, m2_line, event_line) and matches(lines, other_m2_line, event_line)
  }
}

spec fn is_lone(lines: [Line], m2_line: Int) -> Bool {
  every other: Int {
    if share_a_match(lines, m2_line, other) { other == m2_line }
  }
}

// A lone M2 line serves each line that it matches. Several go to their lines in order, one each.
spec fn gives_speed(lines: [Line], m2_line: Int, event_line: Int) -> Bool {
  m2s_above = range_list(0, m2_line).count(other => share_a_match(lines, m2_line, other))
  matches_above = range_list(0, event_line).count(other => matches(lines, m2_line, other))
  matches(lines, m2_line, event_line) and (is_lone(lines, m2_line) or m2s_above == matches_above)
}

spec fn have_same_timecodes(lines: [Line], event_line: Int, other_line: Int) -> Bool {
  event_at(lines, event_line) is some(first)
    and event_at(lines, other_line) is some(second)
    and first.source_in == second.source_in
    and first.source_out == second.source_out
    and first.record_in == second.record_in
    and first.record_out == second.record_out
}

// Each M2 line serves a line above it, and each line that an M2 matches is served. Lines that one
// M2 serves have the same timecodes.
pub spec fn follows_speed_rules(lines: [Line]) -> Bool {
  (every m2_line: Int {
    if m2_at(lines, m2_line) is not none {
      any event_line: Int { gives_speed(lines, m2_line, event_line) }
    }
  })
    and every m2_line: Int, event_line: Int {
      if matches(lines, m2_line, event_line) {
        any other: Int { gives_speed(lines, other, event_line) }
      }
    }
    and every m2_line: Int, event_line: Int, other: Int {
      if gives_speed(lines, m2_line, event_line) and gives_speed(lines, m2_line, other) {
        have_same_timecodes(lines, event_line, other)
      }
    }
}

// These are the speeds that the M2 lines give, and no others.
pub spec fn are_speeds_of(speeds: Map<Int, Speed>, lines: [Line]) -> Bool {
  (every m2_line: Int, event_line: Int {
    if gives_speed(lines, m2_line, event_line) {
      m2_at(lines, m2_line) is some(m2) and speeds.get(event_line) == m2.speed
    }
  })
    and every event_line: Int {
      if speeds.has(event_line) {
        any m2_line: Int { gives_speed(lines, m2_line, event_line) }
      }
    }
}

// The M2 lines for one run, reel and SOURCE-IN, and the event lines that the last of them matches.
// Both are in order.
data Group { m2s: List<read SpeedLine> = [], events: List<read EventLine> = [] }

// Each group, by its first event line. Refuses an M2 that has no line left above it to serve.
fn find_groups(lines: [Line]) -> Map<Int, Group> {
  proved require are_numbered(lines)
  claim if succeeds { are_groups_of(result, lines, lines.size) }
  claim if fails { not follows_speed_rules(lines) }

  // The latest run of event lines is kept by reel and SOURCE-IN, since it may be the whole list.
  var groups = Map<Int, Group>(), run = Map<(Text, Int), List<read EventLine>>(), number = ""
  for done, line in lines {
    invariant are_groups_of(groups, lines, done)
    invariant every event_line: Int {
      if is_in_latest_run(lines, event_line, done) {
        event_at(lines, event_line) is some(event) and event.bare_number() == number
      }
    }

    invariant every key: (Text, Int), event_line: Int {
      (run.get(key) is some(matched) and has_event_on(matched, event_line))
        == (is_in_latest_run(lines, event_line, done)
          and starts_at(lines, event_line, key.0, key.1))
    }

    invariant every _, matched in run { matched.size > 0 and are_events_of(matched, lines, done) }

    invariant every _, matched in run {
      if groups.get(matched[0].line) is some(group) {
        group.events.size <= matched.size
          and every at, event in group.events { identical(event, matched[at]) }
      }
    }

    prove line_at(lines, done + 1) is some(written) and identical(written, line)
    match line {
      :note => {}
      :event(event) => {
        if event.bare_number() != number { (run, number) = (Map(), event.bare_number()) }
        run.get_or_insert((event.reel, event.source_in), []).push(event)
      }
      :speed(m2) => {
        matched = run.get((m2.reel, m2.source_in)) else fail Mistake {
          line: m2.line,
          message: "no line of the latest number has this reel and SOURCE-IN",
        }

        prove every event_line: Int {
          has_event_on(matched, event_line) == matches(lines, m2.line, event_line)
        }

        prove every m2_line in 0..m2.line {
          if matches(lines, m2_line, matched[0].line) { groups.has(matched[0].line) }
        }

        prove every first, _ in groups {
          if matches(lines, m2.line, first) { first == matched[0].line }
        }

        edit group = groups.get_or_insert(matched[0].line, Group {})
        if group.m2s.size == matched.size {
          proof group.leaves_none_for(lines, m2.line)
          last = matched[matched.size - 1]
          fail Mistake { line: m2.line, message: "line {last.line} has a speed already" }
        }

        group.m2s.push(m2)
        group.events.extend(matched[group.events.size..])
        prove identical(group.events, matched)
      }
    }
  }

  groups
}

fn timecodes(event: EventLine) -> (Int, Int, Int, Int) {
  (event.source_in, event.source_out, event.record_in, event.record_out)
}

// Refuses a group whose lines need more M2 lines than it has.
fn Group.check(self, lines: [Line]) {
  proved require @is_among(lines, lines.size)
  claim if succeeds { @has_enough(lines) }
  claim if fails { not follows_speed_rules(lines) }

  count = @m2s.size
  if count == @events.size { return }
  line = @m2s[count - 1].line
  cure = "each line needs its own M2"
  if count > 1 {
    proof @has_one_server(lines, count)
    has = "{@events.size.with_commas()} lines, which have only {count.with_commas()} between them"
    fail Mistake { line, message: "this M2 matches {has}: {cure}" }
  }

  first = @events[0]
  for at, other in @events {
    if timecodes(other) != timecodes(first) {
      proof @serves_in_order(lines, 0, 0)
      proof @serves_in_order(lines, 0, at)
      both = "lines {first.line} and {other.line} both match"
      fail Mistake { line, message: "{both}, and their timecodes differ: {cure}" }
    }
  }
}

// The speed of the event line at this position in the group.
fn Group.speed_for(self, at: Size) -> Speed {
  proved require @m2s.size == 1 or at < @m2s.size

  @m2s[if @m2s.size == 1 { 0 } else { at }].speed
}

// The speed of each event line that has one, by its line number.
pub fn find_speeds(lines: [Line]) -> Map<Int, Speed> {
  proved require are_numbered(lines)
  claim succeeds == follows_speed_rules(lines)
  claim if succeeds { are_speeds_of(result, lines) }
  claim if succeeds {
    every other: Map<Int, Speed>, line: Int {
      if are_speeds_of(other, lines) { other.get(line) == result.get(line) }
    }
  }

  // One M2 never gives its speed to two lines whose timecodes differ.
  claim if succeeds {
    every m2_line: Int, event_line: Int, other: Int {
      if gives_speed(lines, m2_line, event_line) and gives_speed(lines, m2_line, other) {
        have_same_timecodes(lines, event_line, other)
      }
    }
  }

  groups = find_groups(lines)
  var speeds = Map<Int, Speed>()
  for _, group in groups {
    // No speed is wrong, and each group that's done has all of its speeds.
    invariant are_given(speeds, lines) and every first, done in groups {
      if not _rest.has(first) { done.is_served(lines, speeds) }
    }

    group.check(lines)
    spec before = speeds
    for at, event in group.events {
      invariant are_given(speeds, lines)
      invariant every line: Int {
        if before.has(line) { speeds.has(line) }
      }

      invariant every done in group.events[..at] { speeds.has(done.line) }

      proof group.has_one_server(lines, at)
      speeds[event.line] = group.speed_for(at)
    }
  }

  proof served_groups_follow_the_rules(groups, lines, speeds)
  speeds
}
