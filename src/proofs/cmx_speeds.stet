// Why gathering M2 lines into groups gives each event line the speed that the rules ask for.
part of cmx_speeds

// These are event lines of the list, in order, up to `last_line`.
spec fn are_events_of(events: [read EventLine], lines: [Line], last_line: Int) -> Bool {
  (every event in events {
    0 < event.line <= last_line
      and event_at(lines, event.line) is some(written)
      and identical(written, event)
  })
    and every j in 0..events.size {
      every i in 0..j { events[i].line < events[j].line }
    }
}

// These are M2 lines of the list, in order, up to `last_line`.
spec fn are_m2s_of(m2s: [read SpeedLine], lines: [Line], last_line: Int) -> Bool {
  (every m2 in m2s {
    0 < m2.line <= last_line and m2_at(lines, m2.line) is some(written) and identical(written, m2)
  })
    and every j in 0..m2s.size {
      every i in 0..j { m2s[i].line < m2s[j].line }
    }
}

spec fn has_event_on(events: [read EventLine], line: Int) -> Bool {
  any event in events { event.line == line }
}

spec fn has_m2_on(m2s: [read SpeedLine], line: Int) -> Bool {
  any m2 in m2s { m2.line == line }
}

// This is a whole group among the lines up to `last_line`, and each M2 has a line of its own above
// it.
spec fn Group.is_among(self, lines: [Line], last_line: Int) -> Bool {
  0 < @m2s.size <= @events.size
    and are_m2s_of(@m2s, lines, last_line)
    and are_events_of(@events, lines, last_line)
    and (every at, m2 in @m2s { @events[at].line < m2.line })
    and (every event_line: Int {
      has_event_on(@events, event_line) == matches(lines, @m2s[@m2s.size - 1].line, event_line)
    })
    and every m2_line: Int {
      has_m2_on(@m2s, m2_line)
        == (m2_line <= last_line and matches(lines, m2_line, @events[0].line))
    }
}

spec fn is_ascending(numbers: [Int]) -> Bool {
  every j in 0..numbers.size {
    every i in 0..j { numbers[i] < numbers[j] }
  }
}

proof fn count_is_size(numbers: [Int], end: Int, is_counted: fn(Int) -> Bool) {
  require is_ascending(numbers), every number in numbers { 0 <= number < end }
  require every number in 0..end { is_counted(number) == numbers.has(number) }
  decreases max(end, 0)
  claim range_list(0, end).count(is_counted) == numbers.size

  if end <= 0 { return }
  rest = if numbers.last() == end - 1 { numbers[..numbers.size - 1] } else { numbers }
  count_is_size(rest, end - 1, is_counted)
}

// What `gives_speed` counts are positions in two lists.
proof fn gives_speed_by_position(
  lines: [Line],
  m2_line: Int,
  above: [read SpeedLine],
  events: [read EventLine],
  at: Int,
) {
  require are_m2s_of(above, lines, lines.size), are_events_of(events, lines, lines.size)
  require 0 <= at < events.size
  require every other: Int {
    has_m2_on(above, other) == (other < m2_line and share_a_match(lines, m2_line, other))
  }

  require every event_line: Int {
    matches(lines, m2_line, event_line)
      == (event_line < m2_line and has_event_on(events, event_line))
  }

  claim gives_speed(lines, m2_line, events[at].line)
    == (events[at].line < m2_line and (is_lone(lines, m2_line) or at == above.size))

  event_line = events[at].line
  if event_line >= m2_line { return }
  m2_lines = above.map(m2 => m2.line)
  event_lines = events[..at].map(event => event.line)
  count_is_size(m2_lines, m2_line, other => share_a_match(lines, m2_line, other))
  count_is_size(event_lines, event_line, other => matches(lines, m2_line, other))
}

// Each M2 line of a group matches its event lines above, and shares a match with its M2 lines.
proof fn Group.members_match(self, lines: [Line], last_line: Int, m2_line: Int) {
  require @is_among(lines, last_line), has_m2_on(@m2s, m2_line)
  claim every event_line: Int {
    matches(lines, m2_line, event_line)
      == (event_line < m2_line and has_event_on(@events, event_line))
  }

  claim every other: Int {
    has_m2_on(@m2s, other) == (other <= last_line and share_a_match(lines, m2_line, other))
  }
}

proof fn Group.serves_in_order(self, lines: [Line], turn: Int, at: Int) {
  require @is_among(lines, lines.size), 0 <= turn < @m2s.size, 0 <= at < @events.size
  claim gives_speed(lines, @m2s[turn].line, @events[at].line) == (@m2s.size == 1 or at == turn)

  m2_line = @m2s[turn].line
  @members_match(lines, lines.size, m2_line)

  // Of several M2 lines, none is lone, so each goes by its position.
  prove if @m2s.size > 1 {
    share_a_match(lines, m2_line, @m2s[0].line) and share_a_match(lines, m2_line, @m2s[1].line)
  }

  gives_speed_by_position(lines, m2_line, @m2s[..turn], @events, at)
}

proof fn Group.has_one_server(self, lines: [Line], at: Int) {
  require @is_among(lines, lines.size), 0 <= at < @events.size
  claim every m2_line: Int {
    gives_speed(lines, m2_line, @events[at].line)
      == (@m2s.get(if @m2s.size == 1 { 0 } else { at }) is some(m2) and m2.line == m2_line)
  }

  @members_match(lines, lines.size, @m2s[@m2s.size - 1].line)

  prove every turn, m2 in @m2s {
    gives_speed(lines, m2.line, @events[at].line) == (@m2s.size == 1 or at == turn)
  } by {
    @serves_in_order(lines, turn, at)
  }
}

// An M2 line that matches no more lines than the group above it has served, serves none.
proof fn Group.leaves_none_for(self, lines: [Line], m2_line: Int) {
  require @is_among(lines, m2_line - 1), @m2s.size == @events.size
  require every event_line: Int {
    has_event_on(@events, event_line) == matches(lines, m2_line, event_line)
  }

  claim every event_line: Int { not gives_speed(lines, m2_line, event_line) }

  prove every at, event in @events { not gives_speed(lines, m2_line, event.line) } by {
    gives_speed_by_position(lines, m2_line, @m2s, @events, at)
  }
}

// These are the groups among the lines up to `last_line`, each under its first event line.
spec fn are_groups_of(groups: Map<Int, Group>, lines: [Line], last_line: Int) -> Bool {
  (every first, group in groups {
    group.is_among(lines, last_line) and group.events[0].line == first
  })
    and every m2_line: Int {
      if m2_line <= last_line and m2_at(lines, m2_line) is not none {
        any first: Int {
          groups.get(first) is some(group) and has_m2_on(group.m2s, m2_line)
        }
      }
    }
}

// It has an M2 for each event line, or one for lines that all have the same timecodes.
spec fn Group.has_enough(self, lines: [Line]) -> Bool {
  @m2s.size == @events.size
    or (@m2s.size == 1
      and every event in @events { have_same_timecodes(lines, @events[0].line, event.line) })
}

// Each of these speeds is one that an M2 line gives.
spec fn are_given(speeds: Map<Int, Speed>, lines: [Line]) -> Bool {
  (every event_line: Int {
    if speeds.has(event_line) {
      any m2_line: Int { gives_speed(lines, m2_line, event_line) }
    }
  })
    and every m2_line: Int, event_line: Int {
      if gives_speed(lines, m2_line, event_line) and speeds.has(event_line) {
        m2_at(lines, m2_line) is some(m2) and speeds.get(event_line) == m2.speed
      }
    }
}

spec fn Group.is_served(self, lines: [Line], speeds: Map<Int, Speed>) -> Bool {
  @has_enough(lines) and every event in @events { speeds.has(event.line) }
}

proof fn served_groups_follow_the_rules(
  groups: Map<Int, Group>,
  lines: [Line],
  speeds: Map<Int, Speed>,
) {
  require are_groups_of(groups, lines, lines.size), are_given(speeds, lines)
  require every _, group in groups { group.is_served(lines, speeds) }
  claim follows_speed_rules(lines) and are_speeds_of(speeds, lines)

  prove every _, group in groups {
    every turn, m2 in group.m2s {
      gives_speed(lines, m2.line, group.events[turn].line) and every event_line: Int {
        if matches(lines, m2.line, event_line) { speeds.has(event_line) }
      }
    }
  } by {
    group.serves_in_order(lines, turn, turn)
  }

  prove every m2_line: Int, event_line: Int {
    if matches(lines, m2_line, event_line) { speeds.has(event_line) }
  }

  prove every _, group in groups {
    every turn, m2 in group.m2s {
      every event_line: Int {
        if gives_speed(lines, m2.line, event_line) {
          have_same_timecodes(lines, group.events[turn].line, event_line)
        }
      }
    }
  } by {
    group.members_match(lines, lines.size, m2.line)
    prove every at, event in group.events {
      gives_speed(lines, m2.line, event.line) == (group.m2s.size == 1 or at == turn)
    }
  }
}
