// Why gathering M2 lines into groups gives each event line the speed that the rules ask for.
part of cmx_speeds

spec fn is_ascending(indexes: [Int]) -> Bool {
  every j in 0..indexes.size {
    every i in 0..j { indexes[i] < indexes[j] }
  }
}

// This is a whole group among the first `end` lines, and each M2 has a line of its own above it.
spec fn Group.is_among(self, lines: [Line], end: Int) -> Bool {
  0 < @m2_lines.size <= @events.size
    and is_ascending(@m2_lines)
    and is_ascending(@events)
    and (every at, from in @m2_lines { 0 <= @events[at] < from < end <= lines.size })
    and (every to: Int {
      @events.has(to) == matches(lines, @m2_lines[@m2_lines.size - 1], to)
    })
    and every from: Int {
      @m2_lines.has(from) == (from < end and matches(lines, from, @events[0]))
    }
}

proof fn count_is_size(indexes: [Int], end: Int, is_counted: fn(Int) -> Bool) {
  require is_ascending(indexes), every index in indexes { 0 <= index < end }
  require every index in 0..end { is_counted(index) == indexes.has(index) }
  decreases max(end, 0)
  claim range_list(0, end).count(is_counted) == indexes.size

  if end <= 0 { return }
  rest = if indexes.last() == end - 1 { indexes[..indexes.size - 1] } else { indexes }
  count_is_size(rest, end - 1, is_counted)
}

// What `gives_speed` counts are positions in two lists.
proof fn gives_speed_by_position(lines: [Line], from: Int, above: [Int], events: [Int], at: Int) {
  require is_ascending(above), is_ascending(events), 0 <= at < events.size
  require every other: Int {
    above.has(other) == (other < from and share_a_match(lines, from, other))
  }

  require every to: Int { matches(lines, from, to) == (to < from and events.has(to)) }
  require every to in events { to >= 0 }
  claim gives_speed(lines, from, events[at])
    == (events[at] < from and (is_lone(lines, from) or at == above.size))

  if events[at] >= from { return }
  count_is_size(above, from, other => share_a_match(lines, from, other))
  count_is_size(events[..at], events[at], other => matches(lines, from, other))
}

// Each M2 line of a group matches its event lines above, and shares a match with its M2 lines.
proof fn Group.members_match(self, lines: [Line], end: Int, from: Int) {
  require @is_among(lines, end), @m2_lines.has(from)
  claim every to: Int { matches(lines, from, to) == (to < from and @events.has(to)) }
  claim every other: Int {
    @m2_lines.has(other) == (other < end and share_a_match(lines, from, other))
  }
}

proof fn Group.serves_in_order(self, lines: [Line], turn: Int, at: Int) {
  require @is_among(lines, lines.size), 0 <= turn < @m2_lines.size, 0 <= at < @events.size
  claim gives_speed(lines, @m2_lines[turn], @events[at]) == (@m2_lines.size == 1 or at == turn)

  from = @m2_lines[turn]
  @members_match(lines, lines.size, from)
  prove if @m2_lines.size > 1 {
    share_a_match(lines, from, @m2_lines[0]) and share_a_match(lines, from, @m2_lines[1])
  }

  gives_speed_by_position(lines, from, @m2_lines[..turn], @events, at)
}

proof fn Group.has_one_server(self, lines: [Line], at: Int) {
  require @is_among(lines, lines.size), 0 <= at < @events.size
  claim every from: Int {
    gives_speed(lines, from, @events[at])
      == (@m2_lines.get(if @m2_lines.size == 1 { 0 } else { at }) == from)
  }

  last = @m2_lines[@m2_lines.size - 1]
  @members_match(lines, lines.size, last)

  prove every turn, from in @m2_lines {
    gives_speed(lines, from, @events[at]) == (@m2_lines.size == 1 or at == turn)
  } by {
    @serves_in_order(lines, turn, at)
  }
}

// An M2 line that matches no more lines than the group above it has served, serves none.
proof fn Group.leaves_none_for(self, lines: [Line], from: Int) {
  require @is_among(lines, from), @m2_lines.size == @events.size
  require every to: Int { @events.has(to) == matches(lines, from, to) }
  claim every to: Int { not gives_speed(lines, from, to) }

  prove every at, to in @events { not gives_speed(lines, from, to) } by {
    gives_speed_by_position(lines, from, @m2_lines, @events, at)
  }
}

// These are the groups among the first `end` lines, each under its first event line.
spec fn are_groups_of(groups: Map<Int, Group>, lines: [Line], end: Int) -> Bool {
  (every first, group in groups { group.is_among(lines, end) and group.events[0] == first })
    and every from in 0..end {
      if lines.get(from) is some(:speed(_)) {
        any first: Int {
          groups.get(first) is some(group) and group.m2_lines.has(from)
        }
      }
    }
}

// It has an M2 for each event line, or one for lines that all have the same timecodes.
spec fn Group.has_enough(self, lines: [Line]) -> Bool {
  @m2_lines.size == @events.size
    or (@m2_lines.size == 1 and every event in @events {
      0 <= event < lines.size and have_same_timecodes(lines[@events[0]], lines[event])
    })
}

// Each of these speeds is one that an M2 line gives.
spec fn are_given(speeds: Map<Int, Speed>, lines: [Line]) -> Bool {
  (every line: Int {
    if speeds.has(line) {
      any from: Int { gives_speed(lines, from, line - 1) }
    }
  })
    and every from: Int, to: Int {
      if gives_speed(lines, from, to) and speeds.has(to + 1) {
        lines[from] is :speed(change) and speeds.get(to + 1) == change.speed
      }
    }
}

spec fn Group.is_served(self, lines: [Line], speeds: Map<Int, Speed>) -> Bool {
  @has_enough(lines) and every event in @events { speeds.has(event + 1) }
}

proof fn served_groups_follow_the_rules(
  groups: Map<Int, Group>,
  lines: [Line],
  speeds: Map<Int, Speed>,
) {
  require are_groups_of(groups, lines, lines.size), are_given(speeds, lines)
  require every _, group in groups { group.is_served(lines, speeds) }
  claim follows_speed_rules(lines) and are_speeds_of(speeds, lines)

  prove every _, group in groups {
    every turn, from in group.m2_lines {
      gives_speed(lines, from, group.events[turn]) and every to: Int {
        if matches(lines, from, to) { speeds.has(to + 1) }
      }
    }
  } by {
    group.serves_in_order(lines, turn, turn)
  }

  prove every from: Int, to: Int {
    if matches(lines, from, to) { speeds.has(to + 1) }
  }

  prove every _, group in groups {
    every turn, from in group.m2_lines {
      every to: Int {
        if gives_speed(lines, from, to) {
          have_same_timecodes(lines[group.events[turn]], lines[to])
        }
      }
    }
  } by {
    group.members_match(lines, lines.size, from)
    prove every at, event in group.events {
      gives_speed(lines, from, event) == (group.m2_lines.size == 1 or at == turn)
    }
  }
}
