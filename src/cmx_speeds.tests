// Compares the speeds with a model that sorts lines into piles, by run, reel and SOURCE-IN.

table Piece       | reel: Str {
  event           | "A"
  later_event     | "A"
  event_elsewhere | "B"
  next_number     | "A"
  speed           | "A"
  speed_elsewhere | "B"
}

// Each M2 line's speed is its line number, which shows where it went.
fn lines_for(pieces: [Piece]) -> List<Line> {
  var lines = List<Line>(), number = 1
  for index, piece in pieces {
    line = index + 1
    if piece is :speed | :speed_elsewhere {
      lines.push(:speed(SpeedLine { line, reel: piece.reel, speed: line, source_in: 100 }))
      continue
    }

    if piece == :next_number { number = 3 - number }
    lines.push(:event(EventLine {
      line,
      number: "{number}",
      reel: piece.reel,
      track: :video,
      blend_frames: 0,
      source_in: 100,
      source_out: 125,
      record_in: if piece == :later_event { 25 } else { 0 },
      record_out: if piece == :later_event { 50 } else { 25 },
    }))
  }

  lines
}

data Pile { events: List<EventLine> = [], m2_lines: List<Int> = [] }

fn piles_of(lines: [Line]) -> List<Pile> {
  var piles = Map<Text, Pile>(), run = 0, number = ""
  for line in lines {
    if line is :event(event) {
      if event.number != number { (run, number) = (run + 1, event.number) }
      piles.get_or_insert("{run} {event.reel} {event.source_in}", Pile {}).events.push(event)
    } else if line is :speed(m2) {
      piles.get_or_insert("{run} {m2.reel} {m2.source_in}", Pile {}).m2_lines.push(m2.line)
    }
  }

  piles.values()
}

// Each event line that's served and its M2 line, or none if the pile has to be refused.
fn pairs_in(pile: Pile) -> List<(Int, Int)>? {
  last = pile.m2_lines.last() else return []
  matched = pile.events.filter(event => event.line < last)
  if matched.is_empty() { return none }
  ranges = Set.of(matched.map(e => "{e.source_in} {e.source_out} {e.record_in} {e.record_out}"))
  if pile.m2_lines.size == 1 and ranges.size == 1 {
    return matched.map(event => (event.line, last))
  }

  if pile.m2_lines.size != matched.size { return none }
  pairs = List.filled_by(matched.size, at => (matched[at].line, pile.m2_lines[at]))
  if pairs.all(((event, m2)) => event < m2) { pairs } else { none }
}

fn compare_with_model(lines: [Line]) {
  var expected = Map<Int, Speed>(), to_blame = List<Int>()
  for pile in piles_of(lines) {
    match pairs_in(pile) {
      some(pairs) => for (event, m2) in pairs { expected[event] = m2 }
      none => to_blame.extend(pile.m2_lines)
    }
  }

  if to_blame.is_empty() {
    expect find_speeds(lines) == expected
  } else {
    expect find_speeds(lines) fails Mistake { line: some(blamed), .. } and to_blame.has(blamed)
  }
}

test "in every short list, M2 lines go to their own lines, or one that's at fault is blamed" {
  var lists: List<List<Piece>> = [[]]
  for _ in 0..7 {
    lists = lists.flat_map(list => Piece.all.map(piece => list + [piece]))
    for list in lists { compare_with_model(lines_for(list)) }
  }
}

test "a lone M2 is refused if any one of its lines differs in any timecode" {
  count = each(2..=4)
  var lines = lines_for(List.filled(count, Piece.event) + [Piece.speed])
  if edit lines[each(0..count)] is :event(event) {
    match each(0..3) {
      0 => event.source_out += 1
      1 => event.record_in += 1
      else => event.record_out += 1
    }
  }

  expect find_speeds(lines) fails Mistake { line: count + 1, .. }
}
