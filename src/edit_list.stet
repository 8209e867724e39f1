// Reads a plain edit decision list, whose rows are `EDIT REEL IN OUT [TRANSITION]`.
import ./notation { Problem, is_range, names_range }
import ./rows {
  Row, follows_layout, is_blank, is_row, opens_with, row_indexes, states_rate, words_of,
}
import ./spans { Span, holds }
import ./text_file { Mistake, has_stray_break, lines_of }
import ./timecode { Rate }
import ./timeline { Clip, Timeline }
import ./transition { Transition, names_transition }

// `opening` is the transition into this shot from the one before.
pub data Edit { name: Text, line: Int, reel: Text, shot: Span, opening: Transition }

pub type EditList { pub readonly rate: Rate, pub readonly edits: List<Edit> }
  claim @edits.size > 0
  claim every item in @edits { is_range(@rate, item.shot) }
  claim every at in 0..@edits.size { has_room(@edits, at) }

// The shot is long enough for the transitions at its two ends, and the first has none into it.
spec fn has_room(edits: [Edit], at: Int) -> Bool {
  item = edits[at]
  blended_out = if at + 1 < edits.size { edits[at + 1].opening.before_cut } else { 0 }
  item.opening.after_cut + blended_out <= item.shot.end - item.shot.start
    and (at > 0 or item.opening.before_cut + item.opening.after_cut == 0)
}

spec fn names_edit(words: [List<u8>], rate: Rate, item: Edit) -> Bool {
  words.size >= 4
    and words[0] == item.name
    and words[1] == item.reel
    and names_range(words[2], words[3], rate, item.shot)
    and names_transition(words[4..], item.opening)
}

// The text has this rate, and its rows, in order, name these edits and no others.
pub spec fn lists(text: [u8], rate: Rate, edits: [Edit]) -> Bool {
  lines = lines_of(text)
  follows_layout(lines, rate)
    and edits.size == row_indexes(lines).size
    and every at, index in row_indexes(lines) {
      edits[at].line == index + 1 and names_edit(words_of(lines[index]), rate, edits[at])
    }
}

spec fn is_well_written(line: [u8], rate: Rate) -> Bool {
  if has_stray_break(line) { return false }
  if is_row(line) {
    any item: Edit { names_edit(words_of(line), rate, item) }
  } else {
    is_blank(line) or states_rate(line, rate)
  }
}

// The transition out of the shot at this position.
fn closing(edits: [Edit], at: Size) -> Transition {
  if edits.get(at + 1) is some(next) { next.opening } else { transition.cut }
}

// How many of a shot's own frames are blended with its neighbors.
fn blended_frames(edits: [Edit], at: Size) -> Int {
  require at < edits.size

  edits[at].opening.after_cut + closing(edits, at).before_cut
}

fn read_edit(row: Row) -> Edit {
  claim if succeeds {
    names_edit(row.words, row.rate, result) and result.line == row.line
  }

  claim every item: Edit {
    if names_edit(row.words, row.rate, item) {
      succeeds and result == Edit { ..item, line: row.line }
    }
  }

  [name, reel, in_point, out_point, ..] = row.words
    else fail Problem { message: "expected EDIT REEL IN OUT, and then any transition" }

  shot = notation.read_range(row.rate, in_point, out_point)
  Edit { name, line: row.line, reel, shot, opening: transition.parse(row.words[4..]) }
}

fn EditList.new(rate: Rate, take edits: List<Edit>) -> EditList {
  proved require every item in edits { is_range(rate, item.shot) }
  claim if succeeds { result.rate == rate and result.edits == old edits }
  claim if fails mistake {
    (old edits).size == 0
      or any at, item in old edits { mistake.line == item.line and not has_room(old edits, at) }
  }

  // A list that was exported empty mustn't pass.
  first = edits.first() else fail Mistake { line: none, message: "the list has no edits" }
  if first.opening != transition.cut {
    fail Mistake { line: first.line, message: "the first edit has no shot to blend from" }
  }

  // A blend that outlasted a shot would need frames beyond the shot's far end, or a third shot.
  for at, item in edits {
    blended = blended_frames(edits, at)
    if blended > item.shot.size() {
      has = item.shot.size().with_noun("frame")
      message = "the shot has {has}, but its transitions take up {blended.with_commas()}"
      fail Mistake { line: item.line, message }
    }
  }

  EditList { rate, edits }
}

// A CMX list that has lost its title is taken for a plain one, so this gives both cures.
const no_rate_message =
  "expected the rate first, as in 'rate 29.97df', but a CMX list has to start with TITLE:"

fn read_edits(text: Str) -> rows.Contents<Edit> {
  claim if succeeds { lists(text, result.rate, result.items) }

  // Once the rate is known, the line that's blamed really is wrong.
  claim if fails mistake {
    every rate: Rate {
      if opens_with(lines_of(text), rate) {
        mistake.line is some(line)
          and lines_of(text).get(line - 1) is some(content)
          and not is_well_written(content, rate)
      }
    }
  }

  rows.read_all(text, no_rate_message, row => read_edit(row))
}

pub fn parse(text: Str) -> EditList {
  claim if succeeds { lists(text, result.rate, result.edits) }
  claim every list: EditList {
    if lists(text, list.rate, list.edits) { succeeds and result == list }
  }

  contents = read_edits(text)
  EditList(contents.rate, contents.items)
}

// The edit at this position needs its shot, and a handle for the transition at each end.
pub spec fn is_clip_of(edits: [Edit], at: Int, clip: Clip) -> Bool {
  item = edits[at]
  tail = if at + 1 < edits.size { edits[at + 1].opening.after_cut } else { 0 }
  clip.name == item.name
    and clip.line == item.line
    and clip.edit_line == item.line
    and clip.reel == item.reel
    and clip.shot == item.shot
    and every frame: Int {
      holds(clip.head_handle, frame)
          == (item.shot.start - item.opening.before_cut <= frame < item.shot.start)
        and holds(clip.tail_handle, frame) == (item.shot.end <= frame < item.shot.end + tail)
    }
}

pub spec fn EditList.is_played_by(self, played: Timeline) -> Bool {
  played.rate == @rate
    and played.edit_count == @edits.size
    and played.sound_event_count == 0
    and played.clips.size == @edits.size
    and every at, clip in played.clips { is_clip_of(@edits, at, clip) }
}

fn EditList.clip(self, at: Size) -> Clip {
  require at < @edits.size
  claim is_clip_of(@edits, at, result) and result.fits(@rate)

  item = @edits[at]
  Clip {
    name: item.name,
    line: item.line,
    edit_line: item.line,
    reel: item.reel,
    head_handle: spans.between(item.shot.start - item.opening.before_cut, item.shot.start),
    shot: item.shot,
    tail_handle: spans.between(item.shot.end, item.shot.end + closing(@edits, at).after_cut),
  }
}

pub fn EditList.timeline(self) -> Timeline {
  claim @is_played_by(result)

  // Two neighbors each need a picture for every moment of the blend between them.
  claim every at in 1..@edits.size {
    every offset in -@edits[at].opening.before_cut..@edits[at].opening.after_cut {
      result.clips[at - 1].needs(@edits[at - 1].shot.end + offset)
        and result.clips[at].needs(@edits[at].shot.start + offset)
    }
  }

  Timeline(@rate, List.filled_by(@edits.size, at => @clip(at)), @edits.size, sound_event_count: 0)
}
