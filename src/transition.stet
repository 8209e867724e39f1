// How one shot gives way to the next.
import ./notation { Problem }

// Both shots are on screen from `before_cut` frames before the cut until `after_cut` frames after
// it. So the incoming shot needs a head handle of `before_cut` frames, and the outgoing shot needs
// a tail handle of `after_cut` frames.
pub data Transition { before_cut: Size, after_cut: Size }

pub const cut = Transition { before_cut: 0, after_cut: 0 }

// Which point of the blend falls on the cut.
type Alignment = center | start | end

fn blend(frames: Size, alignment: Alignment) -> Transition {
  claim result.before_cut + result.after_cut == frames
  claim match alignment {
    :center => 0 <= result.after_cut - result.before_cut <= 1
    :start => result.before_cut == 0
    :end => result.after_cut == 0
  }

  before_cut = match alignment {
    :center => frames / 2
    :start => 0
    :end => frames
  }

  Transition { before_cut, after_cut: frames - before_cut }
}

fn read_frames(word: Str) -> Size {
  if word.parse_digits(10) is some(number) and Size.of(number) is some(frames) and frames > 0 {
    return frames
  }

  fail Problem { message: "'{word}' isn't a transition's length in frames, such as 24" }
}

fn read_alignment(word: Str) -> Alignment {
  Alignment.from_name(word) else fail Problem { message: "'{word}' isn't center, start or end" }
}

// The words ask for this transition, as the table in README.md has it.
pub spec fn names_transition(words: [List<u8>], named: Transition) -> Bool {
  length = named.before_cut + named.after_cut
  if words.size == 0 or (words.size == 1 and words[0] == "cut") { return length == 0 }
  is_blend = 2 <= words.size <= 3
    and (words[0] == "dissolve" or words[0] == "wipe")
    and words[1].parse_digits(10) is some(written)
    and written == length
    and 0 < length <= 1 << 56
  if not is_blend { return false }
  if words.size == 2 or words[2] == "center" { return 0 <= named.after_cut - named.before_cut <= 1 }
  (words[2] == "start" and named.before_cut == 0) or (words[2] == "end" and named.after_cut == 0)
}

// Reads the words after an edit's out point. A wipe needs the same frames as a dissolve.
pub fn parse(words: [Str]) -> Transition {
  claim if succeeds { names_transition(words, result) }
  claim every named: Transition {
    if names_transition(words, named) { succeeds and result == named }
  }

  match words {
    [] | ["cut"] => cut
    ["dissolve" | "wipe", frames] => blend(read_frames(frames), :center)
    ["dissolve" | "wipe", frames, point] => blend(read_frames(frames), read_alignment(point))
    else => fail Problem {
      message: "expected cut, or dissolve or wipe with a length, as in 'dissolve 24 center'",
    }
  }
}
