// How one shot gives way to the next.
import ./notation { Problem }

// Both shots are on screen from `before_cut` frames before the cut until `after_cut` frames after
// it. So the incoming shot needs a head handle of `before_cut` frames, and the outgoing shot needs
// a tail handle of `after_cut` frames.
pub data Transition { before_cut: Size, after_cut: Size }

pub const cut = Transition { before_cut: 0, after_cut: 0 }

// Which point of the blend falls on the cut.
type Alignment = center | start | end

fn blend(frames: Size, alignment: Alignment) -> Transition {
  claim result.before_cut + result.after_cut == frames
  claim match alignment {
    :center => 0 <= result.after_cut - result.before_cut <= 1
    :start => result.before_cut == 0
    :end => result.after_cut == 0
  }

  before_cut = match alignment {
    :center => frames / 2
    :start => 0
    :end => frames
  }

  Transition { before_cut, after_cut: frames - before_cut }
}

fn read_frames(word: Str) -> Size {
  if word.parse_digits(10) is some(number) and Size.of(number) is some(frames) and frames > 0 {
    return frames
  }

  fail Problem { message: "'{word}' isn't a transition's length in frames, such as 24" }
}

fn read_alignment(word: Str) -> Alignment {
  Alignment.from_name(word) else fail Problem { message: "'{word}' isn't center, start or end" }
}

// Reads the words after an edit's out point. A wipe needs the same frames as a dissolve.
pub fn parse(words: [Str]) -> Transition {
  match words {
    [] | ["cut"] => cut
    ["dissolve" | "wipe", frames] => blend(read_frames(frames), :center)
    ["dissolve" | "wipe", frames, point] => blend(read_frames(frames), read_alignment(point))
    else => fail Problem {
      message: "expected cut, or dissolve or wipe with a length, as in 'dissolve 24 center'",
    }
  }
}
