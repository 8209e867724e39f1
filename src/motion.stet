// The speed of a shot, and how many source frames it uses.
import ./notation { Problem }
import ./timecode { Rate, longest_day }

// In thousandths of a source frame a second. A negative speed plays backwards.
pub type Speed = Int where -9_999_999 <= it <= 9_999_999

// The rule for `normal_speed`, which is kept apart so that one slip can't change both.
// A speed that isn't a whole number of tenths is divided by 23.976, 29.97 or 59.94 at those rates.
pub spec fn normal_speed_by_rule(rate: Rate, speed: Int) -> Int {
  match rate {
    :ntsc_24 if speed % 100 != 0 => 23_976
    :ntsc_30 | :drop_30 if speed % 100 != 0 => 29_970
    :ntsc_60 | :drop_60 if speed % 100 != 0 => 59_940
    else => 1000 * rate.per_second
  }
}

// What a speed is divided by. A list doesn't say whether it counts in labels, as with 048.0 at
// 23.976, or at the true rate, as with 047.952, so that goes by whether the speed is in whole
// tenths.
fn normal_speed(rate: Rate, speed: Speed) -> Speed {
  claim result == normal_speed_by_rule(rate, speed)

  if speed % 100 == 0 { 1000 * rate.per_second } else { rate.thousandths }
}

// The word is this speed, in up to four digits, with an optional minus and up to three decimals.
pub spec fn names_speed(word: [u8], speed: Int) -> Bool {
  (sign, unsigned) = if word.first() == '-' { (-1, word[1..]) } else { (1, word) }
  (whole, decimals) = unsigned.cut('.')
  digits = decimals else "0"
  whole.size <= 4
    and digits.size <= 3
    and whole.parse_digits(10) is some(units)
    and digits.parse_digits(10) is some(fraction)
    and speed
      == sign * (
        1000 * units + match digits.size {
          1 => 100 * fraction
          2 => 10 * fraction
          else => fraction
        }
      )
}

fn parse_speed(word: [u8]) -> Speed? {
  claim every speed: Int { (result == speed) == names_speed(word, speed) }

  is_reverse = word.starts_with("-")
  (whole, decimals) = word[Int(is_reverse)..].cut('.')
  if whole.size > 4 { return none }
  var thousandths = 1000 * try whole.parse_digits(10)
  if decimals is some(digits) {
    if digits.size > 3 { return none }
    thousandths += [1000, 100, 10, 1][digits.size] * try digits.parse_digits(10)
  }

  if is_reverse { -thousandths } else { thousandths }
}

pub fn read_speed(word: Str) -> Speed {
  claim if succeeds { names_speed(word, result) }
  claim every speed: Int {
    if names_speed(word, speed) { succeeds and result == speed }
  }

  parse_speed(word) else fail Problem { message: "'{word}' isn't a speed, such as 048.0 or -024.0" }
}

// The speed is the rate as it's named, such as 29.97 at 29.97df, or is its labels per second.
pub spec fn is_the_rate(rate: Rate, speed: Int) -> Bool {
  names_speed(rate.title.trim_suffix("df"), speed) or speed == 1000 * rate.per_second
}

// Whether playing this many record frames uses the source frame that's `step` frames from the
// first.
pub spec fn reaches(rate: Rate, speed: Int, record_frames: Int, step: Int) -> Bool {
  record_frames > 0
    and (step == 0 or 0 < step * normal_speed_by_rule(rate, speed) < record_frames * speed.abs())
}

// How many source frames it takes to play this many record frames. A freeze takes one.
pub fn frames_used(rate: Rate, speed: Speed, record_frames: Int) -> Size {
  require 0 <= record_frames <= 2 * longest_day
  claim every step: Int {
    (0 <= step < result) == reaches(rate, speed, record_frames, step)
  }

  if record_frames == 0 { return 0 }
  max((record_frames * speed.abs()).ceil_div(normal_speed(rate, speed)), 1)
}
