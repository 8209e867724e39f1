// The speed of a shot, and how many source frames it uses.
import ./notation { Problem }
import ./timecode { Rate, longest_day }

// In thousandths of a source frame a second. A negative speed plays backwards.
pub type Speed = Int where -9_999_999 <= it <= 9_999_999

pub fn normal(rate: Rate) -> Speed { 1000 * rate.per_second }

// Parses up to four digits, with an optional minus and up to three decimals.
fn parse_speed(word: [u8]) -> Speed? {
  is_reverse = word.starts_with("-")
  (whole, decimals) = word[Int(is_reverse)..].cut('.')
  if whole.size > 4 { return none }
  var thousandths = 1000 * try whole.parse_digits(10)
  if decimals is some(digits) {
    if digits.size > 3 { return none }
    thousandths += [1000, 100, 10, 1][digits.size] * try digits.parse_digits(10)
  }

  if is_reverse { -thousandths } else { thousandths }
}

pub fn read_speed(word: Str) -> Speed {
  parse_speed(word) else fail Problem { message: "'{word}' isn't a speed, such as 048.0 or -024.0" }
}

// How many source frames it takes to play this many record frames. A freeze takes one.
pub fn frames_used(rate: Rate, speed: Speed, record_frames: Int) -> Size {
  require 0 <= record_frames <= 2 * longest_day

  if record_frames == 0 { return 0 }
  max((record_frames * speed.abs()).ceil_div(normal(rate)), 1)
}
