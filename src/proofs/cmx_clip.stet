// What follows from the rules for a line's source frames, for someone who relies on the check.
part of cmx_clip

// The source frame that's on screen once the line has played for this many record frames.
spec fn on_screen(event: EventLine, given: Speed?, rate: Rate, elapsed: Int) -> Int {
  speed = given else return event.source_in + elapsed
  step = elapsed * speed.abs() / motion.normal_speed_by_rule(rate, speed)
  if speed < 0 { event.source_in - step } else { event.source_in + step }
}

// No frame reaches the screen unchecked, from the line's start to the end of the blend out of it.
pub proof fn every_frame_on_screen_is_needed(
  event: EventLine,
  tail: FrameOfDay,
  given: Speed?,
  rate: Rate,
  clip: Clip,
  elapsed: Int,
) {
  require has_parts_of(event, tail, given, rate, clip)
  require 0 <= elapsed < record_frames_by_rule(event, rate) + tail
  claim clip.needs(on_screen(event, given, rate, elapsed))
}

// A line whose speed is the rate itself needs the same frames as with no speed.
pub proof fn the_rate_itself_changes_nothing(
  event: EventLine,
  tail: FrameOfDay,
  speed: Speed,
  rate: Rate,
  clip: Clip,
) {
  require motion.is_the_rate(rate, speed)
  claim has_parts_of(event, tail, speed, rate, clip) == has_parts_of(event, tail, none, rate, clip)
}

// A line with no speed needs the same frames as a plain list's row for the same shot, if the blends
// at its ends start on their cuts, as CMX's do.
pub proof fn a_plain_row_needs_the_same(
  event: EventLine,
  tail: FrameOfDay,
  rate: Rate,
  clip: Clip,
  edits: [Edit],
  at: Size,
  plain: Clip,
) {
  require has_parts_of(event, tail, none, rate, clip)
  require at < edits.size and edit_list.is_clip_of(edits, at, plain)
  require edits[at].shot.start == event.source_in
    and edits[at].shot.size() == record_frames_by_rule(event, rate)
  require edits[at].opening.before_cut == 0
    and tail == (edits.get(at + 1)?.opening.after_cut else 0)
  claim every frame: Int { clip.needs(frame) == plain.needs(frame) }
}
